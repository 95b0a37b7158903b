# brewjam
Two batches in a brewery can each hold something that the other is waiting for. brewjam helps a planner find that out in advance. You describe the plant in a text file, and it tries every order in which the work could happen. If the plant can get stuck, it prints a shortest route there.

A plant can get stuck in two ways:
- In a **deadlock**, nothing at all can happen, and the work isn't finished. brewjam looks for these by default.
- In a **jam**, the work can never be finished, though something may still be running, such as a chiller. Every deadlock is a jam. The option `--jams` looks for jams, which takes longer.

## Checking a plant
The file is a Petri net. Its **places** hold tokens, which stand for batches or free equipment. A **step** can fire when the places on its left have enough tokens, and then it takes those and adds the ones on its right. A **finish** line says what the places hold when the work is done. In this net, two batches each need the pump and the hose.

    $ stet build -o tmp/brewjam
    $ cat > tmp/plant.net <<'END'
    place pump = 1      # This place starts with one token.
    place hose = 1
    place ale = 1
    place stout = 1
    place ale_has_pump  # This one starts empty.
    place stout_has_hose
    place kegged

    step ale_takes_pump: ale, pump -> ale_has_pump
    step keg_ale: ale_has_pump, hose -> kegged, pump, hose
    step stout_takes_hose: stout, hose -> stout_has_hose
    step keg_stout: stout_has_hose, pump -> kegged, pump, hose

    finish kegged = 2
    END
    $ tmp/brewjam check tmp/plant.net
    Deadlock after 2 steps:
      1. ale_takes_pump
      2. stout_takes_hose
    Tokens left: ale_has_pump, stout_has_hose
    Explored 5 states.

The numbered steps are the route, and the tokens that are left show that each batch holds what the other needs. A state is one way in which the tokens can lie. If a chiller can always run, the same plant has no deadlock, but it still has a jam.

    $ cat >> tmp/plant.net <<'END'
    place chiller = 1
    step chill: chiller -> chiller
    END
    $ tmp/brewjam check tmp/plant.net
    No deadlock. The search is complete, with 9 states and 0 proper finishes.
    Some step can always fire, which may hide a jam. Search again with --jams.
    $ tmp/brewjam check tmp/plant.net --jams
    Jam after 2 steps:
      1. ale_takes_pump
      2. stout_takes_hose
    Tokens left: ale_has_pump, stout_has_hose, chiller
    Safe instead: keg_ale
    Risky steps: ale_takes_pump, stout_takes_hose
    The search is complete, with 9 states and 1 jam.

The route's last step is the point of no return. The **safe** steps could be taken in its place, and the **risky** ones can lead into a jam, so they need an interlock.

A report that says "No verdict" settles nothing. If it names an overflow, a place got more tokens than brewjam had made room for, so run it again with `--widen`.

## What you can trust
These things are **proved** for every net:
- "No deadlock" and "No jam" are true, and come only after a complete search. No report is printed until the search has ended.
- If a net has a `finish` line, and "No deadlock" comes with no warning, the net has no jam.
- A printed route can be followed and ends in a real deadlock or jam, and no shorter route leads to one. For a deadlock, the route's length and its end are checked on every run instead, and the program gives no verdict if that check fails.
- A safe step can fire in place of the route's last step, and a finish can still be reached after it. The risky steps are exactly those that can lead into a jam.
- The search misses no state on its way to a verdict, except while it heads for a deadlock that it has seen one step ahead. The states that it goes on from can really be reached, and their counts are right, so an overflow never spills into another place. A reported overflow is checked on every run.
- `--widen` finds just what a search would if the net declared the rooms that it ends with, and changes nothing if no place is short of room. Its verdict holds for the net as you wrote it.
- A search only says that it passed a deadlock if one can be reached. Without `--jams`, it only says that it reached `--max-states` if it has, and more states are waiting.

The rest is **only tested**, mostly against a plain search of generated nets:
- Reading the net and the options is only tested, and so are making the sample, wording the report and exiting with its code. That includes the names and rooms that are printed.
- So are the numbers in a report, the order of its lists, the choice among equally short routes, and where an overflow, or with `--jams` the limit, stops a search.
- It's also only tested that a warning or a passed deadlock is mentioned just when the rules below say, that the right steps are listed as safe, and that each widened room is the first that's enough.

Nothing proves that a search ends, or that the program never panics. A test shows that a search which runs out of memory prints no verdict, but its exit code has only been seen by hand.

## Reference

### Commands
- `check FILE` searches a net, and `check -` reads it from standard input.
- `sample` makes up a brewery and searches it. It has `--batches N` (1 to 1,000), whose tanks and pipes are picked by `--seed N`. With `--careful`, a batch reserves the next tank as it takes a pipe, and so never jams. `--print` prints the net instead, and ignores `--jams`.
- Both take `--jams`, and `--max-states N` to give up after exploring that many states. Otherwise only memory limits a search. Only `check` takes `--widen`.
- A search uses all cores, and gives the same report on any number of them. Set `STET_CORES` to use fewer.

| Exit code | Meaning |
|-|-|
| 0 | There's no deadlock (with `--jams`, no jam), and the search was complete |
| 1 | There's a deadlock (with `--jams`, a jam) |
| 2 | The command line or the net is wrong, or can't be read |
| 3 | There's no verdict, because of an overflow or `--max-states` |
| 4 | The output couldn't be written |
| 101 | The program caught a fault of its own, and gives no verdict |
| 102 | The system refused more memory. It may kill the program instead |

### Nets
- A place is declared before it's used. A count is from 0 to 2^63 - 1.
- A name is a letter, and then letters, digits, `_`, `.` or `-`. It can't have combining marks, which rules out most Hindi and Thai words, and an ä that's stored as two characters.
- A step can move several tokens of a place, as in `step mash: 2 malt, tun -> mashing`. Either side may be empty.
- A net may have any number of lines such as `finish wort = 2, malt = 0`. A state matches one if it has exactly those counts, **whatever the other places hold.** A state in which no step can fire is a proper finish if it matches, and otherwise a deadlock.

### Room and `--widen`
Each place's count is kept in a **lane**, which has just enough bits for the largest number that the file mentions for that place. `place wort room 5` is a way to mention a larger one, and never holds back a step. If a count outgrows its lane, the search stops with an overflow, and prints the route there and the place that needs more room.

With `--widen`, each place gets the room that it needs. The report, `--max-states` and the exit code are as if that had been declared from the start, with or without `--jams`. If any lane grew, a last line such as `Widened: kegs room 15` lists the places in the net's order, whatever the verdict. Each room is the first of 3, 7, 15, 31 and so on at which this search meets no overflow, so a count that would only come after it has stopped widens nothing. A count above 2^63 - 1 is still an overflow. The program never changes your net, but copying the rooms into it makes the next search quicker.

**Set `--max-states` if a count may keep growing,** as when a step makes yeast from nothing. Otherwise `--widen` can go on until you stop it or memory runs out.

### Jams
A jam is a reachable state from which no route, not even one of no steps, leads to a state that matches a `finish` line, so `--jams` needs such a line. A match counts even if steps can still fire in it, so a plant that runs forever can name its idle state as its finish.
- `Safe instead` lists each step that begins a shortest route to a finish, from the state before the route's last step. It says `none` if that state already matches one.
- `Risky steps` lists each step that leads from any reachable state that isn't a jam into one that is.
- If the start is a jam, `No finish can be reached at all.` replaces both lists.

The search for jams goes through every reachable state, so an overflow or `--max-states` leaves it with no verdict. If the same command without `--jams` would report a deadlock, it then adds `It passed a deadlock, which is a jam. Search again without --jams for the route.`

### Warnings
If the net has a `finish` line, "No deadlock" may be followed by a warning. The exit code is still 0.
- With 0 proper finishes, it's `Some step can always fire, which may hide a jam. Search again with --jams.`
- With more, it's `Some steps may repeat forever, which can hide a jam. Search again with --jams.` That goes by one rule. List the net's steps, cross off any that lowers a count which no step still listed raises, and repeat until no more go. Only a step's overall effect counts, so `pipe -> pipe` neither lowers nor raises. If any step is left, the warning is printed.

The rule looks only at the steps, so it can warn where there's no jam, as when rework can go round any number of times but can always end, or a step that's left can never fire.

### Time and memory
These times are from four cores with AVX-512, and vary by a third. One core takes about three times as long.

| Search | States | Time | Memory |
|-|-|-|-|
| `sample --batches 20` | 9 million | 0.15 s | 150 MB |
| `sample --batches 11 --careful` | 459 million | 8 s | 1.9 GB |
| `check examples/three-beers.net` | 20 million | 0.2 s | 65 MB |
| The same, with 200 coolers, each with a step that changes nothing | 20 million | 2.2 s | 1.9 GB |
| `check examples/three-beers.net --jams` | 20 million | 16 s | 1.2 GB |

- `--widen` costs next to nothing for lanes that fill early. Those that fill near the end usually cost one more search between them. A lane that it fails to foresee, or foresees beyond where the search stops, costs another.
- A net with a single state at each distance from the start gets no help from the cores. It takes about half a microsecond a state, and longer if many steps can fire in each.
- If a step that's listed early has to come late, working out a route can take nearly a microsecond for each state explored, and several times the search's memory.
- `finish` lines that name the same places in the same order take one lookup between them. Others are read in turn, for each state in which no step can fire, or with `--jams` for every state.

## For programmers
src/analysis.stet runs one of the two searches and has it audited, and src/report.stet words the finding. A search that ends without a verdict fails with a `Stop` (src/stop.stet). For `--widen`, src/widen.stet searches again with the rooms that src/scout.stet foresees.

A state is one or more 64-bit words, and each lane has a guard bit above it (src/lanes.stet). For each word that a step touches, one subtraction tests its inputs and one addition delivers its outputs. src/packed_net.stet proves that each lane holds its place's room, and that both agree with ordinary counters.

**The search for deadlocks** goes a level at a time (src/search.stet). Its proofs cover the vector code, the sharing of work among cores, and these shortcuts:
- States are stored by column, so one vector subtraction tests a step in several of them (src/states.stet).
- A step isn't tried if it changes nothing, or would only reorder an earlier route (src/sleep.stet).
- The other moves are sorted into shards by a key, and each shard drops its repeats (src/visited.stet). Equal keys are confirmed by comparing the states, unless the keys are exact (src/keys.stet).
- If batches only move forward, each along one line, a state tells how often each step has fired (src/tally.stet). Earlier levels are then forgotten, and the route is worked out from its last state (src/route.stet). Any other net keeps all of its states (src/archive.stet).
- If such a net can't overflow (src/lines.stet), and its levels are growing fast, a deadlock is seen a level early (src/lookout.stet). With exact keys, those levels are kept as moves, and their states are built again when needed (src/explorer.stet).

**The search for jams** keeps every state (src/state_graph.stet), and then goes backward from the finishes by undoing steps (src/jams.stet). The states that it doesn't get to are the jams.

**The audit** replays routes with ordinary counters (src/audit.stet). Without `--jams`, a verdict also has to match a second, plain search if that takes only a millisecond or two, which is a few hundred states of a sample. On a larger net, "No deadlock" has to survive some random walks, which could miss a rare deadlock.

src/runs.stet says what the claims mean by a route, a finish, a deadlock and a jam, and src/model.tests is the plain search that the tests compare with. src/command/ has the tests of the command itself, and the scripts in test/ run the built program on millions of states.
