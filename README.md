# brewjam
Finds the shortest route to a deadlock or a jam in a brewery, such as two batches that each hold what the other is waiting for. It reads a Petri net, or makes up a sample brewery, and searches the reachable states breadth first.

    $ stet build -o tmp/brewjam
    $ tmp/brewjam check examples/two-batches.net
    Deadlock after 1 step:
      1. connect_stout
    Tokens left: stout_holds_pipe, ale_in_fermenter
    Explored 2 states.
    $ tmp/brewjam sample --batches 8 --careful
    No deadlock. The search is complete, with 2,441,770 states and 1 proper finish.

- `check FILE` searches a net. `check -` reads it from standard input.
- `sample` makes up a brewery with `--batches N` (1 to 1,000), whose tanks and pipes are picked by `--seed N`. With `--careful`, a batch reserves the next tank as it takes a pipe, and so never jams. `--print` prints the net instead of searching it.
- Both take `--max-states N`, to give up after exploring that many. Otherwise only memory limits a search.
- Both take `--jams`, to look for jams instead, as described below. `--print` ignores it.
- `check` takes `--widen`, to give a full lane more room and carry on, as described below.

| Exit code | Meaning |
|-|-|
| 0 | There's no deadlock (with `--jams`, no jam), and the search was complete |
| 1 | There's a deadlock (with `--jams`, a jam) |
| 2 | The command line or the net is wrong, or can't be read |
| 3 | There's no verdict: a count outgrew its lane (with `--widen`, the widest lane), or `--max-states` was reached |
| 4 | The output couldn't be written |
| 101 | The program caught a fault of its own, and gives no verdict |
| 102 | The system refused more memory. It may kill the program instead |

## Writing a net
    place malt = 4              # It starts with 4 tokens.
    place tun = 1
    place mashing               # It starts empty.
    place wort room 5           # Its lane can hold at least 5.

    step mash: 2 malt, tun -> mashing
    step drain: mashing -> wort, tun

    finish wort = 2, malt = 0

- **A place** is declared before it's used. A name is a letter, and then letters, digits, `_`, `.` or `-`. It can't have combining marks, which rules out most Hindi and Thai words, and an ä that's stored as two characters. A count is from 0 to 2^63 - 1.
- **A step** can fire when the places on its left have enough tokens. It takes those, and adds the ones on its right. Either side may be empty.
- **A deadlock** is a state in which no step can fire, unless it's a proper finish. That means that it has exactly the counts of one `finish` line, whatever the other places hold. A net may have any number of those lines.
- **A place's lane** has just enough bits for the largest number that the file mentions for that place. `room` is a way to mention a larger one, and never holds back a step. If a count outgrows its lane, the search stops, and prints the route there and the place that needs more room.

## Widening full lanes
If you don't know how much each place will hold, leave out the rooms and give `check` the option `--widen`, with or without `--jams`. Each place gets the room that it needs, and the report, its numbers, `--max-states` and the exit code are as if that had been declared from the start. If any lane grew, one last line says so, whatever the verdict.

    $ printf 'place orders = 2\nplace kegs\nstep keg: orders -> 4 kegs\nfinish orders = 0\n' |
        tmp/brewjam check --widen -
    No deadlock. The search is complete, with 3 states and 1 proper finish.
    Widened: kegs room 15

The places are in the net's order. Each room is the first of 3, 7, 15, 31 and so on at which this search meets no overflow, so a count that would only come after it has stopped widens nothing. You can copy the rooms into the net, which the program never changes. A count above 2^63 - 1 is still an overflow.

**Set `--max-states` if a count may keep growing,** as when a step makes yeast from nothing. No full lane will end that search, so it can go on until you stop it or memory runs out.

## Finding jams
A step that can always repeat, such as chilling or cleaning, means that there's no deadlock, even if two batches block each other for good. `--jams` finds those too. **A jam** is a reachable state from which no route, not even one of no steps, leads to a state that matches a `finish` line. A match counts even if steps can still fire in it, so a plant that runs forever can name its idle state as its finish. Every deadlock is a jam.

    $ (cat examples/two-batches.net; echo 'place chiller = 1'
       echo 'step run_chiller: chiller -> chiller') | tmp/brewjam check --jams -
    Jam after 1 step:
      1. connect_stout
    Tokens left: stout_holds_pipe, ale_in_fermenter, chiller
    Safe instead: keg_ale
    Risky steps: connect_stout
    The search is complete, with 6 states and 1 jam.

- **The route** is a shortest one to a jam, so its last step is the point of no return.
- **Safe instead** lists each step that begins a shortest route to a finish from the state before that. It says `none` if that state already matches one.
- **Risky steps** lists each step that leads from any reachable state that isn't a jam into one that is. These need an interlock.
- If the start is a jam, `No finish can be reached at all.` replaces both lists.

The net needs a `finish` line. This search goes through every reachable state, so an overflow or `--max-states` leaves it with no verdict, and exit code 3. If the same command without `--jams` would report a deadlock, the "No verdict" line is followed by `It passed a deadlock, which is a jam. Search again without --jams for the route.`

Without `--jams`, "No deadlock" gets a second line if the net has a `finish` line and could be hiding a jam. The exit code is still 0. **If such a net gets neither of these lines, it has no jam.**
- With 0 proper finishes, the line is `Some step can always fire, which may hide a jam. Search again with --jams.`
- With one or more, it's `Some steps may repeat forever, which can hide a jam. Search again with --jams.` That goes by one rule. List the net's steps, cross off any that lowers a count which no step still listed raises, and repeat until no more go. Only a step's overall effect counts, so `pipe -> pipe` neither lowers nor raises. If any step is left, the line is printed.

The rule looks only at the steps, so **the line can appear where there's no jam,** as when rework can go round any number of times but can always end, or a step that's left can never fire. `--jams` settles it.

## How it works
A state is one or more 64-bit words, and each lane in a word has a guard bit above it (src/lanes.stet). For each word that a step touches, one subtraction tests its inputs and one addition delivers its outputs.

The search goes a level at a time, on all cores (src/search.stet). Its report is the same as that of a search that takes one state at a time, on any number of cores. Set `STET_CORES` to use fewer.
- **States are stored by column,** so one vector subtraction tests a step in several of them (src/states.stet).
- **A step isn't tried if it would only reorder an earlier route** (src/sleep.stet). That saves most of the lookups, and skips no state.
- **A step that changes nothing is never fired.** It's only tested, since a state in which it can fire is no deadlock.
- **The other moves are sorted into shards** by a key, and each shard drops its repeats (src/visited.stet). Equal keys are confirmed by comparing the states, unless the net is small enough for keys to be exact (src/keys.stet).
- **If batches only move forward, each along one line,** a state tells how often each step has fired (src/tally.stet). It can then only repeat within its own level, so earlier levels are forgotten, and the route is worked out from its last state (src/route.stet). Any other net keeps all of its states (src/archive.stet).
- **If such a net can't overflow, and its levels are growing fast,** a deadlock is seen a level early (src/lookout.stet). With exact keys, those levels are kept as moves, and their states are built again when needed (src/explorer.stet).

These times are from four cores with AVX-512, on a shared machine where they vary by a third. One core takes about three times as long.

| Search | States | Time | Memory |
|-|-|-|-|
| `sample --batches 9 --careful` | 11 million | 0.15 s | 60 MB |
| `sample --batches 20` | 9 million | 0.15 s | 150 MB |
| `check examples/three-beers.net` | 20 million | 0.2 s | 65 MB |
| `sample --batches 11 --careful` | 459 million | 8 s | 1.9 GB |
| three-beers.net with 200 coolers, each with a step that changes nothing | 20 million | 2.2 s | 1.9 GB |
| Ten careful batches that start again once they're kegged | 8 million | 0.6 s | 530 MB |

Two kinds of net get no help from the cores. One with a single state in each level takes about half a microsecond a state, and longer if many steps can fire in each. And working out a route can take nearly a microsecond for each state explored, and several times the search's memory, if a step that's listed early has to come late.

`finish` lines that name the same places in the same order take one lookup, however many there are (src/finishes.stet). Otherwise they're read in turn, for each state in which no step can fire, or with `--jams` for every state.

`--jams` has a search of its own, without those shortcuts. It keeps every state, packed (src/state_graph.stet), and then goes backward from the finishes by undoing steps (src/jams.stet). The states that it doesn't get to are the jams. It stores no moves but the first into each state, and the cores share its lookups.

| Search with `--jams` | States | Time | Memory |
|-|-|-|-|
| `sample --batches 8 --careful` | 2.4 million | 2.4 s, or 6 s on one core | 175 MB |
| The same, with 200 steps that change nothing | 2.4 million | 2.4 s | 175 MB |
| The same, with a washer that goes round in two steps | 4.9 million | 6 s | 340 MB |
| `check examples/three-beers.net` | 20 million | 16 s | 1.2 GB |

`--widen` starts the search again after an overflow (src/widen.stet). First it walks on from there with ordinary counters, to see which other lanes will fill and how far, and widens those too (src/scout.stet). If the next search stops short of such a count, that room is taken back, and it searches once more. So lanes that fill early cost next to nothing, and those that fill near the end usually cost one more search between them. A lane that the walks miss costs another. Copying the rooms into the net saves all that the next time.

| Search with `--widen` | Time | With its rooms declared |
|-|-|-|
| three-beers.net without its rooms | 0.25 s | 0.25 s |
| The same, with 300 kegs to wash at the very end | 0.8 s | 0.4 s |
| The same, with `--jams` | 29 s | 18 s |
| One step that fills 10,000 lanes | 0.03 s | 0.02 s |

## What's proved and what's tested
The proofs hold for every net, however the search cuts up its work. src/runs.stet says what they mean by a route, a finish, a deadlock and a jam, with counters that have no limits.

They start from the net as it was read, and end at what the search found. **Reading the net and the options is only tested, and so is putting the findings into words,** which includes the names of the steps and places that are printed. Nor do the proofs say that a search ends, or that it never panics.

**Proved for every search:**
- Each place gets a lane of its own, which holds its `room`.
- A step can fire exactly when it could with ordinary counters.
- Firing it flags a lane as overflowed exactly when the new count doesn't fit. A lane that isn't flagged has the right count, even if its neighbour overflowed.
- No report is printed until the search has ended, or with `--widen` the last search.

**Proved without `--jams`** (see `explore` in src/search.stet):
- **If the verdict is "No deadlock", no route of any length leads to one.** The search has then explored every state that it found.
- **If a net has a `finish` line, and "No deadlock" comes with neither warning, it has no jam** (src/repeats.stet). That a warning is left out whenever the rule allows is only tested.
- **If a deadlock is printed, no shorter route leads to one.** The proof shows that there's none nearer than the search has gone. That the printed route has just that many steps, and ends in a real deadlock, is checked on every run.
- The search misses no state that a plain search finds at the same distance from the start. Once it has spotted a deadlock one step ahead, it may skip states on its way there.
- Every state that the search goes on from can really be reached, and isn't a deadlock. Its counts are right, and fit their lanes.
- The search only says that it reached `--max-states` if it has counted that many states and more are waiting.

Those proofs cover the vector code, the sharing of work among cores, and the shortcuts under "How it works":

| Why a shortcut is safe | Where |
|-|-|
| Leaving out a step that only reorders an earlier route skips no state, and makes no route longer | src/sleep.stet |
| Leaving out the steps that change nothing skips no state, and they still keep a state from being a deadlock | src/plan.stet, src/explorer.stet |
| Where earlier levels are forgotten, a state can only repeat within its own level | src/tally.stet |
| Where states are compared by their keys alone, different states have different keys, even just after an overflow | src/keys.stet |
| A net that's taken never to overflow never does | src/lines.stet, src/plan.stet |
| Looking a level ahead misses no deadlock | src/lookout.stet, src/explorer.stet |
| Dropping repeats keeps every move that a plain search keeps | src/visited.stet |

**Proved with `--jams`** (see `survey` in src/jams.stet):
- **If the verdict is "No jam", a finish can be reached from every reachable state,** and so there's no deadlock either. The search has then explored every one of those states.
- **If a jam is printed, its route can be followed, no finish can be reached from its end, and no shorter route leads to a jam.**
- **A step that's called safe can fire in place of the route's last step, and a finish can still be reached after it.** That the list leaves out none that belongs there is only tested.
- The risky steps are exactly those that lead from a reachable state that isn't a jam into one that is.
- **A search that stops short only says that it passed a deadlock if one can really be reached.** That it says so just when the search without `--jams` would report one is only tested.

**Proved with `--widen`** (see src/widen.stet):
- **The report and exit code are those that you'd get without `--widen`, if your net declared the rooms that the search ended with.** That this report is printed unchanged, and that the `Widened` line after it lists those rooms, is only tested.
- **A search that meets no full lane gives the same report as it does without `--widen`.**
- Rooms have no bearing on whether a net has a deadlock or a jam, so the verdict holds for your net as it's written.

**Checked on every run,** with ordinary counters, before anything is printed (src/audit.stet). If a check fails, the program panics and gives no verdict.
- A deadlock's route is replayed, and has to end in a deadlock, and not in a proper finish.
- An overflow's route is replayed, and its step has to take that place past the capacity that's reported.
- A jam's route is replayed, which gives the tokens that are left.
- Without `--jams`, a verdict on a small net has to match a second, plain search, which also counts its states and finishes. Small means a millisecond or two of work, which is a few hundred states of a sample brewery. On a larger net, "No deadlock" has to survive some random walks, which could miss a rare deadlock.

**Only tested:**
- That no state is counted twice, the number of finishes, which of several equally short routes is printed, and that the overflow which is reported is the first one, with its lane's capacity. On hundreds of generated nets, cut into blocks of many sizes, the search agrees on all of those with a plain search (src/model.tests). Their states are compared one by one and in order, even those that are passed over on the way to a deadlock that was seen early.
- With `--jams`: the numbers of states and jams, which of several equally short routes is printed, that the safe steps are just those that begin a shortest route to a finish, the order of both lists, and where an overflow or `--max-states` stops the search. These are compared with the plain search too.
- With `--widen`: which lanes grow, and that each gets the first room that's enough. These are compared with the largest counts that one plain search meets. test/widen.sh tries it on millions of states.
- Reading nets, which includes writing out generated ones and reading them back.
- The sample, the wording of the reports and the exit codes, apart from 101 and 102. test/large.sh runs the built program on millions of states, and on 1, 3 and 8 cores.
- A search that runs out of memory prints no verdict. The exit code for that, 102, comes from Stet's runtime, and has only been seen by hand.
