# brewjam
Finds the shortest route to a deadlock in a brewery, such as two batches that each hold what the other is waiting for. It reads a Petri net, or makes up a sample brewery, and searches the reachable states breadth first.

    $ stet build -o tmp/brewjam
    $ tmp/brewjam check examples/two-batches.net
    Deadlock after 1 step:
      1. connect_stout
    Tokens left: stout_holds_pipe, ale_in_fermenter
    Explored 2 states.
    $ tmp/brewjam sample --batches 8 --careful
    No deadlock. The search is complete, with 2,441,770 states and 1 proper finish.

- `check FILE` searches a net. `check -` reads it from standard input.
- `sample` makes up a brewery with `--batches N` (1 to 1,000), whose tanks and pipes are picked by `--seed N`. With `--careful`, a batch reserves the next tank as it takes a pipe, and so never jams. `--print` prints the net instead of searching it.
- Both take `--max-states N`, to give up after exploring that many. Otherwise only memory limits a search.

| Exit code | Meaning |
|-|-|
| 0 | There's no deadlock, and the search was complete |
| 1 | There's a deadlock |
| 2 | The command line or the net is wrong, or can't be read |
| 3 | There's no verdict: a count outgrew its lane, or `--max-states` was reached |
| 4 | The output couldn't be written |
| 102 | Memory ran out |

## Writing a net
    place malt = 4              # It starts with 4 tokens.
    place tun = 1
    place mashing               # It starts empty.
    place wort room 5           # Its lane can hold at least 5.

    step mash: 2 malt, tun -> mashing
    step drain: mashing -> wort, tun

    finish wort = 2, malt = 0

- **A place** is declared before it's used. A name is a letter, and then letters, digits, `_`, `.` or `-`. A count is from 0 to 2^63 - 1.
- **A step** can fire when the places on its left have enough tokens. It takes those, and adds the ones on its right. Either side may be empty.
- **A deadlock** is a state in which no step can fire, unless it's a proper finish. That means that it has exactly the counts of one `finish` line, whatever the other places hold. A net may have any number of those lines.
- **A place's lane** has just enough bits for the largest number that the file mentions for that place. `room` is a way to mention a larger one, and never holds back a step. If a count outgrows its lane, the search stops, and prints the route there and the place that needs more room.

## How it works
A state is one or more 64-bit words, and each lane in a word has a guard bit above it (src/lanes.stet). For each word that a step touches, one subtraction tests its inputs and one addition delivers its outputs (src/packed_net.stet). The states are stored end to end under a hash table, which compares them in full (src/state_table.stet). They have no links to their parents, since the route is found by firing steps backward (src/search.stet).

The sample above takes about a second and 90 MB on one core. With 9 batches it has 11 million states, and takes about 5 seconds and 380 MB.

## What's proved and what's tested
**Proved,** for every word and every width of lane:
- Each place gets a lane of its own, between guard bits, that holds the number it was sized for.
- The subtraction flags a lane exactly when it has too few tokens.
- The addition flags a lane exactly when its new count doesn't fit. A lane that isn't flagged has the right count, even if its neighbour overflowed.
- The search only says "no deadlock" when it has explored every state in its table, and only says that it reached its limit if it did. That the table gets every reachable state is only tested.

**Checked on every run:** before a deadlock is printed, its route is replayed with ordinary counters, and has to end in a deadlock.

**Only tested:**
- Packing a net's steps into those words, and acting on the flags. On hundreds of generated nets, the search finds the same states in the same order as a plain search with ordinary counters (src/model.tests), and agrees on overflows, finishes and the length of the shortest route.
- The hash table, including states whose hashes are equal.
- Reading nets, the sample, the reports and the exit codes, apart from 102. test/large.sh runs the built program on millions of states.
