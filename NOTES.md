# Notes

## Rules that must always hold
1. The states found are exactly those that a plain search with ordinary counters would find.
2. A count that outgrows its lane is reported, and never spills into its neighbour. With `--widen`, the `Widened` line reports it.
3. "No deadlock" and "No jam" are said only after a complete search, and only if they're true.
4. A route to a deadlock or a jam can be followed step by step and ends in a real one, and no shorter route leads to one.
5. A proper finish is never called a deadlock, and nothing else passes for one.
6. A step that's called safe can fire in place of the route's last step, and a finish can still be reached after it.
7. `--widen` gives the same report and exit code as declaring the rooms that it lists, apart from its `Widened` line. It lists none if the search meets no full lane.
8. If a net has a `finish` line, and "No deadlock" comes with neither warning about jams, then the net has no jam.
9. The program only says that it passed a deadlock if one can really be reached.

## Other rules
- Without `--widen`, a search stops at the first overflow that it meets, even if a deadlock is no further away. Without `--jams`, it stops at the first deadlock.
- A search meets the overflows of every step that can fire in a state that it explores. So `--widen` also makes room for a state that's found, but still waiting when the search stops.
- If a step overfills the widest lane and others too, `--widen` grows only those that come earlier in the net.
- Among equally short routes, the one that's printed is the one whose steps come earliest in the file.
- A state that matches a `finish` line is still explored further if a step can fire in it.
- A net with no steps is refused, so that an empty file isn't reported as a deadlock.
- Two places can't share a name, and nor can two steps. A place can't be listed twice on one side of a step or in one `finish` line, and a step can't move 0 tokens.
- A net is UTF-8. A byte-order mark and CR LF line endings are accepted. Any other line break in the middle of a line, such as a lone CR, is refused, even in a comment.
