# Notes

## Open questions about the spec
None.

## Rules that must always hold
1. The states found are exactly those that a plain search with ordinary counters would find.
2. A count that outgrows its lane is reported, and never spills into its neighbour. With `--widen`, the `Widened` line reports it.
3. A brewery is declared free of deadlock only after a complete search.
4. A deadlock's route can be followed step by step, and ends in a real deadlock.
5. No shorter route leads to a deadlock.
6. A proper finish is never called a deadlock, and nothing else passes for one.
7. "No jam" is said only after a complete search, and only if a finish can be reached from every reachable state.
8. A route to a jam can be followed step by step, no finish can be reached from its end, and no shorter route leads to a jam.
9. A step that's called safe can fire in place of the route's last step, and a finish can still be reached after it.
10. Declaring the rooms that `--widen` lists, and searching without it, gives the same exit code and the same report, less its `Widened` line.
11. A search that meets no full lane gives the same report with `--widen` as without it.
12. If a net has a `finish` line, and "No deadlock" comes with neither warning about jams, then the net has no jam.
13. The program only says that it passed a deadlock if one can really be reached.

## Other rules
- Without `--widen`, a search stops at the first overflow that it meets, even if a deadlock is no further away. Without `--jams`, it stops at the first deadlock.
- A search meets the overflows of every step that can fire in a state that it explores. So `--widen` also makes room for a state that's found, but still waiting when the search stops.
- No lane grows past 2^63 - 1, so an overflow there stops a search even with `--widen`. If that step overfills other lanes too, only those that come earlier in the net grow.
- Among equally short routes, the one that's printed is the one whose steps come earliest in the file.
- A state that matches a `finish` line is still explored further if a step can fire in it.
- A net with no steps is refused, so that an empty file isn't reported as a deadlock.
- Two places can't share a name, and nor can two steps. A place can't be listed twice on one side of a step or in one `finish` line, and a step can't move 0 tokens.
- A net is UTF-8. A byte-order mark and CR LF line endings are accepted. Any other line break in the middle of a line, such as a lone CR, is refused, even in a comment.
