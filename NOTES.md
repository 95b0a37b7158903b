# Notes

## Open questions about the spec
- **Should the search go on after a count outgrows its lane?** The spec only says that it's
  reported. Today the search stops there with no verdict, and the planner gives the place more room.
  That's so even if a deadlock is no further away. Going on without that state could still find one.
- **Is it a deadlock if two batches are jammed while a third can still move?** Today it isn't, until
  the third has stopped too. So a net in which some step can repeat forever may hide such a jam.
  The alternative is to report any state from which no proper finish can be reached.
- **May a name have combining marks?** Today it's refused, which rules out most Hindi and Thai words,
  and an ä that's stored as two characters. If it may, both forms of ä should be the same name.

## Rules that must always hold
1. The states found are exactly those that a plain search with ordinary counters would find.
2. A count that outgrows its lane is reported, and never spills into its neighbour.
3. A brewery is declared free of deadlock only after a complete search.
4. A route that's printed can be followed step by step, and ends in a real deadlock.
5. No shorter route leads to a deadlock.
6. A proper finish is never called a deadlock, and nothing else passes for one.

## Other rules
- The search stops at the first deadlock or overflow that it meets. Among equally short routes, it prints the one whose steps come earliest in the file.
- A state that matches a `finish` line is still explored further if a step can fire in it.
- A net with no steps is refused, so that an empty file isn't reported as a deadlock.
- Two places can't share a name, and nor can two steps. A place can't be listed twice on one side of a step or in one `finish` line, and a step can't move 0 tokens.
- A net is UTF-8. A byte-order mark and CR LF line endings are accepted. Any other line break in the middle of a line, such as a lone CR, is refused, even in a comment.
