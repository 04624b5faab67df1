# Notes

## Open questions
- **Which schedule is memory measured under?** Parallel branches could all be alive at once, or one at a time. The peak is that of one processor, which runs the branches from left to right.
- **May parallel branches share an array?** They may, but a run is refused if one changes something that another reads or changes, since the branches then do depend on each other.
- **Does a built-in copy in parallel?** Only where the call is marked `par`, so a program with no mark has a chain as long as its work.
- **What about a solution that never ends?** The spec gives no limit, so an input that the user names runs to its end unless they pass `--max-work`. When the tool picks the sizes, it leaves off at the first that is too costly, and says so.

## Rules that must always hold
1. The same program and input get the same whole-number costs, on anybody's laptop.
2. Every operation is charged what the published table says, and a built-in pays for each item that it copies.
3. Parallel branches add their work, but only the longest adds to the chain.
4. Nobody gets a shorter chain by marking steps as parallel when they depend on each other.
5. Peak memory is the most that the program could reach at one time: garbage never counts, and nothing reachable is missed.
6. The lines' costs add up to the totals.
7. A growth label is always presented as an estimate.
