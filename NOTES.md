# Notes

## Rules that must always hold
1. The same program and input get the same whole-number costs, on anybody's laptop.
2. Every operation is charged just what the published table says, and a built-in pays for each item that it copies. So a map has no lucky or unlucky keys, whichever numbers they hold.
3. Parallel branches add their work, but only the longest adds to the chain.
4. Nobody gets a shorter chain by marking steps as parallel when they depend on each other, whether through an array, a list or a map. That's why a `par for` over a list of k items has a chain of 1 + k before its longest turn: each cell can only be reached through the one before it.
5. Peak memory is the most that the program could reach at one time: garbage never counts, and nothing reachable is missed. A map keeps its values reachable, and the very list that each key was added with, until the key is removed.
6. The lines' costs add up to the totals.
7. A growth label is always presented as an estimate.
8. Gathering an in-place answer costs nothing.
9. `compare` never exits 0 when two solutions finished the same size with different answers, whether returned or left in place. Without `--sizes`, that covers every n below 32 that both can finish, and that's below where either stopped.
10. A solution's figures and estimates in `compare` are those that `measure` gives it with the same options, whatever it's compared with.
11. In `par for x in items`, each item gets exactly one turn.
12. `compare` never exits 0 if a solution is given an array or a map, isn't in place, and returns `nil` at every size that it finishes, of which there's at least one.
13. A cost that never falls over the six largest sizes is only "~1" if it's exactly the same at every measured size from half of the largest, or from less. So it's never "~1" if it rose while n last doubled. That goes for a cost of 0 too.

## Other rules
- A `par for` holds nothing for a turn that has ended.
- Of parallel branches whose chains tie, the first is the one shown as the longest.
- Two branches that write the same value to one item are still refused.
- Lines are ranked by their estimated growth, and then by their cost at the largest size. A line that costs nothing at that size isn't listed.
- An "unclear" line ranks as high as any line that costs no more and rose by no larger a factor over the six largest sizes, and always above "~1".
- A cost that falls anywhere in the six largest sizes, or that just makes one small jump, isn't labeled "~exponential". The closer the sizes are, the less noise it takes to be "unclear".
- Where the fitted sizes span less than a doubling, a jump or noise that's more than rounding makes a cost "unclear", however large a constant it's added to. Rounding is under half of the largest step that divides all of the cost's changes, such as one turn of a loop that has `n / 3` turns. If that leaves two rates open, it's "unclear" too, except that a whole power of n is preferred. With n^2 or more, lower terms may account for a further 0.01% of the rise.
- A cost that's exactly a named curve, a term in log n and a constant, at six doubling sizes, gets that curve even if the term in log n is the larger at those sizes.
- A call's own charge goes to the line of the call, and what it does goes to the lines of its function.
- Where an expression runs over several lines, an operator's charge goes to the operator's line.
- A statement also goes on after a line that ends with `=`, `..`, `if`, `in` or `while`.
- A leading minus costs 1, unless digits come next, with or without a space. Two in a row, as in `--x`, are refused.
- `a[i] += v` works out `a` and `i` once, and so does `m[k] += v`. If working out `v` removes `k`, the write adds it again.
- A write that makes a map grow counts the map, the key and the value as reachable until it's done. As with `push`, the old room isn't counted beside the new.
- `par` is accepted before `concat` or `reverse` of a list, and changes nothing.
- A `for` or a `par for` over a list lets go of the cells that it has passed. One over an array holds the array until it ends.
- A turn of a `par for` over an array reads its item at the loop's line, even if it never uses it. So a run is refused if a turn pushes or pops that array while there's another turn. What a lone turn pushes gets no turn.
- A value that an expression is still working on is reachable, but takes no word of its own.
- Making an input has the same limit on work as the solution, counted separately.
- `--sizes` are sorted, and repeats are dropped. After a solution fails at one size, it isn't run at larger ones.
- A solution that fails while doubling gets no rows in between. One that's left off early, and then fails at a size in between, has failed, and has only the rows below that.
- A solution that fails at a size that `compare` only checks isn't checked at larger ones. It keeps its rows, so if it also stopped while doubling, both are reported, the check first.
- `compare` checks each answer against that of the first solution that finished at that size, and names the smallest size at which each such pair differs. An array, a list and a map never equal one another.
- `compare` checks an answer even at a size that's then dropped, as when a solution finishes n = 4 while doubling but is too costly at n = 3. So a disagreement can name a size where the tables have `-`.
- In deciding whether a solution only ever returned `nil`, every size that it finished counts, even one that has no row. It's enough that it was given an array or a map at one of them, but not one that's only inside a list.
- An in-place answer has an array or a map that's passed twice in it twice, and leaves out one that's only inside a list argument.
- An array or a map that's inside itself is printed as `...`. What's shared is printed each time that it's met, but the answer is cut short, and says so, once it has a million more items than the input and answer have words. A map's keys and values each count as an item.
- Blocks and expressions can each nest 500 deep in the source, since the compiler recurses. Calls at run time have no such limit.
- Control characters in a source line are replaced before the line is shown.
