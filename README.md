# workspan

An interview language that counts instead of timing. Candidates write functions over arrays and lists, and mark the calls that may run in parallel. `workspan` charges each operation from a published table, and reports total work, the longest chain of dependent steps, peak reachable memory and the lines whose costs grow fastest. Every laptop gets the same numbers.

[LANGUAGE.md](LANGUAGE.md) is the page to give a candidate. It has the language and the cost table.

## Running it
Build it with `stet build -o tmp/workspan`. Then:

```
$ tmp/workspan measure examples/merge_sort.ws --sizes 256,512,1024,2048,4096 --lines 2
       n      work    chain  peak memory  beyond input
     256    41,717    8,571          833           576
     512    92,320   17,038        1,608         1,095
   1,024   201,858   33,971        3,151         2,126
   2,048   438,858   67,767        6,230         4,181
   4,096   947,263  135,379       12,381         8,284
estimate  ~n log n       ~n           ~n            ~n

Lines whose work grows fastest, with their costs at n = 4,096:
line  estimate     work  share  source
  14  ~n log n  468,060    49%  if j == len(b) or i < len(a) and a[i] <= b[j] {
   5  ~n log n  102,387    11%  let left, right = par(solve(slice(xs, 0, n / 2)), solve(slice(xs, n / 2, n)))

Lines whose chain grows fastest, with their costs at n = 4,096:
line  estimate   chain  share  source
  14  ~n        81,840    60%  if j == len(b) or i < len(a) and a[i] <= b[j] {
  10  ~n         8,250     6%  let out = array(len(a) + len(b), 0)

~ marks an estimate from the largest sizes that were run. It isn't a proof.
```

```sh
tmp/workspan run examples/merge_sort.ws --input '[3, 1, 2]'     # one answer, with its costs
tmp/workspan compare examples/insertion_sort.ws examples/merge_sort.ws
tmp/workspan measure examples/slow_reverse.ws --input 'to_list(range(n))'
tmp/workspan measure examples/tree_height.ws --input-file examples/tree_input.ws
tmp/workspan graph examples/parallel_sum.ws -n 4    # which steps wait for which; or add --dot
tmp/workspan costs                                  # the table
```

- **Inputs.** `--input` gives the arguments of `solve` in the language itself, with `n` for the size. The default is `shuffle(range(n), 1)`. For more than an expression, `--input-file` names a program whose `input(n)` returns an array of the arguments.
- **Sizes.** `measure` and `compare` double n from 1 to 4,096, and leave off at a size that needs more than 20,000,000 work, or than `--max-work` if you give it. Sizes that you name with `--sizes`, and `run` and `graph`, have no limit but `--max-work`, so give that for a solution that may never end.
- **Estimates.** A label such as `~n log n` is fitted to the six largest sizes, and needs at least four. It's most reliable when the sizes double.
- **Exit codes.** 1 means that a solution or its input failed, or that compared solutions disagree. 2 means a wrong command line or a file that can't be read, 3 lost output, and 102 that memory ran out.

## How sure it is
**Proved**
- An operation's price is 1 plus its number of items, however it's marked. Unless it's a fork or is marked, all of that goes on the chain, and a mark never leaves less than it takes to split the items by halves.
- The meter adds each price to the work, the chain and the given line. A branch starts from its fork's chain, a join goes on from the longest branch, and neither changes the work. The chain never exceeds the work, the work never passes its limit, and the lines' work adds up to the total.
- `+ - * / %` give the exact answer, and refuse only overflow and division by zero.
- Every label that names a growth rate starts with `~`.
- The compiler also checks that a run can't reach a clock, a file or a source of randomness.

**Only tested**
- That the interpreter gives programs their meaning, counts the right items for each operation, and tells the meter about each fork. Generated fork-join programs are compared with the table's formulas, and so is their recorded graph.
- That a run is refused just when its parallel branches depend on each other. The check is made on every use of an array in a branch, and is compared with a model that looks at every pair of branches.
- That peak memory is exact, even with sharing and cycles. It's compared with a model that traces its whole heap at every allocation.
- Each line's share of the chain, the comparison of answers, and the reports.
- The growth estimates, on known curves and on the examples. They can be wrong.
