# workspan

An interview language that counts instead of timing. Candidates write functions over arrays, lists and maps, and mark the calls that may run in parallel. `workspan` charges each operation from a published table, and reports total work, the longest chain of dependent steps, peak reachable memory and the lines whose costs grow fastest. Every laptop gets the same numbers.

[LANGUAGE.md](LANGUAGE.md) is the page to give a candidate. It has the language and the cost table.

## Running it
Build it with `stet build -o tmp/workspan`. Then:

```
$ tmp/workspan measure examples/merge_sort.ws --sizes 256,512,1024,2048,4096 --lines 2
       n      work    chain  peak memory  beyond input
     256    41,717    8,571          833           576
     512    92,320   17,038        1,608         1,095
   1,024   201,858   33,971        3,151         2,126
   2,048   438,858   67,767        6,230         4,181
   4,096   947,263  135,379       12,381         8,284
estimate  ~n log n       ~n           ~n            ~n

Lines whose work grows fastest, with their costs at n = 4,096:
line  estimate     work  share  source
  14  ~n log n  468,060    49%  if j == len(b) or i < len(a) and a[i] <= b[j] {
   5  ~n log n  102,387    11%  let left, right = par(solve(slice(xs, 0, n / 2)), solve(slice(xs, n / 2, n)))

Lines whose chain grows fastest, with their costs at n = 4,096:
line  estimate   chain  share  source
  14  ~n        81,840    60%  if j == len(b) or i < len(a) and a[i] <= b[j] {
  10  ~n         8,250     6%  let out = array(len(a) + len(b), 0)

~ marks an estimate from the largest sizes that were run. It isn't a proof.
```

```sh
tmp/workspan run examples/merge_sort.ws --input '[3, 1, 2]'     # one answer, with its costs
tmp/workspan compare examples/insertion_sort.ws examples/merge_sort.ws
tmp/workspan measure examples/slow_reverse.ws --input 'to_list(range(n))'
tmp/workspan measure examples/tree_height.ws --input-file examples/tree_input.ws
tmp/workspan measure examples/queens.ws --input n
tmp/workspan graph examples/parallel_sum.ws -n 4    # which steps wait for which; or add --dot
tmp/workspan costs                                  # the table
```

- **Inputs.** `--input` gives the arguments of `solve` in the language itself, with `n` for the size. The default is `shuffle(range(n), 1)`. For more than an expression, `--input-file` names a program whose `input(n)` returns an array of the arguments.
- **Sizes.** `measure` and `compare` double n from 1 to 4,096, and leave off at a size that needs more than 20,000,000 work, or than `--max-work` if you give it. A solution that's left off after only one to five sizes, as backtracking is, gets 1, 2, 3 and so on instead, up to the first that is too costly. In `compare`, each solution has the sizes that `measure` would give it, with `-` in the other rows. `compare` also checks each solution's answer at every n from 1 to 31 that's below where it stopped. Those checks change nothing in the tables. A failure at one is reported, and a size that's only too costly is skipped. Sizes that you name with `--sizes` are never added to. They, and `run` and `graph`, have no limit but `--max-work`, so give that for a solution that may never end.
- **Commas.** In `--sizes`, a comma always separates two sizes, though the reports print 1,024. So write 1024. A size with a leading zero is refused, which catches `1,024`, but `1,500` means 1 and 500.
- **Estimates.** A label such as `~n log n` is fitted to the six largest sizes, and needs at least four. It's most reliable when the sizes double and get large. A cost that never falls is only `~1` if it's level while n at least doubles, up to the largest size. Where the fitted sizes span less than a doubling, a cost is `~exponential`, or gets a rate that it follows exactly apart from lower terms and rounding, or is `unclear`. If you name the sizes for an exponential solution, give it close ones, such as `--sizes 4,5,6,7,8,9`.
- **Answers.** A solution works in place if `solve` itself has no `return` with a value, and at least one of its arguments is an array or a map. Its answer is that argument as the caller finds it afterwards, or with several, an array of them in order. `run` marks it `(in place)`, and `compare` checks it like any other. Any other solution is judged only by what it returns. So `return nil` isn't in place, and nor is `return helper(xs)`, even if the helper returns nothing. `compare` refuses such a solution if it's given an array or a map and returns `nil` at every size that it finishes. Maps agree if they have the same keys with the same values, in any order.
- **Exit codes.** 1 means that a solution or its input failed, that compared solutions disagree, or that one of them only ever returned `nil`. 2 means a wrong command line or a file that can't be read, 3 lost output, and 102 that memory ran out.

## Limits
- **Close sizes tell little.** Between them, one array that doubles can look like any rate, so expect `unclear`. A cost that's straight between powers of two, as some n log n costs are, can be `~n` there.
- **The default input has no repeats.** So a duplicate finder that never finds one agrees with a right one. Try `--input 'random(n, 10, 1)'` too.
- **An answer that's rightly always `nil` is refused too,** such as that of a search that never finds anything in the input. Give an input where it does.
- **The tables' default sizes are powers of two.** That flatters a test for primes, which stops at the first divisor and is labeled `~1`. Name some primes with `--sizes`. It also means that by default no answer above n = 31 is checked at any other size.

## How sure it is
**Proved**

The proofs are about the parts that price, add up and check a run's steps, and not about a whole run. Unless a rule below says so, it's only tested that those parts are told of every operation, branch and join, with the right operands, number of items and line, and that the reports show their results. Counting the items of a list is only tested too. Charges are proved for operations that succeed. That a run stops just when it should, as at a clash or at `--max-work`, is only tested.

- **Prices.** An operation on k items costs 1 + k work, with or without `par`. Its chain is 1 + k too, except that it's 1 + bits(k) for starting k parallel branches, other than over a list, and for filling or copying an array after `par`. That each operation is charged from the right row of the table is only tested.
- **Maps.** Looking up, writing or removing a key adds 1 to the work and the chain, plus 1 for each item of a list key, whichever numbers the key holds. Adding a key to a full map also pays 1 for each key that's already there. `keys` pays 1, plus 1 for each key. Keeping track of a map's keys, and of whether it's full, is only tested.
- **`par for` over items.** Starting one over k items plans k turns, and adds 1 + k to the work. It adds 1 + bits(k) to the chain for an array, and 1 + k for a list. Handing a turn its item is free. That each item then gets exactly one turn is only tested.
- **Work and chain.** Each charge is added to the work, to the chain and to its line's work. Parallel branches add all their work, but only the longest of their chains. The chain never exceeds the work, and the work that's counted never passes the run's limit.
- **Lines.** The lines' work adds up to the total work, and their chains to the longest chain, at every size that's measured.
- **Copying is never free.** No operation adds more than 2 words of arrays, lists and maps for each unit of work that it's charged. That's only a bound, which a copy of an array at half price would meet. Counting the words is only tested.
- **In-place answers.** Gathering one changes no work, chain or memory figure. Which solutions work in place, and what their answers are, are only tested.
- **Clashes.** For any one item or length, the check finds a clash just when two uses of it are parallel and at least one changes it. That every use of an array or a map reaches the check, under the right item or key, is only tested.
- **Arithmetic.** `+ - * / %` give the exact answer, with `/` rounding down, and refuse only overflow and division by zero.
- **Labels.** Every label that names a growth rate starts with `~`. A cost that never falls over the six largest sizes is only estimated as `~1` if it's level from half of the largest size or less, so never if it rose while n last doubled. One that's the same at four or more sizes that span a doubling, and was measured at no others, is always `~1`. That the estimate is given the right costs, in order of size, is only tested. Nothing else is proved about whether a label is the right rate.
- **Checks.** Running a size just to check its answer changes none of that solution's rows. Which sizes are run that way is only tested.
- **No clock or chance.** No command can reach a clock or a source of randomness, and a solution can't read a file.

**Checked at run time**
- A join never leaves out steps of a branch that hasn't ended, and the lines' chains are only read once every fork has been joined. The tool would panic before it reported either.

**Only tested**
- That the interpreter gives programs their meaning, charges what the table says, and refuses a run just when its branches depend on each other. It's compared with a slow model of the whole language in src/model, on the answer, whether returned or left in place, and what it shares, each line's work and chain, the peak memory, and the line where a run stops. The programs are every operator and built-in on every choice of some awkward operands, every pair of ways to use an array or a map in parallel, and thousands of generated ones with calls, recursion, loops, maps, `par` and inputs. The model shares the lexer and the seeded number generator with the tool, and those have only example tests.
- That peak memory is exact, even with sharing and cycles. The model traces its whole heap at every call and allocation, and a second one does so for arrays and lists over many garbage collections.
- That no figure changes when other numbers are put in a map's keys, on generated programs, and that a million keys are added, found and removed.
- That two lists are the same key just if they have the same items. The model compares the items, but the tool compares their lengths and SHA-256 digests, so that it needn't copy them. It relies on no two digests colliding.
- That the recorded graph has the meter's work, chain and lines, on those same programs.
- That the numbers don't change between machines or releases. The sample above is run again and compared.
- That a line can be broken after any operator, on generated programs.
- That `compare` tells just which answers differ, against a slow model on small heaps with cycles, including maps filled in different orders, and on every pair of eight ways to return an answer or leave it in place. That printing or comparing an answer takes time in step with its memory, by examples of sharing.
- Which sizes a solution gets, that its figures in `compare` are those of `measure`, and that answers are checked at every size that two solutions finished, including those below 32 that have no row. These are compared with a plain model, on generated solutions that are wrong, too costly or broken at some of the small sizes.
- That `compare` refuses just the solutions that only ever returned `nil`, on every pairing of four kinds of argument with eleven ways to return.
- That `--sizes` is read as written, and refuses a leading zero, on generated lists.
- That `par for x in items` gives each item one turn, on generated arrays and lists and on a million items. That a turn can't change another's item, or the array's length while there's another turn, against the model.
- That a turn of a `par for` can't assign to an outer variable, and the reports, by examples.
- The growth estimates, on known curves, on the examples, on generated costs that jump, on generated polynomials at close sizes, and on every named curve under a term in log n. They can be wrong.
- That a line with no estimate is never listed below one that costs less and grew less, on generated costs.
