# workspan

`workspan` helps an interviewer compare candidates' solutions without depending on the speed of anybody's laptop. Candidates write their solutions in a small language with arrays, lists and maps, and mark the calls that may run in parallel. `workspan` runs each solution on larger and larger inputs, and counts its steps from a published table. The same solution and input always get the same numbers.

Give each candidate [LANGUAGE.md](LANGUAGE.md), which has the language and the cost table.

## Comparing two solutions
Suppose that you asked two candidates to sort an array. One wrote [an insertion sort](examples/insertion_sort.ws), and the other [a parallel merge sort](examples/merge_sort.ws). Build the tool with `stet build -o tmp/workspan`, and give it both files:

```
$ tmp/workspan compare examples/insertion_sort.ws examples/merge_sort.ws --sizes 64,128,256,512,1024
Total work
       n  examples/insertion_sort.ws  examples/merge_sort.ws
      64                      11,757                   8,248
     128                      44,378                  18,599
     256                     179,403                  41,717
     512                     688,480                  92,320
   1,024                   2,864,280                 201,858
estimate                        ~n^2                ~n log n

Longest chain
       n  examples/insertion_sort.ws  examples/merge_sort.ws
      64                      11,757                   2,200
     128                      44,378                   4,340
     256                     179,403                   8,571
     512                     688,480                  17,038
   1,024                   2,864,280                  33,971
estimate                        ~n^2                      ~n

Peak memory, in words
       n  examples/insertion_sort.ws  examples/merge_sort.ws
      64                          70                     243
     128                         134                     442
     256                         262                     833
     512                         518                   1,608
   1,024                       1,030                   3,151
estimate                          ~n                      ~n

Peak memory beyond the input, in words
       n  examples/insertion_sort.ws  examples/merge_sort.ws
      64                           5                     178
     128                           5                     313
     256                           5                     576
     512                           5                   1,095
   1,024                           5                   2,126
estimate                          ~1                      ~n

~ marks an estimate from the largest sizes that were run. It isn't a proof.
```

Each row is one size of input, which here is a shuffled array of n numbers. Each solution has a column, and lower is better in all four tables.

- **Total work** is the number of steps that the solution took. At n = 1,024, the insertion sort takes about 14 times as many as the merge sort.
- **The longest chain** counts the steps that each have to wait for the one before. It's how long the solution would take with as many processors as it could use. The insertion sort does nothing in parallel, so its chain is as long as its work.
- **Peak memory** is the most that the solution could reach at one time, including its input.
- **Peak memory beyond the input** is that peak less what the input took at the start. The insertion sort wins here, since it only ever needs 5 more words.

The last row of each table estimates how the cost grows with n, or says `unclear`. An estimate can be wrong, so read the figures too.

`compare` also checks that the solutions give the same answers. These two do, so it exits with 0. If they didn't, it would name the first size at which they differ, and exit with 1.

In an interview, you'll usually leave out `--sizes`. The tool then chooses the sizes, and also checks the answers on small inputs of odd sizes. It leaves a solution off once it gets too costly, says so, and shows `-` for the sizes that it didn't run.

## Looking at one solution
`measure` shows the same four costs for one solution, and then the lines whose costs grow fastest:

```
$ tmp/workspan measure examples/merge_sort.ws --sizes 256,512,1024,2048,4096 --lines 2
       n      work    chain  peak memory  beyond input
     256    41,717    8,571          833           576
     512    92,320   17,038        1,608         1,095
   1,024   201,858   33,971        3,151         2,126
   2,048   438,858   67,767        6,230         4,181
   4,096   947,263  135,379       12,381         8,284
estimate  ~n log n       ~n           ~n            ~n

Lines whose work grows fastest, with their costs at n = 4,096:
line  estimate     work  share  source
  14  ~n log n  468,060    49%  if j == len(b) or i < len(a) and a[i] <= b[j] {
   5  ~n log n  102,387    11%  let left, right = par(solve(slice(xs, 0, n / 2)), solve(slice(xs, n / 2, n)))

Lines whose chain grows fastest, with their costs at n = 4,096:
line  estimate   chain  share  source
  14  ~n        81,840    60%  if j == len(b) or i < len(a) and a[i] <= b[j] {
  10  ~n         8,250     6%  let out = array(len(a) + len(b), 0)

~ marks an estimate from the largest sizes that were run. It isn't a proof.
```

`run` prints the answer and the costs for one input. `graph` shows which steps wait for which, and with `--dot` it writes that for Graphviz. `costs` prints the cost table.

```sh
tmp/workspan run examples/merge_sort.ws --input '[3, 1, 2]'
tmp/workspan graph examples/parallel_sum.ws -n 4
tmp/workspan costs
```

## Details
### Inputs
A run starts with the solution's function `solve`. `--input` gives its arguments in the language itself, with `n` for the size, and the default is `shuffle(range(n), 1)`. If an expression isn't enough, `--input-file` names a program whose `input(n)` returns an array of the arguments.

```sh
tmp/workspan measure examples/queens.ws --input n
tmp/workspan measure examples/slow_reverse.ws --input 'to_list(range(n))'
tmp/workspan measure examples/tree_height.ws --input-file examples/tree_input.ws
```

### Sizes
`measure` and `compare` double n from 1 to 4,096. They leave a solution off at a size that needs more than 20,000,000 work, or more than `--max-work` if you give it. Some solutions, such as backtracking, are left off after only one to five sizes. Those get 1, 2, 3 and so on instead, up to the first size that is too costly. In `compare`, each solution has the sizes that `measure` would give it.

`compare` also checks each solution's answer at every n from 1 to 31 that's below where it stopped. Those checks change nothing in the tables. A failure at one is reported, but a size that's only too costly is skipped.

If you name sizes with `--sizes`, no others are run. Named sizes have no limit but `--max-work`, and nor do `run` and `graph`, so give that option for a solution that may never end.

In `--sizes`, a comma always separates two sizes, so write 1024 although the reports print 1,024. A size with a leading zero is refused, which catches `1,024`, but `1,500` means 1 and 500.

### Answers
A solution's answer is usually what `solve` returns. But it works in place if `solve` itself has no `return` with a value, and at least one of its arguments is an array or a map. Its answer is then that argument as the caller finds it afterwards. If there are several, the answer is an array of them in order. `run` marks such an answer `(in place)`, and `compare` checks it like any other.

So a solution that ends with `return nil` isn't in place, and nor is one that ends with `return helper(xs)`, even if the helper returns nothing. `compare` refuses such a solution if it's given an array or a map and returns `nil` at every size that it finishes.

Two maps agree if they have the same keys with the same values, in any order.

### Estimates
A label such as `~n log n` is fitted to the six largest sizes, and needs at least four. It's most reliable when the sizes double and get large. A cost that never falls is only `~1` if it's level while n at least doubles, up to the largest size.

Sizes are close if the fitted ones span less than a doubling. There, a cost only gets a rate if it's exponential, or if it follows that rate exactly, apart from lower terms and rounding. If you name the sizes for an exponential solution, give it close ones, such as `--sizes 4,5,6,7,8,9`.

### Exit codes
| Code | Meaning |
|-|-|
| 0 | Nothing failed, though a solution may have been left off. |
| 1 | A solution or its input failed, two solutions disagree, or one of them only ever returned `nil`. |
| 2 | The command line is wrong, or a file can't be read. |
| 3 | Output was lost. |
| 102 | Memory ran out. |

## Limits
- **Only another solution checks an answer.** Two that are wrong in the same way agree. One that never ends may just be left off or skipped, with exit 0.
- **The default input has no repeats.** So a duplicate finder that never finds one agrees with a right one. Try `--input 'random(n, 10, 1)'` too.
- **An answer that's rightly always `nil` is refused too,** such as that of a search that never finds anything in the input. Give it an input where it does.
- **The tables' default sizes are powers of two.** That flatters a test for primes, which stops at the first divisor and is labeled `~1`. Name some primes with `--sizes`. It also means that by default no answer above n = 31 is checked at any other size.
- **Labels can be wrong even at doubling sizes.** A solution that calls itself three times on n / 2 does about n^1.6 work, but can be labeled `~n log^2 n` at n = 8 to 256. A cost of 1,003 that becomes 1,004 at the last size is `~n^3`. Four nested loops can be `unclear`. So read the figures too.
- **Close sizes tell little.** Between them, one array that doubles can look like any rate, so expect `unclear`. A cost that's straight between powers of two, as some n log n costs are, can be `~n` there.
- **Peak memory is that of one processor,** which runs parallel branches from left to right. So a `par for` whose n turns each make an array of n items shows `~n`, though running them all at once would take about n^2 words.

## What's proved and what's tested
The proofs are about the parts that price, add up and check a run's steps, and not about a whole run. Charges are proved for operations that succeed. These things are proved:

- An operation on k items costs 1 + k work, with or without `par`. Its chain is 1 + k too, or 1 + bits(k) in just the rows where the table says so.
- Looking up, writing or removing a map's key costs what the table says, whichever numbers the key holds, and so does `keys`.
- Starting a `par for` over k items plans k turns, and costs what the table says for an array or a list. Handing a turn its item is free.
- Each charge is added to the work, the chain and its line's work. Parallel branches add all their work, but only the longest of their chains. The chain never exceeds the work, and the counted work never passes the run's limit.
- The lines' work and chains add up to the totals, at every size that's measured.
- No operation adds more than 2 words of arrays, lists and maps for each unit of work that it's charged. That's only a bound, which a copy of an array at half price would meet.
- For any one item or length, the check finds a clash just when two uses of it are parallel and at least one changes it.
- `+ - * / %` give the exact answer, with `/` rounding down, and refuse only overflow and division by zero.
- Gathering an in-place answer changes no figure, and running a size just to check its answer changes no row.
- Every label that names a rate starts with `~`. A cost that never falls over the six largest sizes is only `~1` if it's level from half of the largest size or less. One that's the same at all of its sizes is `~1`, if there are four or more and they span a doubling.
- No command can reach a clock or a source of randomness, and a solution can't read a file.

Two rules are checked on every run, and the tool would panic before it broke them. A join never leaves out the steps of a branch that hasn't ended, and the lines' chains are only read once every fork has been joined.

Everything else is only tested. In particular, it's only tested that the proved parts are told of every operation, branch and use, with the right row of the table, items and line, and that the reports show their results. The same goes for counting a list's items, a map's keys and the words of memory, for giving each item one turn, and for stopping a run just when it should.

- The interpreter is compared with a slow model of the whole language in src/model, on thousands of generated programs. They have to agree on the answer, each line's work and chain, the peak memory, and where a run stops. The model shares the lexer and the seeded number generator with the tool, and those have only example tests.
- Which sizes are run, and which answers `compare` tells apart, are compared with plain models too. Refusing a solution that only returns `nil` is tested on examples.
- The estimates are tested on known curves, on the examples and on generated costs. Apart from the rule on `~1`, nothing is proved about whether a label is right.
- The tool tells list keys apart by their lengths and SHA-256 digests, so it relies on no two digests colliding.
- The two reports above are run again and compared, to catch numbers that change between machines or releases.
