# Reviews

## 2027-01-09, of a6d9401
One bug was found, in a growth label. No wrong answer, wrong whole-number cost, missed clash or panic was seen.

**Tried**, on the built program:
- `measure` on about 40 interview solutions: searches, sorts, maps, backtracking, nested loops and matrices.
- `par for` over arrays, lists, `nil` and `keys(m)`: nested, with shared rows, and with turns that push, pop or change another's item. Maps used in parallel after a `remove`, maps inside themselves, and list keys that become garbage.
- A million keys, maps, nested values and levels of recursion, a source of 100,000 lines, a graph of 200,000 turns, and solutions that never end under `measure`. None took over 2 s.
- The ends of 64 bits, odd options and sizes, links, pipes, a folder, a full disk, CRLF, a byte order mark, text that isn't UTF-8, and source that's cut short.

### Bug: a parallel matrix product's n² memory is labeled `~n log n`
Save this as product.ws:

```
fn solve(a, b, n) {
  let c = array(n * n, 0)
  par for i in 0..n {
    par for j in 0..n { c[i * n + j] = dot(a, b, n, i, j, 0, n) }
  }
  return c
}
fn dot(a, b, n, i, j, l, h) {
  if h - l == 1 { return a[i * n + l] * b[l * n + j] }
  let m = (l + h) / 2
  let x, y = par(dot(a, b, n, i, j, l, m), dot(a, b, n, i, j, m, h))
  return x + y
}
```

Run `workspan measure product.ws --input 'random(n*n, 10, 1), random(n*n, 10, 2), n'`.

**The right answer** is `~n^2` for both "chain" and "beyond input", or at worst "unclear". Line 2 fills n² words serially. Neither cost depends on the data, and each nearly quadruples at the last doubling, where n log n would rise 2.4 times.

**What it did** (the table's last rows):

```
      16    151,844     372          833           319
      32  1,229,892   1,162        3,148         1,098
      64  9,900,164   4,256       12,375         4,181
estimate       ~n^3  ~n^1.3         ~n^2      ~n log n
```

The same report gives line 2 `~n^2` and 96% of that `~n^1.3` chain. In `compare`, the plain triple loop takes *less* memory beyond the input at every size (4,105 at n = 64) but is labeled `~n^2`, so the labels favor the wrong solution. With `--sizes 8,16,32,64,128,256`, both labels are right. README.md warns that estimates can be wrong, but this is a textbook parallel solution at the tool's own sizes, which do double.

### For the owner to decide
Each of these was seen, and is documented or looks deliberate, but could mislead an interviewer.
- **A wrong sort can pass `compare`.** With `fn solve(a) { return sort(a) }`, where `sort` works in place and returns nothing, the answer is `nil`. A right sort and one that just does `a[0] = 99`, both written so, agree, and `compare` exits 0. Nothing says that only `nil` was compared.
- **So can a solution that never ends.** One that returns `a` at n = 1 and loops forever from n = 2 is "left off" like any costly one, with a note, and `compare` with merge sort exits 0.
- **Four nested loops get no label.** Brute-force 4-sum has work 984, 20,338, 376,480 and 6,488,466 at n = 8 to 64. That's "unclear", and its innermost line is `~n^4.8`.
- **Peak memory is that of one processor.** `par for i in 0..n { let a = array(n, 0) }` shows a chain of ~n and memory of ~n, though reaching that chain takes ~n² words.
- **`--sizes 1,500,3,500`** runs 1, 3 and 500 with no warning.
- **A `par for` over a list** has a chain of 1 + k, and not the ticket's 1 + bits(k). That's still the open question in NOTES.md.

## 2027-01-09, of 1e7f8f2
A second look at the same code, where the review above didn't go. Two more bugs were found, both in growth labels. No wrong answer, wrong whole-number cost or panic was seen.

**Tried**, on the built program:
- Eight solutions on eight kinds of `--sizes`: evenly spaced, powers of ten, and others that don't double.
- A dozen exponential or very costly solutions at the sizes that the tool fills in, and some with a low or a high `--max-work`.
- 113,000 runs of sources with one to three tokens changed, through `run`, `measure`, `compare` and `graph`. About 5,400 finished, and the rest exited 1.
- 120 `graph --dot` outputs, with empty and nested forks. Their work, longest path and red edges, worked out separately, all matched `run`.
- An input file that uses `par` and passes one array twice, odd line breaks and numbers, map keys that are multiples of 2³², and `compare` on answers of a million shared tails or 100,000 list keys. The slowest took 6 s.

### Bug: with evenly spaced sizes, a map of n keys is labeled `~1`
Save this as map.ws:

```
fn solve(xs) {
  let seen = map()
  for x in xs {
    if has(seen, x) { return true }
    seen[x] = true
  }
  return false
}
```

Run `workspan measure map.ws --sizes 1000,2000,3000,4000,5000,6000,7000,8000`.

**The right answer** for "beyond input" is `~n`, or at worst "unclear". The map ends with n keys, and the figure rises eightfold as n does. It doubles even within the six largest sizes, to which README.md says a label is fitted.

**What it did:** it printed 2,053, 4,101, 8,197, 8,197, 16,389, 16,389, 16,389 and 16,389, and labeled them `~1`. In `compare`, the two nested loops for the same problem take 4 words at every size and are `~1` too, so the labels hide the very trade that the problem is set to show.

With those sizes, an array built by `push`, a binary search's work and the chain of examples/parallel_sum.ws are also `~1`. So are all four at 10, 20, … 100 and at 100, 200, … 1000. With `--sizes 1000,2000,4000,8000`, the map is `~n`. README.md says that doubling is the most reliable, but these are sizes that anyone might type, and the report doesn't warn of them.

### Bug: backtracking's linear memory is labeled `~n log n`, at the tool's own sizes
Save this as bits.ws:

```
fn solve(n) { return go([], n) }
fn go(cur, n) {
  if len(cur) == n { return 1 }
  let t = 0
  for b in 0..2 {
    push(cur, b)
    t += go(cur, n)
    pop(cur)
  }
  return t
}
```

Run `workspan measure bits.ws --input n`.

**The right answer** for both memory columns is `~n`, or at worst "unclear". There are n + 1 calls of `go` at 5 words each, and one array with room for under 2n items.

**What it did:** for n = 14 to 19 it printed 94, 99, 104, 125, 130 and 135, and labeled them `~n log n`. In `compare`, the same search written with `array(n, 0)` and a depth takes *more* at each of those sizes (107 to 142) but is labeled `~n`, so the labels favor the wrong solution.

### For the owner to decide
Each of these was seen, and follows from what README.md says, but could mislead an interviewer.
- **By default, `compare` tries no odd size above 1**, unless solutions are left off early. In examples/merge_sort.ws, change the second slice to `slice(xs, n - n / 2, n)`. It then sorts `[3, 1, 2]` to `[2, 3]`, yet `compare` with the original exits 0, since every size is a power of two. `--sizes 3` catches it. For the same reason, testing for a prime by trial division, with `--input n`, has its work labeled `~1`.
- **The default input has no repeats.** So map.ws above agrees with a duplicate finder that can never return `true`.
- **Some plainly exponential solutions are "unclear".** One is the recursive longest common subsequence, on `random(n, 4, 1), random(n, 4, 2)`, whose work goes from 669,632 to 8,820,524 between n = 12 and 15. Another is counting the balanced strings of n brackets.
