# Reviews

## 2027-01-09, of a6d9401
One bug was found, in a growth label. No wrong answer, wrong whole-number cost, missed clash or panic was seen.

**Tried**, on the built program:
- `measure` on about 40 interview solutions: searches, sorts, maps, backtracking, nested loops and matrices.
- `par for` over arrays, lists, `nil` and `keys(m)`: nested, with shared rows, and with turns that push, pop or change another's item. Maps used in parallel after a `remove`, maps inside themselves, and list keys that become garbage.
- A million keys, maps, nested values and levels of recursion, a source of 100,000 lines, a graph of 200,000 turns, and solutions that never end under `measure`. None took over 2 s.
- The ends of 64 bits, odd options and sizes, links, pipes, a folder, a full disk, CRLF, a byte order mark, text that isn't UTF-8, and source that's cut short.

### Bug: a parallel matrix product's n² memory is labeled `~n log n`
Save this as product.ws:

```
fn solve(a, b, n) {
  let c = array(n * n, 0)
  par for i in 0..n {
    par for j in 0..n { c[i * n + j] = dot(a, b, n, i, j, 0, n) }
  }
  return c
}
fn dot(a, b, n, i, j, l, h) {
  if h - l == 1 { return a[i * n + l] * b[l * n + j] }
  let m = (l + h) / 2
  let x, y = par(dot(a, b, n, i, j, l, m), dot(a, b, n, i, j, m, h))
  return x + y
}
```

Run `workspan measure product.ws --input 'random(n*n, 10, 1), random(n*n, 10, 2), n'`.

**The right answer** is `~n^2` for both "chain" and "beyond input", or at worst "unclear". Line 2 fills n² words serially. Neither cost depends on the data, and each nearly quadruples at the last doubling, where n log n would rise 2.4 times.

**What it did** (the table's last rows):

```
      16    151,844     372          833           319
      32  1,229,892   1,162        3,148         1,098
      64  9,900,164   4,256       12,375         4,181
estimate       ~n^3  ~n^1.3         ~n^2      ~n log n
```

The same report gives line 2 `~n^2` and 96% of that `~n^1.3` chain. In `compare`, the plain triple loop takes *less* memory beyond the input at every size (4,105 at n = 64) but is labeled `~n^2`, so the labels favor the wrong solution. With `--sizes 8,16,32,64,128,256`, both labels are right. README.md warns that estimates can be wrong, but this is a textbook parallel solution at the tool's own sizes, which do double.

### For the owner to decide
Each of these was seen, and is documented or looks deliberate, but could mislead an interviewer.
- **A wrong sort can pass `compare`.** With `fn solve(a) { return sort(a) }`, where `sort` works in place and returns nothing, the answer is `nil`. A right sort and one that just does `a[0] = 99`, both written so, agree, and `compare` exits 0. Nothing says that only `nil` was compared.
- **So can a solution that never ends.** One that returns `a` at n = 1 and loops forever from n = 2 is "left off" like any costly one, with a note, and `compare` with merge sort exits 0.
- **Four nested loops get no label.** Brute-force 4-sum has work 984, 20,338, 376,480 and 6,488,466 at n = 8 to 64. That's "unclear", and its innermost line is `~n^4.8`.
- **Peak memory is that of one processor.** `par for i in 0..n { let a = array(n, 0) }` shows a chain of ~n and memory of ~n, though reaching that chain takes ~n² words.
- **`--sizes 1,500,3,500`** runs 1, 3 and 500 with no warning.
- **A `par for` over a list** has a chain of 1 + k, and not the ticket's 1 + bits(k). That's still the open question in NOTES.md.
