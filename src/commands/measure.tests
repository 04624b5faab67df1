import server/scenarios
import ./solutions { looping_fibonacci, pairs, squares, sum }
import ./tool { measure, printed }

// The report

test "measure shows each size, the estimates, and the lines that grow fastest" with scenarios {
  expected = """
           n   work  chain  peak memory  beyond input
           4  1,030  1,014        1,011         1,006
           8  1,086  1,019        1,015         1,006
          16  1,294  1,028        1,023         1,006
          32  2,094  1,045        1,039         1,006
    estimate   ~n^2     ~n           ~n            ~1

    Lines whose work grows fastest, with their costs at n = 32:
    line  estimate   work  share  source
       4  ~n^2      1,056    50%  for x in xs \{}
       3  ~n           34     2%  par for i in 0..len(xs) \{
       2  ~1        1,004    48%  let total = 1000 * len(array(1000, 0))

    Lines whose chain grows fastest, with their costs at n = 32:
    line  estimate  chain  share  source
       4  ~n           33     3%  for x in xs \{}
       3  ~log n        8    <1%  par for i in 0..len(xs) \{
       2  ~1        1,004    96%  let total = 1000 * len(array(1000, 0))

    ~ marks an estimate from the largest sizes that were run. It isn't a proof.

    """
  expect measure(pairs, "--sizes 32,4,8,16,8") == printed(expected)
}

test "measure ranks lines of every rate, by their work and by their chain" with scenarios {
  mixed = `
    fn solve(n) {
      let k = n
      while k > 1 { k = k / 2 }
      par for i in 0..n {
        range(n)
      }
      for i in 0..n { k += 1 }
      return k
    }
    `
  expected = """
           n       work  chain  peak memory  beyond input
          32      1,209    160           38            38
          64      4,445    293           70            70
         128     17,057    554          134           134
         256     66,853  1,071          262           262
         512    264,745  2,100          518           518
       1,024  1,053,741  4,153        1,030         1,030
    estimate       ~n^2     ~n           ~n            ~n

    Lines whose work grows fastest, with their costs at n = 1,024:
    line  estimate       work  share  source
       5  ~n^2      1,049,600   100%  range(n)
       7  ~n            3,073    <1%  for i in 0..n \{ k += 1 }
       4  ~n            1,025    <1%  par for i in 0..n \{
       3  ~log n           42    <1%  while k > 1 \{ k = k / 2 }
       2  ~1                1    <1%  let k = n

    Lines whose chain grows fastest, with their costs at n = 1,024:
    line  estimate  chain  share  source
       7  ~n        3,073    74%  for i in 0..n \{ k += 1 }
       5  ~n        1,025    25%  range(n)
       3  ~log n       42     1%  while k > 1 \{ k = k / 2 }
       4  ~log n       12    <1%  par for i in 0..n \{
       2  ~1            1    <1%  let k = n

    ~ marks an estimate from the largest sizes that were run. It isn't a proof.

    """
  expect measure(mixed, "-i n --sizes 32,64,128,256,512,1024") == printed(expected)
}

// Which sizes are run

test "a solution that finishes six doubling sizes gets no others" with scenarios {
  expected = """
           n  work  chain  peak memory  beyond input
           1     9      9            6             6
           2    15     15            6             6
           4    27     27            6             6
           8    51     51            6             6
          16    99     99            6             6
          32   195    195            6             6
    estimate    ~n     ~n           ~1            ~1

    ~ marks an estimate from the largest sizes that were run. It isn't a proof.

    """
  result = measure(looping_fibonacci, "-i n --max-work 195 --lines 0")
  expect result.exit_code == 0 and result.stdout == expected
  expect result.stderr.starts_with("Left off at n = 64: ")
}

test "running out of work is only a failure at a size that was asked for, or the first"
    with scenarios {
  ours = measure(sum, "--max-work 100")
  expect ours.exit_code == 0 and ours.stderr.starts_with("Left off at n = 64: ")
  expect measure(sum, "--max-work 100 --sizes 1,64").exit_code == 1
  expect measure(sum, "--max-work 1").exit_code == 1
  expect measure(sum, "--sizes 1,0").exit_code == 2
}

test "measure keeps the sizes that worked, and says where it failed" with scenarios {
  dividing = `fn solve(xs) { return 1 / (len(xs) - 4) }`
  result = measure(dividing, "--lines 0")
  expect result.exit_code == 1 and result.stdout.lines()[3].trim().starts_with("estimate  unclear")
  expect result.stderr.starts_with("Failed at n = 4: solution.ws:1: 1 / 0 divides by zero\n")
}

test "--sizes 1,500 is the two sizes 1 and 500" with scenarios {
  result = measure(sum, "--sizes 1,500")
  expect result.exit_code == 0
  expect result.stdout.lines()[1..3].map(line => line.words().list()[0]) == ["1", "500"]
}

// Labels at doubling sizes

const duplicate_finder = `
  fn solve(xs) {
    let seen = map()
    for x in xs {
      if has(seen, x) { return true }
      seen[x] = true
    }
    return false
  }
  `

test "a map costs the same on multiples of 65,536 as it would on any keys" with scenarios {
  wide = `
    fn input(n) {
      let xs = range(n)
      for i in 0..n { xs[i] *= 65536 }
      return [xs]
    }
    `
  expected = """
           n   work  chain  peak memory  beyond input
          32    162    162          102            69
          64    322    322          198           133
         128    642    642          390           261
         256  1,282  1,282          774           517
         512  2,562  2,562        1,542         1,029
       1,024  5,122  5,122        3,078         2,053
    estimate     ~n     ~n           ~n            ~n

    ~ marks an estimate from the largest sizes that were run. It isn't a proof.

    """
  expect measure(duplicate_finder, "--sizes 32,64,128,256,512,1024 --lines 0", input: wide)
    == printed(expected)
}

test "measure shows that par for over an array has a short chain" with scenarios {
  expected = """
           n   work   chain  peak memory  beyond input
          32    132      18           70            37
          64    260      20          134            69
         128    516      22          262           133
         256  1,028      24          518           261
         512  2,052      26        1,030           517
       1,024  4,100      28        2,054         1,029
    estimate     ~n  ~log n           ~n            ~n

    ~ marks an estimate from the largest sizes that were run. It isn't a proof.

    """
  expect measure(squares, "-i 'range(n)' --sizes 32,64,128,256,512,1024 --lines 0")
    == printed(expected)
}

test "three calls on half the size are ~n^1.6" with scenarios {
  thirds = `
    fn solve(n) {
      if n == 1 { return 1 }
      let a, b, c = par(solve(n / 2), solve(n / 2), solve(n / 2))
      return a + b + c
    }
    `
  expected = """
           n     work   chain  peak memory  beyond input
          32    2,906      67           30            30
          64    8,738      80           35            35
         128   26,234      93           40            40
         256   78,722     106           45            45
         512  236,186     119           50            50
       1,024  708,578     132           55            55
    estimate   ~n^1.6  ~log n       ~log n        ~log n

    ~ marks an estimate from the largest sizes that were run. It isn't a proof.

    """
  expect measure(thirds, "-i n --sizes 32,64,128,256,512,1024 --lines 0") == printed(expected)
}

test "a parallel matrix product's chain and memory are ~n^2" with scenarios {
  set_time_limit(120s)
  product = `
    fn solve(a, b, n) {
      let c = array(n * n, 0)
      par for i in 0..n {
        par for j in 0..n { c[i * n + j] = dot(a, b, n, i, j, 0, n) }
      }
      return c
    }
    fn dot(a, b, n, i, j, l, h) {
      if h - l == 1 { return a[i * n + l] * b[l * n + j] }
      let m = (l + h) / 2
      let x, y = par(dot(a, b, n, i, j, l, m), dot(a, b, n, i, j, m, h))
      return x + y
    }
    `
  expected = """
           n       work  chain  peak memory  beyond input
           1         29     29           24            20
           2        252     54           44            34
           4      2,204     88           91            57
           8     18,516    158          246           116
          16    151,844    372          833           319
          32  1,229,892  1,162        3,148         1,098
          64  9,900,164  4,256       12,375         4,181
    estimate       ~n^3   ~n^2         ~n^2          ~n^2

    ~ marks an estimate from the largest sizes that were run. It isn't a proof.

    """
  result = measure(product, "-i 'array(n * n, 1), array(n * n, 2), n' --lines 0")
  expect result.exit_code == 0 and result.stdout == expected
  expect result.stderr.starts_with("Left off at n = 128: ")
}

// Labels at other sizes

test "a map of n keys isn't ~1, though its room is the same at the last four sizes" with scenarios {
  expected = """
           n    work   chain  peak memory  beyond input
       1,000   5,026   5,026        3,054         2,053
       2,000  10,050  10,050        6,102         4,101
       3,000  16,098  16,098       11,198         8,197
       4,000  20,098  20,098       12,198         8,197
       5,000  28,194  28,194       21,390        16,389
       6,000  32,194  32,194       22,390        16,389
       7,000  36,194  36,194       23,390        16,389
       8,000  40,194  40,194       24,390        16,389
    estimate      ~n      ~n           ~n       unclear

    ~ marks an estimate from the largest sizes that were run. It isn't a proof.

    """
  expect measure(
    duplicate_finder,
    "-i 'range(n)' --sizes 1000,2000,3000,4000,5000,6000,7000,8000 --lines 0",
  ) == printed(expected)
}

test "at close sizes, a loop of n / 3 turns is ~n, and level costs are unclear" with scenarios {
  third = `
    fn solve(n) {
      let t = 0
      for i in 0..n / 3 { t += i }
      return t
    }
    `
  expected = """
           n   work  chain  peak memory  beyond input
       1,000  1,002  1,002            4             4
       1,100  1,101  1,101            4             4
       1,200  1,203  1,203            4             4
       1,300  1,302  1,302            4             4
       1,400  1,401  1,401            4             4
       1,500  1,503  1,503            4             4
    estimate     ~n     ~n      unclear       unclear

    Lines whose work grows fastest, with their costs at n = 1,500:
    line  estimate   work  share  source
       3  ~n        1,502   100%  for i in 0..n / 3 \{ t += i }
       2  unclear       1    <1%  let t = 0

    ~ marks an estimate from the largest sizes that were run. It isn't a proof.

    """
  expect measure(third, "-i n --sizes 1000,1100,1200,1300,1400,1500") == printed(expected)
}

test "backtracking's memory gets no rate from close sizes at which its array doubled"
    with scenarios {
  bits = `
    fn solve(n) { return go([], n) }
    fn go(cur, n) {
      if len(cur) == n { return 1 }
      let t = 0
      for b in 0..2 {
        push(cur, b)
        t += go(cur, n)
        pop(cur)
      }
      return t
    }
    `
  expected = """
           n          work         chain  peak memory  beyond input
           1            31            31           14            14
           2            80            80           20            20
           3           178           178           27            27
           4           370           370           32            32
           5           758           758           41            41
           6         1,526         1,526           46            46
           7         3,062         3,062           51            51
           8         6,134         6,134           56            56
           9        12,286        12,286           69            69
          10        24,574        24,574           74            74
          11        49,150        49,150           79            79
          12        98,302        98,302           84            84
          13       196,606       196,606           89            89
          14       393,214       393,214           94            94
          15       786,430       786,430           99            99
          16     1,572,862     1,572,862          104           104
          17     3,145,742     3,145,742          125           125
          18     6,291,470     6,291,470          130           130
          19    12,582,926    12,582,926          135           135
    estimate  ~exponential  ~exponential      unclear       unclear

    ~ marks an estimate from the largest sizes that were run. It isn't a proof.

    """
  result = measure(bits, "-i n --lines 0")
  expect result.exit_code == 0 and result.stdout == expected
  expect result.stderr.starts_with("Left off at n = 20: ")
}
