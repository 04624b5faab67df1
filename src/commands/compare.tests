// The tables that compare prints, and the sizes that it runs. compare_answers.tests has the rest.
import server/scenarios
import ./solutions { draining_sum, looping_fibonacci, pairs, sum }
import ./tool { compare, failed, printed }

// The tables

test "compare shows each measure of each solution, and says that its labels are estimates"
    with scenarios {
  level = `fn solve(xs) { return 1000000 }`
  expected = """
    Total work
           n  pairs.ws  none.ws
           4     1,030        0
           8     1,086        0
          16     1,294        0
          32     2,094        0
    estimate      ~n^2       ~1

    Longest chain
           n  pairs.ws  none.ws
           4     1,014        0
           8     1,019        0
          16     1,028        0
          32     1,045        0
    estimate        ~n       ~1

    Peak memory, in words
           n  pairs.ws  none.ws
           4     1,011        7
           8     1,015       11
          16     1,023       19
          32     1,039       35
    estimate        ~n       ~n

    Peak memory beyond the input, in words
           n  pairs.ws  none.ws
           4     1,006        2
           8     1,006        2
          16     1,006        2
          32     1,006        2
    estimate        ~1       ~1

    ~ marks an estimate from the largest sizes that were run. It isn't a proof.

    """
  expect compare([("pairs.ws", pairs), ("none.ws", level)], "--sizes 4,8,16,32")
    == printed(expected)
}

test "compare gives each solution its own copy of the input" with scenarios {
  expected = """
    Total work
           n  drain.ws   sum.ws
           2        12        8
           4        20       14
    estimate   unclear  unclear

    Longest chain
    """
  result = compare([("drain.ws", draining_sum), ("sum.ws", sum)], "--sizes 2,4")
  expect result.exit_code == 0 and result.stderr == "" and result.stdout.starts_with(expected)
}

test "compare carries on with the solutions that are still going" with scenarios {
  result = compare(
    [("sum.ws", sum), ("drain.ws", draining_sum)],
    "-i 'array(n, 0)' --sizes 4,50 --max-work 100",
  )
  expect result.exit_code == 1 and result.stderr.starts_with("Failed at n = 50: sum.ws:3:")
  expect result.stdout.lines()[3].words().list() == ["50", "-", "20"]
  expect compare([("sum.ws", sum)]).exit_code == 2
}

const recursive_fibonacci = `
  fn solve(n) {
    if n < 2 { return n }
    return solve(n - 1) + solve(n - 2)
  }
  `

test "a solution that doubling leaves off early gets every size, whatever it's compared with"
    with scenarios {
  expected = """
    Total work
           n        fib.ws  loop.ws
           1             2        9
           2            13       15
           3            24        -
           4            46       27
           5            79        -
           6           134        -
           7           222        -
           8           365       51
          16             -       99
          32             -      195
    estimate  ~exponential       ~n

    Longest chain
           n        fib.ws  loop.ws
           1             2        9
           2            13       15
           3            24        -
           4            46       27
           5            79        -
           6           134        -
           7           222        -
           8           365       51
          16             -       99
          32             -      195
    estimate  ~exponential       ~n

    Peak memory, in words
           n  fib.ws  loop.ws
           1       2        6
           2       4        6
           3       6        -
           4       8        6
           5      10        -
           6      12        -
           7      14        -
           8      16        6
          16       -        6
          32       -        6
    estimate      ~n       ~1

    Peak memory beyond the input, in words
           n  fib.ws  loop.ws
           1       2        6
           2       4        6
           3       6        -
           4       8        6
           5      10        -
           6      12        -
           7      14        -
           8      16        6
          16       -        6
          32       -        6
    estimate      ~n       ~1

    ~ marks an estimate from the largest sizes that were run. It isn't a proof.

    """
  result = compare(
    [("fib.ws", recursive_fibonacci), ("loop.ws", looping_fibonacci)],
    "-i n --max-work 380",
  )
  expect result.exit_code == 0 and result.stdout == expected
  expect result.stderr.starts_with("Left off at n = 9: fib.ws:")
  expect result.stderr.contains("\nLeft off at n = 64: loop.ws:")
}

// The checks between the doubling sizes

test "a slip at any one size below 32 fails compare, and changes nothing in its tables"
    with scenarios {
  size = each(1..=33)
  (slip, note) = each(
    ("return 0", "good.ws and other.ws give different answers at n = {size}\n"),
    ("pop([])", "Failed at n = {size}: other.ws:1: "),
    ("range(999)", ""),
  )

  solution = `fn solve(n) { if n == SIZE { SLIP }; return n }`.replace("SLIP", slip)
  (good, slipping) = (solution.replace("SIZE", "0"), solution.replace("SIZE", "{size}"))
  without_slip = compare([("good.ws", good), ("other.ws", good)], "-i n --max-work 100")
  result = compare([("good.ws", good), ("other.ws", slipping)], "-i n --max-work 100")

  is_in_tables = size is 1 | 2 | 4 | 8 | 16 | 32
  if not is_in_tables { expect result.stdout == without_slip.stdout }
  if size <= 32 and not note.is_empty() {
    expect result.exit_code == 1 and result.stderr.starts_with(note)
  } else if not is_in_tables {
    expect result.exit_code == 0 and result.stderr == ""
  }
}

test "compare skips a check that's too costly, and still catches a slip at a larger size"
    with scenarios {
  good = `
    fn solve(n) {
      for i in 0..n {}
      return n
    }
    `
  slip = `
    fn solve(n) {
      for i in 0..n {}
      if n == 5 { range(999) }
      if n == 11 { return 0 }
      return n
    }
    `
  expected = """
    Total work
           n  good.ws  slip.ws
           1        2        6
           2        3        7
           4        5        9
           8        9       13
          16       17       21
          32       33       37
          64       65       69
    estimate       ~n       ~n

    Longest chain
           n  good.ws  slip.ws
           1        2        6
           2        3        7
           4        5        9
           8        9       13
          16       17       21
          32       33       37
          64       65       69
    estimate       ~n       ~n

    Peak memory, in words
           n  good.ws  slip.ws
           1        3        3
           2        3        3
           4        3        3
           8        3        3
          16        3        3
          32        3        3
          64        3        3
    estimate       ~1       ~1

    Peak memory beyond the input, in words
           n  good.ws  slip.ws
           1        3        3
           2        3        3
           4        3        3
           8        3        3
          16        3        3
          32        3        3
          64        3        3
    estimate       ~1       ~1

    ~ marks an estimate from the largest sizes that were run. It isn't a proof.

    """
  result = compare([("good.ws", good), ("slip.ws", slip)], "-i n --max-work 100")
  expect result.exit_code == 1 and result.stdout == expected
  expect result.stderr.ends_with("\ngood.ws and slip.ws give different answers at n = 11\n")
}

const merge_sort = `
  # Sorts the two halves in parallel. The merge is serial, so it makes up most of the chain.
  fn solve(xs) {
    let n = len(xs)
    if n <= 1 { return xs }
    let left, right = par(solve(slice(xs, 0, n / 2)), solve(slice(xs, n / 2, n)))
    return merge(left, right)
  }

  fn merge(a, b) {
    let out = array(len(a) + len(b), 0)
    let i = 0
    let j = 0
    for k in 0..len(out) {
      if j == len(b) or i < len(a) and a[i] <= b[j] {
        out[k] = a[i]
        i += 1
      } else {
        out[k] = b[j]
        j += 1
      }
    }
    return out
  }
  `

test "compare catches a sort that only loses items at odd sizes" with scenarios {
  odd = merge_sort.replace("slice(xs, n / 2, n)", "slice(xs, n - n / 2, n)")
  expected = """
    Total work
           n  merge_sort.ws    odd.ws
           1              4         4
           2             68        69
           4            227       230
           8            607       614
          16          1,524     1,539
          32          3,582     3,613
          64          8,248     8,311
         128         18,599    18,726
         256         41,717    41,972
         512         92,320    92,831
       1,024        201,858   202,881
       2,048        438,858   440,905
       4,096        947,263   951,358
    estimate       ~n log n  ~n log n

    Longest chain
           n  merge_sort.ws   odd.ws
           1              4        4
           2             59       60
           4            144      146
           8            295      298
          16            578      580
          32          1,128    1,133
          64          2,200    2,203
         128          4,340    4,344
         256          8,571    8,575
         512         17,038   17,043
       1,024         33,971   33,977
       2,048         67,767   67,772
       4,096        135,379  135,387
    estimate             ~n       ~n

    Peak memory, in words
           n  merge_sort.ws  odd.ws
           1              7       7
           2             22      22
           4             35      35
           8             54      54
          16             85      85
          32            140     140
          64            243     243
         128            442     442
         256            833     833
         512          1,608   1,608
       1,024          3,151   3,151
       2,048          6,230   6,230
       4,096         12,381  12,381
    estimate             ~n      ~n

    Peak memory beyond the input, in words
           n  merge_sort.ws  odd.ws
           1              5       5
           2             19      19
           4             30      30
           8             45      45
          16             68      68
          32            107     107
          64            178     178
         128            313     313
         256            576     576
         512          1,095   1,095
       1,024          2,126   2,126
       2,048          4,181   4,181
       4,096          8,284   8,284
    estimate             ~n      ~n

    ~ marks an estimate from the largest sizes that were run. It isn't a proof.

    """
  expect compare([("merge_sort.ws", merge_sort), ("odd.ws", odd)])
    == failed("merge_sort.ws and odd.ws give different answers at n = 3", report: expected)
}

// Adds up its input as `sum` does, but reads past the end of an odd number of items.
const sum_of_pairs = `
  fn solve(xs) {
    if len(xs) == 1 { return xs[0] }
    let total = 0
    let i = 0
    while i < len(xs) {
      total += xs[i] + xs[i + 1]
      i += 2
    }
    return total
  }
  `

test "compare reports a failure between the doubling sizes, and keeps every row" with scenarios {
  expected = """
    Total work
           n  total.ws  pairs.ws
           1         5         4
           2         8        19
           4        14        30
           8        26        52
          16        50        96
          32        98       184
          64       194       360
         128       386       712
         256       770     1,416
         512     1,538     2,824
       1,024     3,074     5,640
       2,048     6,146    11,272
       4,096    12,290    22,536
    estimate        ~n        ~n

    Longest chain
           n  total.ws  pairs.ws
           1         5         4
           2         8        19
           4        14        30
           8        26        52
          16        50        96
          32        98       184
          64       194       360
         128       386       712
         256       770     1,416
         512     1,538     2,824
       1,024     3,074     5,640
       2,048     6,146    11,272
       4,096    12,290    22,536
    estimate        ~n        ~n

    Peak memory, in words
           n  total.ws  pairs.ws
           1         6         6
           2         7         7
           4         9         9
           8        13        13
          16        21        21
          32        37        37
          64        69        69
         128       133       133
         256       261       261
         512       517       517
       1,024     1,029     1,029
       2,048     2,053     2,053
       4,096     4,101     4,101
    estimate        ~n        ~n

    Peak memory beyond the input, in words
           n  total.ws  pairs.ws
           1         4         4
           2         4         4
           4         4         4
           8         4         4
          16         4         4
          32         4         4
          64         4         4
         128         4         4
         256         4         4
         512         4         4
       1,024         4         4
       2,048         4         4
       4,096         4         4
    estimate        ~1        ~1

    ~ marks an estimate from the largest sizes that were run. It isn't a proof.

    """
  result = compare([("total.ws", sum), ("pairs.ws", sum_of_pairs)], "-i 'range(n)'")
  expect result.exit_code == 1 and result.stdout == expected
  expect result.stderr.starts_with("Failed at n = 3: pairs.ws:6: ")
}

test "compare checks nothing between sizes that were named" with scenarios {
  expected = """
    Total work
           n  total.ws  pairs.ws
           8        26        52
          16        50        96
          32        98       184
          64       194       360
    estimate        ~n        ~n

    Longest chain
           n  total.ws  pairs.ws
           8        26        52
          16        50        96
          32        98       184
          64       194       360
    estimate        ~n        ~n

    Peak memory, in words
           n  total.ws  pairs.ws
           8        13        13
          16        21        21
          32        37        37
          64        69        69
    estimate        ~n        ~n

    Peak memory beyond the input, in words
           n  total.ws  pairs.ws
           8         4         4
          16         4         4
          32         4         4
          64         4         4
    estimate        ~1        ~1

    ~ marks an estimate from the largest sizes that were run. It isn't a proof.

    """
  expect compare(
    [("total.ws", sum), ("pairs.ws", sum_of_pairs)],
    "-i 'range(n)' --sizes 8,16,32,64",
  ) == printed(expected)
}
