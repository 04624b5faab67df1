import server/scenarios
import ./tool { compare }

test "compare skips a check that's too costly, and still catches a slip at a larger size"
    with scenarios {
  good = `
    fn solve(n) {
      for i in 0..n {}
      return n
    }
    `
  slip = `
    fn solve(n) {
      for i in 0..n {}
      if n == 5 { range(999) }
      if n == 11 { return 0 }
      return n
    }
    `
  expected = """
    Total work
           n  good.ws  slip.ws
           1        2        6
           2        3        7
           4        5        9
           8        9       13
          16       17       21
          32       33       37
          64       65       69
    estimate       ~n       ~n

    Longest chain
           n  good.ws  slip.ws
           1        2        6
           2        3        7
           4        5        9
           8        9       13
          16       17       21
          32       33       37
          64       65       69
    estimate       ~n       ~n

    Peak memory, in words
           n  good.ws  slip.ws
           1        3        3
           2        3        3
           4        3        3
           8        3        3
          16        3        3
          32        3        3
          64        3        3
    estimate       ~1       ~1

    Peak memory beyond the input, in words
           n  good.ws  slip.ws
           1        3        3
           2        3        3
           4        3        3
           8        3        3
          16        3        3
          32        3        3
          64        3        3
    estimate       ~1       ~1

    ~ marks an estimate from the largest sizes that were run. It isn't a proof.

    """
  result = compare([("good.ws", good), ("slip.ws", slip)], "-i n --max-work 100")
  expect result.exit_code == 1 and result.stdout == expected
  expect result.stderr.ends_with("\ngood.ws and slip.ws give different answers at n = 11\n")
}
