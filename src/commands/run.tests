import server/scenarios
import ./tool { failed, printed, run }

test "par for over a list puts the whole walk on the chain" with scenarios {
  cells = `
    fn solve(l) {
      let out = par array(8, 0)
      par for x in l { out[x] = x * x }
      return out
    }
    `
  expected = """
    answer  [0, 1, 4, 9, 16, 25, 36, 49]
    work    35
    chain   17
    memory  29 words at the peak, 13 beyond the input

    """
  expect run(cells, "-i 'to_list(range(n))'") == printed(expected)
}

test "a clash names the right key, after a remove has moved its entry" with scenarios {
  moved = `
    fn solve(n) {
      let m = map()
      for i in 0..3 { m[list(i, 7)] = i }
      remove(m, list(0, 7))
      par for i in 0..n {
        m[list(2, 7)] += i
      }
      return m
    }
    `
  expect run(moved, "-i n -n 2") == failed(
    "solution.ws:6: this reads the value of key list(2, 7) in a map, which a parallel branch changes at line 6\n    m[list(2, 7)] += i"
  )
}
