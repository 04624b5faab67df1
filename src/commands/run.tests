import server/scenarios
import ./solutions { pairs, squares, sum }
import ./tool { failed, printed, run }

// The report

test "run prints the answer and its costs" with scenarios {
  expected = """
    answer  6
    work    11
    chain   11
    memory  8 words at the peak, 4 beyond the input

    """
  expect run(sum, "--input '[1, 2, 3]'") == printed(expected)
  expect run(sum, "-n 100").stdout.starts_with("answer  4950\n")
}

test "run gives the same four costs as measure" with scenarios {
  expected = """
    answer  1000000
    work    1,030
    chain   1,014
    memory  1,011 words at the peak, 1,006 beyond the input

    """
  expect run(pairs, "-n 4") == printed(expected)
}

test "run reports the costs of an answer that shares too much to write out" with scenarios {
  tree = `fn solve(n) { let t = nil; for i in 0..n { t = [t, t] }; return t }`
  result = run(tree, "-i n -n 40 --max-work 1000")
  expect result.exit_code == 0 and result.stdout.lines()[1] == "work    202"
}

// Inputs

test "making the input isn't charged, and nor is its garbage" with scenarios {
  maker = `fn input(n) { let big = range(9999); return [slice(big, 1, n + 1)] }`
  expect run(sum, "-n 3", input: maker) == run(sum, "--input '[1, 2, 3]'")
}

test "making the input has the same limit on work, counted separately" with scenarios {
  expect run(sum, "-i 'slice(range(5), 0, 3)' --max-work 12").exit_code == 0
  expect run(sum, "-i 'slice(range(6), 0, 3)' --max-work 12")
    == failed("--input:1: stopped, as the work would pass 12\n    slice(range(6), 0, 3)")
}

test "the input's branches aren't mistaken for the solution's" with scenarios {
  maker = `fn input(n) { let a = range(n); par for i in 0..n { a[i] = 1 }; return [a] }`
  look = `fn solve(a) { let x, y = par(a[1], a[0]); return x + y }`
  expect run(look, input: maker).stdout.starts_with("answer  2\n")
}

test "an input can be made by a par for over items" with scenarios {
  maker = `fn input(n) { let a = range(n); par for x in a { a[x] = n - 1 - x }; return [a] }`
  expect run(squares, "-n 4", input: maker) == run(squares, "-i '[3, 2, 1, 0]'")
}

// Failures

test "a failure names its file and shows its line" with scenarios {
  expect run(sum, "-i '[nil]'")
    == failed("solution.ws:3: expected a number, but found nil\n    for x in xs \{ total += x }")
  expect run(sum, "-i 'n, n'")
    == failed("solution.ws:1: `solve` takes 1 argument, but is given 2\n    fn solve(xs) \{")
  expect run(sum, "-i m") == failed("--input:1: there's no variable called `m`\n    m")
  expect run(sum, "--max-work 20")
    == failed("solution.ws:3: stopped, as the work would pass 20\n    for x in xs \{ total += x }")
  expect run(sum, input: sum) == failed("input.ws: there's no function called `input`")
  expect run(sum, input: `fn input(n) { return n }`).stderr
    .starts_with("input.ws:1: `input` has to return an array of arguments, but returned a number")
}

test "a solution can't send escapes to the interviewer's terminal" with scenarios {
  red = "\u{1b}[31m"
  expect run(red)
    == failed("solution.ws:1: `\u{fffd}` isn't part of the language\n    \u{fffd}[31m")
}

// Answers that are left in place

test "run shows the arrays that a solution leaves its caller, and charges nothing for that"
    with scenarios {
  source = `
    fn solve(xs, k, ys) {
      xs[0] = twice(k)
      ys = reverse(ys)
      return
    }

    fn twice(k) { return 2 * k }
    `
  expected = """
    answer  [[8, 2], [5, 6]] (in place)
    work    8
    chain   8
    memory  13 words at the peak, 7 beyond the input

    """
  expect run(source, "-i '[1, 2], 4, [5, 6]'") == printed(expected)
}

test "only a solution that's given an array works in place" with scenarios {
  idle = `fn solve(x) {}`
  expect run(idle, "-i '[]'").stdout.starts_with("answer  [] (in place)\n")
  expect run(idle, "-i 'list([1])'").stdout.starts_with("answer  nil\n")
}

test "a solution that returns nil isn't in place" with scenarios {
  empty = `fn solve(xs) { xs[0] = 9; return nil }`
  expected = """
    answer  nil
    work    1
    chain   1
    memory  5 words at the peak, 2 beyond the input

    """
  expect run(empty, "-i '[1, 2]'") == printed(expected)
}

// Maps

test "two-sum looks its numbers up in a map" with scenarios {
  two_sum = `
    fn solve(xs, target) {
      let seen = map()
      for i in 0..len(xs) {
        let want = target - xs[i]
        if has(seen, want) { return [seen[want], i] }
        seen[xs[i]] = i
      }
      return nil
    }
    `
  expected = """
    answer  [1, 3]
    work    40
    chain   40
    memory  23 words at the peak, 18 beyond the input

    """
  expect run(two_sum, "-i '[8, 2, 11, 7], 9'") == printed(expected)
}

test "a map counts items, and a key that's removed and added again goes last" with scenarios {
  count = `
    fn solve(xs) {
      let m = map()
      for x in xs { m[x] = get(m, x, 0) + 1 }
      remove(m, 5)
      remove(m, 99)
      m[5] = 0
      m[-1] += 10
      return [m, keys(m), len(m), map()]
    }
    `
  expected = """
    answer  [\{-1: 11, 3: 1, 7: 1, 5: 0}, [-1, 3, 7, 5], 4, \{}]
    work    44
    chain   44
    memory  30 words at the peak, 24 beyond the input

    """
  expect run(count, "-i '[5, -1, 5, 3, 7]'") == printed(expected)
}

test "lists are keys by their items, and a map may hold itself" with scenarios {
  lists = `
    fn solve(n) {
      let m = map()
      m[list(1, 2)] = array(n, 0)
      m[1] = 4
      m[list(1)] = 5
      m[nil] = m
      m[cons(1, list(2))] = true
      m[list(1)] *= 3
      let spare = array(n, 0)
      return m
    }
    `
  expected = """
    answer  \{list(1, 2): true, 1: 4, list(1): 15, nil: ...}
    work    233
    chain   233
    memory  124 words at the peak, 124 beyond the input

    """
  expect run(lists, "-i 100") == printed(expected)
}

test "reading a missing key names the line and the key" with scenarios {
  missing = `
    fn solve(xs) {
      let m = map()
      for x in xs { m[x] += 1 }
      return m
    }
    `
  expect run(missing, "-i '[417]'")
    == failed("solution.ws:3: the key 417 isn't in the map\n    for x in xs \{ m[x] += 1 }")
}

test "branches replace the values of different keys, in a map that's left in place" with scenarios {
  scale = `
    fn solve(m) {
      let ks = keys(m)
      par for i in 0..len(ks) {
        if has(m, ks[i] + 1) { m[ks[i]] *= len(m) }
      }
    }
    `
  made = `
    fn input(n) {
      let m = map()
      for i in 0..n { m[n - i] = 10 + i }
      return [m]
    }
    `
  expected = """
    answer  \{3: 10, 2: 33, 1: 36} (in place)
    work    32
    chain   18
    memory  17 words at the peak, 8 beyond the input

    """
  expect run(scale, "-n 3", input: made) == printed(expected)
}

test "branches can't both add keys to a map" with scenarios {
  race = `
    fn solve(xs) {
      let m = map()
      par for i in 0..len(xs) {
        m[xs[i]] = i
      }
      return len(m)
    }
    `
  expect run(race, "-i '[4, 5]'") == failed(
    "solution.ws:4: this changes the keys of a map, which a parallel branch changes at line 4\n    m[xs[i]] = i"
  )
}

test "a clash names the right key, after a remove has moved its entry" with scenarios {
  moved = `
    fn solve(n) {
      let m = map()
      for i in 0..3 { m[list(i, 7)] = i }
      remove(m, list(0, 7))
      par for i in 0..n {
        m[list(2, 7)] += i
      }
      return m
    }
    `
  expect run(moved, "-i n -n 2") == failed(
    "solution.ws:6: this reads the value of key list(2, 7) in a map, which a parallel branch changes at line 6\n    m[list(2, 7)] += i"
  )
}

// `par for` over items

test "par for goes over an array, with a branch for each item" with scenarios {
  expected = """
    answer  [0, 1, 4, 9]
    work    20
    chain   12
    memory  14 words at the peak, 9 beyond the input

    """
  expect run(squares, "-i '[2, 0, 3, 1]'") == printed(expected)
}

test "par for over a list puts the whole walk on the chain" with scenarios {
  cells = `
    fn solve(l) {
      let out = par array(8, 0)
      par for x in l { out[x] = x * x }
      return out
    }
    `
  expected = """
    answer  [0, 1, 4, 9, 16, 25, 36, 49]
    work    35
    chain   17
    memory  29 words at the peak, 13 beyond the input

    """
  expect run(cells, "-i 'to_list(range(n))'") == printed(expected)
}

test "par for goes over a map's keys, and a turn may continue" with scenarios {
  counts = `
    fn solve(xs) {
      let m = map()
      for x in xs { m[x] = get(m, x, 0) + 1 }
      par for k in keys(m) {
        if k < 0 { continue }
        m[k] *= 10
      }
      return m
    }
    `
  expected = """
    answer  \{5: 20, -1: 1, 3: 10}
    work    42
    chain   34
    memory  23 words at the peak, 18 beyond the input

    """
  expect run(counts, "-i '[5, -1, 5, 3]'") == printed(expected)
}

test "the rows that par for goes over are shared, and can be left in place" with scenarios {
  rows = `
    fn solve(grid) {
      par for row in grid {
        for j in 0..len(row) { row[j] *= 2 }
      }
    }
    `
  expected = """
    answer  [[2], [4, 6, 8], []] (in place)
    work    26
    chain   17
    memory  15 words at the peak, 4 beyond the input

    """
  expect run(rows, "-i '[[1], [2, 3, 4], []]'") == printed(expected)
}

test "loops over items nest, and assigning to an item's variable changes nothing else"
    with scenarios {
  nested = `
    fn solve(groups) {
      let out = array(5, 0)
      par for group in groups {
        par for x in group {
          x -= 1
          out[x] = len(group)
        }
      }
      return [out, groups]
    }
    `
  expected = """
    answer  [[2, 3, 3, 2, 3], [[1, 4], [], [5, 2, 3]]]
    work    42
    chain   20
    memory  26 words at the peak, 14 beyond the input

    """
  expect run(nested, "-i '[[1, 4], [], [5, 2, 3]]'") == printed(expected)
}

test "with no items, par for has no turns and costs 1" with scenarios {
  divide = `
    fn solve(xs) {
      par for x in xs { x = 1 / 0 }
      return 7
    }
    `
  expected = """
    answer  7
    work    1
    chain   1
    memory  4 words at the peak, 3 beyond the input

    """
  expect run(divide, "-i '[]'") == printed(expected)
}

test "par for over a map names its line, and points to keys" with scenarios {
  over_map = "fn solve(m) \{\n  par for k in m \{ m[k] = 0 }\n}\n"
  expect run(over_map, "-i 'map()'") == failed(
    "solution.ws:2: `for` can't go over a map, but it can go over `keys(m)`\n    par for k in m \{ m[k] = 0 }"
  )
}

test "a turn for an item can't assign to an outer variable" with scenarios {
  outer = sum.replace("for x", "par for x")
  expect run(outer, "-i '[1, 2, 3]'") == failed(
    "solution.ws:3: a `par for` can't assign to `total`, which all its turns share\n    par for x in xs \{ total += x }"
  )
}
