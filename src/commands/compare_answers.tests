// Which answers compare accepts.
import server/scenarios
import ./solutions { draining_sum, squares, sum }
import ./tool { compare, failed, measure, printed }

// Answers that are returned

test "compare names the first size at which the answers differ" with scenarios {
  result = compare([("sum.ws", sum), ("sum.ws", sum), ("drain.ws", draining_sum)], "--sizes 4,8,16")
  expect result.exit_code == 1
  expect result.stderr == "sum.ws and drain.ws give different answers at n = 8\n"
}

test "maps that were filled in different orders agree" with scenarios {
  forward = `
    fn solve(xs) {
      let m = map()
      for x in xs { m[x] = get(m, x, 0) + 1 }
      return m
    }
    `
  backward = `
    fn solve(xs) {
      let m = map()
      for x in reverse(xs) { m[x] = get(m, x, 0) + 1 }
      return m
    }
    `
  expected = """
    Total work
           n  forward.ws  backward.ws
          16          82           99
          32         162          195
          64         322          387
         128         642          771
    estimate          ~n           ~n

    Longest chain
           n  forward.ws  backward.ws
          16          82           99
          32         162          195
          64         322          387
         128         642          771
    estimate          ~n           ~n

    Peak memory, in words
           n  forward.ws  backward.ws
          16          54           71
          32         102          135
          64         198          263
         128         390          519
    estimate          ~n           ~n

    Peak memory beyond the input, in words
           n  forward.ws  backward.ws
          16          37           54
          32          69          102
          64         133          198
         128         261          390
    estimate          ~n           ~n

    ~ marks an estimate from the largest sizes that were run. It isn't a proof.

    """
  expect compare(
    [("forward.ws", forward), ("backward.ws", backward)],
    "-i 'range(n)' --sizes 16,32,64,128",
  ) == printed(expected)
}

test "a par for over items gives the same answers as a for" with scenarios {
  serial = squares.replace("par ", "")
  expect compare([("squares.ws", squares), ("serial.ws", serial)], "--sizes 1,2,50").exit_code == 0
}

test "compare finishes on answers that are long rings of different sizes" with scenarios {
  ring =
    `fn solve(n) { let end = [0]; let r = end; for i in FROM..n { r = [r] }; end[0] = r; return r }`
  (a, b) = (ring.replace("FROM", "0"), ring.replace("FROM", "1"))
  expect compare([("a.ws", a), ("b.ws", b)], "-i n --sizes 20000").exit_code == 0
}

// Answers that are left in place

const swapping_reverse = `
  fn solve(xs) {
    let n = len(xs)
    for i in 0..n / 2 {
      let t = xs[i]
      xs[i] = xs[n - 1 - i]
      xs[n - 1 - i] = t
    }
  }
  `

// Overwrites half of its array.
const wrong_reverse = `
  fn solve(xs) {
    let n = len(xs)
    for i in 0..n / 2 {
      xs[i] = xs[n - 1 - i]
    }
  }
  `

test "compare catches a wrong solution that works in place" with scenarios {
  expected = """
    Total work
           n  swap.ws  wrong.ws
           2       14         9
           4       24        14
           8       44        24
          16       84        44
    estimate       ~n        ~n

    Longest chain
           n  swap.ws  wrong.ws
           2       14         9
           4       24        14
           8       44        24
          16       84        44
    estimate       ~n        ~n

    Peak memory, in words
           n  swap.ws  wrong.ws
           2        8         7
           4       10         9
           8       14        13
          16       22        21
    estimate       ~n        ~n

    Peak memory beyond the input, in words
           n  swap.ws  wrong.ws
           2        5         4
           4        5         4
           8        5         4
          16        5         4
    estimate       ~1        ~1

    ~ marks an estimate from the largest sizes that were run. It isn't a proof.

    """
  expect compare(
    [("swap.ws", swapping_reverse), ("wrong.ws", wrong_reverse)],
    "-i 'range(n)' --sizes 2,4,8,16",
  ) == failed("swap.ws and wrong.ws give different answers at n = 2", report: expected)
}

test "a solution that works in place agrees with one that returns the same answer" with scenarios {
  copying = `fn solve(xs) { return reverse(xs) }`
  expected = """
    Total work
           n  swap.ws  copy.ws
           2       14        3
           4       24        5
           8       44        9
          16       84       17
    estimate       ~n       ~n

    Longest chain
           n  swap.ws  copy.ws
           2       14        3
           4       24        5
           8       44        9
          16       84       17
    estimate       ~n       ~n

    Peak memory, in words
           n  swap.ws  copy.ws
           2        8        8
           4       10       12
           8       14       20
          16       22       36
    estimate       ~n       ~n

    Peak memory beyond the input, in words
           n  swap.ws  copy.ws
           2        5        5
           4        5        7
           8        5       11
          16        5       19
    estimate       ~1       ~n

    ~ marks an estimate from the largest sizes that were run. It isn't a proof.

    """
  expect compare(
    [("swap.ws", swapping_reverse), ("copy.ws", copying)],
    "-i 'range(n)' --sizes 2,4,8,16",
  ) == printed(expected)
}

test "compare catches a wrong map that's left in place" with scenarios {
  made = `fn input(n) { let m = map(); for i in 0..n { m[i] = i }; return [m] }`
  keeping = `fn solve(m) { return m }`
  moving = `fn solve(m) { remove(m, 0); m[0] = 0 }`
  dropping = `fn solve(m) { remove(m, 3) }`
  result = compare(
    [("keep.ws", keeping), ("move.ws", moving), ("drop.ws", dropping)],
    "--sizes 2,4",
    input: made,
  )
  expect result.exit_code == 1
  expect result.stderr == "keep.ws and drop.ws give different answers at n = 4\n"
}

// Solutions that only return nil

fn only_nil(name: Str) -> Text {
  "{name} only ever returned nil, and what it left in place wasn't checked\n"
}

test "compare refuses sorts that return the nil of a helper that works in place" with scenarios {
  right = `
    fn solve(a) { return sort(a) }
    fn sort(a) {
      for i in 1..len(a) {
        let j = i
        while j > 0 and a[j - 1] > a[j] {
          let t = a[j]; a[j] = a[j - 1]; a[j - 1] = t
          j -= 1
        }
      }
    }
    `
  wrong = `
    fn solve(a) { return sort(a) }
    fn sort(a) { a[0] = 99 }
    `
  expected = """
    Total work
           n  right.ws  wrong.ws
           8       487         3
          16     1,999         3
          32     8,095         3
          64    32,575         3
    estimate      ~n^2        ~1

    Longest chain
           n  right.ws  wrong.ws
           8       487         3
          16     1,999         3
          32     8,095         3
          64    32,575         3
    estimate      ~n^2        ~1

    Peak memory, in words
           n  right.ws  wrong.ws
           8        16        13
          16        24        21
          32        40        37
          64        72        69
    estimate        ~n        ~n

    Peak memory beyond the input, in words
           n  right.ws  wrong.ws
           8         7         4
          16         7         4
          32         7         4
          64         7         4
    estimate        ~1        ~1

    ~ marks an estimate from the largest sizes that were run. It isn't a proof.

    """
  result =
    compare([("right.ws", right), ("wrong.ws", wrong)], "-i 'reverse(range(n))' --sizes 8,16,32,64")
  expect result.exit_code == 1 and result.stdout == expected
  expect result.stderr == only_nil("right.ws") + only_nil("wrong.ws")
}

test "an answer may be nil at some sizes" with scenarios {
  built = `
    fn solve(xs) {
      let l = nil
      for i in 1..len(xs) { l = cons(xs[len(xs) - i], l) }
      return l
    }
    `
  rest = `fn solve(xs) { return tail(to_list(xs)) }`
  expected = """
    Total work
           n  rest.ws  built.ws
           1        3         3
           2        4         9
           4        6        21
           8       10        45
          16       18        93
          32       34       189
          64       66       381
    estimate       ~n        ~n

    Longest chain
           n  rest.ws  built.ws
           1        3         3
           2        4         9
           4        6        21
           8       10        45
          16       18        93
          32       34       189
          64       66       381
    estimate       ~n        ~n

    Peak memory, in words
           n  rest.ws  built.ws
           1        6         6
           2        9         9
           4       15        15
           8       27        27
          16       51        51
          32       99        99
          64      195       195
    estimate       ~n        ~n

    Peak memory beyond the input, in words
           n  rest.ws  built.ws
           1        4         4
           2        6         6
           4       10        10
           8       18        18
          16       34        34
          32       66        66
          64      130       130
    estimate       ~n        ~n

    ~ marks an estimate from the largest sizes that were run. It isn't a proof.

    """
  expect compare([("rest.ws", rest), ("built.ws", built)], "-i 'range(n)' --sizes 1,2,4,8,16,32,64")
    == printed(expected)
}

// What a solution may be given, and whether it could leave its answer there.
table Argument | written: Str | is_changeable: Bool {
  number       | "n"          | false
  list         | "list([n])"  | false
  array        | "[n]"        | true
  map          | "map()"      | true
}

// Whether each of these only returns nil, at the sizes that it finishes.
table Habit        | body: Str                            | is_always_nil: Bool {
  says_nil         | "return nil"                         | true
  passes_on        | "return helper(x)"                   | true
  falls_off        | "if n == 0 \{ return 1 }"            | true
  left_off         | "range(n * 9); return nil"           | true
  crashes_later    | "if n == 4 \{ pop([]) }; return nil" | true
  no_return        | "helper(x)"                          | false
  answers_first    | "if n == 1 \{ return 0 }"            | false
  answers_last     | "if n == 4096 \{ return false }"     | false
  answers_in_check | "if n == 31 \{ return [] }"          | false
  answers_dropped  | "if n == 4 \{ return 1 }; if n > 2 \{ range(999) }" | false
  never_finishes   | "pop([]); return nil"                | false
}

test "compare refuses just the solutions whose answers could only be in what they were given"
    with scenarios {
  (argument, habit) = (each(Argument.all), each(Habit.all))
  source = "fn solve(n, x) \{ {habit.body} }\nfn helper(x) \{}"
  options = "-i 'n, {argument.written}' --max-work 100"
  (result, alone) =
    (compare([("a.ws", source), ("a.ws", source)], options), measure(source, options))
  is_refused = argument.is_changeable and habit.is_always_nil
  expect result.stderr.count(only_nil("a.ws")) == if is_refused { 2 } else { 0 }
  expect result.exit_code == if is_refused { 1 } else { alone.exit_code }
  expect not alone.stderr.contains("only ever")

  // Each solution is judged by itself.
  beside = compare([("b.ws", `fn solve(n, x) { return n }`), ("a.ws", source)], options).stderr
  expect beside.contains(only_nil("a.ws")) == is_refused and not beside.contains(only_nil("b.ws"))
}
