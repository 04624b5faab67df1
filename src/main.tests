// These tests run the real main on a simulated machine.
import server/scenarios { CommandResult, run_command, start_command, write_file }
import ./commands/solutions { looping_fibonacci, pairs, squares, sum }

fn with_tool(scene: fn()) {
  scenarios.run(main, autostart: false, files: [("sum.ws", sum)], scene)
}

test "costs prints the table" with scenarios {
  with_tool(() => {
    printed = run_command("costs")
    expect printed.exit_code == 0 and printed.stdout.contains("1 + k items copied")
  })
}

test "a wrong command line or a missing file exits with 2" with scenarios {
  arguments =
    each("run x.ws", "run sum.ws -n -1 --max-work 99", "run sum.ws -i n --input-file sum.ws", "")
  with_tool(() => { expect run_command(arguments).exit_code == 2 })
}

test "compare shows each measure of each solution, and says that its labels are estimates"
    with scenarios {
  expected = """
    Total work
           n  pairs.ws  none.ws
           4     1,030        0
           8     1,086        0
          16     1,294        0
          32     2,094        0
    estimate      ~n^2       ~1

    Longest chain
           n  pairs.ws  none.ws
           4     1,014        0
           8     1,019        0
          16     1,028        0
          32     1,045        0
    estimate        ~n       ~1

    Peak memory, in words
           n  pairs.ws  none.ws
           4     1,011        7
           8     1,015       11
          16     1,023       19
          32     1,039       35
    estimate        ~n       ~n

    Peak memory beyond the input, in words
           n  pairs.ws  none.ws
           4     1,006        2
           8     1,006        2
          16     1,006        2
          32     1,006        2
    estimate        ~1       ~1

    ~ marks an estimate from the largest sizes that were run. It isn't a proof.

    """
  with_tool(() => {
    write_file("pairs.ws", pairs)
    write_file("none.ws", `fn solve(xs) { return 1000000 }`)
    expect run_command("compare pairs.ws none.ws --sizes 4,8,16,32")
      == CommandResult { stdout: expected }
  })
}

// Adds up its input as sum.ws does, but empties it, and is wrong from 5 items on.
const draining_sum = `
  fn solve(xs) {
    let total = 0
    for i in 0..min(len(xs), 4) { total += pop(xs) }
    return total
  }
  `

test "compare gives each solution its own copy of the input" with scenarios {
  expected = """
    Total work
           n  drain.ws   sum.ws
           2        12        8
           4        20       14
    estimate   unclear  unclear

    Longest chain
    """
  with_tool(() => {
    write_file("drain.ws", draining_sum)
    result = run_command("compare drain.ws sum.ws --sizes 2,4")
    expect result.exit_code == 0 and result.stderr == "" and result.stdout.starts_with(expected)
  })
}

test "compare names the first size at which the answers differ" with scenarios {
  with_tool(() => {
    write_file("drain.ws", draining_sum)
    result = run_command("compare sum.ws sum.ws drain.ws --sizes 4,8,16")
    expect result.exit_code == 1
    expect result.stderr == "sum.ws and drain.ws give different answers at n = 8\n"
  })
}

test "compare carries on with the solutions that are still going" with scenarios {
  with_tool(() => {
    write_file("drain.ws", draining_sum)
    result = run_command("compare sum.ws drain.ws -i 'array(n, 0)' --sizes 4,50 --max-work 100")
    expect result.exit_code == 1 and result.stderr.starts_with("Failed at n = 50: sum.ws:3:")
    expect result.stdout.lines()[3].words().list() == ["50", "-", "20"]
    expect run_command("compare sum.ws").exit_code == 2
  })
}

test "a reader that goes away ends the tool quietly" with scenarios {
  with_tool(() => {
    process = start_command("costs")
    process.close_output()
    expect process.wait_for_exit(1m) == 141
  })
}

test "compare finishes on answers that are long rings of different sizes" with scenarios {
  ring =
    `fn solve(n) { let end = [0]; let r = end; for i in FROM..n { r = [r] }; end[0] = r; return r }`
  with_tool(() => {
    write_file("a.ws", ring.replace("FROM", "0"))
    write_file("b.ws", ring.replace("FROM", "1"))
    expect run_command("compare a.ws b.ws -i n --sizes 20000").exit_code == 0
  })
}

const swapping_reverse = `
  fn solve(xs) {
    let n = len(xs)
    for i in 0..n / 2 {
      let t = xs[i]
      xs[i] = xs[n - 1 - i]
      xs[n - 1 - i] = t
    }
  }
  `

// Overwrites half of its array.
const wrong_reverse = `
  fn solve(xs) {
    let n = len(xs)
    for i in 0..n / 2 {
      xs[i] = xs[n - 1 - i]
    }
  }
  `

test "compare catches a wrong solution that works in place" with scenarios {
  expected = """
    Total work
           n  swap.ws  wrong.ws
           2       14         9
           4       24        14
           8       44        24
          16       84        44
    estimate       ~n        ~n

    Longest chain
           n  swap.ws  wrong.ws
           2       14         9
           4       24        14
           8       44        24
          16       84        44
    estimate       ~n        ~n

    Peak memory, in words
           n  swap.ws  wrong.ws
           2        8         7
           4       10         9
           8       14        13
          16       22        21
    estimate       ~n        ~n

    Peak memory beyond the input, in words
           n  swap.ws  wrong.ws
           2        5         4
           4        5         4
           8        5         4
          16        5         4
    estimate       ~1        ~1

    ~ marks an estimate from the largest sizes that were run. It isn't a proof.

    """
  with_tool(() => {
    write_file("swap.ws", swapping_reverse)
    write_file("wrong.ws", wrong_reverse)
    expect run_command("compare swap.ws wrong.ws -i 'range(n)' --sizes 2,4,8,16") == CommandResult {
      exit_code: 1,
      stdout: expected,
      stderr: "swap.ws and wrong.ws give different answers at n = 2\n",
    }
  })
}

test "a solution that works in place agrees with one that returns the same answer" with scenarios {
  expected = """
    Total work
           n  swap.ws  copy.ws
           2       14        3
           4       24        5
           8       44        9
          16       84       17
    estimate       ~n       ~n

    Longest chain
           n  swap.ws  copy.ws
           2       14        3
           4       24        5
           8       44        9
          16       84       17
    estimate       ~n       ~n

    Peak memory, in words
           n  swap.ws  copy.ws
           2        8        8
           4       10       12
           8       14       20
          16       22       36
    estimate       ~n       ~n

    Peak memory beyond the input, in words
           n  swap.ws  copy.ws
           2        5        5
           4        5        7
           8        5       11
          16        5       19
    estimate       ~1       ~n

    ~ marks an estimate from the largest sizes that were run. It isn't a proof.

    """
  with_tool(() => {
    write_file("swap.ws", swapping_reverse)
    write_file("copy.ws", `fn solve(xs) { return reverse(xs) }`)
    expect run_command("compare swap.ws copy.ws -i 'range(n)' --sizes 2,4,8,16")
      == CommandResult { stdout: expected }
  })
}

const recursive_fibonacci = `
  fn solve(n) {
    if n < 2 { return n }
    return solve(n - 1) + solve(n - 2)
  }
  `

test "a solution that doubling leaves off early gets every size, whatever it's compared with"
    with scenarios {
  expected = """
    Total work
           n        fib.ws  loop.ws
           1             2        9
           2            13       15
           3            24        -
           4            46       27
           5            79        -
           6           134        -
           7           222        -
           8           365       51
          16             -       99
          32             -      195
    estimate  ~exponential       ~n

    Longest chain
           n        fib.ws  loop.ws
           1             2        9
           2            13       15
           3            24        -
           4            46       27
           5            79        -
           6           134        -
           7           222        -
           8           365       51
          16             -       99
          32             -      195
    estimate  ~exponential       ~n

    Peak memory, in words
           n  fib.ws  loop.ws
           1       2        6
           2       4        6
           3       6        -
           4       8        6
           5      10        -
           6      12        -
           7      14        -
           8      16        6
          16       -        6
          32       -        6
    estimate      ~n       ~1

    Peak memory beyond the input, in words
           n  fib.ws  loop.ws
           1       2        6
           2       4        6
           3       6        -
           4       8        6
           5      10        -
           6      12        -
           7      14        -
           8      16        6
          16       -        6
          32       -        6
    estimate      ~n       ~1

    ~ marks an estimate from the largest sizes that were run. It isn't a proof.

    """
  with_tool(() => {
    write_file("fib.ws", recursive_fibonacci)
    write_file("loop.ws", looping_fibonacci)
    result = run_command("compare fib.ws loop.ws -i n --max-work 380")
    expect result.exit_code == 0 and result.stdout == expected
    expect result.stderr.starts_with("Left off at n = 9: fib.ws:")
    expect result.stderr.contains("\nLeft off at n = 64: loop.ws:")
  })
}

test "sizes that are copied with their commas are refused" with scenarios {
  command = each("measure swap.ws", "compare swap.ws swap.ws")
  with_tool(() => {
    write_file("swap.ws", swapping_reverse)
    result = run_command("{command} --sizes 1,024,2,048")
    expect result.exit_code == 2 and result.stdout == ""
    expect result.stderr.contains("--sizes") and result.stderr.contains("write 1024 and not 1,024")
  })
}

type Padding = Int where 0 <= it <= 2

type WrittenNumber = Int where 0 <= it <= 2000

// One of the sizes in a list, as someone might type it.
data WrittenSize { number: WrittenNumber, zeros: Padding, spaces: Padding, has_plus: Bool }

fn WrittenSize.text(self) -> Text {
  gap = " ".repeat(@spaces)
  "{gap}{if @has_plus { "+" } else { "" }}{"0".repeat(@zeros)}{@number}{gap}"
}

test "a list of sizes is read as written, and refused just if one of them starts with a zero" (
  first: WrittenSize,
  others: List<WrittenSize>,
) {
  // Most long lists have a bad size somewhere, so this tries the short ones too.
  for count in 0..=min(others.size, 4) {
    written = [first] + others[..count]
    read = Sizes.read(written.map(size => size.text()).join(","))
    expect (read is none) == written.any(size => size.zeros > 0 or size.number == 0)
    if read is some(sizes) {
      expect sizes.values.map(size => Int(size)) == written.map(size => Int(size.number))
    }
  }
}

test "maps that were filled in different orders agree" with scenarios {
  forward = `
    fn solve(xs) {
      let m = map()
      for x in xs { m[x] = get(m, x, 0) + 1 }
      return m
    }
    `
  backward = `
    fn solve(xs) {
      let m = map()
      for x in reverse(xs) { m[x] = get(m, x, 0) + 1 }
      return m
    }
    `
  expected = """
    Total work
           n  forward.ws  backward.ws
          16          82           99
          32         162          195
          64         322          387
         128         642          771
    estimate          ~n           ~n

    Longest chain
           n  forward.ws  backward.ws
          16          82           99
          32         162          195
          64         322          387
         128         642          771
    estimate          ~n           ~n

    Peak memory, in words
           n  forward.ws  backward.ws
          16          54           71
          32         102          135
          64         198          263
         128         390          519
    estimate          ~n           ~n

    Peak memory beyond the input, in words
           n  forward.ws  backward.ws
          16          37           54
          32          69          102
          64         133          198
         128         261          390
    estimate          ~n           ~n

    ~ marks an estimate from the largest sizes that were run. It isn't a proof.

    """
  with_tool(() => {
    write_file("forward.ws", forward)
    write_file("backward.ws", backward)
    expect run_command("compare forward.ws backward.ws -i 'range(n)' --sizes 16,32,64,128")
      == CommandResult { stdout: expected }
  })
}

test "compare catches a wrong map that's left in place" with scenarios {
  with_tool(() => {
    write_file("made.ws", `fn input(n) { let m = map(); for i in 0..n { m[i] = i }; return [m] }`)
    write_file("keep.ws", `fn solve(m) { return m }`)
    write_file("move.ws", `fn solve(m) { remove(m, 0); m[0] = 0 }`)
    write_file("drop.ws", `fn solve(m) { remove(m, 3) }`)
    result = run_command("compare keep.ws move.ws drop.ws --input-file made.ws --sizes 2,4")
    expect result.exit_code == 1
    expect result.stderr == "keep.ws and drop.ws give different answers at n = 4\n"
  })
}

const merge_sort = `
  # Sorts the two halves in parallel. The merge is serial, so it makes up most of the chain.
  fn solve(xs) {
    let n = len(xs)
    if n <= 1 { return xs }
    let left, right = par(solve(slice(xs, 0, n / 2)), solve(slice(xs, n / 2, n)))
    return merge(left, right)
  }

  fn merge(a, b) {
    let out = array(len(a) + len(b), 0)
    let i = 0
    let j = 0
    for k in 0..len(out) {
      if j == len(b) or i < len(a) and a[i] <= b[j] {
        out[k] = a[i]
        i += 1
      } else {
        out[k] = b[j]
        j += 1
      }
    }
    return out
  }
  `

test "compare catches a sort that only loses items at odd sizes" with scenarios {
  expected = """
    Total work
           n  merge_sort.ws    odd.ws
           1              4         4
           2             68        69
           4            227       230
           8            607       614
          16          1,524     1,539
          32          3,582     3,613
          64          8,248     8,311
         128         18,599    18,726
         256         41,717    41,972
         512         92,320    92,831
       1,024        201,858   202,881
       2,048        438,858   440,905
       4,096        947,263   951,358
    estimate       ~n log n  ~n log n

    Longest chain
           n  merge_sort.ws   odd.ws
           1              4        4
           2             59       60
           4            144      146
           8            295      298
          16            578      580
          32          1,128    1,133
          64          2,200    2,203
         128          4,340    4,344
         256          8,571    8,575
         512         17,038   17,043
       1,024         33,971   33,977
       2,048         67,767   67,772
       4,096        135,379  135,387
    estimate             ~n       ~n

    Peak memory, in words
           n  merge_sort.ws  odd.ws
           1              7       7
           2             22      22
           4             35      35
           8             54      54
          16             85      85
          32            140     140
          64            243     243
         128            442     442
         256            833     833
         512          1,608   1,608
       1,024          3,151   3,151
       2,048          6,230   6,230
       4,096         12,381  12,381
    estimate             ~n      ~n

    Peak memory beyond the input, in words
           n  merge_sort.ws  odd.ws
           1              5       5
           2             19      19
           4             30      30
           8             45      45
          16             68      68
          32            107     107
          64            178     178
         128            313     313
         256            576     576
         512          1,095   1,095
       1,024          2,126   2,126
       2,048          4,181   4,181
       4,096          8,284   8,284
    estimate             ~n      ~n

    ~ marks an estimate from the largest sizes that were run. It isn't a proof.

    """
  with_tool(() => {
    write_file("merge_sort.ws", merge_sort)
    write_file("odd.ws", merge_sort.replace("slice(xs, n / 2, n)", "slice(xs, n - n / 2, n)"))
    expect run_command("compare merge_sort.ws odd.ws") == CommandResult {
      exit_code: 1,
      stdout: expected,
      stderr: "merge_sort.ws and odd.ws give different answers at n = 3\n",
    }
  })
}

// Adds up its input as sum.ws does, but reads past the end of an odd number of items.
const sum_of_pairs = `
  fn solve(xs) {
    if len(xs) == 1 { return xs[0] }
    let total = 0
    let i = 0
    while i < len(xs) {
      total += xs[i] + xs[i + 1]
      i += 2
    }
    return total
  }
  `

test "compare reports a failure between the doubling sizes, and keeps every row" with scenarios {
  expected = """
    Total work
           n  total.ws  pairs.ws
           1         5         4
           2         8        19
           4        14        30
           8        26        52
          16        50        96
          32        98       184
          64       194       360
         128       386       712
         256       770     1,416
         512     1,538     2,824
       1,024     3,074     5,640
       2,048     6,146    11,272
       4,096    12,290    22,536
    estimate        ~n        ~n

    Longest chain
           n  total.ws  pairs.ws
           1         5         4
           2         8        19
           4        14        30
           8        26        52
          16        50        96
          32        98       184
          64       194       360
         128       386       712
         256       770     1,416
         512     1,538     2,824
       1,024     3,074     5,640
       2,048     6,146    11,272
       4,096    12,290    22,536
    estimate        ~n        ~n

    Peak memory, in words
           n  total.ws  pairs.ws
           1         6         6
           2         7         7
           4         9         9
           8        13        13
          16        21        21
          32        37        37
          64        69        69
         128       133       133
         256       261       261
         512       517       517
       1,024     1,029     1,029
       2,048     2,053     2,053
       4,096     4,101     4,101
    estimate        ~n        ~n

    Peak memory beyond the input, in words
           n  total.ws  pairs.ws
           1         4         4
           2         4         4
           4         4         4
           8         4         4
          16         4         4
          32         4         4
          64         4         4
         128         4         4
         256         4         4
         512         4         4
       1,024         4         4
       2,048         4         4
       4,096         4         4
    estimate        ~1        ~1

    ~ marks an estimate from the largest sizes that were run. It isn't a proof.

    """
  with_tool(() => {
    write_file("total.ws", sum)
    write_file("pairs.ws", sum_of_pairs)
    result = run_command("compare total.ws pairs.ws -i 'range(n)'")
    expect result.exit_code == 1 and result.stdout == expected
    expect result.stderr.starts_with("Failed at n = 3: pairs.ws:6: ")
  })
}

test "compare checks nothing between sizes that were named" with scenarios {
  expected = """
    Total work
           n  total.ws  pairs.ws
           8        26        52
          16        50        96
          32        98       184
          64       194       360
    estimate        ~n        ~n

    Longest chain
           n  total.ws  pairs.ws
           8        26        52
          16        50        96
          32        98       184
          64       194       360
    estimate        ~n        ~n

    Peak memory, in words
           n  total.ws  pairs.ws
           8        13        13
          16        21        21
          32        37        37
          64        69        69
    estimate        ~n        ~n

    Peak memory beyond the input, in words
           n  total.ws  pairs.ws
           8         4         4
          16         4         4
          32         4         4
          64         4         4
    estimate        ~1        ~1

    ~ marks an estimate from the largest sizes that were run. It isn't a proof.

    """
  with_tool(() => {
    write_file("total.ws", sum)
    write_file("pairs.ws", sum_of_pairs)
    expect run_command("compare total.ws pairs.ws -i 'range(n)' --sizes 8,16,32,64")
      == CommandResult { stdout: expected }
  })
}

test "a slip at any one size below 32 fails compare, and changes nothing in its tables"
    with scenarios {
  size = each(1..=33)
  (slip, note) = each(
    ("return 0", "good.ws and other.ws give different answers at n = {size}\n"),
    ("pop([])", "Failed at n = {size}: other.ws:1: "),
    ("range(999)", ""),
  )

  solution = `fn solve(n) { if n == SIZE { SLIP }; return n }`.replace("SLIP", slip)
  with_tool(() => {
    write_file("good.ws", solution.replace("SIZE", "0"))
    write_file("other.ws", solution.replace("SIZE", "0"))
    without_slip = run_command("compare good.ws other.ws -i n --max-work 100")
    write_file("other.ws", solution.replace("SIZE", "{size}"))
    result = run_command("compare good.ws other.ws -i n --max-work 100")

    is_in_tables = size is 1 | 2 | 4 | 8 | 16 | 32
    if not is_in_tables { expect result.stdout == without_slip.stdout }
    if size <= 32 and not note.is_empty() {
      expect result.exit_code == 1 and result.stderr.starts_with(note)
    } else if not is_in_tables {
      expect result.exit_code == 0 and result.stderr == ""
    }
  })
}

fn only_nil(name: Str) -> Text {
  "{name} only ever returned nil, and what it left in place wasn't checked\n"
}

test "compare refuses sorts that return the nil of a helper that works in place" with scenarios {
  right = `
    fn solve(a) { return sort(a) }
    fn sort(a) {
      for i in 1..len(a) {
        let j = i
        while j > 0 and a[j - 1] > a[j] {
          let t = a[j]; a[j] = a[j - 1]; a[j - 1] = t
          j -= 1
        }
      }
    }
    `
  wrong = `
    fn solve(a) { return sort(a) }
    fn sort(a) { a[0] = 99 }
    `
  expected = """
    Total work
           n  right.ws  wrong.ws
           8       487         3
          16     1,999         3
          32     8,095         3
          64    32,575         3
    estimate      ~n^2        ~1

    Longest chain
           n  right.ws  wrong.ws
           8       487         3
          16     1,999         3
          32     8,095         3
          64    32,575         3
    estimate      ~n^2        ~1

    Peak memory, in words
           n  right.ws  wrong.ws
           8        16        13
          16        24        21
          32        40        37
          64        72        69
    estimate        ~n        ~n

    Peak memory beyond the input, in words
           n  right.ws  wrong.ws
           8         7         4
          16         7         4
          32         7         4
          64         7         4
    estimate        ~1        ~1

    ~ marks an estimate from the largest sizes that were run. It isn't a proof.

    """
  with_tool(() => {
    write_file("right.ws", right)
    write_file("wrong.ws", wrong)
    expect run_command("compare right.ws wrong.ws -i 'reverse(range(n))' --sizes 8,16,32,64")
      == CommandResult {
        exit_code: 1,
        stdout: expected,
        stderr: only_nil("right.ws") + only_nil("wrong.ws"),
      }
  })
}

test "an answer may be nil at some sizes" with scenarios {
  built = `
    fn solve(xs) {
      let l = nil
      for i in 1..len(xs) { l = cons(xs[len(xs) - i], l) }
      return l
    }
    `
  expected = """
    Total work
           n  rest.ws  built.ws
           1        3         3
           2        4         9
           4        6        21
           8       10        45
          16       18        93
          32       34       189
          64       66       381
    estimate       ~n        ~n

    Longest chain
           n  rest.ws  built.ws
           1        3         3
           2        4         9
           4        6        21
           8       10        45
          16       18        93
          32       34       189
          64       66       381
    estimate       ~n        ~n

    Peak memory, in words
           n  rest.ws  built.ws
           1        6         6
           2        9         9
           4       15        15
           8       27        27
          16       51        51
          32       99        99
          64      195       195
    estimate       ~n        ~n

    Peak memory beyond the input, in words
           n  rest.ws  built.ws
           1        4         4
           2        6         6
           4       10        10
           8       18        18
          16       34        34
          32       66        66
          64      130       130
    estimate       ~n        ~n

    ~ marks an estimate from the largest sizes that were run. It isn't a proof.

    """
  with_tool(() => {
    write_file("rest.ws", `fn solve(xs) { return tail(to_list(xs)) }`)
    write_file("built.ws", built)
    expect run_command("compare rest.ws built.ws -i 'range(n)' --sizes 1,2,4,8,16,32,64")
      == CommandResult { stdout: expected }
  })
}

// What a solution may be given, and whether it could leave its answer there.
table Argument | written: Str | is_changeable: Bool {
  number       | "n"          | false
  list         | "list([n])"  | false
  array        | "[n]"        | true
  map          | "map()"      | true
}

// Whether each of these only returns nil, at the sizes that it finishes.
table Habit        | body: Str                            | is_always_nil: Bool {
  says_nil         | "return nil"                         | true
  passes_on        | "return helper(x)"                   | true
  falls_off        | "if n == 0 \{ return 1 }"            | true
  left_off         | "range(n * 9); return nil"           | true
  crashes_later    | "if n == 4 \{ pop([]) }; return nil" | true
  no_return        | "helper(x)"                          | false
  answers_first    | "if n == 1 \{ return 0 }"            | false
  answers_last     | "if n == 4096 \{ return false }"     | false
  answers_in_check | "if n == 31 \{ return [] }"          | false
  answers_dropped  | "if n == 4 \{ return 1 }; if n > 2 \{ range(999) }" | false
  never_finishes   | "pop([]); return nil"                | false
}

test "compare refuses just the solutions whose answers could only be in what they were given"
    with scenarios {
  (argument, habit) = (each(Argument.all), each(Habit.all))
  with_tool(() => {
    write_file("a.ws", "fn solve(n, x) \{ {habit.body} }\nfn helper(x) \{}")
    options = "-i 'n, {argument.written}' --max-work 100"
    result = run_command("compare a.ws a.ws {options}")
    is_refused = argument.is_changeable and habit.is_always_nil
    expect result.stderr.count(only_nil("a.ws")) == if is_refused { 2 } else { 0 }
    expect result.exit_code
      == if is_refused { 1 } else { run_command("measure a.ws {options}").exit_code }
    expect not run_command("measure a.ws {options}").stderr.contains("only ever")

    // Each solution is judged by itself.
    write_file("b.ws", `fn solve(n, x) { return n }`)
    beside = run_command("compare b.ws a.ws {options}").stderr
    expect beside.contains(only_nil("a.ws")) == is_refused and not beside.contains(only_nil("b.ws"))
  })
}

test "the help says which sizes are run" with scenarios {
  command = each("", "measure", "compare")
  with_tool(() => {
    help = run_command("{command} --help").stdout.words().list().join(" ")
    expect help.contains("1, 2, 4 and so on up to 4096") and help.contains("in between")
    expect help.contains("every n from 1 to 31") == (command != "measure")
  })
}

test "a par for over items gives the same answers as a for" with scenarios {
  with_tool(() => {
    write_file("squares.ws", squares)
    write_file("serial.ws", squares.replace("par ", ""))
    expect run_command("compare squares.ws serial.ws --sizes 1,2,50").exit_code == 0
  })
}
