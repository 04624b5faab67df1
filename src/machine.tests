import ./compiler
import ./answers

// Runs a program's first function, which has no parameters.
fn outcome_of(source: Str) -> Outcome { run(compiler.compile(source), 0, Heap(), [], 1_000_000) }

fn in_main(body: Str) -> Text { "fn main() \{\n{body}\n}\nfn second(a, b) \{ return b }" }

// What a function with this body returns, or the mistake that stops it.
fn answer(body: Str) -> Text {
  outcome = outcome_of(in_main(body)) catch Mistake(mistake) { return mistake.message }
  answers.text_of(outcome.heap, outcome.answer)
}

fn work(body: Str) -> Int { outcome_of(in_main(body)).meter.work }

test "expressions have their usual values" {
  expect answer("return 1 + 2 * 3 - 8 / 2 % 3") == "6"
  expect answer("return -(1 - 4) * -2") == "-6"
  expect answer("return 1 < 2 and not 2 <= 1 or false") == "true"
  expect answer("return 1 != 1 or 1 > 1 or 0 >= 1 or true == false or 0 == nil") == "false"
  expect answer("return second(1, second(2, 3)) + 1") == "4"
  expect answer("second(1, 2)") == "nil"
}

test "`and` and `or` skip a right side that can't matter, and its cost" {
  expect answer("return false and 1 / 0 == 0") == "false"
  expect work("return true or 1 < 2") == 1 and work("return false or 1 < 2") == 2
}

test "operators cost 1, a call pays for its arguments, and constants are free" {
  expect work("return -1") == 0
  expect work("return -(1 + 2 * 3)") == 3
  expect work("return not 1 == 2") == 2
  expect work("second(1, 2)") == 3
}

test "a bad operand stops the run" {
  expect answer("return 1 / 0") == "1 / 0 divides by zero"
  expect answer("return 9223372036854775807 + 1")
    == "9223372036854775807 + 1 doesn't fit in 64 bits"
  expect answer("return 1 + true") == "expected a number, but found true or false"
  expect answer("return true and 1") == "expected true or false, but found a number"
  expect answer("return nil < 1") == "`<` can't compare nil with a number"
  expect answer("return 1 == true") == "`==` can't compare a number with true or false"
}

test "endless recursion is stopped by the limit on work" {
  expect outcome_of(in_main("main()")) fails OutOfWork { line: 2, max_work: 1_000_000 }
}

test "variables are assigned, and end with their block" {
  expect answer(`let a = 1; if true { let b = 5; a += b }; let b = 2; a *= b; a -= 1; return a`)
    == "11"
  expect answer(`if true { let b = 5 }; return b`) == "there's no variable called `b`"
}

test "an if takes just one of its arms" {
  a = each(1, 2, 3)
  body =
    "let x = 0\nif {a} <= 1 \{ x += 1 } else if {a} <= 2 \{ x += 2 }\nelse \{ x += 3 }\nreturn x"
  expect answer(body) == "{a}"
}

test "break and continue leave the innermost loop's turn" {
  body = `
    let sum = 0
    for i in 0..10 {
      let j = 0
      while true { let k = j; j += 1; if k == i { break } }
      if i == 1 { continue }
      if i == 4 { break }
      sum += j
    }
    let last = sum
    return last
    `
  expect answer(body) == "8"
}

test "a loop pays for each test, including the one that ends it" {
  expect work(`for i in 0..3 {}`) == 4 and work(`for i in 3..0 {}`) == 1
  expect work(`let i = 0; while i < 3 { i += 1 }`) == 1 + 4 * 2 + 3 * 2
  expect outcome_of(in_main("for i in 0..3 \{\nlet x = i + 1\n}")).meter.work_by_line[2..4]
    == [4, 6]
  expect outcome_of(in_main(`while true {}`)) fails OutOfWork { .. }
}

test "arrays are shared, and changed in place" {
  expect answer("let a = [1, [2, 3]]; let b = a[1]; b[0] = 7; a[1][1] += 2; return a")
    == "[1, [7, 5]]"
  expect answer("return [list(1, []), list(), true]") == "[list(1, []), nil, true]"
  expect answer("let a = [0]; let b = [0, a, a]; b[0] = b; return b") == "[..., [0], [0]]"
}

test "for goes over the items of an array or a list" {
  items = each("[1, 2, 3]", "list(1, 2, 3)")
  body = "let n = 0; for x in {items} \{ n = n * 10 + x }; return n"
  expect answer(body) == "123" and work(body) == 1 + 4 + 4 + 3 * 3
}

test "a literal pays for its items, and reading or writing one costs 1" {
  expect work("let a = [1, 2, 3]; a[0] = a[1]") == 5 + 2
  expect work("let a = [1, 2, 3]; a[0] += 1") == 5 + 3
}

test "misusing an array stops the run" {
  expect answer("return [1][1]") == "index 1 is outside an array of 1 item"
  expect answer("let a = []; a[-1] = 0") == "index -1 is outside an array of 0 items"
  expect answer("return list(1)[0]") == "expected an array or a map, but found a list"
  expect answer("return [1] == [1]") == "`==` can't compare an array with an array"
  expect answer(`for x in 3 {}`) == "expected an array, a list or a range, but found a number"
}

test "a value can be shown however deeply it nests" {
  expect answer(`let a = 0; for i in 0..50000 { a = [a] }; return a`).size == 100_001
}

// The answer of a call, and the work of that call alone. `a` and `l` have 4 items, and `b` and `m`
// have 2.
fn called(call: Str) -> (Text, Int) {
  setup = "let a = [1, 2, 3, 4]; let b = [5, 6]; let l = list(1, 2, 3, 4); let m = list(5, 6)"
  (answer("{setup}; return {call}"), work("{setup}; return {call}") - work(setup))
}

test "each built-in gives its answer, and pays for what it copies" {
  expect called("min(3, -4)") == ("-4", 1) and called("max(3, -4)") == ("3", 1)
  expect called("abs(-4)") == ("4", 1)
  expect called("len(a)") == ("4", 1) and called("len(l)") == ("4", 5)
  expect called("len(nil)") == ("0", 1)
  expect called("array(3, true)") == ("[true, true, true]", 4)
  expect called("range(3)") == ("[0, 1, 2]", 4)
  expect called("pop(a)") == ("4", 1)
  expect called("slice(a, 1, 3)") == ("[2, 3]", 3) and called("slice(a, 4, 4)") == ("[]", 1)
  expect called("concat(a, b)") == ("[1, 2, 3, 4, 5, 6]", 7)
  expect called("concat(m, l)") == ("list(5, 6, 1, 2, 3, 4)", 3)
  expect called("reverse(a)") == ("[4, 3, 2, 1]", 5)
  expect called("reverse(l)") == ("list(4, 3, 2, 1)", 5)
  expect called("cons(0, m)") == ("list(0, 5, 6)", 1)
  expect called("head(m)") == ("5", 1) and called("tail(m)") == ("list(6)", 1)
  expect called("to_list(b)") == ("list(5, 6)", 3) and called("to_array(m)") == ("[5, 6]", 3)
}

test "a push only pays for a copy when the array is full" {
  pushes = `let a = []; for i in 0..9 { push(a, i) }; return a`
  expect answer(pushes) == "[0, 1, 2, 3, 4, 5, 6, 7, 8]"
  expect work(pushes) == 2 + 10 + 9 + (1 + 2 + 4 + 8)
  expect work("let a = [1, 2]; pop(a); push(a, 3)") == 4 + 1 + 1
}

// Recorded costs depend on these staying the same, on every machine and in every release.
test "a seed always gives the same numbers" {
  expect called("random(5, 100, 1)") == ("[70, 52, 57, 39, 69]", 6)
  expect called("shuffle(a, 1)") == ("[1, 4, 2, 3]", 5)
}

test "a built-in refuses what it can't work on" {
  expect answer("head(nil)") == "expected a list that isn't empty, but found nil"
  expect answer("cons(1, [])") == "expected a list, but found an array"
  expect answer("concat([], nil)") == "expected an array, but found nil"
  expect answer("len(3)") == "expected an array, a list or a map, but found a number"
  expect answer("pop([])") == "can't pop from an empty array"
  expect answer("slice([1], 1, 0)") == "can't slice 1..0 from an array of 1 item"
  expect answer("array(-1, 0)") == "an array can't have -1 items"
  expect answer("range(9223372036854775807)") == "an array can't have 9223372036854775807 items"
  expect answer("random(1, 0, 0)") == "there's no number from 0 to below 0"
  expect answer("abs(-9223372036854775808)") == "abs(-9223372036854775808) doesn't fit in 64 bits"
  expect answer("len(1, 2)") == "`len` takes 1 argument, but is given 2"
  expect outcome_of(in_main("array(1000000000000, 0)")) fails OutOfWork { .. }
}

test "a refusal names just the kinds of collection that would have been accepted" {
  use = each(
    "len(x)",
    "x[0]",
    "x[0] = 1",
    "x[0] += 1",
    "reverse(x)",
    "concat(x, x)",
    "slice(x, 0, 0)",
    "push(x, 1)",
    "pop(x)",
    "shuffle(x, 1)",
    "to_list(x)",
    "to_array(x)",
    "cons(1, x)",
    "head(x)",
    "tail(x)",
    "has(x, 0)",
    "get(x, 0, 0)",
    "remove(x, 0)",
    "keys(x)",
    "for y in x \{}",
    "par for y in x \{}",
  )
  (kind, setup) = each(
    ("an array", "let x = [1]"),
    ("a list", "let x = list(1)"),
    ("a map", "let x = map(); x[0] = 1"),
  )

  refusal = answer("let x = 3; {use}")
  expect refusal.starts_with("expected ")
  expect refusal.contains(kind) == (answer("{setup}; {use}; return 7") == "7")
}

test "a program's own function hides a built-in" {
  expect outcome_of(`fn main() { return len(1, 2) }; fn len(a, b) { return 7 }`).answer
    == :number(7)
}

fn peak(body: Str) -> Int { outcome_of(in_main(body)).peak_words }

test "memory counts what's reachable at the worst moment" {
  expect peak("") == 1
  expect peak("array(100, 0); array(100, 0)") == 1 + 101
  expect peak("let a = array(100, 0); a = array(100, 0)") == 2 + 202
  expect peak("let a = array(100, 0); a = nil; a = array(100, 0)") == 2 + 101
  expect peak(`if true { let a = array(100, 0) }; array(100, 0)`) == 2 + 101
  expect peak("second(array(100, 0), 0); array(50, 0)") == 1 + 3 + 101
  expect peak("let a = list(1, 2, 3); let b = cons(0, a); let c = cons(0, a)") == 4 + 10
  expect peak(`let a = []; for i in 0..5 { push(a, i) }`) == 3 + 9
}

test "a built-in's operands count until its result is made" {
  expect peak("len(reverse(range(100)))") == 1 + 101 + 101
  expect peak("slice(range(100), 0, 10)") == 1 + 101 + 11
  expect peak("concat(range(100), range(10))") == 1 + 101 + 11 + 111
  expect peak("shuffle(range(100), 1)") == 1 + 101 + 101
  expect peak("to_list(range(100))") == 1 + 101 + 200
  expect peak("reverse(to_list(range(100)))") == 1 + 200 + 200
  expect peak("to_array(list(1, 2, 3))") == 1 + 6 + 4
  expect peak("push(range(100), range(10))") == 1 + 201 + 11
}

// The words that a call takes at its peak, beyond its input `l`, which is a list of 100 items.
fn beyond_list(call: Str) -> Int {
  var heap = Heap()
  list = heap.new_list(List.filled(100, Value.nil))
  outcome = run(compiler.compile("fn main(l) \{ {call} }"), 0, heap, [list], 1_000_000)
  outcome.peak_words - outcome.input_words
}

test "a list that's shared is neither copied nor counted twice" {
  expect beyond_list("len(concat(list(1), l))") == 2 + 2 + 2
  expect beyond_list("concat(nil, l)") == 2
  expect beyond_list("concat(l, l)") == 2 + 200
  expect beyond_list("cons(l, l)") == 2 + 2
  expect beyond_list("tail(l)") == 2
  expect beyond_list("array(3, l)") == 2 + 4
}

test "a loop over a list lets go of the cells that it has passed" {
  expect peak(`for x in list(1, 2, 3) { array(100, 0) }`) == 2 + 4 + 101
  expect peak(`for x in list(1, 2, 3) { array(100 * x, 0) }`) == 2 + 301
}

test "a par for lets go of the list cells that it has passed, but holds an array until it ends" {
  expect peak(`par for x in list(1, 2, 3) { array(100, 0) }`) == 2 + 4 + 101
  expect peak(`par for x in list(1, 2, 3) { array(100 * x, 0) }`) == 2 + 301
  expect peak(`par for x in [1, 2, 3] { array(100 * x, 0) }`) == 2 + 4 + 301
  expect peak(`par for x in [1, 2, 3] {}; array(100, 0)`) == 2 + 101
}

test "a par holds its branches' results until it joins, even if they aren't kept" {
  expect peak("par(range(100), range(100))") == 1 + 202
  expect peak("par(range(100), range(100)); range(150)") == 1 + 202
  expect peak(`par for i in 0..2 { range(100) }`) == 2 + 101
}

test "cycles that can't be reached are garbage too" {
  expect peak(`for i in 0..5000 { let a = array(10, 0); a[0] = a }`) == 3 + 11
}

test "each call in progress counts" {
  deep = `fn main() { down(999) }; fn down(n) { if n > 0 { down(n - 1) } }`
  expect outcome_of(deep).peak_words == 1 + 1000 * 2
}

fn costs(body: Str) -> (Int, Int) {
  meter = outcome_of(in_main(body)).meter
  (meter.work, meter.chain)
}

test "par gives each branch's value, and adds only the longest to the chain" {
  body = "let a, b = par(1 + 2 + 3 + 4, 2 * 3); return a - b"
  expect answer(body) == "4"
  expect costs(body) == (3 + (3 + 1) + 2 + 1, 3 + 3 + 2 + 1)
  expect costs("par(1 + 1, 1 + 1, 1 + 1, 1 + 1); par()") == (5 + 4 + 1, 4 + 1 + 1)
}

test "par for runs a branch for each number" {
  body = `let a = range(4); par for i in 0..4 { if i == 2 { continue }; a[i] = i * i }; return a`
  expect answer(body) == "[0, 1, 2, 9]"
  expect costs(body) == (6 + 5 + 3 * 4 + 2, 6 + 4 + 4)
  expect costs(`par for i in 5..0 { let x = 1 }`) == (1, 1)
  expect answer(`par for i in -2..9223372036854775807 {}`)
    == "-2..9223372036854775807 has too many numbers to count their cost"
}

test "par for works out its items once, and gives each a turn that it doesn't pay for" {
  body = `
    let rows = [[[1], [2], [3]]]
    let kept = rows[0]
    par for row in pop(rows) { row[0] *= 10; row = nil }
    return kept
    `
  expect answer(body) == "[[10], [20], [30]]"
  expect costs(`par for x in [7, 7, 7, 7] { x = 1 }`) == (5 + 5 + 4, 5 + 4 + 1)
}

test "a par for's turns go from left to right" {
  items = each("[4, 5]", "list(4, 5)")
  expect answer("par for x in {items} \{ x = x / 0 }") == "4 / 0 divides by zero"
}

test "a par for gives each item exactly one turn" (count: u8, seed: Int) {
  items = each("shuffle(range({count}), {seed})", "to_list(shuffle(range({count}), {seed}))")
  body = "let turns = array({count}, 0); par for x in {items} \{ turns[x] += 1 }; return turns"
  expect answer(body) == answer("return array({count}, 1)")
}

test "par for can't walk a list any faster than len does, but its turns are parallel" {
  count = each(0, 1, 3, 1000)
  setup = "let l = to_list(range({count}))"
  (work_done, chain) = costs("{setup}; len(l)")
  expect costs("{setup}; par for x in l \{}") == (work_done, chain)
  expect costs("{setup}; par for x in l \{ x += 1 }")
    == (work_done + 2 * count, chain + 2 * min(count, 1))
}

test "par for refuses what for refuses" {
  items = each("3", "true", "map()")
  expect answer("par for x in {items} \{}") == answer("for x in {items} \{}")
}

test "a turn may change its own item, but can't pass anything to another through theirs" {
  expect answer(`let a = range(3); par for x in a { a[x] = x + 1 }; return a`) == "[1, 2, 3]"
  expect answer("let a = range(2)\npar for x in a \{\nif x == 0 \{ a[1] = 5 }\n}")
    == "this reads item 1 of an array, which a parallel branch changes at line 4"
  expect answer("let a = range(2)\npar for x in a \{\nif x == 1 \{ a[0] = 5 }\n}")
    == "this changes item 0 of an array, which a parallel branch reads at line 3"
}

test "a push or a pop never adds a turn to a par for, or loses one" {
  expect answer(`let a = [1]; par for x in a { push(a, x + 1) }; return a`) == "[1, 2]"
  expect answer(`let a = [1]; par for x in a { pop(a) }; return a`) == "[]"
  change = each("push(a, 5)", "pop(a)")
  expect answer("let a = range(2); par for x in a \{ if x == {each(0, 1)} \{ {change} } }")
    .contains("the length of an array, which a parallel branch")
}

test "a marked built-in does the same work on a shorter chain" {
  (call, work_done) = each(
    ("array(1000, 0)", 1001),
    ("range(1000)", 1001),
    ("slice(a, 0, 512)", 513),
    ("reverse(a)", 513),
    ("concat(a, [])", 513),
  )
  (plain_work, plain_chain) = costs("let a = range(512); return {call}")
  expect plain_chain == plain_work
  expect costs("let a = range(512); return par {call}")
    == (plain_work, plain_chain - work_done + 11)
}

test "a sum through one shared item can't pass as parallel" {
  expect answer("let s = [0]\npar for i in 0..4 \{\ns[0] += i\n}")
    == "this reads item 0 of an array, which a parallel branch changes at line 4"
}

test "every way of using an array is watched" {
  use = each(
    "slice(a, 1, 2)",
    "concat(a, [])",
    "concat([], a)",
    "reverse(a)",
    "to_list(a)",
    "shuffle(a, 1)",
    `for x in a {}`,
    `par for x in a {}`,
    "let x = a[1]",
    "a[1] = 0",
    "push(a, 0)",
    "pop(a)",
  )
  change = each("a[1] = 5", "push(a, 5)", "pop(a)")
  changer = each(0, 1)
  body = "let a = range(4); par for i in 0..2 \{ if i == {changer} \{ {change} } else \{ {use} } }"
  expect answer(body).contains("parallel branch")
}

test "a branch's own arrays never clash, though their Ids are used again" {
  expect answer(`par for i in 0..2000 { let a = array(10, 0); a[0] = i }; return 1`) == "1"
}

fn have_same_answer(first: Str, second: Str) -> Bool {
  (a, b) = (outcome_of(in_main(first)), outcome_of(in_main(second)))
  answers.are_same(a.heap, a.answer, b.heap, b.answer)
}

test "two runs' answers are compared by what they hold" {
  expect have_same_answer("let a = [1]; return [a, a]", "return [[1], [1]]")
  expect have_same_answer("let a = [0]; a[0] = a; return a", "let a = [0]; a[0] = [a]; return a")
  doubling = `let a = nil; for i in 0..100 { a = [a, a] }; return a`
  expect have_same_answer(doubling, doubling)
  other = each("[1, list(3)]", "[1, [2, nil]]", "[1, list(2, 2)]", "[1]", "[true, list(2)]", "nil")
  expect not have_same_answer("return [1, list(2)]", "return {other}")
}

test "a map is shared, holds values of any kind, and keeps each key's place" {
  expect answer("return map()") == `{}`
  expect answer("let m = map(); let n = m; n[3] = [1]; m[-1] = 2; m[3] = m; m[-1] *= 4; return n")
    == `{3: ..., -1: 8}`
  expect answer("let m = map(); m[0] = 0; m[0] = 1; return [len(m), m == nil, nil != m]")
    == "[1, false, true]"
}

test "misusing a map stops the run" {
  expect answer("return map()[417]") == "the key 417 isn't in the map"
  expect answer("map()[1] += 1") == "the key 1 isn't in the map"
  expect answer("let m = map(); return m == m") == "`==` can't compare a map with a map"
  expect answer(`for key in map() {}`) == "`for` can't go over a map, but it can go over `keys(m)`"
  expect answer("has([1], 0)") == "expected a map, but found an array"
  expect answer("push(map(), 1)") == "expected an array, but found a map"
}

test "a write only pays for moving keys when it adds one to a full map" {
  writes = `let m = map(); for i in 0..9 { m[i] = 0 }`
  expect work(writes) == 2 + 10 + 9 + (1 + 2 + 4 + 8) and peak(writes) == 3 + 1 + 2 * 16
  replacing = "let m = map(); m[0] = 0; m[0] = 1"
  expect work(replacing) == 4 and peak(replacing) == 2 + 3
}

test "a write's operands count until the map has grown" {
  expect peak("map()[0] = range(100)") == 1 + 3 + 101
}

test "a clash on a map says what the branches share" {
  expect answer("let m = map()\npar for i in 0..2 \{\nm[i] = 0\n}")
    == "this changes the keys of a map, which a parallel branch changes at line 4"
  expect answer("let m = map(); m[7] = 0\npar for i in 0..2 \{\nm[7] += i\n}")
    == "this reads the value of key 7 in a map, which a parallel branch changes at line 4"
}

test "has, get and remove take a key whether or not it's there, and add nothing" {
  body = `
    let m = map(); m[1] = nil; m[2] = 5
    return [has(m, 1), has(m, 3), get(m, 1, 7), get(m, 3, 7), remove(m, 1), remove(m, 3), m]
    `
  expect answer(body) == `[true, false, nil, 7, nil, nil, {2: 5}]`
}

test "keys come in the order that they were added, in an array of their own" {
  setup = `let m = map(); for i in 0..5 { m[9 - i] = i }`
  expect answer("{setup}; remove(m, 8); remove(m, 9); m[8] = 0; m[7] = 0; return keys(m)")
    == "[7, 6, 5, 8]"
  expect answer("{setup}; keys(m)[0] = 0; return keys(m)") == "[9, 8, 7, 6, 5]"
  expect answer("{setup}; m[9] += len([remove(m, 9)]); return keys(m)") == "[8, 7, 6, 5, 9]"
  expect work("{setup}; keys(m)") == work(setup) + 1 + 5
}

test "removing a key frees a place, keeps the room and lets go of the value" {
  body = "let m = map(); m[0] = range(100); m[1] = 0; remove(m, 0); m[2] = 0; range(150)"
  expect work(body) == 2 + 102 + 2 + 1 + 1 + 151 and peak(body) == 2 + 5 + 151
}

test "a program's own functions and variables may have the names of a map's built-ins" {
  name = each("map", "has", "get", "remove", "keys")
  source = "fn main() \{ let {name} = 3; return {name}({name}) }; fn {name}(a) \{ return a + 4 }"
  expect outcome_of(source).answer == :number(7)
  expect answer("let {name} = map(); {name}[1] = 2; return get({name}, 1, 0)") == "2"
}

// No two of these are the same key.
const distinct_keys: List<Text> = [
  "0", "1", "-1", "256", "65536", "4294967296", "9223372036854775807", "-9223372036854775808",
  "nil", "list(0)", "list(1)", "list(-1)", "list(256)", "list(4294967296)", "list(0, 0)",
  "list(0, 1)", "list(1, 0)", "list(1, 23)", "list(12, 3)",
]

test "two keys are the same just if they have the same numbers" {
  first = each(distinct_keys)
  for second in distinct_keys {
    expect answer("let m = map(); m[{first}] = 0; return has(m, {second})") == "{first == second}"
  }
}

test "a key that isn't a number or a list of numbers stops the run, in any operation" {
  use = each("let x = m[k]", "m[k] = 0", "m[k] += 1", "has(m, k)", "get(m, k, 0)", "remove(m, k)")
  (key, message) = each(
    ("true", "a number or a list of numbers as a key, but found true or false"),
    ("[1]", "a number or a list of numbers as a key, but found an array"),
    ("m", "a number or a list of numbers as a key, but found a map"),
    ("list(1, nil)", "a number in a list key, but found nil"),
    ("list(list(1))", "a number in a list key, but found a list"),
  )
  expect answer("let m = map(); let k = {key}; {use}") == "expected {message}"
}

test "a missing list key is named" {
  expect answer("return map()[list(4, -1)]") == "the key list(4, -1) isn't in the map"
}

test "a map keeps the list that a key was added with, until the key is removed" {
  setup = "let m = map(); let k = list(1, 2, 3); m[k] = 0"
  expect peak("{setup}; range(100)") == 3 + 3 + 6 + 101
  expect peak("{setup}; k = nil; range(100)") == 3 + 3 + 6 + 101
  expect peak("{setup}; m[list(1, 2, 3)] = 1; range(100)") == 3 + 3 + 6 + 101
  expect peak("{setup}; k = list(1, 2, 3); m[k] = 1; range(100)") == 3 + 3 + 12 + 101
  expect peak("{setup}; k = nil; remove(m, list(1, 2, 3)); range(100)") == 3 + 3 + 101
}

test "a map never equals an array or a list" {
  expect not have_same_answer("return map()", each("return []", "return nil"))
  expect not have_same_answer(
    "let m = map(); m[0] = 1; return m",
    each("return [1]", "return [0, 1]", "return list(0, 1)"),
  )
}
