import ./compiler
import ./show

// Runs a program's first function, which has no parameters.
fn outcome_of(source: Str) -> Outcome { run(compiler.compile(source), 0, [], 1_000_000) }

fn in_main(body: Str) -> Text { "fn main() \{\n{body}\n}\nfn second(a, b) \{ return b }" }

// What a function with this body returns, or the mistake that stops it.
fn answer(body: Str) -> Text {
  outcome = outcome_of(in_main(body)) catch Mistake(mistake) { return mistake.message }
  show.text_of(outcome.heap, outcome.answer)
}

fn work(body: Str) -> Int { outcome_of(in_main(body)).meter.work }

test "expressions have their usual values" {
  expect answer("return 1 + 2 * 3 - 8 / 2 % 3") == "6"
  expect answer("return -(1 - 4) * -2") == "-6"
  expect answer("return 1 < 2 and not 2 <= 1 or false") == "true"
  expect answer("return 1 != 1 or 1 > 1 or 0 >= 1 or true == false or 0 == nil") == "false"
  expect answer("return second(1, second(2, 3)) + 1") == "4"
  expect answer("second(1, 2)") == "nil"
}

test "and and or skip a right side that can't matter, and its cost" {
  expect answer("return false and 1 / 0 == 0") == "false"
  expect work("return true or 1 < 2") == 1 and work("return false or 1 < 2") == 2
}

test "operators cost 1, a call pays for its arguments, and constants are free" {
  expect work("return -1") == 0
  expect work("return -(1 + 2 * 3)") == 3
  expect work("return not 1 == 2") == 2
  expect work("second(1, 2)") == 3
}

test "a bad operand stops the run" {
  expect answer("return 1 / 0") == "1 / 0 divides by zero"
  expect answer("return 9223372036854775807 + 1")
    == "9223372036854775807 + 1 doesn't fit in 64 bits"
  expect answer("return 1 + true") == "expected a number, but found true or false"
  expect answer("return true and 1") == "expected true or false, but found a number"
  expect answer("return nil < 1") == "`<` can't compare nil with a number"
  expect answer("return 1 == true") == "`==` can't compare a number with true or false"
}

test "endless recursion is stopped by the limit on work" {
  expect outcome_of(in_main("main()")) fails OutOfWork { line: 2, max_work: 1_000_000 }
}

test "variables are assigned, and end with their block" {
  expect answer(`let a = 1; if true { let b = 5; a += b }; let b = 2; a *= b; a -= 1; return a`)
    == "11"
  expect answer(`if true { let b = 5 }; return b`) == "there's no variable called `b`"
}

test "an if takes just one of its arms" {
  a = each(1, 2, 3)
  body =
    "let x = 0\nif {a} <= 1 \{ x += 1 } else if {a} <= 2 \{ x += 2 }\nelse \{ x += 3 }\nreturn x"
  expect answer(body) == "{a}"
}

test "break and continue leave the innermost loop's turn" {
  body = `
    let sum = 0
    for i in 0..10 {
      let j = 0
      while true { let k = j; j += 1; if k == i { break } }
      if i == 1 { continue }
      if i == 4 { break }
      sum += j
    }
    let last = sum
    return last
    `
  expect answer(body) == "8"
}

test "a loop pays for each test, including the one that ends it" {
  expect work(`for i in 0..3 {}`) == 4 and work(`for i in 3..0 {}`) == 1
  expect work(`let i = 0; while i < 3 { i += 1 }`) == 1 + 4 * 2 + 3 * 2
  expect outcome_of(in_main("for i in 0..3 \{\nlet x = i + 1\n}")).meter.work_by_line[2..4]
    == [4, 6]
  expect outcome_of(in_main(`while true {}`)) fails OutOfWork { .. }
}

test "arrays are shared, and changed in place" {
  expect answer("let a = [1, [2, 3]]; let b = a[1]; b[0] = 7; a[1][1] += 2; return a")
    == "[1, [7, 5]]"
  expect answer("return [list(1, []), list(), true]") == "[list(1, []), nil, true]"
  expect answer("let a = [0]; let b = [0, a, a]; b[0] = b; return b") == "[..., [0], [0]]"
}

test "for goes over the items of an array or a list" {
  items = each("[1, 2, 3]", "list(1, 2, 3)")
  body = "let n = 0; for x in {items} \{ n = n * 10 + x }; return n"
  expect answer(body) == "123" and work(body) == 1 + 4 + 4 + 3 * 3
}

test "a literal pays for its items, and reading or writing one costs 1" {
  expect work("let a = [1, 2, 3]; a[0] = a[1]") == 5 + 2
  expect work("let a = [1, 2, 3]; a[0] += 1") == 5 + 3
}

test "misusing an array stops the run" {
  expect answer("return [1][1]") == "index 1 is outside an array of 1 item"
  expect answer("let a = []; a[-1] = 0") == "index -1 is outside an array of 0 items"
  expect answer("return list(1)[0]") == "expected an array, but found a list"
  expect answer("return [1] == [1]") == "`==` can't compare an array with an array"
  expect answer(`for x in 3 {}`) == "expected an array, a list or a range, but found a number"
}

test "a value can be shown however deeply it nests" {
  expect answer(`let a = 0; for i in 0..50000 { a = [a] }; return a`).size == 100_001
}
