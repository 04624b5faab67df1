import ./model/programs

fn refusal(source: Str) -> Text {
  _ = compile(source) catch mistake { return "{mistake.line}: {mistake.message}" }
  "accepted"
}

// Braces are awkward in Stet's strings, so most cases give just the body of `f(a)`.
fn body_refusal(body: Str) -> Text { refusal("fn f(a) \{ {body} }") }

test "products bind tighter than sums, and each operator keeps its own line" {
  program = compile("fn f(a) \{ return a -\n 2 * -3 }")
  expect program.instructions[..5].map(each => (each.op, Int(each.line))) == [
    (:load(0), 1),
    (:number(2), 2),
    (:number(-3), 2),
    (:calculate(:multiply), 2),
    (:calculate(:subtract), 1),
  ]
}

test "a statement goes on after an operator at the end of a line" {
  body = each("let b, c =\n  par(f(a), f(a))", "return -\n  a", "return not\n  not a")
  expect body_refusal(body) == "accepted"
}

test "a function may be called before it's defined, but is defined once" {
  expect refusal(`fn f() { g(1) }; fn g(a) {}`) == "accepted"
  expect refusal("fn f() \{}\nfn f() \{}") == "2: there's already a function called `f`"
}

test "mistakes in expressions are explained" {
  expect body_refusal("return b") == "1: there's no variable called `b`"
  expect body_refusal("\ng()") == "2: there's no function called `g`"
  expect body_refusal("f(1, 2)") == "1: `f` takes 1 argument, but is given 2"
  expect body_refusal("f(1 2)") == "1: expected `,` or `)`, but found `2`"
  expect body_refusal("return 1 +") == "1: expected a value, but found `}`"
  expect body_refusal("return 1 < a < 3") == "1: expected the end of the line, but found `<`"
  expect body_refusal("return 9223372036854775808")
    == "1: `9223372036854775808` isn't a whole number of 64 bits"
  expect refusal(`fn f(a, a) {}`) == "1: there's already a variable called `a`"
  expect refusal(`fn f() {`) == "1: expected a statement or `}`, but found the end of the text"
}

test "deep nesting is refused before the stack runs out" {
  expect body_refusal("return {"(".repeat(100_000)}") == "1: this is nested too deeply"
}

test "mistakes in statements are explained" {
  expect body_refusal("let a = 1") == "1: there's already a variable called `a`"
  expect body_refusal("let b = b") == "1: there's no variable called `b`"
  expect body_refusal("a + 1") == "1: expected `=`, but found `+`"
  expect body_refusal("f(1) = 2") == "1: expected the end of the line, but found `=`"
  expect body_refusal("break") == "1: `break` and `continue` belong in a loop"
  expect body_refusal(`if a {`.repeat(100_000)) == "1: this is nested too deeply"
}

test "the turns of a par for can't affect each other through a variable or by leaving" {
  expect body_refusal(`par for i in 0..2 { a += i }`)
    == "1: a `par for` can't assign to `a`, which all its turns share"
  expect body_refusal(`par for i in 0..2 { let b = 0; par for j in 0..2 { while true { b = j } } }`)
    == "1: a `par for` can't assign to `b`, which all its turns share"
  expect body_refusal(`par for i in 0..2 { while true { return } }`)
    == "1: a `par for` can't be left by `return`"
  expect body_refusal(`while true { par for i in 0..2 { break } }`)
    == "1: a `par for` can't be left by `break`"
  expect body_refusal(`par for i in 0..2 { let b = 0; while true { b = i; break } }; a = 1`)
    == "accepted"
}

test "a par for over items has the limits of one over a range, and its variable belongs to its turn" {
  expect body_refusal(`par for x in a { a = x }`)
    == "1: a `par for` can't assign to `a`, which all its turns share"
  expect body_refusal(`par for x in a { par for y in x { x = y } }`)
    == "1: a `par for` can't assign to `x`, which all its turns share"
  expect body_refusal(`par for x in a { return }`) == "1: a `par for` can't be left by `return`"
  expect body_refusal(`for x in a { par for y in x { break } }`)
    == "1: a `par for` can't be left by `break`"
  expect body_refusal(`par for x in a {}; return x`) == "1: there's no variable called `x`"
  expect body_refusal(`par for x in a { for y in x { x = y; break }; continue }`) == "accepted"
}

test "mistakes with par are explained" {
  expect body_refusal("let b, c = par(1, 2, 3)") == "1: this has 2 names for 3 values"
  expect body_refusal("let b, c = 1") == "1: this has 2 names for 1 value"
  expect body_refusal("return par(1, 2)")
    == "1: `par(a, b)` goes on a line of its own, or after `let x, y =`"
  expect body_refusal("return par f(1)").starts_with("1: only these can follow `par`")
  expect body_refusal("return par len(a)").starts_with("1: only these can follow `par`")
  expect body_refusal("return par keys(a)") == body_refusal("return par to_list(a)")
}

const continuing_tokens: List<Text> = [
  "+", "-", "*", "/", "%", "==", "!=", "<", "<=", ">", ">=", "and", "or", "not", "=", "+=", "-=",
  "*=", "..", "(", "[", "if", "while", "in",
]

test "breaking a program's lines after every operator leaves its instructions the same" (
  seed: Int,
) {
  source = programs.program(seed)
  var broken = ""
  for token in lexer.tokenize(source) {
    broken.add(if token.kind is :line_end { "\n" } else { "{token.text} " })
    if continuing_tokens.has(token.text) { broken.add("# note\n\n") }
  }

  expect compile(broken).instructions.map(each => each.op)
    == compile(source).instructions.map(each => each.op)
}
