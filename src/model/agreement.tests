// Runs programs on the real interpreter and on the model, which have to agree on everything.
import ../code { Builtin }
import ../graph { Stretch }
import ../trial
import ../values { Id, Value }
import ./interpreter { Model, Reason, Stop }
import ./programs
import ./syntax

data Measured {
  answer: List<List<Value>>,
  input_words: Int,
  peak_words: Int,
  work: Int,
  chain: Int,
  work_by_line: List<Int>,
  chain_by_line: List<Int>,
}

type Ending = finished(Measured) | stopped(Stop)

// Lists the answer and then the items of each object that it reaches. Objects are numbered as
// they're met, so two layouts are equal just if they hold the same things and share them in the
// same way.
fn layout(answer: Value, items_of: fn(Id) -> List<Value>) -> List<List<Value>> {
  var rows: List<List<Value>> = [[answer]], numbers = Map<Id, Id>(), done = 0
  while done < rows.size {
    for at in 0..rows[done].size {
      item = rows[done][at]
      :array(id) | :list(id) | :map(id) = item else continue
      if not numbers.has(id) {
        numbers[id] = rows.size
        rows.push(items_of(id))
      }

      rows[done][at] = match item {
        :array(_) => :array(numbers[id])
        :map(_) => :map(numbers[id])
        else => :list(numbers[id])
      }
    }

    done += 1
  }

  rows
}

// A source has both the solution and its input, which is made for this size.
const size = 3

fn modeled(source: Str) -> Ending {
  functions = syntax.parse(source)
  var model = Model(functions, source.lines().size)
  input = model.run("input", [:number(size)]) catch stop { return :stopped(stop) }
  :array(arguments) = input else panic("an input is an array")
  answer = model.solve(copy model.items(arguments)) catch stop { return :stopped(stop) }
  :finished(Measured {
    answer: layout(answer, id => copy model.items(id)),
    input_words: model.input_words,
    peak_words: model.peak_words,
    work: model.work_by_line.sum(),
    chain: model.chain_by_line.sum(),
    work_by_line: model.work_by_line,
    chain_by_line: model.chain_by_line,
  })
}

fn lines_in(stretches: [Stretch]) -> Set<Size> {
  Set.of(stretches.flat_map(stretch => stretch.lines.keys()))
}

fn lines_with_steps(steps_by_line: [Int]) -> Set<Size> {
  var lines = Set<Size>()
  for line, steps in steps_by_line {
    if steps > 0 { lines.add(line) }
  }

  lines
}

fn real(source: Str, max_work: Int) -> Ending {
  (solution, input) = (trial.load_solution("test", source), trial.load_input_file("test", source))
  finished = trial.run(solution, input, size, max_work, wants_graph: true) catch failure {
    line = failure.message.split(':').get(1)?.to_int() else panic("a failure has its line")
    if failure.is_out_of_work { return :stopped(Stop { line, reason: :too_long }) }
    is_race = failure.message.contains("parallel branch")
    return :stopped(Stop { line, reason: if is_race { :race } else { :mistake } })
  }

  outcome = finished.outcome
  graph = outcome.graph else panic("a graph was asked for")
  longest = graph.longest_chain().keys().map(at => graph.stretches[at])
  expect graph.stretches.sum(stretch => stretch.work) == outcome.meter.work
  expect longest.sum(stretch => stretch.chain) == outcome.meter.chain
  expect lines_in(graph.stretches) == lines_with_steps(outcome.meter.work_by_line)
  expect lines_in(longest) == lines_with_steps(outcome.meter.chain_by_line())
  :finished(Measured {
    answer: layout(outcome.answer, id => if outcome.heap.is_map(id) {
      outcome.heap.keys_and_values(id)
    } else {
      copy outcome.heap.items(id)
    }),
    input_words: outcome.input_words,
    peak_words: outcome.peak_words,
    work: outcome.meter.work,
    chain: outcome.meter.chain,
    work_by_line: outcome.meter.work_by_line,
    chain_by_line: outcome.meter.chain_by_line(),
  })
}

// The source is on both sides so that a failure shows it.
fn expect_agreement(source: Str) -> Ending {
  ending = modeled(source)

  // A step can both pass the limit and be a mistake, and LANGUAGE.md doesn't say which is reported.
  // So the model's limit is only used where the model reached it.
  is_too_long = ending is :stopped(Stop { reason: :too_long, .. })
  max_work = if is_too_long { interpreter.max_work } else { 1_000_000 }
  expect (source, real(source, max_work)) == (source, ending)
  ending
}

fn solving(body: Str) -> Text {
  """
    fn solve(a, l) \{
      {body}
    }
    fn input(n) \{ return [[[n], 2, list(3), 4], list([5, 6], 7, 8)] }
    fn filled() \{ let m = map(); m[2] = [9]; m[0] = 1; m[list(0, 2)] = 3; return m }
    """
}

test "every operator agrees with the model, on every pair of some awkward operands" {
  values: List<Text> = [
    "0", "2", "-1", "-7", "9223372036854775807", "-9223372036854775808", "true", "false", "nil",
  ]
  operator = each("+", "-", "*", "/", "%", "==", "!=", "<", "<=", ">", ">=", "and", "or")
  for left in values {
    for right in values {
      _ = expect_agreement(solving("return {left} {operator} {right}"))
    }

    _ = expect_agreement(solving("return -({left})"))
    _ = expect_agreement(solving("return not {left}"))
  }
}

test "loops, calls and forks agree with the model, line by line" {
  source = `
    fn input(n) { return [] }
    fn solve() {
      let total = 0
      for i in 0..9 {
        if i == 1 { continue } else if i == 6 { break }
        let a, b = par(fibonacci(i),
          first_root(i))
        total += a * b
      }
      par for i in -2..3 {
        if i < 0 { fibonacci(3) }
        if i > 0 { fibonacci(3) }
      }
      return total
    }
    fn fibonacci(n) {
      if n < 2 { return n }
      let a, b = par(fibonacci(n - 1), fibonacci(n - 2))
      return a + b
    }
    fn first_root(n) {
      let root = 0
      while true { if root * root >= n { return root }; root += 1 }
    }
    `
  expect expect_agreement(source) is :finished(measured) and measured.answer == [[:number(27)]]
}

// Some of these are reachable from the input, some only while they're operands, and some in part.
const operands: List<Text> = [
  "-1", "0", "2", "true", "nil", "[]", "a", "l", "range(5)", "list(1, [2], 3)", "[a, [1]]",
  "cons([1], l)", "list(0, 2)", "map()", "filled()",
]

fn argument_lists(count: Size) -> List<List<Text>> {
  if count == 0 { return [[]] }
  argument_lists(count - 1).flat_map(others => operands.map(last => others + [last]))
}

// A peak only shows one moment, so this looks during the call, and again after it.
fn expect_agreement_on(call: Str) {
  if expect_agreement(solving("return {call}")) is :stopped(_) { return }
  _ = expect_agreement(solving("let kept = {call}; range(50); return [kept, a, l]"))
  _ = expect_agreement(solving("{call}; range(50)"))
}

test "every built-in agrees with the model, on every choice of operands" {
  builtin = each(Builtin.all)
  for arguments in argument_lists(builtin.parameters) {
    call = "{builtin.name}({arguments.join(", ")})"
    expect_agreement_on(call)
    if builtin.can_be_marked { _ = expect_agreement(solving("return par {call}")) }
  }
}

test "the built-ins agree with the model on operands of a thousand items and more" {
  call = each(
    "len(big)",
    "len(long)",
    "array(1024, big)",
    "push(big, 0)",
    "pop(big)",
    "slice(big, 1, 1024)",
    "concat(big, big)",
    "concat(long, long)",
    "reverse(big)",
    "reverse(long)",
    "cons(0, long)",
    "tail(long)",
    "to_list(big)",
    "to_array(long)",
    "random(1023, 9, 1)",
    "shuffle(big, 1)",
    "has(map(), long)",
    "get(filled(), long, big)",
    "remove(filled(), long)",
  )
  setup = "let big = par range(1025); let long = to_list(range(1000))"
  expect expect_agreement(solving("{setup}\nreturn {call}")) is :finished(_)
  if Builtin.from_name(call.cut('(').0)?.can_be_marked == true {
    expect expect_agreement(solving("{setup}\nreturn par {call}")) is :finished(_)
  }
}

test "literals, items and loops over items agree with the model" {
  for pair in argument_lists(2) {
    (x, y) = (pair[0], pair[1])
    _ = expect_agreement(solving("return list({x}, [{y}, {x}])"))
    _ = expect_agreement(solving("let item = ({x})[{y}]; range(50); return item"))
    _ = expect_agreement(solving("let b = {x}; b[0] = {y}; range(50); return b"))
    _ = expect_agreement(solving("let b = {x}; b[{y}] += 1; return b"))
    _ = expect_agreement(solving("let m = filled(); m[{x}] = {y}; range(50); return m"))
    _ = expect_agreement(solving("for item in {x} \{ push(a, {y}); if len(a) > 6 \{ break } }"))
    _ = expect_agreement(solving("par for item in {x} \{ item = {y}; range(50) }; return [a, l]"))
    _ = expect_agreement(solving("par for item in list({x}, {y}) \{ range(50); item[0] = 1 }"))
  }
}

const array_uses: List<Text> = [
  "let x = a[1]",
  "let x = a[3]",
  "a[0] = 0",
  "a[1] = 0",
  "a[1] += 1",
  "a[3] = a",
  "a[0][0] = 1",
  "let x = a[0][0]",
  "len(a)",
  "push(a, 0)",
  "pop(a)",
  "slice(a, 1, 1)",
  "slice(a, 1, 3)",
  "concat(a, [])",
  "concat([], a)",
  "reverse(a)",
  "to_list(a)",
  "shuffle(a, 1)",
  "array(2, a)",
  "head(l)[0] = 1",
  "to_list(head(l))",
  `for x in a { break }`,
  `for x in a {}`,
  `par for x in a {}`,
]

test "any two uses of an array are refused in parallel just when the model finds that they clash" {
  first = each(array_uses)
  for second in array_uses {
    branches = "if i == 0 \{ {first} }\nif i == 1 \{ {second} }"
    _ = expect_agreement(solving("par for i in 0..2 \{ {branches} }"))

    // With a join between them, they never clash.
    ending = expect_agreement(solving("for i in 0..2 \{ par for j in 0..1 \{ {branches} } }"))
    expect ending is not :stopped(Stop { reason: :race, .. })
  }
}

test "a turn that uses the array that it goes over is refused just when the model's is" {
  use = each(array_uses)
  for count in 0..=4 {
    for turn in 0..4 {
      turns = "par for i in a \{\nif i == {turn} \{ {use} }\n}"
      _ = expect_agreement(solving("a = range({count})\n{turns}\nreturn a"))
    }
  }
}

// The map starts with the keys 2, 0 and list(0, 2).
const map_uses: List<Text> = [
  "let x = m[0]",
  "let x = m[2]",
  "let x = m[5]",
  "m[0] = 0",
  "m[0] += 1",
  "m[2] = m",
  "m[2][0] = 1",
  "m[5] = 0",
  "m[list(0, 2)] = 0",
  "get(m, list(0, 2), 0)",
  "m[6] = 0",
  "len(m)",
  "keys(m)",
  "has(m, 0)",
  "has(m, 5)",
  "get(m, 0, 0)",
  "get(m, 5, 0)",
  "remove(m, 0)",
  "remove(m, 2)",
  "remove(m, 5)",
  "remove(m, 2); m[2] = 0",
]

test "any two uses of a map are refused in parallel just when the model finds that they clash" {
  first = each(map_uses)
  for second in map_uses {
    branches = "if i == 0 \{ {first} }\nif i == 1 \{ {second} }"
    _ = expect_agreement(solving("let m = filled(); par for i in 0..2 \{ {branches} }; return m"))

    joined = "let m = filled(); for i in 0..2 \{ par for j in 0..1 \{ {branches} } }; return m"
    expect expect_agreement(solving(joined)) is not :stopped(Stop { reason: :race, .. })
  }
}

test "a generated program agrees with the model" (seed: Int) {
  _ = expect_agreement(programs.program(seed))
}

test "a generated program that may work in place agrees with the model" (seed: Int) {
  _ = expect_agreement(programs.program(seed, has_bare_returns: true))
}

test "the answer agrees with the model's, for every kind of argument and place for a return" {
  body = each(
    "",
    "return",
    "return\nother(x)",
    "return nil",
    "return other(y)",
    "x = [7]; y = 7",
    "let z = x; x = y; y = z; other(x)",
    `if false { return 1 }`,
    `if true { return } else { return 1 }`,
    `while false { for i in 0..1 { return 1 } }`,
    `for i in [1] { return }`,
  )
  kinds: List<Text> = ["n", "true", "nil", "list(a)", "[]", "a", "[a, 2]", "map()", "m", "list(m)"]
  for first in kinds {
    for second in kinds {
      source = """
        fn other(x) \{ return 5 }
        fn solve(x, y) \{ {body} }
        fn input(n) \{ let a = [1]; let m = map(); m[1] = a; return [{first}, {second}] }
        """
      expect expect_agreement(source) is :finished(_)
    }
  }
}

// The counts keep this from passing on programs that all stop early, or that leave something out.
test "3,000 fixed programs agree with the model, and they use every built-in and end in every way" {
  set_time_limit(120s)
  batch = each(0..3)
  var finished = List<Text>(), reasons = List<Reason>()
  for seed in 1000 * batch..1000 * (batch + 1) {
    source = programs.program(seed)
    match expect_agreement(source) {
      :finished(_) => finished.push(source)
      :stopped(stop) => reasons.push(stop.reason)
    }
  }

  expect finished.size > 500 and reasons.count(reason => reason is :race) > 100
  expect every reason in Reason.all { reasons.has(reason) }
  expect every builtin in Builtin.all {
    finished.count(source => source.contains("{builtin.name}(")) > 10
  }
}

test "programs whose par for goes over items agree with the model, and many of them race" {
  set_time_limit(120s)
  batch = each(0..3)
  var endings = List<Ending>()
  for seed in 1000 * batch..1000 * (batch + 1) {
    source = programs.program(seed, has_par_over_items: true)
    if source.lines().any(line => line.starts_with("par for ") and not line.contains(" in 0..")) {
      endings.push(expect_agreement(source))
    }
  }

  expect endings.count(ending => ending is :finished(_)) > 200
  expect endings.count(ending => ending is :stopped(Stop { reason: :race, .. })) > 100
}

test "programs that only work on maps agree with the model, and many of them race" {
  set_time_limit(120s)
  batch = each(0..3)
  endings = List.filled_by(1000, at => expect_agreement(programs.map_program(1000 * batch + at)))
  expect endings.count(ending => ending is :finished(_)) > 300
  expect endings.count(ending => ending is :stopped(Stop { reason: :race, .. })) > 100
}

// Leaves out the answer, which has the keys in it.
fn figures(source: Str) -> Ending {
  match real(source, 1_000_000) {
    :finished(measured) => :finished(Measured { ..measured, answer: [] })
    stopped => stopped
  }
}

test "no figure depends on which numbers the keys hold" (seed: Int, first: i32) {
  step = each(-1, 65_536, 1_000_003, 1 << 32, 1 << 60)
  expect figures(programs.map_program(seed, first, step)) == figures(programs.map_program(seed))
}
