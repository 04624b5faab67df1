// Runs programs on the real interpreter and on the model, which have to agree on everything.
import ../trial
import ../values { Value }
import ./interpreter { Model, Stop }
import ./syntax

data Measured {
  answer: Value,
  work: Int,
  chain: Int,
  work_by_line: List<Int>,
  chain_by_line: List<Int>,
}

type Ending = finished(Measured) | stopped(Stop)

fn modeled(source: Str) -> Ending {
  functions = syntax.parse(source)
  var model = Model(functions, source.lines().size)
  answer = model.run("solve", []) catch stop { return :stopped(stop) }
  :finished(Measured {
    answer,
    work: model.work_by_line.sum(),
    chain: model.chain_by_line.sum(),
    work_by_line: model.work_by_line,
    chain_by_line: model.chain_by_line,
  })
}

fn real(source: Str) -> Ending {
  (solution, input) = (trial.load_solution("test", source), trial.load_arguments(""))
  outcome = trial.run(solution, input, 3, 1_000_000, wants_graph: true) catch failure {
    line = failure.message.split(':').get(1)?.to_int() else panic("a failure has its line")
    expect not failure.is_out_of_work
    return :stopped(Stop { line, reason: :mistake })
  }

  graph = outcome.graph else panic("a graph was asked for")
  expect graph.stretches.sum(stretch => stretch.work) == outcome.meter.work
  expect graph.longest_chain().keys().sum(at => graph.stretches[at].chain) == outcome.meter.chain
  :finished(Measured {
    answer: outcome.answer,
    work: outcome.meter.work,
    chain: outcome.meter.chain,
    work_by_line: outcome.meter.work_by_line,
    chain_by_line: outcome.meter.chain_by_line(),
  })
}

// The source is on both sides so that a failure shows it.
fn expect_agreement(source: Str) -> Ending {
  ending = modeled(source)
  expect (source, real(source)) == (source, ending)
  ending
}

fn solving(body: Str) -> Text { "fn solve() \{\n{body}\n}" }

test "every operator agrees with the model, on every pair of these operands" {
  operands: List<Text> = [
    "0", "2", "-1", "-7", "9223372036854775807", "-9223372036854775808", "true", "false", "nil",
  ]
  operator = each("+", "-", "*", "/", "%", "==", "!=", "<", "<=", ">", ">=", "and", "or")
  for left in operands {
    for right in operands {
      _ = expect_agreement(solving("return {left} {operator} {right}"))
    }

    _ = expect_agreement(solving("return -({left})"))
    _ = expect_agreement(solving("return not {left}"))
  }
}

test "loops, calls and forks agree with the model, line by line" {
  source = `
    fn solve() {
      let total = 0
      for i in 0..9 {
        if i == 1 { continue } else if i == 6 { break }
        let a, b = par(fibonacci(i),
          first_root(i))
        total += a * b
      }
      par for i in -2..3 {
        if i < 0 { fibonacci(3) }
        if i > 0 { fibonacci(3) }
      }
      return total
    }
    fn fibonacci(n) {
      if n < 2 { return n }
      let a, b = par(fibonacci(n - 1), fibonacci(n - 2))
      return a + b
    }
    fn first_root(n) {
      let root = 0
      while true { if root * root >= n { return root }; root += 1 }
    }
    `
  expect expect_agreement(source) is :finished(Measured { answer: :number(27), .. })
}
