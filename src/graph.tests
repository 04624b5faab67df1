// Generates nested forks, and checks the recorded graph and the meter against costs that are worked
// out from the published table.
import ./compiler
import ./heap { Heap }
import ./machine

type Count = Int where 0 <= it <= 3

type Task =
  | fill(items: u8, is_marked: Bool)
  | sequence(List<Task>)
  | parallel(List<Task>)
  | par_for(turns: Count, Task)

fn binary_digits(k: Int) -> Int {
  if k == 0 { 0 } else { k.to_radix(2).size }
}

// Returns a task's work and its chain.
fn costs_of(task: Task) -> (Int, Int) {
  match task {
    :fill(items, is_marked) =>
      (1 + Int(items), 1 + if is_marked { binary_digits(items) } else { Int(items) })
    :sequence(tasks) => {
      calls = tasks.map(inner => costs_of_call(inner))
      (calls.sum(each => each.0), calls.sum(each => each.1))
    }
    :parallel(tasks) => costs_of_fork(tasks.map(inner => costs_of_call(inner)))
    :par_for(turns, body) => costs_of_fork(List.filled(turns, costs_of_call(body)))
  }
}

fn costs_of_call(task: Task) -> (Int, Int) {
  (work, chain) = costs_of(task)
  (1 + work, 1 + chain)
}

fn costs_of_fork(branches: [(Int, Int)]) -> (Int, Int) {
  longest = branches.map(each => each.1).max() else 0
  (1 + branches.size + branches.sum(each => each.0), 1 + binary_digits(branches.size) + longest)
}

// Adds a function for the task, and returns a call of it.
fn call_of(task: Task, edit functions: List<Text>) -> Text {
  body = match task {
    :fill(items, is_marked) => "return {if is_marked { "par " } else { "" }}range({items})"
    :sequence(tasks) => tasks.map(inner => call_of(inner, edit functions)).join("; ")
    :parallel(tasks) => "par({tasks.map(inner => call_of(inner, edit functions)).join(", ")})"
    :par_for(turns, inner) => "par for i in 0..{turns} \{ {call_of(inner, edit functions)} }"
  }

  functions.push("fn f{functions.size}() \{ {body} }")
  "f{functions.size - 1}()"
}

test "the graph and the meter both give the table's costs" (task: Task) {
  var functions = List<Text>()
  _ = call_of(task, edit functions)
  program = compiler.compile(functions.join("\n"))
  outcome = machine.run(program, functions.size - 1, Heap(), [], Int.max_value(), wants_graph: true)
  (work, chain) = costs_of(task)
  expect outcome.meter.work == work and outcome.meter.chain == chain

  graph = outcome.graph else panic("a graph was asked for")
  expect graph.stretches.sum(stretch => stretch.work) == work
  expect graph.longest_chain().keys().sum(index => graph.stretches[index].chain) == chain
}
