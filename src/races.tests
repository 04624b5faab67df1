// Generates fork-join programs over one array, and compares their runs with a model that looks at
// every pair of branches.
import ./compiler
import ./heap { Heap }
import ./lexer { Mistake }
import ./machine

type Index = Int where 0 <= it <= 3

type Task =
  | get(Index)
  | set(Index)
  | copy_one(Index)
  | length
  | grow
  | sequence(List<Task>)
  | parallel(List<Task>)

// The array's length is place -1.
data Uses { reads: List<Int> = [], writes: List<Int> = [], has_race: Bool = false }

fn uses_of(task: Task) -> Uses {
  match task {
    :get(index) | :copy_one(index) => Uses { reads: [-1, index] }
    :set(index) => Uses { reads: [-1], writes: [index] }
    :length => Uses { reads: [-1] }
    :grow => Uses { writes: [-1] }
    :sequence(tasks) | :parallel(tasks) => {
      var so_far = Uses {}
      for inner in tasks {
        next = uses_of(inner)
        clashes = next.writes.any(place => so_far.reads.has(place) or so_far.writes.has(place))
          or next.reads.any(place => so_far.writes.has(place))
        if next.has_race or (clashes and task is :parallel(_)) { so_far.has_race = true }
        so_far.reads.extend(next.reads)
        so_far.writes.extend(next.writes)
      }

      so_far
    }
  }
}

// Adds a function for the task, and returns a call of it.
fn call_of(task: Task, edit functions: List<Text>) -> Text {
  body = match task {
    :get(index) => "return a[{index}]"
    :set(index) => "a[{index}] = 1"
    :copy_one(index) => "slice(a, {index}, {index + 1})"
    :length => "len(a)"
    :grow => "push(a, 0)"
    :sequence(tasks) => tasks.map(inner => call_of(inner, edit functions)).join("; ")
    :parallel(tasks) => "par({tasks.map(inner => call_of(inner, edit functions)).join(", ")})"
  }

  functions.push("fn f{functions.size}(a) \{ {body} }")
  "f{functions.size - 1}(a)"
}

fn is_refused(task: Task) -> Bool {
  var functions = List<Text>()
  call = call_of(task, edit functions)
  program = compiler.compile("fn main() \{ let a = range(4); {call} }\n{functions.join("\n")}")
  _ = machine.run(program, 0, Heap(), [], Int.max_value()) catch Mistake(mistake) {
    expect mistake.message.contains("parallel branch")
    return true
  }

  false
}

test "a run is refused just when two parallel branches depend on each other" (task: Task) {
  expect is_refused(task) == uses_of(task).has_race
}

test "any three steps are refused just when they race, however they're arranged" {
  steps: List<Task> = [:get(0), :set(0), :set(1), :length, :grow]
  (a, b, c) = (each(steps), each(steps), each(steps))
  shapes: List<Task> = [
    :parallel([a, b, c]),
    :parallel([a, :sequence([b, c])]),
    :parallel([:sequence([a, b]), c]),
    :parallel([a, :parallel([b, c])]),
    :parallel([:parallel([a, b]), c]),
    :sequence([a, :parallel([b, c])]),
    :sequence([:parallel([a, b]), c]),
    :sequence([:parallel([a]), :parallel([b, c])]),
  ]
  for task in shapes { expect is_refused(task) == uses_of(task).has_race }
}
