// Generates programs, and compares their peaks with a model that traces its whole heap at each
// step.
import ./compiler
import ./machine

type Variable = Int where 0 <= it <= 2

// A large array brings on a collection.
table Length | items: Size {
  short      | 1
  medium     | 7
  large      | 900
}

type Step =
  | make(Variable, Length)
  | cons(Variable, head: Variable)
  | assign(Variable, source: Variable)
  | clear(Variable)
  | store(Variable, item: Variable)
  | fetch(Variable, source: Variable)
  | push(Variable, item: Variable)
  | pop(Variable)

data Node { links: List<Int?>, room: Int, is_array: Bool }
data Model { nodes: List<Node> = [], variables: [Int?; 3] = [none; 3], peak: Int = 0 }

fn Model.measure(edit self, also: Int? = none) {
  var reached = Set<Int>(), waiting: List<Int?> = [also] + copy @variables[..]
  while not waiting.is_empty() {
    if waiting.remove(waiting.size - 1) is some(node) and not reached.has(node) {
      reached.add(node)
      waiting.extend(@nodes[node].links)
    }
  }

  @peak = max(@peak, reached.keys().sum(node => 1 + @nodes[node].room))
}

fn Model.add(edit self, variable: Variable, take node: Node) {
  @nodes.push(node)
  @measure(also: @nodes.size - 1)
  @variables[variable] = @nodes.size - 1
}

fn Model.array_in(self, variable: Variable) -> Int? {
  node = try @variables[variable]
  if @nodes[node].is_array and not @nodes[node].links.is_empty() { node } else { none }
}

// Returns the step's statement, or none if it doesn't suit what the variables hold.
fn Model.perform(edit self, step: Step) -> Text? {
  match step {
    :make(v, length) => {
      @add(v, Node {
        links: List.filled_by(length.items, _ => none),
        room: length.items,
        is_array: true,
      })

      "v{v} = array({length.items}, nil)"
    }
    :cons(v, head) => {
      if @variables[v] is some(tail) and @nodes[tail].is_array { return none }
      @add(v, Node { links: [@variables[head], @variables[v]], room: 1, is_array: false })
      "v{v} = cons(v{head}, v{v})"
    }
    :assign(v, source) => {
      @variables[v] = @variables[source]
      "v{v} = v{source}"
    }
    :clear(v) => {
      @variables[v] = none
      "v{v} = nil"
    }
    :store(v, item) => {
      array = try @array_in(v)
      @nodes[array].links[0] = @variables[item]
      "v{v}[0] = v{item}"
    }
    :fetch(v, source) => {
      @variables[v] = @nodes[try @array_in(source)].links[0]
      "v{v} = v{source}[0]"
    }
    :push(v, item) => {
      array = try @array_in(v)
      if @nodes[array].links.size == @nodes[array].room { @nodes[array].room *= 2 }
      @nodes[array].links.push(@variables[item])
      @measure()
      "push(v{v}, v{item})"
    }
    :pop(v) => {
      array = try @array_in(v)
      _ = @nodes[array].links.pop()
      "pop(v{v})"
    }
  }
}

fn expect_same_peak(steps: [Step]) {
  var model = Model {}, body = "let v0 = nil; let v1 = nil; let v2 = nil\n"
  for step in steps {
    if model.perform(step) is some(statement) { body.add("{statement}\n") }
  }

  outcome = machine.run(compiler.compile("fn main() \{ {body} }"), 0, Heap(), [], Int.max_value())
  expect outcome.peak_words == 4 + model.peak
}

test "the peak is what a trace at every step finds" (steps: List<Step>) { expect_same_peak(steps) }

test "the peak is what a trace at every step finds, over many collections" (steps: List<Step>) {
  set_time_limit(120s)
  expect_same_peak(List.filled(8, steps).join([Step.make(0, :large)]))
}
