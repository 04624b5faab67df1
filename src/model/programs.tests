// Writes random programs that use the whole language. Each expression is written for a kind of
// value, so that they all compile and most run to the end.
import random { Rng }

// An array of anything can come to hold itself, which is how cycles arise.
type Kind = number | truth | anything | array(Kind) | list(Kind) | map(Kind)

data Variable { name: Text, kind: Kind, is_assignable: Bool = true }
data Signature { name: Text, parameters: List<Kind>, gives: Kind }

// What the statements of a block may do.
data Rights { may_return: Kind?, may_break: Bool = false, may_continue: Bool = false }

type Writer {
  generator: Rng,
  helpers: List<Signature> = [],
  variables: List<Variable> = [],
  names: Int = 0,
  has_bare_returns: Bool = false,
  has_par_over_items: Bool = false,
}

// There's no literal for a map. Most reads ask for the key 0, so that they find something.
const map_maker = "fn map_of(a, key, b) \{ let m = map(); m[key] = b; m[0] = a; return m }\n"

// The program has `input(n)`, `solve` and some helpers, which may call themselves and each other.
// With `has_bare_returns`, few of `solve`'s returns have a value, so that it often works in place.
// With `has_par_over_items`, most of its `par for` loops go over an array or a list.
pub fn program(
  seed: Int,
  has_bare_returns: Bool = false,
  has_par_over_items: Bool = false,
) -> Text {
  var writer = Writer { generator: random.new(seed), has_par_over_items }, source = ""
  for at in 0..writer.below(4) {
    parameters = List.filled_by(writer.below(3), _ => writer.kind())
    writer.helpers.push(Signature { name: "f{at}", parameters, gives: writer.kind() })
  }

  for helper in copy writer.helpers { source.add(writer.function(helper, is_helper: true)) }
  parameters = List.filled_by(writer.below(3), _ => writer.kind())
  writer.has_bare_returns = has_bare_returns
  source.add(writer.function(Signature { name: "solve", parameters, gives: :anything }))

  writer.variables = [Variable { name: "n", kind: :number }]
  body = writer.statements(writer.below(3), 1, Rights { may_return: none })
  source + map_maker + "fn input(n) \{\n{body}return [{writer.expressions(parameters, 2)}]\n}\n"
}

// A program that does nothing but work on two maps, so that they grow, shrink, reuse their places
// and hold each other, with branches inside branches. The numbers in their keys go up from `first`
// by `step`.
pub fn map_program(seed: Int, first: Int = 0, step: Int = 1) -> Text {
  var writer = Writer { generator: random.new(seed) }
  numbers = List.filled_by(5, at => "{first + at * step}")
  keys = numbers + ["nil", "list({numbers[0]})", "list({numbers[0]}, {numbers[1]})"]
  (setup, body) = (writer.map_steps(keys, 12, 0), writer.map_steps(keys, 1 + writer.below(30), 2))
  """
    fn input(n) \{ let a = map(); let b = map()\n{setup}return [a, b] }
    fn solve(x, y) \{ let a = x; let b = y\n{body}return [a, b] }
    """
}

// Steps at a depth of 2 aren't in any branch, so they can assign to the variables.
fn Writer.map_steps(edit self, keys: [Text], count: Int, depth: Int) -> Text {
  List.filled_by(count, _ => "{@map_step(keys, depth)}\n").join("")
}

fn Writer.map_step(edit self, keys: [Text], depth: Int) -> Text {
  (map, key) = (@pick(["a", "b"]), keys[@below(keys.size)])
  value = @pick(["1", "a", "b", "map()", "range(9)", "range(60)", "keys(a)"])
  match @below(16) {
    0..=3 => "{map}[{key}] = {value}"
    4 | 5 => "remove({map}, {key})"
    6 | 7 => "if has({map}, {key}) \{ {map}[{key}] = {value} }"
    8 => "len({map})"
    9 => "keys({map})"

    // A large array moves the peak to this moment, and a very large one brings on a collection.
    10 => "range({@pick(["90", "90", "1500"])})"
    11 if depth == 2 => "{map} = {@pick(["a", "b", "map()"])}"
    12 | 13 if depth > 0 => {
      @names += 1
      turn = "i{@names}"
      (left, right) = (@map_steps(keys, 1 + @below(2), depth - 1), @map_steps(keys, 1, depth - 1))
      "par for {turn} in 0..2 \{ if {turn} == 0 \{\n{left}} else \{\n{right}} }"
    }
    else => "get({map}, {key}, {value})"
  }
}

fn Writer.below(edit self, count: Int) -> Int { @generator.below(count) }
fn Writer.one_in(edit self, count: Int) -> Bool { @below(count) == 0 }
fn Writer.pick(edit self, choices: [Str]) -> Text { choices[@below(choices.size)] }

fn Writer.item_kind(edit self) -> Kind {
  match @below(5) {
    0 | 1 => :number
    2 | 3 => :anything
    else => :array(:number)
  }
}

fn Writer.kind(edit self) -> Kind {
  match @below(10) {
    0 => :number
    1 => if @one_in(2) { :truth } else { :anything }
    2 | 3 => :list(@item_kind())
    4 | 5 => :map(@item_kind())
    else => :array(@item_kind())
  }
}

fn Writer.declare(edit self, kind: Kind, is_assignable: Bool = true) -> Text {
  @names += 1
  @variables.push(Variable { name: "v{@names}", kind, is_assignable })
  "v{@names}"
}

fn Writer.variable_where(edit self, suits: fn(Variable) -> Bool) -> Variable? {
  @generator.choice(@variables.filter(suits))
}

// A helper's first parameter is `fuel`, which falls with each call so that recursion ends.
fn Writer.function(edit self, signature: Signature, is_helper: Bool = false) -> Text {
  @variables.clear()
  var parameters = signature.parameters.map(kind => @declare(kind)), body = ""
  if is_helper {
    parameters.insert(0, "fuel")
    @variables.push(Variable { name: "fuel", kind: :number, is_assignable: false })
    body.add("if fuel == 0 \{ return {@expression(signature.gives, 0)} }\n")
  }

  count = if is_helper { @below(4) } else { 2 + @below(7) }
  body.add(@statements(count, 2, Rights { may_return: signature.gives }))
  body.add(@return_statement(signature.gives, 2))
  "fn {signature.name}({parameters.join(", ")}) \{\n{body}\n}\n"
}

fn Writer.return_statement(edit self, kind: Kind, depth: Int) -> Text {
  if @has_bare_returns and not @one_in(4) { "return" } else { "return {@expression(kind, depth)}" }
}

fn Writer.statements(edit self, count: Int, depth: Int, rights: Rights) -> Text {
  List.filled_by(count, _ => "{@statement(depth, rights)}\n").join("")
}

fn Writer.block(edit self, depth: Int, rights: Rights, first: Str = "") -> Text {
  outer = @variables.size
  body = @statements(1 + @below(3), depth - 1, rights)
  @variables.truncate(outer)
  "\{{first}\n{body}}"
}

fn Writer.statement(edit self, depth: Int, rights: Rights) -> Text {
  choice = @below(if depth > 0 { 20 } else { 13 })
  match choice {
    0..=2 if @variable_where(each => each.is_assignable) is some(variable) => {
      sign = if variable.kind is :number { @pick(["=", "+=", "-=", "*="]) } else { "=" }
      "{variable.name} {sign} {@expression(variable.kind, 2)}"
    }
    3..=5
        if @variable_where(each => each.kind is :array(_)) is some(array)
          and array.kind is :array(item) => {
      if choice == 3 { return "push({array.name}, {@expression(item, 1)})" }
      sign = if item is :number { @pick(["=", "+="]) } else { "=" }
      "{array.name}[{@index()}] {sign} {@expression(item, 2)}"
    }
    6 if @generator.choice(@helpers) is some(helper) => @call(helper, 2)

    // A large array moves the peak to this moment, and a very large one brings on a collection.
    7 => "array({@pick(["40", "90", "90", "1200"])}, 0)"
    8 => {
      kinds = List.filled_by(1 + @below(3), _ => @kind())
      branches = "par({@expressions(kinds, 2)})"
      if @one_in(2) { return branches }
      "let {kinds.map(kind => @declare(kind)).join(", ")} = {branches}"
    }
    9 if rights.may_continue => {
      exit = if rights.may_break and @one_in(2) { "break" } else { "continue" }
      "if {@expression(:truth, 1)} \{ {exit} }"
    }
    10 if depth < 2 and rights.may_return is some(kind) =>
      "if {@expression(:truth, 1)} \{ {@return_statement(kind, 1)} }"
    11 | 12
        if @variable_where(each => each.kind is :map(_)) is some(map)
          and map.kind is :map(item) => {
      if @one_in(3) { return "remove({map.name}, {@key()})" }
      if item is :number and @one_in(3) { return "{map.name}[0] += {@expression(item, 2)}" }
      "{map.name}[{@key()}] = {@expression(item, 2)}"
    }
    13 | 14 => {
      var text = "if {@expression(:truth, 2)} {@block(depth, rights)}"
      if @one_in(3) {
        text.add(" else if {@expression(:truth, 1)} {@block(depth, rights)}")
      }

      if @one_in(2) { text.add(" else {@block(depth, rights)}") }
      text
    }
    15..=17 => @serial_loop(depth, Rights { ..rights, may_break: true, may_continue: true })
    18 | 19 if @has_par_over_items and not @one_in(4) => @parallel_loop_over_items(depth)
    18 | 19 => @parallel_loop(depth)
    else => {
      kind = @kind()
      value = @expression(kind, 3)
      "let {@declare(kind)} = {value}"
    }
  }
}

fn Writer.serial_loop(edit self, depth: Int, rights: Rights) -> Text {
  (outer, item) = (@variables.size, @item_kind())
  text = match @below(4) {
    0 => {
      turns = @declare(:number, is_assignable: false)
      body = @block(depth, rights, first: "{turns} += 1")
      "let {turns} = 0\nwhile {turns} < {@below(4)} {body}"
    }
    1 => {
      bounds = "{@pick(["0", "1", "-1"])}..{@count()}"
      "for {@declare(:number)} in {bounds} {@block(depth, rights)}"
    }
    else => {
      items = @expression(if @one_in(2) { :array(item) } else { :list(item) }, 1)
      "for {@declare(item)} in {items} {@block(depth, rights)}"
    }
  }

  @variables.truncate(outer)
  text
}

// Some turns write to items of their own, which has to be allowed.
fn Writer.parallel_loop(edit self, depth: Int) -> Text {
  outer = @variables
  for edit variable in @variables { variable.is_assignable = false }
  shared = @variable_where(each => each.kind is :array(_))
  var end = @count(), first = ""
  index = @declare(:number)
  if @one_in(2) and shared is some(array) and array.kind is :array(item) {
    (end, first) = ("len({array.name})", "{array.name}[{index}] = {@expression(item, 1)}")
  }

  body = @block(depth, Rights { may_return: none, may_continue: true }, first)
  @variables = outer
  "par for {index} in 0..{end} {body}"
}

// The items may be a variable's, so that a turn can change the array that it came from.
fn Writer.parallel_loop_over_items(edit self, depth: Int) -> Text {
  outer = @variables
  item = @item_kind()
  items = @expression(if @one_in(2) { :array(item) } else { :list(item) }, 1)
  for edit variable in @variables { variable.is_assignable = false }
  name = @declare(item)
  body = @block(depth, Rights { may_return: none, may_continue: true })
  @variables = outer
  "par for {name} in {items} {body}"
}

fn Writer.call(edit self, helper: Signature, depth: Int) -> Text {
  fuel = if @variables.any(each => each.name == "fuel") { "fuel - 1" } else { @pick(["1", "2"]) }
  "{helper.name}({fuel}, {@expressions(helper.parameters, depth - 1)})"
}

fn Writer.count(edit self) -> Text {
  if @one_in(4) { "({@expression(:number, 1)}) % 4 + 1" } else { @pick(["1", "2", "3", "5"]) }
}

fn Writer.index(edit self) -> Text {
  if @one_in(6) { "({@expression(:number, 1)}) % 2" } else { "0" }
}

// There are few keys, so that they meet often.
fn Writer.key(edit self) -> Text {
  match @below(6) {
    0 => @expression(:list(:number), 0)
    1 => @pick(["nil", "list(0)", "list(0, 1)"])
    else => "({@expression(:number, 1)}) % 4"
  }
}

// A line may end after an operator or a comma, and then the costs are shared between lines.
fn Writer.gap(edit self) -> Text {
  if @one_in(6) { "\n" } else { " " }
}

fn Writer.expressions(edit self, kinds: [Kind], depth: Int) -> Text {
  kinds.map(kind => @expression(kind, depth)).join(",{@gap()}")
}

fn Writer.expression(edit self, kind: Kind, depth: Int) -> Text {
  variable = @variable_where(each => each.kind == kind or kind is :anything)
  if variable is some(found) and @below(4) > min(depth, 2) { return found.name }
  if depth > 0 {
    match @below(16) {
      0 | 1 => return "{@expression(:array(kind), depth - 1)}[{@index()}]"
      2 => return "head({@expression(:list(kind), depth - 1)})"
      3 => return "pop({@expression(:array(kind), depth - 1)})"
      4..=9 if @generator.choice(@helpers.filter(each => each.gives == kind)) is some(helper) =>
        return @call(helper, depth)
      10 => return "{@expression(:map(kind), depth - 1)}[0]"
      11 => return "get({@expression(:map(kind), depth - 1)}, {@key()}, {@expression(kind, 0)})"
      else => {}
    }
  }

  match kind {
    :number => if depth > 0 { @number(depth - 1) } else { "{@below(7) - 2}" }
    :truth => if depth > 0 { @truth(depth - 1) } else { @pick(["true", "false"]) }
    :anything => if @one_in(6) { "nil" } else { @expression(@kind(), depth) }
    :array(item) => if depth > 0 { @array(item, depth - 1) } else { "[{@items(item, 0)}]" }
    :list(item) => if depth > 0 { @list(item, depth - 1) } else { "list({@items(item, 0)})" }
    :map(_) if @one_in(20) => "map()"
    :map(item) => {
      key = if depth > 0 { @key() } else { "1" }
      "map_of({@expression(item, 0)}, {key}, {@expression(item, max(depth - 1, 0))})"
    }
  }
}

fn Writer.items(edit self, kind: Kind, depth: Int) -> Text {
  @expressions(List.filled(if @one_in(40) { 0 } else { 2 + @below(2) }, kind), depth)
}

fn Writer.infix(edit self, kind: Kind, operators: [Str], depth: Int) -> Text {
  "{@expression(kind, depth)} {@pick(operators)}{@gap()}{@expression(kind, depth)}"
}

fn Writer.number(edit self, depth: Int) -> Text {
  match @below(10) {
    0 | 1 => @infix(:number, ["+", "-", "*"], depth)
    2 => "{@expression(:number, depth)} {@pick(["/", "%"])} {@pick(["2", "3", "-3"])}"
    3 => "{@pick(["-", "abs", ""])}({@expression(:number, depth)})"
    4 => "{@pick(["min", "max"])}({@expressions([:number, :number], depth)})"
    5 | 6 => "len({@expression(:array(@item_kind()), depth)})"
    7 => "len({@expression(:map(@item_kind()), depth)})"
    else => "len({@expression(:list(@item_kind()), depth)})"
  }
}

fn Writer.truth(edit self, depth: Int) -> Text {
  match @below(7) {
    0 => @infix(:truth, ["and", "or"], depth)
    1 => "not {@expression(:truth, depth)}"
    2 => "({@expression(:anything, depth)}) {@pick(["==", "!="])} nil"
    3 => "has({@expression(:map(@item_kind()), depth)}, {@key()})"
    else => @infix(:number, ["==", "!=", "<", "<=", ">", ">="], depth)
  }
}

fn Writer.array(edit self, item: Kind, depth: Int) -> Text {
  mark = @pick(["", "par "])
  match @below(10) {
    0 if item is :number => "{mark}range({@count()})"
    1 if item is :number => "random({@count()}, 5, {@expression(:number, depth)})"
    2 => "{mark}array({@count()}, {@expression(item, depth)})"
    3 => "{mark}slice({@expression(:array(item), depth)}, {@pick(["0, 1", "0, 2", "1, 2"])})"
    4 => "{mark}concat({@expressions([:array(item), :array(item)], depth)})"
    5 => "{mark}reverse({@expression(:array(item), depth)})"
    6 => "shuffle({@expressions([:array(item), :number], depth)})"
    7 => "to_array({@expression(:list(item), depth)})"
    8 if item is :anything => "keys({@expression(:map(@item_kind()), depth)})"
    else => "[{@items(item, depth)}]"
  }
}

// A mark is allowed here too, but mustn't shorten the chain.
fn Writer.list(edit self, item: Kind, depth: Int) -> Text {
  mark = @pick(["", "par "])
  match @below(6) {
    0 => "cons({@expressions([item, :list(item)], depth)})"
    1 => "tail({@expression(:list(item), depth)})"
    2 => "{mark}concat({@expressions([:list(item), :list(item)], depth)})"
    3 => "{mark}reverse({@expression(:list(item), depth)})"
    4 => "to_list({@expression(:array(item), depth)})"
    else => "list({@items(item, depth)})"
  }
}
