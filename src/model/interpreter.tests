// A slow, plain interpreter that's written from LANGUAGE.md and NOTES.md, for tests to compare the
// real one with. It mustn't use the real compiler, machine, cost table, meter, heap or race check.
import random
import ../values { Id, Value }
import ./syntax { Block, Expression, Form, Function, Statement }

pub data Stop { line: Size, reason: Reason }
pub type Reason = mistake | race | too_long

// The model is slow, so it gives up on a run that needs more work than this.
pub const max_work = 20_000

type Flow = onward | broke | continued | returned(Value)

data Variable { name: Text, value: Value }
data Call { variables: List<Variable>, words: Size }

// An array, a list cell with its head and its tail, or a map with its keys and values in turn, from
// the oldest key. None is ever freed.
data Object { items: List<Value>, words: Size }

// Which branch of which fork. Forks are numbered through the whole life of the model.
data Branch { fork: Int, index: Int }

type Place = length | item(Int) | value_of(key: Text) | whole

// A use of an array or a map, and the branches that it was inside, from the outermost in.
data Use { place: Place, is_change: Bool, branches: List<Branch> }

pub type Model {
  pub readonly work_by_line: List<Int>,
  pub readonly chain_by_line: List<Int>,
  pub readonly input_words: Size = 0,
  pub readonly peak_words: Size = 0,
  functions: read Map<Text, Function>,
  objects: List<Object> = [],
  calls: List<Call> = [],
  held: List<Value> = [],  // The input, and what unfinished expressions and loops are working on.
  line: Size = 0,
  forks: Int = 0,
  branches: List<Branch> = [],
  uses: Map<Id, List<Use>> = Map(),
}

pub fn Model.new(functions: Map<Text, Function>, last_line: Size) -> Model {
  zeros = List.filled(last_line + 1, 0)
  Model { functions, work_by_line: zeros, chain_by_line: zeros }
}

// Only the objects are kept from an earlier run.
pub fn Model.run(edit self, name: Str, arguments: [Value]) -> Value {
  for edit steps in @work_by_line { steps = 0 }
  for edit steps in @chain_by_line { steps = 0 }
  @held = copy arguments
  @input_words = @reachable_words(also: [])
  @peak_words = 0
  @call(name, arguments)
}

// A solution's answer is what it returns, unless it works in place.
pub fn Model.solve(edit self, arguments: [Value]) -> Value {
  returned = @run("solve", arguments)
  if mentions_value_to_return(@functions["solve"].body) { return returned }
  match arguments.count(each => each is :array(_) | :map(_)) {
    0 => returned
    1 => arguments.first_where(each => each is :array(_) | :map(_)) else panic("it was counted")
    else => {
      @objects.push(Object {
        items: arguments.filter(each => each is :array(_) | :map(_)),
        words: 0,
      })

      :array(@objects.size - 1)
    }
  }
}

fn mentions_value_to_return(block: Block) -> Bool {
  block.any(statement => match statement.action {
    :give(value) => value is not none
    :choose(_, then, otherwise) => mentions_value_to_return(then + otherwise)
    :repeat(_, body) | :count(_, _, body, _) | :walk(_, _, body, _) =>
      mentions_value_to_return(body)
    else => false
  })
}

pub fn Model.items(self, id: Id) -> [Value] { @objects[id].items }

fn Model.reachable_words(self, also: [Value]) -> Size {
  var words = @calls.sum(call => call.words), is_seen = List.filled(@objects.size, false)
  var waiting = @held + also + @calls.flat_map(call => call.variables.map(each => each.value))
  while waiting.pop() is some(value) {
    if value is :array(id) | :list(id) | :map(id) and not is_seen[id] {
      is_seen[id] = true
      words += @objects[id].words
      waiting.extend(@items(id))
    }
  }

  words
}

// This traces the whole heap, at every call and after everything that could make an object.
fn Model.measure(edit self, also: [Value] = []) {
  @peak_words = max(@peak_words, @reachable_words(also))
}

fn Model.mistake(self) -> Stop { Stop { line: @line, reason: :mistake } }

// Charges one row of the table.
fn Model.pay(edit self, k: Int = 0, is_parallel: Bool = false) {
  @work_by_line[@line] += 1 + k
  if @work_by_line.sum() > max_work { fail Stop { line: @line, reason: :too_long } }
  @chain_by_line[@line] += 1 + if is_parallel and k > 0 { k.to_radix(2).size } else { k }
}

fn Model.call(edit self, name: Str, arguments: [Value]) -> Value {
  functions = @functions
  function = functions[name]
  @calls.push(Call { variables: [], words: 1 + function.names })
  for at, parameter in function.parameters { @declare(parameter, arguments[at]) }
  @measure()
  flow = @block(function.body)
  _ = @calls.pop()
  if flow is :returned(value) { value } else { :nil }
}

fn Model.variables(self) -> edit List<Variable> { @calls[@calls.size - 1].variables }
fn Model.declare(edit self, name: Str, value: Value) { @variables().push(Variable { name, value }) }

fn Model.variable(self, name: Str) -> edit Variable {
  @variables().first_where(each => each.name == name) else panic("the program compiled")
}

// A loop's variable ends with each turn, as the block's own do.
fn Model.block(edit self, block: Block, loop_variable: Variable? = none) -> Flow {
  outer = @variables().size
  if loop_variable is some(variable) { @variables().push(variable) }
  var flow = Flow.onward
  for statement in block {
    if flow is :onward { flow = @perform(statement) }
  }

  @variables().truncate(outer)
  flow
}

fn Model.perform(edit self, statement: Statement) -> Flow {
  line = statement.line
  match statement.action {
    :declare(name, value) => @declare_all([name], [@evaluate(value)], line)
    :assign(target, operator, value) => @assign(target, operator, value)
    :evaluate(call) => _ = @evaluate(call)
    :fork(names, branches) => {
      outer = @held.size
      @fork(line, branches.size, (edit model, at) => model.hold(branches[at]))
      @declare_all(names, @held.split_off(outer), line)
    }
    :choose(condition, then, otherwise) => return if @passes(condition, line) {
      @block(then)
    } else {
      @block(otherwise)
    }
    :repeat(condition, body) => while @passes(condition, line) {
      if after_turn(@block(body)) is some(flow) { return flow }
    }
    :count(name, bounds, body, is_parallel) => return @count(name, bounds, body, is_parallel, line)
    :walk(name, items, body, is_parallel) => {
      @hold(items)
      flow = if is_parallel { @walk_in_parallel(name, body, line) } else { @walk(name, body, line) }
      _ = @held.pop()
      return flow
    }
    :give(some(value)) => return :returned(@evaluate(value))
    :give(none) => return :returned(:nil)
    :leave_turn(is_break) => return if is_break { :broke } else { :continued }
  }

  :onward
}

// Returns how the loop ends, or none if it goes on.
fn after_turn(flow: Flow) -> Flow? {
  match flow {
    :onward | :continued => none
    :broke => :onward
    :returned(_) => flow
  }
}

fn Model.pay_at(edit self, line: Size) {
  @line = line
  @pay()
}

fn Model.declare_all(edit self, names: [Text], values: [Value], line: Size) {
  for at, name in names {
    @pay_at(line)
    @declare(name, values[at])
  }
}

fn Model.passes(edit self, condition: Expression, line: Size) -> Bool {
  value = @evaluate(condition)
  @pay_at(line)
  @truth(value)
}

// An item's array and index are worked out once, and before the value.
fn Model.assign(edit self, target: Expression, operator: Text?, source: Expression) {
  outer = @held.size
  for operand in target.operands { @hold(operand) }
  @line = target.line
  before = if operator is none { Value.nil } else { @apply(target.form, copy @held[outer..]) }
  var value = @evaluate(source)
  place = @held.split_off(outer)
  @line = target.line
  if operator is some(symbol) { value = @operate(symbol, [before, value]) }
  if target.form is :variable(name) {
    @pay()
    @variable(name).value = value
  } else if place[0] is :map(map) {
    @put(map, place[1], value)
    @measure(also: place + [value])
  } else {
    @pay()
    @set(@array(place[0]), @number(place[1]), value)
  }
}

// Goes over the last value that's held. A list's cells are let go as they're passed.
fn Model.walk(edit self, name: Str, body: Block, line: Size) -> Flow {
  var index = 0
  loop {
    @pay_at(line)
    item = match @held[@held.size - 1] {
      :array(array) => if index < @length(array) { @get(array, index) } else { return :onward }
      :list(cell) => {
        @held[@held.size - 1] = @items(cell)[1]
        @items(cell)[0]
      }
      :nil => return :onward
      else => fail @mistake()
    }

    if after_turn(@block(body, Variable { name, value: item })) is some(flow) { return flow }
    index += 1
  }
}

// Gives a branch to each item of the last value that's held.
fn Model.walk_in_parallel(edit self, name: Str, body: Block, line: Size) -> Flow {
  @line = line
  last = @held.size - 1
  items = @held[last]
  if items is :array(array) {
    @fork(line, @length(array), (edit model, at) => {
      model.line = line
      _ = model.block(body, Variable { name, value: model.get(array, at) })
    })

    return :onward
  }

  // A list is walked before any turn starts, and its cells are let go as their turns come.
  heads = @cells(items)
  @pay(heads.size)
  @branch_out(heads.size, (edit model, at) => {
    :list(cell) = model.held[last] else panic("there's a cell for each head")
    model.held[last] = model.items(cell)[1]
    _ = model.block(body, Variable { name, value: heads[at] })
  })

  :onward
}

fn Model.count(
  edit self,
  name: Str,
  bounds: [Expression],
  body: Block,
  is_parallel: Bool,
  line: Size,
) -> Flow {
  values = @evaluate_all(bounds)
  @line = line
  (low, high) = (@number(values[0]), @number(values[1]))
  if is_parallel {
    @fork(line, max(high - low, 0), (edit model, at) => {
      _ = model.block(body, Variable { name, value: :number(low + at) })
    })

    return :onward
  }

  for number in low..high {
    @pay_at(line)
    turn = @block(body, Variable { name, value: :number(number) })
    if after_turn(turn) is some(flow) { return flow }
  }

  @pay_at(line)
  :onward
}

fn Model.fork(edit self, line: Size, branches: Int, branch: fn(edit Model, Int) fails Stop) {
  @line = line
  @pay(branches, is_parallel: true)
  @branch_out(branches, branch)
}

// Each branch goes on from the fork's chain, and the first of the longest is kept.
fn Model.branch_out(edit self, branches: Int, branch: fn(edit Model, Int) fails Stop) {
  at_fork = @chain_by_line
  var longest = at_fork
  @forks += 1
  fork = @forks
  for index in 0..branches {
    @chain_by_line = at_fork
    @branches.push(Branch { fork, index })
    branch(edit self, index)
    _ = @branches.pop()
    if @chain_by_line.sum() > longest.sum() { longest = @chain_by_line }
  }

  @chain_by_line = longest
}

// Compares a use with every earlier one of its array or map.
fn Model.note_use(edit self, array: Id, place: Place, is_change: Bool = false) {
  if @branches.is_empty() { return }
  use = Use { place, is_change, branches: @branches }
  edit uses = @uses.get_or_insert(array, [])
  if uses.any(earlier => clash(earlier, use)) { fail Stop { line: @line, reason: :race } }
  uses.push(use)
}

fn clash(a: Use, b: Use) -> Bool {
  overlap = a.place == b.place or a.place is :whole or b.place is :whole
  if not overlap or not (a.is_change or b.is_change) { return false }
  a.branches.any(x => b.branches.any(y => x.fork == y.fork and x.index != y.index))
}

fn Model.hold(edit self, expression: Expression) {
  value = @evaluate(expression)
  @held.push(value)
}

fn Model.evaluate_all(edit self, expressions: [Expression]) -> List<Value> {
  outer = @held.size
  for expression in expressions { @hold(expression) }
  @held.split_off(outer)
}

fn Model.evaluate(edit self, expression: Expression) -> Value {
  if expression.form is :operator(symbol) and symbol is "and" | "or" {
    goes_on = @passes(expression.operands[0], expression.line) == (symbol == "and")
    return :truth(if goes_on { @truth(@evaluate(expression.operands[1])) } else { symbol == "or" })
  }

  operands = @evaluate_all(expression.operands)
  @line = expression.line
  @apply(expression.form, operands)
}

fn Model.apply(edit self, form: Form, operands: [Value]) -> Value {
  value: Value = match form {
    :number(number) => :number(number)
    :truth(truth) => :truth(truth)
    :nil => :nil
    :variable(name) => @variable(name).value
    :operator(symbol) => @operate(symbol, operands)
    :call(name, _) if @functions.has(name) => {
      @pay(operands.size)
      return @call(name, operands)
    }
    :call(name, is_marked) => @builtin(name, operands, is_marked)
    :item if operands[0] is :map(map) => @value_of(map, operands[1]) else fail @mistake()
    :item => {
      @pay()
      @get(@array(operands[0]), @number(operands[1]))
    }
    :array => @paid_array(operands)
  }

  if form is :call(_, _) | :array { @measure(also: operands + [value]) }
  value
}

fn Model.operate(edit self, symbol: Str, operands: [Value]) -> Value {
  @pay()
  if symbol == "not" { return :truth(not @truth(operands[0])) }
  if symbol is "==" | "!=" and (operands.has(:nil) or operands.all(each => each is :truth(_))) {
    return :truth((operands[0] == operands[1]) == (symbol == "=="))
  }

  (a, b) = (i128(@number(operands[0])), i128(@number(operands[1])))
  match symbol {
    "==" => :truth(a == b)
    "!=" => :truth(a != b)
    "<" => :truth(a < b)
    "<=" => :truth(a <= b)
    ">" => :truth(a > b)
    ">=" => :truth(a >= b)
    "+" => @fitted(a + b)
    "-" => @fitted(a - b)
    "*" => @fitted(a * b)
    else => {
      if b == 0 { fail @mistake() }
      remainder = (a % b + b) % b
      @fitted(if symbol == "%" { remainder } else { (a - remainder) / b })
    }
  }
}

fn Model.fitted(self, number: i128) -> Value { :number(Int.of(number) else fail @mistake()) }

fn Model.number(self, value: Value) -> Int {
  :number(number) = value else fail @mistake()
  number
}

fn Model.truth(self, value: Value) -> Bool {
  :truth(truth) = value else fail @mistake()
  truth
}

fn Model.builtin(edit self, name: Str, operands: [Value], is_marked: Bool) -> Value {
  match (name, operands) {
    ("array" | "range" | "random", [:number(n), ..]) if n > max_work => fail Stop {
      line: @line,
      reason: :too_long,
    }
    ("min", [a, b]) => @paid(:number(min(@number(a), @number(b))))
    ("max", [a, b]) => @paid(:number(max(@number(a), @number(b))))
    ("abs", [a]) => @paid(@fitted(max(i128(@number(a)), -i128(@number(a)))))
    ("len", [:array(array)]) => @paid(:number(@length(array)))
    ("len", [:map(map)]) => @paid(:number(@length(map) / 2))
    ("len", [list]) => @paid(:number(@cells(list).size), k: @cells(list).size)
    ("array", [:number(n), item]) if n >= 0 => @paid_array(List.filled(n, item), is_marked)
    ("range", [:number(n)]) if n >= 0 =>
      @paid_array(List.filled_by(n, at => Value.number(at)), is_marked)
    ("push", [:array(array), item]) => {
      @note_use(array, :whole, is_change: true)
      size = @items(array).size
      room = @objects[array].words - 1
      if size == room { @objects[array].words = 1 + max(2 * room, 1) }
      @objects[array].items.push(item)
      @paid(:nil, k: if size == room { size } else { 0 })
    }
    ("pop", [:array(array)]) => {
      @note_use(array, :whole, is_change: true)
      @paid(@objects[array].items.pop() else fail @mistake())
    }
    ("slice", [:array(array), :number(low), :number(high)]) => {
      size = @length(array)
      if not 0 <= low <= high <= size { fail @mistake() }
      @paid_array(List.filled_by(high - low, at => @get(array, low + at)), is_marked)
    }
    ("concat", [:array(a), :array(b)]) => @paid_array(@get_all(a) + @get_all(b), is_marked)
    ("concat", [front, back]) => @paid_list(@cells(front), tail: @list(back))
    ("reverse", [:array(array)]) => @paid_array(@get_all(array).reversed(), is_marked)
    ("reverse", [list]) => @paid_list(@cells(list).reversed())
    ("list", _) => @paid_list(operands)
    ("cons", [head, tail]) => @paid(@cons(head, @list(tail)))
    ("head", [:list(cell)]) => @paid(@items(cell)[0])
    ("tail", [:list(cell)]) => @paid(@items(cell)[1])
    ("to_list", [:array(array)]) => @paid_list(@get_all(array))
    ("to_array", [list]) => @paid_array(@cells(list))
    ("random", [:number(n), :number(below), :number(seed)]) if n >= 0 and below >= 1 => {
      var generator = random.new(seed)
      @paid_array(List.filled_by(n, _ => Value.number(generator.below(below))))
    }
    ("shuffle", [:array(array), :number(seed)]) => {
      var items = @get_all(array), generator = random.new(seed)
      generator.shuffle(edit items)
      @paid_array(items)
    }
    ("map", []) => {
      @objects.push(Object { items: [], words: 1 })
      @paid(:map(@objects.size - 1))
    }
    ("has", [:map(map), key]) => :truth(@search(map, key) is not none)
    ("get", [:map(map), key, fallback]) => @value_of(map, key) else fallback
    ("remove", [:map(map), key]) => {
      if @search(map, key) is some(at) { @objects[map].items.remove_range(at, at + 2) }
      @note_use(map, :whole, is_change: true)
      :nil
    }
    ("keys", [:map(map)]) => {
      var keys = List<Value>()
      for at in 0..@length(map) by 2 { keys.push(@items(map)[at]) }
      @paid_array(keys)
    }
    else => fail @mistake()
  }
}

fn Model.paid(edit self, value: Value, k: Int = 0) -> Value {
  @pay(k)
  value
}

fn Model.paid_array(edit self, items: [Value], is_marked: Bool = false) -> Value {
  @pay(items.size, is_parallel: is_marked)
  @objects.push(Object { items: copy items, words: 1 + items.size })
  :array(@objects.size - 1)
}

fn Model.paid_list(edit self, items: [Value], tail: Value = :nil) -> Value {
  @pay(items.size)
  var list = tail
  for item in reverse items { list = @cons(item, list) }
  list
}

fn Model.cons(edit self, head: Value, tail: Value) -> Value {
  @objects.push(Object { items: [head, tail], words: 2 })
  :list(@objects.size - 1)
}

fn Model.cells(self, list: Value) -> List<Value> {
  var heads = List<Value>(), rest = @list(list)
  while rest is :list(cell) {
    heads.push(@items(cell)[0])
    rest = @items(cell)[1]
  }

  heads
}

fn Model.length(edit self, array: Id) -> Size {
  @note_use(array, :length)
  @items(array).size
}

fn Model.get(edit self, array: Id, index: Int) -> Value {
  if not 0 <= index < @length(array) { fail @mistake() }
  @note_use(array, :item(index))
  @items(array)[index]
}

fn Model.get_all(edit self, array: Id) -> List<Value> {
  List.filled_by(@length(array), at => @get(array, at))
}

fn Model.set(edit self, array: Id, index: Int, value: Value) {
  if not 0 <= index < @length(array) { fail @mistake() }
  @note_use(array, :item(index), is_change: true)
  @objects[array].items[index] = value
}

// Two keys are the same just if they're spelled the same.
fn Model.spelling(self, key: Value) -> Text {
  if key is :number(number) { return "{number}" }
  "({@cells(key).map(item => "{@number(item)}").join(" ")})"
}

// Pays for one operation on a key, and searches for it from the oldest entry on.
fn Model.search(edit self, map: Id, key: Value) -> Size? {
  wanted = @spelling(key)
  @pay(if key is :number(_) { 0 } else { @cells(key).size })
  for at in 0..@length(map) by 2 {
    if @spelling(@items(map)[at]) == wanted { return at }
  }

  none
}

fn Model.value_of(edit self, map: Id, key: Value) -> Value? {
  at = try @search(map, key)
  @note_use(map, :value_of(@spelling(key)))
  @items(map)[at + 1]
}

fn Model.put(edit self, map: Id, key: Value, value: Value) {
  if @search(map, key) is some(at) {
    @note_use(map, :value_of(@spelling(key)), is_change: true)
    @objects[map].items[at + 1] = value
    return
  }

  (keys, room) = (@items(map).size / 2, (@objects[map].words - 1) / 2)
  if keys == room {
    for _ in 0..keys { @pay() }
    @objects[map].words = 1 + 2 * max(2 * room, 1)
  }

  @note_use(map, :whole, is_change: true)
  @objects[map].items.append([key, value])
}

fn Model.array(self, value: Value) -> Id {
  :array(array) = value else fail @mistake()
  array
}

fn Model.list(self, value: Value) -> Value {
  if value is not :list(_) | :nil { fail @mistake() }
  value
}
