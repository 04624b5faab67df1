// A slow, plain interpreter that's written from LANGUAGE.md, for tests to compare the real one
// with. It mustn't use the real compiler, machine, cost table, meter, heap or race check.
import ../values { Value }
import ./syntax { Block, Expression, Function, Statement }

pub data Stop { line: Size, reason: Reason }
pub type Reason = mistake

type Flow = onward | broke | continued | returned(Value)

data Variable { name: Text, value: Value }
data Call { variables: List<Variable> }

pub type Model {
  pub readonly work_by_line: List<Int>,
  pub readonly chain_by_line: List<Int>,
  functions: read Map<Text, Function>,
  calls: List<Call> = [],
  line: Size = 0,
}

pub fn Model.new(functions: Map<Text, Function>, last_line: Size) -> Model {
  zeros = List.filled(last_line + 1, 0)
  Model { functions, work_by_line: zeros, chain_by_line: zeros }
}

pub fn Model.run(edit self, name: Str, arguments: [Value]) -> Value { @call(name, arguments) }

fn Model.mistake(self) -> Stop { Stop { line: @line, reason: :mistake } }

// Charges one row of the table.
fn Model.pay(edit self, k: Int = 0, is_parallel: Bool = false) {
  @work_by_line[@line] += 1 + k
  @chain_by_line[@line] += 1 + if is_parallel and k > 0 { k.to_radix(2).size } else { k }
}

fn Model.call(edit self, name: Str, arguments: [Value]) -> Value {
  functions = @functions
  function = functions[name]
  @calls.push(Call { variables: [] })
  for at, parameter in function.parameters { @declare(parameter, arguments[at]) }
  flow = @block(function.body)
  _ = @calls.pop()
  if flow is :returned(value) { value } else { :nil }
}

fn Model.variables(self) -> edit List<Variable> { @calls[@calls.size - 1].variables }
fn Model.declare(edit self, name: Str, value: Value) { @variables().push(Variable { name, value }) }

fn Model.variable(self, name: Str) -> edit Variable {
  @variables().first_where(each => each.name == name) else panic("the program compiled")
}

// A loop's variable ends with each turn, as the block's own do.
fn Model.block(edit self, block: Block, loop_variable: Variable? = none) -> Flow {
  outer = @variables().size
  if loop_variable is some(variable) { @variables().push(variable) }
  var flow = Flow.onward
  for statement in block {
    if flow is :onward { flow = @perform(statement) }
  }

  @variables().truncate(outer)
  flow
}

fn Model.perform(edit self, statement: Statement) -> Flow {
  line = statement.line
  match statement.action {
    :declare(name, value) => @declare_all([name], [@evaluate(value)], line)
    :assign(target, operator, value) => @assign(target, operator, value)
    :evaluate(call) => _ = @evaluate(call)
    :fork(names, branches) => {
      var results = List<Value>()
      @fork(line, branches.size, (edit model, at) => results.push(model.evaluate(branches[at])))
      @declare_all(names, results, line)
    }
    :choose(condition, then, otherwise) => return if @passes(condition, line) {
      @block(then)
    } else {
      @block(otherwise)
    }
    :repeat(condition, body) => while @passes(condition, line) {
      if after_turn(@block(body)) is some(flow) { return flow }
    }
    :count(name, bounds, body, is_parallel) => return @count(name, bounds, body, is_parallel, line)
    :walk(_, _, _) => panic("the model has no arrays or lists yet")
    :give(value) => return :returned(@evaluate(value))
    :leave_turn(is_break) => return if is_break { :broke } else { :continued }
  }

  :onward
}

// Returns how the loop ends, or none if it goes on.
fn after_turn(flow: Flow) -> Flow? {
  match flow {
    :onward | :continued => none
    :broke => :onward
    :returned(_) => flow
  }
}

fn Model.pay_at(edit self, line: Size) {
  @line = line
  @pay()
}

fn Model.declare_all(edit self, names: [Text], values: [Value], line: Size) {
  for at, name in names {
    @pay_at(line)
    @declare(name, values[at])
  }
}

fn Model.passes(edit self, condition: Expression, line: Size) -> Bool {
  value = @evaluate(condition)
  @pay_at(line)
  @truth(value)
}

fn Model.assign(edit self, target: Expression, operator: Text?, source: Expression) {
  before = if operator is none { Value.nil } else { @evaluate(target) }
  var value = @evaluate(source)
  @line = target.line
  if operator is some(symbol) { value = @operate(symbol, [before, value]) }
  :variable(name) = target.form else panic("the model has no arrays yet")
  @pay()
  @variable(name).value = value
}

fn Model.count(
  edit self,
  name: Str,
  bounds: [Expression],
  body: Block,
  is_parallel: Bool,
  line: Size,
) -> Flow {
  values = @evaluate_all(bounds)
  @line = line
  (low, high) = (@number(values[0]), @number(values[1]))
  if is_parallel {
    @fork(line, max(high - low, 0), (edit model, at) => {
      _ = model.block(body, Variable { name, value: :number(low + at) })
    })

    return :onward
  }

  for number in low..high {
    @pay_at(line)
    turn = @block(body, Variable { name, value: :number(number) })
    if after_turn(turn) is some(flow) { return flow }
  }

  @pay_at(line)
  :onward
}

// Each branch goes on from the fork's chain, and the first of the longest is kept.
fn Model.fork(edit self, line: Size, branches: Int, branch: fn(edit Model, Int) fails Stop) {
  @line = line
  @pay(branches, is_parallel: true)
  at_fork = @chain_by_line
  var longest = at_fork
  for at in 0..branches {
    @chain_by_line = at_fork
    branch(edit self, at)
    if @chain_by_line.sum() > longest.sum() { longest = @chain_by_line }
  }

  @chain_by_line = longest
}

fn Model.evaluate_all(edit self, expressions: [Expression]) -> List<Value> {
  expressions.map(each => @evaluate(each))
}

fn Model.evaluate(edit self, expression: Expression) -> Value {
  if expression.form is :operator(symbol) and symbol is "and" | "or" {
    goes_on = @passes(expression.operands[0], expression.line) == (symbol == "and")
    return :truth(if goes_on { @truth(@evaluate(expression.operands[1])) } else { symbol == "or" })
  }

  operands = @evaluate_all(expression.operands)
  @line = expression.line
  match expression.form {
    :number(number) => :number(number)
    :truth(truth) => :truth(truth)
    :nil => :nil
    :variable(name) => @variable(name).value
    :operator(symbol) => @operate(symbol, operands)
    :call(name, _) => {
      @pay(operands.size)
      @call(name, operands)
    }
    :item | :array => panic("the model has no arrays yet")
  }
}

fn Model.operate(edit self, symbol: Str, operands: [Value]) -> Value {
  @pay()
  if symbol == "not" { return :truth(not @truth(operands[0])) }
  if symbol is "==" | "!=" and (operands.has(:nil) or operands.all(each => each is :truth(_))) {
    return :truth((operands[0] == operands[1]) == (symbol == "=="))
  }

  (a, b) = (i128(@number(operands[0])), i128(@number(operands[1])))
  match symbol {
    "==" => :truth(a == b)
    "!=" => :truth(a != b)
    "<" => :truth(a < b)
    "<=" => :truth(a <= b)
    ">" => :truth(a > b)
    ">=" => :truth(a >= b)
    "+" => @fitted(a + b)
    "-" => @fitted(a - b)
    "*" => @fitted(a * b)
    else => {
      if b == 0 { fail @mistake() }
      remainder = (a % b + b) % b
      @fitted(if symbol == "%" { remainder } else { (a - remainder) / b })
    }
  }
}

fn Model.fitted(self, number: i128) -> Value { :number(Int.of(number) else fail @mistake()) }

fn Model.number(self, value: Value) -> Int {
  :number(number) = value else fail @mistake()
  number
}

fn Model.truth(self, value: Value) -> Bool {
  :truth(truth) = value else fail @mistake()
  truth
}
