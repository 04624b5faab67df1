// Each expression's instructions leave one value on the stack. The loosest operators come first.
part of compiler

fn Compiler.expression(edit self) {
  max_depth max_nesting

  @conjunction()
  while @eat("or") {
    jump = @leave_room()
    @conjunction()
    @emit(:check_truth)
    @fill(jump, :short_circuit(on: true, target: @here()))
  }
}

fn Compiler.conjunction(edit self) {
  @negation()
  while @eat("and") {
    jump = @leave_room()
    @negation()
    @emit(:check_truth)
    @fill(jump, :short_circuit(on: false, target: @here()))
  }
}

fn Compiler.negation(edit self) {
  line = @next().line
  var count = 0
  while @eat("not") { count += 1 }
  @comparison()
  for _ in 0..count { @emit(:invert, line) }
}

fn Compiler.comparison(edit self) {
  @sum()
  line = @next().line
  comparison = Comparison.all.first_where(each => @sees(each.symbol)) else return
  @at += 1
  @sum()
  @emit(:compare(comparison), line)
}

fn Compiler.sum(edit self) {
  @product()
  while @eat_operator([:add, :subtract]) is some(operator) {
    line = @last_line()
    @product()
    @emit(:calculate(operator), line)
  }
}

fn Compiler.product(edit self) {
  @signed()
  while @eat_operator([:multiply, :divide, :remainder]) is some(operator) {
    line = @last_line()
    @signed()
    @emit(:calculate(operator), line)
  }
}

fn Compiler.eat_operator(edit self, operators: [Arithmetic]) -> Arithmetic? {
  for operator in operators {
    if @eat(operator.symbol) { return operator }
  }

  none
}

// A minus before digits is part of the number, so -1 is as free as 1.
fn Compiler.signed(edit self) {
  line = @next().line
  if not @eat("-") { return @operand() }
  if @next().kind is :number { return @number(sign: "-") }
  @operand()
  @emit(:negate, line)
}

fn Compiler.operand(edit self) {
  @atom()
  while @eat("[") {
    line = @last_line()
    @expression()
    @need("]")
    @emit(:get_item, line)
  }
}

fn Compiler.atom(edit self) {
  line = @next().line
  if @next().kind is :number {
    @number(sign: "")
  } else if @next().kind is :name {
    name = @name()
    if @sees("(") { @call(name) } else { @emit(:load(@slot_of(name))) }
  } else if @eat("true") {
    @emit(:truth(true))
  } else if @eat("false") {
    @emit(:truth(false))
  } else if @eat("nil") {
    @emit(:nil)
  } else if @eat("[") {
    @emit(:literal(count: @expressions_until("]"), is_list: false), line)
  } else if @eat("list") {
    @need("(")
    @emit(:literal(count: @expressions_until(")"), is_list: true), line)
  } else if @eat("par") {
    @marked_call()
  } else if @eat("(") {
    @expression()
    @need(")")
  } else {
    fail @expected("a value")
  }
}

fn Compiler.number(edit self, sign: Str) {
  written = "{sign}{@next().text}"
  number = written.to_int() else fail @mistake("`{written}` isn't a whole number of 64 bits")
  @at += 1
  @emit(:number(number))
}

fn Compiler.slot_of(self, name: Str) -> Size {
  @slots.find_where(slot => slot == name)
    else fail Mistake { line: @last_line(), message: "there's no variable called `{name}`" }
}

// A program's own function hides a built-in of the same name.
fn Compiler.call(edit self, name: Str) {
  line = @last_line()
  @need("(")
  count = @expressions_until(")")
  if @find_function(name) is some(index) {
    check_argument_count(name, @functions[index].parameters, count, line)
    return @emit(:call(index), line)
  }

  builtin = Builtin.from_name(name)
    else fail Mistake { line, message: "there's no function called `{name}`" }
  check_argument_count(name, builtin.parameters, count, line)
  @emit(:builtin(builtin, is_marked: false), line)
}

pub fn check_argument_count(name: Str, wanted: Size, given: Size, line: Size) {
  if given == wanted { return }
  fail Mistake {
    line,
    message: "`{name}` takes {wanted.with_noun("argument")}, but is given {given}",
  }
}

// Compiles expressions with commas between them, and returns how many there were.
fn Compiler.expressions_until(edit self, closer: Str, after_each: Op? = none) -> Size {
  var count: Size = 0
  while not @eat(closer) {
    @expression()
    if after_each is some(op) { @emit(op) }
    count += 1
    if not @sees(closer) and not @eat(",") { fail @expected("`,` or `{closer}`") }
  }

  count
}
