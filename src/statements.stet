// Between statements, a call has just its slots on the stack.
part of compiler

// A loop that's being compiled, with the jumps that wait for its end.
data Loop {
  slots: Size,  // How many slots outlive a turn.
  is_parallel: Bool,
  continues: List<Size> = [],
  breaks: List<Size> = [],
}

fn Compiler.block(edit self) {
  max_depth max_nesting

  outer_slots = @slots.size
  @skip_line_ends()
  @need("\{")
  @skip_separators()
  while not @eat("}") {
    @statement()
    if not @sees_statement_end() { fail @expected("the end of the line") }
    @skip_separators()
  }

  @end_scope(outer_slots)
}

fn Compiler.end_scope(edit self, outer_slots: Size) {
  if @slots.size > outer_slots { @emit(:discard(@slots.size - outer_slots)) }
  @slots.truncate(outer_slots)
}

fn Compiler.sees_statement_end(self) -> Bool {
  @next().kind is :line_end | :end or @sees(";") or @sees("}")
}

fn Compiler.statement(edit self) {
  if @eat("let") {
    @let_statement()
  } else if @eat("if") {
    @if_statement()
  } else if @eat("while") {
    @while_statement()
  } else if @eat("for") {
    @for_statement(is_parallel: false)
  } else if @eat("par") {
    @par_statement()
  } else if @eat("break") {
    @leave_turn(is_break: true)
  } else if @eat("continue") {
    @leave_turn(is_break: false)
  } else if @eat("return") {
    if @innermost_par_for() is not none { fail @mistake("a `par for` can't be left by `return`") }
    if @sees_statement_end() {
      @emit(:nil)
    } else {
      @expression()
      @has_return_value = true
    }

    @emit(:leave)
  } else if @next().kind is :name {
    @call_or_assignment()
  } else {
    fail @expected("a statement or `}`")
  }
}

fn Compiler.let_statement(edit self) {
  line = @last_line()
  var names: List<Text> = [@name()]
  while @eat(",") { names.push(@name()) }
  @need("=")
  var values: Size = 1
  if @eat_par_before_branches() { values = @branches() } else { @expression() }
  if values != names.size {
    message = "this has {names.size.with_noun("name")} for {values.with_noun("value")}"
    fail Mistake { line, message }
  }

  for name in names {
    @emit(:declare, line)
    @declare(name)
  }
}

// The left side is compiled as a value, and its last instruction then says what kind of place it
// is.
fn Compiler.call_or_assignment(edit self) {
  @operand()
  last = @instructions[@here() - 1]
  match last.op {
    :load(slot) => {
      @check_assignable(slot)
      operator = @assignment_sign()
      if operator is none { _ = @instructions.pop() }
      @assigned_value(operator, last.line)
      @emit(:store(slot), last.line)
    }
    :get_item => {
      operator = @assignment_sign()
      _ = @instructions.pop()
      if operator is not none {
        @emit(:repeat_place)
        @emit(:get_item, last.line)
      }

      @assigned_value(operator, last.line)
      @emit(:set_item, last.line)
    }
    else => @emit(:discard(1))
  }
}

// Reads `=`, which gives none, or a sign such as `+=`.
fn Compiler.assignment_sign(edit self) -> Arithmetic? {
  if @eat("=") { return none }
  for operator in Arithmetic.all {
    if @eat("{operator.symbol}=") { return operator }
  }

  fail @expected("`=`")
}

fn Compiler.assigned_value(edit self, operator: Arithmetic?, line: Size) {
  @expression()
  if operator is some(applied) { @emit(:calculate(applied), line) }
}

// Compiles a condition, and returns the place for the jump that's taken when it's false.
fn Compiler.condition(edit self) -> Size {
  line = @last_line()
  @expression()
  @leave_room(line)
}

fn Compiler.if_statement(edit self) {
  var exits = List<Size>()
  loop {
    skip = @condition()
    @block()
    has_else = @eat_else()
    if has_else { exits.push(@leave_room()) }
    @fill(skip, :jump_unless(@here()))
    if not has_else { break }
    if not @eat("if") {
      @block()
      break
    }
  }

  for exit in exits { @fill(exit, :jump(@here())) }
}

// An `else` may start a new line.
fn Compiler.eat_else(edit self) -> Bool {
  start = @at
  @skip_line_ends()
  if @eat("else") { return true }
  @at = start
  false
}

fn Compiler.while_statement(edit self) {
  start = @here()
  exit = @condition()
  @loop_body(start, variable: none)
  @fill(exit, :jump_unless(@here()))
}

// Compiles a `for` or a `par for`. Two slots with no name hold its state, which is:
// - over a range, the next number and the range's end
// - over items, the array or the rest of the list, and then an array's next index in a `for`, or
//   how many turns are left in a `par for`
fn Compiler.for_statement(edit self, is_parallel: Bool) {
  line = @last_line()
  outer_slots = @slots.size
  variable = @name()
  @need("in")
  @expression()
  is_range = @eat("..")
  if is_range { @expression() }
  if before_turns(is_parallel, is_range) is some(op) { @emit(op, line) }
  @slots.append(["", ""])
  start = @leave_room(line)
  @loop_body(start, variable, is_parallel)
  @fill(start, next_turn(is_parallel, is_range, exit: @here()))
  if is_parallel { @emit(:join, line) }
  @end_scope(outer_slots)
}

// A range has filled both slots already. Over items, this fills the second.
table before_turns(is_parallel: Bool, is_range: Bool) -> Op? {
  false | true  => none
  false | false => :number(0)
  true  | true  => :fork_over_range
  true  | false => :fork_over_items
}

table next_turn(is_parallel: Bool, is_range: Bool, exit: Size) -> Op {
  false | true  | _ => :next_number(exit)
  false | false | _ => :next_item(exit)
  true  | true  | _ => :next_branch(exit)
  true  | false | _ => :next_item_branch(exit)
}

fn Compiler.loop_body(edit self, start: Size, variable: Str?, is_parallel: Bool = false) {
  outer_slots = @slots.size
  @loops.push(Loop { slots: outer_slots, is_parallel })
  if variable is some(name) { @declare(name) }
  @block()
  @end_scope(outer_slots)
  finished = @loops.pop() else panic("it was pushed above")
  for jump in finished.continues { @fill(jump, :jump(@here())) }
  if is_parallel { @emit(:end_branch) }
  @emit(:jump(start))
  for jump in finished.breaks { @fill(jump, :jump(@here())) }
}

fn Compiler.leave_turn(edit self, is_break: Bool) {
  if @loops.is_empty() { fail @mistake("`break` and `continue` belong in a loop") }
  @emit(:discard(@slots.size - @loops[@loops.size - 1].slots))
  jump = @leave_room()
  edit innermost = @loops[@loops.size - 1]
  if is_break and innermost.is_parallel { fail @mistake("a `par for` can't be left by `break`") }
  if is_break { innermost.breaks.push(jump) } else { innermost.continues.push(jump) }
}
