// The three uses of `par`. A branch can't assign to a variable from outside it, so arrays and
// maps are the only way for one to affect another.
part of compiler

fn Compiler.par_statement(edit self) {
  if @eat("for") { return @par_for() }
  if not @sees("(") { fail @expected("`(` or `for`") }
  @emit(:discard(@branches()))
}

// Compiles the `(a, b)` after a `par`, which leaves each branch's value on the stack, and returns
// how many there are.
fn Compiler.branches(edit self) -> Size {
  fork = @leave_room()
  @need("(")
  var count: Size = 0
  while not @eat(")") {
    @expression()
    @emit(:end_branch)
    count += 1
    if not @sees(")") and not @eat(",") { fail @expected("`,` or `)`") }
  }

  @fill(fork, :fork(branches: count))
  @emit(:join)
  count
}

fn Compiler.eat_par_before_branches(edit self) -> Bool {
  @sees("par") and @tokens[@at + 1].text == "(" and @eat("par")
}

// As in `for`, two slots with no name hold what the loop goes over, and how far it has got.
fn Compiler.par_for(edit self) {
  line = @last_line()
  outer_slots = @slots.size
  variable = @name()
  @need("in")
  @expression()
  is_range = @eat("..")
  if is_range { @expression() }
  @emit(if is_range { :fork_over_range } else { :fork_over_items }, line)
  @slots.append(["", ""])
  start = @leave_room(line)
  @loop_body(start, variable, is_parallel: true)
  exit = @here()
  @fill(start, if is_range { :next_branch(exit) } else { :next_item_branch(exit) })
  @emit(:join, line)
  @end_scope(outer_slots)
}

fn Compiler.innermost_par_for(self) -> read Loop? { @loops.last_where(each => each.is_parallel) }

fn Compiler.check_assignable(self, slot: Size) {
  if @innermost_par_for() is some(par_for) and slot < par_for.slots {
    fail @mistake("a `par for` can't assign to `{@slots[slot]}`, which all its turns share")
  }
}

// Compiles the call in `par slice(a, 0, n)`.
fn Compiler.marked_call(edit self) {
  if @sees("(") {
    fail @mistake("`par(a, b)` goes on a line of its own, or after `let x, y =`")
  }

  @call(@name())
  edit call = @instructions[@here() - 1]
  if call.op is :builtin(builtin, _) and builtin.can_be_marked {
    call.op = :builtin(builtin, is_marked: true)
    return
  }

  names = Builtin.all.filter(each => each.can_be_marked).map(each => each.name).join(", ")
  message = "only these can follow `par` by themselves: {names}. For others, write `par(a, b)`"
  fail Mistake { line: call.line, message }
}
