// The three uses of `par`. A branch can't assign to a variable from outside it, so arrays and
// maps are the only way for one to affect another.
part of compiler

fn Compiler.par_statement(edit self) {
  if @eat("for") { return @for_statement(is_parallel: true) }
  if not @sees("(") { fail @expected("`(` or `for`") }
  @emit(:discard(@branches()))
}

// Compiles the `(a, b)` after a `par`, which leaves each branch's value on the stack, and returns
// how many there are.
fn Compiler.branches(edit self) -> Size {
  fork = @leave_room()
  @need("(")
  count = @expressions_until(")", after_each: :end_branch)
  @fill(fork, :fork(branches: count))
  @emit(:join)
  count
}

fn Compiler.eat_par_before_branches(edit self) -> Bool {
  @sees("par") and @tokens[@at + 1].text == "(" and @eat("par")
}

fn Compiler.innermost_par_for(self) -> read Loop? { @loops.last_where(each => each.is_parallel) }

fn Compiler.check_assignable(self, slot: Size) {
  if @innermost_par_for() is some(par_for) and slot < par_for.slots {
    fail @mistake("a `par for` can't assign to `{@slots[slot]}`, which all its turns share")
  }
}

// Compiles the call in `par slice(a, 0, n)`.
fn Compiler.marked_call(edit self) {
  if @sees("(") {
    fail @mistake("`par(a, b)` goes on a line of its own, or after `let x, y =`")
  }

  @call(@name())
  edit call = @instructions[@here() - 1]
  if call.op is :builtin(builtin, _) and builtin.can_be_marked {
    call.op = :builtin(builtin, is_marked: true)
    return
  }

  names = Builtin.all.filter(each => each.can_be_marked).map(each => each.name).join(", ")
  message = "only these can follow `par` by themselves: {names}. For others, write `par(a, b)`"
  fail Mistake { line: call.line, message }
}
