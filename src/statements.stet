// Between statements, a call has just its variables on the stack.
part of compiler

fn Compiler.block(edit self) {
  max_depth max_nesting

  @skip_line_ends()
  @need("\{")
  @skip_separators()
  while not @eat("}") {
    @statement()
    if not @sees_statement_end() { fail @expected("the end of the line") }
    @skip_separators()
  }
}

fn Compiler.sees_statement_end(self) -> Bool {
  @next().kind is :line_end | :end or @sees(";") or @sees("}")
}

fn Compiler.statement(edit self) {
  if @eat("return") {
    if @sees_statement_end() { @emit(:nil) } else { @expression() }
    @emit(:leave)
  } else if @next().kind is :name {
    @call(@name())
    @emit(:discard(1))
  } else {
    fail @expected("a statement or `}`")
  }
}
