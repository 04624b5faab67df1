// Turns source into instructions, in one pass. This file has the functions and the token handling.
part expressions, parallel, statements

import ./code { Builtin, Function, Instruction, Op, Program }
import ./lexer { Mistake, Token }
import ./operators { Arithmetic, Comparison }

// The compiler recurses, so nesting has to stop somewhere short of the stack's end.
const max_nesting = 500

type Compiler {
  tokens: [Token],
  at: Size = 0,
  instructions: List<Instruction> = [],
  functions: List<Function> = [],
  slots: List<Text> = [],          // The names in scope, in the order that they have on the stack.
  variables: Size = 0,             // How many names the current function has declared.
  has_return_value: Bool = false,  // Whether it has had a `return` with a value.
  loops: List<Loop> = [],
}

pub fn compile(source: Str) -> Program {
  tokens = lexer.tokenize(source)
  var compiler = Compiler { tokens }
  compiler.list_functions()
  compiler.skip_separators()
  while compiler.next().kind is not :end {
    compiler.function() catch TooDeep(_) { fail compiler.too_deep() }
    compiler.skip_separators()
  }

  compiler.finish()
}

// Compiles expressions with commas between them, to a function of `n` that returns them in an
// array.
pub fn compile_arguments(source: Str) -> Program {
  tokens = lexer.tokenize(source).filter(token => token.kind is not :line_end)
  input = Function { name: "input", line: 1, parameters: 1, variables: 1 }
  var compiler = Compiler { tokens, functions: [input], slots: ["n"] }
  var count: Size = 0
  while compiler.next().kind is not :end {
    if count > 0 { compiler.need(",") }
    compiler.expression() catch TooDeep(_) { fail compiler.too_deep() }
    count += 1
  }

  compiler.emit(:literal(count, is_list: false), line: 1)
  compiler.emit(:leave, line: 1)
  compiler.finish()
}

fn Compiler.too_deep(self) -> Mistake { @mistake("this is nested too deeply") }

fn Compiler.finish(self) -> Program {
  Program { instructions: @instructions, functions: @functions, last_line: @next().line }
}

// Reads every function's heading first, so that a call may come before its function.
fn Compiler.list_functions(edit self) {
  while @next().kind is not :end {
    if not @eat("fn") {
      @at += 1
      continue
    }

    line = @next().line
    (name, parameters) = @heading()
    if @find_function(name) is not none {
      fail Mistake { line, message: "there's already a function called `{name}`" }
    }

    @functions.push(Function { name, line, parameters: parameters.size })
  }

  @at = 0
}

fn Compiler.find_function(self, name: Str) -> Size? {
  @functions.find_where(function => function.name == name)
}

fn Compiler.heading(edit self) -> (Text, List<Text>) {
  name = @name()
  @need("(")
  var parameters = List<Text>()
  while not @eat(")") {
    parameters.push(@name())
    if not @sees(")") { @need(",") }
  }

  (name, parameters)
}

fn Compiler.function(edit self) {
  @need("fn")
  (name, parameters) = @heading()
  index = @find_function(name) else panic("every heading was listed")
  @functions[index].start = @instructions.size
  @slots.clear()
  @variables = 0
  @has_return_value = false
  for parameter in parameters { @declare(parameter) }
  @block()
  @emit(:nil)
  @emit(:leave)
  @functions[index].variables = @variables
  @functions[index].has_return_value = @has_return_value
}

// Gives a name to the next slot of the stack.
fn Compiler.declare(edit self, name: Str) {
  if @slots.has(name) {
    fail Mistake { line: @last_line(), message: "there's already a variable called `{name}`" }
  }

  @slots.push(name)
  @variables += 1
}

fn Compiler.next(self) -> Token { @tokens[@at] }
fn Compiler.last_line(self) -> Size { @tokens[@at - 1].line }
fn Compiler.sees(self, text: Str) -> Bool { @next().text == text }

fn Compiler.eat(edit self, text: Str) -> Bool {
  if not @sees(text) { return false }
  @at += 1
  true
}

fn Compiler.need(edit self, text: Str) {
  if not @eat(text) { fail @expected("`{text}`") }
}

fn Compiler.name(edit self) -> Text {
  if @next().kind is not :name { fail @expected("a name") }
  @at += 1
  @tokens[@at - 1].text
}

fn Compiler.skip_line_ends(edit self) {
  while @next().kind is :line_end { @at += 1 }
}

fn Compiler.skip_separators(edit self) {
  while @next().kind is :line_end or @sees(";") { @at += 1 }
}

fn Compiler.mistake(self, message: Str) -> Mistake { Mistake { line: @next().line, message } }

fn Compiler.expected(self, what: Str) -> Mistake {
  @mistake("expected {what}, but found {@next().description()}")
}

// An instruction's cost goes to its line, which is that of the last token unless one is given.
fn Compiler.emit(edit self, op: Op, line: Size? = none) {
  @instructions.push(Instruction { op, line: line else @last_line() })
}

// Leaves room for a jump whose target isn't known yet, and returns its place for `fill`.
fn Compiler.leave_room(edit self, line: Size? = none) -> Size {
  @emit(:nil, line)
  @instructions.size - 1
}

fn Compiler.fill(edit self, place: Size, op: Op) { @instructions[place].op = op }
fn Compiler.here(self) -> Size { @instructions.size }
