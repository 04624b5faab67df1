// Reads a program into a tree, for the model interpreter. It shares only the lexer with the real
// compiler, and is only given programs that compile.
import ../lexer { Token }

pub data Expression { line: Size, form: Form, operands: List<Expression> = [] }

pub type Form =
  | number(Int)
  | truth(Bool)
  | nil
  | variable(Text)
  | operator(Text)  // A leading minus is a subtraction from 0.
  | item            // a[i]
  | array           // [a, b]
  | call(name: Text, is_marked: Bool)

pub data Statement { line: Size, action: Action }
pub type Block = List<Statement>

pub type Action =
  | declare(name: Text, value: Expression)
  | assign(target: Expression, operator: Text?, value: Expression)
  | evaluate(Expression)
  | fork(names: List<Text>, branches: List<Expression>)  // There may be no names.
  | choose(condition: Expression, then: Block, otherwise: Block)
  | repeat(condition: Expression, body: Block)
  | count(name: Text, bounds: List<Expression>, body: Block, is_parallel: Bool)
  | walk(name: Text, items: Expression, body: Block, is_parallel: Bool)
  | give(Expression?)
  | leave_turn(is_break: Bool)

// `names` counts the parameters and every variable that's declared.
pub data Function { parameters: List<Text>, names: Size, body: Block }

type Parser { tokens: [Token], at: Size = 0, names: Size = 0 }

pub fn parse(source: Str) -> Map<Text, Function> {
  tokens = lexer.tokenize(source).filter(token => token.kind is not :line_end)
  var parser = Parser { tokens }, functions = Map<Text, Function>()
  while parser.eat("fn") {
    name = parser.word()
    parser.names = 0
    parser.need("(")
    parameters = parser.names_until(")")
    body = parser.block()
    functions[name] = Function { parameters, names: parser.names, body }
  }

  parser.need("")
  functions
}

fn Parser.next(self) -> Token { @tokens[@at] }

fn Parser.word(edit self) -> Text {
  @at += 1
  @tokens[@at - 1].text
}

fn Parser.eat(edit self, text: Str) -> Bool { @next().text == text and @word() == text }

fn Parser.need(edit self, text: Str) {
  if not @eat(text) { panic("the model is only given programs that compile") }
}

fn Parser.names_until(edit self, closer: Str) -> List<Text> {
  var names = List<Text>()
  while not @eat(closer) {
    if not @eat(",") { names.push(@word()) }
  }

  @names += names.size
  names
}

fn Parser.block(edit self) -> Block {
  var statements = Block()
  @need("\{")
  while not @eat("}") {
    if not @eat(";") { statements.push(@statement()) }
  }

  statements
}

fn Parser.statement(edit self) -> Statement {
  line = @next().line
  Statement { line, action: @action(line) }
}

fn Parser.action(edit self, line: Size) -> Action {
  if @eat("let") {
    names = @names_until("=")
    if @tokens[@at + 1].text == "(" and @eat("par") { return :fork(names, @arguments()) }
    return :declare(names[0], @expression())
  }

  if @eat("if") {
    condition = @expression()
    then = @block()
    if not @eat("else") { return :choose(condition, then, []) }
    return :choose(condition, then, if @next().text == "if" { [@statement()] } else { @block() })
  }

  if @eat("while") { return :repeat(@expression(), @block()) }
  is_parallel = @eat("par")
  if @eat("for") {
    name = @names_until("in")[0]
    start = @expression()
    if not @eat("..") { return :walk(name, start, @block(), is_parallel) }
    return :count(name, [start, @expression()], @block(), is_parallel)
  }

  if is_parallel { return :fork([], @arguments()) }
  if @next().text is "break" | "continue" { return :leave_turn(@word() == "break") }
  if @eat("return") {
    is_bare = @next().line > line or @next().text is "}" | ";"
    return :give(if is_bare { none } else { @expression() })
  }

  target = @expression()
  if target.form is :call(_, _) { return :evaluate(target) }
  sign = @word()
  :assign(target, if sign == "=" { none } else { sign[..1] }, @expression())
}

// The operators, from the loosest to the tightest.
const levels: List<List<Text>> = [
  ["or"],
  ["and"],
  ["not"],
  ["==", "!=", "<", "<=", ">", ">="],
  ["+", "-"],
  ["*", "/", "%"],
]

fn Parser.expression(edit self, level: Size = 0) -> Expression {
  if level == levels.size { return @signed() }
  if levels[level].has("not") {
    line = @next().line
    if not @eat("not") { return @expression(level + 1) }
    return Expression { line, form: :operator("not"), operands: [@expression(level)] }
  }

  var left = @expression(level + 1)
  while levels[level].has(@next().text) {
    line = @next().line
    left = Expression { line, form: :operator(@word()), operands: [left, @expression(level + 1)] }
  }

  left
}

fn Parser.signed(edit self) -> Expression {
  line = @next().line
  if not @eat("-") { return @indexed() }
  if @next().kind is :number { return Expression { line, form: number_of("-{@word()}") } }
  zero = Expression { line, form: :number(0) }
  Expression { line, form: :operator("-"), operands: [zero, @indexed()] }
}

fn number_of(digits: Str) -> Form { :number(digits.to_int() else panic("the number compiled")) }

fn Parser.indexed(edit self) -> Expression {
  var value = @atom()
  while @next().text == "[" {
    line = @next().line
    @need("[")
    value = Expression { line, form: :item, operands: [value] + @expressions_until("]") }
  }

  value
}

fn Parser.atom(edit self) -> Expression {
  is_marked = @eat("par")
  line = @next().line
  word = @word()
  match word {
    "(" => @expressions_until(")")[0]
    "[" => Expression { line, form: :array, operands: @expressions_until("]") }
    "nil" => Expression { line, form: :nil }
    "true" | "false" => Expression { line, form: :truth(word == "true") }
    _ if word[0].is_digit() => Expression { line, form: number_of(word) }
    _ if @next().text == "(" => Expression {
      line,
      form: :call(word, is_marked),
      operands: @arguments(),
    }
    else => Expression { line, form: :variable(word) }
  }
}

fn Parser.arguments(edit self) -> List<Expression> {
  @need("(")
  @expressions_until(")")
}

fn Parser.expressions_until(edit self, closer: Str) -> List<Expression> {
  var expressions = List<Expression>()
  while not @eat(closer) {
    if not @eat(",") { expressions.push(@expression()) }
  }

  expressions
}

// Writes each operation with its line, before its operands.
fn outline(expression: Expression) -> Text {
  name = match expression.form {
    :number(number) => return "{number}"
    :variable(variable) => return variable
    :operator(symbol) | :call(symbol, _) => symbol
    else => "{expression.form}"
  }

  "({name}@{expression.line} {expression.operands.map(each => outline(each)).join(" ")})"
}

test "operators bind as LANGUAGE.md says, and keep their lines" {
  body = parse("fn f(a) \{ return not a or a and 1 - -2 -\n-a * f(a) < 3 }")["f"].body
  expect body[0].action is :give(some(value))
    and outline(value)
      == "(or@1 (not@1 a) (and@1 a (<@2 (-@1 (-@1 1 -2) (*@2 (-@2 0 a) (f@2 a))) 3)))"
}

test "a function's names are counted wherever they're declared" {
  source = `fn f(a, b) { for i in 0..2 { let c, d = par(1, 2) }; if a {} else { let c = 1 } }`
  expect parse(source)["f"].names == 6
}
