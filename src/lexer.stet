// Splits a candidate's source into tokens.
import scan

pub type Kind = name | keyword | number | symbol | line_end | end
pub data Token { kind: Kind, text: Str, line: Size }

// Something wrong with a candidate's program, whether it's found before the run or during it.
pub data Mistake { line: Size, message: Text }

const keywords: List<Text> = [
  "and", "break", "continue", "else", "false", "fn", "for", "if", "in", "let", "list", "nil", "not",
  "or", "par", "return", "true", "while",
]

// A symbol comes before any that it starts with.
const symbols: List<Text> = [
  "==",
  "!=",
  "<=",
  ">=",
  "+=",
  "-=",
  "*=",
  "..",
  "+",
  "-",
  "*",
  "/",
  "%",
  "<",
  ">",
  "=",
  "(",
  ")",
  "[",
  "]",
  "\{",
  "}",
  ",",
  ";",
]

// A value has to follow each of these, so a statement goes on after one at the end of a line.
const before_values: List<Text> = [
  "+", "-", "*", "/", "%", "==", "!=", "<", "<=", ">", ">=", "=", "+=", "-=", "*=", "..", "and",
  "or", "not", "if", "in", "while",
]

const blanks = ascii_set(" \t\r")
const word_bytes = ascii_set_where(c => c is 'a'..='z' | 'A'..='Z' | '0'..='9' | '_')

// The last token is always an :end. A line's end isn't a token inside ( ) and [ ], or before a
// value that has to come.
pub fn tokenize(source: Str) -> List<Token> {
  var input = scan.new(source), tokens = List<Token>(), line: Size = 1, open_brackets = 0
  _ = input.eat("\u{feff}")
  while input.peek() is some(next) {
    start = input.offset()
    if not input.eat_while(blanks).is_empty() { continue }
    if next == '#' {
      _ = input.eat_until('\n')
    } else if input.eat("\n") {
      goes_on = open_brackets != 0 or (tokens.last() is some(last) and before_values.has(last.text))
      if not goes_on { tokens.push(Token { kind: :line_end, text: "", line }) }
      if not input.is_at_end() { line += 1 }
    } else if not input.eat_while(word_bytes).is_empty() {
      text = input.text_since(start)
      tokens.push(Token { kind: kind_of_word(text), text, line })
    } else if symbols.any(symbol => input.eat(symbol)) {
      text = input.text_since(start)
      if text is "(" | "[" { open_brackets += 1 }
      if text is ")" | "]" { open_brackets -= 1 }
      tokens.push(Token { kind: :symbol, text, line })
    } else {
      fail Mistake { line, message: "`{next}` isn't part of the language" }
    }
  }

  tokens.push(Token { kind: :end, text: "", line })
  tokens
}

fn kind_of_word(word: Str) -> Kind {
  if word[0].is_digit() { :number } else if keywords.has(word) { :keyword } else { :name }
}

pub fn Token.description(self) -> Text {
  match @kind {
    :line_end => "the end of the line"
    :end => "the end of the text"
    :name | :keyword | :number | :symbol => "`{@text}`"
  }
}

test "tokens have their kinds and lines, and comments are skipped" {
  found =
    tokenize("let x1 # note\r\n0..n\n").map(token => "{token.line} {token.kind.name} {token.text}")
  expect found.join("|")
    == "1 keyword let|1 name x1|1 line_end |2 number 0|2 symbol ..|2 name n|2 line_end |2 end "
}

test "brackets carry a statement over the end of a line" {
  expect tokenize("f(1,\n[2\n])").all(token => token.kind is not :line_end)
}

expect tokenize("1\né") fails Mistake { line: 2, message: "`é` isn't part of the language" }
