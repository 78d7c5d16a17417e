// Splits a script into tokens.
import scan
import ./source { Rejection, Span }

pub type Word =
  | number(Int)
  | text(Text)
  | name(Text)
  | symbol(Text)  // A keyword or a piece of punctuation.
  | end

pub data Token { word: Word, span: Span }

const keywords: List<Text> = [
  "and", "as", "else", "false", "fn", "if", "in", "let", "not", "or", "print", "show", "then",
  "true",
]

// A symbol comes before any shorter one that it starts with.
const punctuation: List<Text> =
  `-> => == != <= >= ++ + - * / % < > = ( ) , : [ ] { } .. .`.words().map(symbol => "{symbol}")

const name_bytes = ascii_set_where(c => c is 'a'..='z' | 'A'..='Z' | '0'..='9' | '_')
const text_stops = ascii_set("\"\\\r\n")

table Escape | written: Str | meaning: Str {
  quote      | "\\\""       | "\""
  newline    | "\\n"        | "\n"
  tab        | "\\t"        | "\t"
  backslash  | "\\\\"       | "\\"
}

// The last token is always `:end`, which stands just after the one before it.
pub fn tokenize(script: Str) -> List<Token> {
  var input = scan.new(script, scan.Comments { line: "//" }), tokens = List<Token>()
  while input.skip_to_token() is not none {
    start = input.offset()
    word = read_word(edit input)
    tokens.push(Token { word, span: Span { start, end: input.offset() } })
  }

  end = tokens.last()?.span.end else 0
  tokens.push(Token { word: :end, span: Span { start: end, end } })
  tokens
}

// A text as a script would write it.
pub fn quoted(text: Str) -> Text {
  claim result.bytes == in_quotes(text.bytes)

  escaped = text.replace(`\`, `\\`).replace(`"`, `\"`).replace("\n", `\n`).replace("\t", `\t`)
  "\"{escaped}\""
}

pub spec fn in_quotes(text: [u8]) -> [u8] {
  `"`.bytes
    + text.replace(`\`, `\\`).replace(`"`, `\"`).replace("\n", `\n`).replace("\t", `\t`)
    + `"`.bytes
}

// A text for someone to read. What a terminal would act on gets an escape that no script can write.
pub fn displayed(text: Str) -> Text {
  var shown = ""
  for character in quoted(text).chars {
    if character.is_unsafe_to_print() {
      shown.add("\\u\{{Int(character).hex(1)}}")
    } else {
      shown.push_char(character)
    }
  }

  shown
}

fn read_word(edit input: scan.Scanner) -> Word {
  start = input.offset()
  if input.eat("\"") { return :text(read_text(edit input, start)) }

  word = input.eat_while(name_bytes)
  if word.is_empty() {
    for symbol in punctuation {
      if input.eat(symbol) { return :symbol(symbol) }
    }

    _ = input.next()
    fail rejection(input, start, "this character has no meaning here")
  }

  if not word[0].is_digit() {
    return if keywords.has(word) { :symbol(word) } else { :name(word) }
  }

  if not word.bytes.all(byte => byte.is_digit()) {
    fail rejection(input, start, "a name can't start with a digit")
  }

  :number(word.to_int() else fail rejection(input, start, "this number is too large for an Int"))
}

// Reads the rest of a text whose opening quote is at `start`.
fn read_text(edit input: scan.Scanner, start: Size) -> Text {
  var text = ""
  loop {
    text.add(input.eat_until_one_of(text_stops))
    if input.eat("\"") { return text }

    escape_start = input.offset()
    if Escape.all.first_where(escape => input.rest.starts_with(escape.written)) is some(escape) {
      _ = input.eat(escape.written)
      text.add(escape.meaning)
    } else if input.eat("\\") {
      fail rejection(input, escape_start, `the only escapes are \", \\, \n and \t`)
    } else {
      fail rejection(input, start, "this text has no closing quote on its line")
    }
  }
}

// Rejects what has been read since `start`.
fn rejection(input: scan.Scanner, start: Size, message: Str) -> Rejection {
  Rejection { span: Span { start, end: input.offset() }, message }
}
