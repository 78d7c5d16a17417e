fn words(script: Str) -> List<Word> { tokenize(script).map(token => token.word) }

test "a script splits into words, without its spaces and comments" {
  expect words("let lamp_2 = 40 // in euros\r\n++\"a // b\"") == [
    :symbol("let"),
    :name("lamp_2"),
    :symbol("="),
    :number(40),
    :symbol("++"),
    :text("a // b"),
    :end,
  ]
  expect words("") == [:end]
}

test "a token knows where it is" {
  expect tokenize(" a >= \"é\"\n").map(token => (token.span.start, token.span.end))
    == [(1, 2), (3, 5), (6, 10), (10, 10)]
}

test "each escape has its meaning" {
  expect words(`"\" \\ \n \t"`) == [:text("\" \\ \n \t"), :end]
}

test "a quoted text reads back" (text: Text) {
  // No script can make a carriage return.
  if not text.contains("\r") { expect words(quoted(text)) == [:text(text), :end] }
}

test "only a character that a terminal would act on is displayed by its number" {
  expect displayed("é机\t\n\u{0}\u{1b}\u{202e}") == `"é机\t\n\u{0}\u{1b}\u{202e}"`
  expect displayed(`\u{1b}`) == `"\\u{1b}"`
}

test "the largest Int is read, and the next is rejected" {
  expect words("9223372036854775807") == [:number(Int.max_value()), :end]
  expect words("9223372036854775808") fails Rejection {
    message: "this number is too large for an Int",
    ..,
  }
}

test "a bad token is rejected where it stands" {
  expect words("1 € 2") fails Rejection { span: Span { start: 2, end: 5 }, .. }
  expect words("2nd") fails Rejection { message: "a name can't start with a digit", .. }
  expect words("\"ab\n\"") fails Rejection { span: Span { start: 0, end: 3 }, .. }
  expect words(`"a\q"`) fails Rejection { span: Span { start: 2, end: 3 }, .. }
}
