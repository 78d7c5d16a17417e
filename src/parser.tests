// The expression with each of its parts in parentheses.
fn grouped(expression: Expression) -> Text {
  match expression.form {
    :constant(:int(number)) => "{number}"
    :constant(:bool(truth)) => "{truth}"
    :constant(:text(text)) => lexer.quoted(text.value)
    :name(name) => name
    :function(function) => "({function.parameter} => {grouped(function.body)})"
    :call(callee, argument) => "({grouped(callee.value)} {grouped(argument.value)})"
    :unary(operator, operand) => "({operator.name} {grouped(operand.value)})"
    :binary(operator, left, right) =>
      "({grouped(left.value)} {operator.symbol} {grouped(right.value)})"
    :branch(condition, yes, no) =>
      "(if {grouped(condition.value)} {grouped(yes.value)} {grouped(no.value)})"
    :bind(name, _, bound, body) => "(let {name} {grouped(bound.value)} {grouped(body.value)})"
    :list(Items { parts, has_more }) =>
      "[{parts.map(grouped).join(" ")}{if has_more { ".." } else { "" }}]"
    :record(Record { layout, parts }) =>
      "\{{layout.written.join(" ")}: {parts.map(grouped).join(" ")}}"
    :field(record, name) => "({grouped(record.value)}.{name})"
    :used_as(inner, wanted) => "({grouped(inner.value)} as {wanted.written()})"
  }
}

fn reading(expression: Str) -> Text { grouped(parse("print {expression}")[0].value) }

test "operators bind by their levels, and from the left" {
  expect reading("1 - 2 - 3 * -4") == "((1 - 2) - (3 * (negate 4)))"
  expect reading("not a == b and c or d") == "(((invert (a == b)) and c) or d)"
  expect reading(`"a" ++ show(1 + 2) == (b)`) == `(("a" ++ (show (1 + 2))) == b)`
  expect reading("1 + f(x) as Any as Int * 2") == "(1 + ((((f x) as Any) as Int) * 2))"
}

// README.md's levels, loosest first. The parser and the printer share their own table of these.
const levels: List<Text> = ["or", "and", "== != < <= > >=", "++", "+ -", "* / %"]

test "each pair of operators binds as README.md says" {
  symbols = levels.flat_map(level => level.words().map(symbol => "{symbol}"))
  expect symbols.size == Binary.all.size
  for first in symbols {
    for second in symbols {
      expected = if level_of(first) >= level_of(second) {
        "((a {first} b) {second} c)"
      } else {
        "(a {first} (b {second} c))"
      }

      expect reading("a {first} b {second} c") == expected
    }

    inverted = if first is "or" | "and" {
      "((invert a) {first} b)"
    } else {
      "(invert (a {first} b))"
    }

    expect reading("not a {first} b") == inverted
    expect reading("-a as Int {first} -b as Int")
      == "(((negate a) as Int) {first} ((negate b) as Int))"
  }
}

fn level_of(symbol: Str) -> Int {
  levels.find_where(level => level.words().has(symbol)) else panic("{symbol} has no level")
}

test "if, let and fn reach as far as they can" {
  expect reading("if true then 1 else 2 + 3") == "(if true 1 (2 + 3))"
  expect reading("let a = fn(x) => x + 1 in a(2) * 3") == "(let a (x => (x + 1)) ((a 2) * 3))"
}

test "a function takes its arguments one at a time" {
  expect reading("(fn(a, b) => a)(1, 2)(3)") == "((((a => (b => a)) 1) 2) 3)"
}

test "a list may end with more" {
  expect reading("[[], [a], [a + 1, b, ..c(d)], [..e]]") == "[[] [a] [(a + 1) b (c d)..] [e..]]"
  expect parse("print [1 2]") fails Rejection { message: "expected `,` or `]`", .. }
  expect parse("print [1,]") fails Rejection { message: "expected an expression", .. }
  expect parse("print [..a, 1]") fails Rejection { message: "expected `]`", .. }
}

test "a field is read as tightly as a function is called" {
  expect reading("-f(a).b.c(d) as Int") == "((negate ((((f a).b).c) d)) as Int)"
  expect reading(`{b: 1 + 2, a: [..x.y]}.a`) == `({b a: (1 + 2) [(x.y)..]}.a)`
  expect parse(each(`print {}`, `print {a: 1,}`, "print a.1", "print a.in")) fails Rejection {
    message: "expected a name",
    ..,
  }

  expect parse(`print {a: 1, b: 2, a: 3}`) fails Rejection { message: "field a is named twice", .. }
}

test "a definition has Any wherever it gives no type" {
  script = "fn f(a: Int, b) = a  fn g(h: fn(Int, Text) -> Bool) -> Int = 1  let x = 1"
  expect parse(script).map(statement => statement.declared.written())
    == ["fn(Int, Any) -> Any", "fn(fn(Int, Text) -> Bool) -> Int", "Any"]
}

test "a mistake is reported with what was expected" {
  expect parse("1") fails Rejection { message: "expected `fn`, `let` or `print`", .. }
  expect parse("fn f() = 1") fails Rejection { message: "expected a name", .. }
  expect parse("print f(1 2)") fails Rejection { message: "expected `,` or `)`", .. }
  expect parse("let x: Price = 1") fails Rejection { span: Span { start: 7, end: 12 }, .. }
  expect parse(`let x: {} = 1`) fails Rejection { message: "expected a name", .. }
  expect parse(`let x: {a: Int, a: Int} = 1`) fails Rejection {
    span: Span { start: 16, end: 17 },
    message: "field a is named twice",
    cause: none,
  }

  expect parse("print 1 +\n") fails Rejection { span: Span { start: 9, end: 9 }, .. }
}

test "nesting that's too deep is rejected" {
  (opening, level) = each(
    ("print ", "("),
    ("print ", "-"),
    ("print ", "not "),
    ("print ", "f("),
    ("print ", "["),
    ("print ", "[.."),
    ("print ", "\{a: "),
    ("print ", "fn(x) => "),
    ("fn f(", "x, "),
    ("let x: ", "fn("),
    ("let x: fn(", "Int, "),
    ("let x: ", "["),
    ("let x: ", "\{a: "),
  )

  expect parse(opening + level.repeat(3_000)) fails Rejection {
    message: "this nests more than 2,000 levels deep",
    ..,
  }
}

test "every kind of type counts toward the same limit" {
  half = 1_000
  written = "[fn(".repeat(half) + "Int" + ") -> Int]".repeat(half)
  expect parse("let x: {written} = 1")[0].declared.written() == written
  expect parse("let x: [{written}] = 1") fails Rejection {
    message: "this nests more than 2,000 levels deep",
    ..,
  }
}
