import scan
import ./parser
import ./source
import ./stages { listed, printed }

test "each type is written out, and a function's body has lines of its own" {
  script = """
    let fee = 2
    fn price(age: Int) = let base = 40 in if age > 9 then base else if age > 4 then 1 else 2
    print price(3)
    """
  expect printed(script) == """
    let fee: Any = 2

    fn price(age: Int) -> Any =
      let base: Int = 40 in
      if age > 9 then
        base
      else if age > 4 then
        1
      else
        2

    print price(3)

    """
}

test "an expression has just the parentheses that it needs" {
  line = each(
    "print 1 - (2 - 3) - 4 * (5 + -(-6))\n",
    "print (not true) == false and not 1 < 2 or not (true and false)\n",
    "print (if true then 1 else 2) + (let a: Int = 1 in a)\n",
    "print (fn(a: Int, b: Text) -> Text => b ++ show(a))(1, \"\\\"\\n\")\n",
  )

  expect printed(line) == line
}

fn last_line(script: Str) -> Text { printed(script).lines().last() else "" }

test "a check is written like a type, with its boundaries' numbers" {
  expect last_line("let x = 1  print x + x") == "print check<Int#1>(x) + check<Int#2>(x)"
  expect last_line("let x = 1  print x as Int as Any as Text")
    == "print check<Int#1 then Text#2>(x)"
  expect last_line("let f = 1  print f as fn(Int) -> Bool") == "print check<fn#1(_) -> Bool#1>(f)"
  expect last_line("let f = 1  print f as fn(Int, Int) -> Int")
    == "print check<fn#1(_) -> fn#1(_) -> Int#1>(f)"
  expect last_line("let f = 1  print f as fn(Int) -> Any as fn(Int, Int) -> Int")
    == "print check<fn#1(_) -> fn#2(_) -> Int#2>(f)"
  expect last_line("fn f(a: Int, b: Text) = a  print f as Any")
    == "print check<fn(Int#1, Text#1) -> _>(f)"
  expect last_line("print (1 + 2) as Any as Int * 3") == "print (1 + 2) * 3"
}

test "a list's check is written like its type" {
  expect last_line("let x = 1  print x as [Int]") == "print check<[Int#1]#1>(x)"
  expect last_line("let x = 1  print x as [Any] as [[Int]]") == "print check<[[Int#2]#2]#1>(x)"
  expect last_line("let x = 1  print x as [Int] as Any as Int")
    == "print check<[_]#1 then Int#2>(x)"
  expect last_line("let x: [fn(Int) -> Int] = y  let y = 1  print x as Any")
    == "print check<[fn(Int#2) -> _]>(x)"
}

test "a record's check is written like its type" {
  (casts, check) = each(
    (`{price: Int, name: Any}`, `{name: _, price: Int#1}#1`),
    (`{b: Int} as Any as {a: Text, b: Int}`, `{b: Int#1}#1 then {a: Text#2, b: _}#2`),
    (`{a: Any, b: Any} as Any as {b: Int}`, `{a: _, b: Int#2}#1`),
  )

  expect last_line("let x = 1  print x as {casts}") == "print check<{check}>(x)"
  expect last_line(`fn f(x: {rule: fn(Int) -> Int}) = x as Any as {from: Int}`)
    == `  check<{rule: fn(Int#1) -> _} then {from: Int#2}#2>(x)`
}

test "the boundaries that are checked are listed in the script's order" {
  script = "let x = 1\nprint x(\"é\" ++ x) as Int"
  expect listed(script) == """
    #1 at 2:7, a function that's called: Any is used as fn(Any) -> Any
    #2 at 2:7, the value before `as`: Any is used as Int
    #3 at 2:16, an operand of `++`: Any is used as Text

    """
}

type Gap = space | tab | newline | windows_newline | comment | wide_text

table filler(gap: Gap) -> Str {
  :space           => " "
  :tab             => "\t"
  :newline         => "\n"
  :windows_newline => "\r\n"
  :comment         => " // é\n"
  :wide_text       => ` print "机é" `
}

test "a boundary is listed at its line and column, in any layout" (layout: List<List<Gap>>) {
  var script = "let x = 1", places = List<Text>()
  for gaps in layout {
    script.add(gaps.map(gap => filler(gap)).join("") + " print ")

    // The call and its result are two boundaries that start at one place.
    at = scan.position(script, script.size)
    for _ in 0..2 { places.push("#{places.size + 1} at {at.line}:{at.column}") }
    script.add("x(1) + 1")
  }

  listing = listed(script)
  if places.is_empty() { places.push("none") }
  expect listing.lines().map(line => "{line.cut(',').0}") == places
}

test "a damaged script is printed or rejected, and nothing else" (position: u16, byte: u8?) {
  var bytes = copy """
    // A sale.
    fn cut(rule: fn(Int) -> Int, price) -> Int = let low = rule(price) in if low < 1 then 1 else low
    let tag = "é\\n" ++ show(not true or -2 * 3 % 4 == 5)
    print cut(fn(p) => p / 2, tag as Any)
    """.bytes
  index = Int(position) % bytes.size
  if byte is some(new) { bytes[index] = new } else { bytes.truncate(index) }

  script = source.Script { name: "a", text: bytes.utf8_lossy() }
  shown = printed(script.text) catch rejection {
    script.point_at(rejection.span, rejection.message)
  }

  expect not shown.is_empty() or parser.parse(script.text).is_empty()
}
