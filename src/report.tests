import ./stages { compiled, run_of }

// The report of the check that stops this script.
fn report_of(text: Str) -> List<Text> {
  :stopped(:blamed(blame)) = run_of(text).ending else panic("no check failed")
  report = blame_report(blame, Script { name: "a", text }, Boundaries.of(compiled(text)))
  report.lines().map(line => "{line}")
}

const giver = "  to blame: the underlined code"
const receiver = "  to blame: the code that the underlined function was handed to"

test "an untyped function is blamed for what it passes to a typed one that it was given" {
  script = """
    fn f(g) = g(true)
    let h: fn(fn(Int) -> Int) -> Int = f
    print h(fn(p: Int) => p)
    """
  expect report_of(script) == [
    "a:2:36: check #2 failed: argument 1 of argument 1 of this function has to be Int, but is true",
    "  2 | let h: fn(fn(Int) -> Int) -> Int = f",
    "    |                                    ^",
    "  boundary: the value of h: fn(Any) -> Any is used as fn(fn(Int) -> Int) -> Int",
    giver,
  ]
}

test "the untyped side is blamed, however deep in a function the wrong value is" {
  // In each script, the one `true` is written in untyped code.
  (script, subject_named, culprit) = each(
    ("fn f(a) = true  let g: fn(Int) -> Int = f  print g(1)", "the result", giver),
    ("fn f(a: Int) -> Int = a  let g = f  print g(true)", "argument 1", receiver),
    ("fn f(a: Int, b: Int) -> Int = b  let g = f  print g(1, true)", "argument 2", receiver),
    (
      "fn f(h: fn(Int) -> Int) -> Int = h(1)  let g = f  print g(fn(a) => true)",
      "the result of argument 1",
      receiver,
    ),
    (
      "fn f(a, h) = h(1, true)  let g: fn(Int, fn(Int, Int) -> Int) -> Int = f"
        + "  print g(1, fn(a: Int, b: Int) => b)",
      "argument 2 of argument 2",
      giver,
    ),
    (
      "fn f(h: fn(fn(Int) -> Int) -> Int) -> Int = h(fn(a: Int) => a)  let g = f"
        + "  print g(fn(k) => k(true))",
      "argument 1 of argument 1 of argument 1",
      receiver,
    ),
  )

  report = report_of(script)
  expect report[0].ends_with("failed: {subject_named} of this function has to be Int, but is true")
  expect report[4] == culprit
}

test "a report names the type that was promised, and the value that came" {
  (script, problem) = each(
    (`let x = 1  print x ++ "a"`, "has to be Text, but is 1"),
    (`let x = "a\n"  print not x`, `has to be Bool, but is "a\n"`),
    ("let x = fn(a) => a  print -x", "has to be Int, but is a function"),
    ("let x = false  print x(1)", "has to be a function, but is false"),
    (`let x = {a: 1}  print rest(x)`, "has to be a list, but is a record"),
    ("let x = []  print x.a", "has to be a record, but is a list"),
    (`let x = {b: 1}  print x as {d: Int, c: Int, b: Int}`, "has no field c"),
  )

  expect report_of(script)[0].ends_with("check #1 failed: this {problem}")
}

test "a report says what crossed, if the wrong value is inside a list or a record" {
  report =
    report_of("let fs: [fn(Int) -> Int] = [fn(a: Int) => a]  let g = fs  print first(g)(true)")
  expect report[0].ends_with("argument 1 of an item of this list has to be Int, but is true")
  expect report[4] == "  to blame: the code that the underlined list was handed to"

  missing = report_of(`let x = [{name: "cup"}]  print x as [{price: Int}]`)
  expect missing[0].ends_with("failed: an item of this list has no field price")
  expect missing[4] == giver
}

// Puts a type in a place, and says how to make a value of that type from `IT`, and get `IT` back.
const places: List<(Text, Text, Text)> = [
  ("IT", "IT", "IT"),
  ("[IT]", "[IT]", "first(IT)"),
  (`{it: IT}`, `{it: IT}`, "IT.it"),
  ("fn(Int) -> IT", "(fn(n: Int) => IT)", "IT(1)"),
]

test "a field that's left out is named at any depth, and in either direction" {
  (around, make_around, open_around) = each(places)
  (inside, make_inside, open_inside) = each(places)
  field = inside.replace("IT", "fn(Int) -> Int")
  more = around.replace("IT", "\{from: Int, rule: {field}}")
  fewer = around.replace("IT", `{from: Int}`)
  rule = make_inside.replace("IT", "(fn(p: Int) => p)")
  definitions = """
    let sale: {more} = {make_around.replace("IT", "\{from: 1, rule: {rule}}")}
    fn misuse(offer) = {open_inside.replace("IT", open_around.replace("IT", "offer") + ".rule")}(true)
    fn pass_on(offer: {fewer}) -> Int = misuse(offer)

    """
  use = each("pass_on(sale)", "(pass_on as fn({more}) -> Int)(sale)")
  expect report_of("{definitions}fn go(unused) = {use}  print go(0)")[4]
    == "  to blame: untyped code that got field rule, which this boundary leaves out"
}
