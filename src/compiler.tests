import ./stages { compiled, printed }

// The role of each boundary that has a promise in the check.
fn roles_in(check: checks.Check) -> List<Text> {
  own = check.gate.promises().map(promise => promise.boundary.role)
  own + check.steps().flat_map(step => roles_in(check.at(step)))
}

// What each check in the term is for, inner ones first.
fn checks_in(term: Term) -> List<Text> {
  inner = term.parts().flat_map(part => checks_in(part.value))
  :checked(_, check, _) = term.action else return inner
  if check.is_empty() { inner } else { inner + [roles_in(check).join(" and ")] }
}

fn checks_for(script: Str) -> List<Text> {
  compiled(script).flat_map(statement => checks_in(statement.term))
}

fn rejection_of(script: Str) -> Text {
  _ = checks_for(script) catch rejection { return rejection.message }
  "accepted"
}

test "an untyped value is checked wherever typed code uses it" {
  expect checks_for("let x = 1  fn f(a: Int, b: Int) -> Int = x  print f(1, x)")
    == ["the result of f", "argument 2 of f"]
  expect checks_for("fn f(x) = if x then -x else x(1) ++ show(x == 1)") == [
    "the condition of `if`",
    "an operand of `-`",
    "a function that's called",
    "an operand of `++`",
  ]
}

test "a boundary that has no name of its own says what it's for" {
  expect checks_for("let x = 1  print (fn(a: Int, b: Int) -> Int => x)(x, x)")
    == ["the result of a function", "argument 1 of a call", "argument 2 of a call"]
  expect checks_for("let x = 1  print if true then fn(a: Int) => a else 1") == ["a branch of `if`"]
  expect checks_for("let x = 1  print let a: Int = x in a") == ["the value of a"]
}

test "fully typed code gets no checks, even beside untyped code" {
  script = """
    fn legacy(x) = x
    fn twice(f: fn(Int) -> Int, x: Int) -> Int = let once = f(x) in f(once)
    print twice(fn(price: Int) => if price > 9 then price - 1 else price, 20)
    """
  expect checks_for(script).is_empty()
}

test "checks in a row become one" {
  expect checks_for("fn f(x) -> Text = x as Int as Any")
    == ["the value before `as` and the result of f"]
}

test "a check that can't fail is dropped" {
  expect checks_for("fn f(x) -> Int = x as Int as Any") == ["the value before `as`"]
  expect checks_for("fn f(x: Int) -> Int = x  let g: fn(Int) -> Int = f as Any").is_empty()
}

test "a function that goes through Any and back keeps only the tests that can fail" {
  expect checks_for("let f = 1  print f as fn(Int) -> Int as Any as fn(Int) -> Int")
    == ["the value before `as` and the value before `as`"]
  expect checks_for("fn f(x) -> fn(Int) -> Any = x as fn(Int) -> Any as Any")
    == ["the value before `as`"]
}

test "checks meet through an if or a let" {
  expect checks_for("print (if true then 1 else let a = 2 in a) as Any as Int").is_empty()
  expect checks_for("fn f(x) -> Text = (let a = 1 in x as Int) as Any")
    == ["the value before `as` and the result of f"]
}

test "an inner name hides an outer one" {
  expect checks_for("let x = 1  fn f(x: Int) -> Int = x").is_empty()
  expect checks_for("fn f(x: Int) -> Int = let x: Any = x in x") == ["the result of f"]
}

test "only untyped code may mix the branches of an if" {
  body = `let x = if true then 1 else "free" in 0`
  refusal = "one branch is Int, but the other is Text: to mix them, write `as Any` after one"
  expect rejection_of("fn f(a) = {body}") == "accepted"
  expect rejection_of("fn f(a: Int) -> Int = {body}") == refusal
  expect rejection_of("let a = 1  print {body}") == "accepted"
  expect rejection_of("let a: Int = 1  print {body}") == refusal
}

test "`as Any` after either branch lets typed code mix them" {
  branches = each(`1 as Any else "free"`, `1 else "free" as Any`)
  expect rejection_of("fn f(a: Int) -> Text = show(if true then {branches})") == "accepted"
  expect rejection_of("let a: Int = 1  print if true then {branches}") == "accepted"
}

test "a mistake that the types show is rejected" {
  expect rejection_of(`fn f(a: Int) = a  print f("1")`)
    == "argument 1 of f has to be Int, but this is Text"
  expect rejection_of("print 1(2)") == "only a function can be called, but this is Int"
  expect rejection_of("print 1 == true") == "Int can't be compared with Bool"
  expect rejection_of("fn f(a) = f == a") == "fn(Any) -> Any can't be compared with Any"
  expect rejection_of("fn f(a) = a != f") == "Any can't be compared with fn(Any) -> Any"
  expect rejection_of("print lamp") == "lamp isn't defined"
  expect rejection_of("let a = 1  fn a(b) = b") == "a is defined twice"
  expect rejection_of("print 1" + " + 1".repeat(3_000)) == "this nests more than 2,000 levels deep"
}

test "a type can't grow past the limit by being worked out" {
  wider = "let f = fn({"a, ".repeat(99)}a) => f in "
  expect rejection_of("print let f = 1 in {wider.repeat(20)} f") == "accepted"
  expect rejection_of("print let f = 1 in {wider.repeat(21)} f")
    == "this nests more than 2,000 levels deep"
}

test "each part of a written list is its own boundary" {
  expect checks_for("let x = 1  let xs: [Int] = [1, x, ..x]")
    == ["an item of the value of xs", "the rest of the value of xs and the rest of the value of xs"]
  expect checks_for("fn f(a: Int) -> Int = a  let rules = [[f]]")
    == ["an item of an item of the value of rules"]
  expect checks_for("fn f(a: Int) -> Int = a  let x = 1  print [f, ..x]")
    == ["an item of a list", "the rest of a list"]
  expect checks_for("fn f(a: Int) -> [[Int]] = [[], [a, ..[]]]").is_empty()
}

fn type_of(expression: Str) -> Text { compiled("print {expression}")[0].term.gives.written() }

test "items mix as branches do" {
  expect type_of("[1, ..[2]]") == "[Int]"
  expect type_of(each("[]", "[1, ..[]]", "[[1], ..[]]", "[..1 as Any]")) == "[Any]"
  expect type_of("[[], [1]]") == "[[Int]]"
  expect type_of(each(`[1 as Any, "a", true]`, `[1, "a", true as Any]`)) == "[Any]"
  expect rejection_of(each(`print [1, 2, "a"]`, `print [1, ..["a"]]`))
    == "one item is Int, but another is Text: to mix them, write `as Any` after one"
  expect rejection_of(`print [[], [1], ["a"]]`)
    .starts_with("one item is [Int], but another is [Text]")
  expect rejection_of(`let a = 1  print [1, "a"]`) == "accepted"
}

test "a [] in one branch puts no checks into typed code" {
  script = """
    fn pick(stall: [Int], open: Bool) -> Int =
      let shown = if open then stall else [] in first(shown)
    """
  expect checks_for(script) == []
}

// Some expressions, each with its type.
const neighbors: List<(Text, Text)> = [
  ("[]", "[Any]"),
  ("[1]", "[Int]"),
  (`["a"]`, "[Text]"),
  ("([] as [Int])", "[Int]"),
  ("[..[]]", "[Any]"),
  ("[[]]", "[[Any]]"),
  ("[[1], []]", "[[Int]]"),
  ("[fn(p: Int) => p]", "[fn(Int) -> Int]"),
  ("(let a = 1 in [])", "[Any]"),
  ("(1 as Any)", "Any"),
  ("1", "Int"),
]

fn printed_or_rejected(script: Str) -> Text {
  printed(script) catch rejection { rejection.message }
}

test "a [] is as if `as` followed it, with the one list type that's beside it or else [Any]" {
  form = each("if true then X else Y", "[X, Y]", "[X, Y, Z]", "[X, Y, ..Z]", "[X, ..Z]")
  after = each("", "let untyped = 1")
  for a in neighbors {
    for b in neighbors {
      for c in neighbors {
        items = [("X", a), ("Y", b), ("Z", c)].filter(
          item => form.contains(item.0) and not form.contains("..{item.0}")
        )
        var others: List<Text> = items.filter(item => item.1.0 != "[]").map(item => item.1.1)
        if form.contains("..Z") {
          others.push(c.1.strip_prefix("[")?.strip_suffix("]") else "Any")
        }

        others.dedup()
        taken = if others is [one] and one.starts_with("[") { one[..] } else { "[Any]" }

        var written: Text = form.replace("..Z", "..{c.0}"), with_as = copy written
        for (placeholder, (item, _)) in items {
          written = written.replace(placeholder, item)
          with_as =
            with_as.replace(placeholder, if item == "[]" { "([] as {taken})" } else { item })
        }

        expect (written, printed_or_rejected("print {written}  {after}"))
          == (written, printed_or_rejected("print {with_as}  {after}"))
      }
    }
  }
}

test "a script's own names hide first, rest and empty" {
  expect type_of("first([1])") == "Int" and type_of("rest(1 as Any)") == "[Any]"
  expect type_of("let empty = fn(a: Int) => a in empty(1)") == "Int"
  expect rejection_of("print rest(1)  fn rest(a) = a") == "accepted"
  expect rejection_of("print first") == "first isn't defined"
}

test "a list that the types show is wrong is rejected" {
  expect rejection_of(`let xs: [Int] = [1, "a"]`)
    == "an item of the value of xs has to be Int, but this is Text"
  expect rejection_of("print [1] + 1") == "an operand of `+` has to be Int, but this is [Int]"
  expect rejection_of("print [1, ..2]") == "the rest of a list has to be [Any], but this is Int"
  expect rejection_of(`print [1] == ["a"]`) == "[Int] can't be compared with [Text]"
  expect rejection_of("print [] != [[fn(a) => 1]]")
    == "[Any] can't be compared with [[fn(Any) -> Int]]"
  expect rejection_of("print empty(1)") == "an operand of `empty` has to be a list, but this is Int"

  deeper = "let a = {"[".repeat(100)}a{"]".repeat(100)} in "
  expect rejection_of("print let a = 1 in {deeper.repeat(20)} a") == "accepted"
  expect rejection_of("print let a = 1 in {deeper.repeat(20)} [a]")
    == "this nests more than 2,000 levels deep"
}

test "each field of a written record is its own boundary" {
  expect checks_for(`let x = 1  let r: {a: Int, b: [Int]} = {b: [x], a: x}`)
    == ["an item of field b of the value of r", "field a of the value of r"]
  expect checks_for(`fn f(r: {a: [Int]}) -> {b: [Int], c: [Int]} = {b: r.a, c: []}`).is_empty()
  expect checks_for("fn f(r) = r.a") == ["an operand of `.a`"]
  expect type_of(`{b: [], a: 1 as Any, c: {d: true}.d}`) == `{a: Any, b: [Any], c: Bool}`
}

test "nothing asks a type of a written record's other fields" {
  expect checks_for(`let x = 1  let r: {a: Int} = {b: x, a: x}`) == ["field a of the value of r"]
  expect checks_for(`let r: {a: [Int]} = {a: [], b: []}`).is_empty()
  expect checks_for(`fn f(a: Int) -> Int = a  let r: {a: Any} = {a: 1, b: f}`) == ["the value of r"]
  expect rejection_of(`let r: {a: Int} = {a: 1, b: if true then 1 else "free"}`)
    .starts_with("one branch is Int, but the other is Text")
  expect rejection_of(`let r: {a: Int} = {a: "free", b: 1}`)
    == "field a of the value of r has to be Int, but this is Text"
}

test "a record that the types show is wrong is rejected" {
  expect rejection_of(`let r: {a: Int, c: Int} = {a: 1, b: 2}`)
    == `the value of r has to be {a: Int, c: Int}, but this is {a: Int, b: Int}`
  expect rejection_of(`print {a: 1}.b`) == `this is {a: Int}, which has no field b`
  expect rejection_of("print [1].b") == "this is [Int], which has no field b"
  expect rejection_of(`print {a: 1} == {b: 1}`) == `{a: Int} can't be compared with {b: Int}`
  expect rejection_of(`print {a: fn(x) => 1} == 1 as Any`)
    == `{a: fn(Any) -> Int} can't be compared with Any`
  expect rejection_of("let r = 1  print r" + ".a".repeat(3_000))
    == "this nests more than 2,000 levels deep"
}

test "what nothing asks a type of has to have the same field names" {
  records = `let more: {a: Int, b: Int} = {a: 1, b: 2}  let fewer: {a: Int} = more`
  expect rejection_of("{records}  print fewer != more")
    == `{a: Int} can't be compared with {a: Int, b: Int}`
  expect rejection_of("{records}  print if true then more else fewer").starts_with("one branch is")
  expect rejection_of("{records}  print [fewer, more]").starts_with("one item is")
  expect checks_for("{records}  print [fewer, if true then more else fewer] as [\{a: Int}]")
    .is_empty()
}
