import ./stages { compiled, outcome }

fn value_of(expression: Str) -> Text { outcome("print {expression}").join(" ") }

test "the operators" {
  (expression, expected) = each(
    ("2 + 3 * 4 - -1", "15"),
    ("show(-7 / 2) ++ show(-7 % 2)", "-3-1"),
    ("1 < 2 and 2 <= 2 and 3 > 2 and 3 >= 3", "true"),
    ("2 < 2 or 3 <= 2 or 2 > 2 or 2 >= 3 or not true", "false"),
    (`"a" ++ "b" == "ab" and 1 != 2 and 1 as Any != "1"`, "true"),
    ("true or 1 / 0 == 0", "true"),
    ("false and 1 / 0 == 0", "false"),
    ("show(fn(x) => x)", "<function>"),
    ("(-9223372036854775807 - 1) % -1", "0"),
  )

  expect value_of(expression) == expected
}

test "an operator that has no answer stops the script" {
  smallest = "(-9223372036854775807 - 1)"
  expect value_of(each("1 / 0", "1 % 0")) == "division_by_zero"
  expect value_of(each("{smallest} / -1", "-{smallest}", "{smallest} - 1", "{smallest} * 2"))
    == "overflow"
  expect value_of("9223372036854775807 + 1") == "overflow"
  expect value_of("(fn(x) => x) as Any == 1") == "compared_function"
}

test "a function remembers the names around it" {
  expect value_of("let a = 1 in let f = fn(b, c) => a + b * c in let a = 9 in f(2)(3) + a") == "16"
}

test "functions are defined first, and values in order" {
  expect outcome("print f(1)  fn f(x) = x + 1") == ["2"]
  expect outcome("let a = 1  print f(0)  fn f(x) = a + x") == ["1"]
  expect outcome("print 0  print f(0)  let a = 1  fn f(x) = a") == ["0", "not_set_yet"]
}

test "a wrong value is stopped at the boundary" {
  expect outcome(`fn f(x: Int) = x  let a = 1  let b = "2"  print f(a)  print f(b)  print 3`)
    == ["1", `blame argument 1 of f for "2"`]
  expect outcome("let a = 1  print a(2)") == ["blame a function that's called for 1"]
}

test "a wrapper blames its own boundary when the function is called, and not before" {
  leaving = `fn f(x: Int) = x  let g = f  print 1  print g(true)`
  expect outcome(leaving) == ["1", "blame the value of g for true"]

  entering = `fn f(x) = "?"  let g: fn(Int) -> Int = f  print 1  print g(1)`
  expect outcome(entering) == ["1", `blame the value of g for "?"`]
}

test "a list's items are read one at a time" {
  expect value_of("first(rest(rest([1, 2, ..[3, 4]])))") == "3"
  expect value_of("show(empty([..[]])) ++ show(empty([[]]))") == "truefalse"
  expect value_of(each("first([])", "rest(rest([1]))")) == "empty_list"
  expect value_of("first([fn(a) => a], 7)") == "7"
  expect value_of("[1 / 0, first([])]") == "division_by_zero"
}

test "an item is checked when it's read, by the earliest boundary first" {
  lists = `let a = [1, true, "x"]  let b: [Int] = a  let c: [Bool] = b as Any`
  expect outcome("{lists}  print empty(rest(rest(rest(c))))") == ["true"]
  expect outcome("{lists}  print first(c)") == ["blame the value of c for 1"]
  expect outcome("{lists}  print first(rest(c))") == ["blame the value of b for true"]

  // An item that's put before a list hasn't crossed that list's boundaries.
  expect outcome("{lists}  let d = [7, ..c]  print first(d)  print first(rest(d))")
    == ["7", "blame the value of c for 1"]
}

test "a list is shown as it's written" {
  written = each("[]", "[[], [[]]]", `[-1, true, "a \"b\"\n", [2, 3], 4]`)
  expect value_of("{written} as Any") == written
  expect value_of("show([fn(a) => a, ..[]])") == "[<function>]"
}

test "lists are compared by their contents" {
  values = ["[]", "[[]]", "[1]", `["1"]`, `"[1]"`, "1", "[1, 2]", "[[1], 2]", "[[1, 2]]", "[2, 1]"]
  (a, b) = (values[each(0..values.size)], values[each(0..values.size)])
  expect outcome("let a = {a}  let b = {b}  print a == b  print a != b") == ["{a == b}", "{a != b}"]
}

test "showing or comparing a list reads all of it, from left to right" {
  lists = `let a = [1, true]  let b: [Int] = a  let c: [Text] = a  let f = [0, [fn(x) => x]]`
  (expression, ending) = each(
    ("b", "blame the value of b for true"),
    ("show([b, c])", "blame the value of b for true"),
    ("b as Any == c", "blame the value of b for true"),
    ("c as Any != b", "blame the value of c for 1"),
    ("[1] == b", "blame the value of b for true"),
    ("[[]] == [b]", "blame the value of b for true"),
    ("1 as Any == b", "blame the value of b for true"),
    ("f == b", "blame the value of b for true"),
    ("f == [0]", "compared_function"),
    ("[] == \{a: f} as Any", "compared_function"),
    ("1 != f", "compared_function"),
  )

  expect outcome("{lists}  print {expression}") == [ending]
}

test "a record is worked out as written, and read in order of its names" {
  expect value_of(`{b: 1 / 0, a: first([])}`) == "division_by_zero"
  expect value_of(`{b: "x", a: {c: []}}`) == `{a: {c: []}, b: "x"}`
  expect outcome(`let r = {b: 1, a: 2}  let t: {a: Text, b: Text} = r  print 0  print t`)
    == ["0", "blame the value of t for 2"]
}

test "a field that a type doesn't name is kept, and so is its check" {
  records = `let r = {a: 1, b: true}  let s: {b: Int} = r  let t: {a: Int} = s as Any`
  expect outcome("{records}  print t.a  print (t as Any).b")
    == ["1", "blame the value of s for true"]
  expect outcome(`let r = {a: 1, b: 2}  let t: {a: Int} = r  print t == {a: 1}  print t == r`)
    == ["false", "true"]
}

test "recursion can go deeper than the native stack" {
  script = "fn sum(n) = if n == 0 then 0 else n + sum(n - 1)  print sum(100000)"
  expect outcome(script) == ["5000050000"]
}

test "how many expressions wait at once" {
  (expression, waiting) = each(
    ("-(-1)", 2),
    ("show(show(1))", 2),
    ("true and not true", 2),
    ("false and not true", 1),
    ("if not true then 1 else 2", 2),
    ("if true then -1 else 2", 1),
    ("let a = -1 in a", 2),
    ("let a = 1 in -a", 1),
    ("negated(-1)", 2),
    ("negated(1)", 1),
    ("(negated as fn(Int) -> Int as Any)(1 as Any) as Int", 1),
    ("first(-1, 2)", 3),
    ("first(1, -2)", 2),
    ("empty([])", 1),
    ("[1, 2, 3, ..[]]", 1),
    ("[1, 2, -3]", 2),
    ("[1, ..rest([2])]", 3),
    (`{a: 1, b: 2, c: -3}`, 2),
    (`{a: 1}.a`, 2),
  )

  script = "fn negated(a) = -a  fn first(a, b) = a  print {expression}"
  expect outcome(script, waiting) == outcome(script)
  if waiting > 1 { expect outcome(script, waiting - 1) == ["too_deep"] }
}

// The size of a check, in promises and wrappers.
fn size_of(check: Check) -> Int {
  if check.wrapper is none { return check.gate.promises().size }
  check.gate.promises().size + 1 + check.steps().sum(step => size_of(check.at(step)))
}

data Peak { frames: Int = 0, check_size: Int = 0 }

// The most room that the script's last line needs at any step. The others define functions.
fn peak_of(script: Str) -> Peak {
  program = compiled(script)
  var globals = Globals { held: [], types: proof_only([]), max_waiting: default_max_waiting }
  var peak = Peak {}
  for statement in program[..program.size - 1] {
    globals.held.push(evaluate(statement.term, globals))
  }

  var stack = Stack { answer: proof_only(:untyped) }
  var state = State.begin(Task { term: Frozen.of(program[program.size - 1].term), scope: :empty })
  while state is :begin(_) or not stack.frames.is_empty() {
    state = step(state, edit stack, globals)
    size = match state {
      :begin(task) => size_of(task.pending)
      :ready(:object(object)) => size_of(object.passed)
      :ready(:constant(_) | :empty_list) => 0
    }

    peak = Peak {
      frames: max(peak.frames, stack.frames.size),
      check_size: max(peak.check_size, size),
    }
  }

  peak
}

test "a function that's passed back and forth needs no more room each time" {
  script = """
    fn typed(rule: fn(fn(Int) -> Int) -> Int, n: Int) -> Int =
      if n == 0 then rule(fn(price: Int) => price) else untyped(rule, n - 1)
    fn untyped(rule, n) = typed(rule, n)
    print typed(fn(f) => f(40), TIMES)
    """
  few = peak_of(script.replace("TIMES", "3"))
  expect few.check_size > 0 and peak_of(script.replace("TIMES", "3000")) == few
}

test "a list that's passed back and forth needs no more room each time" {
  script = """
    fn typed(rules: [fn(Int) -> Int], n: Int) -> Int =
      if n == 0 then first(rules)(40) else untyped(rest(rules), n - 1)
    fn untyped(rules, n) = typed([first(rules), ..rules], n)
    print untyped([fn(price) => price], TIMES)
    """
  few = peak_of(script.replace("TIMES", "3"))
  expect few.check_size > 0 and peak_of(script.replace("TIMES", "3000")) == few
}

test "a tail call stays one across a boundary" {
  script = """
    fn is_even(n) = if n == 0 then true else is_odd(n - 1)
    fn is_odd(n: Int) -> Bool = if n == 0 then false else is_even(n - 1)
    print is_even(TIMES)
    """
  few = peak_of(script.replace("TIMES", "4"))
  expect few.check_size == 1 and peak_of(script.replace("TIMES", "4000")) == few
}
