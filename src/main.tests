// These tests run the real main on a simulated machine.
import random
import shlex
import server/scenarios { CommandResult, run_command, write_file }
import ./lexer

fn with_tool(scene: fn()) { scenarios.run(main, autostart: false, scene) }

const lamp = """
  fn asking(item) = 40
  fn halve(price: Int) -> Int = price / 2
  print halve(asking("lamp"))
  """

const explicit_lamp = """
  -- explicit program
  fn asking(item: Any) -> Any =
    40

  fn halve(price: Int) -> Int =
    price / 2

  print halve(check<Int#1>(asking("lamp")))

  -- checked boundaries
  #1 at 3:13, argument 1 of halve: Any is used as Int

  """

test "a script comes from a file or from standard input" with scenarios {
  with_tool(() => {
    stdout = "{explicit_lamp}\n-- output\n20\n"
    write_file("lamp.flea", "\u{feff}{lamp}")
    expect run_command("lamp.flea") == CommandResult { stdout }
    expect run_command("", input: lamp) == CommandResult { stdout }
  })
}

test "either half of the output can be left out" with scenarios {
  with_tool(() => {
    expect run_command("--no-run", input: lamp) == CommandResult { stdout: explicit_lamp }
    expect run_command("--quiet", input: lamp) == CommandResult { stdout: "20\n" }
    expect run_command("-q -n", input: lamp).exit_code == 2
  })
}

test "a value that breaks its promise is blamed" with scenarios {
  stderr = """
    <stdin>:3:13: check #1 failed: this has to be Int, but is "free"
      3 | print halve(asking("lamp"))
        |             ^^^^^^^^^^^^^^
      boundary: argument 1 of halve: Any is used as Int
      to blame: the underlined code

    """
  with_tool(() => {
    expect run_command("-q", input: lamp.replace("40", `"free"`))
      == CommandResult { exit_code: 1, stderr }
  })
}

test "code that misuses a typed function is blamed, at the place where it got it" with scenarios {
  script = """
    fn halve(price: Int) -> Int = price / 2
    fn apply(rule, price) = rule(price)
    print apply(halve, 8)
    print apply(halve, "8")
    """
  stderr = """
    <stdin>:4:13: check #3 failed: argument 1 of this function has to be Int, but is "8"
      4 | print apply(halve, "8")
        |             ^^^^^
      boundary: argument 1 of apply: fn(Int) -> Int is used as Any
      to blame: the code that the underlined function was handed to

    """
  with_tool(() => {
    expect run_command("-q", input: script) == CommandResult { exit_code: 1, stdout: "4\n", stderr }
  })
}

test "a failure that's no boundary's fault has its own exit code" with scenarios {
  stderr = "<stdin>:1:7: this divides by zero\n  1 | print 1 / 0\n    |       ^^^^^\n"
  with_tool(() => {
    expect run_command("-q", input: "print 1 / 0") == CommandResult { exit_code: 4, stderr }
  })
}

test "each failure that's no boundary's fault has its own message" with scenarios {
  (script, first_line) = each(
    ("print 9223372036854775807 + 1", "1:7: the result is too large for an Int"),
    ("let f = fn(x) => x  print f == 1", "1:27: a function can't be compared"),
    ("print 1 + a  let a = 1", "1:11: this is used before its `let` has run"),
  )

  with_tool(() => {
    run = run_command("-q", input: script)
    expect run.exit_code == 4 and run.stderr.starts_with("<stdin>:{first_line}\n")
  })
}

test "a script that's rejected prints nothing but the reason" with scenarios {
  stderr = """
    <stdin>:2:11: an operand of `+` has to be Int, but this is Text
      2 | print 1 + "free"
        |           ^^^^^^

    """
  with_tool(() => {
    expect run_command("", input: "print 1\nprint 1 + \"free\"\n")
      == CommandResult { exit_code: 3, stderr }
  })
}

test "a mixed if is rejected with the way out, which works" with scenarios {
  script = "let sold: Bool = true\nprint if sold then 40 else \"free\"\n"
  stderr = """
    <stdin>:2:7: one branch is Int, but the other is Text: to mix them, write `as Any` after one
      2 | print if sold then 40 else "free"
        |       ^^^^^^^^^^^^^^^^^^^^^^^^^^^

    """
  with_tool(() => {
    expect run_command("-q", input: script) == CommandResult { exit_code: 3, stderr }
    expect run_command("-q", input: script.replace("40", "40 as Any"))
      == CommandResult { stdout: "40\n" }
  })
}

test "a text's color codes are shown, and only act where the script prints them" with scenarios {
  script = "let red = \"\u{1b}[31m\"\nprint red\nprint red + 1"
  with_tool(() => {
    run = run_command("", input: script)
    expect run.stderr.starts_with(
      `<stdin>:3:7: check #1 failed: this has to be Int, but is "\u{1b}[31m"`
    )
    expect run.stdout.contains(`let red: Any = "\u{1b}[31m"`)
    expect run.stdout.ends_with("-- output\n\u{1b}[31m\n")
  })
}

test "nothing that's said about a script can steer the terminal" (text: Text) with scenarios {
  // Few generated texts would have a whole color code, or a mark that turns the line around.
  hidden = lexer.quoted(text + each("", "\u{1b}[8m", "\u{202e}"))

  // These fail a check, fault and are rejected, so none prints anything of its own.
  ending = each("print x + 1", "print 1 / 0", "print y")
  with_tool(() => {
    run = run_command("", input: "let x = {hidden}  {ending} // {hidden}")
    expect run.exit_code != 0
    expect (run.stdout + run.stderr).char_list().all(c => c == '\n' or not c.is_unsafe_to_print())
  })
}

test "a script that can't be read" with scenarios {
  with_tool(() => {
    expect run_command("x")
      == CommandResult { exit_code: 2, stderr: "checks: \"x\": no such file or folder\n" }

    write_file("binary", [u8(255)])
    expect run_command("binary")
      == CommandResult { exit_code: 2, stderr: "checks: \"binary\": it isn't UTF-8 text\n" }
  })
}

const stall: [u8] = embed "../examples/stall.flea"

test "the example in README.md" with scenarios {
  with_tool(() => {
    write_file("stall.flea", stall)
    run = run_command("stall.flea")
    expect run.exit_code == 1 and run.stdout.ends_with("-- output\n20\n20\n")
    expect run.stdout.contains(`print on_sale(check<fn(Int#4) -> _>(halve), "radio")`)
    expect run.stderr.starts_with("stall.flea:10:15: check #4 failed: argument 1 of this function")
  })
}

// Runs a script quietly, and expects its exit code, all that it prints and a part of its report.
fn expect_run(script: Str, exit_code: u8, stdout: Str, reported: Str) {
  with_tool(() => {
    run = run_command("-q", input: script)
    expect run.exit_code == exit_code and run.stdout == stdout
    expect run.stderr.contains(reported) and run.stderr.is_empty() == (exit_code == 0)
  })
}

test "a stall is blamed for a listing's price, once that's read" with scenarios {
  script = """
    fn total(stall: [\{name: Text, price: Int}]) -> Int =
      if empty(stall) then 0 else first(stall).price + total(rest(stall))
    let stall = [\{name: "lamp", price: 40}, \{name: "radio", price: "make an offer"}]
    print total([first(stall), \{price: 2, name: "cup"}])
    print total(stall)
    """
  report = """
    failed: field price of an item of this list has to be Int, but is "make an offer"
      5 | print total(stall)
        |             ^^^^^
      boundary: argument 1 of total: Any is used as [\{name: Text, price: Int}]
      to blame: the underlined code
    """
  expect_run(script, 1, "42\n", report)
}

test "lists and records are shown, compared and read" with scenarios {
  script = """
    let lamp = \{tags: ["old", "brass"], sold: false, rule: fn(p) => p, price: 40}
    print lamp
    print "tags: " ++ show(["new", 7, ..lamp.tags])
    print \{a: [1, 2], b: "x"} == \{b: "x", a: [1, 2]}
    print lamp.tags == rest(lamp.tags)
    print lamp.tags != "old"
    print let first = fn(p) => p + 1 in first(-lamp.price)
    print empty(rest(rest(lamp.tags)))
    print first(rest(rest(lamp.tags)))
    """
  stdout = """
    \{price: 40, rule: <function>, sold: false, tags: ["old", "brass"]}
    tags: ["new", 7, "old", "brass"]
    true
    false
    true
    -39
    true

    """
  expect_run(script, 4, stdout, "<stdin>:9:7: this list is empty")
}

test "a record needs each field that its type names, and keeps any others" with scenarios {
  script = """
    fn dearer(a: \{price: Int, sold: Bool}, b: \{price: Int, sold: Bool}) -> \{price: Int, sold: Bool} =
      if a.price >= b.price then a else b
    let lamp = \{name: "lamp", price: 40, sold: false}
    let cup = \{name: "cup", price: 2, sold: "soon"}
    let radio = \{name: "radio"}
    let best = dearer(cup, lamp)
    print best.name
    print best
    print dearer(lamp, radio).price
    """
  report = """
    failed: this has no field price
      9 | print dearer(lamp, radio).price
        |                    ^^^^^
      boundary: argument 2 of dearer: Any is used as \{price: Int, sold: Bool}
      to blame: the underlined code
    """
  expect_run(script, 1, "lamp\n\{name: \"lamp\", price: 40, sold: false}\n", report)
}

test "a wrong item fails nothing until it's read" with scenarios {
  script = """
    fn count(xs: [Int]) -> Int = if empty(xs) then 0 else 1 + count(rest(xs))
    let asked = [40, true, "free"]
    let prices: [Int] = asked
    let labels: [Text] = prices as Any
    print count(prices)
    print first(prices)
    print empty(rest(labels))
    print rest(labels)
    """
  report = """
    failed: an item of this list has to be Int, but is true
      3 | let prices: [Int] = asked
        |                     ^^^^^
      boundary: the value of prices: Any is used as [Int]
      to blame: the underlined code
    """
  expect_run(script, 1, "3\n40\nfalse\n", report)
}

test "a function in a record keeps its wrapper, through a type that leaves it out" with scenarios {
  script = """
    let sale: \{from: Int, rule: fn(Int) -> Int} = \{from: 10, rule: fn(p: Int) -> Int => p / 2}
    fn same(offer: \{from: Int}) -> \{from: Int} = offer
    let kept = sale
    fn apply(offer, price) = offer.rule(price)
    print apply(same(kept), 40)
    print apply(same(kept), "free")
    """
  report = """
    failed: argument 1 of field rule of this record has to be Int, but is "free"
      3 | let kept = sale
        |            ^^^^
      boundary: the value of kept: \{from: Int, rule: fn(Int) -> Int} is used as Any
      to blame: the code that the underlined record was handed to
    """
  expect_run(script, 1, "20\n", report)
}

test "a record whose type has the wrong field is rejected" with scenarios {
  script = """
    fn price_of(listing: \{name: Text, price: Int}) -> Int = listing.price
    let lamp: \{name: Text, prize: Int} = \{name: "lamp", prize: 40}
    print price_of(lamp)
    """
  expect_run(script, 3, "", "<stdin>:3:16: ")
}

test "typed lists and records get no checks" with scenarios {
  script = """
    fn prices(stall: [\{name: Text, price: Int}]) -> [Int] =
      if empty(stall) then [] else [first(stall).price, ..prices(rest(stall))]
    print prices([\{name: "lamp", price: 40}, \{name: "cup", price: 2}])
    """
  stdout = """
    -- explicit program
    fn prices(stall: [\{name: Text, price: Int}]) -> [Int] =
      if empty(stall) then
        []
      else
        [first(stall).price, ..prices(rest(stall))]

    print prices([\{name: "lamp", price: 40}, \{name: "cup", price: 2}])

    -- checked boundaries
    none

    -- output
    [40, 2]

    """
  with_tool(() => {
    expect run_command("", input: script) == CommandResult { stdout }
  })
}

const listings: [u8] = embed "../examples/listings.flea"

test "the example of a stall in README.md" with scenarios {
  with_tool(() => {
    write_file("listings.flea", listings)
    run = run_command("listings.flea")
    expect run.exit_code == 1 and run.stdout.ends_with("-- output\n42\n")
    expect run.stdout.contains(`print total(check<[{name: Text#3, price: Int#3}#3]#3>(stall))`)
    expect run.stderr.starts_with("listings.flea:7:13: check #3 failed: field price of an item of")
  })
}

test "a record may have more fields in a list, a field or a function's type" with scenarios {
  script = """
    fn total(stall: [\{price: Int}]) -> Int = if empty(stall) then 0 else first(stall).price + total(rest(stall))
    fn price_of(listing: \{price: Int}) -> Int = listing.price
    fn town(listing: \{seller: \{town: Text}}) -> Text = listing.seller.town
    fn cup(price: Int) -> \{name: Text, price: Int} = \{name: "cup", price: price}
    let stall: [\{name: Text, price: Int}] = [cup(2), \{name: "lamp", price: 40}]
    let radio: \{price: Int, seller: \{id: Int, town: Text}} = \{price: 15, seller: \{id: 7, town: "Ely"}}
    let make: fn(Int) -> \{price: Int} = cup
    let worth: fn(\{name: Text, price: Int}) -> Int = price_of
    print total(stall)
    print total([radio, ..stall])
    print town(radio)
    print make(3)
    print worth(cup(5))
    """
  expect_run(script, 0, "42\n57\nEly\n\{name: \"cup\", price: 3}\n5\n", "")
}

test "a record keeps the fields that its type leaves out" with scenarios {
  script = """
    fn dearer(a: \{price: Int}, b: \{price: Int}) -> \{price: Int} = if a.price >= b.price then a else b
    fn name_of(listing) = listing.name
    let lamp: \{name: Text, price: Int, tags: [Text]} = \{name: "lamp", price: 40, tags: ["brass"]}
    let best: \{price: Int} = dearer(\{price: 2}, lamp)
    print best
    print best == \{price: 40}
    print name_of(best)
    let again: \{name: Int} = best as Any
    print again.name
    """
  report = """
    failed: field name of this record has to be Int, but is "lamp"
      8 | let again: \{name: Int} = best as Any
        |                          ^^^^^^^^^^^
      boundary: the value of again: Any is used as \{name: Int}
      to blame: the underlined code
    """
  expect_run(script, 1, "\{name: \"lamp\", price: 40, tags: [\"brass\"]}\nfalse\nlamp\n", report)
}

test "a field that's asked for is checked, in a record that has more" with scenarios {
  script = """
    fn price_of(listing: \{price: Int}) -> Int = listing.price
    let lamp: \{name: Text, price: Any} = \{name: "lamp", price: 40}
    let radio: \{name: Text, price: Any} = \{name: "radio", price: "make an offer"}
    print price_of(lamp)
    print price_of(radio)
    """
  report = """
    failed: field price of this record has to be Int, but is "make an offer"
      5 | print price_of(radio)
        |                ^^^^^
      boundary: argument 1 of price_of: \{name: Text, price: Any} is used as \{price: Int}
      to blame: the underlined code
    """
  expect_run(script, 1, "40\n", report)
}

test "a function that needs more fields than it would be given is rejected" with scenarios {
  script = """
    fn label(listing: \{name: Text, price: Int}) -> Text = listing.name
    fn tag(labeller: fn(\{price: Int}) -> Text) -> Text = labeller(\{price: 40})
    print tag(label)
    """
  report = `<stdin>:3:11: argument 1 of tag has to be fn({price: Int}) -> Text, but this is fn({name: Text, price: Int}) -> Text`
  expect_run(script, 3, "", report)
}

test "a field that the type leaves out can't be read" with scenarios {
  script = """
    let lamp: \{name: Text, price: Int} = \{name: "lamp", price: 40}
    let priced: \{price: Int} = lamp
    print priced.name
    """
  report = `<stdin>:3:7: this is {price: Int}, which has no field name`
  expect_run(script, 3, "", report)
}

test "records whose types have different names can't be compared" with scenarios {
  script = """
    let lamp: \{name: Text, price: Int} = \{name: "lamp", price: 40}
    let priced: \{price: Int} = lamp
    print lamp == priced
    """
  report = `<stdin>:3:7: {name: Text, price: Int} can't be compared with {price: Int}`
  expect_run(script, 3, "", report)
}

test "a function in a field that's left out is wrapped where it's left out" with scenarios {
  script = """
    let sale: \{from: Int, rule: fn(Int) -> Int} = \{from: 10, rule: fn(p: Int) -> Int => p / 2}
    fn same(offer: \{from: Int}) -> \{from: Int} = offer
    fn apply(offer, price) = offer.rule(price)
    print apply(same(sale), 40)
    print apply(same(sale), "free")
    """
  report = """
    failed: argument 1 of field rule of this record has to be Int, but is "free"
      5 | print apply(same(sale), "free")
        |                  ^^^^
      boundary: argument 1 of same: \{from: Int, rule: fn(Int) -> Int} is used as \{from: Int}
      to blame: untyped code that got field rule, which this boundary leaves out
    """
  expect_run(script, 1, "20\n", report)
}

test "a report names the field that's left out, deep inside a parameter" with scenarios {
  script = """
    fn peek(stall) = first(stall).terms.rule("free")
    fn count(stall: [\{price: Int}]) -> Int = peek(stall)
    fn close(day) =
      let tally: fn([\{price: Int, terms: \{rule: fn(Int) -> Int}}]) -> Int = count in tally(day)
    print close([\{price: 40, terms: \{rule: fn(p: Int) => p / 2}}])
    """
  report = """
    failed: argument 1 of field rule of field terms of an item of argument 1 of this function has to be Int, but is "free"
      4 |   let tally: fn([\{price: Int, terms: \{rule: fn(Int) -> Int}}]) -> Int = count in tally(day)
        |                                                                         ^^^^^
      boundary: the value of tally: fn([\{price: Int}]) -> Int is used as fn([\{price: Int, terms: \{rule: fn(Int) -> Int}}]) -> Int
      to blame: untyped code that got field terms, which this boundary leaves out
    """
  expect_run(script, 1, "", report)
}

test "a typed record with more fields than are asked for gets no checks" with scenarios {
  script = """
    fn price_of(listing: \{price: Int}) -> Int = listing.price
    let lamp: \{name: Text, price: Int} = \{name: "lamp", price: 40}
    print price_of(lamp) + price_of(\{name: "cup", price: 2})
    """
  stdout = """
    -- explicit program
    fn price_of(listing: \{price: Int}) -> Int =
      listing.price

    let lamp: \{name: Text, price: Int} = \{name: "lamp", price: 40}
    print price_of(lamp) + price_of(\{name: "cup", price: 2})

    -- checked boundaries
    none

    -- output
    42

    """
  with_tool(() => {
    expect run_command("", input: script) == CommandResult { stdout }
  })
}

test "a field that's asked for is its own boundary, in a written record that has more"
    with scenarios {
  script = """
    fn sold(listing: \{price: Int, sold: Bool}) -> Bool = listing.sold
    let asked = "make an offer"
    print sold(\{name: asked, price: 40, sold: true})
    print sold(\{name: "radio", price: asked, sold: false})
    """
  report = """
    failed: this has to be Int, but is "make an offer"
      4 | print sold(\{name: "radio", price: asked, sold: false})
        |                                   ^^^^^
      boundary: field price of argument 1 of sold: Any is used as Int
      to blame: the underlined code
    """
  expect_run(script, 1, "true\n", report)
}

test "leaving out a function is rejected with the way out, which works" with scenarios {
  script = """
    let sale: \{from: Int, rule: fn(Int) -> Int} = \{from: 10, rule: fn(p: Int) -> Int => p / 2}
    let offer: \{from: Int} = sale
    print (offer as Any).rule(40)
    """
  message = `the value of offer: {from: Int, rule: fn(Int) -> Int} is used as {from: Int}, which`
    + " leaves out a function that untyped code may call: to have it checked, write `as Any` after"
  with_tool(() => {
    run = run_command("-q", input: script)
    expect run.exit_code == 3 and run.stderr.starts_with("<stdin>:2:26: {message} this\n")
    expect run_command("-q", input: script.replace("= sale", "= sale as Any"))
      == CommandResult { stdout: "20\n" }
  })
}

test "a rejection for a function that's left out points at the use that causes it" with scenarios {
  script = """
    let sale: \{from: Int, rule: fn(Int) -> Int} = \{from: 10, rule: fn(p: Int) => p / 2}
    fn from_of(offer: \{from: Int}) -> Int = offer.from
    print from_of(sale)
    let plain: \{from: Int} = \{from: 3}
    let copy = plain
    """
  stderr = """
    <stdin>:3:15: argument 1 of from_of: \{from: Int, rule: fn(Int) -> Int} is used as \{from: Int}, which leaves out a function that untyped code may call: to have it checked, write `as Any` after this
      3 | print from_of(sale)
        |               ^^^^
    <stdin>:5:12: this is where such a record may reach untyped code
      5 | let copy = plain
        |            ^^^^^

    """
  with_tool(() => {
    expect run_command("-q", input: script) == CommandResult { exit_code: 3, stderr }
  })
}

test "of several uses that would cause a rejection, the first is shown" with scenarios {
  script = """
    fn log(x) = show(x)
    let fee: \{amount: Int} = \{amount: 2}
    let cup: \{name: Text} = \{name: "cup", price: 2}
    let lamp: \{name: Text, price: Int, rule: fn(Int) -> Int} = \{name: "lamp", price: 40, rule: fn(p: Int) => p / 2}
    fn name_of(listing: \{name: Text, price: Int}) -> Text = listing.name
    print log(fee) ++ log(\{name: "radio", price: 9})
    print log(cup)
    print name_of(lamp)
    let copy = cup
    """
  report = """
      8 | print name_of(lamp)
        |               ^^^^
    <stdin>:7:11: this is where such a record may reach untyped code
      7 | print log(cup)
        |           ^^^
    """
  expect_run(script, 3, "", report)
}

// In these, `va` is a record whose only field is `a`. X and Y each stand for a, b or c.
const leaving_out_functions: List<Text> = [
  `{X: 1, rule: halve} as {X: Int}`,
  `(fn(it: {X: Int}) => 1) as fn({X: Int, rule: fn(Int) -> Int}) -> Int`,
  `(let two = {p: {X: 1, rule: halve}, q: {Y: 1, rule: halve}} in two)`
    + ` as {p: {X: Int}, q: {Y: Int}}`,
  `(let box = {Y: 1, it: {X: 1, rule: halve}} in box) as {Y: Int, it: {X: Int}} as {Y: Int}`,
]

const hiding_records: List<Text> = [`{X: 1, it: vY} as {X: Int}`, `{X: 1, all: [vY]} as {X: Int}`]

const using_as_any: List<Text> = [
  "vX as Any",
  "[vX, vY] as [Any]",
  `{X: 1} as Any`,
  `(fn(it) => 1) as fn({X: Int}) -> Int`,
  `(fn(it: {X: Int}) => 1) as Any`,
]

fn some_print(edit rng: random.Rng, forms: [Text]) -> Text {
  var line = copy forms[rng.below(forms.size)]
  for placeholder in ["X", "Y"] {
    line = line.replace(placeholder, ["a", "b", "c"][rng.below(3)])
  }

  "print {line}"
}

// The lines of the message, if the script is rejected.
fn message_lines(prints: [Text]) -> List<Text> {
  definitions = "fn halve(p: Int) -> Int = p / 2"
    + ["a", "b", "c"].map(name => "  let v{name}: \{{name}: Int} = \{{name}: 1}").join("")
  run = run_command("-n", input: "{prints.join("\n")}\n{definitions}")
  run.stderr.lines().map(line => "{line}")
}

test "the use that's shown is the first that would cause the rejection alone" with scenarios {
  with_tool(() => {
    var causes = Set<Int>()
    for seed in 0..150 {
      var rng = random.new(seed)
      var prints: List<Text> = [some_print(edit rng, leaving_out_functions)]
      for _ in 0..rng.below(3) { prints.push(some_print(edit rng, hiding_records)) }
      for _ in 0..4 { prints.push(some_print(edit rng, using_as_any)) }
      rng.shuffle(edit prints)

      said = message_lines(prints)
      if said.is_empty() { continue }

      uses_any = prints.map(line => line.contains("Any") or line.contains("fn(it)"))
      cause = List.filled_by(prints.size, at => at).first_where(kept => {
        alone: List<Text> = List.filled_by(prints.size, at => if at != kept and uses_any[at] {
          ""
        } else {
          prints[at]
        })

        message_lines(alone).first() == said[0]
      }) else panic("no use causes it alone")

      expect (seed, said.size) == (seed, 6)
      expect said[4] == "  {cause + 1} | {prints[cause]}"
      causes.add(cause)
    }

    expect causes.size >= 6
  })
}

test "a [] beside a typed list gets no checks, and sets off no rejection" with scenarios {
  script = """
    let lamp: \{price: Int, rule: fn(Int) -> Int} = \{price: 40, rule: fn(p: Int) => p / 2}
    fn price_of(listing: \{price: Int}) -> Int = listing.price
    fn pick(stall: [\{price: Int}], open: Bool) -> Int =
      let shown = if open then stall else [] in first(shown).price
    let stall: [\{price: Int}] = [\{price: 2}]
    print price_of(lamp) + pick(stall, true)
    print if empty(stall) then [] else rest(stall)
    print let weeks = [[], [7], ..[[5]]] in first(first(rest(weeks))) + 1
    """
  stdout = """
    -- explicit program
    let lamp: \{price: Int, rule: fn(Int) -> Int} = \{price: 40, rule: fn(p: Int) -> Int => p / 2}

    fn price_of(listing: \{price: Int}) -> Int =
      listing.price

    fn pick(stall: [\{price: Int}], open: Bool) -> Int =
      let shown: [\{price: Int}] = if open then stall else [] in
      first(shown).price

    let stall: [\{price: Int}] = [\{price: 2}]
    print price_of(lamp) + pick(stall, true)
    print if empty(stall) then [] else rest(stall)
    print let weeks: [[Int]] = [[], [7], ..[[5]]] in first(first(rest(weeks))) + 1

    -- checked boundaries
    none

    -- output
    42
    []
    8

    """
  with_tool(() => {
    expect run_command("", input: script) == CommandResult { stdout }
  })
}

test "comparing a list with an empty one reads no item" with scenarios {
  script = """
    let asked = [40, "free"]
    let prices: [Int] = asked
    let rules = [fn(p) => p]
    print prices == []
    print rest(rest(prices)) != prices
    print rules == []
    print rest(rules) == []
    print [prices] == [[]]
    """
  report = """
    failed: an item of this list has to be Int, but is "free"
      2 | let prices: [Int] = asked
        |                     ^^^^^
      boundary: the value of prices: Any is used as [Int]
      to blame: the underlined code
    """
  expect_run(script, 1, "false\ntrue\nfalse\ntrue\n", report)
}

test "an ESC in the script's name is written as an escape" with scenarios {
  with_tool(() => {
    write_file("a\u{1b}[31m.flea", "print 1 + true\n")
    run = run_command("-q 'a\u{1b}[31m.flea'")
    expect run.exit_code == 3 and run.stdout.is_empty()
    expect run.stderr.starts_with(
      `a\x1b[31m.flea:1:11: ` + "an operand of `+` has to be Int, but this is Bool\n"
    )
  })
}

// Between them, these have each kind of message that names the script.
const failing_scripts: List<Text> = [
  "print 1 +",
  "print 1 / 0",
  "let x = true  print x + 1",
  `let a: {n: Int} = {n: 1, rule: fn(p: Int) => p}  let b = a`,
]

test "every message escapes in a name just what the one for a missing file does" (text: Text)
    with scenarios {
  // A file's name has no slash or NUL, and a limit on its size.
  drawn = text.replace("/", "").replace("\u{0}", "").first_bytes(100)
  start = each("a", "\{\"", "a \\ \"机\"", "\u{1b}[8m", "a\nb\tc\r", "\u{9b}8m\u{7f}", "\u{202e}")
  name = "{start}{drawn}.flea"
  with_tool(() => {
    // That message also puts the name in quotes, and so escapes a quote or a backslash.
    missing = run_command(shlex.join(["-q", name])).stderr
    quoted = missing.trim_prefix("checks: ").trim_suffix(": no such file or folder\n")
    escaped = quoted[1..quoted.size - 1].replace(`\x22`, `"`).replace(`\x5c`, `\`)

    for script in failing_scripts {
      write_file("./{name}", script)
      said = run_command(shlex.join(["-q", name])).stderr
      expect said == run_command("-q", input: script).stderr.replace("<stdin>", escaped)
      expect said.char_list().all(c => c == '\n' or not c.is_unsafe_to_print())
    }
  })
}
