// Runs the real main on scripts that leave a function out of a record's type.
import server/scenarios { CommandResult, run_command }
import ./main { expect_result, expect_run, with_tool }
import ./random_leaks { random_prints, with_definitions }

// A function that gets a wrapper.

test "a function in a record keeps its wrapper, through a type that leaves it out" with scenarios {
  script = """
    let sale: \{from: Int, rule: fn(Int) -> Int} = \{from: 10, rule: fn(p: Int) -> Int => p / 2}
    fn same(offer: \{from: Int}) -> \{from: Int} = offer
    let kept = sale
    fn apply(offer, price) = offer.rule(price)
    print apply(same(kept), 40)
    print apply(same(kept), "free")
    """
  report = """
    failed: argument 1 of field rule of this record has to be Int, but is "free"
      3 | let kept = sale
        |            ^^^^
      boundary: the value of kept: \{from: Int, rule: fn(Int) -> Int} is used as Any
      to blame: the code that the underlined record was handed to
    """
  expect_run(script, 1, "20\n", report)
}

test "a function in a field that's left out is wrapped where it's left out" with scenarios {
  script = """
    let sale: \{from: Int, rule: fn(Int) -> Int} = \{from: 10, rule: fn(p: Int) -> Int => p / 2}
    fn same(offer: \{from: Int}) -> \{from: Int} = offer
    fn apply(offer, price) = offer.rule(price)
    print apply(same(sale), 40)
    print apply(same(sale), "free")
    """
  report = """
    failed: argument 1 of field rule of this record has to be Int, but is "free"
      5 | print apply(same(sale), "free")
        |                  ^^^^
      boundary: argument 1 of same: \{from: Int, rule: fn(Int) -> Int} is used as \{from: Int}
      to blame: untyped code that got field rule, which this boundary leaves out
    """
  expect_run(script, 1, "20\n", report)
}

test "a report names the field that's left out, deep inside a parameter" with scenarios {
  script = """
    fn peek(stall) = first(stall).terms.rule("free")
    fn count(stall: [\{price: Int}]) -> Int = peek(stall)
    fn close(day) =
      let tally: fn([\{price: Int, terms: \{rule: fn(Int) -> Int}}]) -> Int = count in tally(day)
    print close([\{price: 40, terms: \{rule: fn(p: Int) => p / 2}}])
    """
  report = """
    failed: argument 1 of field rule of field terms of an item of argument 1 of this function has to be Int, but is "free"
      4 |   let tally: fn([\{price: Int, terms: \{rule: fn(Int) -> Int}}]) -> Int = count in tally(day)
        |                                                                         ^^^^^
      boundary: the value of tally: fn([\{price: Int}]) -> Int is used as fn([\{price: Int, terms: \{rule: fn(Int) -> Int}}]) -> Int
      to blame: untyped code that got field terms, which this boundary leaves out
    """
  expect_run(script, 1, "", report)
}

test "only the use that untyped code can get a function through wraps it" with scenarios {
  script = """
    let sale: \{from: Int, rule: fn(Int) -> Int} = \{from: 10, rule: fn(p: Int) => p / 2}
    let offer: \{from: Int} = sale
    let loose = \{from: 3}
    let whole = sale
    print offer
    print loose.from + whole.rule(offer.from)
    """
  stdout = """
    -- explicit program
    let sale: \{from: Int, rule: fn(Int) -> Int} = \{from: 10, rule: fn(p: Int) -> Int => p / 2}
    let offer: \{from: Int} = sale
    let loose: Any = \{from: 3}
    let whole: Any = check<\{rule: fn(Int#1) -> _}>(sale)
    print offer
    print check<Int#3>(check<\{from: _}#2>(loose).from) + check<Int#6>(check<fn#5>(check<\{rule: _}#4>(whole).rule)(offer.from))

    -- checked boundaries
    #1 at 4:13, the value of whole: \{from: Int, rule: fn(Int) -> Int} is used as Any
    #2 at 6:7, an operand of `.from`: Any is used as \{from: Any}
    #3 at 6:7, an operand of `+`: Any is used as Int
    #4 at 6:20, an operand of `.rule`: Any is used as \{rule: Any}
    #5 at 6:20, a function that's called: Any is used as fn(Any) -> Any
    #6 at 6:20, an operand of `+`: Any is used as Int

    -- output
    \{from: 10, rule: <function>}
    8

    """
  expect_result("", script, CommandResult { stdout })
}

// A use that's rejected.

test "leaving out a function is rejected with the way out, which works" with scenarios {
  script = """
    let sale: \{from: Int, rule: fn(Int) -> Int} = \{from: 10, rule: fn(p: Int) -> Int => p / 2}
    let offer: \{from: Int} = sale
    print (offer as Any).rule(40)
    """
  message = `the value of offer: {from: Int, rule: fn(Int) -> Int} is used as {from: Int}, which`
    + " leaves out a function that untyped code may call: to have it checked, write `as Any` after"
  with_tool(() => {
    run = run_command("-q", input: script)
    expect run.exit_code == 3 and run.stderr.starts_with("<stdin>:2:26: {message} this\n")
    expect run_command("-q", input: script.replace("= sale", "= sale as Any"))
      == CommandResult { stdout: "20\n" }
  })
}

test "a rejection for a function that's left out points at the use that causes it" with scenarios {
  script = """
    let sale: \{from: Int, rule: fn(Int) -> Int} = \{from: 10, rule: fn(p: Int) => p / 2}
    fn from_of(offer: \{from: Int}) -> Int = offer.from
    print from_of(sale)
    let plain: \{from: Int} = \{from: 3}
    let copy = plain
    """
  stderr = """
    <stdin>:3:15: argument 1 of from_of: \{from: Int, rule: fn(Int) -> Int} is used as \{from: Int}, which leaves out a function that untyped code may call: to have it checked, write `as Any` after this
      3 | print from_of(sale)
        |               ^^^^
    <stdin>:5:12: this is where such a record may reach untyped code
      5 | let copy = plain
        |            ^^^^^

    """
  expect_result("-q", script, CommandResult { exit_code: 3, stderr })
}

test "a record that's hidden in another gets to untyped code with it" with scenarios {
  script = """
    let sale: \{from: Int, rule: fn(Int) -> Int} = \{from: 10, rule: fn(p: Int) => p / 2}
    let offer: \{from: Int} = sale
    let box: \{id: Int} = \{id: 7, offers: [offer]}
    print box.id
    let shipped = box
    """
  stderr = """
    <stdin>:2:26: the value of offer: \{from: Int, rule: fn(Int) -> Int} is used as \{from: Int}, which leaves out a function that untyped code may call: to have it checked, write `as Any` after this
      2 | let offer: \{from: Int} = sale
        |                          ^^^^
    <stdin>:5:15: this is where such a record may reach untyped code
      5 | let shipped = box
        |               ^^^

    """
  expect_result("-q", script, CommandResult { exit_code: 3, stderr })
}

test "of several uses that would cause a rejection, the first is shown" with scenarios {
  script = """
    fn log(x) = show(x)
    let fee: \{amount: Int} = \{amount: 2}
    let cup: \{name: Text} = \{name: "cup", price: 2}
    let lamp: \{name: Text, price: Int, rule: fn(Int) -> Int} = \{name: "lamp", price: 40, rule: fn(p: Int) => p / 2}
    fn name_of(listing: \{name: Text, price: Int}) -> Text = listing.name
    print log(fee) ++ log(\{name: "radio", price: 9})
    print log(cup)
    print name_of(lamp)
    let copy = cup
    """
  report = """
      8 | print name_of(lamp)
        |               ^^^^
    <stdin>:7:11: this is where such a record may reach untyped code
      7 | print log(cup)
        |           ^^^
    """
  expect_run(script, 3, "", report)
}

// The lines of the message, if the script is rejected.
fn message_lines(prints: [Text]) -> List<Text> {
  run_command("-n", input: with_definitions(prints)).stderr.lines().map(line => "{line}")
}

test "the use that's shown is the first that would cause the rejection alone" with scenarios {
  with_tool(() => {
    var causes = Set<Int>()
    for seed in 0..150 {
      prints = random_prints(seed)
      said = message_lines(prints)
      if said.is_empty() { continue }

      uses_any = prints.map(line => line.contains("Any") or line.contains("fn(it)"))
      cause = List.filled_by(prints.size, at => at).first_where(kept => {
        alone: List<Text> = List.filled_by(prints.size, at => if at != kept and uses_any[at] {
          ""
        } else {
          prints[at]
        })

        message_lines(alone).first() == said[0]
      }) else panic("no use causes it alone")

      expect (seed, said.size) == (seed, 6)
      expect said[4] == "  {cause + 1} | {prints[cause]}"
      causes.add(cause)
    }

    expect causes.size >= 6
  })
}
