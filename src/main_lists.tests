// Runs the real main on scripts that have lists and records.
import server/scenarios { CommandResult }
import ./main { expect_result, expect_run }

// What they do.

test "lists and records are shown, compared and read" with scenarios {
  script = """
    let lamp = \{tags: ["old", "brass"], sold: false, rule: fn(p) => p, price: 40}
    print lamp
    print "tags: " ++ show(["new", 7, ..lamp.tags])
    print \{a: [1, 2], b: "x"} == \{b: "x", a: [1, 2]}
    print lamp.tags == rest(lamp.tags)
    print lamp.tags != "old"
    print let first = fn(p) => p + 1 in first(-lamp.price)
    print empty(rest(rest(lamp.tags)))
    print first(rest(rest(lamp.tags)))
    """
  stdout = """
    \{price: 40, rule: <function>, sold: false, tags: ["old", "brass"]}
    tags: ["new", 7, "old", "brass"]
    true
    false
    true
    -39
    true

    """
  expect_run(script, 4, stdout, "<stdin>:9:7: this list is empty")
}

test "comparing a list with an empty one reads no item" with scenarios {
  script = """
    let asked = [40, "free"]
    let prices: [Int] = asked
    let rules = [fn(p) => p]
    print prices == []
    print rest(rest(prices)) != prices
    print rules == []
    print rest(rules) == []
    print [prices] == [[]]
    """
  report = """
    failed: an item of this list has to be Int, but is "free"
      2 | let prices: [Int] = asked
        |                     ^^^^^
      boundary: the value of prices: Any is used as [Int]
      to blame: the underlined code
    """
  expect_run(script, 1, "false\ntrue\nfalse\ntrue\n", report)
}

// Their checks.

test "a stall is blamed for a listing's price, once that's read" with scenarios {
  script = """
    fn total(stall: [\{name: Text, price: Int}]) -> Int =
      if empty(stall) then 0 else first(stall).price + total(rest(stall))
    let stall = [\{name: "lamp", price: 40}, \{name: "radio", price: "make an offer"}]
    print total([first(stall), \{price: 2, name: "cup"}])
    print total(stall)
    """
  report = """
    failed: field price of an item of this list has to be Int, but is "make an offer"
      5 | print total(stall)
        |             ^^^^^
      boundary: argument 1 of total: Any is used as [\{name: Text, price: Int}]
      to blame: the underlined code
    """
  expect_run(script, 1, "42\n", report)
}

test "a record needs each field that its type names, and keeps any others" with scenarios {
  script = """
    fn dearer(a: \{price: Int, sold: Bool}, b: \{price: Int, sold: Bool}) -> \{price: Int, sold: Bool} =
      if a.price >= b.price then a else b
    let lamp = \{name: "lamp", price: 40, sold: false}
    let cup = \{name: "cup", price: 2, sold: "soon"}
    let radio = \{name: "radio"}
    let best = dearer(cup, lamp)
    print best.name
    print best
    print dearer(lamp, radio).price
    """
  report = """
    failed: this has no field price
      9 | print dearer(lamp, radio).price
        |                    ^^^^^
      boundary: argument 2 of dearer: Any is used as \{price: Int, sold: Bool}
      to blame: the underlined code
    """
  expect_run(script, 1, "lamp\n\{name: \"lamp\", price: 40, sold: false}\n", report)
}

test "a wrong item fails nothing until it's read" with scenarios {
  script = """
    fn count(xs: [Int]) -> Int = if empty(xs) then 0 else 1 + count(rest(xs))
    let asked = [40, true, "free"]
    let prices: [Int] = asked
    let labels: [Text] = prices as Any
    print count(prices)
    print first(prices)
    print empty(rest(labels))
    print rest(labels)
    """
  report = """
    failed: an item of this list has to be Int, but is true
      3 | let prices: [Int] = asked
        |                     ^^^^^
      boundary: the value of prices: Any is used as [Int]
      to blame: the underlined code
    """
  expect_run(script, 1, "3\n40\nfalse\n", report)
}

// In typed code.

test "a record whose type has the wrong field is rejected" with scenarios {
  script = """
    fn price_of(listing: \{name: Text, price: Int}) -> Int = listing.price
    let lamp: \{name: Text, prize: Int} = \{name: "lamp", prize: 40}
    print price_of(lamp)
    """
  expect_run(script, 3, "", "<stdin>:3:16: ")
}

test "typed code only mixes items if one of them is Any" with scenarios {
  script = """
    fn loose(x) = [40, "free"]
    fn mended(n: Int) -> Text = show([n, "free", true as Any])
    fn strict(n: Int) -> Text = show([[], [n], ["free"]])
    """
  report = """
    <stdin>:3:34: one item is [Int], but another is [Text]: to mix them, write `as Any` after one
    """
  expect_run(script, 3, "", report)
}

test "typed lists and records get no checks" with scenarios {
  script = """
    fn prices(stall: [\{name: Text, price: Int}]) -> [Int] =
      if empty(stall) then [] else [first(stall).price, ..prices(rest(stall))]
    print prices([\{name: "lamp", price: 40}, \{name: "cup", price: 2}])
    """
  stdout = """
    -- explicit program
    fn prices(stall: [\{name: Text, price: Int}]) -> [Int] =
      if empty(stall) then
        []
      else
        [first(stall).price, ..prices(rest(stall))]

    print prices([\{name: "lamp", price: 40}, \{name: "cup", price: 2}])

    -- checked boundaries
    none

    -- output
    [40, 2]

    """
  expect_result("", script, CommandResult { stdout })
}

test "a [] beside a typed list gets no checks, and sets off no rejection" with scenarios {
  script = """
    let lamp: \{price: Int, rule: fn(Int) -> Int} = \{price: 40, rule: fn(p: Int) => p / 2}
    fn price_of(listing: \{price: Int}) -> Int = listing.price
    fn pick(stall: [\{price: Int}], open: Bool) -> Int =
      let shown = if open then stall else [] in first(shown).price
    let stall: [\{price: Int}] = [\{price: 2}]
    print price_of(lamp) + pick(stall, true)
    print if empty(stall) then [] else rest(stall)
    print let weeks = [[], [7], ..[[5]]] in first(first(rest(weeks))) + 1
    """
  stdout = """
    -- explicit program
    let lamp: \{price: Int, rule: fn(Int) -> Int} = \{price: 40, rule: fn(p: Int) -> Int => p / 2}

    fn price_of(listing: \{price: Int}) -> Int =
      listing.price

    fn pick(stall: [\{price: Int}], open: Bool) -> Int =
      let shown: [\{price: Int}] = if open then stall else [] in
      first(shown).price

    let stall: [\{price: Int}] = [\{price: 2}]
    print price_of(lamp) + pick(stall, true)
    print if empty(stall) then [] else rest(stall)
    print let weeks: [[Int]] = [[], [7], ..[[5]]] in first(first(rest(weeks))) + 1

    -- checked boundaries
    none

    -- output
    42
    []
    8

    """
  expect_result("", script, CommandResult { stdout })
}

test "a [] with no list type beside it is [Any], and may bring checks" with scenarios {
  script = """
    let none: fn(Int) -> [Int] = fn(p: Int) => []
    let typed: fn(Int) -> [Int] = fn(p: Int) => [] as [Int]
    print let a = [1, ..[]] in first(a) + 1
    print let b = [([]), [2]] in first(first(rest(b))) + 1
    print let c = if true then [] else [] in c
    """
  stdout = """
    -- explicit program
    let none: fn(Int) -> [Int] = check<fn(_) -> [Int#1]>(fn(p: Int) -> [Any] => [])
    let typed: fn(Int) -> [Int] = fn(p: Int) -> [Int] => []
    print let a: [Any] = [1, ..[]] in check<Int#2>(first(a)) + 1
    print let b: [[Int]] = [[], [2]] in first(first(rest(b))) + 1
    print let c: [Any] = if true then [] else [] in c

    -- checked boundaries
    #1 at 1:30, the value of none: fn(Int) -> [Any] is used as fn(Int) -> [Int]
    #2 at 3:28, an operand of `+`: Any is used as Int

    """
  expect_result("-n", script, CommandResult { stdout })
}
