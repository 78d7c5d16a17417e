// Runs the real main on scripts whose records have more fields than are asked for.
import server/scenarios { CommandResult }
import ./main { expect_result, expect_run }

// In typed code.

test "a typed record with more fields than are asked for gets no checks" with scenarios {
  script = """
    fn price_of(listing: \{price: Int}) -> Int = listing.price
    let lamp: \{name: Text, price: Int} = \{name: "lamp", price: 40}
    print price_of(lamp) + price_of(\{name: "cup", price: 2})
    """
  stdout = """
    -- explicit program
    fn price_of(listing: \{price: Int}) -> Int =
      listing.price

    let lamp: \{name: Text, price: Int} = \{name: "lamp", price: 40}
    print price_of(lamp) + price_of(\{name: "cup", price: 2})

    -- checked boundaries
    none

    -- output
    42

    """
  expect_result("", script, CommandResult { stdout })
}

test "a record may have more fields in a list, a field or a function's type" with scenarios {
  script = """
    fn total(stall: [\{price: Int}]) -> Int = if empty(stall) then 0 else first(stall).price + total(rest(stall))
    fn price_of(listing: \{price: Int}) -> Int = listing.price
    fn town(listing: \{seller: \{town: Text}}) -> Text = listing.seller.town
    fn cup(price: Int) -> \{name: Text, price: Int} = \{name: "cup", price: price}
    let stall: [\{name: Text, price: Int}] = [cup(2), \{name: "lamp", price: 40}]
    let radio: \{price: Int, seller: \{id: Int, town: Text}} = \{price: 15, seller: \{id: 7, town: "Ely"}}
    let make: fn(Int) -> \{price: Int} = cup
    let worth: fn(\{name: Text, price: Int}) -> Int = price_of
    print total(stall)
    print total([radio, ..stall])
    print town(radio)
    print make(3)
    print worth(cup(5))
    """
  expect_run(script, 0, "42\n57\nEly\n\{name: \"cup\", price: 3}\n5\n", "")
}

// Their checks.

test "a record keeps the fields that its type leaves out" with scenarios {
  script = """
    fn dearer(a: \{price: Int}, b: \{price: Int}) -> \{price: Int} = if a.price >= b.price then a else b
    fn name_of(listing) = listing.name
    let lamp: \{name: Text, price: Int, tags: [Text]} = \{name: "lamp", price: 40, tags: ["brass"]}
    let best: \{price: Int} = dearer(\{price: 2}, lamp)
    print best
    print best == \{price: 40}
    print name_of(best)
    let again: \{name: Int} = best as Any
    print again.name
    """
  report = """
    failed: field name of this record has to be Int, but is "lamp"
      8 | let again: \{name: Int} = best as Any
        |                          ^^^^^^^^^^^
      boundary: the value of again: Any is used as \{name: Int}
      to blame: the underlined code
    """
  expect_run(script, 1, "\{name: \"lamp\", price: 40, tags: [\"brass\"]}\nfalse\nlamp\n", report)
}

test "a field that's asked for is checked, in a record that has more" with scenarios {
  script = """
    fn price_of(listing: \{price: Int}) -> Int = listing.price
    let lamp: \{name: Text, price: Any} = \{name: "lamp", price: 40}
    let radio: \{name: Text, price: Any} = \{name: "radio", price: "make an offer"}
    print price_of(lamp)
    print price_of(radio)
    """
  report = """
    failed: field price of this record has to be Int, but is "make an offer"
      5 | print price_of(radio)
        |                ^^^^^
      boundary: argument 1 of price_of: \{name: Text, price: Any} is used as \{price: Int}
      to blame: the underlined code
    """
  expect_run(script, 1, "40\n", report)
}

test "a field that's asked for is its own boundary, in a written record that has more"
    with scenarios {
  script = """
    fn sold(listing: \{price: Int, sold: Bool}) -> Bool = listing.sold
    let asked = "make an offer"
    print sold(\{name: asked, price: 40, sold: true})
    print sold(\{name: "radio", price: asked, sold: false})
    """
  report = """
    failed: this has to be Int, but is "make an offer"
      4 | print sold(\{name: "radio", price: asked, sold: false})
        |                                   ^^^^^
      boundary: field price of argument 1 of sold: Any is used as Int
      to blame: the underlined code
    """
  expect_run(script, 1, "true\n", report)
}

// What's still rejected.

test "a function that needs more fields than it would be given is rejected" with scenarios {
  script = """
    fn label(listing: \{name: Text, price: Int}) -> Text = listing.name
    fn tag(labeller: fn(\{price: Int}) -> Text) -> Text = labeller(\{price: 40})
    print tag(label)
    """
  report = `<stdin>:3:11: argument 1 of tag has to be fn({price: Int}) -> Text, but this is fn({name: Text, price: Int}) -> Text`
  expect_run(script, 3, "", report)
}

test "a field that the type leaves out can't be read" with scenarios {
  script = """
    let lamp: \{name: Text, price: Int} = \{name: "lamp", price: 40}
    let priced: \{price: Int} = lamp
    print priced.name
    """
  report = `<stdin>:3:7: this is {price: Int}, which has no field name`
  expect_run(script, 3, "", report)
}

test "records whose types have different names can't be compared" with scenarios {
  script = """
    let lamp: \{name: Text, price: Int} = \{name: "lamp", price: 40}
    let priced: \{price: Int} = lamp
    print lamp == priced
    """
  report = `<stdin>:3:7: {name: Text, price: Int} can't be compared with {price: Int}`
  expect_run(script, 3, "", report)
}
