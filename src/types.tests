import ./parser
import ./some_types { SomeType }

test "types are consistent where they agree apart from Any" {
  pricing = function_type(:text, :int)
  expect are_consistent(pricing, :untyped)
  expect are_consistent(pricing, function_type(:untyped, :int))
  expect not are_consistent(pricing, function_type(:untyped, :text))
  expect not are_consistent(pricing, function_type(:int, :untyped))
  expect not are_consistent(pricing, :int)
  expect not are_consistent(:bool, :int)
}

test "list types agree if their item types do" {
  expect are_consistent(list_type(:int), list_type(:untyped))
  expect not are_consistent(list_type(:int), list_type(:text))
  expect not are_consistent(list_type(:untyped), :int)
}

fn parsed(written: Str) -> Type { parser.parse("let x: {written} = 1")[0].declared }

test "record types agree if they have the same names, in any order, with types that agree" {
  listing = parsed(`{price: Int, name: Text}`)
  expect listing.written() == `{name: Text, price: Int}`
  expect are_consistent(listing, parsed(`{name: Any, price: Int}`))
  other = each(`{price: Int}`, `{name: Int, price: Int}`, `{name: Text, price: Int, sold: Any}`)
  expect not are_consistent(listing, parsed(other))
}

fn is_usable(from: Str, to: Str) -> Bool { parsed(from).can_be_used_as(parsed(to)) }

test "a record may have more fields than are asked for, at any depth" {
  place =
    each("HERE", "[HERE]", `{seller: [HERE]}`, "fn(Int) -> HERE", "fn(fn(HERE) -> Int) -> Int")
  more = place.replace("HERE", each(`{name: Text, price: Int}`, `{name: Text, price: Any}`))
  fewer = place.replace("HERE", `{price: Int}`)
  expect is_usable(more, fewer) and not is_usable(fewer, more)
  expect not is_usable(more, place.replace("HERE", each(`{name: Int}`, `{price: Int, sold: Any}`)))

  // For a parameter, it's the other way round.
  expect is_usable("fn({fewer}) -> Int", "fn({more}) -> Int")
  expect not is_usable("fn({more}) -> Int", "fn({fewer}) -> Int")
}

fn sealed(written: Str) -> Type {
  :sealed_record(parsed(written).fields() else panic("only a record can be sealed"))
}

test "a sealed record can only be used as a sealed one" {
  offer = sealed(`{from: Int, to: Int}`)
  expect parsed(each("Any", `{from: Int, to: Int, rule: fn(Int) -> Int}`)).can_be_used_as(offer)
  expect offer.can_be_used_as(sealed(`{from: Int}`))
  expect not offer.can_be_used_as(parsed(each("Any", `{from: Int}`)))
  expect not list_type(offer).can_be_used_as(:untyped)

  // Untyped code gives this function its record, and gets that one's.
  expect function_type(offer, :int).can_be_used_as(:untyped)
  expect not function_type(:int, offer).can_be_used_as(:untyped)
}

test "two types agree just if each may be used as the other" (x: SomeType, y: SomeType) {
  (a, b) = (x.made(), y.made())
  expect are_consistent(a, b) == (a.can_be_used_as(b) and b.can_be_used_as(a))
}

test "consistency goes both ways, and is equality for types with no Any" (
  x: SomeType,
  y: SomeType,
) {
  (a, b) = (x.made(), y.made())
  expect are_consistent(a, a)
  expect are_consistent(a, b) == are_consistent(b, a)
  if not a.has_any() and not b.has_any() { expect are_consistent(a, b) == (a == b) }
}

test "a function that returns a function is written with several parameters" {
  rule = function_type(:int, :untyped)
  expect function_type(rule, function_type(:text, :bool)).written()
    == "fn(fn(Int) -> Any, Text) -> Bool"
}
