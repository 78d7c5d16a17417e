import ./types { function_type, list_type }

// The check for a boundary that's known by its name.
fn named(name: Str, from: Type, to: Type) -> Check {
  at_boundary(Frozen.of(Boundary { span: Span { start: 0, end: 0 }, role: name, from, to }))
}

// The name of the boundary that a value of this kind breaks, or "" if it gets through.
fn Check.blames(self, kind: Kind) -> Text {
  if @gate.broken_by(kind) is some(promise) { promise.boundary.role } else { "" }
}

fn int_to_int() -> Type { function_type(:int, :int) }

test "an untyped value is checked as it enters typed code, and not as it leaves" {
  expect named("in", :untyped, :int).blames(:text) == "in"
  expect named("in", :untyped, :int).blames(:int) == ""
  expect named("out", :int, :untyped).is_empty()
}

test "a typed function that leaves has its arguments checked" {
  check = named("out", int_to_int(), :untyped)
  expect check.gate is :open and check.returned().is_empty()
  expect check.argument().gate.broken_by(:text)?.path == [:argument]
}

test "an untyped function that enters has its results checked" {
  check = named("in", :untyped, int_to_int())
  expect check.blames(:int) == "in" and check.argument().is_empty()
  expect check.returned().gate.broken_by(:text)?.path == [:result]
}

test "a list is tested at once, and its items later, by the earliest boundary first" {
  check =
    merge(named("first", :untyped, list_type(:int)), named("second", :untyped, list_type(:text)))

  expect check.blames(:int) == "first" and check.blames(:list) == ""
  expect check.item().blames(:bool) == "first" and check.item().blames(:int) == "second"
  expect named("out", list_type(:int), :untyped).is_empty()
}

test "a type needs no check to be used as itself" (same: Type) {
  expect named("none", same, same).is_empty()
}

test "of two checks for the same kind, the first is blamed" {
  first = named("first", :untyped, :int)
  expect merge(first, named("second", :untyped, :int)) == first
}

test "of two checks for different kinds, the one that the value breaks first is blamed" {
  merged = merge(named("first", :untyped, :int), named("second", :untyped, :text))
  expect merged.blames(:int) == "second"
  expect merged.blames(:text) == "first" and merged.blames(:bool) == "first"
}

test "an argument meets the outer wrapper first, and a result the inner one" {
  leaving = merge(named("inner", int_to_int(), :untyped), named("outer", int_to_int(), :untyped))
  expect leaving.argument().blames(:text) == "outer"

  entering = merge(named("inner", :untyped, int_to_int()), named("outer", :untyped, int_to_int()))
  expect entering.returned().blames(:text) == "inner"
}

test "it doesn't matter which checks are merged first" (a: Type, b: Type, c: Type, d: Type) {
  (first, second, third) = (named("1", a, b), named("2", b, c), named("3", c, d))
  expect merge(merge(first, second), third) == merge(first, merge(second, third))
}

test "a second round trip adds nothing to the first" (a: Type, b: Type) {
  trip = merge(named("there", a, b), named("back", b, a))
  expect merge(trip, trip) == trip
}

// What's left of the checks for using a `from` as an Any, and then that as a `to`.
fn through_any(from: Type, to: Type) -> Check {
  trim(merge(named("there", from, :untyped), named("back", :untyped, to)), from, to)
}

test "a value that comes back as its own type needs no check" (same: Type) {
  expect through_any(same, same).is_empty()
}

test "a check that's sure to fail is kept" {
  expect through_any(:int, :text).blames(:int) == "back"
}

test "only the part of a wrapper that can fail is kept" {
  check = through_any(function_type(:int, :untyped), int_to_int())
  expect check.gate is :open and check.argument().is_empty()
  expect check.returned().blames(:text) == "back"
}

test "a wrapper that no function can reach is dropped" {
  expect through_any(int_to_int(), :int).wrapper is none
  expect through_any(:int, int_to_int()).wrapper is none
}
