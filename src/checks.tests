import ./fields { Layout }
import ./some_types { SomeType }
import ./types { function_type, list_type, record_type }

// The check for a boundary that's known by its name.
fn named(name: Str, from: Type, to: Type) -> Check {
  at_boundary(Frozen.of(Boundary { span: Span { start: 0, end: 0 }, role: name, from, to }))
}

// The name of the boundary that a value of this kind breaks, or "" if it gets through.
fn Check.blames(self, kind: Kind) -> Text {
  if @gate.broken_by(kind) is some(promise) { promise.boundary.role } else { "" }
}

fn int_to_int() -> Type { function_type(:int, :int) }

test "an untyped value is checked as it enters typed code, and not as it leaves" {
  expect named("in", :untyped, :int).blames(:text) == "in"
  expect named("in", :untyped, :int).blames(:int) == ""
  expect named("out", :int, :untyped).is_empty()
}

test "a typed function that leaves has its arguments checked" {
  check = named("out", int_to_int(), :untyped)
  expect check.gate.is_open() and check.returned().is_empty()
  expect check.argument().gate.broken_by(:text)?.path == [:argument]
}

test "an untyped function that enters has its results checked" {
  check = named("in", :untyped, int_to_int())
  expect check.blames(:int) == "in" and check.argument().is_empty()
  expect check.returned().gate.broken_by(:text)?.path == [:result]
}

test "a list is tested at once, and its items later, by the earliest boundary first" {
  check =
    merge(named("first", :untyped, list_type(:int)), named("second", :untyped, list_type(:text)))

  expect check.blames(:int) == "first" and check.blames(:list) == ""
  expect check.item().blames(:bool) == "first" and check.item().blames(:int) == "second"
  expect named("out", list_type(:int), :untyped).is_empty()
}

// The type of a record whose fields have these names, and are all Any.
fn record_of(names: Str) -> Type {
  written = names.words().map(name => "{name}")
  record_type(Layout.of(written).fill(written.map(_ => Type.untyped)))
}

fn kind_of(names: Str) -> Kind { record_of(names).kind() else panic("a record has a kind") }

test "of several checks for records, the first whose field is missing is blamed" {
  var check = Check {}
  for names in ["b", "a b", "a", "c"] {
    check = merge(check, named(names, :untyped, record_of(names)))
  }

  expect check.gate.promises().map(promise => promise.boundary.role) == ["b", "a b", "c"]
  expect check.blames(kind_of("a b c d")) == "" and check.blames(:list) == "b"
  expect check.blames(kind_of("b")) == "a b" and check.blames(kind_of("a b")) == "c"
}

test "a type needs no check to be used as itself" (same: SomeType) {
  expect named("none", same.made(), same.made()).is_empty()
}

test "of two checks for the same kind, the first is blamed" {
  first = named("first", :untyped, :int)
  expect merge(first, named("second", :untyped, :int)) == first
}

test "of two checks for different kinds, the one that the value breaks first is blamed" {
  merged = merge(named("first", :untyped, :int), named("second", :untyped, :text))
  expect merged.blames(:int) == "second"
  expect merged.blames(:text) == "first" and merged.blames(:bool) == "first"
}

test "an argument meets the outer wrapper first, and a result the inner one" {
  leaving = merge(named("inner", int_to_int(), :untyped), named("outer", int_to_int(), :untyped))
  expect leaving.argument().blames(:text) == "outer"

  entering = merge(named("inner", :untyped, int_to_int()), named("outer", :untyped, int_to_int()))
  expect entering.returned().blames(:text) == "inner"
}

test "it doesn't matter which checks are merged first" (types: [SomeType; 4]) {
  (a, b, c, d) = (types[0].made(), types[1].made(), types[2].made(), types[3].made())
  (first, second, third) = (named("1", a, b), named("2", b, c), named("3", c, d))
  expect merge(merge(first, second), third) == merge(first, merge(second, third))
}

test "a second round trip adds nothing to the first" (a: SomeType, b: SomeType) {
  trip = merge(named("there", a.made(), b.made()), named("back", b.made(), a.made()))
  expect merge(trip, trip) == trip
}

// What's left of the checks for using a `from` as an Any, and then that as a `to`.
fn through_any(from: Type, to: Type) -> Check {
  trim(merge(named("there", from, :untyped), named("back", :untyped, to)), from, to)
}

test "a value that comes back as its own type needs no check" (same: SomeType) {
  expect through_any(same.made(), same.made()).is_empty()
}

test "a check that's sure to fail is kept" {
  expect through_any(:int, :text).blames(:int) == "back"
}

test "only the part of a wrapper that can fail is kept" {
  check = through_any(function_type(:int, :untyped), int_to_int())
  expect check.gate.is_open() and check.argument().is_empty()
  expect check.returned().blames(:text) == "back"
}

test "a record is only tested if its type lacks a field that's wanted" {
  expect through_any(record_of("a b"), record_of("a")).is_empty()

  // It may have more fields than its type names, so this isn't sure to fail.
  wider = through_any(record_of("a"), record_of("a b"))
  expect wider.blames(kind_of("a")) == "back" and wider.blames(kind_of("a b")) == ""
}

test "a wrapper that no function can reach is dropped" {
  expect through_any(int_to_int(), :int).wrapper is none
  expect through_any(:int, int_to_int()).wrapper is none
}

test "a function that's left out is only wrapped if it isn't sealed" {
  sale = record_type(Layout.of(["from", "rule"]).fill([Type.int, int_to_int()]))
  offer = Frozen.of(Layout.of(["from"]).fill([Type.int]))
  expect named("out", sale, :record(offer)).field("rule").argument().blames(:text) == "out"
  expect named("out", sale, :sealed_record(offer)).is_empty()
  expect through_any(sale, :sealed_record(offer)).is_empty()
}
