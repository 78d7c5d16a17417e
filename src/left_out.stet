// Finds the field that a use leaves out of a record's type, and the fully typed code that would
// need a check for one.
//
// Untyped code may read such a field, so a typed function inside it has to be wrapped. But fully
// typed code gets no checks.
import ./boundaries { Boundaries, described }
import ./checks { Check, leaves_out, type_at }
import ./fields { Names }
import ./fully_typed { has_no_checks, has_no_any_inside }
import ./seals { Seals }
import ./source { Rejection, Span }
import ./terms { CompiledStatement, Term }
import ./types { Step, Type, fits, supplied }

// The field that the path goes into, if one side's record type names it and the other's doesn't.
pub fn field_on(path: [Step], from: Type, to: Type) -> Text? {
  claim every at in 0..path.size {
    if leaves_out(from, to, path, at) { result is some(name) and path[at] == :field(name) }
  }

  claim result is none or any at in 0..path.size { leaves_out(from, to, path, at) }
  claim if loses_type(from, to, path) or loses_type(to, from, path) { result is not none }

  step = try path.first()
  prove every at in 1..path.size {
    leaves_out(from, to, path, at) == leaves_out(from.at(step), to.at(step), path[1..], at - 1)
  }

  if step is :field(name)
      and from.fields() is some(given)
      and to.fields() is some(asked)
      and given.names.has(name) != asked.names.has(name) {
    return name
  }

  field_on(path[1..], from.at(step), to.at(step))
}

// Whether one side's type has no Any, and still says nothing of a value that the other side types.
spec fn loses_type(own: Type, other: Type, path: [Step]) -> Bool {
  (fits(own, other) or fits(other, own))
    and own.has_no_any()
    and type_at(own, path) is :untyped
    and type_at(other, path).kind() is not none
}

pub fn has_checks(term: Term) -> Bool {
  claim result == not has_no_checks(term)

  (term.action is :checked(_, check, _) and not check.is_empty())
    or term.parts().any(part => has_checks(part.value))
}

// Whether there's an Any in the type of any part. Merging checks can hide one.
pub fn has_any_inside(unmerged: Term) -> Bool {
  claim result == not has_no_any_inside(unmerged)

  unmerged.gives.has_any() or unmerged.parts().any(part => has_any_inside(part.value))
}

// Why a fully typed statement that has checks is rejected.
pub fn rejection(statement: CompiledStatement, found: Seals) -> Rejection {
  boundary = Boundaries.of([statement]).in_order.first() else panic("each check has a boundary")
  message = "{described(boundary.value)}, which leaves out a function that untyped code may call"
    + ": to have it checked, write `as Any` after this"
  uses =
    narrowed_in(statement.term, boundary.span).filter_map(names => found.first_leak(names.value))
  first = uses.min_by(use => use.place()) else panic("a sealed record needs no check")
  cause = (first, "this is where such a record may reach untyped code")
  Rejection { span: boundary.span, message, cause }
}

// The names in each record type that leaves out a field for which this boundary has a test.
fn narrowed_in(term: Term, boundary: Span) -> List<Frozen<Names>> {
  inside = term.parts().flat_map(part => narrowed_in(part.value, boundary))
  :checked(inner, check, _) = term.action else return inside
  inside + narrowed_by(check, inner.gives, term.gives, boundary)
}

// This goes by the types on either side of the merged check. If a later boundary leaves out the
// whole record, it's that one's type that has to reach untyped code.
fn narrowed_by(check: Check, from: Type, to: Type, boundary: Span) -> List<Frozen<Names>> {
  var narrowed = List<Frozen<Names>>(), own: Frozen<Names>? = none
  for step in check.steps().filter(step => has_test(check.at(step), boundary)) {
    if step is :field(name) and to.fields() is some(asked) and not asked.names.has(name) {
      own = asked.names
    } else {
      narrowed += narrowed_by(
        check.at(step),
        supplied(from, to, step),
        supplied(to, from, step),
        boundary,
      )
    }
  }

  if own is some(names) { narrowed.push(names) }
  narrowed
}

fn has_test(check: Check, boundary: Span) -> Bool {
  check.gate.promises().any(promise => promise.boundary.span == boundary)
    or check.steps().any(step => has_test(check.at(step), boundary))
}
