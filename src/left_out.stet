// The message for fully typed code that leaves out a function which untyped code may call.
// compiler_passes.stet says how such code is found.
import ./boundaries { Boundaries, described }
import ./checks { Check }
import ./fields { Names }
import ./seals { Seals }
import ./source { Rejection, Span }
import ./terms { CompiledStatement, Term }
import ./types { Type, supplied }

// Points at the first boundary that has a check in this statement, and at the use that keeps its
// record from being sealed.
pub fn rejection(statement: CompiledStatement, found: Seals) -> Rejection {
  boundary = Boundaries.of([statement]).in_order.first() else panic("each check has a boundary")
  message = "{described(boundary.value)}, which leaves out a function that untyped code may call"
    + ": to have it checked, write `as Any` after this"
  uses =
    narrowed_in(statement.term, boundary.span).filter_map(names => found.first_leak(names.value))
  first = uses.min_by(use => use.place()) else panic("a sealed record needs no check")
  cause = (first, "this is where such a record may reach untyped code")
  Rejection { span: boundary.span, message, cause }
}

// The names in each record type that leaves out a field for which this boundary has a test.
fn narrowed_in(term: Term, boundary: Span) -> List<Frozen<Names>> {
  inside = term.parts().flat_map(part => narrowed_in(part.value, boundary))
  :checked(inner, check, _) = term.action else return inside
  inside + narrowed_by(check, inner.gives, term.gives, boundary)
}

// This goes by the types on either side of the merged check. If a later boundary leaves out the
// whole record, it's that one's type that has to reach untyped code.
fn narrowed_by(check: Check, from: Type, to: Type, boundary: Span) -> List<Frozen<Names>> {
  var narrowed = List<Frozen<Names>>(), own: Frozen<Names>? = none
  for step in check.steps().filter(step => has_test(check.at(step), boundary)) {
    if step is :field(name) and to.fields() is some(asked) and not asked.names.has(name) {
      own = asked.names
    } else {
      narrowed += narrowed_by(
        check.at(step),
        supplied(from, to, step),
        supplied(to, from, step),
        boundary,
      )
    }
  }

  if own is some(names) { narrowed.push(names) }
  narrowed
}

fn has_test(check: Check, boundary: Span) -> Bool {
  check.gate.promises().any(promise => promise.boundary.span == boundary)
    or check.steps().any(step => has_test(check.at(step), boundary))
}
