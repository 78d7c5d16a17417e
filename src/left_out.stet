// Finds the fully typed code that would need a check, because it leaves out a record's field.
//
// Untyped code may read such a field, so a typed function inside it has to be wrapped. But fully
// typed code gets no checks.
import ./boundaries { Boundaries, described }
import ./source { Rejection }
import ./terms { Crossing, Item, Term }

// The slot of the first statement that has checks, though it's fully typed. `open` is the same
// program with nothing sealed.
pub fn first_clash(program: [Item], open: [Item]) -> Size? {
  for slot, item in program {
    if has_checks(item.term) and not has_any(open[slot].term) { return slot }
  }

  none
}

fn has_checks(term: Term) -> Bool {
  (term.action is :checked(_, check, _) and not check.is_empty())
    or term.parts().any(part => has_checks(part.value))
}

// Whether there's an Any in the type of any part, or in one that it's used as on the way. The uses
// go first, since they nearly always settle it, and a type can be large.
fn has_any(term: Term) -> Bool { crosses_any(term) or gives_any(term) }

fn crosses_any(term: Term) -> Bool {
  is_through_any(term.crossed) or term.parts().any(part => crosses_any(part.value))
}

fn is_through_any(crossed: Frozen<Crossing>?) -> Bool {
  last = crossed else return false
  not last.from.is_fully_typed() or not last.to.is_fully_typed() or is_through_any(last.earlier)
}

fn gives_any(term: Term) -> Bool {
  not term.gives.is_fully_typed() or term.parts().any(part => gives_any(part.value))
}

// Why a fully typed statement that has checks is rejected.
pub fn rejection(item: Item) -> Rejection {
  boundary = Boundaries.of([item]).in_order.first() else panic("each check has a boundary")
  message = "{described(boundary.value)}, which leaves out a function that untyped code may call"
    + ": to have it checked, write `as Any` after this"
  Rejection { span: boundary.span, message }
}
