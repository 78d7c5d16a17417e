// Finds the fully typed code that would need a check, because it leaves out a record's field.
//
// Untyped code may read such a field, so a typed function inside it has to be wrapped. But fully
// typed code gets no checks.
import ./boundaries { Boundaries, described }
import ./fully_typed { has_no_checks, is_typed_term }
import ./source { Rejection }
import ./terms { Item, Term }

pub fn has_checks(term: Term) -> Bool {
  claim result == not has_no_checks(term)

  (term.action is :checked(_, check, _) and not check.is_empty())
    or term.parts().any(part => has_checks(part.value))
}

// Whether there's an Any in the type of any part. Merging checks can hide one.
pub fn has_any(unmerged: Term) -> Bool {
  claim result == not is_typed_term(unmerged)

  not unmerged.gives.is_fully_typed() or unmerged.parts().any(part => has_any(part.value))
}

// Why a fully typed statement that has checks is rejected.
pub fn rejection(item: Item) -> Rejection {
  boundary = Boundaries.of([item]).in_order.first() else panic("each check has a boundary")
  message = "{described(boundary.value)}, which leaves out a function that untyped code may call"
    + ": to have it checked, write `as Any` after this"
  Rejection { span: boundary.span, message }
}
