// What checks would be if none were merged or dropped: a list of casts, with one for each boundary.
// This is only for proofs, and knows nothing of gates or wrappers.
import ./checks { Boundary }
import ./types { Kind, Step, Type }

// What a failure blames: a boundary, and the way from the value that crossed it to the wrong one.
pub spec data Site { boundary: Frozen<Boundary>, path: List<Step> }

pub spec data Cast { from: Type, to: Type, site: Site }

pub spec fn cast_at(boundary: Frozen<Boundary>) -> Cast {
  Cast { from: boundary.from, to: boundary.to, site: Site { boundary, path: [] } }
}

// An argument crosses the boundary the other way.
pub spec fn Cast.argument(self) -> Cast {
  Cast { from: @to.parameter(), to: @from.parameter(), site: @site.further(:argument) }
}

pub spec fn Cast.returned(self) -> Cast {
  Cast { from: @from.returned(), to: @to.returned(), site: @site.further(:result) }
}

pub spec fn Site.further(self, step: Step) -> Site { Site { ..self, path: @path + [step] } }

// A value goes through the casts in order, until one wants a type that it doesn't have.
pub spec fn first_to_fail(casts: [Cast], kind: Kind) -> Site? {
  if casts.is_empty() { return none }
  if casts[0].to.admits(kind) { first_to_fail(casts[1..], kind) } else { casts[0].site }
}

// Each cast that a function goes through wraps it. An argument meets the last one first.
pub spec fn on_argument(wrappers: [Cast]) -> [Cast] {
  claim weight(result) <= max(weight(wrappers) - 1, 0)

  if wrappers.is_empty() { [] } else { on_argument(wrappers[1..]) + [wrappers[0].argument()] }
}

pub spec fn on_result(wrappers: [Cast]) -> [Cast] {
  claim weight(result) <= max(weight(wrappers) - 1, 0)

  if wrappers.is_empty() { [] } else { [wrappers[0].returned()] + on_result(wrappers[1..]) }
}

// This falls with each step into a function, so a proof can go by induction on it.
pub spec fn weight(casts: [Cast]) -> Int {
  claim result >= 0

  casts.sum(cast => cast.from.height() + cast.to.height())
}

pub proof fn casts_in_a_row(first: [Cast], second: [Cast]) {
  claim every kind: Kind {
    first_to_fail(first + second, kind)
      == (first_to_fail(first, kind) else first_to_fail(second, kind))
  }

  claim on_argument(first + second) == on_argument(second) + on_argument(first)
  claim on_result(first + second) == on_result(first) + on_result(second)

  if not first.is_empty() { casts_in_a_row(first[1..], second) }
}

// Casts that mention no function's type take every argument and every result.
pub proof fn weightless_wrappers_pass(wrappers: [Cast]) {
  require weight(wrappers) == 0
  claim every kind: Kind {
    first_to_fail(on_argument(wrappers), kind) is none
      and first_to_fail(on_result(wrappers), kind) is none
  }

  if not wrappers.is_empty() {
    (inner, rest) = (wrappers[0], wrappers[1..])
    prove weight(rest) == 0 and inner.from.height() == 0 and inner.to.height() == 0
    weightless_wrappers_pass(rest)
    casts_in_a_row(on_argument(rest), [inner.argument()])
  }
}
