// What checks would be if none were merged or dropped: a list of casts, with one for each boundary.
// This is only for proofs, and knows nothing of gates or wrappers.
import ./checks { Boundary }
import ./types { Kind, Step, Type, supplied }

// What a failure blames: a boundary, and the way from the value that crossed it to the wrong one.
pub spec data Site { boundary: Frozen<Boundary>, path: List<Step> }

pub spec data Cast { from: Type, to: Type, site: Site }

pub spec fn cast_at(boundary: Frozen<Boundary>) -> Cast {
  Cast { from: boundary.from, to: boundary.to, site: Site { boundary, path: [] } }
}

// The cast of the value that's one step in.
pub spec fn Cast.at(self, step: Step) -> Cast {
  Cast {
    from: supplied(@from, @to, step),
    to: supplied(@to, @from, step),
    site: @site.further(step),
  }
}

pub spec fn Site.further(self, step: Step) -> Site { Site { ..self, path: @path + [step] } }

// A value goes through the casts in order, until one wants a type that it doesn't have. No value
// ever comes to a cast for a sealed function's argument, so that one needs no test.
pub spec fn first_to_fail(casts: [Cast], kind: Kind) -> Site? {
  if casts.is_empty() { return none }
  wanted = casts[0].to
  if wanted is :nothing or wanted.admits(kind) {
    first_to_fail(casts[1..], kind)
  } else {
    casts[0].site
  }
}

// Each cast that a function, a list or a record goes through wraps it. An argument meets the last
// one first. A result, an item or a field meets the earliest first.
pub spec fn on_step(wrappers: [Cast], step: Step) -> [Cast] {
  claim weight(result) <= max(weight(wrappers) - 1, 0)

  if wrappers.is_empty() { return [] }
  in_order([wrappers[0].at(step)], on_step(wrappers[1..], step), step)
}

// The casts of the value that's one step in, from those of an earlier wrapper and of a later one.
pub spec fn in_order(earlier: [Cast], later: [Cast], step: Step) -> [Cast] {
  if step is :argument { later + earlier } else { earlier + later }
}

// This falls with each step, so a proof can go by induction on it.
pub spec fn weight(casts: [Cast]) -> Int {
  claim result >= 0

  casts.sum(cast => cast.from.weight() + cast.to.weight())
}

pub proof fn casts_in_a_row(first: [Cast], second: [Cast]) {
  claim every kind: Kind {
    first_to_fail(first + second, kind)
      == (first_to_fail(first, kind) else first_to_fail(second, kind))
  }

  if not first.is_empty() { casts_in_a_row(first[1..], second) }
}

pub proof fn wrappers_in_a_row(first: [Cast], second: [Cast], step: Step) {
  claim on_step(first + second, step) == in_order(on_step(first, step), on_step(second, step), step)

  if not first.is_empty() { wrappers_in_a_row(first[1..], second, step) }
}

// Casts that mention no kind take every value.
pub proof fn weightless_casts_pass(casts: [Cast]) {
  require weight(casts) == 0
  claim every kind: Kind { first_to_fail(casts, kind) is none }

  if not casts.is_empty() { weightless_casts_pass(casts[1..]) }
}
