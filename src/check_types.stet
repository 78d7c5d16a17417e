// What a check does for types.
part of checks

// Whether every value of type `from` that gets through the check can be trusted as a `to`. For a
// function, that takes the same of its arguments, in the other direction, and of its results.
pub spec fn converts(check: Check, from: Type, to: Type) -> Bool {
  decreases depth(check) + from.height() + to.height()

  is_right_kind = every kind: Kind { not lets_through(check, from, kind) or to.admits(kind) }
  if not is_right_kind { return false }
  if not lets_through(check, from, :function) { return true }
  if check.wrapper is none and from is :untyped and to is :untyped { return true }

  converts(check.argument(), to.parameter(), from.parameter())
    and converts(check.returned(), from.returned(), to.returned())
}

pub proof fn a_type_converts_to_itself(same: Type) {
  about converts(Check {}, same, same)
  claim converts(Check {}, same, same)
}

// A conversion that needs no check can be added at either end of another.
pub proof fn free_conversions_chain(check: Check, a: Type, b: Type, c: Type) {
  decreases depth(check) + a.height() + b.height() + c.height()
  claim if converts(check, a, b) and converts(Check {}, b, c) { converts(check, a, c) }
  claim if converts(Check {}, a, b) and converts(check, b, c) { converts(check, a, c) }

  if depth(check) + a.height() + b.height() + c.height() > 0 {
    free_conversions_chain(check.argument(), c.parameter(), b.parameter(), a.parameter())
    free_conversions_chain(check.returned(), a.returned(), b.returned(), c.returned())
  }
}
