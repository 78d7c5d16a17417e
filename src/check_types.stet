// What a check does for types.
//
// `stands_for` says more than `converts`, so it's all that the compiler proves. What `converts`
// adds is that it needs no list of casts. A value or a task keeps none as it runs, so this is how
// its type is stated, and why a merge has a second proof here.
part of checks

// Whether every value of type `from` that gets through the check can be trusted as a `to`. That
// takes the same of its results, items or fields, and of its arguments in the other direction.
pub spec fn converts(check: Check, from: Type, to: Type) -> Bool {
  decreases depth(check) + from.weight() + to.weight()

  if not stays_sealed(from, to) { return false }
  if check.wrapper is none and from.weight() + to.weight() == 0 { return true }
  every kind: Kind {
    if lets_through(check, from, kind) {
      to.admits(kind) and every step: Step {
        if kind.may_have(step) {
          converts(check.at(step), supplied(from, to, step), supplied(to, from, step))
        }
      }
    }
  }
}

// The part of `converts` that's left once a value of this kind is through the gate.
pub spec fn converts_inside(check: Check, kind: Kind, from: Type, to: Type) -> Bool {
  every step: Step {
    if kind.may_have(step) {
      converts(check.at(step), supplied(from, to, step), supplied(to, from, step))
    }
  }
}

pub proof fn what_gets_through_is_converted(check: Check, kind: Kind, from: Type, to: Type) {
  require converts(check, from, to), lets_through(check, from, kind)
  claim to.admits(kind) and converts_inside(check, kind, from, to)
}

pub proof fn a_type_converts_to_itself(same: Type) {
  about converts(Check {}, same, same)

  decreases same.weight()

  claim converts(Check {}, same, same)

  if same.weight() > 0 {
    prove every step: Step { converts(Check {}, same.at(step), same.at(step)) } by {
      a_type_converts_to_itself(same.at(step))
    }
  }
}

pub proof fn a_merge_converts(
  merged: Check,
  first: Check,
  second: Check,
  a: Type,
  b: Type,
  c: Type,
) {
  require is_merge(merged, first, second), converts(first, a, b), converts(second, b, c)
  decreases depth(merged) + a.weight() + c.weight()
  claim converts(merged, a, c)

  if depth(merged) + a.weight() + c.weight() > 0 {
    prove every kind: Kind {
      if lets_through(merged, a, kind) { c.admits(kind) and converts_inside(merged, kind, a, c) }
    } by {
      what_gets_through_is_converted(first, kind, a, b)
      what_gets_through_is_converted(second, kind, b, c)
      prove every step: Step {
        if kind.may_have(step) {
          converts(merged.at(step), supplied(a, c, step), supplied(c, a, step))
        }
      } by {
        a_merge_converts(
          merged.at(step),
          leading(first, second, step),
          leading(second, first, step),
          supplied(a, c, step),
          b.at(step),
          supplied(c, a, step),
        )
      }
    }
  }
}

// The same for a value that's through both gates, and keeps only the wrappers.
pub proof fn merged_wrappers_convert(
  merged: Check,
  first: Check,
  second: Check,
  kind: Kind,
  a: Type,
  b: Type,
  c: Type,
) {
  require is_merge_inside(merged, first, second)
  require converts_inside(first, kind, a, b), converts_inside(second, kind, b, c)
  claim converts_inside(merged, kind, a, c)

  prove every step: Step {
    if kind.may_have(step) {
      converts(merged.at(step), supplied(a, c, step), supplied(c, a, step))
    }
  } by {
    a_merge_converts(
      merged.at(step),
      leading(first, second, step),
      leading(second, first, step),
      supplied(a, c, step),
      b.at(step),
      supplied(c, a, step),
    )
  }
}

pub proof fn standing_for_casts_converts(check: Check, row: [Cast], from: Type, to: Type) {
  require stands_for(check, row, from, to)
  decreases depth(check) + from.weight() + to.weight()
  claim converts(check, from, to)

  if depth(check) + from.weight() + to.weight() > 0 {
    prove every kind: Kind {
      if lets_through(check, from, kind) {
        to.admits(kind) and converts_inside(check, kind, from, to)
      }
    } by {
      prove every step: Step {
        if kind.may_have(step) {
          converts(check.at(step), supplied(from, to, step), supplied(to, from, step))
        }
      } by {
        standing_for_casts_converts(
          check.at(step),
          on_step(row, step),
          supplied(from, to, step),
          supplied(to, from, step),
        )
      }
    }
  }
}
