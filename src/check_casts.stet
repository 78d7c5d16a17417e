// How one check stands for a whole list of casts, and goes on doing so when it's merged or trimmed.
part of checks

pub spec fn Promise.site(self) -> Site { Site { boundary: @boundary, path: @path } }

// Whether the check stops the same values as the casts do, and blames the same site, where a `from`
// is used as a `to`. That takes the same of each argument, result, item and field.
pub spec fn stands_for(check: Check, row: [Cast], from: Type, to: Type) -> Bool {
  decreases levels_left(check, row, from, to)

  if not stays_sealed(from, to) or not stops_the_same(check.gate, row, from, to) { return false }
  if levels_left(check, row, from, to) == 0 { return true }

  every step: Step {
    if check.gate.can_reach(from, step) {
      stands_for(
        check.at(step),
        on_step(row, step),
        supplied(from, to, step),
        supplied(to, from, step),
      )
    }
  }
}

// The part of `stands_for` that's left once a value of this kind is through the gate.
pub spec fn stands_inside(check: Check, row: [Cast], kind: Kind, from: Type, to: Type) -> Bool {
  every step: Step {
    if kind.may_have(step) {
      stands_for(
        check.at(step),
        on_step(row, step),
        supplied(from, to, step),
        supplied(to, from, step),
      )
    }
  }
}

pub spec fn stops_the_same(gate: Gate, row: [Cast], from: Type, to: Type) -> Bool {
  every kind: Kind {
    not from.admits(kind)
      or if gate.broken_by(kind) is some(promise) {
        first_to_fail(row, kind) == promise.site()
      } else {
        first_to_fail(row, kind) is none and to.admits(kind)
      }
  }
}

// At 0, no side asks for any kind of value, and nothing inside one is tested.
pub spec fn levels_left(check: Check, row: [Cast], from: Type, to: Type) -> Int {
  depth(check) + casts.weight(row) + from.weight() + to.weight()
}

pub proof fn what_gets_through_passes_the_casts(
  check: Check,
  row: [Cast],
  kind: Kind,
  from: Type,
  to: Type,
) {
  require stands_for(check, row, from, to), lets_through(check, from, kind)
  claim first_to_fail(row, kind) is none and to.admits(kind)
  claim stands_inside(check, row, kind, from, to)

  if levels_left(check, row, from, to) == 0 {
    prove every step: Step {
      stands_for(Check {}, on_step(row, step), supplied(from, to, step), supplied(to, from, step))
    } by {
      casts.weightless_casts_pass(on_step(row, step))
    }
  }
}

pub proof fn no_check_stands_for_no_casts(same: Type) {
  about stands_for(Check {}, [], same, same)

  decreases same.weight()

  claim stands_for(Check {}, [], same, same)

  if same.weight() > 0 {
    prove every step: Step { stands_for(Check {}, [], same.at(step), same.at(step)) } by {
      no_check_stands_for_no_casts(same.at(step))
    }
  }
}

proof fn a_boundary_stands_for_its_cast(check: Check, cast: Cast) {
  require is_between(check, cast.from, cast.to, cast.site)
  decreases cast.from.weight() + cast.to.weight()
  claim stands_for(check, [cast], cast.from, cast.to)

  if cast.from.weight() + cast.to.weight() > 0 {
    prove every step: Step {
      stands_for(
        check.at(step),
        on_step([cast], step),
        supplied(cast.from, cast.to, step),
        supplied(cast.to, cast.from, step),
      )
    } by {
      a_boundary_stands_for_its_cast(check.at(step), cast.at(step))
    }
  }
}

pub proof fn a_merge_stands_for_both(
  merged: Check,
  first: Check,
  second: Check,
  earlier: [Cast],
  later: [Cast],
  a: Type,
  b: Type,
  c: Type,
) {
  require is_merge(merged, first, second)
  require stands_for(first, earlier, a, b), stands_for(second, later, b, c)
  decreases levels_left(merged, earlier + later, a, c)
  claim stands_for(merged, earlier + later, a, c)

  casts.casts_in_a_row(earlier, later)
  prove stops_the_same(merged.gate, earlier + later, a, c)
  if levels_left(merged, earlier + later, a, c) > 0 {
    each_step_is_merged(merged, first, second)
    prove every kind: Kind {
      if lets_through(merged, a, kind) { stands_inside(merged, earlier + later, kind, a, c) }
    } by {
      what_gets_through_passes_the_casts(first, earlier, kind, a, b)
      what_gets_through_passes_the_casts(second, later, kind, b, c)
      prove every step: Step {
        if kind.may_have(step) {
          stands_for(
            merged.at(step),
            on_step(earlier + later, step),
            supplied(a, c, step),
            supplied(c, a, step),
          )
        }
      } by {
        casts.wrappers_in_a_row(earlier, later, step)
        a_merge_stands_for_both(
          merged.at(step),
          leading(first, second, step),
          leading(second, first, step),
          on_step(if step is :argument { later } else { earlier }, step),
          on_step(if step is :argument { earlier } else { later }, step),
          supplied(a, c, step),
          b.at(step),
          supplied(c, a, step),
        )
      }
    }
  }
}

// The same for a value that's through both gates, and keeps only the wrappers.
pub proof fn merged_wrappers_stand_for_both(
  merged: Check,
  first: Check,
  second: Check,
  earlier: [Cast],
  later: [Cast],
  kind: Kind,
  a: Type,
  b: Type,
  c: Type,
) {
  require is_merge_inside(merged, first, second)
  require stands_inside(first, earlier, kind, a, b), stands_inside(second, later, kind, b, c)
  claim stands_inside(merged, earlier + later, kind, a, c)

  prove every step: Step {
    if kind.may_have(step) {
      stands_for(
        merged.at(step),
        on_step(earlier + later, step),
        supplied(a, c, step),
        supplied(c, a, step),
      )
    }
  } by {
    casts.wrappers_in_a_row(earlier, later, step)
    a_merge_stands_for_both(
      merged.at(step),
      leading(first, second, step),
      leading(second, first, step),
      on_step(if step is :argument { later } else { earlier }, step),
      on_step(if step is :argument { earlier } else { later }, step),
      supplied(a, c, step),
      b.at(step),
      supplied(c, a, step),
    )
  }
}

pub proof fn a_trim_stands_for_the_same(
  trimmed: Check,
  check: Check,
  row: [Cast],
  from: Type,
  to: Type,
) {
  require is_trim(trimmed, check, from, to), stands_for(check, row, from, to)
  decreases levels_left(trimmed, row, from, to)
  claim stands_for(trimmed, row, from, to)

  if levels_left(trimmed, row, from, to) > 0 {
    prove every kind: Kind {
      if lets_through(trimmed, from, kind) { stands_inside(trimmed, row, kind, from, to) }
    } by {
      what_gets_through_passes_the_casts(check, row, kind, from, to)
      prove every step: Step {
        if kind.may_have(step) {
          stands_for(
            trimmed.at(step),
            on_step(row, step),
            supplied(from, to, step),
            supplied(to, from, step),
          )
        }
      } by {
        a_trim_stands_for_the_same(
          trimmed.at(step),
          check.at(step),
          on_step(row, step),
          supplied(from, to, step),
          supplied(to, from, step),
        )
      }
    }
  }
}
