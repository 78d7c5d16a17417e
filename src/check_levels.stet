// What `between`, `merge` and `trim` give, level by level.
part of checks

// Whether the check tests a value just where it comes from Any, and blames the site of that value.
spec fn is_between(check: Check, from: Type, to: Type, site: Site) -> Bool {
  decreases from.weight() + to.weight()

  if not stays_sealed(from, to) { return false }
  if from.weight() + to.weight() == 0 { return check.is_empty() }
  has_right_gate = every kind: Kind {
    if check.gate.broken_by(kind) is some(promise) {
      from is :untyped and not to.admits(kind) and promise.site() == site
    } else {
      not from.admits(kind) or to.admits(kind)
    }
  }

  has_right_gate and every step: Step {
    is_between(
      check.at(step),
      supplied(from, to, step),
      supplied(to, from, step),
      site.further(step),
    )
  }
}

proof fn what_is_sealed_needs_no_check(from: Type, to: Type, site: Site) {
  require from is :nothing or to is :sealed
  decreases from.weight() + to.weight()
  claim is_between(Check {}, from, to, site)

  if from.weight() + to.weight() > 0 {
    prove every step: Step {
      is_between(Check {}, supplied(from, to, step), supplied(to, from, step), site.further(step))
    } by {
      what_is_sealed_needs_no_check(
        supplied(from, to, step),
        supplied(to, from, step),
        site.further(step),
      )
    }
  }
}

proof fn a_boundary_stops_the_wrong_values(
  check: Check,
  from: Type,
  to: Type,
  site: Site,
  path: [Step],
  kind: Kind,
) {
  require is_between(check, from, to, site)
  decreases path.size
  claim if supplier_type(from, to, path).admits(kind) {
    (broken_at(check, path, kind) is none) == supplier_type(to, from, path).admits(kind)
  }

  claim if broken_at(check, path, kind) is some(promise) {
    promise.boundary == site.boundary and promise.path == site.path + path
  }

  if not path.is_empty() {
    step = path[0]
    a_boundary_stops_the_wrong_values(
      check.at(step),
      supplied(from, to, step),
      supplied(to, from, step),
      site.further(step),
      path[1..],
      kind,
    )
  }
}

// Of two stacked checks, the part that meets the value one step in first.
pub spec fn leading(first: Check, second: Check, step: Step) -> Check {
  if step is :argument { second.at(step) } else { first.at(step) }
}

pub spec fn is_merge(merged: Check, first: Check, second: Check) -> Bool {
  decreases depth(merged) + depth(first) + depth(second)

  has_both_gates = every kind: Kind {
    merged.gate.broken_by(kind) == (first.gate.broken_by(kind) else second.gate.broken_by(kind))
  }

  if not has_both_gates { return false }
  if merged.wrapper is none and first.wrapper is none and second.wrapper is none { return true }

  every step: Step {
    is_merge(merged.at(step), leading(first, second, step), leading(second, first, step))
  }
}

// The part of `is_merge` that's about the wrappers.
pub spec fn is_merge_inside(merged: Check, first: Check, second: Check) -> Bool {
  every step: Step {
    is_merge(merged.at(step), leading(first, second, step), leading(second, first, step))
  }
}

pub proof fn each_step_is_merged(merged: Check, first: Check, second: Check) {
  require is_merge(merged, first, second)
  claim is_merge_inside(merged, first, second)
}

pub proof fn merging_nothing(check: Check) {
  decreases depth(check)
  claim is_merge(check, check, Check {}) and is_merge(check, Check {}, check)

  if check.wrapper is not none {
    prove every step: Step {
      is_merge(check.at(step), check.at(step), Check {})
        and is_merge(check.at(step), Check {}, check.at(step))
    } by {
      merging_nothing(check.at(step))
    }
  }
}

pub spec fn is_trim(trimmed: Check, check: Check, from: Type, to: Type) -> Bool {
  decreases depth(trimmed) + depth(check)

  has_same_gate = every kind: Kind {
    not from.admits(kind) or trimmed.gate.broken_by(kind) == check.gate.broken_by(kind)
  }

  if not has_same_gate { return false }
  if trimmed.wrapper is none and check.wrapper is none { return true }

  every step: Step {
    if check.gate.can_reach(from, step) {
      is_trim(trimmed.at(step), check.at(step), supplied(from, to, step), supplied(to, from, step))
    }
  }
}
