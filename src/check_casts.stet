// How one check stands for a whole list of casts, and goes on doing so when it's merged or trimmed.
part of checks

pub spec fn Promise.site(self) -> Site { Site { boundary: @boundary, path: @path } }

// Whether the check stops the same values as the casts do, and blames the same site, where a `from`
// is used as a `to`. For a function, that takes the same of its arguments and of its results.
pub spec fn stands_for(check: Check, row: [Cast], from: Type, to: Type) -> Bool {
  decreases levels_left(check, row, from, to)

  if not stops_the_same(check.gate, row, from, to) { return false }
  if not lets_through(check, from, :function) { return true }
  if levels_left(check, row, from, to) == 0 { return true }

  stands_for(check.argument(), on_argument(row), to.parameter(), from.parameter())
    and stands_for(check.returned(), on_result(row), from.returned(), to.returned())
}

pub spec fn stops_the_same(gate: Gate, row: [Cast], from: Type, to: Type) -> Bool {
  every kind: Kind {
    not from.admits(kind)
      or if gate.broken_by(kind) is some(promise) {
        first_to_fail(row, kind) == promise.site()
      } else {
        first_to_fail(row, kind) is none and to.admits(kind)
      }
  }
}

// At 0, every argument and result is Any on all sides, and nothing tests it.
pub spec fn levels_left(check: Check, row: [Cast], from: Type, to: Type) -> Int {
  depth(check) + casts.weight(row) + from.height() + to.height()
}

pub proof fn stands_for_each_call(check: Check, row: [Cast], from: Type, to: Type) {
  require stands_for(check, row, from, to), lets_through(check, from, :function)
  claim stands_for(check.argument(), on_argument(row), to.parameter(), from.parameter())
  claim stands_for(check.returned(), on_result(row), from.returned(), to.returned())

  if levels_left(check, row, from, to) == 0 { casts.weightless_wrappers_pass(row) }
}

pub proof fn no_check_stands_for_no_casts(same: Type) {
  about stands_for(Check {}, [], same, same)
  claim stands_for(Check {}, [], same, same)
}

// What `merge` gives, level by level.
pub spec fn is_merge(merged: Check, first: Check, second: Check) -> Bool {
  decreases depth(merged) + depth(first) + depth(second)

  has_both_gates = every kind: Kind {
    merged.gate.broken_by(kind) == (first.gate.broken_by(kind) else second.gate.broken_by(kind))
  }

  if not has_both_gates { return false }
  if merged.wrapper is none and first.wrapper is none and second.wrapper is none { return true }

  is_merge(merged.argument(), second.argument(), first.argument())
    and is_merge(merged.returned(), first.returned(), second.returned())
}

proof fn merging_nothing(check: Check) {
  decreases depth(check)
  claim is_merge(check, check, Check {}) and is_merge(check, Check {}, check)

  if check.wrapper is some(wrapper) {
    merging_nothing(wrapper.argument)
    merging_nothing(wrapper.result)
  }
}

pub proof fn a_merge_stands_for_both(
  merged: Check,
  first: Check,
  second: Check,
  earlier: [Cast],
  later: [Cast],
  a: Type,
  b: Type,
  c: Type,
) {
  require is_merge(merged, first, second)
  require stands_for(first, earlier, a, b), stands_for(second, later, b, c)
  decreases levels_left(merged, earlier + later, a, c)
  claim stands_for(merged, earlier + later, a, c)

  casts.casts_in_a_row(earlier, later)
  prove stops_the_same(merged.gate, earlier + later, a, c)
  if lets_through(merged, a, :function) and levels_left(merged, earlier + later, a, c) > 0 {
    stands_for_each_call(first, earlier, a, b)
    stands_for_each_call(second, later, b, c)
    a_merge_stands_for_both(
      merged.argument(),
      second.argument(),
      first.argument(),
      on_argument(later),
      on_argument(earlier),
      c.parameter(),
      b.parameter(),
      a.parameter(),
    )
    a_merge_stands_for_both(
      merged.returned(),
      first.returned(),
      second.returned(),
      on_result(earlier),
      on_result(later),
      a.returned(),
      b.returned(),
      c.returned(),
    )
  }
}

// A function that gets through a check keeps the one that it has, if the new one has no wrapper.
pub proof fn wrapping_stands_for_both(
  kept: Check,
  first: Check,
  second: Check,
  earlier: [Cast],
  later: [Cast],
  a: Type,
  b: Type,
  c: Type,
) {
  require is_merge(kept, first, second) or (kept == first and second.wrapper is none)
  require stands_for(first, earlier, a, b), stands_for(second, later, b, c)
  require a is :function(_, _),
    lets_through(first, a, :function),
    lets_through(second, b, :function)
  claim stands_for(kept, earlier + later, a, c) and lets_through(kept, a, :function)

  if is_merge(kept, first, second) {
    a_merge_stands_for_both(kept, first, second, earlier, later, a, b, c)
  } else {
    casts.casts_in_a_row(earlier, later)
    stands_for_each_call(first, earlier, a, b)
    stands_for_each_call(second, later, b, c)
    merging_nothing(first.argument())  // Keeping this half is the same as merging it with nothing,
    merging_nothing(first.returned())  // and so is keeping this one.
    a_merge_stands_for_both(
      first.argument(),
      Check {},
      first.argument(),
      on_argument(later),
      on_argument(earlier),
      c.parameter(),
      b.parameter(),
      a.parameter(),
    )
    a_merge_stands_for_both(
      first.returned(),
      first.returned(),
      Check {},
      on_result(earlier),
      on_result(later),
      a.returned(),
      b.returned(),
      c.returned(),
    )
  }
}

// What `trim` gives, level by level.
pub spec fn is_trim(trimmed: Check, check: Check, from: Type, to: Type) -> Bool {
  decreases depth(trimmed) + depth(check)

  has_same_gate = every kind: Kind {
    not from.admits(kind) or trimmed.gate.broken_by(kind) == check.gate.broken_by(kind)
  }

  if not has_same_gate { return false }
  if not lets_through(check, from, :function) { return true }
  if trimmed.wrapper is none and check.wrapper is none { return true }

  is_trim(trimmed.argument(), check.argument(), to.parameter(), from.parameter())
    and is_trim(trimmed.returned(), check.returned(), from.returned(), to.returned())
}

pub proof fn a_trim_stands_for_the_same(
  trimmed: Check,
  check: Check,
  row: [Cast],
  from: Type,
  to: Type,
) {
  require is_trim(trimmed, check, from, to), stands_for(check, row, from, to)
  decreases levels_left(trimmed, row, from, to)
  claim stands_for(trimmed, row, from, to)

  if lets_through(trimmed, from, :function) and levels_left(trimmed, row, from, to) > 0 {
    stands_for_each_call(check, row, from, to)
    a_trim_stands_for_the_same(
      trimmed.argument(),
      check.argument(),
      on_argument(row),
      to.parameter(),
      from.parameter(),
    )
    a_trim_stands_for_the_same(
      trimmed.returned(),
      check.returned(),
      on_result(row),
      from.returned(),
      to.returned(),
    )
  }
}
