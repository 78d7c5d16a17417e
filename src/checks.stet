// Checks: how a boundary between two types becomes one, and how two of them merge.
//
// A check is kept in a normal form, so that any number of them in a row merge into one that's no
// deeper than the deepest.
part check_casts, check_levels, check_meaning, check_types

import ./casts { Cast, Site, first_to_fail, on_step }
import ./fields { Fields, no_fields }
import ./gates { Gate }
import ./source { Span }
import ./types { Kind, Step, Type, fits, stays_sealed, supplied }

// A place in the script where a value of one type is used as another.
pub data Boundary {
  span: Span,
  role: Text,  // What the value is used for, as in "argument 1 of discount".
  from: Type,
  to: Type,
}

pub fn Boundary.has_any(self) -> Bool { @from.has_any() or @to.has_any() }

// What a boundary promised of one value. If `path` is empty, that's the value that crossed it.
// Otherwise the path leads from there to a value that's passed or read later.
pub type Promise {
  pub readonly kind: Kind,
  pub readonly boundary: Frozen<Boundary>,
  pub readonly path: List<Step>,
}
  claim fits(@boundary.from, @boundary.to)

  // The path starts in what crossed.
  claim @path.is_empty()
    or (@boundary.from.kind() else @boundary.to.kind())?.may_have(@path[0]) == true

  // The side that supplies the value has Any for it, and the side that gets it asked for this kind.
  claim supplier_type(@boundary.from, @boundary.to, @path) is :untyped
  claim supplier_type(@boundary.to, @boundary.from, @path).kind() == @kind

// A value goes through the gate at once. If it has more to check later, it then gets the wrapper.
pub data Check { gate: Gate = gates.open(), wrapper: Frozen<Wrapper>? = none }

// The checks that are made later: on each call of a function, and on each item or field that's
// read.
pub data Wrapper {
  argument: Check = Check {},
  result: Check = Check {},
  item: Check = Check {},
  fields: Fields<Check>? = none,
}

// Whether this promise has to be kept by the side that received what crossed, be it a function, a
// list or a record. That side supplies the arguments of any function that it finds there.
pub fn Promise.blames_receiver(self) -> Bool {
  claim result == flows_back(@path)

  @path.count(step => step is :argument) % 2 == 1
}

pub fn Check.is_empty(self) -> Bool { @gate.is_open() and @wrapper is none }

// The check on a function's argument.
pub fn Check.argument(self) -> Check {
  if @wrapper is some(wrapper) { wrapper.argument } else { Check {} }
}

// The check on a function's result.
pub fn Check.returned(self) -> Check {
  if @wrapper is some(wrapper) { wrapper.result } else { Check {} }
}

// The check on a list's items.
pub fn Check.item(self) -> Check {
  if @wrapper is some(wrapper) { wrapper.item } else { Check {} }
}

// The check on one of a record's fields.
pub fn Check.field(self, name: Str) -> Check {
  if @wrapper is some(wrapper)
      and wrapper.fields is some(fields)
      and fields.get(name) is some(check) {
    check
  } else {
    Check {}
  }
}

pub fn Check.at(self, step: Step) -> Check {
  claim depth(result) <= max(depth(self) - 1, 0) by {
    if @wrapper is some(wrapper) and wrapper.fields is some(fields) {
      none_is_deeper(fields.values, fields.values.size)
    }
  }

  match step {
    :argument => @argument()
    :result => @returned()
    :item => @item()
    :field(name) => @field(name)
  }
}

// The steps that lead to something that's checked.
pub fn Check.steps(self) -> List<Step> {
  claim every step: Step { result.has(step) == not @at(step).is_empty() }

  wrapper = @wrapper else return []
  var steps: List<Step> = [:argument, :result, :item]
  if wrapper.fields is some(fields) { steps += Kind.record(fields.names).steps() }
  steps.filter(step => not @at(step).is_empty())
}

spec fn Wrapper.at(self, step: Step) -> Check { Check { wrapper: Frozen.of(self) }.at(step) }

spec fn Wrapper.is_used_or_new(self) -> Bool {
  self == Wrapper {} or any step: Step { not @at(step).is_empty() }
}

// Sets the check for one step, unless it checks nothing.
fn Wrapper.add(edit self, step: Step, take check: Check) {
  claim @at(step) == if (old check).is_empty() { (old self).at(step) } else { old check }
  claim every other: Step { other == step or @at(other) == (old self).at(other) }
  claim if (old self).is_used_or_new() { @is_used_or_new() }

  if check.is_empty() { return }

  match step {
    :argument => @argument = check
    :result => @result = check
    :item => @item = check
    :field(name) => @fields = (@fields.take() else no_fields<Check>()).with_field(name, check)
  }
}

// Leaves out a wrapper that would check nothing.
fn check_of(take gate: Gate, take wrapper: Wrapper) -> Check {
  if wrapper == Wrapper {} { Check { gate } } else { Check { gate, wrapper: Frozen.of(wrapper) } }
}

// The check that holds a boundary to its promise.
pub fn at_boundary(boundary: Frozen<Boundary>) -> Check {
  proved require fits(boundary.from, boundary.to)
  claim stands_for(result, [casts.cast_at(boundary)], boundary.from, boundary.to)
  claim is_all_needed(result, boundary.from, boundary.to)

  // With no Any, only a function can make a use need a check, whatever fields are left out.
  claim if boundary.from.is_plain_data() { result.is_empty() }

  // A value is stopped exactly when it isn't of the kind that its receiver was promised.
  claim every path: List<Step> {
    every kind: Kind {
      if supplier_type(boundary.from, boundary.to, path).admits(kind) {
        (broken_at(result, path, kind) is none)
          == supplier_type(boundary.to, boundary.from, path).admits(kind)
      }
    }
  } by {
    a_boundary_stops_the_wrong_values(
      result,
      boundary.from,
      boundary.to,
      casts.cast_at(boundary).site,
      path,
      kind,
    )
  }

  // The blame names this boundary and that value.
  claim every path: List<Step> {
    every kind: Kind {
      if broken_at(result, path, kind) is some(promise) {
        promise.boundary == boundary and promise.path == path
      }
    }
  } by {
    a_boundary_stops_the_wrong_values(
      result,
      boundary.from,
      boundary.to,
      casts.cast_at(boundary).site,
      path,
      kind,
    )
  }

  check = between(boundary.from, boundary.to, boundary, [])
  proof a_boundary_stands_for_its_cast(check, casts.cast_at(boundary))
  check
}

fn between(from: Type, to: Type, boundary: Frozen<Boundary>, path: List<Step>) -> Check {
  proved require fits(boundary.from, boundary.to) and fits(from, to)
  proved require from == supplier_type(boundary.from, boundary.to, path)
  proved require to == supplier_type(boundary.to, boundary.from, path)
  proved require path.is_empty()
    or (boundary.from.kind() else boundary.to.kind())?.may_have(path[0]) == true
  claim is_between(result, from, to, Site { boundary, path })
  claim is_all_needed(result, from, to)
  claim if from.is_plain_data() { result.is_empty() }

  // What's sealed is never called, and any value can be shown.
  if from is :nothing or to is :sealed {
    proof what_is_sealed_needs_no_check(from, to, Site { boundary, path })
    return Check {}
  }

  kind = from.kind() else to.kind() else return Check {}
  var gate = gates.open(), wrapper = Wrapper {}
  if from is :untyped { gate.add(Frozen.of(Promise { kind, boundary, path })) }

  steps = kind.steps()
  for done, step in steps {
    invariant wrapper.is_used_or_new()
    invariant every other: Step {
      (source, target) = (supplied(from, to, other), supplied(to, from, other))
      if steps[..done].has(other) {
        is_between(wrapper.at(other), source, target, Site { boundary, path }.further(other))
          and is_all_needed(wrapper.at(other), source, target)
      } else {
        wrapper.at(other).is_empty()
      }
    }

    proof one_step_further(boundary.from, boundary.to, path, step)
    proof one_step_further(boundary.to, boundary.from, path, step)
    (source, target) = (supplied(from, to, step), supplied(to, from, step))
    wrapper.add(step, between(source, target, boundary, copy path + [step]))
  }

  prove gate.broken_by(kind) is none and from.admits(kind)
  check_of(gate, wrapper)
}

// One check that does what `first` and then `second` would.
pub inline fn merge(first: Check, second: Check) -> Check {
  // From this, `a_merge_stands_for_both` shows that the same values are stopped and blamed.
  claim is_merge(result, first, second) by {
    merging_nothing(first)
    merging_nothing(second)
  }

  // Wrappers don't pile up.
  claim depth(result) <= max(depth(first), depth(second))

  // The machine merges checks with no casts at hand, and relies on this for the types of values.
  claim every a: Type {
    every b: Type {
      every c: Type {
        if converts(first, a, b) and converts(second, b, c) { converts(result, a, c) }
      }
    }
  } by {
    a_merge_converts(result, first, second, a, b, c)
  }

  // Most checks are empty, and those aren't worth a call.
  if second.is_empty() { return first }
  if first.is_empty() { second } else { merge_both(first, second) }
}

fn merge_both(first: Check, second: Check) -> Check {
  claim is_merge(result, first, second) by {
    merging_nothing(first)
    merging_nothing(second)
  }

  claim depth(result) <= max(depth(first), depth(second)) by {
    if result.wrapper is not none {
      one_level_more_than_its_steps(result, max(depth(first), depth(second)))
    }
  }

  gate = gates.merge(first.gate, second.gate)
  inner = first.wrapper else return Check { gate, wrapper: second.wrapper }
  outer = second.wrapper else return Check { gate, wrapper: inner }

  // An argument meets the outer wrapper first, and all else the inner one.
  wrapper = Wrapper {
    argument: merge(outer.argument, inner.argument),
    result: merge(inner.result, outer.result),
    item: merge(inner.item, outer.item),
    fields: merge_fields(inner.fields, outer.fields),
  }

  Check { gate, wrapper: Frozen.of(wrapper) }
}

spec fn check_in(fields: Fields<Check>?, name: Str) -> Check {
  Check { wrapper: Frozen.of(Wrapper { fields }) }.field(name)
}

spec fn is_shallow_merge(merged: Check, first: Check, second: Check) -> Bool {
  is_merge(merged, first, second) and depth(merged) <= max(depth(first), depth(second))
}

fn merge_fields(first: Fields<Check>?, second: Fields<Check>?) -> Fields<Check>? {
  claim every name: Text {
    is_shallow_merge(check_in(result, name), check_in(first, name), check_in(second, name))
  } by {
    merging_nothing(check_in(first, name))
    merging_nothing(check_in(second, name))
  }

  later = second else return first
  earlier = first else return later

  var merged = copy earlier
  for index, name in later.names.sorted {
    invariant every other: Text {
      if later.names.sorted[..index].has(other) {
        is_shallow_merge(check_in(merged, other), check_in(first, other), check_in(second, other))
      } else {
        check_in(merged, other) == check_in(first, other)
      }
    }

    merged = merged.with_field(name, merge(earlier.get(name) else Check {}, later.values[index]))
  }

  merged
}

// Drops the parts of a check that can't fail, where a value of type `from` is used as a `to`.
pub fn trim(check: Check, from: Type, to: Type) -> Check {
  // From this, `a_trim_stands_for_the_same` shows that the same values are stopped and blamed.
  claim is_trim(result, check, from, to)

  claim is_all_needed(result, from, to)
  claim if check.is_empty() { result.is_empty() }
  claim depth(result) <= depth(check) by {
    if result.wrapper is not none { one_level_more_than_its_steps(result, depth(check)) }
  }

  var wrapper = Wrapper {}
  steps = check.gate.reachable(from, check.steps())
  for done, step in steps {
    invariant wrapper.is_used_or_new()
    invariant every other: Step {
      (source, target) = (supplied(from, to, other), supplied(to, from, other))
      if steps[..done].has(other) {
        is_trim(wrapper.at(other), check.at(other), source, target)
          and is_all_needed(wrapper.at(other), source, target)
          and depth(wrapper.at(other)) < depth(check)
      } else {
        wrapper.at(other).is_empty()
      }
    }

    wrapper.add(step, trim(check.at(step), supplied(from, to, step), supplied(to, from, step)))
  }

  check_of(check.gate.trimmed(from), wrapper)
}
