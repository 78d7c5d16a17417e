// Checks: how a boundary between two types becomes one, and how two of them merge.
//
// A check is kept in a normal form, so that any number of them in a row merge into one that's no
// deeper than the deepest.
part check_casts, check_meaning, check_types

import ./casts { Cast, Site, first_to_fail, on_argument, on_result }
import ./fields { Fields, no_fields }
import ./gates { Gate }
import ./source { Span }
import ./types { Kind, Step, Type, agree, supplied }

// A place in the script where a value of one type is used as another.
pub data Boundary {
  span: Span,
  role: Text,  // What the value is used for, as in "argument 1 of discount".
  from: Type,
  to: Type,
}

// What a boundary promised of one value. If `path` is empty, that's the value that crossed it.
// Otherwise the path leads from there to a value that's passed or read later.
pub type Promise {
  pub readonly kind: Kind,
  pub readonly boundary: Frozen<Boundary>,
  pub readonly path: List<Step>,
}
  // The side that supplies the value has Any for it, and the side that gets it asked for this kind.
  claim supplier_type(@boundary.from, @boundary.to, @path) is :untyped
  claim supplier_type(@boundary.to, @boundary.from, @path).kind() == @kind

// A value goes through the gate at once. If it has more to check later, it then gets the wrapper.
pub data Check { gate: Gate = gates.open(), wrapper: Frozen<Wrapper>? = none }

// The checks that are made later: on each call of a function, and on each item or field that's
// read.
pub data Wrapper {
  argument: Check = Check {},
  result: Check = Check {},
  item: Check = Check {},
  fields: Fields<Check>? = none,
}

// Whether it's the side that received a function that has to keep this promise.
pub fn Promise.blames_receiver(self) -> Bool {
  claim result == flows_back(@path)

  @path.count(step => step is :argument) % 2 == 1
}

pub fn Check.is_empty(self) -> Bool { @gate.is_open() and @wrapper is none }

// The check on a function's argument.
pub fn Check.argument(self) -> Check {
  if @wrapper is some(wrapper) { wrapper.argument } else { Check {} }
}

// The check on a function's result.
pub fn Check.returned(self) -> Check {
  if @wrapper is some(wrapper) { wrapper.result } else { Check {} }
}

// The check on a list's items.
pub fn Check.item(self) -> Check {
  if @wrapper is some(wrapper) { wrapper.item } else { Check {} }
}

// The check on one of a record's fields.
pub fn Check.field(self, name: Str) -> Check {
  if @wrapper is some(wrapper)
      and wrapper.fields is some(fields)
      and fields.get(name) is some(check) {
    check
  } else {
    Check {}
  }
}

pub fn Check.at(self, step: Step) -> Check {
  match step {
    :argument => @argument()
    :result => @returned()
    :item => @item()
    :field(name) => @field(name)
  }
}

// The steps that lead to something that's checked.
pub fn Check.steps(self) -> List<Step> {
  wrapper = @wrapper else return []
  var steps: List<Step> = [:argument, :result, :item]
  if wrapper.fields is some(fields) { steps += Kind.record(fields.names).steps() }
  steps.filter(step => not @at(step).is_empty())
}

// Sets the check for one step, unless it checks nothing.
fn Wrapper.add(edit self, step: Step, take check: Check) {
  if check.is_empty() { return }

  match step {
    :argument => @argument = check
    :result => @result = check
    :item => @item = check
    :field(name) => @fields = (@fields.take() else no_fields<Check>()).with_field(name, check)
  }
}

// Leaves out a wrapper that would check nothing.
fn check_of(take gate: Gate, take wrapper: Wrapper) -> Check {
  if wrapper == Wrapper {} { Check { gate } } else { Check { gate, wrapper: Frozen.of(wrapper) } }
}

// The check that holds a boundary to its promise.
pub fn at_boundary(boundary: Frozen<Boundary>) -> Check {
  proved require agree(boundary.from, boundary.to)
  claim converts(result, boundary.from, boundary.to)
  claim stands_for(result, [casts.cast_at(boundary)], boundary.from, boundary.to)
  claim is_all_needed(result, boundary.from, boundary.to) and has_no_repeats(result)

  // A value is stopped exactly when it isn't of the kind that its receiver was promised.
  claim every path: List<Step> {
    every kind: Kind {
      if supplier_type(boundary.from, boundary.to, path).admits(kind) {
        (broken_at(result, path, kind) is none)
          == supplier_type(boundary.to, boundary.from, path).admits(kind)
      }
    }
  }

  // The blame names this boundary and that value.
  claim every path: List<Step> {
    every kind: Kind {
      if broken_at(result, path, kind) is some(promise) {
        promise.boundary == boundary and promise.path == path
      }
    }
  }

  between(boundary.from, boundary.to, boundary, [])
}

fn between(from: Type, to: Type, boundary: Frozen<Boundary>, path: List<Step>) -> Check {
  proved require agree(from, to)
  proved require from == supplier_type(boundary.from, boundary.to, path)
  proved require to == supplier_type(boundary.to, boundary.from, path)
  claim converts(result, from, to)
  claim stands_for(result, [Cast { from, to, site: Site { boundary, path } }], from, to)
  claim is_all_needed(result, from, to) and has_no_repeats(result)
  claim every rest: List<Step> {
    every kind: Kind {
      if supplier_type(from, to, rest).admits(kind) {
        (broken_at(result, rest, kind) is none) == supplier_type(to, from, rest).admits(kind)
      }
    }
  }

  claim every rest: List<Step> {
    every kind: Kind {
      if broken_at(result, rest, kind) is some(promise) {
        promise.boundary == boundary and promise.path == path + rest
      }
    }
  }

  kind = from.kind() else to.kind() else return Check {}
  var gate = gates.open(), wrapper = Wrapper {}
  if from is :untyped { gate.add(Frozen.of(Promise { kind, boundary, path })) }

  proof one_step_further(boundary.from, boundary.to, path)
  proof one_step_further(boundary.to, boundary.from, path)
  for step in kind.steps() {
    (source, target) = (supplied(from, to, step), supplied(to, from, step))
    wrapper.add(step, between(source, target, boundary, copy path + [step]))
  }

  check_of(gate, wrapper)
}

// One check that does what `first` and then `second` would.
pub fn merge(first: Check, second: Check) -> Check {
  // Whatever value turns up, now or in a later call, the same promise is blamed, or else none.
  claim every path: List<Step> {
    every kind: Kind {
      broken_at(result, path, kind) == broken_in_stack(first, second, path, kind)
    }
  }

  claim is_merge(result, first, second) by {
    merging_nothing(first.argument())
    merging_nothing(first.returned())
    merging_nothing(second.argument())
    merging_nothing(second.returned())
  }

  // Wrappers don't pile up.
  claim depth(result) <= max(depth(first), depth(second))
  claim if has_no_repeats(first) and has_no_repeats(second) { has_no_repeats(result) }

  claim every a: Type {
    every b: Type {
      every c: Type {
        if converts(first, a, b) and converts(second, b, c) { converts(result, a, c) }
      }
    }
  } by {
    free_conversions_chain(first.argument(), c.parameter(), b.parameter(), a.parameter())
    free_conversions_chain(second.argument(), c.parameter(), b.parameter(), a.parameter())
    free_conversions_chain(first.returned(), a.returned(), b.returned(), c.returned())
    free_conversions_chain(second.returned(), a.returned(), b.returned(), c.returned())
  }

  if second.is_empty() { return first }
  if first.is_empty() { return second }

  gate = gates.merge(first.gate, second.gate)
  inner = first.wrapper else return Check { gate, wrapper: second.wrapper }
  outer = second.wrapper else return Check { gate, wrapper: inner }

  // An argument meets the outer wrapper first, and all else the inner one.
  wrapper = Wrapper {
    argument: merge(outer.argument, inner.argument),
    result: merge(inner.result, outer.result),
    item: merge(inner.item, outer.item),
    fields: merge_fields(inner.fields, outer.fields),
  }

  Check { gate, wrapper: Frozen.of(wrapper) }
}

fn merge_fields(first: Fields<Check>?, second: Fields<Check>?) -> Fields<Check>? {
  later = second else return first
  earlier = first else return later

  var merged = copy earlier
  for index, name in later.names.sorted {
    merged = merged.with_field(name, merge(earlier.get(name) else Check {}, later.values[index]))
  }

  merged
}

// Drops the parts of a check that can't fail, where a value of type `from` is used as a `to`.
pub fn trim(check: Check, from: Type, to: Type) -> Check {
  // Every value that can really turn up is treated as it was.
  claim every path: List<Step> {
    every kind: Kind {
      if can_arrive(check, from, to, path, kind) {
        broken_at(result, path, kind) == broken_at(check, path, kind)
      }
    }
  }

  claim is_trim(result, check, from, to)
  claim is_all_needed(result, from, to)
  claim if has_no_repeats(check) { has_no_repeats(result) }
  claim depth(result) <= depth(check)
  claim if converts(check, from, to) { converts(result, from, to) }

  gate = check.gate.trimmed(from)
  var wrapper = Wrapper {}
  for step in check.steps() {
    if can_reach(gate, from, step) {
      wrapper.add(step, trim(check.at(step), supplied(from, to, step), supplied(to, from, step)))
    }
  }

  check_of(gate, wrapper)
}

// Whether a value that has this way in can be a `from`, and get through the gate.
fn can_reach(gate: Gate, from: Type, step: Step) -> Bool {
  (from.kind()?.may_have(step) else true)
    and gate.promises().all(promise => promise.kind.may_have(step))
}
