// Values at run time, and what a check does to one.
part value_mirror, value_soundness, value_wrapper_limit, value_wrapping

import ./casts { Cast }
import ./checks { Check, converts, converts_inside, stands_for, stands_inside }
import ./fields { Fields }
import ./lexer
import ./plain
import ./plain_operators { Seen }
import ./stops { Blame, Stop }
import ./syntax { Constant }
import ./terms { Term }
import ./types { Kind, Type }
import ./typing { is_well_typed }

pub type Value = constant(Constant) | empty_list | object(Frozen<Object>)

// A value that has more to be checked later. It has no chain of wrappers. It has `passed`, which is
// the wrapper of every check that it has been through, merged into one.
pub data Object { contents: Contents, passed: Check, declared: ProofOnly<Type> }

pub type Contents =
  | closure(body: Frozen<Term>, scope: Scope)
  // The tail is a list with checks of its own, which don't apply to the head.
  | cell(head: Value, tail: Value)
  | record(Frozen<Fields<Value>>)

// The values of the local names, innermost first.
pub type Scope = empty | bound(Frozen<Binding>)
pub data Binding { held: Value, declared: ProofOnly<Type>, outer: Scope }

pub fn Value.kind(self) -> Kind {
  match self {
    :constant(:int(_)) => :int
    :constant(:bool(_)) => :bool
    :constant(:text(_)) => :text
    :empty_list => :list
    :object(object) => match object.contents {
      :closure(_, _) => :function
      :cell(_, _) => :list
      :record(fields) => :record(fields.names)
    }
  }
}

pub inline fn Value.checked(take self, check: Check) -> Value {
  claim fails == (check.gate.broken_by((old self).kind()) is not none)
  claim every from: Type {
    every to: Type {
      every globals: List<Type> {
        if succeeds and (old self).has_type(from, globals) and converts(check, from, to) {
          result.has_type(to, globals)
        }
      }
    }
  } by {
    wrapping_converts(result, old self, check, from, to, globals)
  }

  claim every limit: Int {
    if succeeds and (old self).is_within(limit) and checks.depth(check) <= limit {
      result.is_within(limit)
    }
  }

  claim if succeeds { result.comes_from(old self, check) }

  // A record keeps all its fields.
  claim if succeeds and old self is :object(before) {
    result is :object(after) and after.contents == before.contents
  }

  claim if fails Stop(stop) {
    stop is :blamed(blame)
      and blame.value == old self
      and check.gate.broken_by(blame.value.kind()) == blame.promise
  }

  // Most checks are empty, and those aren't worth a call.
  proof an_empty_check_changes_nothing(self)
  if check.is_empty() { self } else { @tested(check) }
}

fn Value.tested(take self, check: Check) -> Value {
  if check.gate.broken_by(@kind()) is some(promise) {
    fail Stop.blamed(Blame { promise, value: self })
  }

  @wrapped(check)
}

// Adds the check's wrapper. The contents are shared, so this takes no longer if there are more.
fn Value.wrapped(take self, check: Check) -> Value {
  claim result.is_wrapped(old self, check) by {
    if old self is :object(given) and result is :object(object) {
      checks.merging_nothing(given.passed)
    }
  }

  claim every limit: Int {
    if (old self).is_within(limit) and checks.depth(check) <= limit { result.is_within(limit) }
  }

  if check.wrapper is not none and self is :object(object) {
    passed = checks.merge(object.passed, Check { wrapper: check.wrapper })
    return :object(Frozen.of(Object { ..object.value, passed }))
  }

  self
}

// A value that has crossed no boundary yet.
pub fn object_of(take contents: Contents, declared: ProofOnly<Type>) -> Value {
  claim result == :object(Frozen.of(Object { contents: old contents, passed: Check {}, declared }))
  claim converts_inside(Check {}, result.kind(), declared, declared)
  claim stands_inside(Check {}, [], result.kind(), declared, declared)

  :object(Frozen.of(Object { contents, passed: Check {}, declared }))
}

// Every operation gets at its operands through these, and each caller proves the kind.

pub fn Value.int(self) -> Int {
  proved require self is :constant(:int(_))

  :constant(:int(number)) = self else panic("a check lets only an Int get here")
  number
}

pub fn Value.bool(self) -> Bool {
  proved require self is :constant(:bool(_))

  :constant(:bool(truth)) = self else panic("a check lets only a Bool get here")
  truth
}

pub fn Value.text(self) -> Str {
  proved require self is :constant(:text(_))

  :constant(:text(text)) = self else panic("a check lets only a Text get here")
  text.value
}

pub fn Value.as_object(self) -> read Object {
  proved require self is :object(_)

  :object(object) = self else panic("a check lets only the right kind get here")
  object.value
}

pub fn Value.has_items(self) -> Bool { self is :object(object) and object.contents is :cell(_, _) }

// A list's first item, which is checked as it's read.
pub fn Value.first(self) -> Value {
  proved require @has_items()
  claim every held_as: Type, globals: List<Type> {
    if succeeds and @has_type(held_as, globals) { result.has_type(held_as.item(), globals) }
  }

  claim every limit: Int {
    if succeeds and @is_within(limit) { result.is_within(limit) }
  }

  claim every twin: plain.Value, held_as: Type {
    if @mirrors(twin, held_as) {
      if succeeds {
        plain.first(twin) is :ready(item) and result.mirrors(item, held_as.item())
      } else {
        fails Stop(stop) and plain.first(twin) == :stopped(stop.twin())
      }
    }
  }

  list = @as_object()
  :cell(head, _) = list.contents else panic("a check lets only a list get here")
  head.checked(list.passed.at(:item))
}

// A list's other items, which take its checks with them.
pub fn Value.rest(self) -> Value {
  spec whole = @as_object()

  proved require @has_items()
  claim every held_as: Type, globals: List<Type> {
    if @has_type(held_as, globals) { result.has_type(held_as, globals) }
  } by {
    if whole.contents is :cell(_, more) {
      wrapping_converts(result, more, whole.passed, whole.declared, held_as, globals)
    }
  }

  claim every limit: Int {
    if @is_within(limit) { result.is_within(limit) }
  }

  claim every twin: plain.Value, held_as: Type {
    if @mirrors(twin, held_as) { result.mirrors(plain.rest(twin), held_as) }
  } by {
    if whole.contents is :cell(_, more) and twin is :object(:cell(_, other), wrappers) {
      the_twin_is_wrapped_too(result, more, whole.passed, other, wrappers, whole.declared, held_as)
    }
  }

  list = @as_object()
  :cell(_, tail) = list.contents else panic("a check lets only a list get here")
  tail.wrapped(list.passed)
}

// A record's field, by its place among the sorted names. It's checked as it's read.
pub fn Value.field_at(self, index: Size) -> Value {
  spec name = if @kind() is :record(names) and index < names.sorted.size {
    names.sorted[index]
  } else {
    ""
  }

  proved require @kind() is :record(names) and index < names.sorted.size
  claim every held_as: Type, globals: List<Type> {
    if succeeds and @has_type(held_as, globals) {
      result.has_type(held_as.at(:field(name)), globals)
    }
  }

  claim every limit: Int {
    if succeeds and @is_within(limit) { result.is_within(limit) }
  }

  claim every twin: plain.Value, held_as: Type {
    if @mirrors(twin, held_as) {
      if succeeds {
        plain.field_at(twin, index) is :ready(field)
          and result.mirrors(field, held_as.at(:field(name)))
      } else {
        fails Stop(stop) and plain.field_at(twin, index) == :stopped(stop.twin())
      }
    }
  }

  record = @as_object()
  :record(fields) = record.contents else panic("a check lets only a record get here")
  prove record.passed.field(name) == record.passed.at(:field(name))
  fields.values[index].checked(record.passed.field(fields.names.sorted[index]))
}

// The value as a message names it.
pub fn Value.described(self) -> Text {
  match self {
    :constant(:text(text)) => lexer.displayed(text.value)
    :constant(constant) => constant.shown()
    :empty_list | :object(_) => @kind().described()
  }
}

pub fn Scope.with_local(self, take value: Value, declared: ProofOnly<Type>) -> Scope {
  :bound(Frozen.of(Binding { held: value, declared, outer: self }))
}

pub fn Scope.local(self, distance: Size) -> Value {
  proved require distance < @types().size
  claim every globals: List<Type> {
    if @is_sound(globals) { result.has_type(@types()[distance], globals) }
  }

  claim every limit: Int {
    if @is_within(limit) { result.is_within(limit) }
  }

  claim every twin: plain.Scope {
    if @mirrors(twin) {
      twin.local(distance) is some(found) and result.mirrors(found, @types()[distance])
    }
  }

  :bound(binding) = self else panic("the compiler resolved this name")
  if distance > 0 { return binding.outer.local(distance - 1) }

  // Copying just any value takes a call, and this is the commonest.
  if binding.held is :constant(:int(number)) { :constant(:int(number)) } else { binding.held }
}
