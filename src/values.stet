// Values at run time, and what a check does to one.
import ./casts { Cast }
import ./checks { Check, converts, converts_inside, stands_for, stands_inside }
import ./fields { Fields }
import ./lexer
import ./plain
import ./plain_operators { Seen }
import ./stops { Blame, Stop }
import ./syntax { Constant }
import ./terms { Term }
import ./types { Kind, Type }
import ./typing { is_well_typed }

pub type Value = constant(Constant) | empty_list | object(Frozen<Object>)

// A value that has more to be checked later. It has no chain of wrappers. It has `passed`, which is
// the wrapper of every check that it has been through, merged into one.
pub data Object { contents: Contents, passed: Check, declared: ProofOnly<Type> }

pub type Contents =
  | closure(body: Frozen<Term>, scope: Scope)
  // The tail is a list with checks of its own, which don't apply to the head.
  | cell(head: Value, tail: Value)
  | record(Frozen<Fields<Value>>)

// The values of the local names, innermost first.
pub type Scope = empty | bound(Frozen<Binding>)
pub data Binding { held: Value, declared: ProofOnly<Type>, outer: Scope }

// Whether the value can be trusted as this type, in a program whose globals have these types.
pub spec fn Value.has_type(self, wanted: Type, globals: [Type]) -> Bool {
  :object(object) = self else return wanted.admits(@kind())
  own = object.declared
  wanted.admits(@kind())
    and converts_inside(object.passed, @kind(), own, wanted)
    and match object.contents {
      :closure(body, scope) => own is :function(_, _)
        and body.gives == own.returned()
        and is_well_typed(body.value, [own.parameter()] + scope.types(), globals)
        and scope.is_sound(globals)
      :cell(head, tail) =>
        own is :list(_) and head.has_type(own.item(), globals) and tail.has_type(own, globals)
      :record(fields) => every index, value in fields.values {
        value.has_type(own.field(fields.names.sorted[index]), globals)
      }
    }
}

pub spec fn Scope.types(self) -> [Type] {
  :bound(binding) = self else return []
  [binding.declared] + binding.outer.types()
}

// Whether each local has the type that it was declared with.
pub spec fn Scope.is_sound(self, globals: [Type]) -> Bool {
  :bound(binding) = self else return true
  binding.held.has_type(binding.declared, globals) and binding.outer.is_sound(globals)
}

// Whether no check that the value holds, or can reach, nests deeper than the limit.
pub spec fn Value.is_within(self, limit: Int) -> Bool {
  :object(object) = self else return true
  checks.depth(object.passed) <= limit and match object.contents {
    :closure(body, scope) => body.is_within(limit) and scope.is_within(limit)
    :cell(head, tail) => head.is_within(limit) and tail.is_within(limit)
    :record(fields) => every value in fields.values { value.is_within(limit) }
  }
}

pub spec fn Scope.is_within(self, limit: Int) -> Bool {
  :bound(binding) = self else return true
  binding.held.is_within(limit) and binding.outer.is_within(limit)
}

// Whether this is the plain machine's value, with its wrappers merged, where it's held as this
// type.
pub spec fn Value.mirrors(self, twin: plain.Value, held_as: Type) -> Bool {
  held_as.admits(@kind()) and match self {
    :constant(_) => twin == :constant(@seen())
    :empty_list => twin is :empty_list
    :object(object) => twin is :object(contents, wrappers)
      and object.contents.mirror(contents, object.declared)
      and stands_inside(object.passed, wrappers, @kind(), object.declared, held_as)
  }
}

pub spec fn Contents.mirror(self, twin: plain.Contents, own: Type) -> Bool {
  match self {
    :closure(body, scope) => twin is :closure(same, other) and same == body and scope.mirrors(other)
    :cell(head, tail) => twin is :cell(other_head, other_tail)
      and own is :list(_)
      and head.mirrors(other_head, own.item())
      and tail.mirrors(other_tail, own)
    :record(fields) => twin is :record(names, others)
      and names == fields.names
      and others.size == fields.values.size
      and every index, value in fields.values {
        value.mirrors(others[index], own.field(names.sorted[index]))
      }
  }
}

// The same, for code that needn't know the type.
pub spec fn Value.resembles(self, twin: plain.Value) -> Bool {
  any held_as: Type { @mirrors(twin, held_as) }
}

pub spec fn Scope.mirrors(self, twin: plain.Scope) -> Bool {
  :bound(binding) = self else return twin is :empty
  twin is :bound(innermost, outer)
    and binding.held.mirrors(innermost, binding.declared)
    and binding.outer.mirrors(outer)
}

// Whether this is what the check makes of a value that gets through it.
pub spec fn Value.comes_from(self, before: Value, check: Check) -> Bool {
  check.gate.broken_by(before.kind()) is none and @is_wrapped(before, check)
}

// Whether this is the value with the check's wrapper merged into its own.
pub spec fn Value.is_wrapped(self, before: Value, check: Check) -> Bool {
  :object(given) = before else return self == before
  self is :object(object)
    and (object.contents, object.declared) == (given.contents, given.declared)
    and checks.is_merge_inside(object.passed, given.passed, check)
}

proof fn an_empty_check_changes_nothing(value: Value) {
  claim value.comes_from(value, Check {})

  if value is :object(object) { checks.merging_nothing(object.passed) }
}

proof fn wrapping_converts(
  after: Value,
  before: Value,
  check: Check,
  from: Type,
  to: Type,
  globals: [Type],
) {
  require after.is_wrapped(before, check), before.has_type(from, globals)
  require to.admits(before.kind()), converts_inside(check, before.kind(), from, to)
  claim after.has_type(to, globals)

  if before is :object(given) and after is :object(object) {
    checks.merged_wrappers_convert(
      object.passed,
      given.passed,
      check,
      before.kind(),
      given.declared,
      from,
      to,
    )
  }
}

proof fn the_twin_is_wrapped_too(
  after: Value,
  before: Value,
  check: Check,
  twin: plain.Value,
  row: [Cast],
  from: Type,
  to: Type,
) {
  require after.is_wrapped(before, check), before.mirrors(twin, from)
  require to.admits(before.kind()), stands_inside(check, row, before.kind(), from, to)
  claim after.mirrors(plain.wrapped(twin, row), to)

  if before is :object(given) and after is :object(object) and twin is :object(_, wrappers) {
    checks.merged_wrappers_stand_for_both(
      object.passed,
      given.passed,
      check,
      wrappers,
      row,
      before.kind(),
      given.declared,
      from,
      to,
    )
  }
}

pub proof fn twins_look_the_same(value: Value, twin: plain.Value, held_as: Type) {
  about value.mirrors(twin, held_as)

  require value.mirrors(twin, held_as)

  claim twin.seen() == value.seen() and twin.seen().kind() == value.kind()
}

pub proof fn the_twin_passes_too(
  after: Value,
  before: Value,
  check: Check,
  twin: plain.Value,
  row: [Cast],
  from: Type,
  to: Type,
) {
  about after.comes_from(before, check), stands_for(check, row, from, to), plain.through(twin, row)

  require after.comes_from(before, check), before.mirrors(twin, from)
  require stands_for(check, row, from, to)

  claim plain.through(twin, row) is :ready(passed) and after.mirrors(passed, to)

  checks.what_gets_through_passes_the_casts(check, row, before.kind(), from, to)
  the_twin_is_wrapped_too(after, before, check, twin, row, from, to)
}

// A value that skips an empty check is as good as one that went through it.
pub proof fn an_empty_check_can_be_skipped(value: Value, from: Type, to: Type, globals: [Type]) {
  require value.has_type(from, globals), converts(Check {}, from, to)
  claim value.has_type(to, globals) and value.comes_from(value, Check {})

  an_empty_check_changes_nothing(value)
  wrapping_converts(value, value, Check {}, from, to, globals)
}

pub spec fn Value.seen(self) -> Seen {
  if self is :constant(constant) { return plain_operators.seen_constant(constant) }
  match @kind() {
    :list => :list
    :record(names) => :record(names)
    else => :function
  }
}

pub fn Value.kind(self) -> Kind {
  match self {
    :constant(:int(_)) => :int
    :constant(:bool(_)) => :bool
    :constant(:text(_)) => :text
    :empty_list => :list
    :object(object) => match object.contents {
      :closure(_, _) => :function
      :cell(_, _) => :list
      :record(fields) => :record(fields.names)
    }
  }
}

pub inline fn Value.checked(take self, check: Check) -> Value {
  claim fails == (check.gate.broken_by((old self).kind()) is not none)
  claim every from: Type {
    every to: Type {
      every globals: List<Type> {
        if succeeds and (old self).has_type(from, globals) and converts(check, from, to) {
          result.has_type(to, globals)
        }
      }
    }
  } by {
    wrapping_converts(result, old self, check, from, to, globals)
  }

  claim every limit: Int {
    if succeeds and (old self).is_within(limit) and checks.depth(check) <= limit {
      result.is_within(limit)
    }
  }

  claim if succeeds { result.comes_from(old self, check) }

  // A record keeps all its fields.
  claim if succeeds and old self is :object(before) {
    result is :object(after) and after.contents == before.contents
  }

  claim if fails Stop(stop) {
    stop is :blamed(blame)
      and blame.value == old self
      and check.gate.broken_by(blame.value.kind()) == blame.promise
  }

  // Most checks are empty, and those aren't worth a call.
  proof an_empty_check_changes_nothing(self)
  if check.is_empty() { self } else { @tested(check) }
}

fn Value.tested(take self, check: Check) -> Value {
  if check.gate.broken_by(@kind()) is some(promise) {
    fail Stop.blamed(Blame { promise, value: self })
  }

  @wrapped(check)
}

// Adds the check's wrapper. The contents are shared, so this takes no longer if there are more.
fn Value.wrapped(take self, check: Check) -> Value {
  claim result.is_wrapped(old self, check) by {
    if old self is :object(given) and result is :object(object) {
      checks.merging_nothing(given.passed)
    }
  }

  claim every limit: Int {
    if (old self).is_within(limit) and checks.depth(check) <= limit { result.is_within(limit) }
  }

  if check.wrapper is not none and self is :object(object) {
    passed = checks.merge(object.passed, Check { wrapper: check.wrapper })
    return :object(Frozen.of(Object { ..object.value, passed }))
  }

  self
}

// A value that has crossed no boundary yet.
pub fn object_of(take contents: Contents, declared: ProofOnly<Type>) -> Value {
  claim result == :object(Frozen.of(Object { contents: old contents, passed: Check {}, declared }))
  claim converts_inside(Check {}, result.kind(), declared, declared)
  claim stands_inside(Check {}, [], result.kind(), declared, declared)

  :object(Frozen.of(Object { contents, passed: Check {}, declared }))
}

// Every operation gets at its operands through these, and each caller proves the kind.

pub fn Value.int(self) -> Int {
  proved require self is :constant(:int(_))

  :constant(:int(number)) = self else panic("a check lets only an Int get here")
  number
}

pub fn Value.bool(self) -> Bool {
  proved require self is :constant(:bool(_))

  :constant(:bool(truth)) = self else panic("a check lets only a Bool get here")
  truth
}

pub fn Value.text(self) -> Str {
  proved require self is :constant(:text(_))

  :constant(:text(text)) = self else panic("a check lets only a Text get here")
  text.value
}

pub fn Value.as_object(self) -> read Object {
  proved require self is :object(_)

  :object(object) = self else panic("a check lets only the right kind get here")
  object.value
}

pub fn Value.has_items(self) -> Bool { self is :object(object) and object.contents is :cell(_, _) }

// A list's first item, which is checked as it's read.
pub fn Value.first(self) -> Value {
  proved require @has_items()
  claim every held_as: Type, globals: List<Type> {
    if succeeds and @has_type(held_as, globals) { result.has_type(held_as.item(), globals) }
  }

  claim every limit: Int {
    if succeeds and @is_within(limit) { result.is_within(limit) }
  }

  claim every twin: plain.Value, held_as: Type {
    if @mirrors(twin, held_as) {
      if succeeds {
        plain.first(twin) is :ready(item) and result.mirrors(item, held_as.item())
      } else {
        fails Stop(stop) and plain.first(twin) == :stopped(stop.twin())
      }
    }
  }

  list = @as_object()
  :cell(head, _) = list.contents else panic("a check lets only a list get here")
  head.checked(list.passed.at(:item))
}

// A list's other items, which take its checks with them.
pub fn Value.rest(self) -> Value {
  spec whole = @as_object()

  proved require @has_items()
  claim every held_as: Type, globals: List<Type> {
    if @has_type(held_as, globals) { result.has_type(held_as, globals) }
  } by {
    if whole.contents is :cell(_, more) {
      wrapping_converts(result, more, whole.passed, whole.declared, held_as, globals)
    }
  }

  claim every limit: Int {
    if @is_within(limit) { result.is_within(limit) }
  }

  claim every twin: plain.Value, held_as: Type {
    if @mirrors(twin, held_as) { result.mirrors(plain.rest(twin), held_as) }
  } by {
    if whole.contents is :cell(_, more) and twin is :object(:cell(_, other), wrappers) {
      the_twin_is_wrapped_too(result, more, whole.passed, other, wrappers, whole.declared, held_as)
    }
  }

  list = @as_object()
  :cell(_, tail) = list.contents else panic("a check lets only a list get here")
  tail.wrapped(list.passed)
}

// A record's field, by its place among the sorted names. It's checked as it's read.
pub fn Value.field_at(self, index: Size) -> Value {
  spec name = if @kind() is :record(names) and index < names.sorted.size {
    names.sorted[index]
  } else {
    ""
  }

  proved require @kind() is :record(names) and index < names.sorted.size
  claim every held_as: Type, globals: List<Type> {
    if succeeds and @has_type(held_as, globals) {
      result.has_type(held_as.at(:field(name)), globals)
    }
  }

  claim every limit: Int {
    if succeeds and @is_within(limit) { result.is_within(limit) }
  }

  claim every twin: plain.Value, held_as: Type {
    if @mirrors(twin, held_as) {
      if succeeds {
        plain.field_at(twin, index) is :ready(field)
          and result.mirrors(field, held_as.at(:field(name)))
      } else {
        fails Stop(stop) and plain.field_at(twin, index) == :stopped(stop.twin())
      }
    }
  }

  record = @as_object()
  :record(fields) = record.contents else panic("a check lets only a record get here")
  prove record.passed.field(name) == record.passed.at(:field(name))
  fields.values[index].checked(record.passed.field(fields.names.sorted[index]))
}

// The value as a message names it.
pub fn Value.described(self) -> Text {
  match self {
    :constant(:text(text)) => lexer.displayed(text.value)
    :constant(constant) => constant.shown()
    :empty_list | :object(_) => @kind().described()
  }
}

pub fn Scope.with_local(self, take value: Value, declared: ProofOnly<Type>) -> Scope {
  :bound(Frozen.of(Binding { held: value, declared, outer: self }))
}

pub fn Scope.local(self, distance: Size) -> Value {
  proved require distance < @types().size
  claim every globals: List<Type> {
    if @is_sound(globals) { result.has_type(@types()[distance], globals) }
  }

  claim every limit: Int {
    if @is_within(limit) { result.is_within(limit) }
  }

  claim every twin: plain.Scope {
    if @mirrors(twin) {
      twin.local(distance) is some(found) and result.mirrors(found, @types()[distance])
    }
  }

  :bound(binding) = self else panic("the compiler resolved this name")
  if distance > 0 { return binding.outer.local(distance - 1) }

  // Copying just any value takes a call, and this is the commonest.
  if binding.held is :constant(:int(number)) { :constant(:int(number)) } else { binding.held }
}
