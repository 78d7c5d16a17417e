// Values at run time, and what a check does to one.
import ./casts { Cast }
import ./checks { Check, Promise, converts, stands_for }
import ./fields { Fields }
import ./lexer
import ./plain
import ./plain_operators { Seen }
import ./syntax { Constant }
import ./terms { Term }
import ./types { Kind, Type }
import ./typing { is_well_typed }

pub type Value = constant(Constant) | empty_list | object(Frozen<Object>)

// A value that has more to be checked later. It has no chain of wrappers. It has `passed`, which is
// the wrapper of every check that it has been through, merged into one.
pub data Object { contents: Contents, passed: Check, declared: ProofOnly<Type> }

pub type Contents =
  | closure(body: Frozen<Term>, scope: Scope)
  // The tail is a list with checks of its own, which don't apply to the head.
  | cell(head: Value, tail: Value)
  | record(Frozen<Fields<Value>>)

// The values of the local names, innermost first.
pub type Scope = empty | bound(Frozen<Binding>)
pub data Binding { held: Value, declared: ProofOnly<Type>, outer: Scope }

// A promise, and the value that broke it.
pub data Blame { promise: Frozen<Promise>, value: Value }

// Whether the value can be trusted as this type, in a program whose globals have these types.
pub spec fn Value.has_type(self, wanted: Type, globals: [Type]) -> Bool {
  :object(object) = self else return wanted.admits(@kind())
  own = object.declared
  converts(object.passed, own, wanted) and match object.contents {
    :closure(body, scope) => own is :function(_, _)
      and body.gives == own.returned()
      and is_well_typed(body.value, [own.parameter()] + scope.types(), globals)
      and scope.is_sound(globals)
    :cell(head, tail) =>
      own is :list(_) and head.has_type(own.item(), globals) and tail.has_type(own, globals)
    :record(fields) => own is :record(named)
      and named.names == fields.names
      and every index, value in fields.values { value.has_type(named.values[index], globals) }
  }
}

pub spec fn Scope.types(self) -> [Type] {
  :bound(binding) = self else return []
  [binding.declared] + binding.outer.types()
}

// Whether each local has the type that it was declared with.
pub spec fn Scope.is_sound(self, globals: [Type]) -> Bool {
  :bound(binding) = self else return true
  binding.held.has_type(binding.declared, globals) and binding.outer.is_sound(globals)
}

// Whether no check that the value holds, or can reach, nests deeper than the limit.
pub spec fn Value.is_within(self, limit: Int) -> Bool {
  :object(object) = self else return true
  checks.depth(object.passed) <= limit and match object.contents {
    :closure(body, scope) => body.is_within(limit) and scope.is_within(limit)
    :cell(head, tail) => head.is_within(limit) and tail.is_within(limit)
    :record(fields) => every value in fields.values { value.is_within(limit) }
  }
}

pub spec fn Scope.is_within(self, limit: Int) -> Bool {
  :bound(binding) = self else return true
  binding.held.is_within(limit) and binding.outer.is_within(limit)
}

// Whether this is the plain machine's value, with its wrappers merged, where it's held as this
// type.
pub spec fn Value.mirrors(self, twin: plain.Value, held_as: Type) -> Bool {
  :object(object) = self else return twin == :constant(@seen()) and held_as.admits(@kind())
  twin is :function(body, scope, wrappers)
    and object.contents is :closure(own_body, own_scope)
    and body == own_body
    and own_scope.mirrors(scope)
    and object.declared is :function(_, _)
    and stands_for(object.passed, wrappers, object.declared, held_as)
}

pub spec fn Scope.mirrors(self, twin: plain.Scope) -> Bool {
  :bound(binding) = self else return twin is :empty
  twin is :bound(innermost, outer)
    and binding.held.mirrors(innermost, binding.declared)
    and binding.outer.mirrors(outer)
}

// Whether this is what the check makes of a value that gets through it.
pub spec fn Value.comes_from(self, before: Value, check: Check) -> Bool {
  if check.gate.broken_by(before.kind()) is not none { return false }
  :object(given) = before else return self == before
  self is :object(object)
    and (object.contents, object.declared) == (given.contents, given.declared)
    and (checks.is_merge(object.passed, given.passed, check)
      or (object.passed == given.passed and check.wrapper is none))
}

pub proof fn the_twin_passes_too(
  after: Value,
  before: Value,
  check: Check,
  twin: plain.Value,
  row: [Cast],
  from: Type,
  to: Type,
) {
  about after.comes_from(before, check), stands_for(check, row, from, to), plain.through(twin, row)

  require after.comes_from(before, check), before.mirrors(twin, from)
  require stands_for(check, row, from, to)

  claim plain.through(twin, row) is :ready(passed) and after.mirrors(passed, to)
}

pub spec fn Blame.as_stop(self) -> plain.Stop { :blamed(@promise.site(), @value.seen()) }

pub spec fn Value.seen(self) -> Seen {
  if self is :constant(constant) { plain_operators.seen_constant(constant) } else { :function }
}

pub fn Value.kind(self) -> Kind {
  match self {
    :constant(:int(_)) => :int
    :constant(:bool(_)) => :bool
    :constant(:text(_)) => :text
    :empty_list => :list
    :object(object) => match object.contents {
      :closure(_, _) => :function
      :cell(_, _) => :list
      :record(fields) => :record(fields.names)
    }
  }
}

pub fn Value.checked(take self, check: Check) -> Value {
  claim fails == (check.gate.broken_by((old self).kind()) is not none)
  claim every from: Type {
    every to: Type {
      every globals: List<Type> {
        if succeeds and (old self).has_type(from, globals) and converts(check, from, to) {
          result.has_type(to, globals)
        }
      }
    }
  }

  claim every limit: Int {
    if succeeds and (old self).is_within(limit) and checks.depth(check) <= limit {
      result.is_within(limit)
    }
  }

  claim if succeeds { result.comes_from(old self, check) }
  claim if fails Blame(blame) {
    blame.value == old self and check.gate.broken_by(blame.value.kind()) == blame.promise
  }

  if check.gate.broken_by(@kind()) is some(promise) { fail Blame { promise, value: self } }
  @wrapped(check)
}

// Adds the check's wrapper. The contents are shared, so this takes no longer if there are more.
fn Value.wrapped(take self, check: Check) -> Value {
  if check.wrapper is not none and self is :object(object) {
    passed = checks.merge(object.passed, Check { wrapper: check.wrapper })
    return :object(Frozen.of(Object { ..object.value, passed }))
  }

  self
}

// A value that has crossed no boundary yet.
pub fn object_of(take contents: Contents, declared: ProofOnly<Type>) -> Value {
  :object(Frozen.of(Object { contents, passed: Check {}, declared }))
}

// Every operation gets at its operands through these four, and each caller proves the kind.

pub fn Value.int(self) -> Int {
  proved require self is :constant(:int(_))

  :constant(:int(number)) = self else panic("a check lets only an Int get here")
  number
}

pub fn Value.bool(self) -> Bool {
  proved require self is :constant(:bool(_))

  :constant(:bool(truth)) = self else panic("a check lets only a Bool get here")
  truth
}

pub fn Value.text(self) -> Str {
  proved require self is :constant(:text(_))

  :constant(:text(text)) = self else panic("a check lets only a Text get here")
  text.value
}

pub fn Value.as_object(self) -> read Object {
  proved require self is :object(_)

  :object(object) = self else panic("a check lets only the right kind get here")
  object.value
}

// A list's first item, which is checked as it's read.
pub fn Object.first(self) -> Value {
  proved require @contents is :cell(_, _)

  :cell(head, _) = @contents else panic("a check lets only a list get here")
  head.checked(@passed.item())
}

// A list's other items, which take its checks with them.
pub fn Object.rest(self) -> Value {
  proved require @contents is :cell(_, _)

  :cell(_, tail) = @contents else panic("a check lets only a list get here")
  tail.wrapped(@passed)
}

// A record's field, which is checked as it's read.
pub fn Object.field(self, name: Str) -> Value {
  :record(fields) = @contents else panic("a check lets only a record get here")
  value = fields.get(name) else panic("a check lets only a record with this field get here")
  value.checked(@passed.field(name))
}

// The value as a message names it.
pub fn Value.described(self) -> Text {
  match self {
    :constant(:text(text)) => lexer.displayed(text.value)
    :constant(constant) => constant.shown()
    :empty_list | :object(_) => @kind().described()
  }
}

pub fn Scope.with_local(self, take value: Value, declared: ProofOnly<Type>) -> Scope {
  :bound(Frozen.of(Binding { held: value, declared, outer: self }))
}

pub fn Scope.local(self, distance: Size) -> Value {
  proved require distance < @types().size
  claim every globals: List<Type> {
    if @is_sound(globals) { result.has_type(@types()[distance], globals) }
  }

  claim every limit: Int {
    if @is_within(limit) { result.is_within(limit) }
  }

  claim every twin: plain.Scope {
    if @mirrors(twin) {
      twin.local(distance) is some(found) and result.mirrors(found, @types()[distance])
    }
  }

  :bound(binding) = self else panic("the compiler resolved this name")
  if distance == 0 { binding.held } else { binding.outer.local(distance - 1) }
}
