// What it means for a value to be the plain machine's, and why it still is after a check.
part of values

// Whether this is the plain machine's value, with its wrappers merged, where it's held as this
// type.
pub spec fn Value.mirrors(self, twin: plain.Value, held_as: Type) -> Bool {
  held_as.admits(@kind()) and match self {
    :constant(_) => twin == :constant(@seen())
    :empty_list => twin is :empty_list
    :object(object) => twin is :object(contents, wrappers)
      and object.contents.mirror(contents, object.declared)
      and stands_inside(object.passed, wrappers, @kind(), object.declared, held_as)
  }
}

pub spec fn Contents.mirror(self, twin: plain.Contents, own: Type) -> Bool {
  match self {
    :closure(body, scope) => twin is :closure(same, other) and same == body and scope.mirrors(other)
    :cell(head, tail) => twin is :cell(other_head, other_tail)
      and own is :list(_)
      and head.mirrors(other_head, own.item())
      and tail.mirrors(other_tail, own)
    :record(fields) => twin is :record(names, others)
      and names == fields.names
      and others.size == fields.values.size
      and every index, value in fields.values {
        value.mirrors(others[index], own.field(names.sorted[index]))
      }
  }
}

// The same, for code that needn't know the type.
pub spec fn Value.resembles(self, twin: plain.Value) -> Bool {
  any held_as: Type { @mirrors(twin, held_as) }
}

pub spec fn Scope.mirrors(self, twin: plain.Scope) -> Bool {
  :bound(binding) = self else return twin is :empty
  twin is :bound(innermost, outer)
    and binding.held.mirrors(innermost, binding.declared)
    and binding.outer.mirrors(outer)
}

pub spec fn Value.seen(self) -> Seen {
  if self is :constant(constant) { return plain_operators.seen_constant(constant) }
  match @kind() {
    :list => :list
    :record(names) => :record(names)
    else => :function
  }
}

proof fn the_twin_is_wrapped_too(
  after: Value,
  before: Value,
  check: Check,
  twin: plain.Value,
  row: [Cast],
  from: Type,
  to: Type,
) {
  require after.is_wrapped(before, check), before.mirrors(twin, from)
  require to.admits(before.kind()), stands_inside(check, row, before.kind(), from, to)
  claim after.mirrors(plain.wrapped(twin, row), to)

  if before is :object(given) and after is :object(object) and twin is :object(_, wrappers) {
    checks.merged_wrappers_stand_for_both(
      object.passed,
      given.passed,
      check,
      wrappers,
      row,
      before.kind(),
      given.declared,
      from,
      to,
    )
  }
}

pub proof fn twins_look_the_same(value: Value, twin: plain.Value, held_as: Type) {
  about value.mirrors(twin, held_as)

  require value.mirrors(twin, held_as)

  claim twin.seen() == value.seen() and twin.seen().kind() == value.kind()
}

pub proof fn the_twin_passes_too(
  after: Value,
  before: Value,
  check: Check,
  twin: plain.Value,
  row: [Cast],
  from: Type,
  to: Type,
) {
  about after.comes_from(before, check), stands_for(check, row, from, to), plain.through(twin, row)

  require after.comes_from(before, check), before.mirrors(twin, from)
  require stands_for(check, row, from, to)

  claim plain.through(twin, row) is :ready(passed) and after.mirrors(passed, to)

  checks.what_gets_through_passes_the_casts(check, row, before.kind(), from, to)
  the_twin_is_wrapped_too(after, before, check, twin, row, from, to)
}
