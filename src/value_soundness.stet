// What it means for a value to have a type, and why it has the next one after a check.
part of values

// Whether the value can be trusted as this type, in a program whose globals have these types.
pub spec fn Value.has_type(self, wanted: Type, globals: [Type]) -> Bool {
  :object(object) = self else return wanted.admits(@kind())
  own = object.declared
  wanted.admits(@kind())
    and converts_inside(object.passed, @kind(), own, wanted)
    and match object.contents {
      :closure(body, scope) => own is :function(_, _)
        and body.gives == own.returned()
        and is_well_typed(body.value, [own.parameter()] + scope.types(), globals)
        and scope.is_sound(globals)
      :cell(head, tail) =>
        own is :list(_) and head.has_type(own.item(), globals) and tail.has_type(own, globals)
      :record(fields) => every index, value in fields.values {
        value.has_type(own.field(fields.names.sorted[index]), globals)
      }
    }
}

pub spec fn Scope.types(self) -> [Type] {
  :bound(binding) = self else return []
  [binding.declared] + binding.outer.types()
}

// Whether each local has the type that it was declared with.
pub spec fn Scope.is_sound(self, globals: [Type]) -> Bool {
  :bound(binding) = self else return true
  binding.held.has_type(binding.declared, globals) and binding.outer.is_sound(globals)
}

proof fn wrapping_converts(
  after: Value,
  before: Value,
  check: Check,
  from: Type,
  to: Type,
  globals: [Type],
) {
  require after.is_wrapped(before, check), before.has_type(from, globals)
  require to.admits(before.kind()), converts_inside(check, before.kind(), from, to)
  claim after.has_type(to, globals)

  if before is :object(given) and after is :object(object) {
    checks.merged_wrappers_convert(
      object.passed,
      given.passed,
      check,
      before.kind(),
      given.declared,
      from,
      to,
    )
  }
}

// A value that skips an empty check is as good as one that went through it.
pub proof fn an_empty_check_can_be_skipped(value: Value, from: Type, to: Type, globals: [Type]) {
  require value.has_type(from, globals), converts(Check {}, from, to)
  claim value.has_type(to, globals) and value.comes_from(value, Check {})

  an_empty_check_changes_nothing(value)
  wrapping_converts(value, value, Check {}, from, to, globals)
}
