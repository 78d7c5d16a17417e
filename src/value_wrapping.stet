// What a check makes of a value. The proofs about a value's type and its twin both start from this.
part of values

// Whether this is what the check makes of a value that gets through it.
pub spec fn Value.comes_from(self, before: Value, check: Check) -> Bool {
  check.gate.broken_by(before.kind()) is none and @is_wrapped(before, check)
}

// Whether this is the value with the check's wrapper merged into its own.
pub spec fn Value.is_wrapped(self, before: Value, check: Check) -> Bool {
  :object(given) = before else return self == before
  self is :object(object)
    and (object.contents, object.declared) == (given.contents, given.declared)
    and checks.is_merge_inside(object.passed, given.passed, check)
}

proof fn an_empty_check_changes_nothing(value: Value) {
  claim value.comes_from(value, Check {})

  if value is :object(object) { checks.merging_nothing(object.passed) }
}
