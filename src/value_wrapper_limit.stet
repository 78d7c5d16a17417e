// What it means for no check in a value to nest deeper than a limit.
part of values

// Whether no check that the value holds, or can reach, nests deeper than the limit.
pub spec fn Value.is_within(self, limit: Int) -> Bool {
  :object(object) = self else return true
  checks.depth(object.passed) <= limit and match object.contents {
    :closure(body, scope) => body.is_within(limit) and scope.is_within(limit)
    :cell(head, tail) => head.is_within(limit) and tail.is_within(limit)
    :record(fields) => every value in fields.values { value.is_within(limit) }
  }
}

pub spec fn Scope.is_within(self, limit: Int) -> Bool {
  :bound(binding) = self else return true
  binding.held.is_within(limit) and binding.outer.is_within(limit)
}
