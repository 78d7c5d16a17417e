// What a check means, in terms that don't mention how checks are made or merged.
part of checks

// The promise that's broken when a value of this kind turns up at the end of the path.
pub spec fn broken_at(check: Check, path: [Step], kind: Kind) -> Frozen<Promise>? {
  decreases path.size

  if path.is_empty() { return check.gate.broken_by(kind) }
  broken_at(if path[0] is :argument { check.argument() } else { check.returned() }, path[1..], kind)
}

// Whether the value at the end of the path comes from the code that received the function, and
// not from the function. Each argument turns the direction around.
pub spec fn flows_back(path: [Step]) -> Bool {
  not path.is_empty() and (path[0] is :argument) != flows_back(path[1..])
}

// The same as `broken_at`, for two checks that are stacked and not merged.
pub spec fn broken_in_stack(
  first: Check,
  second: Check,
  path: [Step],
  kind: Kind,
) -> Frozen<Promise>? {
  if flows_back(path) {
    broken_at(second, path, kind) else broken_at(first, path, kind)
  } else {
    broken_at(first, path, kind) else broken_at(second, path, kind)
  }
}

// How far wrappers nest. Each level has one check on the argument and one on the result, and each
// check holds two promises at most, so this limits a check's size.
pub spec fn depth(check: Check) -> Int {
  claim result >= 0

  wrapper = check.wrapper else return 0
  1 + max(depth(wrapper.argument), depth(wrapper.result))
}

proof fn empty_check_passes(path: [Step], kind: Kind) {
  about broken_at(Check {}, path, kind)
  claim broken_at(Check {}, path, kind) is none
}
