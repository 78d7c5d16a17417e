// What a check means, in terms that don't mention how checks are made or merged.
part of checks

// The promise that's broken when a value of this kind turns up at the end of the path.
pub spec fn broken_at(check: Check, path: [Step], kind: Kind) -> Frozen<Promise>? {
  decreases path.size

  if path.is_empty() { return check.gate.broken_by(kind) }
  broken_at(if path[0] is :argument { check.argument() } else { check.returned() }, path[1..], kind)
}

// Whether the value at the end of the path comes from the code that received the function, and
// not from the function. Each argument turns the direction around.
pub spec fn flows_back(path: [Step]) -> Bool {
  not path.is_empty() and (path[0] is :argument) != flows_back(path[1..])
}

// The same as `broken_at`, for two checks that are stacked and not merged.
pub spec fn broken_in_stack(
  first: Check,
  second: Check,
  path: [Step],
  kind: Kind,
) -> Frozen<Promise>? {
  if flows_back(path) {
    broken_at(second, path, kind) else broken_at(first, path, kind)
  } else {
    broken_at(first, path, kind) else broken_at(second, path, kind)
  }
}

// How far wrappers nest. Each level has one check on the argument and one on the result, and each
// check holds two promises at most, so this limits a check's size.
pub spec fn depth(check: Check) -> Int {
  claim result >= 0

  wrapper = check.wrapper else return 0
  1 + max(depth(wrapper.argument), depth(wrapper.result))
}

proof fn empty_check_passes(path: [Step], kind: Kind) {
  about broken_at(Check {}, path, kind)
  claim broken_at(Check {}, path, kind) is none
}

// Whether the types allow a value of this kind to get past the check's gates.
pub spec fn lets_through(check: Check, from: Type, kind: Kind) -> Bool {
  from.admits(kind) and check.gate.broken_by(kind) is none
}

// Whether a value of this kind can turn up at the end of the path, if the supplier keeps to `from`
// and the receiver keeps to `to`.
pub spec fn can_arrive(check: Check, from: Type, to: Type, path: [Step], kind: Kind) -> Bool {
  decreases path.size

  if path.is_empty() { return from.admits(kind) }
  lets_through(check, from, :function) and match path[0] {
    :argument => can_arrive(check.argument(), to.parameter(), from.parameter(), path[1..], kind)
    :result => can_arrive(check.returned(), from.returned(), to.returned(), path[1..], kind)
    :item | :field(_) =>
      can_arrive(check.at(path[0]), from.at(path[0]), to.at(path[0]), path[1..], kind)
  }
}

// Whether each gate can stop some value that the types allow, and each wrapper has such a gate. If
// the value's kind is known, one test is enough to stop it.
pub spec fn is_all_needed(check: Check, from: Type, to: Type) -> Bool {
  can_fail = any kind: Kind { from.admits(kind) and check.gate.broken_by(kind) is not none }
  if not check.gate.is_open() and not can_fail { return false }
  if check.gate.promises().size > 1 and from is not :untyped { return false }

  wrapper = check.wrapper else return true
  lets_through(check, from, :function)
    and not (wrapper.argument.is_empty() and wrapper.result.is_empty())
    and is_all_needed(wrapper.argument, to.parameter(), from.parameter())
    and is_all_needed(wrapper.result, from.returned(), to.returned())
}

// Whether no gate tests for the same kind twice, which would leave its second test nothing to stop.
pub spec fn has_no_repeats(check: Check) -> Bool {
  if check.gate.promises() is [first, second] and first.kind == second.kind { return false }
  wrapper = check.wrapper else return true
  has_no_repeats(wrapper.argument) and has_no_repeats(wrapper.result)
}

// The type of the value at the end of the path, as declared by the side that supplies it. With
// `from` and `to` swapped, it's the type as declared by the side that receives it.
pub spec fn supplier_type(from: Type, to: Type, path: [Step]) -> Type {
  decreases path.size

  if path.is_empty() { return from }
  supplier_type(supplied(from, to, path[0]), supplied(to, from, path[0]), path[1..])
}

proof fn untyped_throughout(path: [Step]) {
  about supplier_type(:untyped, :untyped, path)
  claim supplier_type(:untyped, :untyped, path) is :untyped
}

proof fn one_step_further(from: Type, to: Type, path: [Step]) {
  decreases path.size
  claim supplier_type(from, to, path + [:argument]) == supplier_type(to, from, path).parameter()
  claim supplier_type(from, to, path + [:result]) == supplier_type(from, to, path).returned()

  if not path.is_empty() {
    one_step_further(to.parameter(), from.parameter(), path[1..])
    one_step_further(from.returned(), to.returned(), path[1..])
  }
}

// What one side's type says of the value at the end of the path.
pub spec fn type_at(whole: Type, path: [Step]) -> Type {
  decreases path.size

  if path.is_empty() { return whole }
  type_at(if path[0] is :argument { whole.parameter() } else { whole.returned() }, path[1..])
}

pub proof fn the_supplier_is_one_side(from: Type, to: Type, path: [Step]) {
  decreases path.size
  claim supplier_type(from, to, path) == type_at(if flows_back(path) { to } else { from }, path)

  if not path.is_empty() {
    the_supplier_is_one_side(to.parameter(), from.parameter(), path[1..])
    the_supplier_is_one_side(from.returned(), to.returned(), path[1..])
  }
}
