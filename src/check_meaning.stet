// What a check means, in terms that don't mention how checks are made or merged.
part of checks

// The promise that's broken when a value of this kind turns up at the end of the path.
pub spec fn broken_at(check: Check, path: [Step], kind: Kind) -> Frozen<Promise>? {
  decreases path.size

  if path.is_empty() { return check.gate.broken_by(kind) }
  broken_at(check.at(path[0]), path[1..], kind)
}

// Whether the value at the end of the path comes from the code that received what crossed, and
// not from the code that gave it. Each argument turns the direction around.
pub spec fn flows_back(path: [Step]) -> Bool {
  not path.is_empty() and (path[0] is :argument) != flows_back(path[1..])
}

// How far wrappers nest. Each level has one check for each step, and a gate keeps no promise that
// adds nothing, so this and the number of field names in the script limit a check's size.
pub spec fn depth(check: Check) -> Int {
  claim result >= 0

  wrapper = check.wrapper else return 0
  in_fields = if wrapper.fields is some(fields) {
    deepest(fields.values, fields.values.size)
  } else {
    0
  }

  1 + max(max(depth(wrapper.argument), depth(wrapper.result)), max(depth(wrapper.item), in_fields))
}

// The greatest depth among the first few checks.
pub spec fn deepest(checks: [Check], count: Int) -> Int {
  claim result >= 0

  if 0 < count <= checks.size {
    max(depth(checks[count - 1]), deepest(checks, count - 1))
  } else {
    0
  }
}

proof fn none_is_deeper(checks: [Check], count: Int) {
  require 0 <= count <= checks.size
  claim every index in 0..count { depth(checks[index]) <= deepest(checks, count) }
  claim count == 0 or any index in 0..count { depth(checks[index]) == deepest(checks, count) }

  if count > 0 { none_is_deeper(checks, count - 1) }
}

proof fn one_level_more_than_its_steps(check: Check, limit: Int) {
  require every step: Step { depth(check.at(step)) < limit }
  claim depth(check) <= limit

  prove depth(check.at(:argument)) < limit and depth(check.at(:result)) < limit
  prove depth(check.at(:item)) < limit

  if check.wrapper is some(wrapper) and wrapper.fields is some(fields) {
    none_is_deeper(fields.values, fields.values.size)
    prove every index in 0..fields.values.size { depth(fields.values[index]) < limit } by {
      prove check.at(:field(fields.names.sorted[index])) == fields.values[index]
    }
  }
}

// Whether the types allow a value of this kind to get past the check's gates.
pub spec fn lets_through(check: Check, from: Type, kind: Kind) -> Bool {
  from.admits(kind) and check.gate.broken_by(kind) is none
}

// Whether each test is the first to stop some value that the types allow, and each wrapper has such
// a test where a value can reach it.
pub spec fn is_all_needed(check: Check, from: Type, to: Type) -> Bool {
  decreases depth(check)

  if not check.gate.is_all_needed(from) { return false }
  if check.wrapper is none { return true }

  (any step: Step { not check.at(step).is_empty() }) and every step: Step {
    check.at(step).is_empty()
      or (check.gate.can_reach(from, step)
        and is_all_needed(check.at(step), supplied(from, to, step), supplied(to, from, step)))
  }
}

// The type of the value at the end of the path, as declared by the side that supplies it. With
// `from` and `to` swapped, it's the type as declared by the side that receives it.
pub spec fn supplier_type(from: Type, to: Type, path: [Step]) -> Type {
  decreases path.size

  if path.is_empty() { return from }
  supplier_type(supplied(from, to, path[0]), supplied(to, from, path[0]), path[1..])
}

proof fn one_step_further(from: Type, to: Type, path: [Step], step: Step) {
  decreases path.size
  claim supplier_type(from, to, path + [step])
    == supplied(supplier_type(from, to, path), supplier_type(to, from, path), step)

  if not path.is_empty() {
    one_step_further(supplied(from, to, path[0]), supplied(to, from, path[0]), path[1..], step)
  }
}

// What one side's type says of the value at the end of the path.
pub spec fn type_at(whole: Type, path: [Step]) -> Type {
  decreases path.size
  claim result.weight() <= whole.weight()

  if path.is_empty() { return whole }
  type_at(whole.at(path[0]), path[1..])
}

// Whether this step of the path is into a field that one side's record type names, and the other's
// leaves out.
pub spec fn leaves_out(from: Type, to: Type, path: [Step], at: Int) -> Bool {
  path.get(at) is some(:field(name))
    and type_at(from, path[..at]).fields() is some(given)
    and type_at(to, path[..at]).fields() is some(asked)
    and given.names.has(name) != asked.names.has(name)
}

pub proof fn the_supplier_is_one_side(from: Type, to: Type, path: [Step]) {
  decreases path.size
  claim supplier_type(from, to, path) == type_at(if flows_back(path) { to } else { from }, path)

  if not path.is_empty() {
    the_supplier_is_one_side(supplied(from, to, path[0]), supplied(to, from, path[0]), path[1..])
  }
}
