// What the operators do.
import ./plain
import ./plain_operators
import ./reading
import ./source { Span }
import ./syntax { Binary, Unary }
import ./terms { Access, Compound, binary_signature, unary_signature }
import ./types { Type }
import ./values { Value }

// What can stop a script, apart from a check.
pub table Problem   | message: Str {
  overflow          | "the result is too large for an Int"
  division_by_zero  | "this divides by zero"
  compared_function | "a function can't be compared"
  empty_list        | "this list is empty"
  not_set_yet       | "this is used before its `let` has run"
  too_deep          | "this recursion goes too deep"
}

pub data Fault { problem: Problem, span: Span }

pub spec fn Fault.as_stop(self) -> plain.Stop { :fault(@problem, @span) }

// Whether an operand is of the type that its operator needs, if it needs one.
spec fn is_fit(operand: Value, takes: Type?) -> Bool {
  if takes is some(wanted) { wanted.admits(operand.kind()) } else { true }
}

pub fn unary(operator: Unary, operand: Value, span: Span) -> Value {
  spec answer = plain_operators.unary(operator, operand.seen())
  proved require is_fit(operand, unary_signature(operator).takes)
  claim if succeeds { result is :constant(_) and answer == :gives(result.seen()) }
  claim if fails Fault(fault) { answer == :stops(fault.problem) and fault.span == span }

  match operator {
    :negate => int(0.checked_sub(operand.int()), span)
    :invert => bool(not operand.bool())
    :show => text(reading.shown(operand))
  }
}

// Whether the left operand is the answer already, so that the right one is skipped.
pub fn settles(operator: Binary, left: Value) -> Bool {
  proved require is_fit(left, binary_signature(operator).takes)
  claim result == plain_operators.settles(operator, left.seen())

  (operator is :either and left.bool()) or (operator is :both and not left.bool())
}

pub fn binary(operator: Binary, left: Value, right: Value, span: Span) -> Value {
  spec answer = plain_operators.binary(operator, left.seen(), right.seen())
  proved require is_fit(left, binary_signature(operator).takes)
  proved require is_fit(right, binary_signature(operator).takes)
  claim if succeeds { result is :constant(_) and answer == :gives(result.seen()) }
  claim if fails Fault(fault) { answer == :stops(fault.problem) and fault.span == span }

  match operator {
    :either => bool(left.bool() or right.bool())
    :both => bool(left.bool() and right.bool())
    :equal => bool(are_equal(left, right, span))
    :unequal => bool(not are_equal(left, right, span))
    :less => bool(left.int() < right.int())
    :less_or_equal => bool(left.int() <= right.int())
    :greater => bool(left.int() > right.int())
    :greater_or_equal => bool(left.int() >= right.int())
    :join => text(left.text() + right.text())
    :add => int(left.int().checked_add(right.int()), span)
    :subtract => int(left.int().checked_sub(right.int()), span)
    :multiply => int(left.int().checked_mul(right.int()), span)
    :divide => int(left.int().checked_div(divisor(right.int(), span)), span)
    :remainder => int(Int.of(i128(left.int()) % divisor(right.int(), span)), span)
  }
}

pub fn build(compound: Compound, parts: [Value], declared: ProofOnly<Type>) -> Value {
  match compound {
    :list(has_more) => {
      count = if has_more { parts.size - 1 } else { parts.size }
      var list = if has_more { parts[count] } else { Value.empty_list }
      for item in reverse parts[..count] { list = values.object_of(:cell(item, list), declared) }
      list
    }
    :record(layout) => values.object_of(:record(Frozen.of(layout.fill(parts))), declared)
  }
}

pub fn look_into(access: Access, whole: Value, span: Span) -> Value {
  match access {
    :empty => bool(whole is :empty_list)
    :first | :rest if whole is :empty_list => fail Fault { problem: :empty_list, span }
    :first => whole.as_object().first()
    :rest => whole.as_object().rest()
    :field(name) => whole.as_object().field(name)
  }
}

fn are_equal(left: Value, right: Value, span: Span) -> Bool {
  if left is :constant(a) and right is :constant(b) { return a == b }

  (first, second) = (reading.pieces_of(left), reading.pieces_of(right))
  if first.has(:function) or second.has(:function) {
    fail Fault { problem: :compared_function, span }
  }

  first == second
}

fn divisor(number: Int, span: Span) -> Int {
  if number == 0 { fail Fault { problem: :division_by_zero, span } }
  number
}

fn int(exact: Int?, span: Span) -> Value {
  :constant(:int(exact else fail Fault { problem: :overflow, span }))
}

fn bool(truth: Bool) -> Value { :constant(:bool(truth)) }

fn text(take content: Text) -> Value { :constant(:text(Frozen.of(content))) }
