// What the operators mean, in exact arithmetic. This is only for proofs. `show`, `==` and `!=` read
// all of their operands, so they're in plain_reading.stet.
import ./fields { Names }
import ./stops { Problem }
import ./syntax { Binary, Constant, Unary }
import ./types { Kind }

// All that an operator or a report can see of a value, without reading what's inside it.
pub spec type Seen =
  | int(Int)
  | bool(Bool)
  | text(List<u8>)
  | function
  | list
  | record(Frozen<Names>)

pub spec type Answer = gives(Seen) | stops(Problem) | wrong_type

pub spec fn seen_constant(constant: Constant) -> Seen {
  match constant {
    :int(number) => :int(number)
    :bool(truth) => :bool(truth)
    :text(text) => :text(text.value.bytes)
  }
}

pub spec fn Seen.kind(self) -> Kind {
  match self {
    :int(_) => :int
    :bool(_) => :bool
    :text(_) => :text
    :function => :function
    :list => :list
    :record(names) => :record(names)
  }
}

pub spec fn unary(operator: Unary, operand: Seen) -> Answer {
  match (operator, operand) {
    (:negate, :int(a)) => number(-a)
    (:invert, :bool(a)) => truth(not a)
    else => :wrong_type
  }
}

// Whether the left operand is the answer, so that the right one is skipped.
pub spec fn settles(operator: Binary, left: Seen) -> Bool {
  (operator, left) is (:either, :bool(true)) | (:both, :bool(false))
}

pub spec fn binary(operator: Binary, left: Seen, right: Seen) -> Answer {
  match (operator, left, right) {
    (:either, :bool(a), :bool(b)) => truth(a or b)
    (:both, :bool(a), :bool(b)) => truth(a and b)
    (:less, :int(a), :int(b)) => truth(a < b)
    (:less_or_equal, :int(a), :int(b)) => truth(a <= b)
    (:greater, :int(a), :int(b)) => truth(a > b)
    (:greater_or_equal, :int(a), :int(b)) => truth(a >= b)
    (:join, :text(a), :text(b)) => :gives(:text(a + b))
    (:add, :int(a), :int(b)) => number(a + b)
    (:subtract, :int(a), :int(b)) => number(a - b)
    (:multiply, :int(a), :int(b)) => number(a * b)
    (:divide, :int(a), :int(b)) => if b == 0 { :stops(:division_by_zero) } else { number(a / b) }
    (:remainder, :int(a), :int(b)) => if b == 0 { :stops(:division_by_zero) } else { number(a % b) }
    else => :wrong_type
  }
}

spec fn number(exact: Int) -> Answer {
  if -(1 << 63) <= exact < 1 << 63 { :gives(:int(exact)) } else { :stops(:overflow) }
}

spec fn truth(holds: Bool) -> Answer { :gives(:bool(holds)) }
