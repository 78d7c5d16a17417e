// What the operators do.
import ./plain
import ./plain_operators
import ./reading
import ./source { Span }
import ./stops { Stop }
import ./syntax { Binary, Unary }
import ./terms { Access, Compound, Term, binary_signature, unary_signature }
import ./types { Type }
import ./typing
import ./values { Value }

// Whether an operand is of the type that its operator needs, if it needs one.
spec fn is_fit(operand: Value, takes: Type?) -> Bool {
  if takes is some(wanted) { wanted.admits(operand.kind()) } else { true }
}

pub fn unary(operator: Unary, operand: Value, span: Span) -> Value {
  proved require is_fit(operand, unary_signature(operator).takes)
  claim if succeeds {
    result is :constant(_) and unary_signature(operator).gives.admits(result.kind())
  }

  claim every twin: plain.Value {
    if operand.resembles(twin) {
      plainly = plain.unary(operator, twin, span)
      if succeeds {
        plainly == :ready(:constant(result.seen()))
      } else {
        fails Stop(stop) and plainly == :stopped(stop.twin())
      }
    }
  }

  match operator {
    :negate => int(0.checked_sub(operand.int()), span)
    :invert => bool(not operand.bool())
    :show => text(reading.shown(operand))
  }
}

// Whether the left operand is the answer already, so that the right one is skipped.
pub fn settles(operator: Binary, left: Value) -> Bool {
  proved require is_fit(left, binary_signature(operator).takes)
  claim result == plain_operators.settles(operator, left.seen())

  (operator is :either and left.bool()) or (operator is :both and not left.bool())
}

pub fn binary(operator: Binary, left: Value, right: Value, span: Span) -> Value {
  proved require is_fit(left, binary_signature(operator).takes)
  proved require is_fit(right, binary_signature(operator).takes)
  claim if succeeds {
    result is :constant(_) and binary_signature(operator).gives.admits(result.kind())
  }

  claim every first: plain.Value, second: plain.Value {
    if left.resembles(first) and right.resembles(second) {
      plainly = plain.binary(operator, first, second, span)
      if succeeds {
        plainly == :ready(:constant(result.seen()))
      } else {
        fails Stop(stop) and plainly == :stopped(stop.twin())
      }
    }
  }

  match operator {
    :either => bool(left.bool() or right.bool())
    :both => bool(left.bool() and right.bool())
    :equal => bool(are_equal(left, right, span))
    :unequal => bool(not are_equal(left, right, span))
    :less => bool(left.int() < right.int())
    :less_or_equal => bool(left.int() <= right.int())
    :greater => bool(left.int() > right.int())
    :greater_or_equal => bool(left.int() >= right.int())
    :join => text(left.text() + right.text())
    :add => int(left.int().checked_add(right.int()), span)
    :subtract => int(left.int().checked_sub(right.int()), span)
    :multiply => int(left.int().checked_mul(right.int()), span)
    :divide => int(left.int().checked_div(divisor(right.int(), span)), span)
    :remainder => int(Int.of(i128(left.int()) % divisor(right.int(), span)), span)
  }
}

// Makes a list or a record of type `declared`, from the values of its terms.
pub fn build(
  compound: Compound,
  parts: [Value],
  terms: ProofOnly<List<Frozen<Term>>>,
  declared: ProofOnly<Type>,
) -> Value {
  proved require typing.builds(compound, terms, declared) and parts.size == terms.size
  claim every globals: List<Type> {
    if have_types(parts, terms, globals) { result.has_type(declared, globals) }
  }

  claim every limit: Size {
    if every part in parts { part.is_within(limit) } { result.is_within(limit) }
  }

  claim every twins: List<plain.Value> {
    if mirror(parts, twins, terms) { result.mirrors(plain.build(compound, twins), declared) }
  }

  match compound {
    :list(has_more) => {
      count = if has_more { parts.size - 1 } else { parts.size }
      put_before(parts[..count], if has_more { parts[count] } else { :empty_list }, declared)
    }
    :record(layout) => {
      prove every index, place in layout.places.values {
        declared.field(layout.places.names.sorted[index]) == terms[place].gives
      }

      values.object_of(:record(Frozen.of(layout.fill(parts))), declared)
    }
  }
}

// Whether these are values for the first few of the terms.
pub spec fn have_types(parts: [Value], terms: [Frozen<Term>], globals: [Type]) -> Bool {
  parts.size <= terms.size
    and every index, part in parts { part.has_type(terms[index].gives, globals) }
}

pub spec fn mirror(parts: [Value], twins: [plain.Value], terms: [Frozen<Term>]) -> Bool {
  twins.size == parts.size
    and parts.size <= terms.size
    and every index, part in parts { part.mirrors(twins[index], terms[index].gives) }
}

fn put_before(items: [Value], more: Value, declared: ProofOnly<Type>) -> Value {
  proved require declared is :list(_)
  claim every globals: List<Type> {
    if more.has_type(declared, globals)
        and every item in items { item.has_type(declared.item(), globals) } {
      result.has_type(declared, globals)
    }
  }

  claim every limit: Size {
    if more.is_within(limit) and every item in items { item.is_within(limit) } {
      result.is_within(limit)
    }
  }

  claim every twins: List<plain.Value>, other: plain.Value {
    if more.mirrors(other, declared) and mirror_as(items, twins, declared.item()) {
      result.mirrors(plain.put_before(twins, other), declared)
    }
  }

  var list = more
  for at, item in reverse items {
    invariant every twins: List<plain.Value>, other: plain.Value {
      if more.mirrors(other, declared) and mirror_as(items, twins, declared.item()) {
        list.mirrors(plain.put_before(twins[at..], other), declared)
      }
    }

    list = values.object_of(:cell(item, list), declared)
  }

  list
}

spec fn mirror_as(items: [Value], twins: [plain.Value], held_as: Type) -> Bool {
  twins.size == items.size and every index, item in items { item.mirrors(twins[index], held_as) }
}

// Reads from a list or a record that's held as this type.
pub fn look_into(access: Access, whole: Value, span: Span, held_as: ProofOnly<Type>) -> Value {
  proved require access.suits(held_as) and held_as.admits(whole.kind())
  claim every globals: List<Type> {
    if succeeds and whole.has_type(held_as, globals) {
      result.has_type(access.gives(held_as), globals)
    }
  }

  claim every limit: Int {
    if succeeds and whole.is_within(limit) { result.is_within(limit) }
  }

  claim every twin: plain.Value {
    if whole.mirrors(twin, held_as) {
      plainly = plain.look_into(access, twin, span)
      if succeeds {
        plainly is :ready(other) and result.mirrors(other, access.gives(held_as))
      } else {
        fails Stop(stop) and plainly == :stopped(stop.twin())
      }
    }
  }

  match access {
    :empty => bool(whole is :empty_list)
    :first | :rest if whole is :empty_list => fail Stop.fault(:empty_list, span)
    :first => whole.first()
    :rest => whole.rest()
    :field(name) => {
      :record(names) = whole.kind() else panic("a check lets only a record get here")
      whole.field_at(names.find(name) else panic("a check has found this field"))
    }
  }
}

fn are_equal(left: Value, right: Value, span: Span) -> Bool {
  reading.are_equal(left, right) else fail Stop.fault(:compared_function, span)
}

fn divisor(number: Int, span: Span) -> Int {
  if number == 0 { fail Stop.fault(:division_by_zero, span) }
  number
}

fn int(exact: Int?, span: Span) -> Value {
  :constant(:int(exact else fail Stop.fault(:overflow, span)))
}

fn bool(truth: Bool) -> Value { :constant(:bool(truth)) }

fn text(take content: Text) -> Value { :constant(:text(Frozen.of(content))) }
