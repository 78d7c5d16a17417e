// The typing rules of the explicit program. The compiler is proved to keep them, and the machine
// relies on nothing else. They know no Any that's used as an Int: only a check changes a type,
// and it has to do what the casts that it stands for would.
import ./checks { stands_for }
import ./terms {
  CompiledStatement, Compound, Term, binary_signature, constant_type, unary_signature,
}
import ./types { Type }

pub spec fn is_well_typed_program(program: [CompiledStatement]) -> Bool {
  every statement in program {
    is_well_typed(statement.term, [], slot_types(program)) and fits_its_slot(statement)
  }
}

pub spec fn slot_types(program: [CompiledStatement]) -> [Type] {
  program.map(statement => statement.declared)
}

pub spec fn fits_its_slot(statement: CompiledStatement) -> Bool {
  statement.purpose is :print or statement.term.gives == statement.declared
}

// `locals` has the innermost first.
pub spec fn is_well_typed(term: Term, locals: [Type], globals: [Type]) -> Bool {
  match term.action {
    :constant(constant) => term.gives == constant_type(constant)
    :local(_, distance) => distance < locals.size and term.gives == locals[distance]
    :global(_, slot) => slot < globals.size and term.gives == globals[slot]
    :function(_, body) => term.gives is :function(_, _)
      and body.gives == term.gives.returned()
      and is_well_typed(body.value, [term.gives.parameter()] + locals, globals)
    :call(callee, argument) => callee.gives is :function(_, _)
      and argument.gives == callee.gives.parameter()
      and term.gives == callee.gives.returned()
      and is_well_typed(callee.value, locals, globals)
      and is_well_typed(argument.value, locals, globals)
    :unary(operator, operand) => suits(operand.gives, unary_signature(operator).takes)
      and term.gives == unary_signature(operator).gives
      and is_well_typed(operand.value, locals, globals)
    :binary(operator, left, right) => suits(left.gives, binary_signature(operator).takes)
      and suits(right.gives, binary_signature(operator).takes)
      and term.gives == binary_signature(operator).gives
      and is_well_typed(left.value, locals, globals)
      and is_well_typed(right.value, locals, globals)
    :branch(condition, yes, no) => condition.gives is :bool
      and term.gives == yes.gives
      and term.gives == no.gives
      and is_well_typed(condition.value, locals, globals)
      and is_well_typed(yes.value, locals, globals)
      and is_well_typed(no.value, locals, globals)
    :bind(_, bound, body) => term.gives == body.gives
      and is_well_typed(bound.value, locals, globals)
      and is_well_typed(body.value, [bound.gives] + locals, globals)
    :build(compound, parts) => builds(compound, parts, term.gives)
      and every part in parts { is_well_typed(part.value, locals, globals) }
    :access(access, whole) => access.suits(whole.gives)
      and term.gives == access.gives(whole.gives)
      and is_well_typed(whole.value, locals, globals)
    :checked(inner, check, unmerged) => stands_for(check, unmerged, inner.gives, term.gives)
      and is_well_typed(inner.value, locals, globals)
  }
}

// Whether parts of these types make a value of that one.
pub spec fn builds(compound: Compound, parts: [Frozen<Term>], whole: Type) -> Bool {
  match compound {
    :list(has_more) => whole is :list(item)
      and (not has_more or not parts.is_empty())
      and every index, part in parts {
        part.gives == if has_more and index == parts.size - 1 { whole } else { item.value }
      }
    :record(layout) => whole.fields() is some(fields)
      and parts.size == layout.written.size
      and fields.names == layout.places.names
      and every index, place in layout.places.values { fields.values[index] == parts[place].gives }
  }
}

// Whether a type is the one that's wanted, if any is.
pub spec fn suits(given: Type, wanted: Type?) -> Bool { wanted is none or wanted == given }
