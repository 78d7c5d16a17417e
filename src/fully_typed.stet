// What it means for code to be fully typed, and to have no checks.
import ./syntax { Expression, Statement }
import ./terms { Term }
import ./types { Type }

// A `print` has no head to give its type. While any definition's head has an Any, an `if` in a
// `print` may mix its branches, which implies an Any too.
pub spec fn is_fully_typed(statement: Statement, script: [Statement]) -> Bool {
  is_typed_outside = if statement.purpose is :print {
    has_no_if(statement.value)
      or every other in script { other.purpose is :print or other.declared.has_no_any() }
  } else {
    statement.declared.has_no_any()
  }

  is_typed_outside and is_typed_code(statement.value, [], script)
}

// Whether each parameter has a type, no type that's written has an Any, and no name stands for a
// definition with an Any. `locals` hide those. A local `let` and a `fn(…) =>` needn't say what they
// give.
pub spec fn is_typed_code(expression: Expression, locals: [Text], script: [Statement]) -> Bool {
  match expression.form {
    :constant(_) => true
    :name(name) => locals.has(name)
      or every other in script { not defines(other, name) or other.declared.has_no_any() }
    :function(function) => function.takes.has_no_any()
      and has_no_any_if_given(function.gives)
      and is_typed_code(function.body, [function.parameter] + locals, script)
    :call(left, right) | :binary(_, left, right) =>
      is_typed_code(left.value, locals, script) and is_typed_code(right.value, locals, script)
    :unary(_, operand) | :field(operand, _) => is_typed_code(operand.value, locals, script)
    :branch(condition, yes, no) => is_typed_code(condition.value, locals, script)
      and is_typed_code(yes.value, locals, script)
      and is_typed_code(no.value, locals, script)
    :bind(name, declared, bound, body) => has_no_any_if_given(declared)
      and is_typed_code(bound.value, locals, script)
      and is_typed_code(body.value, [name] + locals, script)
    :list(parts, _) | :record(_, parts) => every part in parts {
      is_typed_code(part, locals, script)
    }
    :used_as(inner, wanted) => wanted.has_no_any() and is_typed_code(inner.value, locals, script)
  }
}

pub spec fn has_no_if(expression: Expression) -> Bool {
  match expression.form {
    :branch(_, _, _) | :list(_, _) | :record(_, _) => false
    :constant(_) | :name(_) => true
    :function(function) => has_no_if(function.body)
    :unary(_, inner) | :used_as(inner, _) | :field(inner, _) => has_no_if(inner.value)
    :call(left, right) | :binary(_, left, right) | :bind(_, _, left, right) =>
      has_no_if(left.value) and has_no_if(right.value)
  }
}

pub spec fn defines(statement: Statement, name: Str) -> Bool {
  statement.purpose.defined_name() == name
}

pub spec fn has_no_any_if_given(written: Type?) -> Bool {
  if written is some(given) { given.has_no_any() } else { true }
}

pub spec fn has_no_checks(term: Term) -> Bool {
  match term.action {
    :checked(_, _, _) => false
    :constant(_) | :local(_, _) | :global(_, _) => true
    :function(_, inner) | :unary(_, inner) | :access(_, inner) => has_no_checks(inner.value)
    :build(_, parts) => every part in parts { has_no_checks(part.value) }
    :call(left, right) | :binary(_, left, right) | :bind(_, left, right) =>
      has_no_checks(left.value) and has_no_checks(right.value)
    :branch(condition, yes, no) =>
      has_no_checks(condition.value) and has_no_checks(yes.value) and has_no_checks(no.value)
  }
}
