// What it means for code to be fully typed, and to have no checks.
import ./syntax { Expression, Items, Record, Statement }
import ./terms { Term }
import ./types { Type }

// What's around some code. `locals` hide the script's definitions. Branches and items that differ
// are either rejected there, or else mixed, which implies an Any.
pub spec data Setting { script: List<Statement>, locals: List<Text>, rejects_mixes: Bool }

spec fn Setting.with_local(self, name: Text) -> Setting {
  Setting { ..self, locals: [name] + @locals }
}

// A `print` has no head to give its type. It may mix while any definition's head has an Any.
pub spec fn is_fully_typed(statement: Statement, script: [Statement]) -> Bool {
  if statement.purpose is :print {
    rejects_mixes = every other in script { other.purpose is :print or other.declared.has_no_any() }
    is_typed_code(statement.value, false, Setting { script, locals: [], rejects_mixes })
  } else {
    statement.declared.has_no_any()
      and is_typed_code(statement.value, true, Setting { script, locals: [], rejects_mixes: true })
  }
}

// Whether each parameter has a type, no type that's written has an Any, no name stands for a
// definition with an Any, and no Any is implied. `is_asked` says whether the code around the
// expression asks for a type. A local `let` and a `fn(…) =>` needn't say what they give.
pub spec fn is_typed_code(expression: Expression, is_asked: Bool, setting: Setting) -> Bool {
  match expression.form {
    :constant(_) => true
    :name(name) => setting.locals.has(name)
      or every other in setting.script { not defines(other, name) or other.declared.has_no_any() }
    :function(function) => function.takes.has_no_any()
      and has_no_any_if_given(function.gives)
      and is_typed_code(
        function.body,
        function.gives is not none,
        setting.with_local(function.parameter),
      )
    :call(callee, argument) => is_typed_code(callee.value, false, setting)
      and is_typed_code(argument.value, not is_built_in(callee.value, setting), setting)
    :unary(operator, operand) => is_typed_code(operand.value, operator is not :show, setting)
    :binary(operator, left, right) => {
      asks = operator is not :equal | :unequal
      is_typed_code(left.value, asks, setting) and is_typed_code(right.value, asks, setting)
    }
    :branch(condition, yes, no) => (is_asked or setting.rejects_mixes)
      and is_typed_code(condition.value, true, setting)
      and is_typed_code(yes.value, is_asked, setting)
      and is_typed_code(no.value, is_asked, setting)
    :bind(name, declared, bound, body) => has_no_any_if_given(declared)
      and is_typed_code(bound.value, declared is not none, setting)
      and is_typed_code(body.value, is_asked, setting.with_local(name))
    :used_as(inner, wanted) => wanted.has_no_any() and is_typed_code(inner.value, true, setting)

    // If nothing asks for a type, `[]` is `[Any]`.
    :list(Items { parts, .. }) => (is_asked
        or parts.size == 1
        or (parts.size > 1 and setting.rejects_mixes))
      and every part in parts { is_typed_code(part, is_asked, setting) }
    :record(Record { parts, .. }) => every part in parts { is_typed_code(part, is_asked, setting) }
    :field(record, _) => is_typed_code(record.value, false, setting)
  }
}

pub spec fn is_built_in(callee: Expression, setting: Setting) -> Bool {
  callee.form is :name(name)
    and name is "first" | "rest" | "empty"
    and not setting.locals.has(name)
    and every other in setting.script { not defines(other, name) }
}

pub spec fn defines(statement: Statement, name: Str) -> Bool {
  statement.purpose.defined_name() == name
}

pub spec fn has_no_any_if_given(written: Type?) -> Bool {
  if written is some(given) { given.has_no_any() } else { true }
}

pub spec fn has_no_checks(term: Term) -> Bool {
  match term.action {
    :checked(_, _, _) => false
    :constant(_) | :local(_, _) | :global(_, _) => true
    :function(_, inner) | :unary(_, inner) | :access(_, inner) => has_no_checks(inner.value)
    :build(_, parts) => every part in parts { has_no_checks(part.value) }
    :call(left, right) | :binary(_, left, right) | :bind(_, left, right) =>
      has_no_checks(left.value) and has_no_checks(right.value)
    :branch(condition, yes, no) =>
      has_no_checks(condition.value) and has_no_checks(yes.value) and has_no_checks(no.value)
  }
}
