// What it means for code to be fully typed, and to have no checks.
import ./syntax { Expression, Items, Record, Statement }
import ./terms { Term, binary_signature, built_in, constant_type, unary_signature }
import ./types { Type, function_type, list_type, record_type }

// What's around some code. `locals` hide the script's definitions, and have the innermost first.
// Branches and items that differ are either rejected there, or else mixed, which implies an Any.
pub spec data Setting { script: List<Statement>, locals: List<Local>, rejects_mixes: Bool }
pub spec data Local { name: Text, declared: Type }

spec fn Setting.with_local(self, name: Text, declared: Type) -> Setting {
  Setting { ..self, locals: [Local { name, declared }] + @locals }
}

spec fn Setting.local(self, name: Str) -> Type? {
  @locals.first_where(local => local.name == name)?.declared
}

// A `print` has no head to give its type. It may mix while any definition's head has an Any.
pub spec fn is_fully_typed_statement(statement: Statement, script: [Statement]) -> Bool {
  if statement.purpose is :print {
    rejects_mixes = every other in script { other.purpose is :print or other.declared.has_no_any() }
    is_fully_typed(statement.value, none, Setting { script, locals: [], rejects_mixes })
  } else {
    statement.declared.has_no_any()
      and is_fully_typed(statement.value, statement.declared, Setting {
        script,
        locals: [],
        rejects_mixes: true,
      })
  }
}

// Whether each parameter has a type, no type that's written has an Any, no name stands for a
// definition with an Any, and no Any is implied. `asked` is the type that the code around the
// expression asks for, if any. A local `let` and a `fn(…) =>` needn't say what they give.
pub spec fn is_fully_typed(expression: Expression, asked: Type?, setting: Setting) -> Bool {
  match expression.form {
    :constant(_) => true
    :name(name) => setting.local(name) is not none
      or every other in setting.script { not defines(other, name) or other.declared.has_no_any() }
    :function(function) => function.takes.has_no_any()
      and has_no_any_if_given(function.gives)
      and is_fully_typed(
        function.body,
        function.gives,
        setting.with_local(function.parameter, function.takes),
      )
    :call(callee, argument) => is_fully_typed(callee.value, none, setting)
      and if is_built_in(callee.value, setting) {
        is_fully_typed(argument.value, none, setting)
      } else {
        is_fully_typed(argument.value, own_type(callee.value, setting).parameter(), setting)
      }
    :unary(operator, operand) =>
      is_fully_typed(operand.value, unary_signature(operator).takes, setting)
    :binary(operator, left, right) => {
      takes = binary_signature(operator).takes
      is_fully_typed(left.value, takes, setting) and is_fully_typed(right.value, takes, setting)
    }

    // A `[]` takes the type of the other branch, if that's a list's.
    :branch(condition, yes, no) => is_fully_typed(condition.value, :bool, setting)
      and if asked is none and (is_written_empty(yes.value) or is_written_empty(no.value)) {
        (is_fully_typed(yes.value, none, setting) or is_fully_typed(no.value, none, setting))
          and own_type(expression, setting) is :list(_)
      } else {
        (asked is not none or setting.rejects_mixes)
          and is_fully_typed(yes.value, asked, setting)
          and is_fully_typed(no.value, asked, setting)
      }
    :bind(name, declared, bound, body) => {
      inside = setting.with_local(name, declared else own_type(bound.value, setting))
      has_no_any_if_given(declared)
        and is_fully_typed(bound.value, declared, setting)
        and is_fully_typed(body.value, asked, inside)
    }
    :used_as(inner, wanted) => wanted.has_no_any() and is_fully_typed(inner.value, wanted, setting)

    // If nothing asks for a type, `[]` is `[Any]`, unless it's an item beside lists.
    :list(items) => (asked is not none
        or items.parts.size == 1
        or (items.parts.size > 1 and setting.rejects_mixes))
      and every index, part in items.parts {
        is_fully_typed(part, asked.map(whole => part_type(whole.item(), items, index)), setting)
          or (is_written_empty(part)
            and not (items.has_more and index == items.parts.size - 1)
            and own_type(expression, setting).item() is :list(_))
      }
    :record(Record { layout, parts }) => every index, part in parts {
      is_fully_typed(part, asked_of_field(asked, layout.written[index]), setting)
    }
    :field(record, _) => is_fully_typed(record.value, none, setting)
  }
}

pub spec fn is_written_empty(expression: Expression) -> Bool {
  expression.form is :list(items) and items.parts.size == 0
}

pub spec fn part_type(item: Type, items: Items, index: Int) -> Type {
  if items.has_more and index == items.parts.size - 1 { list_type(item) } else { item }
}

spec fn asked_of_field(asked: Type?, name: Str) -> Type? {
  if asked?.fields() is some(fields) { fields.get(name) } else { none }
}

// The type of fully typed code, if nothing asks for one. A callee's says which fields of its
// argument are asked for.
pub spec fn own_type(expression: Expression, setting: Setting) -> Type {
  match expression.form {
    :constant(constant) => constant_type(constant)
    :name(name) => setting.local(name)
      else setting.script.first_where(other => defines(other, name))?.declared
      else :untyped
    :function(function) => {
      inside = setting.with_local(function.parameter, function.takes)
      function_type(function.takes, function.gives else own_type(function.body, inside))
    }
    :call(callee, argument) => if is_built_in(callee.value, setting)
        and callee.form is :name(name) {
      built_in(name)?.gives(own_type(argument.value, setting)) else :untyped
    } else {
      own_type(callee.value, setting).returned()
    }
    :unary(operator, _) => unary_signature(operator).gives
    :binary(operator, _, _) => binary_signature(operator).gives
    :branch(_, yes, no) => if is_written_empty(yes.value) {
      own_type(no.value, setting)
    } else {
      own_type(yes.value, setting)
    }
    :bind(name, declared, bound, body) =>
      own_type(body.value, setting.with_local(name, declared else own_type(bound.value, setting)))
    :used_as(_, wanted) => wanted
    :list(Items { parts, has_more }) => {
      at = parts.find_where(part => not is_written_empty(part)) else return list_type(:untyped)
      first = own_type(parts[at], setting)
      list_type(if has_more and at == parts.size - 1 { first.item() } else { first })
    }
    :record(Record { layout, parts }) =>
      record_type(layout.fill(parts.map(part => own_type(part, setting))))
    :field(record, name) => own_type(record.value, setting).field(name)
  }
}

pub spec fn is_built_in(callee: Expression, setting: Setting) -> Bool {
  callee.form is :name(name)
    and name is "first" | "rest" | "empty"
    and setting.local(name) is none
    and every other in setting.script { not defines(other, name) }
}

pub spec fn defines(statement: Statement, name: Str) -> Bool {
  statement.purpose.defined_name() == name
}

pub spec fn has_no_any_if_given(written: Type?) -> Bool {
  if written is some(given) { given.has_no_any() } else { true }
}

// An empty check only changes the type, as where a record is used with fewer fields.
pub spec fn has_no_checks(term: Term) -> Bool {
  match term.action {
    :checked(inner, check, _) => check.is_empty() and has_no_checks(inner.value)
    :constant(_) | :local(_, _) | :global(_, _) => true
    :function(_, inner) | :unary(_, inner) | :access(_, inner) => has_no_checks(inner.value)
    :build(_, parts) => every part in parts { has_no_checks(part.value) }
    :call(left, right) | :binary(_, left, right) | :bind(_, left, right) =>
      has_no_checks(left.value) and has_no_checks(right.value)
    :branch(condition, yes, no) =>
      has_no_checks(condition.value) and has_no_checks(yes.value) and has_no_checks(no.value)
  }
}

// Whether there's no Any in the type of the term, or of any part of it.
pub spec fn has_no_any_inside(term: Term) -> Bool {
  term.gives.has_no_any() and match term.action {
    :constant(_) | :local(_, _) | :global(_, _) => true
    :function(_, inner) | :unary(_, inner) | :access(_, inner) | :checked(inner, _, _) =>
      has_no_any_inside(inner.value)
    :build(_, parts) => every part in parts { has_no_any_inside(part.value) }
    :call(left, right) | :binary(_, left, right) | :bind(_, left, right) =>
      has_no_any_inside(left.value) and has_no_any_inside(right.value)
    :branch(condition, yes, no) => has_no_any_inside(condition.value)
      and has_no_any_inside(yes.value)
      and has_no_any_inside(no.value)
  }
}
