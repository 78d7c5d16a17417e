// Writes out the explicit program, with every type and every check.
import ./boundaries { Boundaries }
import ./checks { Check }
import ./lexer
import ./syntax { Binary }
import ./terms { CompiledStatement, Term }

// How tightly each form binds. The operators lie between the first two.
const loosest = 0
const tightest = 100
const negate_level = tightest - 1
const not_level = level_of(:both) + 1

type Printer { boundaries: read Boundaries, out: Text = "" }

pub fn explicit_program(program: [CompiledStatement], boundaries: Boundaries) -> Text {
  var printer = Printer { boundaries }
  for index, statement in program {
    // A blank line sets off each function.
    if index > 0 and (is_function(statement) or is_function(program[index - 1])) {
      printer.add("\n")
    }

    printer.statement(statement)
  }

  printer.out
}

fn is_function(statement: CompiledStatement) -> Bool { statement.purpose is :define_function(_) }

fn Printer.add(edit self, text: Str) { @out.add(text) }

fn Printer.statement(edit self, statement: CompiledStatement) {
  match statement.purpose {
    :define_function(name) => {
      @add("fn {name}")
      body = @head(statement.term)
      @add(" =")
      @block(body, 1)
    }
    :define_value(name) => {
      @add("let {name}: {statement.term.gives.written()} = ")
      @term(statement.term, loosest)
    }
    :print => {
      @add("print ")
      @term(statement.term, loosest)
    }
  }

  @add("\n")
}

// Writes a function's parameters and its result's type, and returns its body.
fn Printer.head(edit self, function: Term) -> Term {
  var parameters = List<Text>(), rest = function
  while rest.action is :function(name, body) {
    parameters.push("{name}: {rest.gives.parameter().written()}")
    rest = copy body.value
  }

  @add("({parameters.join(", ")}) -> {rest.gives.written()}")
  rest
}

// Writes a term on lines of its own.
fn Printer.block(edit self, term: Term, indent: Size) {
  @add("\n" + "  ".repeat(indent))
  @continue_block(term, indent)
}

fn Printer.continue_block(edit self, term: Term, indent: Size) {
  match term.action {
    :bind(name, bound, body) => {
      @binding(name, bound.value)
      @block(body.value, indent)
    }
    :branch(condition, yes, no) => {
      @condition(condition.value)
      @block(yes.value, indent + 1)
      @add("\n" + "  ".repeat(indent) + "else")
      if no.action is :branch(_, _, _) {
        @add(" ")
        @continue_block(no.value, indent)
      } else {
        @block(no.value, indent + 1)
      }
    }
    else => @term(term, loosest)
  }
}

fn Printer.binding(edit self, name: Str, bound: Term) {
  @add("let {name}: {bound.gives.written()} = ")
  @term(bound, loosest)
  @add(" in")
}

fn Printer.condition(edit self, condition: Term) {
  @add("if ")
  @term(condition, loosest)
  @add(" then")
}

// Writes a term on one line, in parentheses if it binds less tightly than `needed`.
fn Printer.term(edit self, term: Term, needed: Int) {
  if tightness(term) < needed { return @in_parentheses(term) }

  match term.action {
    :constant(:int(number)) => @add("{number}")
    :constant(:bool(truth)) => @add("{truth}")
    :constant(:text(text)) => @add(lexer.displayed(text.value))
    :local(name, _) | :global(name, _) => @add(name)
    :function(_, _) => {
      @add("fn")
      body = @head(term)
      @after(" => ", body, loosest)
    }
    :call(callee, argument) => {
      @open_call(callee.value, argument.value)
      @add(")")
    }
    :unary(:negate, operand) => @after("-", operand.value, tightest)
    :unary(:invert, operand) => @after("not ", operand.value, not_level)
    :unary(:show, operand) => {
      @add("show")
      @in_parentheses(operand.value)
    }
    :binary(operator, left, right) => {
      @term(left.value, level_of(operator))
      @after(" {operator.symbol} ", right.value, level_of(operator) + 1)
    }
    :branch(condition, yes, no) => {
      @condition(condition.value)
      @after(" ", yes.value, loosest)
      @after(" else ", no.value, loosest)
    }
    :bind(name, bound, body) => {
      @binding(name, bound.value)
      @after(" ", body.value, loosest)
    }
    :build(:list(has_more), parts) => {
      @add("[")
      for index, part in parts {
        if index > 0 { @add(", ") }
        @after(if has_more and index == parts.size - 1 { ".." } else { "" }, part.value, loosest)
      }

      @add("]")
    }
    :build(:record(layout), parts) => {
      @add("\{")
      for index, part in parts {
        if index > 0 { @add(", ") }
        @after("{layout.written[index]}: ", part.value, loosest)
      }

      @add("}")
    }
    :access(:field(name), record) => {
      @term(record.value, tightest)
      @add(".{name}")
    }
    :access(access, list) => {
      @add(access.symbol())
      @in_parentheses(list.value)
    }
    :checked(inner, check, _) if check.is_empty() => @term(inner.value, needed)
    :checked(inner, check, _) => {
      @add("check<{written_check(check, @boundaries)}>")
      @in_parentheses(inner.value)
    }
  }
}

fn Printer.after(edit self, text: Str, term: Term, needed: Int) {
  @add(text)
  @term(term, needed)
}

fn Printer.in_parentheses(edit self, term: Term) {
  @after("(", term, loosest)
  @add(")")
}

// Writes a call without its closing parenthesis, so that `f(a)(b)` comes out as `f(a, b)`.
fn Printer.open_call(edit self, callee: Term, argument: Term) {
  if callee.action is :call(function, earlier) {
    @open_call(function.value, earlier.value)
    @after(", ", argument, loosest)
  } else {
    @term(callee, tightest)
    @after("(", argument, loosest)
  }
}

// The gaps leave room for `not`, and for an operator's right side.
fn level_of(operator: Binary) -> Int { 2 * operator.level }

fn tightness(term: Term) -> Int {
  match term.action {
    :function(_, _) | :branch(_, _, _) | :bind(_, _, _) => loosest
    :binary(operator, _, _) => level_of(operator)
    :unary(:invert, _) => not_level
    :unary(:negate, _) => negate_level
    :constant(_) | :local(_, _) | :global(_, _) | :call(_, _) | :checked(_, _, _) => tightest
    :unary(:show, _) | :build(_, _) | :access(_, _) => tightest
  }
}

// A check is written like a type, with a boundary's number on each part that's tested.
fn written_check(check: Check, boundaries: Boundaries) -> Text {
  // A field's own check is written at the first test that names the field.
  var tests = List<Text>(), written = Set<Text>()
  for promise in check.gate.promises() {
    test = match promise.kind {
      :int | :bool | :text => "{promise.kind.described()}"
      :function => "fn"
      :list => "[{written_check(check.item(), boundaries)}]"
      :record(names) => written_fields(names.sorted, check, edit written, boundaries)
    }

    tests.push(test + boundaries.label(promise.boundary.value))
  }

  // What's checked later with no test that leads to it comes first, and has no number.
  untested: List<Text> = check.steps().filter_map(step => {
    if step is :field(name) and not written.has(name) { name } else { none }
  })

  if not untested.is_empty() {
    tests.insert(0, written_fields(untested, check, edit written, boundaries))
  }

  if wraps_a_function(check) {
    return (if tests.is_empty() { "fn" } else { tests.join(" then ") })
      + written_calls(check, boundaries)
  }

  if not tests.is_empty() { return tests.join(" then ") }
  if check.is_empty() { "_" } else { "[{written_check(check.item(), boundaries)}]" }
}

fn written_fields(
  names: [Text],
  check: Check,
  edit written: Set<Text>,
  boundaries: Boundaries,
) -> Text {
  var fields = List<Text>()
  for name in names {
    inner = if written.has(name) { "_" } else { written_check(check.field(name), boundaries) }
    written.add(name)
    fields.push("{name}: {inner}")
  }

  "\{{fields.join(", ")}}"
}

fn wraps_a_function(check: Check) -> Bool {
  not check.argument().is_empty() or not check.returned().is_empty()
}

// The checks on a function's arguments and on its result.
fn written_calls(check: Check, boundaries: Boundaries) -> Text {
  var arguments: List<Text> = [written_check(check.argument(), boundaries)]
  var rest = check.returned()
  while rest.gate.is_open() and wraps_a_function(rest) {
    arguments.push(written_check(rest.argument(), boundaries))
    rest = rest.returned()
  }

  "({arguments.join(", ")}) -> {written_check(rest, boundaries)}"
}
