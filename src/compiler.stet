// Works out a script's types, and inserts a check wherever a value is used as another type.
part compiler_claims, compiler_compounds, compiler_mixing, compiler_passes

import ./casts { Cast }
import ./checks { Boundary, Check }
import ./fields { Names }
import ./fully_typed {
  Local, Setting, has_no_any_if_given, is_written_empty, has_no_checks, is_fully_typed_statement,
  own_type, part_type,
}
import ./left_out
import ./lean { is_lean }
import ./seals { Seals }
import ./source { Rejection, Span }
import ./syntax { Binary, Expression, Function, Items, Record, Statement, max_nesting }
import ./terms { Access, Action, CompiledStatement, Term }
import ./types { Kind, Type, are_consistent, function_type, list_type, record_type }
import ./typing { is_well_typed, is_well_typed_program }

// The script's statements, and the slot of each name that they define.
type Globals { script: List<Statement>, slots: Map<Text, Size>, pass: Pass }
  claim every name, slot in @slots {
    slot < @script.size and fully_typed.defines(@script[slot], name)
  }
  claim every slot, statement in @script {
    if statement.purpose.defined_name() is some(name) { @slots.get(name) == slot }
  }

// The local names that are in scope, innermost first.
type Locals = empty | bound(name: Text, declared: Type, outer: Frozen<Locals>)

// What a statement's code can see. `rejects_mixes` says whether branches or items that can't agree
// are rejected there, or else mixed as Any. It goes by heads alone, so the code may have an Any.
data Context { globals: Frozen<Globals>, locals: Frozen<Locals>, rejects_mixes: Bool }

// What the code around an expression needs of it, and what for.
data Use { wanted: Type, role: Text }

pub fn compile(script: [Statement]) -> List<CompiledStatement> {
  claim if succeeds { is_well_typed_program(result) and result.size == script.size }

  // No check follows another, and none is left that the types say can't fail.
  claim if succeeds {
    every compiled in result { is_lean(compiled.term) }
  }

  // Fully typed code gets no checks.
  claim if succeeds {
    every i, statement in script {
      if is_fully_typed_statement(statement, script) { has_no_checks(result[i].term) }
    }
  }

  compile_directly(script) else compile_sealed(script)
}

// Takes the whole script through one pass.
fn compile_in(pass: Pass, script: [Statement]) -> List<CompiledStatement> {
  claim if succeeds { is_well_typed_program(result) and result.size == script.size }
  claim if succeeds {
    every i, compiled in result {
      pass.leaves_lean(compiled.term)
        and (pass is :sealing(_)
          or not is_fully_typed_statement(script[i], script)
          or pass.keeps_typed(compiled.term))
    }
  }

  globals = Frozen.of(globals_of(script, pass))
  no_head_has_any = script.all(each => each.purpose is :print or not each.declared.has_any())

  prove no_head_has_any
    == every other in script { other.purpose is :print or other.declared.has_no_any() }

  var program = List<CompiledStatement>()
  for done, statement in script {
    invariant program.size == done
    invariant every i in 0..done {
      is_well_typed(program[i].term, [], globals.types())
        and pass.leaves_lean(program[i].term)
        and program[i].declared == script[i].declared
        and typing.fits_its_slot(program[i])
        and (pass is :sealing(_)
          or not is_fully_typed_statement(script[i], script)
          or pass.keeps_typed(program[i].term))
    }

    rejects_mixes = if statement.purpose is :print {
      no_head_has_any
    } else {
      not statement.declared.has_any()
    }

    context = Context { globals, locals: Frozen.of(Locals.empty), rejects_mixes }
    prove context.setting() == Setting { script, locals: [], rejects_mixes }
    program.push(context.statement(statement))
  }

  program
}

fn globals_of(script: [Statement], pass: Pass) -> Globals {
  claim if succeeds { result.script == script and result.pass == pass }

  var slots = Map<Text, Size>()
  for slot, statement in script {
    name = statement.purpose.defined_name() else continue
    if slots.has(name) {
      fail Rejection { span: statement.span, message: "{name} is defined twice" }
    }

    slots[name] = slot
  }

  Globals { script, slots, pass }
}

fn Context.statement(self, statement: Statement) -> CompiledStatement {
  spec asked =
    statement.purpose.defined_name().map(_ => Use { wanted: statement.declared, role: "" })
  claim if succeeds {
    @keeps_guarantees(result.term, @owes_no_checks(statement.value, asked))
  }

  claim if succeeds {
    result.declared == statement.declared and typing.fits_its_slot(result)
  }

  use = statement.purpose.defined_name().map(name => value_use(name, statement.declared))
  term = @term(statement.value, use) catch TooDeep(_) {
    fail Rejection { span: statement.span, message: syntax.too_deep() }
  }

  CompiledStatement { purpose: statement.purpose, declared: statement.declared, term }
}

// Compiles an expression. With no use, it keeps the type that it has.
fn Context.term(self, expression: Expression, use: Use?) -> Term {
  max_depth max_nesting
  claim if succeeds {
    @is_well_typed_as(result, use) and @is_valid_output(expression, use, result)
  }

  claim if succeeds and use is none and expression.form is :list(_) { result.gives is :list(_) }
  claim if succeeds and use is none and is_written_empty(expression) {
    result.gives.item() is :untyped
  }

  span = expression.span
  term = match expression.form {
    :constant(value) => Term { action: :constant(value), gives: terms.constant_type(value), span }
    :name(name) => @variable(name, span)
    :function(function) => @function(function.value, span)
    :call(callee, argument) => if @built_in(callee.value) is some(access) {
      @access(access, argument.value, span)
    } else {
      @call(callee.value, argument.value, span)
    }
    :unary(operator, operand) => @unary(operator, operand.value, span)
    :binary(operator, left, right) => @binary(operator, left.value, right.value, span)
    :field(record, name) => @access(:field(name), record.value, span)
    :used_as(inner, written) => @term(inner.value, Use {
      wanted: @globals.pass.type_for(written),
      role: "the value before `as`",
    })

    // These hand the use on, so that the blame falls on the very part that gave the value.
    :branch(condition, yes, no) => @branch(condition.value, yes.value, no.value, use, span)
    :bind(name, declared, bound, body) => @bind(name, declared, bound.value, body.value, use, span)
    :list(items) => @list(items, use, span)
    :record(record) => @record(record, use, span)
  }

  if use is some(given) { @convert(term, given, span) } else { term }
}

// Makes a term fit its use.
fn Context.convert(self, take term: Term, use: Use, span: Span) -> Term {
  proved require @is_well_typed_as(term, none)
  claim if succeeds { @is_well_typed_as(result, use) }
  claim if succeeds and (old term).gives.kind() is some(kind) { use.wanted.admits(kind) }
  claim if succeeds and @globals.pass.leaves_lean(old term) { @globals.pass.leaves_lean(result) }
  claim if succeeds and @globals.pass is not :sealing(_) and use.wanted.has_no_any() {
    not @globals.pass.keeps_typed(old term) or @globals.pass.keeps_typed(result)
  }

  if term.gives == use.wanted { return term }

  seals.unseal_if_exempt(edit term, use.wanted)
  (from, to) = (term.gives, use.wanted)
  if not from.can_be_used_as(to) {
    message = "{use.role} has to be {to.written()}, but this is {from.written()}"
    fail Rejection { span, message }
  }

  boundary = Frozen.of(Boundary { span, role: use.role, from, to })
  check = @globals.pass.check_at(boundary)
  spec cast = casts.cast_at(boundary)
  if @globals.pass is :unmerged {
    return Term { action: :checked(Frozen.of(term), check, proof_only([cast])), gives: to, span }
  }

  @followed_by(term, check, to, proof_only(cast))
}

// Puts a check on each part that can give the term's value, so that it meets any that's there
// already. The two then become one.
fn Context.followed_by(self, term: Term, check: Check, to: Type, cast: ProofOnly<Cast>) -> Term {
  proved require checks.stands_for(check, [cast], term.gives, to) and @is_well_typed_as(term, none)
  claim result.gives == to and @is_well_typed_as(result, none)
  claim adds_cast(result, term, cast)
  claim if is_lean(term) and checks.is_all_needed(check, term.gives, to) { is_lean(result) }
  claim if has_no_checks(term) and check.is_empty() { has_no_checks(result) }

  action: Action = match term.action {
    :branch(condition, yes, no) => {
      first = @followed_by(yes.value, check, to, cast)
      second = @followed_by(no.value, check, to, cast)
      :branch(condition, Frozen.of(first), Frozen.of(second))
    }
    :bind(name, bound, body) => {
      rest = @with_local(name, bound.gives).followed_by(body.value, check, to, cast)
      :bind(name, bound, Frozen.of(rest))
    }
    :checked(inner, earlier, unmerged) => {
      merged = checks.merge(earlier, check)
      trimmed = checks.trim(merged, inner.gives, to)
      proof {
        checks.a_merge_stands_for_both(
          merged,
          earlier,
          check,
          unmerged,
          [cast],
          inner.gives,
          term.gives,
          to,
        )
        checks.a_trim_stands_for_the_same(trimmed, merged, unmerged + [cast], inner.gives, to)
      }

      :checked(inner, trimmed, proof_only(unmerged + [cast]))
    }
    else => :checked(Frozen.of(term), check, proof_only([cast]))
  }

  Term { action, gives: to, span: term.span }
}

// Whether, with nothing merged, the new term is the old one and then the cast.
spec fn adds_cast(new: Term, term: Term, cast: Cast) -> Bool {
  match term.action {
    :branch(condition, yes, no) => new.action is :branch(same, new_yes, new_no)
      and same == condition
      and adds_cast(new_yes.value, yes.value, cast)
      and adds_cast(new_no.value, no.value, cast)
    :bind(_, bound, body) => new.action is :bind(_, same, new_body)
      and same == bound
      and adds_cast(new_body.value, body.value, cast)
    :checked(inner, _, earlier) =>
      new.action is :checked(same, _, unmerged) and same == inner and unmerged == earlier + [cast]
    else => new.action is :checked(same, _, unmerged) and same.value == term and unmerged == [cast]
  }
}

fn Context.variable(self, name: Str, span: Span) -> Term {
  claim if succeeds {
    @is_valid_output(Expression { form: :name(name), span }, none, result)
  }

  if @locals.find(name) is some((distance, declared)) {
    return Term { action: :local(name, distance), gives: declared, span }
  }

  slot = @globals.slots.get(name) else fail Rejection { span, message: "{name} isn't defined" }
  Term { action: :global(name, slot), gives: @globals.script[slot].declared, span }
}

fn Locals.find(self, wanted: Str) -> (Size, Type)? {
  claim if result is some((distance, found)) { @types().get(distance) == found }
  claim if result is some((_, found)) and @has_no_any() { found.has_no_any() }
  claim result?.1 == @all().first_where(local => local.name == wanted)?.declared

  :bound(name, declared, outer) = self else return none
  if name == wanted { return (0, declared) }
  (distance, found) = try outer.find(wanted)
  (distance + 1, found)
}

fn Context.with_local(self, name: Str, declared: Type) -> Context {
  Context { ..self, locals: Frozen.of(Locals.bound(name, declared, @locals)) }
}

fn Context.function(self, function: Function, span: Span) -> Term {
  spec whole = Expression { form: :function(Frozen.of(function)), span }
  claim if succeeds { @is_valid_output(whole, none, result) }

  owner = function.name else "a function"
  takes = @globals.pass.type_for(function.takes)
  use = function.gives.map(given => Use {
    wanted: @globals.pass.type_for(given),
    role: "the result of {owner}",
  })

  body = @with_local(function.parameter, takes).term(function.body, use)
  gives = function_type(takes, body.gives)
  limit_nesting(gives, span)
  Term { action: :function(function.parameter, Frozen.of(body)), gives, span }
}

// A type that's worked out can nest deeper than any that's written.
fn limit_nesting(worked_out: Type, span: Span) {
  if worked_out.nesting() > max_nesting { fail Rejection { span, message: syntax.too_deep() } }
}

fn Context.call(self, callee: Expression, argument: Expression, span: Span) -> Term {
  spec whole = Expression { form: :call(Frozen.of(callee), Frozen.of(argument)), span }
  proved require not fully_typed.is_built_in(callee, @setting())
  claim if succeeds { @is_valid_output(whole, none, result) }

  var called = @term(callee, none)
  if called.gives is :untyped {
    use = Use { wanted: function_type(:untyped, :untyped), role: "a function that's called" }
    called = @convert(called, use, callee.span)
  }

  if called.gives is not :function(_, _) {
    message = "only a function can be called, but this is {called.gives.written()}"
    fail Rejection { span: callee.span, message }
  }

  given = @term(argument, Use { wanted: called.gives.parameter(), role: argument_role(callee, 1) })
  gives = called.gives.returned()
  Term { action: :call(Frozen.of(called), Frozen.of(given)), gives, span }
}

fn argument_role(callee: Expression, number: Int) -> Text {
  match callee.form {
    :call(earlier, _) => argument_role(earlier.value, number + 1)
    :name(name) => "argument {number} of {name}"
    else => "argument {number} of a call"
  }
}

fn Context.unary(self, operator: syntax.Unary, operand: Expression, span: Span) -> Term {
  spec whole = Expression { form: :unary(operator, Frozen.of(operand)), span }
  claim if succeeds { @is_valid_output(whole, none, result) }

  signature = terms.unary_signature(operator)
  inner = @term(operand, operand_use(operator.symbol, signature.takes))
  Term { action: :unary(operator, Frozen.of(inner)), gives: signature.gives, span }
}

fn Context.binary(self, operator: Binary, left: Expression, right: Expression, span: Span) -> Term {
  spec whole = Expression { form: :binary(operator, Frozen.of(left), Frozen.of(right)), span }
  claim if succeeds { @is_valid_output(whole, none, result) }

  signature = terms.binary_signature(operator)
  use = operand_use(operator.symbol, signature.takes)
  (first, second) = (@term(left, use), @term(right, use))
  if use is none and not can_compare(first.gives, second.gives) {
    message = "{first.gives.written()} can't be compared with {second.gives.written()}"
    fail Rejection { span, message }
  }

  Term {
    action: :binary(operator, Frozen.of(first), Frozen.of(second)),
    gives: signature.gives,
    span,
  }
}

fn can_compare(a: Type, b: Type) -> Bool {
  are_consistent(a, b) and not a.has_function() and not b.has_function()
}

fn Context.branch(
  self,
  condition: Expression,
  yes: Expression,
  no: Expression,
  use: Use?,
  span: Span,
) -> Term {
  spec whole = Expression {
    form: :branch(Frozen.of(condition), Frozen.of(yes), Frozen.of(no)),
    span,
  }

  claim if succeeds { @is_valid_output(whole, use, result) }

  test = @term(condition, Use { wanted: :bool, role: "the condition of `if`" })
  var first = @term(yes, use), second = @term(no, use)

  // They can only differ if nothing asks for a type.
  if first.gives != second.gives {
    offers = [offer(yes, first.gives), offer(no, second.gives)]
    shared = Use { wanted: @shared_type(offers, :branches, span), role: "a branch of `if`" }
    first = @fit(first, offers[0], shared, yes.span)
    second = @fit(second, offers[1], shared, no.span)
  }

  gives = first.gives
  Term { action: :branch(Frozen.of(test), Frozen.of(first), Frozen.of(second)), gives, span }
}

fn Context.bind(
  self,
  name: Str,
  declared: Type?,
  bound: Expression,
  body: Expression,
  use: Use?,
  span: Span,
) -> Term {
  spec whole = Expression { form: :bind(name, declared, Frozen.of(bound), Frozen.of(body)), span }
  claim if succeeds { @is_valid_output(whole, use, result) }

  value = @term(bound, declared.map(written => value_use(name, @globals.pass.type_for(written))))
  rest = @with_local(name, value.gives).term(body, use)
  gives = rest.gives
  Term { action: :bind(name, Frozen.of(value), Frozen.of(rest)), gives, span }
}

fn value_use(name: Str, wanted: Type) -> Use { Use { wanted, role: "the value of {name}" } }

fn operand_use(symbol: Str, takes: Type?) -> Use? {
  Use { wanted: try takes, role: "an operand of `{symbol}`" }
}
