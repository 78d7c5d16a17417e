// A plain model of the language, to compare the compiler and the machine with. It runs a script as
// it was written. It makes every check on its own, even one that can't fail, and gives a function
// one more wrapper at every boundary. It shares only the parser and the names of types with the
// real code.
import ./boundaries { Boundaries }
import ./compiler
import ./machine
import ./operators { Fault }
import ./parser
import ./random_scripts { random_recursion, random_script }
import ./report
import ./source { Script, Span }
import ./syntax { Expression, Function }
import ./types { Step, Type }
import ./values { Blame }

type Plain =
  | int(Int)
  | bool(Bool)
  | text(Text)
  | function(Function, Frozen<List<Named>>)
  | wrapped(Frozen<Plain>, from: Type, to: Type, Site)

data Named { name: Text, declared: Type, held: Plain? }

// A boundary, the way from the value that crossed it to the one that's being checked, and the sides
// that supply that value and get it.
data Site {
  span: Span,
  path: Text = "",
  supplier: Text = "the underlined code",
  consumer: Text = "the code that the underlined function was handed to",
}

// The last two are in a report's words.
data Broken { span: Span, path: Text, problem: Text, culprit: Text }

// What stopped a run, if it wasn't a check.
data Stopped { problem: Text, span: Span }

type Model { globals: List<Named>, max_waiting: Int }

fn arrow(takes: Type, gives: Type) -> Type { :function(Frozen.of(takes), Frozen.of(gives)) }

fn halves(whole: Type) -> (Type, Type) {
  if whole is :function(takes, gives) { (takes.value, gives.value) } else { (:untyped, :untyped) }
}

fn shown(value: Plain) -> Text {
  match value {
    :int(number) => "{number}"
    :bool(truth) => "{truth}"
    :text(text) => text
    :function(_, _) | :wrapped(_, _, _, _) => "<function>"
  }
}

// No text in these scripts needs an escape.
fn named(value: Plain) -> Text {
  match value {
    :int(_) | :bool(_) => shown(value)
    :text(text) => "\"{text}\""
    :function(_, _) | :wrapped(_, _, _, _) => "a function"
  }
}

fn cast(value: Plain, from: Type, to: Type, site: Site) -> Plain {
  match (value, to) {
    (:function(_, _) | :wrapped(_, _, _, _), :function(_, _) | :untyped) =>
      :wrapped(Frozen.of(value), from, to, site)
    (_, :untyped) | (:int(_), :int) | (:bool(_), :bool) | (:text(_), :text) => value
    else => {
      wanted = if to is :function(_, _) { "a function" } else { to.written() }
      problem = "{wanted}, but is {named(value)}"
      fail Broken { span: site.span, path: site.path, problem, culprit: site.supplier }
    }
  }
}

fn Model.find(self, name: Str, locals: [Named]) -> Named {
  locals.last_where(each => each.name == name)
    else @globals.first_where(each => each.name == name)
    else panic("{name} isn't defined")
}

fn Model.type_of(self, expression: Expression, locals: [Named]) -> Type {
  match expression.form {
    :constant(:int(_)) | :unary(:negate, _) => :int
    :binary(:add | :subtract | :multiply | :divide | :remainder, _, _) => :int
    :constant(:text(_)) | :unary(:show, _) | :binary(:join, _, _) => :text
    :constant(:bool(_)) | :unary(:invert, _) | :binary(_, _, _) => :bool
    :name(name) => @find(name, locals).declared
    :used_as(_, wanted) => wanted
    :list(_, _) | :record(_, _) | :field(_, _) => panic("the model has no lists or records")
    :call(callee, _) => halves(@type_of(callee.value, locals)).1
    :function(function) => {
      inside = locals + [Named { name: function.parameter, declared: function.takes, held: none }]
      arrow(function.takes, function.gives else @type_of(function.body, inside))
    }
    :branch(_, yes, no) => {
      first = @type_of(yes.value, locals)
      if first == @type_of(no.value, locals) { first } else { :untyped }
    }
    :bind(name, written, bound, body) => {
      declared = written else @type_of(bound.value, locals)
      @type_of(body.value, locals + [Named { name, declared, held: none }])
    }
  }
}

// The expressions that are waiting once this one is too. The first has been waiting longest.
fn Model.and_one_more(self, waiting: [Span], whole: Expression) -> List<Span> {
  if waiting.size < @max_waiting { return waiting + [whole.span] }

  var span = waiting[0]
  for other in waiting {
    if waiting.count(each => each == other) > waiting.count(each => each == span) { span = other }
  }

  fail Stopped { problem: "too_deep", span }
}

// Runs an expression whose value is used as `wanted`, or else as it is.
fn Model.run(
  self,
  expression: Expression,
  locals: [Named],
  wanted: Type?,
  waiting: [Span],
) -> Plain {
  own = @type_of(expression, locals)
  value: Plain = match expression.form {
    :branch(condition, yes, no) => {
      :bool(truth) = @run(condition.value, locals, :bool, @and_one_more(waiting, expression))
        else panic("not a Bool")
      chosen = if truth { yes.value } else { no.value }
      if wanted is not none { return @run(chosen, locals, wanted, waiting) }

      // Nothing around it asks for a type, so the branch as a whole is used as the `if`'s own.
      site = Site { span: chosen.span }
      cast(@run(chosen, locals, none, waiting), @type_of(chosen, locals), own, site)
    }
    :bind(name, written, bound, body) => {
      declared = written else @type_of(bound.value, locals)
      held = @run(bound.value, locals, written, @and_one_more(waiting, expression))
      return @run(body.value, locals + [Named { name, declared, held }], wanted, waiting)
    }
    :list(_, _) | :record(_, _) | :field(_, _) => panic("the model has no lists or records")
    :constant(:int(number)) => :int(number)
    :constant(:bool(truth)) => :bool(truth)
    :constant(:text(text)) => :text(text.value)
    :name(name) => @find(name, locals).held
      else fail Stopped { problem: "not_set_yet", span: expression.span }
    :function(function) => :function(function.value, Frozen.of(copy locals))
    :used_as(inner, written) => @run(inner.value, locals, written, waiting)
    :call(callee, argument) => {
      callee_type = @type_of(callee.value, locals)
      var function = @run(callee.value, locals, none, @and_one_more(waiting, expression))
      (takes, gives) = halves(callee_type)
      function = cast(function, callee_type, arrow(takes, gives), Site { span: callee.span })
      @call(
        function,
        @run(argument.value, locals, takes, @and_one_more(waiting, expression)),
        waiting,
      )
    }
    :unary(:show, operand) =>
      :text(shown(@run(operand.value, locals, none, @and_one_more(waiting, expression))))
    :unary(:negate, operand) => {
      :int(number) = @run(operand.value, locals, :int, @and_one_more(waiting, expression))
        else panic("not an Int")
      fitted(-i128(number), expression.span)
    }
    :unary(:invert, operand) =>
      :bool(@run(operand.value, locals, :bool, @and_one_more(waiting, expression)) is :bool(false))
    :binary(operator, left, right) => @operate(
      operator,
      left.value,
      right.value,
      locals,
      expression.span,
      @and_one_more(waiting, expression),
    )
  }

  if wanted is some(to) { cast(value, own, to, Site { span: expression.span }) } else { value }
}

fn Model.operate(
  self,
  operator: syntax.Binary,
  left: Expression,
  right: Expression,
  locals: [Named],
  span: Span,
  waiting: [Span],
) -> Plain {
  takes: Type? = match operator {
    :equal | :unequal => none
    :either | :both => :bool
    :join => :text
    else => :int
  }

  first = @run(left, locals, takes, waiting)
  if (operator, first) is (:either, :bool(true)) | (:both, :bool(false)) { return first }

  match (operator, first, @run(right, locals, takes, waiting)) {
    (:either | :both, :bool(_), :bool(b)) => :bool(b)
    (:join, :text(a), :text(b)) => :text(a + b)
    (:add, :int(a), :int(b)) => fitted(i128(a) + b, span)
    (:subtract, :int(a), :int(b)) => fitted(i128(a) - b, span)
    (:multiply, :int(a), :int(b)) => fitted(i128(a) * b, span)
    (:divide | :remainder, :int(_), :int(0)) => fail Stopped { problem: "division_by_zero", span }
    (:divide, :int(a), :int(b)) => fitted(i128(a) / b, span)
    (:remainder, :int(a), :int(b)) => fitted(i128(a) - i128(a) / b * b, span)
    (:less, :int(a), :int(b)) => :bool(a < b)
    (:less_or_equal, :int(a), :int(b)) => :bool(a <= b)
    (:greater, :int(a), :int(b)) => :bool(a > b)
    (:greater_or_equal, :int(a), :int(b)) => :bool(a >= b)
    (:equal, a, b) => :bool(is_same(a, b, span))
    (:unequal, a, b) => :bool(not is_same(a, b, span))
    else => panic("an operand has the wrong type")
  }
}

fn fitted(exact: i128, span: Span) -> Plain {
  :int(Int.of(exact) else fail Stopped { problem: "overflow", span })
}

fn is_same(left: Plain, right: Plain, span: Span) -> Bool {
  match (left, right) {
    (:int(a), :int(b)) => a == b
    (:bool(a), :bool(b)) => a == b
    (:text(a), :text(b)) => a == b
    (:int(_) | :bool(_) | :text(_), :int(_) | :bool(_) | :text(_)) => false
    else => fail Stopped { problem: "compared_function", span }
  }
}

fn Model.call(self, callee: Plain, argument: Plain, waiting: [Span]) -> Plain {
  match callee {
    :function(function, locals) => {
      parameter = Named { name: function.parameter, declared: function.takes, held: argument }
      @run(function.body, locals.value + [parameter], function.gives, waiting)
    }
    :wrapped(inner, from, to, site) => {
      back = Site {
        ..site,
        path: site.path + "a",
        supplier: site.consumer,
        consumer: site.supplier,
      }

      given = cast(argument, halves(to).0, halves(from).0, back)
      returned = @call(inner.value, given, waiting)
      cast(returned, halves(from).1, halves(to).1, Site { ..site, path: site.path + "r" })
    }
    else => panic("not a function")
  }
}

// All that a user can see of a run.
data Outcome { printed: List<Text> = [], broken: Broken? = none, stopped: Stopped? = none }

fn by_model(text: Str, max_waiting: Int = 2_000_000) -> Outcome {
  script = parser.parse(text)
  globals = script.map(statement => {
    Named {
      name: statement.purpose.defined_name() else "",
      declared: statement.declared,
      held: none,
    }
  })

  // Functions go first, and the sort leaves the rest in order.
  order = List
    .filled_by(script.size, slot => slot)
    .sorted_by(slot => script[slot].purpose is not :define_function(_))

  var model = Model { globals, max_waiting }, outcome = Outcome {}
  for slot in order {
    statement = script[slot]
    name = statement.purpose.defined_name()
    value = model.run(statement.value, [], name.map(_ => statement.declared), []) catch e {
      return match e {
        Broken(broken) => Outcome { ..outcome, broken }
        Stopped(stopped) => Outcome { ..outcome, stopped }
      }
    }

    model.globals[slot].held = value
    if name is none { outcome.printed.push(shown(value)) }
  }

  outcome
}

// What follows the first `lead` in the text, up to the end of its line.
fn rest_of_line(text: Str, lead: Str) -> Text {
  (text.cut_text(lead).1 else panic("`{lead}` isn't in {text}")).cut('\n').0
}

// What a user learns of a failed check from its report.
fn as_reported(blame: Blame, text: Str, numbered: Boundaries) -> Broken {
  said = report.blame_report(blame, Script { name: "a", text }, numbered)

  // The report's number leads to the same place and the same boundary in the listing.
  number = rest_of_line(said, ": check ").cut(' ').0
  place = rest_of_line(said, "a:").cut_text(": ").0
  expect rest_of_line(numbered.listing(text), "{number} at ")
    == "{place}, {rest_of_line(said, "  boundary: ")}"

  Broken {
    span: blame.promise.boundary.span,
    path: blame.promise.path.map(step => letter(step)).join(""),
    problem: rest_of_line(said, " has to be "),
    culprit: rest_of_line(said, "  to blame: "),
  }
}

table letter(step: Step) -> Str {
  :argument => "a"
  :result   => "r"
  :item     => "i"
  :field(_) => "f"
}

fn by_machine(text: Str, max_waiting: machine.Depth = 2_000_000) -> Outcome {
  var outcome = Outcome {}
  program = compiler.compile(parser.parse(text))
  machine.run(program, line => outcome.printed.push(line), max_waiting) catch e {
    match e {
      Blame(blame) => outcome.broken = as_reported(blame, text, Boundaries.of(program))
      Fault(fault) => outcome.stopped = Stopped { problem: fault.problem.name, span: fault.span }
    }
  }

  outcome
}

test "merged checks give the same output and the same blame as separate ones" {
  set_time_limit(120s)

  var paths = Set<Text>(), problems = Set<Text>(), finished = 0
  for seed in 0..3_000 {
    blur = [0.1, 0.3, 0.6][seed % 3]
    script = random_script(seed, blur, mistakes: [0.02, 0.1][seed % 2])
    outcome = by_machine(script)
    expect (seed, outcome) == (seed, by_model(script))
    if outcome.broken is some(broken) {
      paths.add(broken.path)
    } else if outcome.stopped is some(stopped) {
      problems.add(stopped.problem)
    } else {
      finished += 1
    }

    // Under a low limit, a run may get too deep before any of that.
    max_waiting = 1 + seed % 7
    limited = by_machine(script, max_waiting)
    expect (seed, limited) == (seed, by_model(script, max_waiting))
    if limited.stopped is some(stopped) { problems.add(stopped.problem) }
  }

  // The scripts have to reach every ending, and blame deep inside wrappers.
  expect 500 < finished < 2_500
  expect ["", "a", "r", "aa", "ar", "ra", "rr"].all(path => paths.has(path))
  expect operators.Problem.all.all(problem => problem is :empty_list or problems.has(problem.name))
}

test "a recursion is too deep when the model's is, and the report points at the same place" {
  set_time_limit(120s)

  var too_deep = 0
  for seed in 0..600 {
    script = random_recursion(seed, blur: [0.0, 0.3, 1.0][seed % 3])
    max_waiting = 1 + seed % 40
    outcome = by_machine(script, max_waiting)
    expect (seed, outcome) == (seed, by_model(script, max_waiting))
    if outcome.stopped is not none { too_deep += 1 }
  }

  expect 200 < too_deep < 500
}

test "the model agrees on every operator, for untyped values of every kind" {
  operands = [
    "0",
    "1",
    "-1",
    "7",
    "-7",
    "2",
    "9223372036854775807",
    "-9223372036854775807 - 1",
    "true",
    "false",
    `""`,
    `"1"`,
    `"true"`,
    "fn(x) => x",
  ]
  uses = syntax.Binary.all.map(operator => "a {operator.symbol} b") + ["-a", "not a", "show(a)"]
  for a in operands {
    for b in operands {
      for use in uses {
        script = "let a = {a}  let b = {b}  print {use}"
        expect (a, b, use, by_machine(script)) == (a, b, use, by_model(script))
      }
    }
  }
}
