// Reads the explicit program back from its text, and compares that with the program that's run.
// Both are brought to an outline that has all its parentheses, names resolved, and every test of a
// check on its own.
import scan
import ./boundaries { Boundaries }
import ./checks { Check }
import ./parser
import ./printer
import ./random_scripts { random_script }
import ./some_types { SomeType }
import ./stages { compiled }
import ./syntax { Expression, Items, Record, Statement }
import ./terms { Term }
import ./types { Kind }

// The outline of what runs.

fn outline_of_check(check: Check, path: Str, script: Str) -> List<Text> {
  own = check.gate.promises().map(promise => {
    at = scan.position(script, promise.boundary.span.start)
    about = boundaries.described(promise.boundary.value)
    "{path} {outline_of_kind(promise.kind)} at {at.line}:{at.column}, {about}"
  })

  wrapper = check.wrapper else return own
  var all = own
    + outline_of_check(wrapper.argument, "{path}a", script)
    + outline_of_check(wrapper.result, "{path}r", script)
    + outline_of_check(wrapper.item, "{path}i", script)
  fields = wrapper.fields else return all
  for index, name in fields.names.sorted {
    all += outline_of_check(fields.values[index], "{path}.{name}.", script)
  }

  all
}

fn outline_of_kind(kind: Kind) -> Text {
  match kind {
    :int => "Int"
    :bool => "Bool"
    :text => "Text"
    :function => "fn"
    :list => "list"
    :record(names) => names.sorted.join("+")
  }
}

fn outline_of_term(term: Term, script: Str) -> Text {
  parts = term.parts().map(part => outline_of_term(part.value, script)).join(" ")
  match term.action {
    :constant(constant) => "{constant}"
    :local(name, distance) => "{name}@{distance}"
    :global(name, slot) => "{name}={slot}"
    :function(name, body) => {
      gives = if body.action is :function(_, _) { "" } else { body.gives.written() }
      "(fn {name}: {term.gives.parameter().written()} -> {gives} {parts})"
    }
    :call(_, _) => "(call {parts})"
    :unary(operator, _) => "({operator.name} {parts})"
    :binary(operator, _, _) => "({operator.name} {parts})"
    :branch(_, _, _) => "(if {parts})"
    :bind(name, bound, _) => "(let {name}: {bound.gives.written()} {parts})"
    :build(:list(has_more), _) => "(list {has_more} {parts})"
    :build(:record(layout), _) => "(record {layout.written} {parts})"
    :access(access, _) => "({access.symbol()} {parts})"
    :checked(_, check, _) if check.is_empty() => parts
    :checked(_, check, _) => "(check {outline_of_check(check, "", script)} {parts})"
  }
}

// The outline of what's printed. The parser reads it, once each `check<…>` has become a name.

data Page { statements: List<Statement>, checks: Map<Text, Text>, listing: Map<Text, Text> }

fn Page.read(explicit: Str, listing: Str) -> Page {
  var code = "", rest = explicit, checks = Map<Text, Text>(), lines = Map<Text, Text>()
  while rest.cut_text("check<") is (before, some(inside)) {
    (written, some(after)) = inside.cut_text(">(") else panic("a check has no end")
    name = "check{checks.size}"
    checks[name] = written
    code.add("{before}{name}(")
    rest = after
  }

  for line in listing.lines() {
    if line.cut(' ') is (number, some(boundary)) { lines[number] = boundary }
  }

  Page { statements: parser.parse(code + rest), checks, listing: lines }
}

const letters = ascii_set_where(c => c is 'a'..='z' | 'A'..='Z')
const label_bytes = ascii_set("#0123456789")

// Reads the notation that README.md gives.
fn Page.check(self, edit input: scan.Scanner, path: Str) -> List<Text> {
  var tests = List<Text>(), later = List<(Text, List<Text>)>()
  if input.eat("_") { return tests }

  if not input.eat("fn(") {
    loop {
      var kind = copy input.eat_while(letters)
      if input.eat("[") {
        kind = "list"
        later.push(("", @check(edit input, "{path}i")))
        expect input.eat("]")
      } else if input.eat("\{") {
        var names = List<Text>()
        while names.is_empty() or input.eat(", ") {
          name = copy input.eat_while(letters)
          expect input.eat(": ")
          later.push((name, @check(edit input, "{path}.{name}.")))
          names.push(name)
        }

        kind = names.join("+")
        expect input.eat("}")
      }

      // With no number, it only says what's checked later.
      label = input.eat_while(label_bytes)
      if not label.is_empty() { tests.push("{path} {kind} {@listing[label]}") }
      if not input.eat(" then ") { break }
    }

    if not input.eat("(") {
      return tests + later.sorted_by(part => part.0[..]).flat_map(part => part.1)
    }
  }

  var inside = copy path
  loop {
    tests += @check(edit input, "{inside}a")
    inside.add("r")
    if not input.eat(", ") { break }
  }

  expect input.eat(") -> ")
  tests + @check(edit input, inside)
}

// `locals` has the innermost first.
fn Page.outline(self, expression: Expression, locals: [Text]) -> Text {
  match expression.form {
    :constant(constant) => "{constant}"
    :name(name) if locals.find(name) is some(distance) => "{name}@{distance}"
    :name(name) => "{name}={@slot_of(name) else -1}"
    :function(function) => {
      body = @outline(function.body, [function.parameter][..] + locals)
      gives = function.gives?.written() else ""
      "(fn {function.parameter}: {function.takes.written()} -> {gives} {body})"
    }
    :call(callee, inner) if callee.form is :name(name) and @checks.get(name) is some(written) => {
      var input = scan.new(written)
      tests = @check(edit input, "")
      expect input.rest.is_empty()
      "(check {tests} {@outline(inner.value, locals)})"
    }
    :call(callee, list)
      if callee.form is :name(name) and not locals.has(name) and @slot_of(name) is none =>
        "({name} {@outline(list.value, locals)})"
    :list(Items { parts, has_more }) =>
      "(list {has_more} {parts.map(part => @outline(part, locals)).join(" ")})"
    :record(Record { layout, parts }) =>
      "(record {layout.written} {parts.map(part => @outline(part, locals)).join(" ")})"
    :field(record, name) => "(.{name} {@outline(record.value, locals)})"
    :call(callee, argument) => "(call {@outlines([callee, argument], locals)})"
    :unary(operator, operand) => "({operator.name} {@outline(operand.value, locals)})"
    :binary(operator, left, right) => "({operator.name} {@outlines([left, right], locals)})"
    :branch(condition, yes, no) => "(if {@outlines([condition, yes, no], locals)})"
    :bind(name, declared, bound, body) => {
      rest = @outline(body.value, [name][..] + locals)
      "(let {name}: {declared?.written() else ""} {@outline(bound.value, locals)} {rest})"
    }
    :used_as(_, _) => panic("the explicit program has no `as`")
  }
}

fn Page.slot_of(self, name: Str) -> Int? {
  @statements.find_where(each => each.purpose.defined_name() == name)
}

fn Page.outlines(self, parts: [Frozen<Expression>], locals: [Text]) -> Text {
  parts.map(part => @outline(part.value, locals)).join(" ")
}

fn expect_printed_as_run(script: Str) {
  program = compiled(script)
  numbered = Boundaries.of(program)
  page = Page.read(printer.explicit_program(program, numbered), numbered.listing(script))
  expect page.statements.size == program.size
  for slot, statement in program {
    read = page.statements[slot]
    expect (read.purpose, read.declared) == (statement.purpose, statement.declared)
    expect (script, page.outline(read.value, []))
      == (script, outline_of_term(statement.term, script))
  }
}

test "a random script's explicit program reads back as the one that runs" {
  set_time_limit(120s)

  compounds = each(0.0, 0.4)
  for seed in 0..600 {
    blur = [0.1, 0.3, 0.6][seed % 3]
    expect_printed_as_run(random_script(seed, blur, mistakes: 0.1, compounds))
  }
}

test "the explicit program reads back where records have more fields than are asked for" {
  set_time_limit(120s)

  // With this much Any, none of these is rejected for a function that it leaves out.
  for seed in 0..200 {
    expect_printed_as_run(
      random_script(seed, blur: 0.6, mistakes: 0.1, compounds: 0.4, extras: 0.3)
    )
  }
}

test "the check between any two types reads back" (from: SomeType, via: SomeType, to: SomeType) {
  casts = [from, via, to].map(each => " as Any as {each.made().written()}").join("")
  expect_printed_as_run("let x = 1  print x{casts}")
}

test "every operator reads back on either side of every other" {
  binaries = syntax.Binary.all.map(operator => "x {operator.symbol} x")
  others = ["-x", "not x", "show(x)", "x(x)", "if x then x else x", "let y = x in x"]
  forms = binaries
    + others.map(form => "{form}")
    + ["fn(y) => x", "[x, ..x]", "first(x)", `{b: x, a: x}`, "x.a"]
  for outer in forms {
    for inner in forms {
      // Going through Any makes any mix compile. It leaves a check only where the types differ.
      expect_printed_as_run("let x = 1  print {outer.replace("x", "(({inner}) as Any)")}")
    }
  }
}
