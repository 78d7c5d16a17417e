// Compares the compiler and the machine with the model, on all that a user can see of a run.
import ./boundaries { Boundaries }
import ./machine
import ./model { Broken, Outcome, Stopped, by_model }
import ./random_scripts { random_narrowing, random_recursion, random_script }
import ./report
import ./source { Script }
import ./stages { compiled, listed }
import ./stops { Blame, Problem, Stop }
import ./syntax
import ./types { Step }

// What follows the first `lead` in the text, up to the end of its line.
fn rest_of_line(text: Str, lead: Str) -> Text {
  (text.cut_text(lead).1 else panic("`{lead}` isn't in {text}")).cut('\n').0
}

// What a user learns of a failed check from its report.
fn as_reported(blame: Blame, text: Str, numbered: Boundaries) -> Broken {
  said = report.blame_report(blame, Script { name: "a", text }, numbered)

  // The report's number leads to the same place and the same boundary in the listing.
  number = rest_of_line(said, ": check ").cut(' ').0
  place = rest_of_line(said, "a:").cut_text(": ").0
  expect rest_of_line(numbered.listing(text), "{number} at ")
    == "{place}, {rest_of_line(said, "  boundary: ")}"

  Broken {
    span: blame.promise.boundary.span,
    path: blame.promise.path.map(step => letter(step)).join(""),
    problem: rest_of_line(said, " has "),
    culprit: rest_of_line(said, "  to blame: "),
  }
}

table letter(step: Step) -> Str {
  :argument => "a"
  :result   => "r"
  :item     => "i"
  :field(_) => "f"
}

fn by_machine(text: Str, max_waiting: machine.Depth = 2_000_000) -> Outcome {
  var outcome = Outcome {}
  program = compiled(text)
  machine.run(program, line => outcome.printed.push(line), max_waiting) catch Stop(stop) {
    match stop {
      :blamed(blame) => outcome.broken = as_reported(blame, text, Boundaries.of(program))
      :fault(problem, span) => outcome.stopped = Stopped { problem: problem.name, span }
    }
  }

  outcome
}

test "merged checks give the same output and the same blame as separate ones" {
  set_time_limit(120s)

  compounds = each(0.0, 0.4)
  var paths = Set<Text>(), problems = Set<Text>(), finished = 0
  for seed in 0..3_000 {
    blur = [0.1, 0.3, 0.6][seed % 3]

    // Lists and records make a script longer, so each of its parts gets fewer mistakes.
    mistakes = [0.02, 0.1][seed % 2] * (1.0 - compounds)
    script = random_script(seed, blur, mistakes, compounds)
    outcome = by_machine(script)
    expect (seed, outcome) == (seed, by_model(script))
    if outcome.broken is some(broken) {
      paths.add(broken.path)
      if broken.problem.starts_with("no field") { problems.add("no field") }
    } else if outcome.stopped is some(stopped) {
      problems.add(stopped.problem)
    } else {
      finished += 1
    }

    // Under a low limit, a run may get too deep before any of that.
    max_waiting = 1 + seed % 7
    limited = by_machine(script, max_waiting)
    expect (seed, limited) == (seed, by_model(script, max_waiting))
    if limited.stopped is some(stopped) { problems.add(stopped.problem) }
  }

  // The scripts have to reach every ending, and blame deep inside wrappers.
  expect 500 < finished < 2_500
  expect ["", "a", "r", "aa", "ar", "ra", "rr"].all(path => paths.has(path))
  expect Problem.all.all(problem => problem is :empty_list or problems.has(problem.name))
  if compounds > 0.0 {
    expect problems.has("empty_list") and problems.has("no field")
    expect ["i", "f", "if", "fi", "ia", "fa", "ir", "fr", "ai", "af", "ri", "rf"].all(
      path => paths.has(path)
    )
  }
}

// None if the script is rejected, which it may only be for a function that's left out.
fn if_accepted(script: Str) -> Outcome? {
  by_machine(script) catch source.Rejection(rejection) {
    expect (script, rejection.message.contains("leaves out a function")) == (script, true)
    return none
  }
}

test "records with more fields give the same output and the same blame as in the model" {
  set_time_limit(120s)

  var rejected = 0
  for seed in 0..1_500 {
    blur = [0.0, 0.03, 0.3][seed % 3]
    script = random_script(seed, blur, [0.01, 0.06][seed % 2], compounds: 0.4, extras: 0.3)
    outcome = if_accepted(script) else {
      rejected += 1
      continue
    }

    expect (seed, outcome) == (seed, by_model(script))
  }

  expect rejected < 400
}

// The model wraps every function that's left out, so this also shows if one is wrongly sealed.
test "untyped code that misuses a field that's left out is stopped as in the model" {
  var rejected = 0, blamed_where_left_out = 0
  for seed in 0..3_000 {
    blur = [0.0, 0.2][seed % 2]
    script = random_narrowing(seed, blur)
    outcome = if_accepted(script) else {
      // The way out that the message gives always works.
      rejected += 1
      through_any = random_narrowing(seed, blur, handover: :through_any)
      expect (seed, by_machine(through_any)) == (seed, by_model(through_any))
      continue
    }

    expect (seed, outcome) == (seed, by_model(script))
    if outcome.broken is some(broken)
        and broken.culprit != "the underlined code"
        and broken.span.start < script.cut_text("print").0.size {
      blamed_where_left_out += 1
    }
  }

  expect 300 < rejected < 1_000 and blamed_where_left_out > 100
}

test "a report names the field that's left out, as the model's does" {
  set_time_limit(120s)

  var paths = List<Text>()
  for seed in 0..6_000 {
    script = random_narrowing(seed, blur: 0.0, handover: :beside_any)
    outcome = by_machine(script)
    expect (seed, outcome) == (seed, by_model(script))
    if outcome.broken is some(broken) and broken.culprit.ends_with("leaves out") {
      paths.push(broken.path)
    }
  }

  expect paths.size > 100
  expect ["f", "if", "rf"].all(start => paths.any(path => path.starts_with(start)))
}

test "typed code whose records have more fields gets no checks, and prints the same untyped" {
  set_time_limit(120s)

  for seed in 0..300 {
    script = random_script(seed, blur: 0.0, mistakes: 0.0, compounds: 0.4, extras: 0.3)
    expect listed(script) == "none\n"

    typed = by_machine(script)
    expect typed.broken is none and typed == by_model(script)
    blurred = random_script(seed, [0.2, 1.0][seed % 2], mistakes: 0.0, compounds: 0.4, extras: 0.3)
    if if_accepted(blurred) is some(outcome) {
      expect (outcome.printed, outcome.broken) == (typed.printed, none)
    }
  }
}

test "a recursion is too deep when the model's is, and the report points at the same place" {
  set_time_limit(120s)

  var too_deep = 0
  for seed in 0..600 {
    script = random_recursion(seed, blur: [0.0, 0.3, 1.0][seed % 3])
    max_waiting = 1 + seed % 40
    outcome = by_machine(script, max_waiting)
    expect (seed, outcome) == (seed, by_model(script, max_waiting))
    if outcome.stopped is not none { too_deep += 1 }
  }

  expect 200 < too_deep < 500
}

test "the model agrees on every operator, for untyped values of every kind" {
  operands = [
    "0",
    "1",
    "-1",
    "7",
    "-7",
    "2",
    "9223372036854775807",
    "-9223372036854775807 - 1",
    "true",
    "false",
    `""`,
    `"1"`,
    `"true"`,
    "fn(x) => x",
    "[]",
    `[1, "1"]`,
    "[1, fn(x) => x]",
    "[true] as Any as [Int]",
    `{x: 1}`,
    `{y: [], x: 1}`,
    `{x: 1, y: []}`,
  ]
  uses = syntax.Binary.all.map(operator => "a {operator.symbol} b")
    + ["-a", "not a", "show(a)", "first(a)", "rest(a)", "empty(a)", "a.x", "a.y", "[a, ..b]"]
  for a in operands {
    for b in operands {
      for use in uses {
        script = "let a = {a}  let b = {b}  print {use}"
        expect (a, b, use, by_machine(script)) == (a, b, use, by_model(script))
      }
    }
  }
}
