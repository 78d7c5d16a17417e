// These tests run the real main on a simulated machine. Those in main_lists.tests,
// main_more_fields.tests and main_left_out.tests use the same helpers.
import shlex
import server/scenarios { CommandResult, run_command, write_file }
import ./lexer

pub fn with_tool(scene: fn()) { scenarios.run(main, autostart: false, scene) }

// Runs a script with these options, and expects exactly this of it.
pub fn expect_result(options: Str, script: Str, expected: CommandResult) {
  with_tool(() => { expect run_command(options, input: script) == expected })
}

// Runs a script quietly, and expects its exit code, all that it prints and a part of its report.
pub fn expect_run(script: Str, exit_code: u8, stdout: Str, reported: Str) {
  with_tool(() => {
    run = run_command("-q", input: script)
    expect run.exit_code == exit_code and run.stdout == stdout
    expect run.stderr.contains(reported) and run.stderr.is_empty() == (exit_code == 0)
  })
}

// Input and options.

const lamp = """
  fn asking(item) = 40
  fn halve(price: Int) -> Int = price / 2
  print halve(asking("lamp"))
  """

const explicit_lamp = """
  -- explicit program
  fn asking(item: Any) -> Any =
    40

  fn halve(price: Int) -> Int =
    price / 2

  print halve(check<Int#1>(asking("lamp")))

  -- checked boundaries
  #1 at 3:13, argument 1 of halve: Any is used as Int

  """

test "a script comes from a file or from standard input" with scenarios {
  with_tool(() => {
    stdout = "{explicit_lamp}\n-- output\n20\n"
    write_file("lamp.flea", "\u{feff}{lamp}")
    expect run_command("lamp.flea") == CommandResult { stdout }
    expect run_command("", input: lamp) == CommandResult { stdout }
  })
}

test "either half of the output can be left out" with scenarios {
  with_tool(() => {
    expect run_command("--no-run", input: lamp) == CommandResult { stdout: explicit_lamp }
    expect run_command("--quiet", input: lamp) == CommandResult { stdout: "20\n" }
    expect run_command("-q -n", input: lamp).exit_code == 2
  })
}

test "a script that can't be read" with scenarios {
  with_tool(() => {
    stderr = "checks: \"absent.flea\": no such file or folder\n"
    expect run_command(each("absent.flea", "-q absent.flea"))
      == CommandResult { exit_code: 2, stderr }

    write_file("binary", [u8(255)])
    expect run_command("binary")
      == CommandResult { exit_code: 2, stderr: "checks: \"binary\": it isn't UTF-8 text\n" }
  })
}

// A check that fails.

test "a value that breaks its promise is blamed" with scenarios {
  stderr = """
    <stdin>:3:13: check #1 failed: this has to be Int, but is "free"
      3 | print halve(asking("lamp"))
        |             ^^^^^^^^^^^^^^
      boundary: argument 1 of halve: Any is used as Int
      to blame: the underlined code

    """
  expect_result("-q", lamp.replace("40", `"free"`), CommandResult { exit_code: 1, stderr })
}

test "code that misuses a typed function is blamed, at the place where it got it" with scenarios {
  script = """
    fn halve(price: Int) -> Int = price / 2
    fn apply(rule, price) = rule(price)
    print apply(halve, 8)
    print apply(halve, "8")
    """
  stderr = """
    <stdin>:4:13: check #3 failed: argument 1 of this function has to be Int, but is "8"
      4 | print apply(halve, "8")
        |             ^^^^^
      boundary: argument 1 of apply: fn(Int) -> Int is used as Any
      to blame: the code that the underlined function was handed to

    """
  expect_result("-q", script, CommandResult { exit_code: 1, stdout: "4\n", stderr })
}

test "merged checks are printed as one, and blame the boundary that's broken" with scenarios {
  script = """
    fn halve(price: Int) -> Int = price / 2
    fn apply(rule, price) = rule(price)
    let deposit = 10
    print deposit as Int as Any as Int
    print 7 as Any as Int
    print apply(halve, deposit)
    print deposit as Int as Any as Text
    """
  stdout = """
    -- explicit program
    fn halve(price: Int) -> Int =
      price / 2

    fn apply(rule: Any, price: Any) -> Any =
      check<fn#1>(rule)(price)

    let deposit: Any = 10
    print check<Int#2>(deposit)
    print 7
    print apply(check<fn(Int#3) -> _>(halve), deposit)
    print check<Int#4 then Text#5>(deposit)

    -- checked boundaries
    #1 at 2:25, a function that's called: Any is used as fn(Any) -> Any
    #2 at 4:7, the value before `as`: Any is used as Int
    #3 at 6:13, argument 1 of apply: fn(Int) -> Int is used as Any
    #4 at 7:7, the value before `as`: Any is used as Int
    #5 at 7:7, the value before `as`: Any is used as Text

    -- output
    10
    7
    5

    """
  stderr = """
    <stdin>:7:7: check #5 failed: this has to be Text, but is 10
      7 | print deposit as Int as Any as Text
        |       ^^^^^^^^^^^^^^^^^^^^^
      boundary: the value before `as`: Any is used as Text
      to blame: the underlined code

    """
  expect_result("", script, CommandResult { exit_code: 1, stdout, stderr })
}

test "a function that goes back and forth is blamed where it first entered typed code"
    with scenarios {
  script = """
    fn seller(rule: fn(Int) -> Int, rounds: Int) -> Int =
      if rounds == 0 then rule(40) else buyer(rule, rounds - 1)
    fn buyer(rule, rounds) = seller(rule, rounds)
    let fair = fn(price) => price - 5
    let rude = fn(price) => "no deal"
    print buyer(fair, 100000)
    print seller(rude, 100000)
    """
  report = """
    failed: the result of this function has to be Int, but is "no deal"
      7 | print seller(rude, 100000)
        |              ^^^^
      boundary: argument 1 of seller: Any is used as fn(Int) -> Int
      to blame: the underlined code
    """
  expect_run(script, 1, "35\n", report)
}

// A run that stops for another reason.

test "a failure that's no boundary's fault has its own exit code" with scenarios {
  stderr = "<stdin>:1:7: this divides by zero\n  1 | print 1 / 0\n    |       ^^^^^\n"
  expect_result("-q", "print 1 / 0", CommandResult { exit_code: 4, stderr })
}

test "each failure that's no boundary's fault has its own message" with scenarios {
  (script, first_line) = each(
    ("print 9223372036854775807 + 1", "1:7: the result is too large for an Int"),
    ("let f = fn(x) => x  print f == 1", "1:27: a function can't be compared"),
    ("print 1 + a  let a = 1", "1:11: this is used before its `let` has run"),
  )

  with_tool(() => {
    run = run_command("-q", input: script)
    expect run.exit_code == 4 and run.stderr.starts_with("<stdin>:{first_line}\n")
  })
}

test "a run stops at a let that hasn't run, and not at a division that's skipped" with scenarios {
  script = """
    print -7 / 2
    print -7 % 2
    print false and 1 / 0 == 0
    print fee(40)
    let rate = 10
    fn fee(price: Int) -> Int = price / rate
    """
  expect_run(script, 4, "-3\n-1\nfalse\n", "<stdin>:6:37: this is used before its `let` has run")
}

// A script that's rejected.

test "a script that's rejected prints nothing but the reason" with scenarios {
  stderr = """
    <stdin>:2:11: an operand of `+` has to be Int, but this is Text
      2 | print 1 + "free"
        |           ^^^^^^

    """
  expect_result("", "print 1\nprint 1 + \"free\"\n", CommandResult { exit_code: 3, stderr })
}

test "a mixed if is rejected with the way out, which works" with scenarios {
  script = "let sold: Bool = true\nprint if sold then 40 else \"free\"\n"
  stderr = """
    <stdin>:2:7: one branch is Int, but the other is Text: to mix them, write `as Any` after one
      2 | print if sold then 40 else "free"
        |       ^^^^^^^^^^^^^^^^^^^^^^^^^^^

    """
  with_tool(() => {
    expect run_command("-q", input: script) == CommandResult { exit_code: 3, stderr }
    expect run_command("-q", input: script.replace("40", "40 as Any"))
      == CommandResult { stdout: "40\n" }
  })
}

// Nothing in a message can steer a terminal.

test "a text's color codes are shown, and only act where the script prints them" with scenarios {
  script = "let red = \"\u{1b}[31m\"\nprint red\nprint red + 1"
  with_tool(() => {
    run = run_command("", input: script)
    expect run.stderr.starts_with(
      `<stdin>:3:7: check #1 failed: this has to be Int, but is "\u{1b}[31m"`
    )
    expect run.stdout.contains(`let red: Any = "\u{1b}[31m"`)
    expect run.stdout.ends_with("-- output\n\u{1b}[31m\n")
  })
}

test "nothing that's said about a script can steer the terminal" (text: Text) with scenarios {
  // Few generated texts would have a whole color code, or a mark that turns the line around.
  hidden = lexer.quoted(text + each("", "\u{1b}[8m", "\u{202e}"))

  // These fail a check, fault and are rejected, so none prints anything of its own.
  ending = each("print x + 1", "print 1 / 0", "print y")
  with_tool(() => {
    run = run_command("", input: "let x = {hidden}  {ending} // {hidden}")
    expect run.exit_code != 0
    expect (run.stdout + run.stderr).char_list().all(c => c == '\n' or not c.is_unsafe_to_print())
  })
}

test "an ESC in the script's name is written as an escape" with scenarios {
  with_tool(() => {
    write_file("a\u{1b}[31m.flea", "print 1 + true\n")
    run = run_command("-q 'a\u{1b}[31m.flea'")
    expect run.exit_code == 3 and run.stdout.is_empty()
    expect run.stderr.starts_with(
      `a\x1b[31m.flea:1:11: ` + "an operand of `+` has to be Int, but this is Bool\n"
    )
  })
}

// Between them, these have each kind of message that names the script.
const failing_scripts: List<Text> = [
  "print 1 +",
  "print 1 / 0",
  "let x = true  print x + 1",
  `let a: {n: Int} = {n: 1, rule: fn(p: Int) => p}  let b = a`,
]

test "every message escapes in a name just what the one for a missing file does" (text: Text)
    with scenarios {
  // A file's name has no slash or NUL, and a limit on its size.
  drawn = text.replace("/", "").replace("\u{0}", "").first_bytes(100)
  start = each("a", "\{\"", "a \\ \"机\"", "\u{1b}[8m", "a\nb\tc\r", "\u{9b}8m\u{7f}", "\u{202e}")
  name = "{start}{drawn}.flea"
  with_tool(() => {
    // That message also puts the name in quotes, and so escapes a quote or a backslash.
    missing = run_command(shlex.join(["-q", name])).stderr
    quoted = missing.trim_prefix("checks: ").trim_suffix(": no such file or folder\n")
    escaped = quoted[1..quoted.size - 1].replace(`\x22`, `"`).replace(`\x5c`, `\`)

    for script in failing_scripts {
      write_file("./{name}", script)
      said = run_command(shlex.join(["-q", name])).stderr
      expect said == run_command("-q", input: script).stderr.replace("<stdin>", escaped)
      expect said.char_list().all(c => c == '\n' or not c.is_unsafe_to_print())
    }
  })
}

// The examples.

const stall: [u8] = embed "../examples/stall.flea"

const readme: [u8] = embed "../README.md"

// Whether README.md shows all of this text, as one indented block.
fn readme_shows(text: [u8]) -> Bool {
  lines = text.utf8_lossy().lines().map(line => "    {line}".trim_end() + "\n")
  readme.contains("\n\n{lines.join("")}\n")
}

test "the example in README.md runs as it's shown" with scenarios {
  with_tool(() => {
    write_file("examples/stall.flea", stall)
    run = run_command("examples/stall.flea")
    expect readme_shows(stall) and readme_shows(run.stdout) and readme_shows(run.stderr)
    expect run.exit_code == 1 and run.stdout.ends_with("-- output\n20\n20\n")
    expect run.stdout.contains(`print on_sale(check<fn(Int#4) -> _>(halve), "radio")`)
    expect run.stderr.starts_with(
      "examples/stall.flea:10:15: check #4 failed: argument 1 of this function"
    )
  })
}

const listings: [u8] = embed "../examples/listings.flea"

test "the example of a stall in README.md" with scenarios {
  with_tool(() => {
    write_file("listings.flea", listings)
    run = run_command("listings.flea")
    expect run.exit_code == 1 and run.stdout.ends_with("-- output\n42\n")
    expect run.stdout.contains(`print total(check<[{name: Text#3, price: Int#3}#3]#3>(stall))`)
    expect run.stderr.starts_with("listings.flea:7:13: check #3 failed: field price of an item of")
  })
}
