// These tests run the real main on a simulated machine.
import server/scenarios { CommandResult, run_command, write_file }

fn with_tool(scene: fn()) { scenarios.run(main, autostart: false, scene) }

const lamp = """
  fn asking(item) = 40
  fn halve(price: Int) -> Int = price / 2
  print halve(asking("lamp"))
  """

const explicit_lamp = """
  -- explicit program
  fn asking(item: Any) -> Any =
    40

  fn halve(price: Int) -> Int =
    price / 2

  print halve(check<Int#1>(asking("lamp")))

  -- checked boundaries
  #1 at 3:13, argument 1 of halve: Any is used as Int

  """

test "a script comes from a file or from standard input" with scenarios {
  with_tool(() => {
    write_file("lamp.flea", "\u{feff}{lamp}")
    expect run_command("lamp.flea") == CommandResult { stdout: explicit_lamp }
    expect run_command("", input: lamp) == CommandResult { stdout: explicit_lamp }
  })
}

test "a script that's rejected prints nothing but the reason" with scenarios {
  stderr = """
    <stdin>:2:11: an operand of `+` has to be Int, but this is Text
      2 | print 1 + "free"
        |           ^^^^^^

    """
  with_tool(() => {
    expect run_command("", input: "print 1\nprint 1 + \"free\"\n")
      == CommandResult { exit_code: 3, stderr }
  })
}

test "a script that can't be read" with scenarios {
  with_tool(() => {
    expect run_command("x")
      == CommandResult { exit_code: 2, stderr: "checks: \"x\": no such file or folder\n" }

    write_file("binary", [u8(255)])
    expect run_command("binary")
      == CommandResult { exit_code: 2, stderr: "checks: \"binary\": it isn't UTF-8 text\n" }
  })
}
