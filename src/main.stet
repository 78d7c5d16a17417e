// checks [--quiet | --no-run] [FILE]
//
// Compiles a partly typed script, prints it with its checks written out, and runs it.
import cli
import io
import ./boundaries { Boundaries }
import ./compiler
import ./machine
import ./parser
import ./printer
import ./report
import ./source { Script }
import ./stops { Stop }
import ./terms { CompiledStatement }
import ./typing { is_well_typed_program }

// Prints a partly typed script with its checks written out, and runs it.
data Options {
  file: cli.File?,  // the script, which is otherwise read from standard input
  quiet: Bool,      // print only what the script prints
  no_run: Bool,     // print the explicit program, and stop there
} where not (quiet and no_run), "--quiet and --no-run leave nothing to do"

Options is cli.Cli {
  file as "FILE", quiet as "-q --quiet", no_run as "-n --no-run"
}

const check_failed: u8 = 1
const io_failed: u8 = 2
const script_rejected: u8 = 3
const script_faulted: u8 = 4

fn main() -> u8 {
  options = cli.read<Options>("checks") catch e { return cli.report(e) }
  script = read_script(options.file) catch e { return io.report(io_failed, "checks: {e}") }
  program = compiler.compile(parser.parse(script.text)) catch rejection {
    return stop(script_rejected, script.explain(rejection))
  }

  boundaries = Boundaries.of(program)
  print_and_run(program, boundaries, script, options) catch e {
    return match e {
      Stop(:blamed(blame)) => stop(check_failed, report.blame_report(blame, script, boundaries))
      Stop(:fault(problem, span)) => stop(script_faulted, script.point_at(span, problem.message))
      io.Error(reason) => io.report(io_failed, "checks: the output is incomplete: {reason}")
    }
  }

  0
}

fn read_script(file: cli.File?) -> Script {
  name = file?.text() else "<stdin>"
  bytes = io.reader_or_stdin(file?.path()).read_all()
  text = bytes.utf8() else fail io.Error { path: name, reason: :not_utf8 }
  Script { name, text: text.trim_prefix("\u{feff}") }
}

fn print_and_run(
  program: [CompiledStatement],
  boundaries: Boundaries,
  script: Script,
  options: Options,
) {
  proved require is_well_typed_program(program)
  claim before machine.run(_, _, max_waiting) { max_waiting == 2_000_000 }

  if not options.quiet {
    io.write_stdout("-- explicit program\n{printer.explicit_program(program, boundaries)}")
    io.write_stdout("\n-- checked boundaries\n{boundaries.listing(script.text)}")
    if options.no_run { return }
    io.write_stdout("\n-- output\n")
  }

  // Each line is written at once, since the script may never end.
  machine.run(program, line => io.write_stdout("{line}\n"))
}

fn stop(exit_code: u8, message: Str) -> u8 {
  io.print_error(message)
  exit_code
}
