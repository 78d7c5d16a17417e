// checks [FILE]
//
// Compiles a partly typed script, and prints it with its checks written out.
import cli
import io
import ./boundaries { Boundaries }
import ./compiler
import ./parser
import ./printer
import ./source { Rejection, Script }

// Makes the checks in a partly typed script explicit. Reads standard input if there's no FILE.
data Options { file: cli.File? }

Options is cli.Cli { file as "FILE" }

const io_failed: u8 = 2
const script_rejected: u8 = 3

fn main() -> u8 {
  options = cli.read<Options>("checks") catch e { return cli.report(e) }
  script = read_script(options.file) catch e { return io.report(io_failed, "checks: {e}") }
  process(script) catch e {
    return match e {
      Rejection(rejection) => {
        io.print_error(script.point_at(rejection.span, rejection.message))
        script_rejected
      }
      io.Error(reason) => io.report(io_failed, "checks: the output is incomplete: {reason}")
    }
  }

  0
}

fn read_script(file: cli.File?) -> Script {
  name = file?.text() else "<stdin>"
  bytes = io.reader_or_stdin(file?.path()).read_all()
  text = bytes.utf8() else fail io.Error { path: name, reason: :not_utf8 }
  Script { name, text: text.trim_prefix("\u{feff}") }
}

fn process(script: Script) {
  program = compiler.compile(parser.parse(script.text))
  boundaries = Boundaries.of(program)
  io.write_stdout("-- explicit program\n{printer.explicit_program(program, boundaries)}")
  io.write_stdout("\n-- checked boundaries\n{boundaries.listing(script.text)}")
}
