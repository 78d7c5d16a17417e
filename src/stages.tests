// Takes a script through the compiler, the printer or the machine, for the tests of any module.
import ./boundaries { Boundaries }
import ./compiler
import ./machine { Depth, default_max_waiting }
import ./parser
import ./printer
import ./source { Rejection }
import ./stops { Stop }
import ./terms { CompiledStatement }

pub fn compiled(script: Str) -> List<CompiledStatement> { compiler.compile(parser.parse(script)) }

// The explicit program.
pub fn printed(script: Str) -> Text {
  program = compiled(script)
  printer.explicit_program(program, Boundaries.of(program))
}

// The list of checked boundaries that follows the explicit program.
pub fn listed(script: Str) -> Text { Boundaries.of(compiled(script)).listing(script) }

pub type Ending = finished | rejected(Rejection) | stopped(Stop)

pub data Run { lines: List<Text>, ending: Ending }

pub fn run_of(script: Str, max_waiting: Depth = default_max_waiting) -> Run {
  var lines = List<Text>()
  machine.run(compiled(script), line => lines.push(line), max_waiting) catch e {
    ending: Ending = match e {
      Rejection(rejection) => :rejected(rejection)
      Stop(stop) => :stopped(stop)
    }

    return Run { lines, ending }
  }

  Run { lines, ending: :finished }
}

// What the script prints, and then what stops it or why it's rejected.
pub fn outcome(script: Str, max_waiting: Depth = default_max_waiting) -> List<Text> {
  run_of(script, max_waiting).summary()
}

pub fn Run.summary(self) -> List<Text> {
  reason = match @ending {
    :finished => return @lines
    :rejected(rejection) => rejection.message
    :stopped(:blamed(blame)) => "blame {blame.promise.boundary.role} for {blame.value.described()}"
    :stopped(:fault(problem, _)) => problem.name
  }

  @lines + [reason]
}
