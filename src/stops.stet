// What stops a run before its end.
import ./checks { Promise }
import ./plain
import ./source { Span }
import ./values { Value }

pub type Stop = blamed(Blame) | fault(Problem, Span)

// A promise, and the value that broke it.
pub data Blame { promise: Frozen<Promise>, value: Value }

// What can stop a script, apart from a check.
pub table Problem   | message: Str {
  overflow          | "the result is too large for an Int"
  division_by_zero  | "this divides by zero"
  compared_function | "a function can't be compared"
  empty_list        | "this list is empty"
  not_set_yet       | "this is used before its `let` has run"
  too_deep          | "this recursion goes too deep"
}

// How the plain machine stops, if it blames the same site for the same value, or has the same fault
// at the same place.
pub spec fn Stop.twin(self) -> plain.Stop {
  match self {
    :blamed(blame) => :blamed(blame.promise.site(), blame.value.seen())
    :fault(problem, span) => :fault(problem, span)
  }
}
