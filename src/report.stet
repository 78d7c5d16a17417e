// Says which boundary broke its promise, and which side of it is to blame.
import ./boundaries { Boundaries, described }
import ./checks { Step }
import ./source { Script }
import ./values { Blame }

pub fn blame_report(blame: Blame, script: Script, numbered: Boundaries) -> Text {
  promise = blame.promise
  boundary = promise.boundary.value
  wanted = if promise.kind is :function { "a function" } else { promise.kind.label }
  problem = "{subject(promise.path)} has to be {wanted}, but is {blame.value.described()}"
  culprit = if promise.blames_receiver() {
    "the code that the underlined function was handed to"
  } else {
    "the underlined code"
  }

  """
    {script.point_at(boundary.span, "check {numbered.label(boundary)} failed: {problem}")}
      boundary: {described(boundary)}
      to blame: {culprit}
    """
}

// Names the value at the end of the path. A function's result is what takes its next argument.
fn subject(path: [Step]) -> Text {
  if path.is_empty() { return "this" }

  var named = "this function", arguments_given = 0
  for step in path {
    match step {
      :result => arguments_given += 1
      :argument => {
        named = "argument {arguments_given + 1} of {named}"
        arguments_given = 0
      }
    }
  }

  if arguments_given > 0 { "the result of {named}" } else { named }
}

expect subject([]) == "this"
expect subject([:result, :result]) == "the result of this function"
expect subject([:result, :argument]) == "argument 2 of this function"
expect subject([:argument, :result]) == "the result of argument 1 of this function"
expect subject([:result, :argument, :argument]) == "argument 1 of argument 2 of this function"
