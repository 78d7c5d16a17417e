// Says which boundary broke its promise, and which side of it is to blame.
import ./boundaries { Boundaries, described }
import ./checks { Step, type_at }
import ./source { Script }
import ./types { Type }
import ./values { Blame }

pub fn blame_report(blame: Blame, script: Script, numbered: Boundaries) -> Text {
  // What the code that gave the value and the code that received it each say of the failed part.
  spec givers = type_at(blame.promise.boundary.from, blame.promise.path)
  spec receivers = type_at(blame.promise.boundary.to, blame.promise.path)

  // The side that's blamed has Any there, and the other has a type.
  claim if givers is :untyped {
    receivers is not :untyped and result.ends_with("to blame: the underlined code")
  } else {
    receivers is :untyped
      and result.ends_with("to blame: the code that the underlined function was handed to")
  }

  claim result.contains(problem(blame))

  promise = blame.promise
  boundary = promise.boundary.value
  proof checks.the_supplier_is_one_side(boundary.from, boundary.to, promise.path)
  proof checks.the_supplier_is_one_side(boundary.to, boundary.from, promise.path)
  culprit = if promise.blames_receiver() {
    "the code that the underlined function was handed to"
  } else {
    "the underlined code"
  }

  """
    {script.point_at(boundary.span, "check {numbered.label(boundary)} failed: {problem(blame)}")}
      boundary: {described(boundary)}
      to blame: {culprit}
    """
}

fn problem(blame: Blame) -> Text {
  // The type that's named is the one that the typed side asked for.
  spec asked =
    checks.supplier_type(blame.promise.boundary.to, blame.promise.boundary.from, blame.promise.path)
  claim result
    == "{subject(blame.promise.path)} has to be {name_of(asked)}, but is {blame.value.described()}"

  promise = blame.promise
  wanted = if promise.kind is :function { "a function" } else { promise.kind.label }
  "{subject(promise.path)} has to be {wanted}, but is {blame.value.described()}"
}

spec fn name_of(asked: Type) -> Str {
  match asked {
    :untyped => "Any"
    :int => "Int"
    :bool => "Bool"
    :text => "Text"
    :function(_, _) => "a function"
  }
}

// Names the value at the end of the path. A function's result is what takes its next argument.
fn subject(path: [Step]) -> Text {
  if path.is_empty() { return "this" }

  var named = "this function", arguments_given = 0
  for step in path {
    match step {
      :result => arguments_given += 1
      :argument => {
        named = "argument {arguments_given + 1} of {named}"
        arguments_given = 0
      }
    }
  }

  if arguments_given > 0 { "the result of {named}" } else { named }
}

expect subject([]) == "this"
expect subject([:result, :result]) == "the result of this function"
expect subject([:result, :argument]) == "argument 2 of this function"
expect subject([:argument, :result]) == "the result of argument 1 of this function"
expect subject([:result, :argument, :argument]) == "argument 1 of argument 2 of this function"
