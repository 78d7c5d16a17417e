// Says which boundary broke its promise, and which side of it is to blame.
import ./boundaries { Boundaries, described }
import ./checks { leaves_out, type_at }
import ./source { Script }
import ./stops { Blame }
import ./types { Kind, Step, Type, fits }

pub fn blame_report(blame: Blame, script: Script, numbered: Boundaries) -> Text {
  spec crossed = blame.promise.boundary.value
  spec path = blame.promise.path

  // What the code that gave the value and the code that received it each say of the failed part.
  spec givers = type_at(crossed.from, path)
  spec receivers = type_at(crossed.to, path)

  // A field that's left out on the way there is named.
  claim every at, step in path {
    if step is :field(name) and leaves_out(crossed.from, crossed.to, path, at) {
      result.ends_with(
        "to blame: untyped code that got field {name}, which this boundary leaves out"
      )
    }
  }

  // Otherwise the side that's blamed has Any there, and the other has a type.
  claim if every at in 0..path.size { not leaves_out(crossed.from, crossed.to, path, at) } {
    (givers is :untyped) != (receivers is :untyped)
      and result.ends_with(match (givers, crossed.from.kind() else crossed.to.kind()) {
        (:untyped, _) => "to blame: the underlined code"
        (_, some(:list)) => "to blame: the code that the underlined list was handed to"
        (_, some(:record(_))) => "to blame: the code that the underlined record was handed to"
        else => "to blame: the code that the underlined function was handed to"
      })
  }

  // A side whose type has no Any is never blamed, whatever it leaves out.
  claim if (if givers is :untyped { crossed.from } else { crossed.to }).has_no_any() {
    result.ends_with(", which this boundary leaves out")
  }

  claim result.contains(problem(blame))

  promise = blame.promise
  boundary = promise.boundary.value
  proof checks.the_supplier_is_one_side(boundary.from, boundary.to, promise.path)
  proof checks.the_supplier_is_one_side(boundary.to, boundary.from, promise.path)
  culprit = if field_left_out(promise.path, boundary.from, boundary.to) is some(name) {
    "untyped code that got field {name}, which this boundary leaves out"
  } else if promise.blames_receiver() {
    handed_to(promise.path[0])
  } else {
    "the underlined code"
  }

  """
    {script.point_at(boundary.span, "check {numbered.label(boundary)} failed: {problem(blame)}")}
      boundary: {described(boundary)}
      to blame: {culprit}
    """
}

// The field that the path goes into, if one side's record type names it and the other's doesn't.
fn field_left_out(path: [Step], from: Type, to: Type) -> Text? {
  claim every at in 0..path.size {
    if leaves_out(from, to, path, at) { result is some(name) and path[at] == :field(name) }
  }

  claim result is none or any at in 0..path.size { leaves_out(from, to, path, at) }
  claim if loses_type(from, to, path) or loses_type(to, from, path) { result is not none }

  step = try path.first()
  prove every at in 1..path.size {
    leaves_out(from, to, path, at) == leaves_out(from.at(step), to.at(step), path[1..], at - 1)
  }

  if step is :field(name)
      and from.fields() is some(given)
      and to.fields() is some(asked)
      and given.names.has(name) != asked.names.has(name) {
    return name
  }

  field_left_out(path[1..], from.at(step), to.at(step))
}

// Whether one side's type has no Any, and still says nothing of a value that the other side types.
spec fn loses_type(own: Type, other: Type, path: [Step]) -> Bool {
  (fits(own, other) or fits(other, own))
    and own.has_no_any()
    and type_at(own, path) is :untyped
    and type_at(other, path).kind() is not none
}

fn problem(blame: Blame) -> Text {
  // The type that's named is the one that the typed side asked for.
  spec asked =
    checks.supplier_type(blame.promise.boundary.to, blame.promise.boundary.from, blame.promise.path)
  claim if asked.fields() is some(named) and blame.value.kind() is :record(present) {
    named.names.sorted.first_where(name => not present.sorted.has(name)) is some(missing)
      and result == "{subject(blame.promise.path)} has no field {missing}"
  } else {
    result
      == "{subject(blame.promise.path)} has to be {name_of(asked)}, but is {blame.value.described()}"
  }

  promise = blame.promise
  if promise.kind is :record(wanted) and blame.value.kind() is :record(present) {
    missing = wanted.sorted.first_where(name => not present.has(name))
      else panic("a record only breaks this promise by lacking a field")
    return "{subject(promise.path)} has no field {missing}"
  }

  "{subject(promise.path)} has to be {promise.kind.described()}, but is {blame.value.described()}"
}

spec fn name_of(asked: Type) -> Str {
  match asked {
    :untyped | :sealed | :nothing => "Any"
    :int => "Int"
    :bool => "Bool"
    :text => "Text"
    :function(_, _) => "a function"
    :list(_) => "a list"
    :record(_) | :sealed_record(_) => "a record"
  }
}

table handed_to(first: Step) -> Str {
  :argument or :result => "the code that the underlined function was handed to"
  :item                => "the code that the underlined list was handed to"
  :field(_)            => "the code that the underlined record was handed to"
}

// What kind of value this step goes into.
table noun(step: Step) -> Str {
  :argument or :result => "function"
  :item                => "list"
  :field(_)            => "record"
}

// Names the value at the end of the path. A function's result is what takes its next argument.
fn subject(path: [Step]) -> Text {
  if path.is_empty() { return "this" }

  var named = "this {noun(path[0])}", arguments_given = 0
  for step in path {
    whole = if arguments_given > 0 { "the result of {named}" } else { named }
    (named, arguments_given) = match step {
      :result => (named, arguments_given + 1)
      :argument => ("argument {arguments_given + 1} of {named}", 0)
      :item => ("an item of {whole}", 0)
      :field(name) => ("field {name} of {whole}", 0)
    }
  }

  if arguments_given > 0 { "the result of {named}" } else { named }
}

expect subject([]) == "this"
expect subject([:result, :result]) == "the result of this function"
expect subject([:result, :argument]) == "argument 2 of this function"
expect subject([:argument, :result]) == "the result of argument 1 of this function"
expect subject([:result, :argument, :argument]) == "argument 1 of argument 2 of this function"
expect subject([:item, :result, :argument]) == "argument 2 of an item of this list"
expect subject([:result, :item, :item]) == "an item of an item of the result of this function"

expect subject([:field("rules"), :item, :result, :field("price")])
  == "field price of the result of an item of field rules of this record"
