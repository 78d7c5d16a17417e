// Makes random scripts that compile. Each expression is made for a type that has no Any. Parts of
// its annotations are then blurred to Any, and a few values are swapped for ones of another type.
import random
import ./fields { Fields, Layout }
import ./machine
import ./source { Span }
import ./stages { compiled, listed, run_of }
import ./terms { Term }
import ./types { Type, function_type, list_type, record_type }

// `blur` has its own random numbers, so one seed gives the same script at every level of it.
// `compounds` is the chance that a type is a list's or a record's, and `extras` that a value has
// more fields than are asked for.
type Writer {
  shapes: random.Rng,
  blurs: random.Rng,
  blur: F64,
  mistakes: F64,
  compounds: F64,
  extras: F64 = 0.0,
}

data Name { text: Text, meant: Type }

fn Writer.new(seed: Int, blur: F64, mistakes: F64, compounds: F64) -> Writer {
  Writer {
    shapes: random.stream(seed, 0),
    blurs: random.stream(seed, 1),
    blur,
    mistakes,
    compounds,
  }
}

pub fn random_script(
  seed: Int,
  blur: F64,
  mistakes: F64,
  compounds: F64,
  extras: F64 = 0.0,
) -> Text {
  var writer = Writer { ..Writer(seed, blur, mistakes, compounds), extras }

  // What's in `below` goes at the end, so it's used above its definition.
  var script = "", below = "let late = 1\n", names = List<Name>()
  for index in 0..3 {
    (takes, gives) = (writer.some_type(2), writer.some_type(1))
    (first, second) = ("ping{index}", "pong{index}")
    script.add(writer.countdown(first, second, takes, gives, names))
    next = if writer.shapes.chance(0.7) { first } else { second }
    below.add(writer.countdown(second, next, takes, gives, names))

    global = Name { text: "g{index}", meant: function_type(takes, gives) }
    rounds = writer.shapes.below(4)
    script.add("let {global.text}{writer.annotation(": ", global.meant)} = {first}({rounds})\n")
    names.push(global)
    script.add("print {writer.fully_called(global, names)}\n")
    script.add("print {writer.expression(writer.some_type(0), names, 4)}\n")
  }

  script + below
}

// A function that calls `next` in tail position, through checks. Both are meant to have one type.
fn Writer.countdown(
  edit self,
  name: Str,
  next: Str,
  takes: Type,
  gives: Type,
  outer: [Name],
) -> Text {
  parameter = Name { text: "x", meant: takes }
  head = "(n{@annotation(": ", :int)}, x{@annotation(": ", takes)}){@annotation(" -> ", gives)}"
  last = @body(parameter, gives, outer, 2)
  passed = @expression(takes, with_name(outer, parameter), 1)
  again = @through_casts("{next}(n - 1, {passed})", gives)
  "fn {name}{head} = if n == 0 then {last} else {again}\n"
}

// What's written around the value of each stage of a narrowing. With an Any in its statement, a use
// that leaves out a function is checked, and not rejected.
pub table Handover | before: Str                 | after: Str {
  direct           | ""                          | ""
  through_any      | ""                          | " as Any"
  beside_any       | "let unused = 0 as Any in " | ""
}

fn Handover.around(self, value: Str) -> Text { "{@before}{value}{@after}" }

// A record that loses fields from its type, a statement at a time. Untyped code is then handed it
// at one of those stages, and uses it as if it had its first type, or nearly.
pub fn random_narrowing(seed: Int, blur: F64, handover: Handover = :direct) -> Text {
  var writer = Writer(seed, blur: 0.0, mistakes: 0.0, compounds: 0.3)
  rule = function_type(writer.some_type(1), writer.some_type(1))
  record = record_type(writer.some_fields(2).with_field(writer.some_label(), rule))
  places = [record, list_type(record), function_type(:int, record), function_type(record, :int)]
  whole = places[writer.shapes.below(places.size)]

  var script = "let v0: {whole.written()} = {handover.around(writer.plain(whole, [], 1))}\n"
  var meant = whole
  writer.blur = blur
  for stage in 1..=3 {
    meant = writer.resized(meant, is_wider: false)
    value = handover.around("v{stage - 1}")
    script.add("let v{stage}: {writer.blurred(meant).written()} = {value}\n")
  }

  script.add("print v3\nlet untyped = v{writer.shapes.below(4)}\n")
  for _ in 0..8 {
    used_as = if writer.shapes.chance(0.7) { writer.altered(whole) } else { whole }
    script.add("print {writer.fully_called(Name { text: "untyped", meant: used_as }, [])}\n")
  }

  script
}

// Three functions that count down by calling each other, from any part of any kind of expression.
// Only its depth can stop such a script.
pub fn random_recursion(seed: Int, blur: F64) -> Text {
  var writer = Writer(seed, blur, mistakes: 0.0, compounds: 0.0), script = ""
  for name in ["f0", "f1", "f2"] {
    head = "{name}(n{writer.annotation(": ", :int)}){writer.annotation(" -> ", :int)}"
    (some_times, other_times) = (writer.recursive_call(), writer.recursive_call())
    script.add(
      "fn {head} = if n == 0 then 0 else if n % 3 == 0 then {some_times} else {other_times}\n"
    )
  }

  script + "print f0(2)\nprint 1 + f1({writer.shapes.below(30)})\n"
}

fn Writer.recursive_call(edit self) -> Text {
  callee = @through_casts("f{@shapes.below(3)}", function_type(:int, :int))
  var call = "{callee}(n - 1)"
  for _ in 0..@shapes.below(4) {
    typed = @annotation(": ", :int)
    places = [
      "1 + HERE",
      "HERE - 1",
      "-HERE",
      `if show(HERE) == "0" then 1 else 2`,
      "if n > 0 and HERE > 0 then 1 else 2",
      "if n < 0 or not HERE > 0 then 1 else 2",
      "if n > 0 then HERE else 0",
      "let a{typed} = HERE in a",
      "let a{typed} = n in HERE",
      "(fn(a{typed}) => a)(HERE)",
      "(fn(a{typed}) => HERE)(n)",
      "(fn(a{typed}, b{typed}) => a)(HERE, n)",
      "(fn(a{typed}, b{typed}) => b)(n, HERE)",
      "(let a{typed} = HERE in fn(b{typed}) => a)(n)",
      "first([HERE, n])",
      "first(rest([n, n, ..[HERE]]))",
      "if empty([n, -n, HERE]) then 1 else 2",
      `{b: n, a: HERE}.a`,
      `if {a: [HERE]} == {a: [n]} then 1 else 2`,
    ]
    call = "({places[@shapes.below(places.size)].replace("HERE", call)})"
    if @shapes.chance(0.3) { call = @through_casts(call, :int) }
  }

  call
}

// The names that are in scope once this one is, which hides any that's spelled the same.
fn with_name(outer: [Name], name: Name) -> List<Name> {
  outer.filter(other => other.text != name.text) + [name]
}

// A wrapper only shows what it does when its function is called, or its list or record is read.
fn Writer.fully_called(edit self, name: Name, names: [Name]) -> Text {
  var call = name.text, rest = name.meant
  loop {
    (call, rest) = match rest {
      :function(takes, gives) => ("{call}({@expression(takes.value, names, 0)})", gives.value)
      :list(item) if @shapes.chance(0.7) => ("first({call})", item.value)
      :list(_) if @shapes.chance(0.3) => ("rest({call})", rest)
      :record(fields) if @shapes.chance(0.7) => {
        field = @some_name(fields.value)
        ("{call}.{field}", rest.field(field))
      }
      else => return call
    }
  }
}

// A function's body, which often begins by calling the function that it was given.
fn Writer.body(edit self, parameter: Name, gives: Type, outer: [Name], depth: Int) -> Text {
  names = with_name(outer, parameter)
  rest = @expression(gives, names, depth)
  if is_simple(parameter.meant) or @shapes.chance(0.3) { return rest }
  "(let unused = {@fully_called(parameter, [])} in {rest})"
}

fn Writer.expression(edit self, meant: Type, names: [Name], depth: Int) -> Text {
  // A mistake inside a value is the likelier one, since it takes longer to come out.
  chance = if is_simple(meant) { @mistakes / 10.0 } else { @mistakes }
  if @shapes.chance(chance) { return "({@plain(@altered(meant), names, 0)} as Any)" }
  if @wants_extras(meant) {
    wider = @plain(@resized(meant, is_wider: true), names, depth - 1)
    return "({wider} as {@blurred(meant).written()})"
  }

  if depth <= 0 { return @plain(meant, names, 0) }
  if @shapes.chance(@compounds / 3.0) { return @read_from(meant, names, depth) }

  match @shapes.below(7) {
    0 => @through_casts(@expression(meant, names, depth - 1), meant)
    1 => {
      condition = @expression(:bool, names, depth - 1)
      var branches = [@expression(meant, names, depth - 1), @expression(meant, names, depth - 1)]
      if meant is :list(_) and @shapes.chance(0.3) { branches[@shapes.below(2)] = "[]" }
      "(if {condition} then {branches[0]} else {branches[1]})"
    }
    2 => {
      name = Name { text: @spelling(names), meant: @some_type(2) }
      bound =
        "{name.text}{@annotation(": ", name.meant)} = {@expression(name.meant, names, depth - 1)}"
      "(let {bound} in {@expression(meant, with_name(names, name), depth - 1)})"
    }
    3 | 4 | 5 => {
      // It calls a function that's in scope if it can, since that's how wrappers get used.
      known =
        names.filter(name => name.meant.kind() == :function and name.meant.returned() == meant)
      takes = @shapes.choice(known)?.meant.parameter() else @some_type(2)
      callee = @expression(function_type(takes, meant), names, depth - 1)
      "{callee}({@expression(takes, names, depth - 1)})"
    }
    else => @plain(meant, names, depth)
  }
}

fn Writer.wants_extras(edit self, meant: Type) -> Bool {
  @extras > 0.0 and not is_simple(meant) and @shapes.chance(@extras)
}

fn is_simple(meant: Type) -> Bool { meant is :int | :bool | :text }

// An item of a list, the rest of one, or a field of a record.
fn Writer.read_from(edit self, meant: Type, names: [Name], depth: Int) -> Text {
  if meant is :list(_) and @shapes.chance(0.3) {
    return "rest({@expression(meant, names, depth - 1)})"
  }

  if @shapes.chance(0.5) {
    return "first({@expression(list_type(meant), names, depth - 1)})"
  }

  field = @some_label()
  "{@expression(record_type(@some_fields(1).with_field(field, meant)), names, depth - 1)}.{field}"
}

fn Writer.list(edit self, meant: Type, names: [Name], depth: Int) -> Text {
  // With no type, and no list beside it, `[]` would be an implied Any.
  if @shapes.chance(0.03) { return "([]{@annotation(" as ", meant)})" }

  var parts = List<Text>()
  for _ in 0..@shapes.between(1, 3) { parts.push(@expression(meant.item(), names, depth - 1)) }
  if meant.item() is :list(_) and @shapes.chance(0.2) {
    parts.insert(@shapes.below(parts.size + 1), "[]")
  }

  if @shapes.chance(0.3) { parts.push("..{@expression(meant, names, depth - 1)}") }
  "[{parts.join(", ")}]"
}

fn Writer.record(edit self, meant: Fields<Type>, names: [Name], depth: Int) -> Text {
  var parts = List<Text>()
  for index, field in meant.names.sorted {
    parts.push("{field}: {@expression(meant.values[index], names, depth - 1)}")
  }

  @shapes.shuffle(edit parts)
  "\{{parts.join(", ")}}"
}

// A name, a constant, an operation, a function, a list or a record.
fn Writer.plain(edit self, meant: Type, names: [Name], depth: Int) -> Text {
  fitting = names.filter(name => name.meant == meant)
  if @shapes.choice(fitting) is some(name) and @shapes.chance(0.8) { return name.text }

  match meant {
    :function(takes, gives) => {
      name = Name { text: @spelling(names), meant: takes.value }
      head = "({name.text}{@annotation(": ", takes.value)}){@annotation(" -> ", gives.value)}"
      "(fn{head} => {@body(name, gives.value, names, max(depth - 1, 0))})"
    }
    :list(_) => @list(meant, names, depth)
    :record(fields) => @record(fields.value, names, depth)
    :int if depth > 0 => @arithmetic(names, depth)
    :bool if depth > 0 => @condition(names, depth)
    :text if depth > 1 => @operation(["++"], :text, names, depth)
    :text if depth > 0 => "show({@expression(@some_type(1), names, 0)})"
    :int if @shapes.chance(@mistakes / 20.0) => "late"
    :int if @shapes.chance(0.005) => "{Int.max_value()}"
    :int => "{@shapes.below(10)}"
    :bool => "{@shapes.chance(0.5)}"
    :text => "\"t{@shapes.below(10)}\""
    :untyped | :sealed_record(_) | :sealed | :nothing =>
      panic("an expression is made for a type that has no Any")
  }
}

fn Writer.arithmetic(edit self, names: [Name], depth: Int) -> Text {
  match @shapes.below(6) {
    0 => "(-{@expression(:int, names, depth - 1)})"
    1 | 2 => @operation(["/", "%"], :int, names, depth)
    else => @operation(["+", "-", "*"], :int, names, depth)
  }
}

fn Writer.condition(edit self, names: [Name], depth: Int) -> Text {
  if @shapes.chance(@compounds) {
    meant = @some_type(2)
    if not meant.has_function() { return @operation(["==", "!="], meant, names, depth) }
    return "empty({@expression(list_type(meant), names, depth - 1)})"
  }

  match @shapes.below(6) {
    0 => "(not {@expression(:bool, names, depth - 1)})"
    1 => @operation(["and", "or"], :bool, names, depth)
    2 => @operation(["==", "!="], @some_type(0), names, depth)
    3 => {
      symbol = if @shapes.chance(0.5) { "==" } else { "!=" }
      "({@untyped_operand(names, depth - 1)} {symbol} {@untyped_operand(names, depth - 1)})"
    }
    else => @operation(["<", "<=", ">", ">="], :int, names, depth)
  }
}

// Values of any two kinds can be compared as Any, but comparing a function is a mistake.
fn Writer.untyped_operand(edit self, names: [Name], depth: Int) -> Text {
  meant = @some_type(if @shapes.chance(@mistakes) { 1 } else { 0 })
  "({@expression(meant, names, depth)} as Any)"
}

fn Writer.operation(edit self, symbols: [Str], takes: Type, names: [Name], depth: Int) -> Text {
  symbol = symbols[@shapes.below(symbols.size)]
  "({@expression(takes, names, depth - 1)} {symbol} {@expression(takes, names, depth - 1)})"
}

fn Writer.through_casts(edit self, expression: Str, meant: Type) -> Text {
  var casts = ""
  for _ in 0..@shapes.between(1, 4) {
    // Untyped code gets the value with some fields left out, and may go on to misuse them.
    if @mistakes > 0.0 and @wants_extras(meant) {
      casts.add(" as {@blurred(@resized(meant, is_wider: false)).written()} as Any")
    }

    if @shapes.chance(@mistakes) {
      casts.add(" as Any as {@blurred(@altered(meant)).written()} as Any")
    }

    casts.add(" as {@blurred(meant).written()}")
  }

  "({expression}{casts})"
}

// What to call a new local. It often hides a global or another local.
fn Writer.spelling(edit self, names: [Name]) -> Text {
  if @shapes.choice(names) is some(hidden) and @shapes.chance(0.3) { return hidden.text }
  "v{names.size}"
}

fn Writer.annotation(edit self, symbol: Str, meant: Type) -> Text {
  if @blurs.chance(@blur) { "" } else { symbol + @blurred(meant).written() }
}

fn Writer.some_label(edit self) -> Text { ["a", "b", "c"][@shapes.below(3)] }

fn Writer.some_name(edit self, fields: Fields<Type>) -> Text {
  fields.names.sorted[@shapes.below(fields.values.size)]
}

fn Writer.some_fields(edit self, depth: Int) -> Fields<Type> {
  first = Layout.of([@some_label()]).fill([@some_type(depth)])
  if @shapes.chance(0.6) { first.with_field(@some_label(), @some_type(0)) } else { first }
}

fn Writer.some_type(edit self, depth: Int) -> Type {
  if depth > 0 and @shapes.chance(@compounds) {
    // These don't always count as a level, so that functions inside them take functions too.
    inside = depth - @shapes.below(2)
    if @shapes.chance(0.5) { return list_type(@some_type(inside)) }
    return record_type(@some_fields(inside))
  }

  if depth > 0 and @shapes.chance(0.6) {
    return function_type(@some_type(depth - 1), @some_type(depth - 1))
  }

  match @shapes.below(4) {
    0 => :bool
    1 => :text
    else => :int
  }
}

fn Writer.blurred(edit self, meant: Type) -> Type {
  if @blurs.chance(@blur) { return :untyped }
  match meant {
    :function(takes, gives) => function_type(@blurred(takes.value), @blurred(gives.value))
    :list(item) => list_type(@blurred(item.value))
    :record(fields) =>
      record_type(Fields { names: fields.names, values: fields.values.map(each => @blurred(each)) })
    else => meant
  }
}

// A type that may be used as `meant` if it's wider, and otherwise one that `meant` may be used as.
fn Writer.resized(edit self, meant: Type, is_wider: Bool) -> Type {
  match meant {
    :function(takes, gives) =>
      function_type(@resized(takes.value, not is_wider), @resized(gives.value, is_wider))
    :list(item) => list_type(@resized(item.value, is_wider))
    :record(fields) => {
      var named = Map.of(fields.names.sorted, name => (name, @resized(meant.field(name), is_wider)))
      label = @some_label()
      if is_wider and not named.has(label) { named[label] = @some_type(1) }
      if not is_wider and named.size > 1 { _ = named.swap_remove(@some_name(fields.value)) }
      record_type(Layout.of(named.keys()).fill(named.values()))
    }
    else => meant
  }
}

// The type with one of its parts replaced, or with more or fewer fields.
fn Writer.altered(edit self, meant: Type) -> Type {
  if is_simple(meant) or @shapes.chance(0.1) { return @some_type(1) }
  if meant is :list(item) { return list_type(@altered(item.value)) }
  if meant is :record(fields) {
    field = @some_name(fields.value)
    return record_type(match @shapes.below(4) {
      0 => Layout.of([field]).fill([meant.field(field)])
      1 => fields.value.with_field(@some_label(), @some_type(1))
      else => fields.value.with_field(field, @altered(meant.field(field)))
    })
  }

  if @shapes.chance(0.5) {
    return function_type(@altered(meant.parameter()), meant.returned())
  }

  function_type(meant.parameter(), @altered(meant.returned()))
}

// A script with no mistakes can still have a fault, but no check may stop it.
fn output_of(script: Str) -> List<Text> {
  run = run_of(script)
  expect run.ending is :finished | :stopped(:fault(:overflow | :division_by_zero | :empty_list, _))
  run.summary()
}

test "taking types out of a correct script doesn't change what it prints" {
  compounds = each(0.0, 0.4)
  for seed in 0..200 {
    typed = output_of(random_script(seed, blur: 0.0, mistakes: 0.0, compounds))
    for blur in [0.2, 0.5, 1.0] {
      expect output_of(random_script(seed, blur, mistakes: 0.0, compounds)) == typed
    }
  }
}

// The place of each expression, from left to right. A check isn't one.
fn spans_in(term: Term) -> List<Span> {
  inner = term.parts().flat_map(part => spans_in(part.value))
  if term.action is :checked(_, _, _) { inner } else { [term.span] + inner }
}

// Which of its expressions the report points at, if the script goes too deep.
fn too_deep_at(script: Str, max_waiting: machine.Depth) -> Int? {
  ending = run_of(script, max_waiting).ending
  if ending is :finished { return none }

  :stopped(:fault(:too_deep, span)) = ending else panic("only its depth can stop this script")
  spans = compiled(script).flat_map(statement => spans_in(statement.term))
  spans.find(span) else panic("the report points at no expression")
}

test "checks and wrappers don't change whether a run is too deep, or where" {
  for seed in 0..200 {
    max_waiting = 1 + seed % 40
    unchecked = too_deep_at(random_recursion(seed, blur: 0.0), max_waiting)
    for blur in [0.2, 0.5, 1.0] {
      expect (seed, too_deep_at(random_recursion(seed, blur), max_waiting)) == (seed, unchecked)
    }
  }
}

test "a fully typed script has no boundary to check" (seed: Int) {
  script = random_script(seed, blur: 0.0, mistakes: 0.0, compounds: each(0.0, 0.4))
  expect listed(script) == "none\n"
}
