// A plain model of the language, to compare the compiler and the machine with. It runs a script as
// it was written. It makes every check on its own, even one that can't fail, and gives a function
// one more wrapper at every boundary, and each item or field one more check to make. It shares only
// the parser and the names of types with the real code. The comparisons are in against_model.tests.
import ./fields { Layout }
import ./parser
import ./source { Span }
import ./syntax { Binary, Expression, Function, Items, Record, Unary }
import ./types { Type }

type Plain =
  | int(Int)
  | bool(Bool)
  | text(Text)
  | function(Function, Frozen<List<Named>>)
  | wrapped(Frozen<Plain>, from: Type, to: Type, Site)
  | list(List<Part>)
  | record(List<(Text, Part)>)  // These are sorted by name.

// An item or a field, and the checks that are made whenever it's read, earliest first.
data Part { held: Plain, crossed: List<(Type, Type, Site)> = [] }

data Named { name: Text, declared: Type, held: Plain? }

// A boundary, the way from the value that crossed it to the one that's being checked, and the sides
// that supply that value and get it.
data Site {
  span: Span,
  path: Text = "",
  supplier: Text = "the underlined code",
  consumer: Text = "",
}

// The site of a value that's one step inside this kind of value.
fn Site.inside(self, noun: Str, step: Str) -> Site {
  consumer = if @path.is_empty() {
    "the code that the underlined {noun} was handed to"
  } else {
    @consumer
  }

  Site { ..self, path: @path + step, consumer }
}

// The site of a field, where a record of one type is used as another.
fn Site.at_field(self, name: Str, from: Type, to: Type) -> Site {
  inside = @inside("record", "f")
  are_records = from is :record(_) and to is :record(_)
  if not are_records or names_in(from).has(name) == names_in(to).has(name) { return inside }

  holder = "untyped code that got field {name}, which this boundary leaves out"
  Site { ..inside, supplier: holder, consumer: holder }
}

// The last two are in a report's words.
pub data Broken { span: Span, path: Text, problem: Text, culprit: Text }

// What stopped a run, if it wasn't a check.
pub data Stopped { problem: Text, span: Span }

type Model { globals: List<Named>, max_waiting: Int }

fn arrow(takes: Type, gives: Type) -> Type { :function(Frozen.of(takes), Frozen.of(gives)) }

fn halves(whole: Type) -> (Type, Type) {
  if whole is :function(takes, gives) { (takes.value, gives.value) } else { (:untyped, :untyped) }
}

fn list_of(item: Type) -> Type { :list(Frozen.of(item)) }

fn item_of(whole: Type) -> Type {
  if whole is :list(item) { item.value } else { :untyped }
}

fn names_in(whole: Type) -> List<Text> {
  if whole is :record(fields) { fields.names.sorted } else { [] }
}

fn field_of(whole: Type, name: Str) -> Type {
  if whole is :record(fields) and fields.names.sorted.find(name) is some(index) {
    fields.values[index]
  } else {
    :untyped
  }
}

fn Part.read(self) -> Plain {
  var value = @held
  for (from, to, site) in @crossed { value = cast(value, from, to, site) }
  value
}

fn Part.across(self, from: Type, to: Type, site: Site) -> Part {
  Part { held: @held, crossed: @crossed + [(from, to, site)] }
}

// No text in these scripts has a tab or a newline.
fn written(value: Plain) -> Text {
  match value {
    :int(number) => "{number}"
    :bool(truth) => "{truth}"
    :text(text) => "\"{text.replace(`\`, `\\`).replace(`"`, `\"`)}\""
    :function(_, _) | :wrapped(_, _, _, _) => "<function>"
    :list(items) => "[{items.map(item => written(item.read())).join(", ")}]"
    :record(fields) =>
      "\{{fields.map(((name, part)) => "{name}: {written(part.read())}").join(", ")}}"
  }
}

fn shown(value: Plain) -> Text {
  if value is :text(text) { text } else { written(value) }
}

fn named(value: Plain) -> Text {
  match value {
    :int(_) | :bool(_) | :text(_) => written(value)
    :function(_, _) | :wrapped(_, _, _, _) => "a function"
    :list(_) => "a list"
    :record(_) => "a record"
  }
}

fn cast(value: Plain, from: Type, to: Type, site: Site) -> Plain {
  match (value, to) {
    (:function(_, _) | :wrapped(_, _, _, _), :function(_, _) | :untyped) =>
      :wrapped(Frozen.of(value), from, to, site)
    (:list(items), :list(_) | :untyped) =>
      :list(items.map(item => item.across(item_of(from), item_of(to), site.inside("list", "i"))))
    (:record(fields), :record(_) | :untyped) => {
      for wanted in names_in(to) {
        if not fields.any(field => field.0 == wanted) { fail site.broken("no field {wanted}") }
      }

      :record(fields.map(((name, part)) => {
        inside = site.at_field(name, from, to)
        (copy name, part.across(field_of(from, name), field_of(to, name), inside))
      }))
    }
    (_, :untyped) | (:int(_), :int) | (:bool(_), :bool) | (:text(_), :text) => value
    (_, :function(_, _)) => fail site.broken("to be a function, but is {named(value)}")
    (_, :list(_)) => fail site.broken("to be a list, but is {named(value)}")
    (_, :record(_)) => fail site.broken("to be a record, but is {named(value)}")
    else => fail site.broken("to be {to.written()}, but is {named(value)}")
  }
}

fn Site.broken(self, problem: Str) -> Broken {
  Broken { span: @span, path: @path, problem, culprit: @supplier }
}

fn Model.find(self, name: Str, locals: [Named]) -> Named {
  locals.last_where(each => each.name == name)
    else @globals.first_where(each => each.name == name)
    else panic("{name} isn't defined")
}

// The name that's called, if the script doesn't define it.
fn Model.built_in(self, callee: Expression, locals: [Named]) -> Text? {
  :name(name) = callee.form else return none
  if locals.any(each => each.name == name) or @globals.any(each => each.name == name) {
    none
  } else {
    name
  }
}

// Some branches or items that nothing asks a type of. If those that aren't a written `[]` have one
// list type, each that is gets `as` and that type after it.
fn Model.with_as(self, parts: [Expression], has_more: Bool, locals: [Named]) -> List<Expression> {
  items = parts[..if has_more { parts.size - 1 } else { parts.size }]
  if not items.any(item => is_brackets(item)) { return parts }

  var others = items.filter(item => not is_brackets(item)).map(item => @type_of(item, locals))
  if has_more { others.push(item_of(@type_of(parts[items.size], locals))) }
  others.dedup()
  [:list(item)] = others else return parts
  typed = items.map(part => {
    if not is_brackets(part) { return part }
    Expression { ..part, form: :used_as(Frozen.of(part), :list(item)) }
  })

  typed + parts[items.size..]
}

fn is_brackets(expression: Expression) -> Bool { expression.form is :list(Items { parts: [], .. }) }

fn Model.type_of(self, expression: Expression, locals: [Named]) -> Type {
  match expression.form {
    :constant(:int(_)) | :unary(:negate, _) => :int
    :binary(:add | :subtract | :multiply | :divide | :remainder, _, _) => :int
    :constant(:text(_)) | :unary(:show, _) | :binary(:join, _, _) => :text
    :constant(:bool(_)) | :unary(:invert, _) | :binary(_, _, _) => :bool
    :name(name) => @find(name, locals).declared
    :used_as(_, wanted) => wanted
    :list(Items { parts, has_more }) => {
      var items = @with_as(parts, has_more, locals).map(part => @type_of(part, locals))
      if has_more { items[items.size - 1] = item_of(items[items.size - 1]) }
      is_uniform = not items.is_empty() and items.all(item => item == items[0])
      list_of(if is_uniform { items[0] } else { :untyped })
    }
    :record(Record { layout, parts }) =>
      :record(Frozen.of(layout.fill(parts.map(part => @type_of(part, locals)))))
    :field(record, name) => field_of(@type_of(record.value, locals), name)
    :call(callee, list) if @built_in(callee.value, locals) is some(name) => {
      item = item_of(@type_of(list.value, locals))
      if name == "first" { item } else if name == "rest" { list_of(item) } else { :bool }
    }
    :call(callee, _) => halves(@type_of(callee.value, locals)).1
    :function(function) => {
      inside = locals + [Named { name: function.parameter, declared: function.takes, held: none }]
      arrow(function.takes, function.gives else @type_of(function.body, inside))
    }
    :branch(_, yes, no) => {
      both = @with_as([yes.value, no.value], false, locals).map(each => @type_of(each, locals))
      if both[0] == both[1] { both[0] } else { :untyped }
    }
    :bind(name, given, bound, body) => {
      declared = given else @type_of(bound.value, locals)
      @type_of(body.value, locals + [Named { name, declared, held: none }])
    }
  }
}

// Where an expression runs: its local names, and the expressions that are waiting. The first of
// those has been waiting longest.
data Place { locals: Frozen<List<Named>> = Frozen.of([]), waiting: List<Span> = [] }

// The place where a part of `whole` runs, while that waits for it.
fn Model.inside(self, whole: Expression, place: Place) -> Place {
  waiting = place.waiting
  if waiting.size < @max_waiting { return Place { ..place, waiting: waiting + [whole.span] } }

  var span = waiting[0]
  for other in waiting {
    if waiting.count(each => each == other) > waiting.count(each => each == span) { span = other }
  }

  fail Stopped { problem: "too_deep", span }
}

// Runs an expression whose value is used as `wanted`, or else as it is.
fn Model.run(self, whole: Expression, place: Place, wanted: Type?) -> Plain {
  value: Plain = match whole.form {
    // These four hand the use on to their parts.
    :branch(condition, yes, no) =>
      return @branch(whole, condition.value, yes.value, no.value, place, wanted)
    :bind(name, given, bound, body) => {
      declared = given else @type_of(bound.value, place.locals.value)
      held = @run(bound.value, @inside(whole, place), given)
      locals = Frozen.of(place.locals.value + [Named { name, declared, held }])
      return @run(body.value, Place { ..place, locals }, wanted)
    }
    :list(items) => return @list(whole, items, place, wanted)
    :record(record) => return @record(whole, record, place, wanted)

    :constant(:int(number)) => :int(number)
    :constant(:bool(truth)) => :bool(truth)
    :constant(:text(text)) => :text(text.value)
    :name(name) => @find(name, place.locals.value).held
      else fail Stopped { problem: "not_set_yet", span: whole.span }
    :function(function) => :function(function.value, place.locals)
    :used_as(inner, given) => @run(inner.value, place, given)
    :field(record, name) => @field(record.value, name, @inside(whole, place))
    :call(callee, list) if @built_in(callee.value, place.locals.value) is some(name) =>
      @look_into(name, list.value, @inside(whole, place), whole.span)
    :call(callee, argument) => {
      inside = @inside(whole, place)
      (takes, gives) = halves(@type_of(callee.value, place.locals.value))
      function = @as_a_whole(callee.value, inside, arrow(takes, gives))
      @call(function, @run(argument.value, inside, takes), place.waiting)
    }
    :unary(operator, operand) => @unary(operator, operand.value, @inside(whole, place), whole.span)
    :binary(operator, left, right) =>
      @binary(operator, left.value, right.value, @inside(whole, place), whole.span)
  }

  to = wanted else return value
  cast(value, @type_of(whole, place.locals.value), to, Site { span: whole.span })
}

// Runs an expression with nothing asked of it, and then uses its value as a `to`.
fn Model.as_a_whole(self, whole: Expression, place: Place, to: Type) -> Plain {
  cast(@run(whole, place, none), @type_of(whole, place.locals.value), to, Site { span: whole.span })
}

// The same, but a value that has a type is left as it is.
fn Model.if_untyped(self, whole: Expression, place: Place, to: Type) -> Plain {
  if @type_of(whole, place.locals.value) is :untyped {
    @as_a_whole(whole, place, to)
  } else {
    @run(whole, place, none)
  }
}

fn Model.branch(
  self,
  whole: Expression,
  condition: Expression,
  yes: Expression,
  no: Expression,
  place: Place,
  wanted: Type?,
) -> Plain {
  :bool(truth) = @run(condition, @inside(whole, place), :bool) else panic("not a Bool")
  if wanted is not none {
    return @run(if truth { yes } else { no }, place, wanted)
  }

  // Nothing around it asks for a type, so the branch as a whole is used as the `if`'s own.
  both = @with_as([yes, no], false, place.locals.value)
  @as_a_whole(both[if truth { 0 } else { 1 }], place, @type_of(whole, place.locals.value))
}

fn Model.list(self, whole: Expression, written: Items, place: Place, wanted: Type?) -> Plain {
  Items { parts, has_more } = written
  item = item_of(wanted else @type_of(whole, place.locals.value))
  typed_parts = if wanted is none {
    @with_as(parts, has_more, place.locals.value)
  } else {
    copy parts
  }

  var items = List<Part>()
  for index, part in typed_parts {
    is_more = has_more and index == parts.size - 1
    to = if is_more { list_of(item) } else { item }
    inside = @inside(whole, place)
    held = if wanted is none { @as_a_whole(part, inside, to) } else { @run(part, inside, to) }
    if is_more and held is :list(more) { items.extend(more) } else { items.push(Part { held }) }
  }

  :list(items)
}

fn Model.record(self, whole: Expression, written: Record, place: Place, wanted: Type?) -> Plain {
  own = @type_of(whole, place.locals.value)
  var fields = List<(Text, Part)>()
  for index, name in written.layout.written {
    is_asked = wanted is some(asked) and (asked is :untyped or names_in(asked).has(name))
    to: Type? = if is_asked { field_of(wanted else own, name) } else { none }
    var part = Part { held: @run(written.parts[index], @inside(whole, place), to) }

    // Any other field keeps its own type, until the record as a whole is used without it.
    if wanted is some(asked) and not is_asked {
      site = Site { span: whole.span }.at_field(name, own, asked)
      part = part.across(field_of(own, name), :untyped, site)
    }

    fields.push((name, part))
  }

  :record(fields.sorted_by(field => field.0[..]))
}

fn Model.field(self, record: Expression, name: Text, place: Place) -> Plain {
  to = Type.record(Frozen.of(Layout.of([name]).fill([Type.untyped])))
  :record(fields) = @if_untyped(record, place, to) else panic("not a record")
  (fields.first_where(field => field.0 == name) else panic("no such field")).1.read()
}

// Runs `first`, `rest` or `empty`.
fn Model.look_into(self, name: Str, list: Expression, place: Place, span: Span) -> Plain {
  :list(items) = @if_untyped(list, place, list_of(:untyped)) else panic("not a list")
  match (name, items.is_empty()) {
    ("empty", is_empty) => :bool(is_empty)
    (_, true) => fail Stopped { problem: "empty_list", span }
    ("first", _) => items[0].read()
    else => :list(copy items[1..])
  }
}

fn Model.unary(self, operator: Unary, operand: Expression, place: Place, span: Span) -> Plain {
  match operator {
    :show => :text(shown(@run(operand, place, none)))
    :invert => :bool(@run(operand, place, :bool) is :bool(false))
    :negate => {
      :int(number) = @run(operand, place, :int) else panic("not an Int")
      fitted(-i128(number), span)
    }
  }
}

fn Model.binary(
  self,
  operator: Binary,
  left: Expression,
  right: Expression,
  place: Place,
  span: Span,
) -> Plain {
  takes: Type? = match operator {
    :equal | :unequal => none
    :either | :both => :bool
    :join => :text
    else => :int
  }

  first = @run(left, place, takes)
  if (operator, first) is (:either, :bool(true)) | (:both, :bool(false)) { return first }

  match (operator, first, @run(right, place, takes)) {
    (:either | :both, :bool(_), :bool(b)) => :bool(b)
    (:join, :text(a), :text(b)) => :text(a + b)
    (:add, :int(a), :int(b)) => fitted(i128(a) + b, span)
    (:subtract, :int(a), :int(b)) => fitted(i128(a) - b, span)
    (:multiply, :int(a), :int(b)) => fitted(i128(a) * b, span)
    (:divide | :remainder, :int(_), :int(0)) => fail Stopped { problem: "division_by_zero", span }
    (:divide, :int(a), :int(b)) => fitted(i128(a) / b, span)
    (:remainder, :int(a), :int(b)) => fitted(i128(a) - i128(a) / b * b, span)
    (:less, :int(a), :int(b)) => :bool(a < b)
    (:less_or_equal, :int(a), :int(b)) => :bool(a <= b)
    (:greater, :int(a), :int(b)) => :bool(a > b)
    (:greater_or_equal, :int(a), :int(b)) => :bool(a >= b)
    (:equal, a, b) => :bool(is_same(a, b, span))
    (:unequal, a, b) => :bool(not is_same(a, b, span))
    else => panic("an operand has the wrong type")
  }
}

fn fitted(exact: i128, span: Span) -> Plain {
  :int(Int.of(exact) else fail Stopped { problem: "overflow", span })
}

fn holds_function(value: Plain) -> Bool {
  match value {
    :int(_) | :bool(_) | :text(_) => false
    :function(_, _) | :wrapped(_, _, _, _) => true
    :list(items) => items.any(item => holds_function(item.held))
    :record(fields) => fields.any(field => holds_function(field.1.held))
  }
}

// Two values are the same if they're written the same. Beside an empty list, no item is read.
fn is_same(left: Plain, right: Plain, span: Span) -> Bool {
  if left is :list(first) and right is :list(second) and min(first.size, second.size) == 0 {
    return first.size == second.size
  }

  (a, b) = (written(left), written(right))
  if holds_function(left) or holds_function(right) {
    fail Stopped { problem: "compared_function", span }
  }

  a == b
}

fn Model.call(self, callee: Plain, argument: Plain, waiting: [Span]) -> Plain {
  match callee {
    :function(function, locals) => {
      parameter = Named { name: function.parameter, declared: function.takes, held: argument }
      place = Place { locals: Frozen.of(locals.value + [parameter]), waiting }
      @run(function.body, place, function.gives)
    }
    :wrapped(inner, from, to, site) => {
      inside = site.inside("function", "a")
      back = Site { ..inside, supplier: inside.consumer, consumer: inside.supplier }
      given = cast(argument, halves(to).0, halves(from).0, back)
      returned = @call(inner.value, given, waiting)
      cast(returned, halves(from).1, halves(to).1, site.inside("function", "r"))
    }
    else => panic("not a function")
  }
}

// All that a user can see of a run.
pub data Outcome { printed: List<Text> = [], broken: Broken? = none, stopped: Stopped? = none }

pub fn by_model(text: Str, max_waiting: Int = 2_000_000) -> Outcome {
  script = parser.parse(text)
  globals = script.map(statement => {
    Named {
      name: statement.purpose.defined_name() else "",
      declared: statement.declared,
      held: none,
    }
  })

  // Functions go first, and the sort leaves the rest in order.
  order = List
    .filled_by(script.size, slot => slot)
    .sorted_by(slot => script[slot].purpose is not :define_function(_))

  var model = Model { globals, max_waiting }, outcome = Outcome {}
  for slot in order {
    statement = script[slot]
    name = statement.purpose.defined_name()
    {
      value = model.run(statement.value, Place {}, name.map(_ => statement.declared))
      model.globals[slot].held = value
      if name is none { outcome.printed.push(shown(value)) }
    } catch e {
      return match e {
        Broken(broken) => Outcome { ..outcome, broken }
        Stopped(stopped) => Outcome { ..outcome, stopped }
      }
    }
  }

  outcome
}
