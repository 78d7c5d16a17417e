// Works out which record types can be sealed, because no record gets from them to untyped code.
//
// Types with the same field names are sealed together, so sealing never makes two types differ.
// Nothing relies on this search for safety: the script is compiled again with its answer, and a
// sealed record can't be used as Any.
import ./fields { Fields, Names }
import ./source { Span }
import ./terms { CompiledStatement, Term }
import ./types { Type, function_type, list_type, record_type, supplied }

type Shape = List<Text>

// Every record type is sealed but those with these names.
pub type Seals { open: Frozen<Map<Shape, Span>> }

// The first use in the script by which a record with these names may reach untyped code.
pub fn Seals.broken_at(self, names: Names) -> Span? { @open.get(names.sorted) }

pub fn Seals.covers(self, names: Names) -> Bool { @broken_at(names) is none }

// Seals the records in a type that the script has written.
pub fn Seals.put_on(self, written: Type) -> Type {
  match written {
    :function(takes, gives) => function_type(@put_on(takes.value), @put_on(gives.value))
    :list(item) => list_type(@put_on(item.value))
    :record(Fields { names, values }) => {
      inside = Fields { names, values: values.map(each => @put_on(each)) }
      record_type(inside, @covers(names.value))
    }
    :untyped | :int | :bool | :text | :sealed_record(_) | :sealed | :nothing => written
  }
}

// A record that's used as a type with some or all of its fields.
data Narrowing { own: Frozen<Fields<Type>>, asked: Frozen<Names> }

// A shape that gets to untyped code, by way of the use at this place.
data Leak { shape: Shape, use: Span }

// `open` has the shapes that get to untyped code, and `due` those that have yet to be added to it.
// A narrowing waits for its new shape to open, and then opens its old one.
type Search {
  open: Map<Shape, Span> = Map(),
  due: List<Leak> = [],
  waiting: Map<Shape, List<Narrowing>> = Map(),
}

pub fn Seals.possible_in(unmerged: [CompiledStatement]) -> Seals {
  var search = Search {}
  for statement in unmerged { search.look_in(statement.term) }

  // Each use opens all that it can before a later one has its turn.
  search.due.sort_by(leak => leak.use.place())
  search.due.reverse()
  while search.due.pop() is some(leak) { search.open_up(leak) }
  Seals { open: Frozen.of(search.open) }
}

fn Search.look_in(edit self, term: Term) {
  if term.action is :checked(inner, _, _) {
    // A record that's written right here has no other fields, so its shape can stay sealed.
    if inner.action is :build(_, _) and term.gives is :untyped {
      @note_inside(inner.gives, term.gives, term.span)
    } else {
      @note(inner.gives, term.gives, term.span)
    }
  }

  for part in term.parts() { @look_in(part.value) }
}

// Notes that a `from` is used as a `to`.
fn Search.note(edit self, from: Type, to: Type, use: Span) {
  if from is :record(own) {
    if to is :record(asked) {
      @waiting.get_or_insert(asked.names.sorted, []).push(Narrowing { own, asked: asked.names })
    } else {
      @due.push(Leak { shape: own.names.sorted, use })
    }
  }

  @note_inside(from, to, use)
}

fn Search.note_inside(edit self, from: Type, to: Type, use: Span) {
  kind = to.kind() else from.kind() else return
  for step in kind.steps() {
    @note(supplied(from, to, step), supplied(to, from, step), use)
  }
}

fn Search.open_up(edit self, leak: Leak) {
  Leak { shape, use } = leak
  if @open.has(shape) { return }

  @open[shape] = use
  for narrowing in @waiting.swap_remove(shape) else [] {
    Fields { names, values } = narrowing.own.value
    @due.push(Leak { shape: names.sorted, use })

    // Untyped code may now read the fields that were left out. Such a use adds no narrowing.
    for index, name in names.sorted {
      if not narrowing.asked.has(name) { @note(values[index], :untyped, use) }
    }
  }
}
