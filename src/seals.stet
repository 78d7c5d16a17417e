// Works out which record types can be sealed, because no record gets from them to untyped code.
//
// Types with the same field names are sealed together, so sealing never makes two types differ.
// Nothing relies on this search for safety: the script is compiled again with its answer, and a
// sealed record can't be used as Any.
import ./fields { Fields, Names }
import ./terms { Item, Term }
import ./types { Type, function_type, list_type, supplied }

type Shape = List<Text>

// Which record types are sealed: none, or all but those with these names.
pub type Seals = off | all_but(Frozen<Set<Shape>>)

pub fn Seals.covers(self, names: Names) -> Bool {
  self is :all_but(open) and not open.has(names.sorted)
}

// Seals the records in a type that the script has written.
pub fn Seals.put_on(self, written: Type) -> Type {
  if self is :off { written } else { @put_inside(written) }
}

fn Seals.put_inside(self, written: Type) -> Type {
  match written {
    :function(takes, gives) => function_type(@put_inside(takes.value), @put_inside(gives.value))
    :list(item) => list_type(@put_inside(item.value))
    :record(Fields { names, values }, _) => {
      inside = Fields { names, values: values.map(each => @put_inside(each)) }
      :record(Frozen.of(inside), @covers(names.value))
    }
    :untyped | :int | :bool | :text | :sealed | :nothing => written
  }
}

// A record that's used as a type with some or all of its fields.
data Narrowing { own: Frozen<Fields<Type>>, asked: Frozen<Names> }

// `open` has the shapes that get to untyped code, and `due` those that have yet to be added to it.
// A narrowing waits for its new shape to open, and then opens its old one.
type Search {
  open: Set<Shape> = Set(),
  due: List<Shape> = [],
  waiting: Map<Shape, List<Narrowing>> = Map(),
}

pub fn all_possible(program: [Item]) -> Seals {
  var search = Search {}
  for item in program { search.look_in(item.term) }
  while search.due.pop() is some(shape) { search.open_up(shape) }
  :all_but(Frozen.of(search.open))
}

fn Search.look_in(edit self, term: Term) {
  is_written_here = term.action is :checked(inner, _, _) and inner.action is :build(_, _)
  var crossed = term.crossed
  while crossed is some(last) {
    if is_written_here and last.earlier is none and last.to is :untyped {
      // It has just the fields that are written, so others of its shape can stay sealed.
      @note_inside(last.from, last.to)
    } else {
      @note(last.from, last.to)
    }

    crossed = last.earlier
  }

  for part in term.parts() { @look_in(part.value) }
}

// Notes that a `from` is used as a `to`.
fn Search.note(edit self, from: Type, to: Type) {
  if from is :record(own, _) {
    if to is :record(asked, _) {
      @waiting.get_or_insert(asked.names.sorted, []).push(Narrowing { own, asked: asked.names })
    } else {
      @due.push(own.names.sorted)
    }
  }

  @note_inside(from, to)
}

fn Search.note_inside(edit self, from: Type, to: Type) {
  kind = to.kind() else from.kind() else return
  for step in kind.steps() { @note(supplied(from, to, step), supplied(to, from, step)) }
}

fn Search.open_up(edit self, shape: Shape) {
  @open.add(shape)
  for narrowing in @waiting.swap_remove(shape) else [] {
    Fields { names, values } = narrowing.own.value
    @due.push(names.sorted)

    // Untyped code may now read the fields that were left out. Such a use adds no narrowing.
    for index, name in names.sorted {
      if not narrowing.asked.has(name) { @note(values[index], :untyped) }
    }
  }
}
