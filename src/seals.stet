// Works out which record types can be sealed, because no record gets from them to untyped code.
// compiler_passes.stet says why, and what's done with the answer.
//
// Types with the same field names are sealed together, so sealing never makes two types differ.
import ./fields { Fields, Names }
import ./source { Span }
import ./terms { CompiledStatement, Term }
import ./types { Type, function_type, list_type, record_type, supplied }

type Shape = List<Text>

// Every record type is sealed but those whose shape leaks, which means that it may get to untyped
// code.
pub type Seals { leaked: Frozen<Map<Shape, Span>> }

// The first use in the script by which a record with these names may reach untyped code.
pub fn Seals.first_leak(self, names: Names) -> Span? { @leaked.get(names.sorted) }

pub fn Seals.is_sealed(self, names: Names) -> Bool { @first_leak(names) is none }

// Seals the records in a type that the script has written.
pub fn Seals.seal_records_in(self, written: Type) -> Type {
  match written {
    :function(takes, gives) =>
      function_type(@seal_records_in(takes.value), @seal_records_in(gives.value))
    :list(item) => list_type(@seal_records_in(item.value))
    :record(Fields { names, values }) => {
      inside = Fields { names, values: values.map(each => @seal_records_in(each)) }
      record_type(inside, @is_sealed(names.value))
    }
    :untyped | :int | :bool | :text | :sealed_record(_) | :sealed | :nothing => written
  }
}

// The one exception to sealing by names. A record that's used as Any right where it's written hides
// no field. So it doesn't make its shape leak, and it may go to untyped code though that's sealed.
fn is_exempt(term: Term, to: Type) -> Bool {
  term.action is :build(:record(_), _) and to is :untyped
}

// Takes the seal off a term that's about to be used as a `to`, if it's exempt.
pub fn unseal_if_exempt(edit term: Term, to: Type) {
  if is_exempt(term, to) and term.gives is :sealed_record(fields) { term.gives = :record(fields) }
}

// A record that's used as a type with some or all of its fields.
data Narrowing { own: Frozen<Fields<Type>>, asked: Frozen<Names> }

// A shape that gets to untyped code, by way of the use at this place.
data Leak { shape: Shape, use: Span }

// `leaked` has the shapes that get to untyped code, and `due` those that have yet to be added.
// A narrowing waits for its new shape to leak, and then its old one leaks too.
type Search {
  leaked: Map<Shape, Span> = Map(),
  due: List<Leak> = [],
  waiting: Map<Shape, List<Narrowing>> = Map(),
}

// Searches every use in a program whose checks aren't merged.
pub fn Seals.of(unmerged: [CompiledStatement]) -> Seals {
  var search = Search {}
  for statement in unmerged { search.look_in(statement.term) }

  // Each use leaks all that it can before a later one has its turn.
  search.due.sort_by(leak => leak.use.place())
  search.due.reverse()
  while search.due.pop() is some(leak) { search.follow(leak) }
  Seals { leaked: Frozen.of(search.leaked) }
}

fn Search.look_in(edit self, term: Term) {
  if term.action is :checked(inner, _, _) {
    if is_exempt(inner.value, term.gives) {
      @note_inside(inner.gives, term.gives, term.span)
    } else {
      @note(inner.gives, term.gives, term.span)
    }
  }

  for part in term.parts() { @look_in(part.value) }
}

// Notes that a `from` is used as a `to`.
fn Search.note(edit self, from: Type, to: Type, use: Span) {
  if from is :record(own) {
    if to is :record(asked) {
      @waiting.get_or_insert(asked.names.sorted, []).push(Narrowing { own, asked: asked.names })
    } else {
      @due.push(Leak { shape: own.names.sorted, use })
    }
  }

  @note_inside(from, to, use)
}

fn Search.note_inside(edit self, from: Type, to: Type, use: Span) {
  kind = to.kind() else from.kind() else return
  for step in kind.steps() {
    @note(supplied(from, to, step), supplied(to, from, step), use)
  }
}

fn Search.follow(edit self, leak: Leak) {
  Leak { shape, use } = leak
  if @leaked.has(shape) { return }

  @leaked[shape] = use
  for narrowing in @waiting.swap_remove(shape) else [] {
    Fields { names, values } = narrowing.own.value
    @due.push(Leak { shape: names.sorted, use })

    // Untyped code may now read the fields that were left out. Such a use adds no narrowing.
    for index, name in names.sorted {
      if not narrowing.asked.has(name) { @note(values[index], :untyped, use) }
    }
  }
}
