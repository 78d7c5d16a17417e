// What a program would do if no check were merged or dropped. This is only for proofs.
//
// It never looks at a check. A value goes through the cast of each boundary in turn, even one that
// can't fail, and a function, a list or a record gets one more wrapper from each.
import ./casts { Cast, Site }
import ./fields { Names }
import ./plain_operators { Answer, Seen }
import ./plain_reading
import ./source { Span }
import ./stops { Problem }
import ./syntax { Binary, Unary }
import ./terms { Access, Compound, Term }

// `wrappers` has the innermost first.
pub spec type Value = constant(Seen) | empty_list | object(Contents, wrappers: List<Cast>)

pub spec type Contents =
  | closure(body: Frozen<Term>, scope: Scope)
  | cell(head: Value, tail: Value)
  | record(Frozen<Names>, values: List<Value>)

pub spec type Scope = empty | bound(innermost: Value, outer: Scope)

// The value in each slot, once it has been set, and how many tasks may be waiting at once.
pub spec data Globals { held: List<Value?>, max_waiting: Int }

// `stuck` is for an operand of the wrong type or a missing name. The real machine never gets there.
pub spec type Stop = blamed(Site, Seen) | fault(Problem, Span) | stuck

// A term to work out, and the casts that its value then goes through.
pub spec data Task { term: Frozen<Term>, scope: Scope, pending: List<Cast> }

// A task that's waiting for one of its parts. `first` is the value of the part before, if any. A
// list or a record has the values of its earlier parts in `parts`.
pub spec data Frame { task: Task, first: Value? = none, parts: List<Value> = [] }

pub spec type State = begin(Task) | ready(Value) | stopped(Stop)

pub spec data Machine { state: State, frames: List<Frame> }

pub spec fn Value.seen(self) -> Seen {
  match self {
    :constant(seen) => seen
    :empty_list | :object(:cell(_, _), _) => :list
    :object(:closure(_, _), _) => :function
    :object(:record(names, _), _) => :record(names)
  }
}

pub spec fn Scope.local(self, distance: Int) -> Value? {
  :bound(innermost, outer) = self else return none
  if distance == 0 { innermost } else { outer.local(distance - 1) }
}

pub spec fn through(value: Value, row: [Cast]) -> State {
  if casts.first_to_fail(row, value.seen().kind()) is some(site) {
    return :stopped(:blamed(site, value.seen()))
  }

  :ready(wrapped(value, row))
}

pub spec fn wrapped(value: Value, row: [Cast]) -> Value {
  if value is :object(contents, wrappers) { :object(contents, wrappers + row) } else { value }
}

pub spec fn build(compound: Compound, parts: [Value]) -> Value {
  match compound {
    :list(true) if not parts.is_empty() =>
      put_before(parts[..parts.size - 1], parts[parts.size - 1])
    :list(_) => put_before(parts, :empty_list)
    :record(layout) => {
      values = layout.places.values.map(place => parts.get(place) else :empty_list)
      :object(:record(layout.places.names, values), [])
    }
  }
}

pub spec fn put_before(items: [Value], more: Value) -> Value {
  if items.is_empty() { more } else { :object(:cell(items[0], put_before(items[1..], more)), []) }
}

// An item or a field goes through the cast of every boundary that it has crossed, when it's read.
pub spec fn first(list: Value) -> State {
  :object(:cell(head, _), wrappers) = list else return :stopped(:stuck)
  through(head, casts.on_step(wrappers, :item))
}

pub spec fn rest(list: Value) -> Value {
  if list is :object(:cell(_, tail), wrappers) { wrapped(tail, wrappers) } else { list }
}

pub spec fn field_at(record: Value, index: Int) -> State {
  :object(:record(names, values), wrappers) = record else return :stopped(:stuck)
  if not (0 <= index < min(names.sorted.size, values.size)) { return :stopped(:stuck) }
  through(values[index], casts.on_step(wrappers, :field(names.sorted[index])))
}

pub spec fn look_into(access: Access, whole: Value, span: Span) -> State {
  match (access, whole.seen()) {
    (:empty, :list) => :ready(:constant(:bool(whole is :empty_list)))
    (:first | :rest, :list) if whole is :empty_list => :stopped(:fault(:empty_list, span))
    (:first, :list) => first(whole)
    (:rest, :list) => :ready(rest(whole))
    (:field(name), :record(names)) if names.sorted.find(name) is some(index) =>
      field_at(whole, index)
    else => :stopped(:stuck)
  }
}

pub spec fn unary(operator: Unary, operand: Value, span: Span) -> State {
  if operator is not :show {
    return given(plain_operators.unary(operator, operand.seen()), span)
  }

  match plain_reading.shown(operand) {
    :text(text) => :ready(:constant(:text(text)))
    :stopped(stop) => :stopped(stop)
  }
}

pub spec fn binary(operator: Binary, left: Value, right: Value, span: Span) -> State {
  if operator is not :equal | :unequal {
    return given(plain_operators.binary(operator, left.seen(), right.seen()), span)
  }

  match plain_reading.compared(left, right) {
    :same => :ready(:constant(:bool(operator is :equal)))
    :different => :ready(:constant(:bool(operator is :unequal)))
    :has_function => :stopped(:fault(:compared_function, span))
    :stopped(stop) => :stopped(stop)
  }
}

spec fn given(answer: Answer, span: Span) -> State {
  match answer {
    :gives(seen) => :ready(:constant(seen))
    :stops(problem) => :stopped(:fault(problem, span))
    :wrong_type => :stopped(:stuck)
  }
}

// The limit on depth stops just the step that would leave too many tasks waiting.
pub spec fn step(machine: Machine, globals: Globals) -> Machine {
  next = unlimited_step(machine, globals)
  if next.frames.size <= globals.max_waiting { return next }
  span = commonest(machine.frames.map(frame => frame.task.term.span))
  Machine {
    ..machine,
    state: if span is some(at) { :stopped(:fault(:too_deep, at)) } else { :stopped(:stuck) },
  }
}

// The first span that occurs at least as often as any other.
pub spec fn commonest(spans: [Span]) -> Span? {
  spans.first_where(span => spans.all(other => spans.count_of(other) <= spans.count_of(span)))
}

// A machine that has stopped, or has its answer, stays as it is.
pub spec fn unlimited_step(machine: Machine, globals: Globals) -> Machine {
  frames = machine.frames
  match machine.state {
    :begin(task) => begin(task, frames, globals)
    :ready(value) if not frames.is_empty() =>
      resume(frames[frames.size - 1], value, frames[..frames.size - 1])
    :ready(_) | :stopped(_) => machine
  }
}

pub spec fn begin(task: Task, frames: [Frame], globals: Globals) -> Machine {
  state: State = match task.term.action {
    :constant(constant) => through(:constant(plain_operators.seen_constant(constant)), task.pending)
    :local(_, distance) if task.scope.local(distance) is some(value) => through(value, task.pending)
    :global(_, slot) if slot < globals.held.size => if globals.held[slot] is some(value) {
      through(value, task.pending)
    } else {
      :stopped(:fault(:not_set_yet, task.term.span))
    }
    :local(_, _) | :global(_, _) => :stopped(:stuck)
    :function(_, body) => through(:object(:closure(body, task.scope), []), task.pending)
    :build(compound, []) => through(build(compound, []), task.pending)
    :checked(inner, _, unmerged) =>
      :begin(Task { term: inner, scope: task.scope, pending: unmerged + task.pending })
    :call(part, _)
      | :build(_, [part, ..])
      | :access(_, part)
      | :unary(_, part)
      | :binary(_, part, _)
      | :branch(part, _, _)
      | :bind(_, part, _) => return wait_for(part, Frame { task }, frames)
  }

  Machine { state, frames }
}

pub spec fn resume(frame: Frame, value: Value, frames: [Frame]) -> Machine {
  task = frame.task
  state: State = match task.term.action {
    :call(_, argument) => if frame.first is some(callee) {
      call(callee, value, task.pending)
    } else {
      return wait_for(argument, Frame { task, first: value }, frames)
    }
    :unary(operator, _) => finish(unary(operator, value, task.term.span), task)
    :binary(operator, _, right) => if frame.first is some(left) {
      finish(binary(operator, left, value, task.term.span), task)
    } else if plain_operators.settles(operator, value.seen()) {
      through(value, task.pending)
    } else {
      return wait_for(right, Frame { task, first: value }, frames)
    }
    :branch(_, yes, no) => if value.seen() is :bool(truth) {
      :begin(Task { ..task, term: if truth { yes } else { no } })
    } else {
      :stopped(:stuck)
    }
    :bind(_, _, body) => :begin(Task { ..task, term: body, scope: :bound(value, task.scope) })
    :build(compound, terms) => {
      parts = frame.parts + [value]
      if parts.size < terms.size {
        return wait_for(terms[parts.size], Frame { task, parts }, frames)
      }

      through(build(compound, parts), task.pending)
    }
    :access(access, _) => finish(look_into(access, value, task.term.span), task)
    :constant(_) | :local(_, _) | :global(_, _) | :function(_, _) | :checked(_, _, _) =>
      :stopped(:stuck)
  }

  Machine { state, frames }
}

pub spec fn call(callee: Value, argument: Value, pending: [Cast]) -> State {
  :object(:closure(body, scope), wrappers) = callee else return :stopped(:stuck)
  passed = through(argument, casts.on_step(wrappers, :argument))
  :ready(checked) = passed else return passed
  :begin(Task {
    term: body,
    scope: :bound(checked, scope),
    pending: casts.on_step(wrappers, :result) + pending,
  })
}

spec fn wait_for(part: Frozen<Term>, frame: Frame, frames: [Frame]) -> Machine {
  task = Task { term: part, scope: frame.task.scope, pending: [] }
  Machine { state: :begin(task), frames: frames + [frame] }
}

spec fn finish(outcome: State, task: Task) -> State {
  if outcome is :ready(value) { through(value, task.pending) } else { outcome }
}

pub spec fn after_steps(term: Term, globals: Globals, steps: Int) -> Machine {
  if steps > 0 { return step(after_steps(term, globals, steps - 1), globals) }
  Machine { state: :begin(Task { term: Frozen.of(term), scope: :empty, pending: [] }), frames: [] }
}

pub spec type Outcome = answer(Value) | stopped(Stop) | unfinished

// A number of steps, which has no upper limit.
pub spec data Steps { count: Int }

pub spec fn evaluate(term: Term, globals: Globals, limit: Steps) -> Outcome {
  machine = after_steps(term, globals, limit.count)
  match machine.state {
    :ready(value) if machine.frames.is_empty() => :answer(value)
    :stopped(stop) => :stopped(stop)
    :ready(_) | :begin(_) => :unfinished
  }
}

pub proof fn more_steps_change_nothing(term: Term, globals: Globals, limit: Steps, more: Steps) {
  require evaluate(term, globals, limit) is not :unfinished, limit.count <= more.count
  decreases more.count - limit.count
  claim after_steps(term, globals, more.count) == after_steps(term, globals, limit.count)

  if limit.count < more.count {
    more_steps_change_nothing(term, globals, limit, Steps { count: more.count - 1 })
  }
}
