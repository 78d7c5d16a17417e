// What a program would do if no check were merged or dropped. This is only for proofs.
//
// It never looks at a check. A value goes through the cast of each boundary in turn, even one that
// can't fail, and a function gets one more wrapper from each.
import ./casts { Cast, Site }
import ./operators { Problem }
import ./plain_operators { Answer, Seen }
import ./source { Span }
import ./terms { Term }

// `wrappers` has the innermost first.
pub spec type Value =
  | constant(Seen)
  | function(body: Frozen<Term>, scope: Scope, wrappers: List<Cast>)

pub spec type Scope = empty | bound(innermost: Value, outer: Scope)

// The value in each slot, once it has been set, and how many tasks may be waiting at once.
pub spec data Globals { held: List<Value?>, max_waiting: Int }

// `stuck` is for an operand of the wrong type or a missing name. The real machine never gets there.
pub spec type Stop = blamed(Site, Seen) | fault(Problem, Span) | stuck

// A term to work out, and the casts that its value then goes through.
pub spec data Task { term: Frozen<Term>, scope: Scope, pending: List<Cast> }

// A task that's waiting for one of its parts. `first` is the value of the part before, if any.
pub spec data Frame { task: Task, first: Value? }

pub spec type State = begin(Task) | ready(Value) | stopped(Stop)

pub spec data Machine { state: State, frames: List<Frame> }

pub spec fn Value.seen(self) -> Seen {
  if self is :constant(seen) { seen } else { :function }
}

pub spec fn Scope.local(self, distance: Int) -> Value? {
  :bound(innermost, outer) = self else return none
  if distance == 0 { innermost } else { outer.local(distance - 1) }
}

pub spec fn through(value: Value, row: [Cast]) -> State {
  if casts.first_to_fail(row, value.seen().kind()) is some(site) {
    return :stopped(:blamed(site, value.seen()))
  }

  :function(body, scope, wrappers) = value else return :ready(value)
  :ready(:function(body, scope, wrappers + row))
}

// The limit on depth stops just the step that would leave too many tasks waiting.
pub spec fn step(machine: Machine, globals: Globals) -> Machine {
  next = unlimited_step(machine, globals)
  if next.frames.size <= globals.max_waiting { return next }
  span = commonest(machine.frames.map(frame => frame.task.term.span))
  Machine {
    ..machine,
    state: if span is some(at) { :stopped(:fault(:too_deep, at)) } else { :stopped(:stuck) },
  }
}

// The first span that occurs at least as often as any other.
pub spec fn commonest(spans: [Span]) -> Span? {
  spans.first_where(span => spans.all(other => spans.count_of(other) <= spans.count_of(span)))
}

// A machine that has stopped, or has its answer, stays as it is.
pub spec fn unlimited_step(machine: Machine, globals: Globals) -> Machine {
  frames = machine.frames
  match machine.state {
    :begin(task) => begin(task, frames, globals)
    :ready(value) if not frames.is_empty() =>
      resume(frames[frames.size - 1], value, frames[..frames.size - 1])
    :ready(_) | :stopped(_) => machine
  }
}

pub spec fn begin(task: Task, frames: [Frame], globals: Globals) -> Machine {
  state: State = match task.term.action {
    :constant(constant) => through(:constant(plain_operators.seen_constant(constant)), task.pending)
    :local(_, distance) if task.scope.local(distance) is some(value) => through(value, task.pending)
    :global(_, slot) if slot < globals.held.size => if globals.held[slot] is some(value) {
      through(value, task.pending)
    } else {
      :stopped(:fault(:not_set_yet, task.term.span))
    }
    :local(_, _) | :global(_, _) | :build(_, _) | :access(_, _) => :stopped(:stuck)
    :function(_, body) => through(:function(body, task.scope, []), task.pending)
    :checked(inner, _, unmerged) =>
      :begin(Task { term: inner, scope: task.scope, pending: unmerged + task.pending })
    :call(part, _)
      | :unary(_, part)
      | :binary(_, part, _)
      | :branch(part, _, _)
      | :bind(_, part, _) => return wait_for(part, Frame { task, first: none }, frames)
  }

  Machine { state, frames }
}

pub spec fn resume(frame: Frame, value: Value, frames: [Frame]) -> Machine {
  task = frame.task
  state: State = match task.term.action {
    :call(_, argument) => if frame.first is some(callee) {
      call(callee, value, task.pending)
    } else {
      return wait_for(argument, Frame { task, first: value }, frames)
    }
    :unary(operator, _) => finish(plain_operators.unary(operator, value.seen()), task)
    :binary(operator, _, right) => if frame.first is some(left) {
      finish(plain_operators.binary(operator, left.seen(), value.seen()), task)
    } else if plain_operators.settles(operator, value.seen()) {
      through(value, task.pending)
    } else {
      return wait_for(right, Frame { task, first: value }, frames)
    }
    :branch(_, yes, no) => if value.seen() is :bool(truth) {
      :begin(Task { ..task, term: if truth { yes } else { no } })
    } else {
      :stopped(:stuck)
    }
    :bind(_, _, body) => :begin(Task { ..task, term: body, scope: :bound(value, task.scope) })
    :build(_, _) | :access(_, _) => :stopped(:stuck)
    :constant(_) | :local(_, _) | :global(_, _) | :function(_, _) | :checked(_, _, _) =>
      :stopped(:stuck)
  }

  Machine { state, frames }
}

pub spec fn call(callee: Value, argument: Value, pending: [Cast]) -> State {
  :function(body, scope, wrappers) = callee else return :stopped(:stuck)
  passed = through(argument, casts.on_step(wrappers, :argument))
  :ready(given) = passed else return passed
  :begin(Task {
    term: body,
    scope: :bound(given, scope),
    pending: casts.on_step(wrappers, :result) + pending,
  })
}

spec fn wait_for(part: Frozen<Term>, frame: Frame, frames: [Frame]) -> Machine {
  task = Task { term: part, scope: frame.task.scope, pending: [] }
  Machine { state: :begin(task), frames: frames + [frame] }
}

spec fn finish(answer: Answer, task: Task) -> State {
  match answer {
    :gives(seen) => through(:constant(seen), task.pending)
    :stops(problem) => :stopped(:fault(problem, task.term.span))
    :wrong_type => :stopped(:stuck)
  }
}

pub spec fn after_steps(term: Term, globals: Globals, steps: Int) -> Machine {
  if steps > 0 { return step(after_steps(term, globals, steps - 1), globals) }
  Machine { state: :begin(Task { term: Frozen.of(term), scope: :empty, pending: [] }), frames: [] }
}

pub spec type Outcome = answer(Value) | stopped(Stop) | unfinished

// A number of steps, which has no upper limit.
pub spec data Steps { count: Int }

pub spec fn evaluate(term: Term, globals: Globals, limit: Steps) -> Outcome {
  machine = after_steps(term, globals, limit.count)
  match machine.state {
    :ready(value) if machine.frames.is_empty() => :answer(value)
    :stopped(stop) => :stopped(stop)
    :ready(_) | :begin(_) => :unfinished
  }
}

pub proof fn more_steps_change_nothing(term: Term, globals: Globals, limit: Steps, more: Steps) {
  require evaluate(term, globals, limit) is not :unfinished, limit.count <= more.count
  decreases more.count - limit.count
  claim after_steps(term, globals, more.count) == after_steps(term, globals, limit.count)

  if limit.count < more.count {
    more_steps_change_nothing(term, globals, limit, Steps { count: more.count - 1 })
  }
}
