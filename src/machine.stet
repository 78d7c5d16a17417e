// Runs an explicit program.
//
// The machine keeps its own stack, so a script can recurse as deep as memory allows. A check on a
// result takes no room there. It's merged into the task's pending check, so a call in tail position
// stays one, even across a boundary.
import ./checks { Check }
import ./operators { Fault }
import ./terms { Item, Term }
import ./values { Closure, Scope, Value }

// A term to work out, and the check that its value then has to pass.
data Task { term: Frozen<Term>, scope: Scope, pending: Check = Check {} }

// A task that's waiting for one of its parts. `first` is the value of the part before, if any.
data Frame { task: Task, first: Value? }

// Either a task is about to begin, or a value is ready for the top frame.
type State = begin(Task) | ready(Value)

// Functions are defined first, so that they can call each other. The rest runs in order.
pub fn run<E>(program: [Item], print: fn(Str) fails E) {
  var globals = List<Value?>.filled(program.size, none)
  for slot, item in program {
    if item.purpose is :define_function(_) { globals[slot] = evaluate(item.term, globals) }
  }

  for slot, item in program {
    match item.purpose {
      :define_function(_) => {}
      :define_value(_) => globals[slot] = evaluate(item.term, globals)
      :print => print(evaluate(item.term, globals).shown())
    }
  }
}

fn evaluate(term: Term, globals: [Value?]) -> Value {
  var state = State.begin(Task { term: Frozen.of(term), scope: :empty }), frames = List<Frame>()
  loop {
    state = match take state {
      :begin(task) => begin(task, edit frames, globals)
      :ready(value) => resume(frames.pop() else return value, value, edit frames)
    }
  }
}

fn begin(take task: Task, edit frames: List<Frame>, globals: [Value?]) -> State {
  match task.term.action {
    :constant(constant) => finish(:constant(constant), task.pending)
    :local(_, distance) => finish(task.scope.local(distance), task.pending)
    :global(_, slot) => {
      value = globals[slot] else fail Fault { problem: :not_set_yet, span: task.term.span }
      finish(value, task.pending)
    }
    :function(_, body) => {
      closure = Closure { body, scope: task.scope, passed: Check {} }
      finish(:function(Frozen.of(closure)), task.pending)
    }
    :checked(inner, check) =>
      :begin(Task { term: inner, scope: task.scope, pending: checks.merge(check, task.pending) })
    :call(part, _)
      | :unary(_, part)
      | :binary(_, part, _)
      | :branch(part, _, _)
      | :bind(_, part, _) => wait_for(part, Frame { task, first: none }, edit frames)
  }
}

// Goes on with a task, now that the part that it was waiting for has this value.
fn resume(take frame: Frame, take value: Value, edit frames: List<Frame>) -> State {
  Frame { task, first } = take frame
  match task.term.action {
    :call(_, argument) => {
      callee = first else return wait_for(argument, Frame { task, first: value }, edit frames)
      call(callee.closure(), value, task.pending)
    }
    :unary(operator, _) => finish(operators.unary(operator, value, task.term.span), task.pending)
    :binary(operator, _, right) => {
      if first is some(left) {
        return finish(operators.binary(operator, left, value, task.term.span), task.pending)
      }

      if operators.settles(operator, value) { return finish(value, task.pending) }
      wait_for(right, Frame { task, first: value }, edit frames)
    }
    :branch(_, yes, no) => :begin(Task { ..task, term: if value.bool() { yes } else { no } })
    :bind(_, _, body) =>
      :begin(Task { term: body, scope: task.scope.with_local(value), pending: task.pending })
    :constant(_) | :local(_, _) | :global(_, _) | :function(_, _) | :checked(_, _) =>
      panic("these never wait for a part")
  }
}

fn call(closure: Closure, take argument: Value, pending: Check) -> State {
  scope = closure.scope.with_local(argument.checked(closure.passed.argument()))
  :begin(Task {
    term: closure.body,
    scope,
    pending: checks.merge(closure.passed.returned(), pending),
  })
}

fn wait_for(take part: Frozen<Term>, take frame: Frame, edit frames: List<Frame>) -> State {
  task = Task { term: part, scope: copy frame.task.scope }
  frames.push(frame)
  :begin(task)
}

fn finish(take value: Value, pending: Check) -> State { :ready(value.checked(pending)) }
