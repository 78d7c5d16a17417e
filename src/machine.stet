// Runs an explicit program.
//
// The machine keeps its own stack, with one frame for each expression that's waiting. A check on a
// result takes no room there. It's merged into the task's pending check, so a call in tail position
// stays one, even across a boundary.
part machine_mirror, machine_soundness, machine_turns, machine_wrapper_limit

import ./casts
import ./checks { Check, converts, stands_for }
import ./operators
import ./plain { Steps }
import ./plain_program { after_turns, ends, prints, slot_due }
import ./plain_reading
import ./reading
import ./source { Span }
import ./stops { Stop }
import ./terms { CompiledStatement, Term }
import ./types { Type }
import ./typing { is_well_typed, is_well_typed_program }
import ./values { Scope, Value }

// How many expressions may be waiting at once. Only tests ask for a lower limit.
pub type Depth = Size where it >= 1
pub const default_max_waiting: Depth = 2_000_000

// A term to work out, and the check that its value then has to pass.
data Task { term: Frozen<Term>, scope: Scope, pending: Check = Check {} }

// A task that's waiting for one of its parts.
data Frame { task: Task, earlier: Earlier = :nothing }

// The values of the parts before that one. Only a list or a record can have many, and a box keeps
// those from making every frame larger.
type Earlier = nothing | one(Value) | many(Box<List<Value>>)

// Either a task is about to begin, or a value is ready for the top frame.
type State = begin(Task) | ready(Value)

// The value in each slot, once it has been set, and how many tasks may be waiting at once.
data Globals { held: List<Value?>, types: ProofOnly<List<Type>>, max_waiting: Depth }

// The tasks that are waiting, and the type of the answer that the bottom one is working toward.
data Stack { frames: List<Frame> = [], answer: ProofOnly<Type> }

// Functions are defined first, so that they can call each other. The rest runs in order.
pub fn run<E>(
  program: [CompiledStatement],
  print: fn(Str) fails E,
  max_waiting: Depth = default_max_waiting,
) {
  proved require is_well_typed_program(program)

  // It prints the same lines as it would with no check merged or dropped, and ends the same way.
  claim before print_line(line, _) {
    prints(program, max_waiting, print_line.calls.size, line.bytes)
  }

  claim if succeeds { ends(program, max_waiting, print_line.calls.size, :finished) }
  claim if fails Stop(stop) {
    ends(program, max_waiting, print_line.calls.size, :stopped(stop.twin()))
  }

  // However it recurses, there are never too many expressions waiting.
  claim before step(_, stack, _) { stack.frames.size <= max_waiting }

  // However long it runs, no wrapper gets deeper than the deepest check in the program.
  claim before step(state, stack, held) {
    every limit: Size {
      if is_program_within(program, limit) {
        state.is_within(stack, limit) and held.is_within(limit)
      }
    }
  }

  spec types = typing.slot_types(program)
  var globals = Globals {
    held: List<Value?>.filled(program.size, none),
    types: proof_only(types),
    max_waiting,
  }

  prove globals.mirror_run(0, after_turns(program, max_waiting, 0, Steps { count: 0 }))
  for slot, statement in program {
    invariant globals.types == types and globals.max_waiting == max_waiting and globals.is_sound()
    invariant is_in_step(program, slot, globals, 0)
    invariant every limit: Size {
      if is_program_within(program, limit) { globals.is_within(limit) }
    }

    if statement.purpose is :define_function(_) {
      proof a_stop_ends_the_run(program, slot, slot, globals, 0)
      value = evaluate(statement.term, globals)
      proof an_answer_ends_the_turn(program, slot, slot, value, globals, 0)
      globals.held[slot] = value
    }
  }

  for slot, statement in program {
    invariant globals.types == types and globals.max_waiting == max_waiting and globals.is_sound()
    invariant is_in_step(program, program.size + slot, globals, print_line.calls.size)
    invariant every limit: Size {
      if is_program_within(program, limit) { globals.is_within(limit) }
    }

    if statement.purpose is :define_function(_) { continue }
    spec lines = print_line.calls.size
    proof a_stop_ends_the_run(program, program.size + slot, slot, globals, lines)
    value = evaluate(statement.term, globals)
    if statement.purpose is :print {
      proof a_print_ends_the_turn(program, program.size + slot, slot, value, globals, lines)
      print_line(reading.shown(value), print)
    } else {
      proof an_answer_ends_the_turn(program, program.size + slot, slot, value, globals, lines)
      globals.held[slot] = value
    }
  }
}

// A claim can't name the calls of a closure, so it names these.
fn print_line<E>(line: Str, print: fn(Str) fails E) { print(line) }

fn evaluate(term: Term, globals: Globals) -> Value {
  proved require globals.is_sound() and is_well_typed(term, [], globals.types)
  claim if succeeds { result.has_type(term.gives, globals.types) }
  claim every limit: Size {
    if succeeds and term.is_within(limit) and globals.is_within(limit) { result.is_within(limit) }
  }

  claim if succeeds { plainly_gives(term, globals, result) }
  claim if fails Stop(stop) { plainly_stops(term, globals, stop.twin()) }

  // No operand is of the wrong kind, and no name is missing, since either would be a panic.
  claim never panics except ["deep recursion"]

  var state = State.begin(Task { term: Frozen.of(term), scope: :empty })
  var stack = Stack { answer: proof_only(term.gives) }
  spec var taken = plain.Steps { count: 0 }
  loop {
    // Every value in the machine has the type that the code expects of it.
    invariant state.is_sound(stack, globals) and stack.answer == term.gives
    invariant stack.frames.size <= globals.max_waiting

    invariant every limit: Size {
      if term.is_within(limit) and globals.is_within(limit) { state.is_within(stack, limit) }
    }

    // It keeps in step with the plain machine, so neither ends unless the other does.
    invariant taken.count >= 0 and every twins: plain.Globals {
      not globals.mirror(twins) or state.mirrors(stack, plain.after_steps(term, twins, taken.count))
    }

    if stack.frames.is_empty() and state is :ready(value) { return value }
    spec taken = plain.Steps { count: taken.count + 1 }
    state = step(state, edit stack, globals)
  }
}

fn step(take state: State, edit stack: Stack, globals: Globals) -> State {
  proved require globals.is_sound() and state.is_sound(stack, globals)
  proved require state is :begin(_) or not stack.frames.is_empty()
  proved require stack.frames.size <= globals.max_waiting
  claim stack.frames.size <= globals.max_waiting
  claim if succeeds {
    result.is_sound(stack, globals) and stack.answer == old stack.answer
  }

  claim every limit: Size {
    if succeeds and globals.is_within(limit) and (old state).is_within(old stack, limit) {
      result.is_within(stack, limit)
    }
  }

  // The plain machine takes the same step, or stops for the same reason.
  claim every twin: plain.Machine, twins: plain.Globals {
    if (old state).mirrors(old stack, twin) and globals.mirror(twins) {
      next = plain.step(twin, twins)
      if succeeds {
        result.mirrors(stack, next)
      } else {
        fails Stop(stop) and next.state == :stopped(stop.twin())
      }
    }
  }

  match take state {
    :begin(task) => begin(task, edit stack, globals)
    :ready(value) => {
      frame = stack.frames.pop() else panic("the answer is taken before this")
      resume(frame, value, edit stack, globals)
    }
  }
}

fn begin(take task: Task, edit stack: Stack, globals: Globals) -> State {
  proved require globals.is_sound() and State.begin(task).is_sound(stack, globals)
  proved require stack.frames.size <= globals.max_waiting
  claim stack.frames.size <= globals.max_waiting
  claim if succeeds {
    result.is_sound(stack, globals) and stack.answer == old stack.answer
  }

  claim every limit: Size {
    if succeeds and globals.is_within(limit) and State.begin(old task).is_within(old stack, limit) {
      result.is_within(stack, limit)
    }
  }

  claim every twin: plain.Machine, twins: plain.Globals {
    if State.begin(old task).mirrors(old stack, twin) and globals.mirror(twins) {
      next = plain.step(twin, twins)
      if succeeds {
        result.mirrors(stack, next)
      } else {
        fails Stop(stop) and next.state == :stopped(stop.twin())
      }
    }
  } by {
    if succeeds
        and (old task).term.action is :checked(inner, check, unmerged)
        and twin.state is :begin(other)
        and result is :begin(new) {
      checks.a_merge_stands_for_both(
        new.pending,
        check,
        (old task).pending,
        unmerged,
        other.pending,
        inner.gives,
        (old task).term.gives,
        stack.wants_at(stack.frames.size),
      )
    }
  }

  match task.term.action {
    :constant(constant) => finish(:constant(constant), task.pending)
    :local(_, distance) => finish(task.scope.local(distance), task.pending)
    :global(_, slot) => {
      value = globals.held[slot] else fail Stop.fault(:not_set_yet, task.term.span)
      finish(value, task.pending)
    }
    :function(_, body) => {
      spec own = task.term.gives
      finish(values.object_of(:closure(body, task.scope), proof_only(own)), task.pending)
    }
    :checked(inner, check, unmerged) => {
      proof checks.standing_for_casts_converts(check, unmerged, inner.gives, task.term.gives)
      :begin(Task { term: inner, scope: task.scope, pending: checks.merge(check, task.pending) })
    }
    :build(compound, []) => finish(
      operators.build(compound, [], proof_only([]), proof_only(task.term.gives)),
      task.pending,
    )
    :call(part, _)
        | :build(_, [part, ..])
        | :access(_, part)
        | :unary(_, part)
        | :binary(_, part, _)
        | :branch(part, _, _)
        | :bind(_, part, _) => {
      if stack.frames.size == globals.max_waiting {
        waiting = stack.frames.map(frame => frame.task.term.span)
        fail Stop.fault(:too_deep, commonest(waiting))
      }

      wait_for(part, Frame { task }, edit stack)
    }
  }
}

// Goes on with a task, now that the part that it was waiting for has this value.
// Inlining it saves a copy of each frame, which is about a tenth of a run's time.
inline fn resume(
  take frame: Frame,
  take value: Value,
  edit stack: Stack,
  globals: Globals,
) -> State {
  proved require frame.is_sound(globals.types) and value.has_type(frame.wants(), globals.types)
  proved require globals.is_sound() and State.begin(frame.task).is_sound(stack, globals)
  proved require stack.frames.size < globals.max_waiting
  claim stack.frames.size <= globals.max_waiting
  claim if succeeds {
    result.is_sound(stack, globals) and stack.answer == old stack.answer
  }

  claim every limit: Size {
    if succeeds
        and (old frame).is_within(limit)
        and State.ready(old value).is_within(old stack, limit) {
      result.is_within(stack, limit)
    }
  }

  claim every twin: plain.Machine, twins: plain.Globals {
    if twin.state is :ready(given)
        and twin.frames.last() is some(top)
        and (old stack).mirrors(twin.frames[..twin.frames.size - 1])
        and (old frame).mirrors(top, (old stack).wants_at(twin.frames.size - 1))
        and (old value).mirrors(given, (old frame).wants()) {
      next = plain.unlimited_step(twin, twins)
      if succeeds {
        result.mirrors(stack, next)
      } else {
        fails Stop(stop) and next.state == :stopped(stop.twin())
      }
    }
  }

  Frame { task, earlier } = take frame
  match task.term.action {
    :call(function, argument) => {
      :one(callee) = take earlier
        else return wait_for(argument, Frame { task, earlier: :one(value) }, edit stack)
      spec wanted = stack.wants_at(stack.frames.size)
      call(callee, value, task.pending, globals, proof_only(function.gives), proof_only(wanted))
    }
    :unary(operator, _) => finish(operators.unary(operator, value, task.term.span), task.pending)
    :binary(operator, _, right) => {
      if take earlier is :one(left) {
        return finish(operators.binary(operator, left, value, task.term.span), task.pending)
      }

      if operators.settles(operator, value) { return finish(value, task.pending) }
      wait_for(right, Frame { task, earlier: :one(value) }, edit stack)
    }
    :build(compound, terms) => {
      var known = match take earlier {
        :many(parts) => parts
        :nothing | :one(_) => Box.of(List<Value>())
      }

      known.value.push(value)
      if terms.get(known.value.size) is some(next) {
        return wait_for(next, Frame { task, earlier: :many(known) }, edit stack)
      }

      finish(
        operators.build(compound, known.value, proof_only(terms), proof_only(task.term.gives)),
        task.pending,
      )
    }
    :access(access, whole) => finish(
      operators.look_into(access, value, task.term.span, proof_only(whole.gives)),
      task.pending,
    )
    :branch(_, yes, no) => :begin(Task { ..task, term: if value.bool() { yes } else { no } })
    :bind(_, bound, body) => {
      scope = task.scope.with_local(value, proof_only(bound.gives))
      :begin(Task { term: body, scope, pending: task.pending })
    }
    :constant(_) | :local(_, _) | :global(_, _) | :function(_, _) | :checked(_, _, _) =>
      panic("these never wait for a part")
  }
}

// `used_as` is the callee's type at this call, and `wanted` is the type after the pending check.
fn call(
  callee: Value,
  take argument: Value,
  take pending: Check,
  globals: Globals,
  used_as: ProofOnly<Type>,
  wanted: ProofOnly<Type>,
) -> State {
  proved require globals.is_sound()
  proved require used_as is :function(_, _) and callee.has_type(used_as, globals.types)
  proved require argument.has_type(used_as.parameter(), globals.types)
  proved require converts(pending, used_as.returned(), wanted)
  claim if succeeds { result is :begin(task) and task.gives(wanted, globals.types) }
  claim every limit: Size {
    if succeeds
        and callee.is_within(limit)
        and (old argument).is_within(limit)
        and checks.depth(old pending) <= limit {
      result is :begin(task) and task.is_within(limit)
    }
  }

  claim every twin: plain.Value, passed: plain.Value, caller: plain.Task {
    if callee.mirrors(twin, used_as)
        and (old argument).mirrors(passed, used_as.parameter())
        and stands_for(old pending, caller.pending, used_as.returned(), wanted) {
      next = plain.call(twin, passed, caller.pending)
      if succeeds {
        result is :begin(task) and next is :begin(other) and task.mirrors(other, wanted)
      } else {
        fails Stop(stop) and next == :stopped(stop.twin())
      }
    }
  } by {
    if succeeds and result is :begin(task) {
      the_twin_is_called_too(task, callee, old argument, old pending, used_as, wanted)
    }
  }

  function = callee.as_object()
  :closure(body, outer) = function.contents else panic("a check lets only a function get here")
  spec takes = function.declared.parameter()
  proof a_wrapper_converts(callee, argument, pending, used_as, wanted, globals.types)

  // This path is only for speed. Most functions have no wrapper, and going through two empty checks
  // would add a few percent to a run's instructions.
  wrapper = function.passed.wrapper else {
    scope = outer.with_local(argument, proof_only(takes))
    return :begin(Task { term: body, scope, pending })
  }

  prove wrapper.argument == function.passed.at(:argument)
    and wrapper.result == function.passed.at(:result)
  scope = outer.with_local(argument.checked(wrapper.argument), proof_only(takes))
  :begin(Task { term: body, scope, pending: checks.merge(wrapper.result, pending) })
}

fn wait_for(take part: Frozen<Term>, take frame: Frame, edit stack: Stack) -> State {
  task = Task { term: part, scope: copy frame.task.scope }
  stack.frames.push(frame)
  :begin(task)
}

fn finish(take value: Value, pending: Check) -> State { :ready(value.checked(pending)) }

// The span that occurs most often, or the first of those that tie.
fn commonest(spans: [Span]) -> Span {
  proved require not spans.is_empty()
  claim result == plain.commonest(spans)

  var counts = Map<Span, Int>()
  for done, span in spans {
    invariant every other: Span { (counts.get(other) else 0) == spans[..done].count_of(other) }

    counts.increment(span)
  }

  spans.max_by(span => counts[span]) else panic("there's at least one")
}
