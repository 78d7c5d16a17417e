// What it means for the machine to be in step with the plain one, which merges nothing.
part of machine

spec fn Globals.mirror(self, twins: plain.Globals) -> Bool {
  twins.held.size == @held.size
    and twins.max_waiting == @max_waiting
    and @types.size == @held.size
    and every slot, held in @held { mirrors_if_given(held, twins.held[slot], @types[slot]) }
}

spec fn mirrors_if_given(held: Value?, twin: plain.Value?, held_as: Type) -> Bool {
  value = held else return twin is none
  twin is some(other) and value.mirrors(other, held_as)
}

// `wanted` is the type after the pending check.
spec fn Task.mirrors(self, twin: plain.Task, wanted: Type) -> Bool {
  @term == twin.term
    and @scope.mirrors(twin.scope)
    and stands_for(@pending, twin.pending, @term.gives, wanted)
}

spec fn Frame.mirrors(self, twin: plain.Frame, wanted: Type) -> Bool {
  @task.mirrors(twin.task, wanted)
    and if @task.term.action is :call(left, _) | :binary(_, left, _) {
      mirrors_if_given(@first(), twin.first, left.gives)
    } else if @task.term.action is :build(_, terms) {
      operators.mirror(@parts(), twin.parts, terms)
    } else {
      true
    }
}

spec fn Stack.mirrors(self, twins: [plain.Frame]) -> Bool {
  twins.size == @frames.size
    and every height, frame in @frames { frame.mirrors(twins[height], @wants_at(height)) }
}

spec fn State.mirrors(self, stack: Stack, twin: plain.Machine) -> Bool {
  wanted = stack.wants_at(stack.frames.size)
  stack.mirrors(twin.frames) and match self {
    :begin(task) => twin.state is :begin(other) and task.mirrors(other, wanted)
    :ready(value) => twin.state is :ready(other) and value.mirrors(other, wanted)
  }
}

// A function's one wrapper does to an argument and a result what its twin's wrappers do.
proof fn a_wrapper_stands_for_its_casts(callee: Value, twin: plain.Value, used_as: Type) {
  require callee.mirrors(twin, used_as), used_as is :function(_, _)
  claim callee is :object(called)
    and twin is :object(_, wrappers)
    and stands_for(
      called.passed.at(:argument),
      casts.on_step(wrappers, :argument),
      used_as.parameter(),
      called.declared.parameter(),
    )
    and stands_for(
      called.passed.at(:result),
      casts.on_step(wrappers, :result),
      called.declared.returned(),
      used_as.returned(),
    )
}

// Whether this is the callee's body, with the argument through the wrapper, and with the wrapper's
// check on the result ahead of the one that was pending.
spec fn Task.is_call_of(self, callee: Value, argument: Value, pending: Check) -> Bool {
  callee is :object(called)
    and called.contents is :closure(body, outer)
    and @term == body
    and @scope is :bound(binding)
    and binding.outer == outer
    and binding.declared == called.declared.parameter()
    and binding.held.comes_from(argument, called.passed.at(:argument))
    and checks.is_merge(@pending, called.passed.at(:result), pending)
}

proof fn the_twin_is_called_too(
  task: Task,
  callee: Value,
  argument: Value,
  pending: Check,
  used_as: Type,
  wanted: Type,
) {
  require task.is_call_of(callee, argument, pending), used_as is :function(_, _)
  require callee is :object(called) and task.term.gives == called.declared.returned()
  claim every twin: plain.Value, passed: plain.Value, caller: plain.Task {
    if callee.mirrors(twin, used_as)
        and argument.mirrors(passed, used_as.parameter())
        and stands_for(pending, caller.pending, used_as.returned(), wanted) {
      plain.call(twin, passed, caller.pending) is :begin(other) and task.mirrors(other, wanted)
    }
  } by {
    a_wrapper_stands_for_its_casts(callee, twin, used_as)
    if callee is :object(called) and twin is :object(_, wrappers) {
      checks.a_merge_stands_for_both(
        task.pending,
        called.passed.at(:result),
        pending,
        casts.on_step(wrappers, :result),
        caller.pending,
        called.declared.returned(),
        used_as.returned(),
        wanted,
      )
    }
  }
}

// Whether the plain machine gives the same answer for the term.
spec fn plainly_gives(term: Term, globals: Globals, value: Value) -> Bool {
  every twins: plain.Globals {
    not globals.mirror(twins) or any limit: plain.Steps {
      plain.evaluate(term, twins, limit) is :answer(twin) and value.mirrors(twin, term.gives)
    }
  }
}

// Whether the plain machine stops for this reason.
spec fn plainly_stops(term: Term, globals: Globals, stop: plain.Stop) -> Bool {
  every twins: plain.Globals {
    not globals.mirror(twins)
      or any limit: plain.Steps { plain.evaluate(term, twins, limit) == :stopped(stop) }
  }
}
