// What it means for the machine to be in step with the plain one, which merges nothing.
part of machine

spec fn Globals.mirror(self, twins: plain.Globals) -> Bool {
  twins.held.size == @held.size
    and twins.max_waiting == @max_waiting
    and @types.size == @held.size
    and every slot, held in @held { mirrors_if_given(held, twins.held[slot], @types[slot]) }
}

spec fn mirrors_if_given(held: Value?, twin: plain.Value?, held_as: Type) -> Bool {
  value = held else return twin is none
  twin is some(other) and value.mirrors(other, held_as)
}

// `wanted` is the type after the pending check.
spec fn Task.mirrors(self, twin: plain.Task, wanted: Type) -> Bool {
  @term == twin.term
    and @scope.mirrors(twin.scope)
    and stands_for(@pending, twin.pending, @term.gives, wanted)
}

spec fn Frame.mirrors(self, twin: plain.Frame, wanted: Type) -> Bool {
  @task.mirrors(twin.task, wanted)
    and if @task.term.action is :call(left, _) | :binary(_, left, _) {
      mirrors_if_given(@first(), twin.first, left.gives)
    } else if @task.term.action is :build(_, terms) {
      operators.mirror(@parts(), twin.parts, terms)
    } else {
      true
    }
}

spec fn Stack.mirrors(self, twins: [plain.Frame]) -> Bool {
  twins.size == @frames.size
    and every height, frame in @frames { frame.mirrors(twins[height], @wants_at(height)) }
}

spec fn State.mirrors(self, stack: Stack, twin: plain.Machine) -> Bool {
  wanted = stack.wants_at(stack.frames.size)
  stack.mirrors(twin.frames) and match self {
    :begin(task) => twin.state is :begin(other) and task.mirrors(other, wanted)
    :ready(value) => twin.state is :ready(other) and value.mirrors(other, wanted)
  }
}

// Whether the plain machine gives the same answer for the term.
spec fn plainly_gives(term: Term, globals: Globals, value: Value) -> Bool {
  every twins: plain.Globals {
    not globals.mirror(twins) or any limit: plain.Steps {
      plain.evaluate(term, twins, limit) is :answer(twin) and value.mirrors(twin, term.gives)
    }
  }
}

// Whether the plain machine stops for this reason.
spec fn plainly_stops(term: Term, globals: Globals, stop: plain.Stop) -> Bool {
  every twins: plain.Globals {
    not globals.mirror(twins)
      or any limit: plain.Steps { plain.evaluate(term, twins, limit) == :stopped(stop) }
  }
}
