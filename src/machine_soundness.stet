// What stays true as the machine runs: every value has the type that the code expects of it.
part of machine

spec fn Globals.is_sound(self) -> Bool {
  @held.size == @types.size and every slot, held in @held {
    if held is some(value) { value.has_type(@types[slot], @types) }
  }
}

// Whether the task, after its pending check, gives a value of this type.
spec fn Task.gives(self, wanted: Type, globals: [Type]) -> Bool {
  @scope.is_sound(globals)
    and is_well_typed(@term.value, @scope.types(), globals)
    and converts(@pending, @term.gives, wanted)
}

spec fn Frame.first(self) -> Value? {
  if @earlier is :one(value) { value } else { none }
}

spec fn Frame.parts(self) -> [Value] {
  if @earlier is :many(parts) { parts.value } else { [] }
}

// The type of the part that the frame is waiting for.
spec fn Frame.wants(self) -> Type {
  match @task.term.action {
    :call(left, right) | :binary(_, left, right) => if @first() is none {
      left.gives
    } else {
      right.gives
    }
    :unary(_, part) | :branch(part, _, _) | :bind(_, part, _) | :access(_, part) => part.gives
    :build(_, parts) => parts.get(@parts().size)?.gives else :untyped
    :constant(_) | :local(_, _) | :global(_, _) | :function(_, _) | :checked(_, _, _) => :untyped
  }
}

spec fn Frame.is_sound(self, globals: [Type]) -> Bool {
  match @task.term.action {
    :call(left, _) | :binary(_, left, _) => if @first() is some(value) {
      value.has_type(left.gives, globals)
    } else {
      true
    }
    :build(_, parts) =>
      @parts().size < parts.size and operators.have_types(@parts(), parts, globals)
    :unary(_, _) | :branch(_, _, _) | :bind(_, _, _) | :access(_, _) => true
    :constant(_) | :local(_, _) | :global(_, _) | :function(_, _) | :checked(_, _, _) => false
  }
}

// The type of the value that's awaited at this height of the stack.
spec fn Stack.wants_at(self, height: Int) -> Type {
  if 0 < height <= @frames.size { @frames[height - 1].wants() } else { @answer }
}

spec fn State.is_sound(self, stack: Stack, globals: Globals) -> Bool {
  frames_are_sound = every height, frame in stack.frames {
    frame.is_sound(globals.types) and frame.task.gives(stack.wants_at(height), globals.types)
  }

  wanted = stack.wants_at(stack.frames.size)
  frames_are_sound and match self {
    :begin(task) => task.gives(wanted, globals.types)
    :ready(value) => value.has_type(wanted, globals.types)
  }
}

// A function's wrapper makes its argument and its result fit. If it has none, they fit as they are.
proof fn a_wrapper_converts(
  callee: Value,
  argument: Value,
  pending: Check,
  used_as: Type,
  wanted: Type,
  globals: [Type],
) {
  spec function = callee.as_object()
  spec takes = function.declared.parameter()
  spec gives = function.declared.returned()

  require used_as is :function(_, _), callee.has_type(used_as, globals)
  require argument.has_type(used_as.parameter(), globals)
  require converts(pending, used_as.returned(), wanted)

  claim converts(function.passed.at(:argument), used_as.parameter(), takes)
  claim converts(function.passed.at(:result), gives, used_as.returned())
  claim if function.passed.wrapper is none {
    argument.has_type(takes, globals)
      and argument.comes_from(argument, Check {})
      and checks.is_merge(pending, Check {}, pending)
      and converts(pending, gives, wanted)
  }

  prove converts(function.passed.at(:argument), used_as.parameter(), takes)
  prove converts(function.passed.at(:result), gives, used_as.returned())
  if function.passed.wrapper is none {
    values.an_empty_check_can_be_skipped(argument, used_as.parameter(), takes, globals)
    checks.merging_nothing(pending)
    checks.a_merge_converts(pending, Check {}, pending, gives, used_as.returned(), wanted)
  }
}
