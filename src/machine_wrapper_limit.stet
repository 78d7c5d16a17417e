// What it means for no check anywhere in the machine to nest deeper than a limit.
part of machine

spec fn is_program_within(program: [CompiledStatement], limit: Int) -> Bool {
  every statement in program { statement.term.is_within(limit) }
}

spec fn Globals.is_within(self, limit: Int) -> Bool {
  every held in @held {
    if held is some(value) { value.is_within(limit) }
  }
}

spec fn Task.is_within(self, limit: Int) -> Bool {
  @term.is_within(limit) and @scope.is_within(limit) and checks.depth(@pending) <= limit
}

spec fn Frame.is_within(self, limit: Int) -> Bool {
  @task.is_within(limit)
    and (if @first() is some(value) { value.is_within(limit) } else { true })
    and every part in @parts() { part.is_within(limit) }
}

spec fn State.is_within(self, stack: Stack, limit: Int) -> Bool {
  (every frame in stack.frames { frame.is_within(limit) }) and match self {
    :begin(task) => task.is_within(limit)
    :ready(value) => value.is_within(limit)
  }
}
