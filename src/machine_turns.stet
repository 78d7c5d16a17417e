// The proof that a whole run keeps in step with the plain machine's, one statement at a time.
part of machine

spec fn Globals.mirror_run(self, lines: Int, twin: plain_program.Run) -> Bool {
  twin.ending is :finished and twin.printed.size == lines and @mirror(twin.globals)
}

spec fn is_in_step(program: [CompiledStatement], turns: Int, globals: Globals, lines: Int) -> Bool {
  any limit: Steps {
    globals.mirror_run(lines, after_turns(program, globals.max_waiting, turns, limit))
  }
}

spec fn larger(a: Steps, b: Steps) -> Steps {
  if a.count < b.count { b } else { a }
}

// With the larger of two limits, both the earlier turns and this one go as they did.
proof fn one_limit_serves(
  program: [CompiledStatement],
  max_waiting: Int,
  turn: Int,
  term: Term,
  earlier: Steps,
  own: Steps,
) {
  spec before = after_turns(program, max_waiting, turn, earlier)

  require before.ending is :finished, plain.evaluate(term, before.globals, own) is not :unfinished

  claim after_turns(program, max_waiting, turn, larger(earlier, own)) == before
  claim plain.evaluate(term, before.globals, larger(earlier, own))
    == plain.evaluate(term, before.globals, own)

  plain_program.a_higher_limit_changes_nothing(
    program,
    max_waiting,
    turn,
    earlier,
    larger(earlier, own),
  )
  plain.more_steps_change_nothing(term, before.globals, own, larger(earlier, own))
}

proof fn a_stop_ends_the_run(
  program: [CompiledStatement],
  turn: Int,
  slot: Size,
  globals: Globals,
  lines: Int,
) {
  require slot_due(program, turn) == slot, is_in_step(program, turn, globals, lines)
  claim every stop: plain.Stop {
    if plainly_stops(program[slot].term, globals, stop) {
      ends(program, globals.max_waiting, lines, :stopped(stop))
    }
  } by {
    goal = ends(program, globals.max_waiting, lines, :stopped(stop))
    prove every earlier: Steps {
      if globals.mirror_run(lines, after_turns(program, globals.max_waiting, turn, earlier)) {
        goal
      }
    } by {
      twins = after_turns(program, globals.max_waiting, turn, earlier).globals
      prove every own: Steps {
        if plain.evaluate(program[slot].term, twins, own) == :stopped(stop) { goal }
      } by {
        limit = larger(earlier, own)
        one_limit_serves(program, globals.max_waiting, turn, program[slot].term, earlier, own)
        plain_program.later_turns_only_add(
          program,
          globals.max_waiting,
          turn + 1,
          2 * program.size,
          limit,
        )
      }
    }
  }
}

proof fn an_answer_ends_the_turn(
  program: [CompiledStatement],
  turn: Int,
  slot: Size,
  value: Value,
  globals: Globals,
  lines: Int,
) {
  spec after = Globals { ..globals, held: globals.held.with_item_at(slot, value) }
  spec goal = is_in_step(program, turn + 1, after, lines)

  require slot_due(program, turn) == slot, is_in_step(program, turn, globals, lines)
  require program[slot].purpose is not :print
  require globals.types == typing.slot_types(program), typing.fits_its_slot(program[slot])
  require plainly_gives(program[slot].term, globals, value)

  claim goal

  prove every earlier: Steps {
    if globals.mirror_run(lines, after_turns(program, globals.max_waiting, turn, earlier)) { goal }
  } by {
    twins = after_turns(program, globals.max_waiting, turn, earlier).globals
    prove every own: Steps {
      if plain.evaluate(program[slot].term, twins, own) is :answer(twin)
          and value.mirrors(twin, program[slot].term.gives) {
        goal
      }
    } by {
      limit = larger(earlier, own)
      one_limit_serves(program, globals.max_waiting, turn, program[slot].term, earlier, own)
      prove after.mirror(after_turns(program, globals.max_waiting, turn + 1, limit).globals)
    }
  }
}

// A `print` reads all of its value, so it either writes a line or stops the run.
proof fn a_print_ends_the_turn(
  program: [CompiledStatement],
  turn: Int,
  slot: Size,
  value: Value,
  globals: Globals,
  lines: Int,
) {
  require slot_due(program, turn) == slot, is_in_step(program, turn, globals, lines)
  require program[slot].purpose is :print, plainly_gives(program[slot].term, globals, value)

  claim every shown: plain_reading.Shown {
    if reading.is_shown_as(value, shown) { follows_print(program, turn, globals, lines, shown) }
  } by {
    goal = follows_print(program, turn, globals, lines, shown)
    prove every earlier: Steps {
      if globals.mirror_run(lines, after_turns(program, globals.max_waiting, turn, earlier)) {
        goal
      }
    } by {
      twins = after_turns(program, globals.max_waiting, turn, earlier).globals
      prove every own: Steps {
        if plain.evaluate(program[slot].term, twins, own) is :answer(twin)
            and value.mirrors(twin, program[slot].term.gives) {
          goal
        }
      } by {
        limit = larger(earlier, own)
        one_limit_serves(program, globals.max_waiting, turn, program[slot].term, earlier, own)
        prove globals.mirror(after_turns(program, globals.max_waiting, turn + 1, limit).globals)
        plain_program.later_turns_only_add(
          program,
          globals.max_waiting,
          turn + 1,
          2 * program.size,
          limit,
        )
      }
    }
  }
}

spec fn follows_print(
  program: [CompiledStatement],
  turn: Int,
  globals: Globals,
  lines: Int,
  shown: plain_reading.Shown,
) -> Bool {
  match shown {
    :text(line) => is_in_step(program, turn + 1, globals, lines + 1)
      and prints(program, globals.max_waiting, lines, line)
    :stopped(stop) => ends(program, globals.max_waiting, lines, :stopped(stop))
  }
}
