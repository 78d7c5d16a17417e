// How the plain machine runs a whole program. This is only for proofs.
import ./plain { Globals, Steps, Stop }
import ./plain_reading
import ./terms { CompiledStatement }

pub spec type Ending = finished | stopped(Stop) | out_of_steps

pub spec data Run { printed: List<List<u8>>, ending: Ending, globals: Globals }

// Each statement may take up to `limit` steps.
pub spec fn run(program: [CompiledStatement], max_waiting: Int, limit: Steps) -> Run {
  after_turns(program, max_waiting, 2 * program.size, limit)
}

// Each statement has two turns. A function is defined in its first, and the rest run in their
// second.
pub spec fn after_turns(
  program: [CompiledStatement],
  max_waiting: Int,
  turns: Int,
  limit: Steps,
) -> Run {
  if turns <= 0 {
    globals = Globals { held: program.map(_ => none), max_waiting }
    return Run { printed: [], ending: :finished, globals }
  }

  before = after_turns(program, max_waiting, turns - 1, limit)
  slot = slot_due(program, turns - 1) else return before
  if before.ending is not :finished { return before }

  match plain.evaluate(program[slot].term, before.globals, limit) {
    :answer(value) => if program[slot].purpose is :print {
      match plain_reading.shown(value) {
        :text(line) => Run { ..before, printed: before.printed + [line] }
        :stopped(stop) => Run { ..before, ending: :stopped(stop) }
      }
    } else {
      held = before.globals.held.with_item_at(slot, value)
      Run { ..before, globals: Globals { ..before.globals, held } }
    }
    :stopped(stop) => Run { ..before, ending: :stopped(stop) }
    :unfinished => Run { ..before, ending: :out_of_steps }
  }
}

pub spec fn slot_due(program: [CompiledStatement], turn: Int) -> Int? {
  is_first_round = turn < program.size
  slot = if is_first_round { turn } else { turn - program.size }
  if not (0 <= slot < program.size) { return none }
  if (program[slot].purpose is :define_function(_)) == is_first_round { slot } else { none }
}

// Whether this is the line that the plain machine prints after `index` others.
pub spec fn prints(program: [CompiledStatement], max_waiting: Int, index: Int, line: [u8]) -> Bool {
  any limit: Steps { run(program, max_waiting, limit).printed.get(index) == line }
}

// Whether the plain machine prints this many lines, and then ends like this.
pub spec fn ends(
  program: [CompiledStatement],
  max_waiting: Int,
  lines: Int,
  ending: Ending,
) -> Bool {
  any limit: Steps {
    run(program, max_waiting, limit).printed.size == lines
      and run(program, max_waiting, limit).ending == ending
  }
}

// So it doesn't matter which limit shows a line or an ending: there's only one plain run.
pub proof fn a_higher_limit_only_goes_further(
  program: [CompiledStatement],
  max_waiting: Int,
  turns: Int,
  limit: Steps,
  more: Steps,
) {
  require limit.count <= more.count
  decreases turns
  claim after_turns(program, max_waiting, turns, limit).printed
    .is_prefix_of(after_turns(program, max_waiting, turns, more).printed)

  if after_turns(program, max_waiting, turns, limit).ending is :out_of_steps {
    a_higher_limit_only_goes_further(program, max_waiting, turns - 1, limit, more)
  } else {
    a_higher_limit_changes_nothing(program, max_waiting, turns, limit, more)
  }
}

pub proof fn a_higher_limit_changes_nothing(
  program: [CompiledStatement],
  max_waiting: Int,
  turns: Int,
  limit: Steps,
  more: Steps,
) {
  require after_turns(program, max_waiting, turns, limit).ending is not :out_of_steps,
    limit.count <= more.count
  decreases turns
  claim after_turns(program, max_waiting, turns, more)
    == after_turns(program, max_waiting, turns, limit)

  if turns > 0 {
    a_higher_limit_changes_nothing(program, max_waiting, turns - 1, limit, more)
    before = after_turns(program, max_waiting, turns - 1, limit)
    if slot_due(program, turns - 1) is some(slot) and before.ending is :finished {
      plain.more_steps_change_nothing(program[slot].term, before.globals, limit, more)
    }
  }
}

pub proof fn later_turns_only_add(
  program: [CompiledStatement],
  max_waiting: Int,
  turns: Int,
  later: Int,
  limit: Steps,
) {
  spec before = after_turns(program, max_waiting, turns, limit)

  require turns <= later
  decreases later - turns

  claim before.printed.is_prefix_of(after_turns(program, max_waiting, later, limit).printed)
  claim if before.ending is :stopped(_) {
    after_turns(program, max_waiting, later, limit) == before
  }

  if turns < later {
    later_turns_only_add(program, max_waiting, turns, later - 1, limit)
  }
}
