// Gates: the part of a check that a value goes through at once.
import ./checks { Promise }
import ./fields { Names }
import ./types { Kind, Step, Type }

// The promises that one value has to keep, earliest first. However many are stacked, one is only
// kept if it can be the first that's broken. So after the first, each asks for a field that none
// before it did, except that the last may ask for another kind, which no value gets past.
pub type Gate { tests: Frozen<Tests>? = none }

// `least` is what all the promises ask for together, or none if no value can keep them all.
type Tests { promises: List<Frozen<Promise>>, least: Kind? }
  claim not @promises.is_empty() and are_all_needed(@promises, :untyped)
  claim every kind: Kind {
    (@least is some(least) and kind.meets(least)) == keeps_all(kind, @promises)
  }

spec fn keeps_all(kind: Kind, promises: [Frozen<Promise>]) -> Bool {
  every promise in promises { kind.meets(promise.kind) }
}

// Whether each promise is the first that's broken by some value of this type.
spec fn are_all_needed(promises: [Frozen<Promise>], from: Type) -> Bool {
  every index in 0..promises.size {
    can_be_first_broken(promises[index], promises[..index], from)
  }
}

spec fn can_be_first_broken(
  promise: Frozen<Promise>,
  earlier: [Frozen<Promise>],
  from: Type,
) -> Bool {
  any kind: Kind {
    from.admits(kind) and keeps_all(kind, earlier) and not kind.meets(promise.kind)
  }
}

pub spec fn Gate.is_all_needed(self, from: Type) -> Bool { are_all_needed(@promises(), from) }

// Whether some value of this type gets through, and may have this way in.
pub spec fn Gate.can_reach(self, from: Type, step: Step) -> Bool {
  any kind: Kind {
    from.admits(kind) and @broken_by(kind) is none and kind.may_have(step)
  }
}

pub fn open() -> Gate { Gate {} }

pub fn Gate.is_open(self) -> Bool { @tests is none }

pub fn Gate.promises(self) -> [Frozen<Promise>] {
  if @tests is some(tests) { tests.promises[..] } else { [] }
}

// The first promise that a value of this kind breaks.
pub inline fn Gate.broken_by(self, kind: Kind) -> Frozen<Promise>? {
  claim result == @promises().first_where(promise => not kind.meets(promise.kind))

  tests = try @tests
  if tests.least is some(least) and kind.meets(least) { return none }
  tests.promises.first_where(promise => not kind.meets(promise.kind))
}

// Adds a promise after the others, unless it can't be the first that's broken.
pub fn Gate.add(edit self, promise: Frozen<Promise>) {
  claim every kind: Kind {
    @broken_by(kind)
      == ((old self).broken_by(kind) else if kind.meets(promise.kind) { none } else { promise })
  }

  claim @promises() == (old self).promises() + [promise] or self == old self

  edit tests = @tests else {
    proof a_lone_promise_can_be_broken(promise, if promise.kind is :int { :bool } else { :int })
    @tests = Frozen.of(Tests { promises: [promise], least: promise.kind })
    return
  }

  if tests.least is some(least) and not least.meets(promise.kind) {
    tests.edit_value(own => {
      own.promises.push(promise)
      own.least = types.both(own.least.take(), promise.kind)
    })
  }
}

// One gate that does what `first` and then `second` would.
pub fn merge(first: Gate, second: Gate) -> Gate {
  claim every kind: Kind {
    result.broken_by(kind) == (first.broken_by(kind) else second.broken_by(kind))
  }

  earlier = first.tests else return second
  later = second.tests else return first

  // A loop makes the same tests again and again.
  if earlier.least is some(known) and later.least is some(wanted) and known.meets(wanted) {
    return first
  }

  var merged = first
  for done, promise in later.promises {
    invariant every kind: Kind {
      merged.broken_by(kind)
        == (first.broken_by(kind)
          else later.promises[..done].first_where(each => not kind.meets(each.kind)))
    }

    merged.add(promise)
  }

  merged
}

// Drops the promises that a value of this type can't be the first to break.
pub fn Gate.trimmed(self, from: Type) -> Gate {
  claim every kind: Kind {
    not from.admits(kind) or result.broken_by(kind) == @broken_by(kind)
  }

  claim result.is_all_needed(from)

  if from is :untyped | :sealed { return self }

  var trimmed = open(), known = from.kind()
  for done, promise in @promises() {
    invariant trimmed.is_all_needed(from)
    invariant every kind: Kind {
      (known is some(least) and kind.meets(least))
        == (from.admits(kind) and trimmed.broken_by(kind) is none)
    }

    invariant every kind: Kind {
      not from.admits(kind)
        or trimmed.broken_by(kind)
          == @promises()[..done].first_where(each => not kind.meets(each.kind))
    }

    if known is some(least) and not least.meets(promise.kind) {
      trimmed.add(promise)
      known = types.both(known, promise.kind)
    }
  }

  trimmed
}

// Those of the steps that some value of this type may have, and still get through.
pub fn Gate.reachable(self, from: Type, steps: [Step]) -> List<Step> {
  claim every step: Step {
    result.has(step) == (steps.has(step) and @can_reach(from, step))
  }

  if from is :nothing { return [] }

  var known = from.kind()
  if @tests is some(tests) {
    least = tests.least else return []
    known = types.both(known else least, least) else return []
  }

  prove every step: Step { known is not none or @can_reach(from, step) } by {
    a_value_reaches(self, from, step, match step {
      :argument | :result => :function
      :item => :list
      :field(_) => :record(Frozen.of(Names.empty()))
    })
  }

  if known is some(kind) { steps.filter(step => kind.may_have(step)) } else { steps }
}

proof fn a_lone_promise_can_be_broken(promise: Frozen<Promise>, kind: Kind) {
  require not kind.meets(promise.kind)
  claim are_all_needed([promise], :untyped)
}

proof fn a_value_reaches(gate: Gate, from: Type, step: Step, kind: Kind) {
  claim if from.admits(kind) and gate.broken_by(kind) is none and kind.may_have(step) {
    gate.can_reach(from, step)
  }
}
