// Gates: the part of a check that a value goes through at once.
import ./checks { Promise }
import ./types { Kind, Type }

// The promises that one value has to keep, earliest first. However many are stacked, one is only
// kept if it can be the first that's broken. So after the first, each asks for a field that none
// before it did, except that the last may ask for another kind, which no value gets past.
pub type Gate { tests: Frozen<Tests>? = none }

// `least` is what all the promises ask for together, or none if no value can keep them all.
type Tests { promises: List<Frozen<Promise>>, least: Kind? }

pub fn open() -> Gate { Gate {} }

pub fn Gate.is_open(self) -> Bool { @tests is none }

pub fn Gate.promises(self) -> [Frozen<Promise>] {
  if @tests is some(tests) { tests.promises[..] } else { [] }
}

// The first promise that a value of this kind breaks.
pub inline fn Gate.broken_by(self, kind: Kind) -> Frozen<Promise>? {
  tests = try @tests
  if tests.least is some(least) and kind.meets(least) { return none }
  tests.promises.first_where(promise => not kind.meets(promise.kind))
}

// Adds a promise after the others, unless it can't be the first that's broken.
pub fn Gate.add(edit self, promise: Frozen<Promise>) {
  edit tests = @tests else {
    @tests = Frozen.of(Tests { promises: [promise], least: promise.kind })
    return
  }

  if tests.least is some(least) and not least.meets(promise.kind) {
    tests.edit_value(own => {
      own.promises.push(promise)
      own.least = types.both(own.least.take(), promise.kind)
    })
  }
}

// One gate that does what `first` and then `second` would.
pub fn merge(first: Gate, second: Gate) -> Gate {
  claim every kind: Kind {
    result.broken_by(kind) == (first.broken_by(kind) else second.broken_by(kind))
  }

  earlier = first.tests else return second
  later = second.tests else return first

  // A loop makes the same tests again and again.
  if earlier.least is some(known) and later.least is some(wanted) and known.meets(wanted) {
    return first
  }

  var merged = first
  for promise in later.promises { merged.add(promise) }
  merged
}

// Drops the promises that a value of this type can't be the first to break.
pub fn Gate.trimmed(self, from: Type) -> Gate {
  if from is :untyped { return self }

  var trimmed = open(), known = from.kind()
  for promise in @promises() {
    if known is some(least) and not least.meets(promise.kind) {
      trimmed.add(promise)
      known = types.both(known, promise.kind)
    }
  }

  trimmed
}
