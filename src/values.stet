// Values at run time, and what a check does to one.
import ./checks { Check, Promise }
import ./lexer
import ./syntax { Constant }
import ./terms { Term }
import ./types { Kind }

pub type Value = constant(Constant) | function(Frozen<Closure>)

// A function has no chain of wrappers. It has `passed`, which is every check that it has been
// through, merged into one.
pub data Closure { body: Frozen<Term>, scope: Scope, passed: Check }

// The values of the local names, innermost first.
pub type Scope = empty | bound(Frozen<Binding>)
pub data Binding { held: Value, outer: Scope }

// A promise, and the value that broke it.
pub data Blame { promise: Frozen<Promise>, value: Value }

pub fn Value.kind(self) -> Kind {
  match self {
    :constant(:int(_)) => :int
    :constant(:bool(_)) => :bool
    :constant(:text(_)) => :text
    :function(_) => :function
  }
}

pub fn Value.checked(take self, check: Check) -> Value {
  if check.gate.broken_by(@kind()) is some(promise) { fail Blame { promise, value: self } }
  if check.wrapper is not none and self is :function(closure) {
    return :function(Frozen.of(Closure {
      ..closure.value,
      passed: checks.merge(closure.passed, check),
    }))
  }

  self
}

// Every operation gets at its operands through these four.

pub fn Value.int(self) -> Int {
  :constant(:int(number)) = self else panic("a check lets only an Int get here")
  number
}

pub fn Value.bool(self) -> Bool {
  :constant(:bool(truth)) = self else panic("a check lets only a Bool get here")
  truth
}

pub fn Value.text(self) -> Str {
  :constant(:text(text)) = self else panic("a check lets only a Text get here")
  text.value
}

pub fn Value.closure(self) -> read Closure {
  :function(closure) = self else panic("a check lets only a function get here")
  closure.value
}

// The value as `print` and `show` give it.
pub fn Value.shown(self) -> Text {
  match self {
    :constant(:int(number)) => "{number}"
    :constant(:bool(truth)) => "{truth}"
    :constant(:text(text)) => text.value
    :function(_) => "<function>"
  }
}

// The value as a message names it.
pub fn Value.described(self) -> Text {
  match self {
    :constant(:text(text)) => lexer.quoted(text.value)
    :constant(_) => @shown()
    :function(_) => "a function"
  }
}

pub fn Scope.with_local(self, take value: Value) -> Scope {
  :bound(Frozen.of(Binding { held: value, outer: self }))
}

pub fn Scope.local(self, distance: Size) -> Value {
  :bound(binding) = self else panic("the compiler resolved this name")
  if distance == 0 { binding.held } else { binding.outer.local(distance - 1) }
}
