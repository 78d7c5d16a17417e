// Numbers the boundaries that a program checks, in the order of the script.
import scan
import ./checks { Boundary, Check }
import ./terms { CompiledStatement, Term }

// An expression is used in only one way, so its span identifies its boundary.
type Place = (Size, Size)

pub type Boundaries { pub readonly in_order: List<Frozen<Boundary>>, numbers: Map<Place, Int> }

pub fn Boundaries.of(program: [CompiledStatement]) -> Boundaries {
  var found = Map<Place, Frozen<Boundary>>()
  for statement in program { find_in_term(statement.term, edit found) }

  in_order = found.values().sorted_by(boundary => place_of(boundary.value))
  var numbers = Map<Place, Int>()
  for index, boundary in in_order { numbers[place_of(boundary.value)] = index + 1 }
  Boundaries { in_order, numbers }
}

pub fn Boundaries.label(self, boundary: Boundary) -> Text {
  number = @numbers.get(place_of(boundary)) else panic("every promise comes from the program")
  "#{number}"
}

// A line for each boundary, which says where it is and what crosses it.
pub fn Boundaries.listing(self, script: Str) -> Text {
  if @in_order.is_empty() { return "none\n" }

  // Each place is counted on from the one before, so that a long line is only read once.
  var listing = "", at = scan.Position { line: 1, column: 1 }, offset: Size = 0
  for boundary in @in_order {
    at = position_after(at, script[offset..boundary.span.start])
    offset = boundary.span.start
    listing.add("{@label(boundary.value)} at {at.line}:{at.column}, {described(boundary.value)}\n")
  }

  listing
}

fn position_after(start: scan.Position, passed: Str) -> scan.Position {
  end = scan.position(passed, passed.size)
  column = if end.line == 1 { start.column + end.column - 1 } else { end.column }
  scan.Position { line: start.line + end.line - 1, column }
}

pub fn described(boundary: Boundary) -> Text {
  "{boundary.role}: {boundary.from.written()} is used as {boundary.to.written()}"
}

fn place_of(boundary: Boundary) -> Place { boundary.span.place() }

fn find_in_term(term: Term, edit found: Map<Place, Frozen<Boundary>>) {
  if term.action is :checked(_, check, _) { find_in_check(check, edit found) }
  for part in term.parts() { find_in_term(part.value, edit found) }
}

fn find_in_check(check: Check, edit found: Map<Place, Frozen<Boundary>>) {
  for promise in check.gate.promises() {
    found[place_of(promise.boundary.value)] = promise.boundary
  }

  for step in check.steps() { find_in_check(check.at(step), edit found) }
}
