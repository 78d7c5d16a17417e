// Reads all of a value, for `show`, `print`, `==` and `!=`.
//
// A value can nest far deeper than the native stack, so it's read into a flat row of pieces. Two
// values have the same contents just when they have the same pieces.
part reading_mirror

import ./lexer
import ./plain
import ./plain_operators
import ./plain_reading { Compared, Shown }
import ./stops { Stop }
import ./syntax { Constant }
import ./values { Value }

pub table Mark | written: Str {
  open_list    | "["
  close_list   | "]"
  open_record  | "\{"
  close_record | "}"
  comma        | ", "
}

type Piece = constant(Constant) | function | mark(Mark) | label(Frozen<Text>)

// What's left to read of a value that has been opened.
type Place = items(Value, is_first: Bool) | fields(Value, next: Size)

// `places` has the innermost last.
type Reader { pieces: List<Piece> = [], places: List<Place> = [] }

// The value as `print` and `show` give it. Only a text that's inside it is quoted.
pub fn shown(value: Value) -> Text {
  claim if succeeds { is_shown_as(value, :text(result.bytes)) }
  claim if fails Stop(stop) { is_shown_as(value, :stopped(stop.twin())) }

  if value is :constant(constant) { return constant.shown() }

  var text = ""
  pieces = pieces_of(value)
  for done, piece in pieces {
    invariant text.bytes == seen(pieces)[..done].flat_map(each => plain_reading.written(each))

    text.add(written(piece))
  }

  text
}

// Whether the two have the same contents, or none if a function is read in either.
pub fn are_equal(left: Value, right: Value) -> Bool? {
  claim if succeeds {
    compare_as(
      left,
      right,
      if result is some(is_same) {
        if is_same { :same } else { :different }
      } else {
        :has_function
      },
    )
  }

  claim if fails Stop(stop) { compare_as(left, right, :stopped(stop.twin())) }

  // Comparing a list with an empty one always has an answer, and reads neither.
  spec has_empty = left is :empty_list or right is :empty_list
  spec are_lists = left.kind() is :list and right.kind() is :list
  claim if are_lists and has_empty { succeeds and result is not none }
  claim if are_lists and has_empty { pieces_of never called }

  if left is :constant(a) and right is :constant(b) { return a == b }
  if left.kind() is :list
      and right.kind() is :list
      and not (left.has_items() and right.has_items()) {
    return left.has_items() == right.has_items()
  }

  (first, second) = (pieces_of(left), pieces_of(right))
  proof pieces_look_alike_only_if_equal(first, second)
  if first.has(:function) or second.has(:function) { none } else { first == second }
}

// Each part is checked as it's read, in the order that it's shown.
fn pieces_of(value: Value) -> List<Piece> {
  claim every twin: plain.Value {
    if value.resembles(twin) {
      plainly = plain_reading.read(twin)
      if succeeds {
        plainly.stop is none and plainly.pieces == seen(result)
      } else {
        fails Stop(stop) and plainly.stop == stop.twin()
      }
    }
  }

  var reader = Reader {}
  reader.enter(value)
  loop {
    invariant every twin: plain.Value {
      not value.resembles(twin) or reader.leads_to(plain_reading.read(twin))
    }

    if reader.places.is_empty() { return reader.pieces }
    reader.go_on()
  }
}

fn Reader.enter(edit self, take value: Value) {
  claim every other: plain_reading.Reader, twin: plain.Value {
    if (old self).mirrors(other) and (old value).resembles(twin) { @mirrors(other.enter(twin)) }
  }

  if value is :constant(constant) { return @pieces.push(:constant(constant)) }

  match value.kind() {
    :list => {
      @pieces.push(:mark(:open_list))
      @places.push(:items(value, true))
    }
    :record(_) => {
      @pieces.push(:mark(:open_record))
      @places.push(:fields(value, 0))
    }
    else => @pieces.push(:function)
  }
}

// Reads one more part of the innermost value that's open, or else closes it.
fn Reader.go_on(edit self) {
  proved require not @places.is_empty()
  claim every other: plain_reading.Reader {
    if (old self).mirrors(other) {
      next = other.go_on()
      if succeeds { @mirrors(next) } else { fails Stop(stop) and next.stop == stop.twin() }
    }
  }

  match @places.pop() else panic("the reading ends before this") {
    :items(list, is_first) if list.has_items() => {
      item = list.first()
      if not is_first { @pieces.push(:mark(:comma)) }
      @places.push(:items(list.rest(), false))
      @enter(item)
    }
    :items(_, _) => @pieces.push(:mark(:close_list))
    :fields(record, next) if record.kind() is :record(names) and next < names.sorted.size => {
      field = record.field_at(next)
      if next > 0 { @pieces.push(:mark(:comma)) }
      @pieces.push(:label(Frozen.of(copy names.sorted[next])))
      @places.push(:fields(record, next + 1))
      @enter(field)
    }
    :fields(_, _) => @pieces.push(:mark(:close_record))
  }
}

fn written(piece: Piece) -> Text {
  claim result.bytes == plain_reading.written(piece.seen())

  match piece {
    :constant(:text(text)) => lexer.quoted(text.value)
    :constant(constant) => constant.shown()
    :function => "<function>"
    :mark(mark) => mark.written
    :label(name) => name.value + ": "
  }
}
