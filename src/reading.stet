// Reads all of a value, for `show`, `print`, `==` and `!=`.
//
// A value can nest far deeper than the native stack, so it's read into a flat row of pieces. Two
// values have the same contents just when they have the same pieces.
import ./fields { Names }
import ./lexer
import ./syntax { Constant }
import ./values { Value }

pub table Mark | written: Str {
  open_list    | "["
  close_list   | "]"
  open_record  | "\{"
  close_record | "}"
  comma        | ", "
}

pub type Piece = constant(Constant) | function | mark(Mark) | label(Frozen<Text>)

// What's left to read of a value that has been opened.
type Place = items(Value, is_first: Bool) | fields(Value, Frozen<Names>, next: Size)

// `places` has the innermost last.
type Reader { pieces: List<Piece> = [], places: List<Place> = [] }

// Each part is checked as it's read, in the order that it's shown.
pub fn pieces_of(value: Value) -> List<Piece> {
  var reader = Reader {}
  reader.enter(value)
  while reader.places.pop() is some(place) { reader.go_on(place) }
  reader.pieces
}

fn Reader.enter(edit self, take value: Value) {
  if value is :constant(constant) { return @pieces.push(:constant(constant)) }

  match value.kind() {
    :list => {
      @pieces.push(:mark(:open_list))
      @places.push(:items(value, true))
    }
    :record(names) => {
      @pieces.push(:mark(:open_record))
      @places.push(:fields(value, names, 0))
    }
    else => @pieces.push(:function)
  }
}

// Reads one more part.
fn Reader.go_on(edit self, place: Place) {
  match place {
    :items(:object(cell), is_first) => {
      item = cell.first()
      if not is_first { @pieces.push(:mark(:comma)) }
      @places.push(:items(cell.rest(), false))
      @enter(item)
    }
    :items(_, _) => @pieces.push(:mark(:close_list))
    :fields(record, names, next) if names.sorted.get(next) is some(name) => {
      field = record.as_object().field(name)
      if next > 0 { @pieces.push(:mark(:comma)) }
      @pieces.push(:label(Frozen.of(copy name)))
      @places.push(:fields(record, names, next + 1))
      @enter(field)
    }
    :fields(_, _, _) => @pieces.push(:mark(:close_record))
  }
}

// The value as `print` and `show` give it. Only a text that's inside it is quoted.
pub fn shown(value: Value) -> Text {
  if value is :constant(constant) { return constant.shown() }

  var text = ""
  for piece in pieces_of(value) { text.add(written(piece)) }
  text
}

fn written(piece: Piece) -> Text {
  match piece {
    :constant(:text(text)) => lexer.quoted(text.value)
    :constant(constant) => constant.shown()
    :function => "<function>"
    :mark(mark) => mark.written
    :label(name) => "{name.value}: "
  }
}
