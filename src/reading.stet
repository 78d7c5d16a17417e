// Reads all of a value, for `show`, `print`, `==` and `!=`.
//
// A value can nest far deeper than the native stack, so it's read into a flat row of pieces. Two
// values have the same contents just when they have the same pieces.
import ./lexer
import ./syntax { Constant }
import ./values { Value }

pub table Mark | written: Str {
  open_list    | "["
  close_list   | "]"
  comma        | ", "
}

pub type Piece = constant(Constant) | function | mark(Mark)

// What's left to read of a value that has been opened.
type Place = items(Value, is_first: Bool)

// `places` has the innermost last.
type Reader { pieces: List<Piece> = [], places: List<Place> = [] }

// Each part is checked as it's read, in the order that it's shown.
pub fn pieces_of(value: Value) -> List<Piece> {
  var reader = Reader {}
  reader.enter(value)
  while reader.places.pop() is some(place) { reader.go_on(place) }
  reader.pieces
}

fn Reader.enter(edit self, take value: Value) {
  if value is :constant(constant) { return @pieces.push(:constant(constant)) }
  if value.kind() is :function { return @pieces.push(:function) }

  @pieces.push(:mark(:open_list))
  @places.push(:items(value, true))
}

// Reads one more part.
fn Reader.go_on(edit self, place: Place) {
  match place {
    :items(:object(cell), is_first) => {
      item = cell.first()
      if not is_first { @pieces.push(:mark(:comma)) }
      @places.push(:items(cell.rest(), false))
      @enter(item)
    }
    :items(_, _) => @pieces.push(:mark(:close_list))
  }
}

// The value as `print` and `show` give it. Only a text that's inside it is quoted.
pub fn shown(value: Value) -> Text {
  if value is :constant(constant) { return constant.shown() }

  var text = ""
  for piece in pieces_of(value) { text.add(written(piece)) }
  text
}

fn written(piece: Piece) -> Text {
  match piece {
    :constant(:text(text)) => lexer.quoted(text.value)
    :constant(constant) => constant.shown()
    :function => "<function>"
    :mark(mark) => mark.written
  }
}
