// How the plain machine reads all of a value, to show it or to compare it. This is only for proofs.
import ./lexer
import ./plain { Stop, Value }
import ./plain_operators { Seen }
import ./reading { Mark }

pub spec type Piece = simple(Seen) | mark(Mark) | label(List<u8>)

// What's left to read of a value that has been opened.
pub spec type Place = items(Value, is_first: Bool) | fields(Value, next: Int)

// `places` has the innermost last. The first cast that fails stops the reading.
pub spec data Reader { pieces: List<Piece>, places: List<Place>, stop: Stop? }

pub spec fn read(value: Value) -> Reader {
  read_to_end(Reader { pieces: [], places: [], stop: none }.enter(value))
}

pub spec fn read_to_end(reader: Reader) -> Reader {
  decreases work_left(reader.places)

  if reader.stop is not none or reader.places.is_empty() { return reader }
  read_to_end(reader.go_on())
}

pub spec fn Reader.enter(self, value: Value) -> Reader {
  claim work_left(result.places) <= work_left(@places) + weight(value)

  match value.seen() {
    :list => @with_piece(:mark(:open_list)).with_place(:items(value, true))
    :record(_) => @with_piece(:mark(:open_record)).with_place(:fields(value, 0))
    else => @with_piece(:simple(value.seen()))
  }
}

// Reads one more part of the innermost value that's open, or else closes it.
pub spec fn Reader.go_on(self) -> Reader {
  claim @places.is_empty() or work_left(result.places) < work_left(@places)

  place = @places.last() else return self
  Reader { ..self, places: @places[..@places.size - 1] }.go_on_at(place)
}

pub spec fn Reader.go_on_at(self, place: Place) -> Reader {
  claim work_left(result.places) < work_left(@places) + work_in(place)

  match place {
    :items(list, is_first) if list is :object(:cell(_, _), _) => {
      part = plain.first(list)
      :ready(item) = part else return @stopped_by(part)
      @separated(is_first).with_place(:items(plain.rest(list), false)).enter(item)
    }
    :items(_, _) => @with_piece(:mark(:close_list))
    :fields(record, next)
        if record is :object(:record(names, _), _) and 0 <= next < names.sorted.size => {
      part = plain.field_at(record, next)
      :ready(field) = part else return @stopped_by(part)
      @separated(next == 0)
        .with_piece(:label(names.sorted[next].bytes))
        .with_place(:fields(record, next + 1))
        .enter(field)
    }
    :fields(_, _) => @with_piece(:mark(:close_record))
  }
}

pub spec fn Reader.with_piece(self, piece: Piece) -> Reader {
  Reader { ..self, pieces: @pieces + [piece] }
}

pub spec fn Reader.with_place(self, place: Place) -> Reader {
  Reader { ..self, places: @places + [place] }
}

pub spec fn Reader.separated(self, is_first: Bool) -> Reader {
  if is_first { self } else { @with_piece(:mark(:comma)) }
}

spec fn Reader.stopped_by(self, state: plain.State) -> Reader {
  Reader { ..self, stop: if state is :stopped(stop) { stop } else { :stuck } }
}

// These three only show that reading comes to an end.

spec fn weight(value: Value) -> Int {
  claim result >= 1

  match value {
    :object(:cell(head, tail), _) => 1 + weight(head) + weight(tail)
    :object(:record(_, values), _) => 1 + values.sum(field => 1 + weight(field))
    else => 1
  }
}

spec fn work_in(place: Place) -> Int {
  claim result >= 1

  match place {
    :items(list, _) => weight(list)
    :fields(:object(:record(_, values), _), next) if 0 <= next <= values.size =>
      1 + values[next..].sum(field => 1 + weight(field))
    :fields(_, _) => 1
  }
}

spec fn work_left(places: [Place]) -> Int {
  claim result >= 0

  places.sum(place => work_in(place))
}

pub spec type Shown = text(List<u8>) | stopped(Stop)

// What `print` and `show` give.
pub spec fn shown(value: Value) -> Shown {
  if value.seen() is :text(text) { return :text(text) }

  reader = read(value)
  if reader.stop is some(stop) {
    :stopped(stop)
  } else {
    :text(reader.pieces.flat_map(piece => written(piece)))
  }
}

pub spec fn written(piece: Piece) -> [u8] {
  match piece {
    :simple(:int(number)) => signed_decimal(number)
    :simple(:bool(truth)) => if truth { "true".bytes } else { "false".bytes }
    :simple(:text(text)) => lexer.in_quotes(text)
    :simple(_) => "<function>".bytes
    :mark(mark) => mark.written.bytes
    :label(name) => name + ": ".bytes
  }
}

pub spec type Compared = same | different | has_function | stopped(Stop)

// If both operands are lists and either is empty, no item is read. Otherwise both are read to the
// end, the left one first, before a function inside matters.
pub spec fn compared(left: Value, right: Value) -> Compared {
  match (left, right) {
    (:empty_list, :empty_list) => return :same
    (:empty_list, :object(:cell(_, _), _)) | (:object(:cell(_, _), _), :empty_list) =>
      return :different
    else => {}
  }

  (first, second) = (read(left), read(right))
  if (first.stop else second.stop) is some(stop) { return :stopped(stop) }
  if first.pieces.has(:simple(:function)) or second.pieces.has(:simple(:function)) {
    return :has_function
  }

  if first.pieces == second.pieces { :same } else { :different }
}
