// What it means to read a value as the plain machine does.
part of reading

pub spec fn is_shown_as(value: Value, plainly: Shown) -> Bool {
  every twin: plain.Value {
    not value.resembles(twin) or plain_reading.shown(twin) == plainly
  }
}

pub spec fn compare_as(left: Value, right: Value, plainly: Compared) -> Bool {
  every first: plain.Value, second: plain.Value {
    if left.resembles(first) and right.resembles(second) {
      plain_reading.compared(first, second) == plainly
    }
  }
}

spec fn Piece.seen(self) -> plain_reading.Piece {
  match self {
    :constant(constant) => :simple(plain_operators.seen_constant(constant))
    :function => :simple(:function)
    :mark(mark) => :mark(mark)
    :label(name) => :label(name.value.bytes)
  }
}

spec fn seen(pieces: [Piece]) -> [plain_reading.Piece] { pieces.map(piece => piece.seen()) }

spec fn Place.mirrors(self, twin: plain_reading.Place) -> Bool {
  match self {
    :items(list, is_first) =>
      twin is :items(other, same) and same == is_first and list.resembles(other)
    :fields(record, next) =>
      twin is :fields(other, same) and same == next and record.resembles(other)
  }
}

spec fn Reader.mirrors(self, twin: plain_reading.Reader) -> Bool {
  twin.stop is none
    and twin.pieces == seen(@pieces)
    and twin.places.size == @places.size
    and every index, place in @places { place.mirrors(twin.places[index]) }
}

// Whether the plain machine, if it went on from here, would end like this.
spec fn Reader.leads_to(self, end: plain_reading.Reader) -> Bool {
  any twin: plain_reading.Reader { @mirrors(twin) and plain_reading.read_to_end(twin) == end }
}

proof fn pieces_look_alike_only_if_equal(first: [Piece], second: [Piece]) {
  claim (seen(first) == seen(second)) == (first == second)
  claim seen(first).has(:simple(:function)) == first.has(:function)
  claim seen(second).has(:simple(:function)) == second.has(:function)
}
