// Places in a script's text.

// The bytes from `start` up to `end`.
pub data Span { start: Size, end: Size }

// From the start of this span to the end of a later one.
pub fn Span.through(self, last: Span) -> Span { Span { start: @start, end: last.end } }

// Why a script can't be compiled.
pub data Rejection { span: Span, message: Text }
