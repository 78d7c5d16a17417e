// Places in a script's text.

// The bytes from `start` up to `end`.
pub data Span { start: Size, end: Size }
