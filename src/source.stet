// Places in a script's text, and messages that point at them.
import printf
import scan
import system
import unicode

// The bytes from `start` up to `end`.
pub data Span { start: Size, end: Size }

// From the start of this span to the end of a later one.
pub fn Span.through(self, last: Span) -> Span { Span { start: @start, end: last.end } }

// Spans come in the script in the order of their places.
pub fn Span.place(self) -> (Size, Size) { (@start, @end) }

// Why a script can't be compiled. `cause` is for another place that has to do with it.
pub data Rejection { span: Span, message: Text, cause: (Span, Text)? = none }

pub data Script { name: Text, text: Text }

// The message after its file, line and column, and then the span's first line, underlined.
pub fn Script.point_at(self, span: Span, message: Str) -> Text {
  at = scan.position(@text, span.start)
  line_start = @text[..span.start].find_last('\n').map(newline => newline + 1) else 0
  rest_of_line = @text[span.start..].cut('\n').0.trim_end()
  lead = printable(@text[line_start..span.start])
  marked = printable(rest_of_line.first_bytes(span.end - span.start))

  margin = " ".repeat("{at.line}".size)
  carets = "^".repeat(max(unicode.display_width(marked), 1))
  """
    {escaped(@name)}:{at.line}:{at.column}: {message}
      {at.line} | {lead}{printable(rest_of_line)}
      {margin} | {" ".repeat(unicode.display_width(lead))}{carets}
    """
}

pub fn Script.explain(self, rejection: Rejection) -> Text {
  said = @point_at(rejection.span, rejection.message)
  (span, message) = rejection.cause else return said
  "{said}\n{@point_at(span, message)}"
}

// Writes each control character as an io.Error does. `unquoted_line` keeps a tab, and if it were
// given the whole name, it would also escape a brace at the start.
fn escaped(name: Str) -> Text {
  written = name.char_list().map(character => system.unquoted_line("{character}").unquoted())
  written.join("").replace("\t", `\x09`)
}

// A tab becomes spaces, so that the underline is in the right place on any terminal.
fn printable(code: Str) -> Text { printf.replace_control_chars(code.replace("\t", "  ")) }

test "the underline is under the span, after tabs and wide characters" {
  script = Script { name: "a", text: "one\r\n\t\"机\" ++ two\r\nthree" }
  expect script.point_at(Span { start: 15, end: 25 }, "look") == """
    a:2:9: look
      2 |   "机" ++ two
        |           ^^^
    """
}
