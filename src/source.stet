// Places in a query file, and mistakes that point at them.
import printf
import scan
import unicode

// A range of bytes.
pub data Span { start: Size, end: Size }

pub fn Span.through(self, last: Span) -> Span { Span { start: @start, end: last.end } }

pub data Mistake { span: Span, message: Text, hint: Text? = none }

// Returns the message, and the line with the mistake underlined.
pub fn Mistake.explain(self, file_name: Str, text: Str) -> Text {
  position = scan.position(text, @span.start)
  before = visible(last_line(text[..@span.start]))
  marked = visible(first_line(text[@span.start..@span.end]))
  line = before + visible(first_line(text[@span.start..]))
  underline =
    " ".repeat(unicode.display_width(before)) + "^".repeat(max(unicode.display_width(marked), 1))
  hint = if @hint is some(advice) { "\n  {advice}" } else { "" }
  "{file_name}:{position.line}:{position.column}: {@message}\n  | {line}\n  | {underline}{hint}"
}

fn first_line(text: Str) -> Str { text.cut('\n').0.trim_suffix("\r") }

fn last_line(text: Str) -> Str { text.cut_last('\n').1 else text }

// A tab's width depends on the terminal, so it would put the underline in the wrong place.
fn visible(text: Str) -> Text { printf.replace_control_chars(text.replace("\t", " ")) }

test "a mistake is underlined on its first line, whatever comes before it" {
  mistake = Mistake { span: Span { start: 9, end: 16 }, message: "wrong", hint: "Mend it." }
  expect mistake.explain("q", "a\r\n\t\"é\" bad\r\nend") == """
    q:2:6: wrong
      |  "é" bad
      |      ^^^
      Mend it.
    """
}
