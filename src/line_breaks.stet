// The characters that an editor may show as the end of a line, though the libraries that read
// queries and records only end one at LF or CR LF.

pub fn is_break(c: Char) -> Bool { c is '\n' | '\r' or is_unicode_break(c) }

pub fn is_unicode_break(c: Char) -> Bool { c is '\u{85}' | '\u{2028}' | '\u{2029}' }

// Says what's wrong with a Unicode line break, or with a CR that has no LF after it.
pub fn complaint(c: Char) -> Text {
  name: Text = if c == '\r' { "a CR alone" } else { "U+{Int(c).hex(4)}" }
  "this line break is {name}, but has to be LF or CR LF"
}
