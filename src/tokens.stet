// Splits a query file into tokens. Line breaks mean nothing, and # starts a comment.
import scan
import unicode
import ./days { Day }
import ./line_breaks
import ./source { Mistake, Span }

pub data Token { form: TokenForm, span: Span }

pub type TokenForm = word(Text) | symbol(Text) | number(Int) | date(Day) | text(Text) | end

const digits = ascii_set("0123456789")
const date_bytes = ascii_set("0123456789-")
const word_bytes = ascii_set_where(c => c is 'a'..='z' | 'A'..='Z' | '0'..='9' | '_')
const text_ends = ascii_set("\"\n")

// A symbol comes before any that it starts with.
const symbols: List<Text> = ["<=", ">=", "!=", "<", ">", "=", "+", "-", "*", "(", ")", ",", "."]

// The last token is always :end.
pub fn split(text: Str) -> List<Token> {
  refuse_other_line_breaks(text)

  var input = scan.new(text, scan.Comments { line: "#" }), tokens = List<Token>()
  while input.skip_to_token() is not none {
    start = input.offset()
    form = next_form(edit input)
    tokens.push(Token { form, span: Span { start, end: input.offset() } })
  }

  // If something is missing at the end, point just past the last token and not at a later comment.
  end = tokens.last()?.span.end else input.offset()
  tokens.push(Token { form: :end, span: Span { start: end, end } })
  tokens
}

// A comment only ends at an LF, so after any other line break it would swallow the next line.
fn refuse_other_line_breaks(text: Str) {
  for (start, c) in unicode.char_indices(text) {
    end = start + c.utf8_size()
    if line_breaks.is_unicode_break(c) or (c == '\r' and text.get(end) != '\n') {
      fail Mistake {
        span: Span { start, end },
        message: line_breaks.complaint(c),
        hint: "Take it out, or save the file with Unix or Windows line endings.",
      }
    }
  }
}

fn next_form(edit input: scan.Scanner) -> TokenForm {
  start = input.offset()
  if input.peek_byte() is some(byte) and byte.is_digit() { return number_or_date(edit input) }

  word = input.eat_while(word_bytes)
  if not word.is_empty() { return :word(word) }

  if input.eat("\"") {
    text = input.eat_until_one_of(text_ends)
    if not input.eat("\"") { fail mistake_since(start, input, "this quote isn't closed") }
    return :text(text)
  }

  if input.eat("==") {
    fail mistake_since(start, input, "write a single = to compare")
  }

  for symbol in symbols {
    if input.eat(symbol) { return :symbol(symbol) }
  }

  hint: Text? = match input.next() {
    some('\'' | '“' | '”' | '‘' | '’') => "Put text in straight double quotes, as in \"Atlas\"."
    some('/') => "There's no division, and a date is written as 2027-01-06."
    else => none
  }

  fail Mistake { ..mistake_since(start, input, "this character means nothing in a query"), hint }
}

// Digits with a hyphen right between them are always a date, so that a mistyped one such as
// 2027-1-6 can't be taken for a subtraction.
fn number_or_date(edit input: scan.Scanner) -> TokenForm {
  start = input.offset()
  number = input.eat_while(digits)
  if input.rest.bytes is ['-', next, ..] and next.is_digit() {
    input.skip_while(date_bytes)
    return :date(days.parse(input.text_since(start)) else fail Mistake {
      ..mistake_since(start, input, "this isn't a date"),
      hint: "Write a date as 2027-01-06. To subtract, put spaces around the minus sign.",
    })
  }

  if input.rest.bytes is ['.', next, ..] and next.is_digit() {
    _ = input.eat(".")
    input.skip_while(digits)
    fail mistake_since(start, input, "numbers have to be whole")
  }

  // Otherwise `show 1,000 days` would be two columns.
  if input.rest.bytes is [',', next, ..] and next.is_digit() {
    _ = input.eat(",")
    input.skip_while(digits)
    fail Mistake {
      ..mistake_since(start, input, "a number can't have commas"),
      hint: "Write 1000 for a thousand. Between two values, put a space after the comma.",
    }
  }

  :number(number.to_int() else fail mistake_since(start, input, "this number is too large"))
}

fn mistake_since(start: Size, input: scan.Scanner, message: Str) -> Mistake {
  Mistake { span: Span { start, end: input.offset() }, message }
}
