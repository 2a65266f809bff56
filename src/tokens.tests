import ./samples { Ending, day, mistake_in }

test "each kind of token is read, and comments are skipped" {
  forms = split("a_1<=2027-01-06 # no\r\n- 3 \"é # x\"").map(token => token.form)
  expect forms == [
    :word("a_1"),
    :symbol("<="),
    :date(day("2027-01-06")),
    :symbol("-"),
    :number(3),
    :text("é # x"),
    :end,
  ]
}

expect mistake_in(split, "a 2027-1-6 b") == "2027-1-6: this isn't a date"
expect mistake_in(split, "a == b") == "==: write a single = to compare"
expect mistake_in(split, "1.5 weeks") == "1.5: numbers have to be whole"
expect mistake_in(split, "2027-02-29") == "2027-02-29: this isn't a date"
expect mistake_in(split, "a \"b\nc\"") == "\"b: this quote isn't closed"
expect mistake_in(split, "a “b”") == "“: this character means nothing in a query"
expect mistake_in(split, "9223372036854775808") == "9223372036854775808: this number is too large"

test "another line break is named, even in quotes or just before a right one" {
  expect mistake_in(split, each("\"a\rb\"", "a\r\r\n"))
    == "\r: this line break is a CR alone, but has to be LF or CR LF"
  expect mistake_in(split, each("\"a\u{85}b\"", "a\u{85}\n"))
    == "\u{85}: this line break is U+0085, but has to be LF or CR LF"
}

test "a vertical tab or a form feed isn't a line break" {
  c = each("\u{b}", "\u{c}")
  expect split("\"a{c}b\" # no{c}more\n").map(token => token.form) == [:text("a{c}b"), :end]
}

table Line  | text: Str     | token_count: Int {
  blank     | " "           | 0
  comment   | "# é"         | 0
  words     | "not on_hold" | 2
  commented | "a # \"b"     | 1
  quoted    | "\"é # x\""   | 1
}

test "every line is read, or else the first that doesn't end with LF or CR LF is a mistake" (
  lines: List<(Line, Ending)>,
) {
  var text = "", token_count = 0, first_wrong: Span? = none
  for (line, ending) in lines {
    start = text.size + line.text.size
    text.add("{line.text}{ending.text}")
    token_count += line.token_count
    if first_wrong is none and ending is not :lf | :cr_lf {
      first_wrong = Span { start, end: text.size }
    }

    tokens = split(text) catch e {
      expect first_wrong == e.span
      continue
    }

    expect first_wrong is none and tokens.size == token_count + 1
  }
}

test "any text gives tokens, or a mistake that can be shown" (text: Text) {
  tokens = split(text) catch e {
    expect e.explain("q", text).contains("^")
    return
  }

  expect tokens.last()?.form == :end
}
