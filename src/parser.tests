import ./samples { mistake_in }

// Returns an expression with parentheses around each operation.
fn grouped(text: Str) -> Text {
  [:definition(definition)] = parse("let x = {text}") else panic("that's one definition")
  written(definition.value)
}

fn written(expression: Expression) -> Text {
  match expression.form {
    :count(number) => "{number}"
    :duration(number) => "{number}d"
    :date(day) => "day {day}"
    :text(text) => "'{text}'"
    :name(name) => name.text()
    :member(record, name) => "{written(record)}.{name.text()}"
    :call(function, series) => "{function.name}[{written(series)}]"
    :arithmetic(operator, left, right) => "({written(left)} {operator.symbol} {written(right)})"
    :comparison(operator, left, right) => "({written(left)} {operator.symbol} {written(right)})"
    :fallback(left, right) => "({written(left)} else {written(right)})"
    :is_missing(value) => "({written(value)} is missing)"
    :negation(value) => "(not {written(value)})"
    :both(left, right) => "({written(left)} and {written(right)})"
    :either(left, right) => "({written(left)} or {written(right)})"
    :filter(left, right) => "({written(left)} where {written(right)})"
  }
}

expect grouped("a - b - 2 * 3 weeks") == "((a - b) - (2 * 21d))"
expect grouped("a - (b + 1 day)") == "(a - (b + 1d))"
expect grouped("not a = 1 or b and c") == "((not (a = 1)) or (b and c))"
expect grouped("a - b else c <= 1970-01-02") == "(((a - b) else c) <= day 1)"

expect grouped("last(a.b where c or d).e is not missing")
  == "(not (last[(a.b where (c or d))].e is missing))"

test "a list has a title, and may have a condition, columns and an order" {
  text = "list \"A\" list \"B\" where a show b.c  + # why\n 1, d as \"D\" sort by e descending, f ascending"
  [:query(bare), :query(full)] = parse(text) else panic("those are two lists")
  expect bare.title == "A" and bare.condition is none and bare.columns.is_empty()
  expect written(try full.condition) == "a"
  expect full.columns.map(column => column.heading).join("|") == "b.c + 1|D"
  expect full.order.map(key => key.is_descending) == [true, false]
}

expect mistake_in(parse, "list due")
  == "due: expected the list's title, in double quotes, but found `due`"

expect mistake_in(parse, "list \"A\" show a where")
  == ": expected a value, but found the end of the file"

expect mistake_in(parse, "list \"A\" sort by a show b")
  == "show: expected `list` or `let`, but found `show`"

expect mistake_in(parse, "let x = a > 1 AND b") == "AND: write `and` in lower case"
expect mistake_in(parse, "let count = 1") == "count: expected a new name, but found `count`"
expect mistake_in(parse, "let x = (1 let") == "let: expected `)`, but found `let`"
expect mistake_in(parse, "let x = 1 < a < 3") == "<: comparisons can't be chained"
expect mistake_in(parse, "let x = 15 months") == "months: a duration is in days or weeks"
expect mistake_in(parse, "list \"A\" show 1,000 days - age") == "1,000: a number can't have commas"
expect mistake_in(parse, "list \"A\" show 1, 2,age") == ""
expect mistake_in(parse, "let x = a is 3") == "3: expected `missing`, but found `3`"
expect mistake_in(parse, "let x = mean(a)") == "mean: this isn't a function"
expect mistake_in(parse, "let x = 9223372036854775807 weeks").ends_with("this number is too large")
expect mistake_in(parse, "let x = {each("(", "not ").repeat(5000)}").ends_with("nested too deeply")

// Whoever writes 1,000 or 1.5 or 6/1 means one value.
test "digits with a mark between them are one value or a mistake, unless it's an operator" {
  mark = Char(u8(each(33..=126)))
  digits = "{each("1", "12", "2027")}{mark}{each("5", "50", "000", "000{mark}000")}"
  statements = parse("list \"A\" show {digits}") catch _ { return }
  [:query(query)] = statements else panic("that's one list")
  expect query.columns.size == 1
  expect query.columns[0].value.form is :count(_) or mark is '+' | '*' | '<' | '=' | '>'
}

// Each word is followed by a space. A ^ marks the first `where` that's outside a `let`'s
// parentheses.
table Piece      | words: Str {
  bare_list      | `list "A" `
  shown_list     | `list "A" show a where b `
  sorted_list    | `list "A" sort by a `
  picked_list    | `list "A" where a `
  plain_let      | `let x = a `
  quoted_let     | `let x = "where" `
  enclosed_let   | `let x = ( a where b where c ) `
  calling_let    | `let x = count ( a where b ) > 1 `
  open_let       | `let x = a ^where b `
  twice_open_let | `let x = not a or b ^where c where d `
  half_open_let  | `let x = ( a where b ) . c ^where ( d ) `
}

table Gap | text: Str {
  space   | " "
  line    | "\n"
  indent  | "\r\n  "
  comment | " # ( where list\n\n"
}

test "however it's laid out, a `let` is refused just if its `where` could be a list's" (
  pieces: List<(Piece, Gap)>,
) {
  var text = "", last_list: Piece? = none, doubtful = List<Size>()
  for (piece, gap) in pieces {
    if piece.words.starts_with("list") { last_list = piece }

    (before, after) = piece.words.replace(" ", gap.text).cut('^')
    text.add(before)
    rest = after else continue
    if last_list is some(list) and list is not :picked_list { doubtful.push(text.size) }
    text.add(rest)
  }

  statements = parse(text) catch e {
    expect doubtful.first() == e.span.start and text[e.span.start..e.span.end] == "where"
    return
  }

  expect doubtful.is_empty() and statements.size == pieces.size
}
