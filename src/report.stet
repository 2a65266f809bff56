// Runs queries over the herd, and lays out the lists.
import printf
import unicode
import ./checker { Program }
import ./cows { Cow }
import ./days { Day }
import ./evaluator { Evaluator }
import ./history { History }
import ./syntax { Query, SortKey }
import ./typing { is_well_typed }
import ./values { Value }

type Row { tag: Text, cells: List<Value>, keys: List<Rank?> }
  claim every cell in @cells { can_be_shown(cell) }

spec fn can_be_shown(value: Value) -> Bool {
  match value {
    :missing => true
    :series(kind, _) => value.has_type(:many(kind)) and not kind.is_record()
    else => value.kind() is some(kind) and not kind.is_record()
  }
}

// Where a value comes in a sort.
type Rank = (Text, Int, Text)

// Returns these lists of the program's, as they stand on this day.
pub fn lists(program: Program, queries: [Query], herd: [Cow], today: Day) -> Text {
  proved require every query in queries { program.queries.has(query) }
  proved require every cow in herd { cow.is_consistent() }

  var rows = List.filled(queries.size, List<Row>()), herd_size = 0
  for cow in herd {
    if not cow.is_in_herd(today) { continue }

    herd_size += 1
    var evaluator = Evaluator.new(program, History.new(cow, today))
    for at, query in queries {
      if row_of(edit evaluator, query, cow) is some(row) { rows[at].push(row) }
    }
  }

  var text =
    "Lists for {days.format(today)}, with {herd_size.with_noun("cow", "cows")} in the herd\n"
  for at, query in queries {
    rows[at].sort_by(row => text_rank(row.tag))
    rows[at].sort_with((a, b) => comes_before(a, b, query.order))
    text.add("\n{layout(query, rows[at])}")
  }

  text
}

// Returns none if the cow isn't on this list.
fn row_of(edit evaluator: Evaluator, query: Query, cow: Cow) -> Row? {
  proved require is_well_typed(evaluator.program.definitions, query)
  claim identical(evaluator.program, old evaluator.program)

  if query.condition is some(condition) and evaluator.evaluate(condition) is :truth(false) {
    return none
  }

  Row {
    tag: cow.tag,
    cells: query.columns.map(column => evaluator.evaluate(column.value)),
    keys: query.order.map(key => rank(evaluator.evaluate(key.value))),
  }
}

// A missing value comes last, whichever way its key is sorted.
fn comes_before(a: Row, b: Row, order: [SortKey]) -> Bool {
  for at, key in order {
    if a.keys[at] == b.keys[at] { continue }

    first = a.keys[at] else return false
    second = b.keys[at] else return true
    return if key.is_descending { second < first } else { first < second }
  }

  false
}

fn rank(value: Value) -> Rank? {
  proved require value is :missing or (value.kind() is some(kind) and not kind.is_record())

  match value {
    :missing => none
    :truth(is_true) => ("", if is_true { 1 } else { 0 }, "")
    :text(text) => text_rank(text)
    else => ("", value.amount() else values.ill_typed(), "")
  }
}

// Digits at the end are ranked as a number, so that tag 9 comes before 10, and B9 before B10.
fn text_rank(text: Str) -> Rank {
  key = unicode.name_key(text)
  (stem, digits) = unicode.split_suffix_where(key, c => c is '0'..='9')
  number = unicode.split_prefix_where(digits, c => c == '0').1
  (stem, number.size, number)
}

fn layout(query: Query, rows: [Row]) -> Text {
  title = "{printf.replace_control_chars(query.title)}: {rows.size.with_noun("cow", "cows")}\n"
  if rows.is_empty() { return title }

  var lines: List<List<Text>> = [["cow"] + query.columns.map(column => column.heading)]
  for row in rows {
    lines.push([row.tag] + row.cells.map(cell => cell_text(cell)))
  }

  var alignments: List<unicode.Align> = [:left]
  for at in 0..query.columns.size {
    is_numeric = rows.any(row => row.cells[at] is :count(_) | :duration(_))
    alignments.push(if is_numeric { :right } else { :left })
  }

  title + unicode.format_table(lines, alignments)
}

fn cell_text(value: Value) -> Text {
  proved require can_be_shown(value)

  match value {
    :missing | :series(_, []) => "-"
    :truth(is_true) => if is_true { "yes" } else { "no" }
    :count(number) => "{number}"
    :duration(-1) => "-1 day"  // `with_noun` only has the singular for 1.
    :duration(number) => number.with_noun("day", "days")
    :date(day) => days.format(day)
    :text(text) => text
    :series(_, items) => items.map(item => cell_text(item)).join(", ")
    :lactation(_) | :breeding(_) | :treatment(_) => values.ill_typed()
  }
}
