import server/scenarios { CommandResult }
import ./cows { Cow }
import ./farms { Farm, cows_in, needed_header, one_milker, problems_in, with_dry_offs }
import ./samples { Ending, calved_on, day }

test "a file may be as a spreadsheet saves it" {
  cows = "\u{feff}Born, Cow ,Pen,Left,,\r\n2023-03-01, 7 ,north,,,\r\n,,,,,\r\n"
  expect cows_in(Farm {}.with_file(:cows, cows)) == [Cow { tag: "7", born: day("2023-03-01") }]
}

test "other columns are ignored, even if two have the same name" {
  calvings = "cow,initials,date,{each("initials", "Initials")}\n7,JB,2025-01-01,MK"
  expect cows_in(Farm {}.with_file(:calvings, calvings))[0].calvings
    == calved_on([day("2025-01-01")])
}

table Heading | cell: Str {
  blank       | ""
  notes       | "notes"
  capitals    | " NOTES"
  others_own  | "drug"
  own         | "date"
  own_again   | "Cow "
}

test "a column that's added changes nothing, unless it's one of the file's own" (
  added: List<(Heading, u8)>,
) {
  var header: List<Str> = ["cow", "date"], row: List<Str> = ["7", "2025-01-01"]
  for (heading, place) in added {
    at = Int(place) % (header.size + 1)
    header.insert(at, heading.cell)
    row.insert(at, "2026-02-02")
  }

  farm = Farm {}.with_file(:calvings, "{header.join(",")}\n{row.join(",")}")
  if added.any(column => column.0 is :own | :own_again) {
    expect problems_in(farm).starts_with("calvings:1: two columns")
  } else {
    expect cows_in(farm) == cows_in(Farm { calvings: "7,2025-01-01" })
  }
}

test "a file without its columns is refused, even if it's empty" {
  expect problems_in(Farm {}.with_file(:calvings, each("", "cow,day\n")))
    .starts_with("calvings:1: there's no")
}

test "breedings.csv can't have two columns of losses" {
  expect problems_in(Farm {}.with_file(:breedings, "{needed_header(:breedings)},lost,Lost"))
    == "breedings:1: two columns are named `lost`"
}

test "with dryoffs.csv, the column of days after calving can't be left out or misspelt" {
  treatments =
    needed_header(:treatments) + each("", ",days_after_calving\n7,tube,2026-11-01,2026-11-01,49,4")
  expect problems_in(with_dry_offs(each("", "7,2026-11-01")).with_file(:treatments, treatments))
    == "treatments:1: there's no `after_calving_days` column. The first row needs "
      + "cow,drug,first_dose,last_dose,withholding_days,after_calving_days"
}

test "a row that's cut short is refused" {
  expect problems_in(Farm { treatments: each("7,pen,2025-01-01", "7,\"pen") })
    .starts_with("treatments:2: ")
}

test "each row with too few or too many cells is reported" {
  expect problems_in(Farm { calvings: "7\n \n7,2025-01-01,twins\n7,2026-01-01" }) == """
    calvings:2: this row has 1 cell, but the first row has 2
    calvings:4: this row has 3 cells, but the first row has 2
    """
}

fn runs_on(reach: Str) -> Text {
  "a double quote on this line runs on {reach}, and may hide a row. "
    + "If it's a note, take out its commas or its line breaks"
}

// To CSV, these are one row with a note of two lines.
test "ditto marks in a column of notes can't hide a row" {
  treatments = """
    cow,drug,first_dose,last_dose,withholding_days,notes
    7,pen,2025-01-01,2025-01-01,4,sore foot
    7,pen,2025-02-01,2025-02-01,4,"
    7,pen,2025-03-01,2025-03-01,4,"
    """
  expect problems_in(Farm {}.with_file(:treatments, treatments))
    == "treatments:3: {runs_on("to line 4")}"
}

test "ditto marks can't hide a row that's also mistyped or short" {
  rows = each(
    "7,pen,2025-02-01,2025-02-01,4,,\"\n7,pen,3/1/2025,3/1/2025,4,,\"",
    "7,pen,2025-02-01,2025-02-01,4,,\"\n7,pen,2025-03-01,4,,\"",
    "7,pen,2025-02-01,2025-02-01,4,\"\n7,pen,2025-03-01,2025-03-01,4,\",Jo",
    "7,\",2025-2-1,2025-2-1,40,,\n7,\",2025-03-01,2025-03-01,4,,",
  )
  treatments = "cow,drug,first_dose,last_dose,withholding_days,notes,vet\n{rows}"
  expect problems_in(Farm {}.with_file(:treatments, treatments))
    == "treatments:2: {runs_on("to line 3")}"
}

test "a quote in the header can't hide a row" {
  expect problems_in(Farm {}.with_file(:calvings, "cow,date,\"notes\n7,2025-01-01,\"\n"))
    == "calvings:1: {runs_on("to line 2")}"
}

test "ditto marks can't hide a row that follows a CR alone" {
  treatments = "cow,drug,first_dose,last_dose,withholding_days,note\n"
    + "7,dry cow tube,2026-11-25,2026-11-25,49,\"\r7,mastitis tube,2027-01-04,2027-01-06,3,\"\n"
  expect problems_in(Farm {}.with_file(:treatments, treatments))
    == "treatments:2: {runs_on("into the lines below")}"
}

test "a file whose lines end with U+2028 isn't taken for a header with no rows" {
  calvings = "{each("", "\u{feff}")}cow,date,notes\u{2028}7,2025-01-01,twins\u{2028}"
  expect problems_in(Farm {}.with_file(:calvings, calvings))
    == "calvings:1: this line break is U+2028, but has to be LF or CR LF"
}

test "rows that a Unicode line break joins are reported with their line, and so are later ones" {
  calvings = "\ncow,date,notes,vet\r\n\r\n7,2024-01-01,\"a\rb\nc\",Jo\n"
    + "7,2025-01-01,sore\u{85}7,2026-01-01\n7,,,\n"
  expect problems_in(Farm {}.with_file(:calvings, calvings)) == """
    calvings:6: this line break is U+0085, but has to be LF or CR LF
    calvings:7: `date` is blank
    """
}

test "a line break that can't hide a row may be in a note" {
  cells = each("\"a\rb\",Jo", "\"a\u{2028}b\",Jo", "\"a\"\"\u{85}b\",Jo", "\"a, b\",Jo\u{2029}Al")
  calvings = "cow,date,notes,vet\n7,2025-01-01,{cells}\n7,2026-01-01,,\n"
  expect cows_in(Farm {}.with_file(:calvings, calvings))[0].calvings.size == 2
}

test "a vertical tab or a form feed is part of its cell, even before a comma" {
  c = each("\u{b}", "\u{c}")
  calvings = "cow,notes,date\n7,a{c}b,2025-01-01\n7,\"a{c}b, c\",2026-01-01\n"
  expect cows_in(Farm {}.with_file(:calvings, calvings))[0].calvings
    == calved_on([day("2025-01-01"), day("2026-01-01")])
}

test "a note may have several lines, or commas and dates" {
  note =
    each("hard pull\nvet came on 2025-01-02", "seen\n2025-01-02", "seen, 2025-01-02, 2025-01-03")
  calvings = "cow,date,notes\n7,2025-01-01,\"{note}\"\n7,2026-01-01,\n"
  expect cows_in(Farm {}.with_file(:calvings, calvings))[0].calvings.map(calving => calving.date)
    == [day("2025-01-01"), day("2026-01-01")]
}

test "a note with both a line break and a comma is refused, since it could be a mistyped row" {
  note = each("hard pull,\nvet came, twice, on 2025-01-02", "seen,\n2025-01-02")
  expect problems_in(Farm {}.with_file(:calvings, "cow,date,notes\n7,2025-01-01,\"{note}\"\n"))
    == "calvings:2: {runs_on("to line 3")}"
}

table Note  | cell: Str {
  blank     | ""
  plain     | "sore"
  quoted    | `"sore, lame"`
  two_lines | "\"sore\nlame\""
  ditto     | `"`
  unclosed  | `"sore`
  inches    | `cut 2"`
}

type Slip = correct | mistyped_date | no_date | no_last_cell
data Typed { note: Note, slip: Slip }
type Place = Int where 0 <= it <= 3
type Rows = List<Typed> where it.size <= 4

test "whatever the notes say, and however a row is mistyped, it's kept or the file is refused" (
  rows: Rows,
  column: Place,
) {
  expect_kept_or_refused(rows, column)
}

// Two quotes have to meet for a row to be swallowed, which a generated file may not have.
test "each of two rows is kept or the file is refused, for every pair of notes and slips" {
  first = Typed { note: each(Note.all), slip: each(Slip.all) }
  for note in Note.all {
    for slip in Slip.all {
      for column in 0..=3 {
        expect_kept_or_refused([first, Typed { note, slip }], column)
      }
    }
  }
}

fn expect_kept_or_refused(rows: [Typed], column: Place) {
  var header: List<Str> = ["cow", "date", "vet"]
  header.insert(column, "notes")
  calvings = "{header.join(",")}\n{rows.map(row => row.line(column)).join("\n")}"
  herd = cows_in(Farm {}.with_file(:calvings, calvings)) catch _ {
    expect rows.any(row => row.slip != :correct or row.note is :ditto | :unclosed | :inches)
    return
  }

  expect herd[0].calvings.size == rows.size
}

fn Typed.line(self, column: Place) -> Text {
  var cells: List<Str> = ["7", if @slip is :mistyped_date { "1/1/25" } else { "2025-01-01" }, "Jo"]
  cells.insert(column, @note.cell)
  if @slip is :no_date { cells.retain(text => text != "2025-01-01") }
  if @slip is :no_last_cell { cells.truncate(3) }
  cells.join(",")
}

table two_rows(file: File) -> (Str, Str) {
  :cows       => ("7,2023-03-01,", "8,2023-03-01,")
  :calvings   => ("7,2025-01-01", "7,2026-01-01")
  :breedings  => ("7,2025-01-01,,,", "7,2026-01-01,,,")
  :treatments => ("7,pen,2025-01-01,2025-01-01,4", "7,pen,2026-01-01,2026-01-01,4")
  :dryoffs    => ("7,2025-01-01", "7,2026-01-01")
}

// The other files are right, and have what those two rows need.
fn farm_with(file: File, text: Str) -> Farm {
  others = if file is :dryoffs { with_dry_offs("") } else { Farm {} }
  others.with_file(file, text)
}

fn rows_kept(herd: [Cow], file: File) -> Int {
  match file {
    :cows => herd.size
    :calvings => herd.sum(cow => cow.calvings.size)
    :breedings => herd.sum(cow => cow.breedings.size)
    :treatments => herd.sum(cow => cow.treatments.size)
    :dryoffs => herd.sum(cow => cow.dry_offs.size)
  }
}

type Layout = notes_first | notes_last | short_rows

test "however the lines of any file end, each row is kept or the file is refused" {
  set_time_limit(120s)

  file = each(File.all)
  layout = each(Layout.all)
  endings = [each(Ending.all), each(Ending.all), Ending.lf]
  notes = [Note.plain, :quoted, :ditto]
  for heading in notes {
    for first in notes {
      for second in notes {
        expect_both_rows_or_refusal(file, layout, [heading, first, second], endings)
      }
    }
  }
}

// The header and the two rows each have a note and an ending.
fn expect_both_rows_or_refusal(file: File, layout: Layout, notes: [Note], endings: [Ending]) {
  (first, second) = two_rows(file)

  // Two short rows that are read as one have just as many cells as this header.
  unused = if layout is :short_rows { file.needed.size } else { 0 }
  lines: List<Text> = [needed_header(file) + ",unused".repeat(unused), first, second]
  var text = ""
  for at, line in lines {
    note = notes[at].cell
    text.add(if layout is :notes_first { "{note},{line}" } else { "{line},{note}" })
    text.add(endings[at].text)
  }

  herd = cows_in(farm_with(file, text)) catch _ {
    expect layout is :short_rows
      or notes.has(:ditto)
      or endings.any(ending => ending is not :lf | :cr_lf)
    return
  }

  expect rows_kept(herd, file) == 2
}

test "whatever is between any header and its only row, the row is kept or the file is refused" {
  file = each(File.all)
  other = each("notes", "weight 2026", "", "lost", "after_calving_days")
  headings = file.needed + [other]
  cells = two_rows(file).0.split(',').list() + [""]
  for between in ["", " ", "\t", ",", ";", "\u{b}", "\u{feff}", "\n"] {
    for first in 0..cells.size {
      for quote in ["", "\""] {
        text = as_line(headings, first, quote) + between + as_line(cells, first, quote)
        herd = cows_in(farm_with(file, text)) catch _ {
          expect between != "\n"
          continue
        }

        expect rows_kept(herd, file) == 1
      }
    }
  }
}

// Starts with the cell at `first`, and goes round.
fn as_line(cells: [Str], first: Size, quote: Str) -> Text {
  List.filled_by(cells.size, at => "{quote}{cells[(first + at) % cells.size]}{quote}").join(",")
}

test "a heading is refused if it has a date anywhere, and not if it only has digits" {
  file = each(File.all)
  for before in ["", "é", "1", "2026-", "seen on "] {
    for after in ["", "é", "1", "-01"] {
      for date in ["2027-01-05", "0001-01-01", "2028-02-29"] {
        heading = "{before}{date}{after}"
        expect problems_in(farm_with(file, "{heading},{needed_header(file)}"))
          .starts_with("{file.name}:1: the heading \"{heading}\" has a date")
      }

      for other in ["2026", "20270105", "2027-1-5", "1/5/2027", "1234-56-78"] {
        expect problems_in(farm_with(file, "{before}{other}{after},{needed_header(file)}")) == ""
      }
    }
  }
}

// The last cell of a wrong row or header.
table Fault     | cell: Str {
  unclosed      | "\"sore\n\n7,"
  inches        | `cut 2"`
  after_quote   | `"sore" foot`
  ditto         | "\"\n\n7,\"left, rear\""
  two_dittos    | "\"\r\n7,\n7,\""
  cr_alone      | "sore\rfoot"
  unicode_break | "sore\u{2028}7,"
  extra_cells   | "cow,cow"
}

// Where the stray marks are, in lines below the start of that cell.
fn Fault.marks(self) -> List<Int> {
  match self {
    :unclosed | :inches | :after_quote | :cr_alone => [0]
    :ditto => [2]
    :two_dittos => [0, 2]
    :unicode_break | :extra_cells => []
  }
}

// Adds a wrong line to the text, with a note before its cells that runs over several lines.
fn expect_reported_where_it_begins(file: File, above: Str, cells: Str) {
  start = above.count("\n") + 1
  for fault in Fault.all {
    for breaks in 0..=2 {
      note = "\"sore{"\n".repeat(breaks)}\""
      found = problems_in(farm_with(file, "{above}{note},{cells},{fault.cell}\n"))
      expect found.starts_with("{file.name}:{start}: ") and found.lines().size == 1
      for below in 1..=6 {
        expect found.contains("line {start + below}") == fault.marks().has(below - breaks)
      }
    }
  }
}

test "a wrong row is reported where it begins, with the later lines that have a wrong quote" {
  file = each(File.all)
  (first, second) = two_rows(file)
  between = each("", "\r\n\n", ",,\n", "\"a\nb\",{first},\"\"\"c\r\n\"\n\n")
  expect_reported_where_it_begins(file, "notes,{needed_header(file)},vet\n{between}", second)
}

test "a wrong header is reported where it begins, whatever is wrong with it" {
  file = each(File.all)
  above = each("", "\n", "\u{feff}\r\n\n")
  expect_reported_where_it_begins(file, above, needed_header(file))

  for header in [
    "cow",
    " ",
    "{needed_header(file)},\"a\nb\",COW",
    "{needed_header(file)},2027-01-05",
  ] {
    expect problems_in(farm_with(file, "{above}{header}\n{two_rows(file).0}"))
      .starts_with("{file.name}:{above.count("\n") + 1}: ")
  }
}

test "a file of just blank lines is reported at line 1" {
  expect problems_in(farm_with(:calvings, "\n\r\n\n")).starts_with("calvings:1: there's no `cow`")
}

// The tests below run the whole command over slips that are easy to make, and could hide held milk.
const dump_milk = "list \"Dump milk\" where on_hold and milking\n"
const treatments_header = "cow,drug,first_dose,last_dose,withholding_days,after_calving_days"

fn refusal(line: Str) -> CommandResult { CommandResult { exit_code: 1, stderr: "{line}\n" } }

test "a row that's joined to its header gives no lists" with scenarios {
  joined = "has a date in it, so a row may have been joined to the header"
  treatments = "{treatments_header},notes1,penicillin,2027-01-05,2027-01-05,4,,\n"
  expect one_milker.with_file(:treatments, treatments).run(dump_milk)
    == refusal("r/treatments.csv:1: the heading \"2027-01-05\" {joined}")

  breedings = "cow,date,sire,checked,result,lost1,2026-04-10,Bolt,2026-05-20,pregnant,\n"
  expect one_milker.with_file(:breedings, breedings).run(dump_milk)
    == refusal("r/breedings.csv:1: the heading \"2026-04-10\" {joined}")
}

test "a heading may have a year, and a header needn't end with a line break" with scenarios {
  farm = one_milker
    .with_file(:cows, "cow,born,left,weight 2026\n1,2022-01-01,,610\n2,2022-02-01,,640\n")
    .with_file(:breedings, "cow,date,sire,checked,result,lost")
  stdout = "Lists for 2027-01-06, with 2 cows in the herd\n\nAll: 2 cows\ncow\n1\n2\n"
  expect farm.run(`list "All"`) == CommandResult { stdout }
}

test "a ditto mark is reported at its own row, and not at the next quoted note" with scenarios {
  treatments = """
    {treatments_header},notes
    1,penicillin,2026-03-01,2026-03-01,4,,"
    1,penicillin,2026-06-01,2026-06-01,4,,
    1,tube,2027-01-05,2027-01-05,4,,"left, rear"

    """
  expect one_milker.with_file(:treatments, treatments).run(dump_milk) == refusal(
    "r/treatments.csv:2: quotes make this row run on to line 4, "
      + "where there's text after a cell's closing quote"
  )
}

test "a wrong header below blank lines is reported at its own line" with scenarios {
  expect one_milker.with_file(:dryoffs, "\n\ncow,day\n").run(dump_milk)
    == refusal("r/dryoffs.csv:3: there's no `date` column. The first row needs cow,date")

  expect one_milker.with_file(:calvings, "\ndate,cow,notes2026-01-01,1,\n").run(dump_milk)
    == refusal(
      "r/calvings.csv:2: the heading \"notes2026-01-01\" has a date in it, "
        + "so a row may have been joined to the header"
    )
}
