// Turns the rows of each file into cows and their records. Each row is either kept or reported.
import unicode
import ./consistency
import ./cows { Breeding, Calving, Cow, DryOff, Finding, PregnancyCheck }
import ./days { Day, DayCount, last_day }
import ./folders { Files, Problem }
import ./rows { BadRow, Header, Row }
import ./treatments { AfterCalving, Treatment }

pub data Records { cows: List<Cow>, headers: List<Header> }
pub data Invalid { problems: List<Problem> }

// Returns what the files say, or fails with every problem that it finds.
pub fn parse(files: Files) -> Records {
  claim if succeeds {
    every cow in result.cows { cow.is_consistent() }
  }

  var herd = Herd {}, reader = rows.Reader.new(files)
  reader.each_row(:cows, row => herd.add_cow(row))

  // Otherwise every record of a cow whose row is wrong would be reported too.
  if not reader.problems.is_empty() { fail Invalid { problems: reader.problems } }

  reader.each_row(:calvings, row => herd.add_calving(row))
  reader.each_row(:breedings, row => herd.add_breeding(row))
  reader.each_row(:treatments, row => herd.add_treatment(row))
  reader.each_row(:dryoffs, row => herd.add_dry_off(row))

  var all = herd.by_tag.values()
  problems = reader.problems + consistency.reconcile(edit all, reader.problems)
  if not problems.is_empty() {
    fail Invalid { problems: problems.sorted_by(problem => (Int(problem.file), problem.line)) }
  }

  Records { cows: all, headers: reader.headers }
}

type Herd { by_tag: Map<Text, Cow> = Map() }

fn Herd.add_cow(edit self, row: Row) {
  tag = required(row, "cow")
  key = unicode.name_key(tag)
  if @by_tag.has(key) { fail BadRow { message: "cow {tag} is listed twice" } }

  born = date(row, "born")
  left = optional_date(row, "left")
  if left is some(day) and day < born { fail BadRow { message: "`left` is before `born`" } }

  @by_tag[key] = Cow { tag, born, left }
}

fn Herd.add_calving(edit self, row: Row) {
  edit cow = @cow_of(row)
  day = date_in_life(row, "date", cow)
  if day == cow.born {
    fail BadRow { message: "`date` is the day that cow {cow.tag} was born" }
  }

  cow.calvings.push(Calving { line: row.line, date: day })
}

fn Herd.add_breeding(edit self, row: Row) {
  edit cow = @cow_of(row)
  day = date_in_life(row, "date", cow)
  var pregnancy_check = pregnancy_check_of(row, day)
  if row.is_filled_in("lost") { pregnancy_check = with_loss(pregnancy_check, row, cow) }

  cow.breedings.push(Breeding {
    line: row.line,
    date: day,
    sire: row.cell("sire"),
    pregnancy_check,
  })
}

fn pregnancy_check_of(row: Row, bred: Day) -> PregnancyCheck? {
  if not row.is_filled_in("checked") and not row.is_filled_in("result") { return none }

  checked = date(row, "checked")
  if checked < bred { fail BadRow { message: "`checked` is before the breeding" } }

  word = required(row, "result")
  finding = Finding.from_name(word.lower_ascii())
    else fail BadRow { message: "`result` is \"{word}\", but has to be pregnant or open" }
  PregnancyCheck { date: checked, finding }
}

// Adds the row's date of loss to its check, which has to have found her pregnant.
fn with_loss(check: PregnancyCheck?, row: Row, cow: Cow) -> PregnancyCheck {
  lost = date_in_life(row, "lost", cow)
  if check is not some(made) or made.finding is not :pregnant {
    fail BadRow { message: "`lost` has a date, so `result` has to be pregnant" }
  }

  if lost < made.date { fail BadRow { message: "`lost` is before `checked`" } }

  PregnancyCheck { ..made, lost }
}

fn Herd.add_treatment(edit self, row: Row) {
  edit cow = @cow_of(row)
  drug = required(row, "drug")
  first_dose = date_in_life(row, "first_dose", cow)
  last_dose = date(row, "last_dose")
  if last_dose < first_dose {
    fail BadRow { message: "`last_dose` is before `first_dose`" }
  }

  withholding = day_count(row, "withholding_days")
  if withholding >= last_day - last_dose {
    fail BadRow { message: "the withholding period runs past the year 9999" }
  }

  after_calving = after_calving_of(row)
  cow.treatments.push(Treatment {
    line: row.line,
    drug,
    first_dose,
    last_dose,
    withholding,
    after_calving,
  })
}

// Its calving is filled in by `consistency.reconcile`.
fn after_calving_of(row: Row) -> AfterCalving? {
  if not row.is_filled_in("after_calving_days") { return none }

  AfterCalving { days: day_count(row, "after_calving_days") }
}

fn Herd.add_dry_off(edit self, row: Row) {
  edit cow = @cow_of(row)
  day = date_in_life(row, "date", cow)
  cow.dry_offs.push(DryOff { line: row.line, date: day })
}

fn Herd.cow_of(self, row: Row) -> edit Cow fails BadRow {
  tag = required(row, "cow")
  @by_tag.get(unicode.name_key(tag)) else fail BadRow { message: "cow {tag} isn't in cows.csv" }
}

// A record from outside a cow's time in the herd probably has another cow's tag, or a wrong year.
fn date_in_life(row: Row, column: Str, cow: Cow) -> Day {
  day = date(row, column)
  if day < cow.born {
    fail BadRow {
      message: "`{column}` is before cow {cow.tag} was born, on {days.format(cow.born)}",
    }
  }

  if cow.left is some(left) and day > left {
    fail BadRow { message: "`{column}` is after cow {cow.tag} left, on {days.format(left)}" }
  }

  day
}

fn optional_date(row: Row, column: Str) -> Day? {
  if row.is_filled_in(column) { date(row, column) } else { none }
}

fn date(row: Row, column: Str) -> Day {
  text = required(row, column)
  days.parse(text)
    else fail BadRow { message: "`{column}` is \"{text}\", but has to be a date, as YYYY-MM-DD" }
}

fn day_count(row: Row, column: Str) -> DayCount {
  digits = required(row, column)
  digits.parse_digits(10) else fail BadRow {
    message: "`{column}` is \"{digits}\", but has to be a whole number of days, 0 or more",
  }
}

fn required(row: Row, column: Str) -> Text {
  row.cell(column) else fail BadRow { message: "`{column}` is blank" }
}
