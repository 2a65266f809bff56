// Turns the rows of each file into cows and their records. Each row is either kept or reported.
import csv
import unicode
import ./cows { Breeding, Calving, Cow, DryOff, Finding, PregnancyCheck }
import ./days { Day, DayCount, last_day }
import ./folders { File, Files, Problem, after_calving_column, lost_column }
import ./rows { BadRow, Row, cell, each_row, is_filled_in }
import ./treatments { AfterCalving, Treatment }

pub data Invalid { problems: List<Problem> }

// Returns the cows, or fails with every problem that it finds.
pub fn parse(files: Files) -> List<Cow> {
  claim if succeeds {
    every cow in result { cow.is_consistent() }
  }

  var herd = Herd {}
  var problems = each_row(files, :cows, row => herd.add_cow(row))

  // Otherwise every record of a cow whose row is wrong would be reported too.
  if not problems.is_empty() { fail Invalid { problems } }

  problems += each_row(files, :calvings, row => herd.add_calving(row))
  problems += each_row(files, :breedings, row => herd.add_breeding(row))
  problems += each_row(files, :treatments, row => herd.add_treatment(row))
  problems += each_row(files, :dryoffs, row => herd.add_dry_off(row))

  var all = herd.by_tag.values()
  for at in 0..all.size {
    invariant if problems.is_empty() {
      every done in 0..at { all[done].has_treatments_matched() }
    }

    problems += match_treatments(edit all[at])
  }

  problems += all.flat_map(cow => close_calvings(cow))

  // Otherwise a dry-off could be blamed for a calving that's mistyped.
  if not problems.any(problem => problem.file is :calvings) {
    problems += all.flat_map(cow => misplaced_dry_offs(cow))
  }

  if not problems.is_empty() {
    fail Invalid { problems: problems.sorted_by(problem => (Int(problem.file), problem.line)) }
  }

  all
}

const min_calving_gap = 31

// Returns a problem for each of her calvings that comes too soon after another, as when twins are
// born either side of midnight. It would make a lactation that she never had.
fn close_calvings(cow: Cow) -> List<Problem> {
  claim result.is_empty() == cow.has_calvings_apart()

  dates = calving_dates(cow)
  cow.calvings.filter_map(calving => {
    earlier = try latest_before(dates, calving.date)
    gap = calving.date - earlier
    if gap >= min_calving_gap { return none }

    Problem {
      file: :calvings,
      line: calving.line,
      message: "cow {cow.tag} also calved on {days.format(earlier)}, "
        + "only {gap.with_noun("day", "days")} earlier. "
        + "Calvings have to be {min_calving_gap} days or more apart, and twins go under one date",
    }
  })
}

fn calving_dates(cow: Cow) -> List<Day> { cow.calvings.map(calving => calving.date).sorted() }

fn latest_before(dates: [Day], limit: Day) -> Day? {
  proved require dates.is_sorted()

  dates.get(dates.partition_point(day => day < limit) - 1)
}

// Returns a problem for each of her dry-offs that's in lactation 0, or isn't its lactation's first.
fn misplaced_dry_offs(cow: Cow) -> List<Problem> {
  claim result.is_empty() == cow.has_dry_offs_apart()

  dates = calving_dates(cow)
  in_order = cow.dry_offs.sorted_by(dry_off => (dry_off.date, dry_off.line))
  cow.dry_offs.filter_map(dry_off => {
    first = first_in_lactation(dry_off, dates, in_order)
    prove (first == dry_off) == cow.starts_a_dry_period(dry_off)
    if first == dry_off { return none }

    message = if first is some(earlier) {
      "cow {cow.tag} was already dried off in this lactation, on {days.format(earlier.date)}"
    } else {
      "cow {cow.tag} has no earlier calving, so she can't be dried off"
    }

    Problem { file: :dryoffs, line: dry_off.line, message }
  })
}

// Returns the first dry-off of the lactation that this one is in, or none if that's lactation 0.
fn first_in_lactation(dry_off: DryOff, calvings: [Day], in_order: [DryOff]) -> DryOff? {
  proved require calvings.is_sorted()

  calved = try latest_before(calvings, dry_off.date)
  in_order[in_order.partition_point(each => each.date <= calved)]
}

// Gives each treatment with days after calving the calving that it waits for. Returns a problem for
// each one whose days would then end too late.
fn match_treatments(edit cow: Cow) -> List<Problem> {
  claim if result.is_empty() { cow.has_treatments_matched() }

  var problems = List<Problem>()
  dates = calving_dates(cow)
  for edit treatment in cow.treatments {
    period = treatment.after_calving else continue
    calving = dates.get(dates.partition_point(day => day < treatment.first_dose))
    if period.days >= last_day - (calving else treatment.first_dose) {
      message = "the days after calving run past the year 9999"
      problems.push(Problem { file: :treatments, line: treatment.line, message })
    } else {
      treatment.after_calving = AfterCalving { days: period.days, calving }
    }
  }

  problems
}

// Returns a warning for each file that lacks an optional column and has headings that are ignored,
// since one of those may be that column, misspelt. It's for files that `parse` has accepted.
pub fn heading_warnings(files: Files) -> List<Text> {
  var warnings = List<Text>()
  for file in File.all {
    var reader = csv.reader(files.text_of(file) else continue, ',')
    _ = reader.next() catch _ { panic("an accepted file has a header") }

    own = files.own_columns(file)
    names = reader.row.map(heading => unicode.name_key(heading))
    absent = own.optional.first_where(column => not names.has(column)) else continue
    ignored = reader.row
      .map(heading => unicode.trim(heading))
      .filter(heading => not heading.is_empty() and not own.has(unicode.name_key(heading)))
    if ignored.is_empty() { continue }

    warnings.push(
      "{file.file_name()} has no `{absent}` column, and these headings are ignored: "
        + ignored.map(heading => "\"{heading}\"").join(", ")
        + ". Mend one that's misspelt, or add the column, even empty"
    )
  }

  warnings
}

// Returns a warning for each file with events that are yet to come, which no list counts. That's
// normal when looking back, but a mistyped year would otherwise hide a treatment without a word.
pub fn future_warnings(herd: [Cow], today: Day) -> List<Text> {
  var warnings = List<Text>()
  for file in File.all {
    future = herd.flat_map(cow => {
      event_days(cow, file).filter(day => day > today).map(day => (day, cow.tag[..]))
    })

    (day, tag) = future.max_by(event => event.0) else continue
    events = future.size.with_noun("event", "events")
    warnings.push(
      "{file.file_name()} has {events} after {days.format(today)}, which the lists leave out. "
        + "The latest is cow {tag}'s, on {days.format(day)}"
    )
  }

  warnings
}

pub fn event_days(cow: Cow, file: File) -> List<Day> {
  match file {
    :cows => [cow.born]
    :calvings => cow.calvings.map(calving => calving.date)
    :breedings => cow.breedings.map(breeding => breeding.date)
      + cow.breedings.filter_map(breeding => breeding.pregnancy_check?.date)
      + cow.breedings.filter_map(breeding => breeding.pregnancy_check?.lost)
    :treatments => cow.treatments.map(treatment => treatment.first_dose)
    :dryoffs => cow.dry_offs.map(dry_off => dry_off.date)
  }
}

type Herd { by_tag: Map<Text, Cow> = Map() }

fn Herd.add_cow(edit self, row: Row) {
  tag = required(row, "cow")
  key = unicode.name_key(tag)
  if @by_tag.has(key) { fail BadRow { message: "cow {tag} is listed twice" } }

  born = date(row, "born")
  left = optional_date(row, "left")
  if left is some(day) and day < born { fail BadRow { message: "`left` is before `born`" } }

  @by_tag[key] = Cow { tag, born, left }
}

fn Herd.add_calving(edit self, row: Row) {
  edit cow = @cow_of(row)
  day = date_in_life(row, "date", cow)
  if day == cow.born {
    fail BadRow { message: "`date` is the day that cow {cow.tag} was born" }
  }

  cow.calvings.push(Calving { line: row.line, date: day })
}

fn Herd.add_breeding(edit self, row: Row) {
  edit cow = @cow_of(row)
  day = date_in_life(row, "date", cow)
  var pregnancy_check = pregnancy_check_of(row, day)
  if is_filled_in(row, lost_column) { pregnancy_check = with_loss(pregnancy_check, row, cow) }

  cow.breedings.push(Breeding {
    line: row.line,
    date: day,
    sire: cell(row, "sire"),
    pregnancy_check,
  })
}

fn pregnancy_check_of(row: Row, bred: Day) -> PregnancyCheck? {
  if cell(row, "checked") is none and cell(row, "result") is none { return none }

  checked = date(row, "checked")
  if checked < bred { fail BadRow { message: "`checked` is before the breeding" } }

  word = required(row, "result")
  finding = Finding.from_name(word.lower_ascii())
    else fail BadRow { message: "`result` is \"{word}\", but has to be pregnant or open" }
  PregnancyCheck { date: checked, finding }
}

// Adds the row's date of loss to its check, which has to have found her pregnant.
fn with_loss(check: PregnancyCheck?, row: Row, cow: Cow) -> PregnancyCheck {
  lost = date_in_life(row, lost_column, cow)
  if check is not some(made) or made.finding is not :pregnant {
    fail BadRow { message: "`lost` has a date, so `result` has to be pregnant" }
  }

  if lost < made.date { fail BadRow { message: "`lost` is before `checked`" } }

  PregnancyCheck { ..made, lost }
}

fn Herd.add_treatment(edit self, row: Row) {
  edit cow = @cow_of(row)
  drug = required(row, "drug")
  first_dose = date_in_life(row, "first_dose", cow)
  last_dose = date(row, "last_dose")
  if last_dose < first_dose {
    fail BadRow { message: "`last_dose` is before `first_dose`" }
  }

  withholding = day_count(row, "withholding_days")
  if withholding >= last_day - last_dose {
    fail BadRow { message: "the withholding period runs past the year 9999" }
  }

  after_calving = after_calving_of(row)
  cow.treatments.push(Treatment {
    line: row.line,
    drug,
    first_dose,
    last_dose,
    withholding,
    after_calving,
  })
}

// Its calving is filled in by `match_treatments`.
fn after_calving_of(row: Row) -> AfterCalving? {
  if not is_filled_in(row, after_calving_column) { return none }

  AfterCalving { days: day_count(row, after_calving_column) }
}

fn Herd.add_dry_off(edit self, row: Row) {
  edit cow = @cow_of(row)
  day = date_in_life(row, "date", cow)
  cow.dry_offs.push(DryOff { line: row.line, date: day })
}

fn Herd.cow_of(self, row: Row) -> edit Cow fails BadRow {
  tag = required(row, "cow")
  @by_tag.get(unicode.name_key(tag)) else fail BadRow { message: "cow {tag} isn't in cows.csv" }
}

// A record from outside a cow's time in the herd probably has another cow's tag, or a wrong year.
fn date_in_life(row: Row, column: Str, cow: Cow) -> Day {
  day = date(row, column)
  if day < cow.born {
    fail BadRow {
      message: "`{column}` is before cow {cow.tag} was born, on {days.format(cow.born)}",
    }
  }

  if cow.left is some(left) and day > left {
    fail BadRow { message: "`{column}` is after cow {cow.tag} left, on {days.format(left)}" }
  }

  day
}

fn optional_date(row: Row, column: Str) -> Day? {
  if cell(row, column) is none { none } else { date(row, column) }
}

fn date(row: Row, column: Str) -> Day {
  text = required(row, column)
  days.parse(text)
    else fail BadRow { message: "`{column}` is \"{text}\", but has to be a date, as YYYY-MM-DD" }
}

fn day_count(row: Row, column: Str) -> DayCount {
  digits = required(row, column)
  digits.parse_digits(10) else fail BadRow {
    message: "`{column}` is \"{digits}\", but has to be a whole number of days, 0 or more",
  }
}

fn required(row: Row, column: Str) -> Text {
  cell(row, column) else fail BadRow { message: "`{column}` is blank" }
}
