// Builds records and text for tests, and describes the mistakes in a query.
import ./cows { Breeding, Calving }
import ./days { Day, DayCount }
import ./source { Mistake }
import ./treatments { AfterCalving, Treatment }

pub fn day(text: Str) -> Day { days.parse(text) else panic("a test has an invalid date") }

pub fn treated(first_dose: Day, last_dose: Day, withholding: DayCount) -> Treatment {
  Treatment { line: 2, drug: "penicillin", first_dose, last_dose, withholding }
}

// One dose, which also holds her milk for some days after this calving.
pub fn tubed(dose: Day, withholding: DayCount, days: DayCount, calving: Day?) -> Treatment {
  Treatment { ..treated(dose, dose, withholding), after_calving: AfterCalving { days, calving } }
}

pub fn bred(date: Day) -> Breeding { Breeding { line: 2, date } }

// They're on the lines just below the header.
pub fn calved_on(dates: [Day]) -> List<Calving> {
  List.filled_by(dates.size, at => Calving { line: at + 2, date: dates[at] })
}

// Each way in which an editor may end a line.
pub table Ending      | text: Str {
  lf                  | "\n"
  cr_lf               | "\r\n"
  cr                  | "\r"
  next_line           | "\u{85}"
  line_separator      | "\u{2028}"
  paragraph_separator | "\u{2029}"
}

// Returns the text that a stage's mistake points at and its message, or "" if it finds none.
pub fn mistake_in<T>(stage: fn(Str) -> T fails Mistake, text: Str) -> Text {
  _ = stage(text) catch e { return "{text[e.span.start..e.span.end]}: {e.message}" }
  ""
}
