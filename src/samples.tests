// Builds records for tests.
import ./cows { Breeding }
import ./days { Day }
import ./treatments { Treatment }

pub fn day(text: Str) -> Day { days.parse(text) else panic("a test has an invalid date") }

pub fn treated(first_dose: Day, last_dose: Day, withholding: Size) -> Treatment {
  Treatment { line: 2, drug: "penicillin", first_dose, last_dose, withholding }
}

pub fn bred(date: Day) -> Breeding { Breeding { line: 2, date } }
