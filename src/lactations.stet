// Divides a cow's life into lactations, as they stood on a given day.
import ./cows { Breeding, Cow }
import ./days { Day }
import ./treatments { Treatment, spoils_milk }

pub data Lactation {
  calved: Day?,  // This is none for the lactation that starts at her birth.
  ended: Day?,   // The day of the next calving, or none for the current lactation.
  breedings: List<Breeding>,
  treatments: List<Treatment>,
}

// Returns her lactations in order, so that each one's position is its number and the last is the
// current one.
pub fn of(cow: Cow, today: Day) -> List<Lactation> {
  claim result.size >= 1

  // The current lactation has no breeding from before a calving, or from the day of one.
  claim every breeding in result[result.size - 1].breedings {
    every calving in cow.calvings { calving > today or calving < breeding.date }
  }

  // It has every breeding since she last calved.
  claim every breeding in cow.breedings {
    if breeding.date <= today and is_since_last_calving(cow, breeding.date, today) {
      result[result.size - 1].breedings.has(breeding)
    }
  }

  // It has every treatment that holds her milk today, however long before she calved it was given.
  claim every treatment in cow.treatments {
    if spoils_milk(treatment, today) { result[result.size - 1].treatments.has(treatment) }
  }

  // No lactation has a breeding or a treatment that was yet to come.
  claim every lactation in result {
    (every breeding in lactation.breedings { breeding.date <= today })
      and every treatment in lactation.treatments { treatment.first_dose <= today }
  }

  calvings = calvings_by(cow, today)
  List.filled_by(calvings.size + 1, number => {
    between(cow, calvings.get(number - 1), calvings.get(number), today)
  })
}

pub spec fn is_since_last_calving(cow: Cow, day: Day, today: Day) -> Bool {
  every calving in cow.calvings { calving > today or calving < day }
}

// Returns the days on which she had calved, in order. Twins may have a row each, but are one
// calving.
fn calvings_by(cow: Cow, today: Day) -> List<Day> {
  var calvings = cow.calvings.filter(calving => calving <= today).sorted()
  calvings.dedup()
  calvings
}

fn between(cow: Cow, calved: Day?, ended: Day?, today: Day) -> Lactation {
  // A breeding on the day of a calving belongs to the lactation that ends.
  breedings = cow.breedings.filter(breeding => {
    (calved is not some(start) or start < breeding.date) and breeding.date <= (ended else today)
  })

  // A treatment belongs to each lactation in which it holds her milk for a day or more, and the day
  // of a calving is the new lactation's. So a query that works out withholding for itself, from the
  // current lactation's treatments, can't miss one that was given before she calved.
  treatments = cow.treatments.filter(treatment => {
    (calved is not some(start) or start < treatment.clear_on())
      and if ended is some(end) {
        treatment.first_dose < end
      } else {
        treatment.first_dose <= today
      }
  })

  Lactation {
    calved,
    ended,
    breedings: breedings.sorted_by(breeding => (breeding.date, breeding.line)),
    treatments: treatments.sorted_by(treatment => (treatment.first_dose, treatment.line)),
  }
}
