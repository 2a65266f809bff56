// Treatments, and the days on which they keep a cow's milk out of the tank. Nothing here knows
// about calvings, so a calving can't end a hold.
import ./days { Day, last_day }

pub data Treatment {
  line: Int,  // Its line in the file, which tells it from an identical treatment.
  drug: Text,
  first_dose: Day,
  last_dose: Day,
  withholding: Size,  // The number of days after the last dose on which milk can't be sold.
} where first_dose <= last_dose, withholding < last_day - last_dose

// The rule in the spec's words: she's being dosed, or it's one of the days after the last dose.
pub spec fn spoils_milk(treatment: Treatment, day: Int) -> Bool {
  treatment.first_dose <= day <= treatment.last_dose
    or 1 <= day - treatment.last_dose <= treatment.withholding
}

// They go by their first doses, and of two on one day, the one that's lower in the file is the
// later.
pub spec fn are_treatments_in_order(all: [Treatment]) -> Bool {
  every later in 0..all.size {
    every earlier in 0..later {
      all[earlier].first_dose < all[later].first_dose
        or (all[earlier].first_dose == all[later].first_dose
          and all[earlier].line <= all[later].line)
    }
  }
}

// Returns the first day on which this treatment no longer holds her milk.
pub fn Treatment.clear_on(self) -> Day {
  claim spoils_milk(self, result - 1) and not spoils_milk(self, result)

  @last_dose + @withholding + 1
}

// Returns the treatments that hold her milk on this day.
pub fn holds(treatments: [Treatment], day: Day) -> List<Treatment> {
  claim every treatment in treatments { result.has(treatment) == spoils_milk(treatment, day) }
  claim every treatment in result { treatments.has(treatment) }
  claim if are_treatments_in_order(treatments) { are_treatments_in_order(result) }

  treatments.filter(treatment => treatment.first_dose <= day < treatment.clear_on())
}

pub fn is_on_hold(treatments: [Treatment], day: Day) -> Bool {
  claim result == any treatment in treatments { spoils_milk(treatment, day) }

  not holds(treatments, day).is_empty()
}

// Returns the day on which the last of the treatments begun so far runs out, which may be past.
pub fn milk_clear_on(treatments: [Treatment], today: Day) -> Day? {
  claim (result is none) == every treatment in treatments { treatment.first_dose > today }

  // It's never too early, as it would be if a later, shorter treatment replaced a longer one.
  claim if result is some(clear) {
    every treatment in treatments {
      if treatment.first_dose <= today { clear > treatment.last_dose + treatment.withholding }
    }
  }

  // Nor does it waste a day's milk.
  claim if result is some(clear) {
    any treatment in treatments {
      treatment.first_dose <= today and spoils_milk(treatment, clear - 1)
    }
  }

  begun = treatments.filter(treatment => treatment.first_dose <= today)
  (try begun.max_by(treatment => treatment.clear_on())).clear_on()
}
