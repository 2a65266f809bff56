// Treatments, and the days on which they keep a cow's milk out of the tank. Nothing here knows
// about dry-offs, so a dry-off can't change a hold.
import ./days { Day, DayCount, last_day }

pub data Treatment {
  line: Int,  // Its line in the file, which tells it from an identical treatment.
  drug: Text,
  first_dose: Day,
  last_dose: Day,
  withholding: DayCount,  // The number of days after the last dose on which milk can't be sold.
  after_calving: AfterCalving? = none,
} where first_dose <= last_dose, withholding < last_day - last_dose

// A second period, as on a dry cow tube's label.
pub data AfterCalving {
  days: DayCount,

  // The calving that it waits for, if the records have it. That may be after the day of the lists.
  calving: Day? = none,
} where calving is not some(day) or days < last_day - day

// The rule in the owner's words: she's being dosed, or it's one of the days after the last dose, or
// she has been dosed and the days after calving haven't run out.
pub spec fn spoils_milk(treatment: Treatment, day: Int) -> Bool {
  treatment.first_dose <= day <= treatment.last_dose
    or 1 <= day - treatment.last_dose <= treatment.withholding
    or (treatment.after_calving is some(period)
      and treatment.first_dose <= day
      and (period.calving is not some(calved) or day - calved <= period.days))
}

// It has days after calving, and she hasn't had that calving by this day.
pub spec fn is_waiting(treatment: Treatment, today: Day) -> Bool {
  treatment.after_calving is some(period) and (period.calving is not some(day) or day > today)
}

// It spoils no milk from this day on.
pub spec fn is_over_by(treatment: Treatment, clear: Int) -> Bool {
  every day: Day { day < clear or not spoils_milk(treatment, day) }
}

// They go by their first doses, and of two on one day, the one that's lower in the file is the
// later.
pub spec fn are_treatments_in_order(all: [Treatment]) -> Bool {
  every later in 0..all.size {
    every earlier in 0..later {
      all[earlier].first_dose < all[later].first_dose
        or (all[earlier].first_dose == all[later].first_dose
          and all[earlier].line <= all[later].line)
    }
  }
}

// Returns the first day on which this treatment no longer holds her milk, or none while it waits
// for her to calve.
pub fn Treatment.clear_on(self, today: Day) -> Day? {
  claim (result is none) == is_waiting(self, today)
  claim if result is some(clear) {
    spoils_milk(self, clear - 1) and not spoils_milk(self, clear)
  }

  withheld_through = @last_dose + @withholding
  period = @after_calving else return withheld_through + 1
  calved = try period.calving
  if calved <= today { max(withheld_through, calved + period.days) + 1 } else { none }
}

// Returns the treatments that hold her milk on this day.
pub fn holds(treatments: [Treatment], day: Day) -> List<Treatment> {
  claim every treatment in treatments { result.has(treatment) == spoils_milk(treatment, day) }
  claim every treatment in result { treatments.has(treatment) }
  claim if are_treatments_in_order(treatments) { are_treatments_in_order(result) }

  treatments.filter(treatment => {
    treatment.first_dose <= day and (treatment.clear_on(day) is not some(clear) or day < clear)
  })
}

pub fn is_on_hold(treatments: [Treatment], day: Day) -> Bool {
  claim result == any treatment in treatments { spoils_milk(treatment, day) }

  not holds(treatments, day).is_empty()
}

// Returns the day on which the last of the treatments begun so far runs out, which may be past.
// There's no such day while any of them waits for her to calve.
pub fn milk_clear_on(treatments: [Treatment], today: Day) -> Day? {
  claim (result is none) == has_no_clear_day(treatments, today)

  // It's never too early, as it would be if a later, shorter treatment replaced a longer one.
  claim if result is some(clear) {
    every treatment in treatments {
      if treatment.first_dose <= today { is_over_by(treatment, clear) }
    }
  }

  // Nor does it waste a day's milk.
  claim if result is some(clear) {
    any treatment in treatments {
      treatment.first_dose <= today and spoils_milk(treatment, clear - 1)
    }
  }

  begun = treatments.filter(treatment => treatment.first_dose <= today)
  if begun.any(treatment => treatment.clear_on(today) is none) { return none }

  begun.filter_map(treatment => treatment.clear_on(today)).max()
}

// None of them has begun, or one that has is waiting.
pub spec fn has_no_clear_day(treatments: [Treatment], today: Day) -> Bool {
  (every each in treatments { each.first_dose > today })
    or any each in treatments { each.first_dose <= today and is_waiting(each, today) }
}
