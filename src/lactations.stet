// Divides a cow's life into lactations, as they stood on a given day.
import ./cows { Breeding, Cow, are_breedings_in_order }
import ./days { Day }
import ./treatments { Treatment, are_treatments_in_order, spoils_milk }

pub data Lactation {
  calved: Day?,  // This is none for the lactation that starts at her birth.
  ended: Day?,   // The day of the next calving, or none for the current lactation.
  dried_off: Day? = none,
  breedings: List<Breeding>,
  treatments: List<Treatment>,
}

// Returns her lactations in order, so that each one's position is its number and the last is the
// current one.
pub fn of(cow: Cow, today: Day) -> List<Lactation> {
  // Each lactation, and not only the current one, has just its own records, in order.
  claim are_divided_at_calvings(result, cow, today)
  claim every lactation in result { has_its_breedings(lactation, cow, today) }
  claim every lactation in result { has_its_treatments(lactation, cow, today) }
  claim every lactation in result { has_its_dry_off(lactation, cow, today) }
  claim every lactation in result {
    are_breedings_in_order(lactation.breedings) and are_treatments_in_order(lactation.treatments)
  }

  calvings = calvings_by(cow, today)
  all = List.filled_by(calvings.size + 1, number => {
    between(cow, calvings.get(number - 1), calvings.get(number), today)
  })

  prove every number in 0..all.size {
    all[number].calved == calvings.get(number - 1) and all[number].ended == calvings.get(number)
  }

  all
}

// The claims above say which lactation a day is in. These lemmas rule out the harm that a slip
// there could do.
pub proof fn no_breeding_counts_twice(cow: Cow, today: Day) {
  spec all = of(cow, today)
  claim every later in 0..all.size {
    every earlier in 0..later {
      every breeding in all[earlier].breedings { not all[later].breedings.has(breeding) }
    }
  }
}

pub proof fn no_record_falls_between_lactations(cow: Cow, today: Day) {
  spec all = of(cow, today)
  claim every breeding in cow.breedings {
    if breeding.date <= today {
      any lactation in all { lactation.breedings.has(breeding) }
    }
  }

  claim every treatment in cow.treatments {
    if treatment.first_dose <= today {
      any lactation in all { lactation.treatments.has(treatment) }
    }
  }

  prove every breeding in cow.breedings {
    any lactation in all { lactation.has_breedings_and_dry_offs_of(breeding.date) }
  } by {
    covers_each_day(all, cow, today, breeding.date, all.size - 1)
  }

  prove every treatment in cow.treatments {
    any lactation in all { lactation.has_milk_of(treatment.first_dose) }
  } by {
    covers_each_day(all, cow, today, treatment.first_dose, all.size - 1)
  }
}

// The current lactation has every treatment that holds her milk today, however long before she
// calved it was given.
pub proof fn every_hold_carries_over(cow: Cow, today: Day) {
  spec all = of(cow, today)
  claim every treatment in cow.treatments {
    if spoils_milk(treatment, today) { all[all.size - 1].treatments.has(treatment) }
  }
}

// Each day on which she has calved ends one lactation and starts the next, and nothing else does.
pub spec fn are_divided_at_calvings(all: [Lactation], cow: Cow, today: Day) -> Bool {
  all.size >= 1
    and all[0].calved is none
    and all[all.size - 1].ended is none
    and (every number in 1..all.size {
      all[number].calved is some(day)
        and day <= today
        and (any calving in cow.calvings { calving.date == day })
        and all[number - 1].ended == day
        and (all[number - 1].calved is not some(previous) or previous < day)
    })
    and every calving in cow.calvings {
      if calving.date <= today {
        any lactation in all { lactation.calved == calving.date }
      }
    }
}

// It has the breedings of its days so far, each as often as the records do, and no others.
pub spec fn has_its_breedings(lactation: Lactation, cow: Cow, today: Day) -> Bool {
  every breeding: Breeding {
    lactation.breedings.count_of(breeding)
      == if breeding.date <= today and lactation.has_breedings_and_dry_offs_of(breeding.date) {
        cow.breedings.count_of(breeding)
      } else {
        0
      }
  }
}

// It has the treatments that have spoiled its milk on any day so far, each as often as the records
// do, and no others.
pub spec fn has_its_treatments(lactation: Lactation, cow: Cow, today: Day) -> Bool {
  every treatment: Treatment {
    lactation.treatments.count_of(treatment)
      == if lactation.is_spoiled_by(treatment, today) {
        cow.treatments.count_of(treatment)
      } else {
        0
      }
  }
}

// It has the first dry-off of its days so far, if there's one.
pub spec fn has_its_dry_off(lactation: Lactation, cow: Cow, today: Day) -> Bool {
  (every each in cow.dry_offs {
    if each.date <= today and lactation.has_breedings_and_dry_offs_of(each.date) {
      lactation.dried_off is some(day) and day <= each.date
    }
  })
    and (lactation.dried_off is not some(day)
      or (day <= today
        and lactation.has_breedings_and_dry_offs_of(day)
        and any each in cow.dry_offs { each.date == day }))
}

spec fn Lactation.is_spoiled_by(self, treatment: Treatment, today: Day) -> Bool {
  any day: Day {
    day <= today and @has_milk_of(day) and spoils_milk(treatment, day)
  }
}

// A breeding or a dry-off on the day of a calving is the old lactation's.
spec fn Lactation.has_breedings_and_dry_offs_of(self, day: Int) -> Bool {
  (@calved is not some(start) or start < day) and (@ended is not some(end) or day <= end)
}

// The milk on the day of a calving is the new lactation's.
spec fn Lactation.has_milk_of(self, day: Int) -> Bool {
  (@calved is not some(start) or start <= day) and (@ended is not some(end) or day < end)
}

// A day that comes before the end of this lactation is in it, or in an earlier one.
proof fn covers_each_day(all: [Lactation], cow: Cow, today: Day, day: Day, number: Int) {
  require are_divided_at_calvings(all, cow, today), 0 <= number < all.size
  decreases number
  claim if all[number].ended is not some(end) or day <= end {
    any lactation in all { lactation.has_breedings_and_dry_offs_of(day) }
  }

  claim if all[number].ended is not some(end) or day < end {
    any lactation in all { lactation.has_milk_of(day) }
  }

  if number > 0 { covers_each_day(all, cow, today, day, number - 1) }
}

// Returns the days on which she had calved, in order. Twins may have a row each, but are one
// calving.
fn calvings_by(cow: Cow, today: Day) -> List<Day> {
  claim every day in result {
    day <= today and (any calving in cow.calvings { calving.date == day })
  }

  claim every calving in cow.calvings { calving.date > today or result.has(calving.date) }
  claim every later in 0..result.size {
    every earlier in 0..later { result[earlier] < result[later] }
  }

  var calvings = cow.calvings.map(calving => calving.date).filter(day => day <= today).sorted()
  calvings.dedup()
  calvings
}

fn between(cow: Cow, calved: Day?, ended: Day?, today: Day) -> Lactation {
  breedings = cow.breedings.filter(breeding => is_between(breeding.date, calved, ended else today))
  dry_offs = cow.dry_offs.filter(dry_off => is_between(dry_off.date, calved, ended else today))

  // A treatment belongs to each lactation in which it holds her milk for a day or more, and the day
  // of a calving is the new lactation's. So a query that works out withholding for itself, from the
  // current lactation's treatments, can't miss one that was given before she calved.
  treatments = cow.treatments.filter(treatment => {
    (calved is not some(start) or treatment.clear_on(today) is not some(clear) or start < clear)
      and if ended is some(end) {
        treatment.first_dose < end
      } else {
        treatment.first_dose <= today
      }
  })

  Lactation {
    calved,
    ended,
    dried_off: dry_offs.min_by(dry_off => dry_off.date)?.date,
    breedings: breedings.sorted_by(breeding => (breeding.date, breeding.line)),
    treatments: treatments.sorted_by(treatment => (treatment.first_dose, treatment.line)),
  }
}

// A breeding or a dry-off on the day of a calving belongs to the lactation that ends.
fn is_between(day: Day, calved: Day?, last: Day) -> Bool {
  (calved is not some(start) or start < day) and day <= last
}
