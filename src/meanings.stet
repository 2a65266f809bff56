// What each built-in name means, as README.md gives it. This is only for proofs, and uses none of
// the code that works the names out.
import ./cows { Breeding, Cow, Finding }
import ./days { Day }
import ./fields { Field }
import ./history { Focus, History }
import ./treatments { Treatment, are_treatments_in_order, is_over_by, is_waiting, spoils_milk }
import ./values { Value }

// The claims on `lactations.of` say what's in each lactation.
pub spec fn is_meaning_of(value: Value, field: Field, history: History, focus: Focus) -> Bool {
  cow = history.cow
  today = history.today
  number = focus.lactation
  lactation = history.lactations.get(number) else return false
  started = lactation.calved else cow.born
  match field {
    :today => value == :date(today)
    :cow => value == :text(cow.tag)
    :born => value == :date(cow.born)
    :age => value is :duration(age) and cow.born + age == today
    :milking => value == :truth(has_calved(cow, today) and not is_dry_on(cow, today))
    :dry => value == :truth(is_dry_on(cow, today))
    :on_hold => value == :truth(any each in cow.treatments { spoils_milk(each, today) })
    :holds => value is :series(:treatment, items) and are_her_holds(items, cow, today)
    :milk_clear_on => is_milk_clear_on(value, cow, today)
    :lactations => value is :series(:lactation, items)
      and items.size == history.lactations.size
      and every at, item in items { item is :lactation(found) and found == at }
    :current => value is :lactation(found) and found == history.lactations.size - 1

    :lactation => value == :count(number)
    :started => value == :date(started)
    :calved => is_optional_date(value, lactation.calved)
    :dried_off => is_optional_date(value, lactation.dried_off)
    :ended => is_optional_date(value, lactation.ended)
    :length => value is :duration(length) and started + length == (lactation.ended else today)
    :breedings => value is :series(:breeding, items)
      and items.size == lactation.breedings.size
      and every at, item in items { item == :breeding(lactation.breedings[at]) }
    :treatments => value is :series(:treatment, items)
      and items.size == lactation.treatments.size
      and every at, item in items { item == :treatment(lactation.treatments[at]) }
    :previous => if value is :lactation(found) {
      found + 1 == number
    } else {
      value is :missing and number == 0
    }

    :date => focus.breeding is some(breeding) and value == :date(breeding.date)
    :sire => focus.breeding is some(breeding)
      and if breeding.sire is some(sire) { value == :text(sire) } else { value is :missing }
    :checked => focus.breeding is some(breeding)
      and if breeding.pregnancy_check is some(made) and made.date <= today {
        value == :date(made.date)
      } else {
        value is :missing
      }
    :found_pregnant => value
      == :truth(was_found(focus.breeding, :pregnant, today) and not was_lost(focus.breeding, today))
    :found_open =>
      value == :truth(was_found(focus.breeding, :open, today) or was_lost(focus.breeding, today))
    :lost => if was_lost(focus.breeding, today) {
      is_optional_date(value, focus.breeding?.pregnancy_check?.lost)
    } else {
      value is :missing
    }

    :drug => focus.treatment is some(given) and value == :text(given.drug)
    :first_dose => focus.treatment is some(given) and value == :date(given.first_dose)
    :last_dose => focus.treatment is some(given) and value == :date(given.last_dose)
    :withholding => focus.treatment is some(given) and value == :duration(given.withholding)
    :after_calving => focus.treatment is some(given)
      and if given.after_calving is some(period) {
        value == :duration(period.days)
      } else {
        value is :missing
      }
    :clear_on => focus.treatment is some(given)
      and if is_waiting(given, today) {
        value is :missing
      } else {
        value is :date(clear) and spoils_milk(given, clear - 1) and not spoils_milk(given, clear)
      }
  }
}

pub spec fn has_calved(cow: Cow, today: Day) -> Bool {
  any calving in cow.calvings { calving.date <= today }
}

// It's the day after a dry-off or later, and she hasn't calved again. A heifer is never dry.
pub spec fn is_dry_on(cow: Cow, today: Day) -> Bool {
  has_calved(cow, today) and any dry_off in cow.dry_offs {
    dry_off.date < today
      and every calving in cow.calvings { not (dry_off.date <= calving.date <= today) }
  }
}

// Each treatment that spoils today's milk is there as often as it's in her records, and in order.
pub spec fn are_her_holds(items: [Value], cow: Cow, today: Day) -> Bool {
  (every each: Treatment {
    items.count_of(:treatment(each))
      == if spoils_milk(each, today) { cow.treatments.count_of(each) } else { 0 }
  })
    and every later in 0..items.size {
      every earlier in 0..later {
        items[earlier] is :treatment(a)
          and items[later] is :treatment(b)
          and are_treatments_in_order([a, b])
      }
    }
}

// It's the day after the last that's spoiled by a treatment that has begun.
spec fn is_milk_clear_on(value: Value, cow: Cow, today: Day) -> Bool {
  if treatments.has_no_clear_day(cow.treatments, today) { return value is :missing }

  value is :date(clear)
    and (any each in cow.treatments { each.first_dose <= today and spoils_milk(each, clear - 1) })
    and every each in cow.treatments { each.first_dose > today or is_over_by(each, clear) }
}

spec fn was_found(breeding: Breeding?, finding: Finding, today: Day) -> Bool {
  breeding?.pregnancy_check is some(made) and made.date <= today and made.finding == finding
}

spec fn was_lost(breeding: Breeding?, today: Day) -> Bool {
  breeding?.pregnancy_check?.lost is some(day) and day <= today
}

spec fn is_optional_date(value: Value, day: Day?) -> Bool {
  if day is some(known) { value == :date(known) } else { value is :missing }
}
