// One cow as she stood on one day, and the value of each built-in name for her.
import ./cows { Breeding, Cow, Finding }
import ./days { Day }
import ./fields { Field }
import ./lactations { Lactation }
import ./meanings { are_her_holds, has_calved, is_dry_on, is_meaning_of }
import ./treatments { Treatment, is_over_by, is_waiting, spoils_milk }
import ./typing { Scope }
import ./values { Value }

pub type History {
  pub readonly cow: Cow,
  pub readonly today: Day,
  pub readonly lactations: List<Lactation>,
}
  claim @lactations == lactations.of(@cow, @today)
  claim @lactations.size >= 1

pub fn History.new(take cow: Cow, today: Day) -> History {
  claim result.cow == old cow and result.today == today

  History { lactations: lactations.of(cow, today), cow, today }
}

// The records that fields are read from. A `where` or a dot puts another in place of one of them.
pub data Focus { lactation: Size, breeding: Breeding? = none, treatment: Treatment? = none }

// Returns the focus that a list starts with, which is on the current lactation.
pub fn History.focus(self) -> Focus { Focus { lactation: @lactations.size - 1 } }

pub spec fn Focus.scope(self) -> Scope {
  Scope { has_breeding: @breeding is not none, has_treatment: @treatment is not none }
}

pub fn Focus.on(self, record: Value) -> Focus {
  proved require record.kind() is some(kind) and kind.is_record()
  claim record.kind() is some(kind) and result.scope() == @scope().inside(kind)

  match record {
    :lactation(number) => Focus { ..self, lactation: number }
    :breeding(breeding) => Focus { ..self, breeding }
    :treatment(treatment) => Focus { ..self, treatment }
    else => values.ill_typed()
  }
}

pub fn History.value_of(self, field: Field, focus: Focus) -> Value {
  proved require field.owner is not some(kind) or focus.scope().has(kind)
  proved require focus.lactation < @lactations.size
  claim result.is_within(@lactations.size)

  // Each name has the type that the checker takes it to have.
  claim result.has_type(field.type_of)

  // And it means what README.md says. The lemmas below rule out harms that a slip there could do.
  claim is_meaning_of(result, field, self, focus)

  lactation = @lactations[focus.lactation]
  started = lactation.calved else @cow.born
  match field {
    :today => :date(@today)
    :cow => :text(@cow.tag)
    :born => :date(@cow.born)
    :age => :duration(@today - @cow.born)
    :milking => :truth(@is_milking())
    :dry => :truth(@is_dry())
    :on_hold => :truth(treatments.is_on_hold(@cow.treatments, @today))
    :holds => @holds()
    :milk_clear_on => date_or_missing(treatments.milk_clear_on(@cow.treatments, @today))
    :lactations =>
      :series(:lactation, List.filled_by(@lactations.size, number => Value.lactation(number)))
    :current => :lactation(@lactations.size - 1)

    :lactation => :count(focus.lactation)
    :started => :date(started)
    :calved => date_or_missing(lactation.calved)
    :dried_off => date_or_missing(lactation.dried_off)
    :ended => date_or_missing(lactation.ended)
    :length => :duration((lactation.ended else @today) - started)
    :breedings => :series(:breeding, lactation.breedings.map(breeding => Value.breeding(breeding)))
    :treatments => treatment_series(lactation.treatments)
    :previous => if focus.lactation == 0 { :missing } else { :lactation(focus.lactation - 1) }

    :date => :date(focus.the_breeding().date)
    :sire => if focus.the_breeding().sire is some(sire) { :text(sire) } else { :missing }
    :checked => date_or_missing(focus.the_breeding().check_by(@today)?.date)
    :found_pregnant => :truth(focus.the_breeding().finding_by(@today) == Finding.pregnant)
    :found_open => :truth(focus.the_breeding().finding_by(@today) == Finding.open)
    :lost => date_or_missing(focus.the_breeding().lost_by(@today))

    :drug => :text(focus.the_treatment().drug)
    :first_dose => :date(focus.the_treatment().first_dose)
    :last_dose => :date(focus.the_treatment().last_dose)
    :withholding => :duration(focus.the_treatment().withholding)
    :after_calving => if focus.the_treatment().after_calving is some(period) {
      :duration(period.days)
    } else {
      :missing
    }
    :clear_on => date_or_missing(focus.the_treatment().clear_on(@today))
  }
}

// Unless a query asks for another lactation, `breedings` has none from before she last calved, and
// has every one since.
pub proof fn breedings_are_those_since_she_calved(history: History) {
  spec cow = history.cow
  spec today = history.today
  claim history.value_of(:breedings, history.focus()) is :series(_, items) and every item in items {
    item is :breeding(breeding)
      and every calving in cow.calvings { calving.date > today or calving.date < breeding.date }
  }

  claim history.value_of(:breedings, history.focus()) is :series(_, items)
    and every breeding in cow.breedings {
      if breeding.date <= today and is_since_last_calving(cow, breeding.date, today) {
        items.has(:breeding(breeding))
      }
    }
}

spec fn is_since_last_calving(cow: Cow, day: Day, today: Day) -> Bool {
  every calving in cow.calvings { calving.date > today or calving.date < day }
}

// Whatever a query does with `clear_on`, the treatment spoils no milk from that day on.
pub proof fn no_milk_is_spoiled_once_clear(history: History, focus: Focus) {
  require focus.treatment is not none, focus.lactation < history.lactations.size

  claim focus.treatment is some(given)
    and if history.value_of(:clear_on, focus) is :date(clear) {
      is_over_by(given, clear)
    } else {
      is_waiting(given, history.today)
    }
}

// No dry-off from before she last calved, or from that day, keeps her off a list of milking cows.
pub proof fn an_earlier_dry_off_leaves_her_milking(history: History, focus: Focus) {
  require focus.lactation < history.lactations.size

  spec today = history.today
  claim every calving in history.cow.calvings {
    if calving.date <= today
        and every each in history.cow.dry_offs { each.date <= calving.date or each.date >= today } {
      history.value_of(:milking, focus) == :truth(true)
    }
  }
}

// No breeding is both found pregnant and found open, and one that she has lost is only found open.
pub proof fn findings_never_clash(history: History, focus: Focus) {
  require focus.breeding is not none, focus.lactation < history.lactations.size

  claim history.value_of(:found_pregnant, focus) == :truth(false)
    or history.value_of(:found_open, focus) == :truth(false)
  claim if focus.breeding?.pregnancy_check?.lost is some(day) and day <= history.today {
    history.value_of(:found_pregnant, focus) == :truth(false)
      and history.value_of(:found_open, focus) == :truth(true)
  }
}

// A breeding's names go by its own row and the day, whatever else is in her records.
pub proof fn a_loss_changes_no_other_breeding(a: History, b: History, field: Field, focus: Focus) {
  require a.today == b.today, field.owner is some(:breeding), focus.breeding is not none
  require focus.lactation < a.lactations.size, focus.lactation < b.lactations.size

  claim a.value_of(field, focus) == b.value_of(field, focus)
}

// Nothing in her breedings changes her holds, which lactation she's in, or whether she's milking or
// dry. So a loss can't either.
pub proof fn breedings_change_no_hold_lactation_or_dry_period(a: History, b: History) {
  require a.today == b.today, b.cow == Cow { ..a.cow, breedings: b.cow.breedings }

  claim every field: Field {
    if field is :on_hold | :holds | :milk_clear_on | :lactation | :dry | :milking {
      a.value_of(field, a.focus()) == b.value_of(field, b.focus())
    }
  }
}

fn History.current(self) -> read Lactation { @lactations[@lactations.size - 1] }

fn History.is_milking(self) -> Bool {
  // A cow that has calved is either milking or dry, and a heifer is neither.
  claim if has_calved(@cow, @today) { result != @is_dry() } else { not result and not @is_dry() }

  @current().calved is not none and not @is_dry()
}

fn History.is_dry(self) -> Bool {
  claim result == is_dry_on(@cow, @today)

  @current().calved is not none and @current().dried_off is some(day) and day < @today
}

fn History.holds(self) -> Value {
  claim result is :series(:treatment, items) and are_her_holds(items, @cow, @today)
  claim result.has_type(:many(:treatment))

  current = @current()
  held = treatments.holds(current.treatments, @today)
  prove lactations.has_its_treatments(current, @cow, @today) and current.ended is none
  prove current.calved is not some(start) or start <= @today
  prove every each: Treatment {
    held.count_of(each)
      == if spoils_milk(each, @today) { @cow.treatments.count_of(each) } else { 0 }
  }

  prove treatments.are_treatments_in_order(held)
  treatment_series(held)
}

fn Focus.the_breeding(self) -> read Breeding {
  proved require @breeding is not none

  @breeding else values.ill_typed()
}

fn Focus.the_treatment(self) -> read Treatment {
  proved require @treatment is not none

  @treatment else values.ill_typed()
}

fn date_or_missing(day: Day?) -> Value {
  if day is some(known) { :date(known) } else { :missing }
}

fn treatment_series(given: [Treatment]) -> Value {
  :series(:treatment, given.map(treatment => Value.treatment(treatment)))
}
