// Checks each cow's records against each other, once all the files have been read.
import ./cows { Cow, DryOff }
import ./days { Day, last_day }
import ./folders { Problem }
import ./treatments { AfterCalving }

// Gives each treatment the calving that it waits for, and returns a problem for each record that
// doesn't fit with her others. `wrong_rows` are those that were refused, which the herd lacks.
pub fn reconcile(edit herd: [Cow], wrong_rows: [Problem]) -> List<Problem> {
  claim if wrong_rows.is_empty() and result.is_empty() {
    every cow in herd { cow.is_consistent() }
  }

  var problems = List<Problem>()
  for at in 0..herd.size {
    invariant if problems.is_empty() {
      every done in 0..at { herd[done].has_treatments_matched() }
    }

    problems += match_treatments(edit herd[at])
  }

  problems += herd.flat_map(cow => close_calvings(cow))

  // Otherwise a dry-off could be blamed for a calving that's mistyped.
  if not has_wrong_calving(wrong_rows) and not has_wrong_calving(problems) {
    problems += herd.flat_map(cow => misplaced_dry_offs(cow))
  }

  problems
}

fn has_wrong_calving(problems: [Problem]) -> Bool {
  problems.any(problem => problem.file is :calvings)
}

const min_calving_gap = 31

// Returns a problem for each of her calvings that comes too soon after another, as when twins are
// born either side of midnight. It would make a lactation that she never had.
fn close_calvings(cow: Cow) -> List<Problem> {
  claim result.is_empty() == cow.has_calvings_apart()

  dates = calving_dates(cow)
  cow.calvings.filter_map(calving => {
    earlier = try latest_before(dates, calving.date)
    gap = calving.date - earlier
    if gap >= min_calving_gap { return none }

    Problem {
      file: :calvings,
      line: calving.line,
      message: "cow {cow.tag} also calved on {days.format(earlier)}, "
        + "only {gap.with_noun("day", "days")} earlier. "
        + "Calvings have to be {min_calving_gap} days or more apart, and twins go under one date",
    }
  })
}

fn calving_dates(cow: Cow) -> List<Day> { cow.calvings.map(calving => calving.date).sorted() }

fn latest_before(dates: [Day], limit: Day) -> Day? {
  proved require dates.is_sorted()

  dates.get(dates.partition_point(day => day < limit) - 1)
}

// Returns a problem for each of her dry-offs that's in lactation 0, or isn't its lactation's first.
fn misplaced_dry_offs(cow: Cow) -> List<Problem> {
  claim result.is_empty() == cow.has_dry_offs_apart()

  dates = calving_dates(cow)
  in_order = cow.dry_offs.sorted_by(dry_off => (dry_off.date, dry_off.line))
  cow.dry_offs.filter_map(dry_off => {
    first = first_in_lactation(dry_off, dates, in_order)
    prove (first == dry_off) == cow.starts_a_dry_period(dry_off)
    if first == dry_off { return none }

    message = if first is some(earlier) {
      "cow {cow.tag} was already dried off in this lactation, on {days.format(earlier.date)}"
    } else {
      "cow {cow.tag} has no earlier calving, so she can't be dried off"
    }

    Problem { file: :dryoffs, line: dry_off.line, message }
  })
}

// Returns the first dry-off of the lactation that this one is in, or none if that's lactation 0.
fn first_in_lactation(dry_off: DryOff, calvings: [Day], in_order: [DryOff]) -> DryOff? {
  proved require calvings.is_sorted()

  calved = try latest_before(calvings, dry_off.date)
  in_order[in_order.partition_point(each => each.date <= calved)]
}

// Gives each treatment with days after calving the calving that it waits for. Returns a problem for
// each one whose days would then end too late.
fn match_treatments(edit cow: Cow) -> List<Problem> {
  claim if result.is_empty() { cow.has_treatments_matched() }

  var problems = List<Problem>()
  dates = calving_dates(cow)
  for edit treatment in cow.treatments {
    period = treatment.after_calving else continue
    calving = dates.get(dates.partition_point(day => day < treatment.first_dose))
    if period.days >= last_day - (calving else treatment.first_dose) {
      message = "the days after calving run past the year 9999"
      problems.push(Problem { file: :treatments, line: treatment.line, message })
    } else {
      treatment.after_calving = AfterCalving { days: period.days, calving }
    }
  }

  problems
}
