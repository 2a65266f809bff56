// All that the files say about one cow. Her records may be in any order.
import ./days { Day }
import ./treatments { Treatment }

pub data Cow {
  tag: Text,
  born: Day,
  left: Day? = none,  // Her last day in the herd, if she was sold or died.
  calvings: List<Calving> = [],
  breedings: List<Breeding> = [],
  treatments: List<Treatment> = [],
  dry_offs: List<DryOff> = [],
}

pub data Calving { line: Int, date: Day }

// Its date is the day of her last milking.
pub data DryOff { line: Int, date: Day }

pub data Breeding {
  line: Int,  // Its line in the file, which puts the breedings of one day in order.
  date: Day,
  sire: Text? = none,
  pregnancy_check: PregnancyCheck? = none,
}

pub data PregnancyCheck {
  date: Day,
  finding: Finding,
  lost: Day? = none,  // The day on which she lost the calf that it found.
} where lost is not some(day) or (finding is :pregnant and date <= day)

pub type Finding = pregnant | open

// They're oldest first, and of two on one day, the one that's lower in the file is the later.
pub spec fn are_breedings_in_order(all: [Breeding]) -> Bool {
  every later in 0..all.size {
    every earlier in 0..later {
      all[earlier].date < all[later].date
        or (all[earlier].date == all[later].date and all[earlier].line <= all[later].line)
    }
  }
}

// What has to be true of every cow before a list is made.
pub spec fn Cow.is_consistent(self) -> Bool {
  @has_calvings_apart() and @has_dry_offs_apart() and @has_treatments_matched()
}

// No two of her calvings are 1 to 30 days apart.
pub spec fn Cow.has_calvings_apart(self) -> Bool {
  every later in @calvings {
    every earlier in @calvings { not (1 <= later.date - earlier.date <= 30) }
  }
}

// Lactation 0 has no dry-off, and no other has two.
pub spec fn Cow.has_dry_offs_apart(self) -> Bool {
  every dry_off in @dry_offs { @starts_a_dry_period(dry_off) }
}

// She calved before it, and has had no other dry-off since.
pub spec fn Cow.starts_a_dry_period(self, dry_off: DryOff) -> Bool {
  any calving in @calvings {
    calving.date < dry_off.date and every other in @dry_offs {
      other.date <= calving.date
        or other.date > dry_off.date
        or (other.date == dry_off.date and other.line >= dry_off.line)
    }
  }
}

// Each treatment with days after calving waits for her first calving on or after its first dose.
pub spec fn Cow.has_treatments_matched(self) -> Bool {
  every treatment in @treatments { is_matched(treatment, @calvings) }
}

pub spec fn is_matched(treatment: Treatment, calvings: [Calving]) -> Bool {
  period = treatment.after_calving else return true
  awaited = period.calving else return every each in calvings { each.date < treatment.first_dose }

  treatment.first_dose <= awaited
    and (any each in calvings { each.date == awaited })
    and every each in calvings { not (treatment.first_dose <= each.date < awaited) }
}

// She still counts on the day she leaves, since she may be milked that morning.
pub fn Cow.is_in_herd(self, today: Day) -> Bool {
  @born <= today and (@left is not some(left) or today <= left)
}

// Returns the breeding's pregnancy check, if it had been made by this day.
pub fn Breeding.check_by(self, today: Day) -> PregnancyCheck? {
  made = try @pregnancy_check
  if made.date <= today { made } else { none }
}

// Returns the day on which she lost this pregnancy, if she had by this day.
pub fn Breeding.lost_by(self, today: Day) -> Day? {
  lost = try @pregnancy_check?.lost
  if lost <= today { lost } else { none }
}

// Returns what was known on this day. A lost pregnancy is open, whatever its check found.
pub fn Breeding.finding_by(self, today: Day) -> Finding? {
  if @lost_by(today) is none { @check_by(today)?.finding } else { Finding.open }
}

test "a cow is in the herd from her birth through the day she leaves" {
  cow = Cow { tag: "1", born: 10, left: 20 }
  expect cow.is_in_herd(each(10, 20))
  expect not cow.is_in_herd(each(9, 21))
  expect Cow { ..cow, left: none }.is_in_herd(5000)
}

test "a pregnancy check isn't known before its date" {
  made = PregnancyCheck { date: 40, finding: :open }
  breeding = Breeding { line: 2, date: 5, pregnancy_check: made }
  expect breeding.check_by(39) is none
  expect breeding.check_by(40) == made
}
