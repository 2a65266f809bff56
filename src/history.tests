import ./cows { PregnancyCheck }
import ./samples { bred, calved_on, treated, tubed }

const cow = Cow { tag: "7", born: 10, calvings: calved_on([700, 1100]) }

test "her age counts from her birth, however often she has calved" {
  history = History.new(cow, 1130)
  focus = Focus { lactation: each(0, 1, 2) }
  asked: List<Field> = [:today, :cow, :born, :age, :current]
  expect asked.map(field => history.value_of(field, focus))
    == [:date(1130), :text("7"), :date(10), :duration(1120), :lactation(2)]
}

test "each of a treatment's fields has its own value" {
  focus = Focus { lactation: 2, treatment: treated(1120, 1123, 5) }
  asked: List<Field> = [:drug, :first_dose, :last_dose, :withholding, :clear_on]
  expect asked.map(field => History.new(cow, 1130).value_of(field, focus))
    == [:text("penicillin"), :date(1120), :date(1123), :duration(5), :date(1129)]
}

test "`after_calving` is missing for a blank, and `clear_on` until she calves" {
  asked: List<Field> = [:withholding, :after_calving, :clear_on]
  focus = Focus { lactation: 1, treatment: tubed(1040, 49, 4, 1100) }
  expect asked.map(field => History.new(cow, 1099).value_of(field, focus))
    == [:duration(49), :duration(4), :missing]
  expect asked.map(field => History.new(cow, 1100).value_of(field, focus))
    == [:duration(49), :duration(4), :date(1105)]

  blank = Focus { ..focus, treatment: treated(1040, 1040, 49) }
  expect History.new(cow, 1100).value_of(:after_calving, blank) == :missing
}

test "a lactation's fields come from the one in focus" {
  history = History.new(cow, 1130)
  asked: List<Field> = [:lactation, :started, :calved, :ended, :length, :previous]
  expect asked.map(field => history.value_of(field, history.focus()))
    == [:count(2), :date(1100), :date(1100), :missing, :duration(30), :lactation(1)]
  expect asked.map(field => history.value_of(field, Focus { lactation: 0 }))
    == [:count(0), :date(10), :missing, :date(700), :duration(690), :missing]
}

test "a hold outlasts a calving, and a breeding doesn't" {
  tube = treated(1060, 1060, 49)
  history = History.new(Cow { ..cow, breedings: [bred(820)], treatments: [tube] }, 1109)
  asked: List<Field> = [:on_hold, :holds, :milk_clear_on, :breedings]
  expect asked.map(field => history.value_of(field, history.focus()))
    == [:truth(true), :series(:treatment, [:treatment(tube)]), :date(1110), :series(:breeding, [])]
}

test "a finding shows from the day of the check" {
  breeding = Breeding {
    ..bred(820),
    pregnancy_check: PregnancyCheck { date: 855, finding: :pregnant },
  }

  focus = Focus { lactation: 1, breeding }
  asked: List<Field> = [:checked, :found_pregnant, :found_open]
  expect asked.map(field => History.new(cow, 854).value_of(field, focus))
    == [:missing, :truth(false), :truth(false)]
  expect asked.map(field => History.new(cow, 855).value_of(field, focus))
    == [:date(855), :truth(true), :truth(false)]
}

test "a lost pregnancy is open from the day of the loss, and keeps the date of its check" {
  breeding = Breeding {
    ..bred(820),
    pregnancy_check: PregnancyCheck { date: 855, finding: :pregnant, lost: 900 },
  }

  focus = Focus { lactation: 1, breeding }
  asked: List<Field> = [:checked, :found_pregnant, :found_open, :lost]
  expect asked.map(field => History.new(cow, 854).value_of(field, focus))
    == [:missing, :truth(false), :truth(false), :missing]
  expect asked.map(field => History.new(cow, 899).value_of(field, focus))
    == [:date(855), :truth(true), :truth(false), :missing]
  expect asked.map(field => History.new(cow, 900).value_of(field, focus))
    == [:date(855), :truth(false), :truth(true), :date(900)]
}
