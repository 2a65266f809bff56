import ./samples { day, treated }

test "milk is held from the first dose through the last day of withholding" {
  course = [treated(day("2026-12-28"), day("2026-12-30"), 4)]
  expect not is_on_hold(course, day("2026-12-27"))
  expect is_on_hold(course, day(each("2026-12-28", "2026-12-29", "2026-12-31", "2027-01-03")))
  expect not is_on_hold(course, day("2027-01-04"))
  expect milk_clear_on(course, day("2026-12-28")) == day("2027-01-04")
}

test "with no withholding period, only the days of dosing are held" {
  expect is_on_hold([treated(10, 10, 0)], 10)
  expect not is_on_hold([treated(10, 10, 0)], 11)
}

test "a later, shorter treatment doesn't cut a hold short" {
  both = [treated(10, 10, 30), treated(12, 12, 2)]
  expect holds(both, 14) == both
  expect holds(both, 15) == [both[0]]
  expect milk_clear_on(both, 15) == 41
}

test "a cow that hasn't been treated yet has no hold" {
  expect not is_on_hold([], 5)
  expect milk_clear_on([treated(10, 10, 30)], 9) is none
}
