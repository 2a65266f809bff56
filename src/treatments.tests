import ./samples { day, treated, tubed }

test "milk is held from the first dose through the last day of withholding" {
  course = [treated(day("2026-12-28"), day("2026-12-30"), 4)]
  expect not is_on_hold(course, day("2026-12-27"))
  expect is_on_hold(course, day(each("2026-12-28", "2026-12-29", "2026-12-31", "2027-01-03")))
  expect not is_on_hold(course, day("2027-01-04"))
  expect milk_clear_on(course, day("2026-12-28")) == day("2027-01-04")
}

test "with no withholding period, only the days of dosing are held" {
  expect is_on_hold([treated(10, 10, 0)], 10)
  expect not is_on_hold([treated(10, 10, 0)], 11)
}

test "a later, shorter treatment doesn't cut a hold short" {
  both = [treated(10, 10, 30), treated(12, 12, 2)]
  expect holds(both, 14) == both
  expect holds(both, 15) == [both[0]]
  expect milk_clear_on(both, 15) == 41
}

test "a cow that hasn't been treated yet has no hold" {
  expect not is_on_hold([], 5)
  expect milk_clear_on([treated(10, 10, 30)], 9) is none
}

test "milk is held without a break through the later of a treatment's two periods" {
  (days, calving, clear) = each((4, 70, 75), (0, 70, 71), (4, 56, 61), (4, 55, 60), (4, 10, 60))
  tube = [tubed(10, 49, days, calving)]
  for today in 0..100 { expect is_on_hold(tube, today) == (10 <= today < clear) }
  expect milk_clear_on(tube, calving) == clear
}

test "until she calves she's on hold with no clear day, whatever else she has had" {
  calving: Day? = each(none, 501)
  both = [tubed(10, 49, each(0, 4), calving), treated(12, 12, 2)]
  expect holds(both, 500) == [both[0]]
  expect both[0].clear_on(500) is none
  expect milk_clear_on(both, 500) is none
}

test "a treatment that hasn't begun doesn't take away her clear day" {
  expect milk_clear_on([treated(2, 2, 2), tubed(10, 49, 4, none)], 9) == 5
}
