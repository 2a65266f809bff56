import ./samples { bred, calved_on, treated, tubed }

const heifer = Cow { tag: "1", born: 0 }

fn breeding_dates(cow: Cow, today: Day) -> List<List<Day>> {
  of(cow, today).map(lactation => lactation.breedings.map(breeding => breeding.date))
}

fn treatment_counts(cow: Cow, today: Day) -> List<Int> {
  of(cow, today).map(lactation => lactation.treatments.size)
}

test "a heifer has one lactation, which starts at her birth" {
  expect of(heifer, 10) == [Lactation { calved: none, ended: none, breedings: [], treatments: [] }]
}

test "records in any order are divided at each calving" {
  cow = Cow {
    ..heifer,
    calvings: calved_on([200, 100]),
    breedings: [bred(250), bred(160), bred(50), bred(140)],
  }

  expect breeding_dates(cow, 300) == [[50], [140, 160], [250]]
  expect breeding_dates(cow, 150) == [[50], [140]]
}

test "a breeding on the day of a calving stays with the lactation that ends" {
  cow = Cow { ..heifer, calvings: calved_on([100]), breedings: [bred(100), bred(101)] }
  expect breeding_dates(cow, 101) == [[100], [101]]
}

test "of two breedings on one day, the one that's lower in its file is the later" {
  upper = Breeding { ..bred(50), line: 3, sire: "Bolt" }
  lower = Breeding { ..bred(50), line: 4, sire: "Atlas" }
  earlier = Breeding { ..bred(49), line: 5 }
  breedings: List<Breeding> = each([upper, lower, earlier], [earlier, lower, upper])
  expect of(Cow { ..heifer, breedings }, 60)[0].breedings == [earlier, upper, lower]
}

test "treatments go by their first doses, and then by their lines" {
  upper = Treatment { ..treated(50, 55, 9), line: 3 }
  lower = Treatment { ..treated(50, 50, 0), line: 4 }
  earlier = Treatment { ..treated(49, 58, 20), line: 5 }
  treatments: List<Treatment> = each([upper, lower, earlier], [earlier, lower, upper])
  expect of(Cow { ..heifer, treatments }, 60)[0].treatments == [earlier, upper, lower]
}

test "twins are one calving" {
  expect of(Cow { ..heifer, calvings: calved_on([100, 100]) }, 100).size == 2
}

test "a treatment is in each lactation whose milk it holds" {
  cow = Cow { ..heifer, calvings: calved_on([100]) }
  expect treatment_counts(Cow { ..cow, treatments: [treated(90, 90, 9)] }, 200) == [1, 0]
  expect treatment_counts(Cow { ..cow, treatments: [treated(90, 90, 10)] }, 200) == [1, 1]
  expect treatment_counts(Cow { ..cow, treatments: [treated(100, 100, 3)] }, 200) == [0, 1]
}

test "a treatment that began on the day before a calving is in the lactation that ends" {
  cow = Cow { ..heifer, calvings: calved_on([100]) }
  expect treatment_counts(Cow { ..cow, treatments: [treated(99, 99, 0)] }, 200) == [1, 0]
  expect treatment_counts(Cow { ..cow, treatments: [treated(99, 100, 0)] }, 200) == [1, 1]
}

test "a long hold is in the lactations that it passes through" {
  cow = Cow { ..heifer, calvings: calved_on([100, 200, 300]), treatments: [treated(99, 99, 200)] }
  expect treatment_counts(cow, 400) == [1, 1, 1, 0]
}

test "days after calving carry a treatment into each lactation that they reach" {
  cow = Cow { ..heifer, calvings: calved_on([100, 200]) }
  expect treatment_counts(Cow { ..cow, treatments: [tubed(50, 1, each(0, 99), 100)] }, 300)
    == [1, 1, 0]
  expect treatment_counts(Cow { ..cow, treatments: [tubed(50, 1, 100, 100)] }, 300) == [1, 1, 1]
  expect treatment_counts(Cow { ..cow, treatments: [tubed(201, 1, 4, none)] }, 300) == [0, 0, 1]
}

type Early = Int where 0 <= it <= 12  // With so few days, events often fall on the same one.

test "a breeding is in just the lactation numbered by the calvings before it" (
  calvings: List<Early>,
  dates: List<Early>,
  today: Early,
) {
  cow = Cow {
    ..heifer,
    calvings: calved_on(calvings.map(day => day)),
    breedings: dates.map(date => bred(date)),
  }

  calving_days = Set.of(calvings)
  found = breeding_dates(cow, today)
  expect found.size == 1 + calving_days.count(calving => calving <= today)
  for number, in_lactation in found {
    expected = dates.filter(date => {
      date <= today and calving_days.count(calving => calving < date) == number
    })

    expect in_lactation == expected.sorted().map(date => date)
  }
}
