import ./days { last_day }
import ./samples { bred, treated }

test "an answer that doesn't fit is a failure" {
  expect calculate(:add, :date(last_day - 1), :duration(1)) == :date(last_day)
  expect calculate(:add, :date(last_day), :duration(1)) fails OutOfRange {}
  expect calculate(:multiply, :count(1 << 62), :duration(2)) fails OutOfRange {}
}

test "each comparison, below, at and above its boundary" {
  holding = [Day(0), Day(1), Day(2)].map(day => {
    Comparison.all
      .filter(operator => compare(operator, :date(day), :date(1)))
      .map(each => each.symbol)
      .join(" ")
  })

  expect holding.join(", ") == "!= < <=, = <= >=, != > >="
}

expect not compare(each(Comparison.all), :missing, each(Value.missing, Value.count(0)))
expect compare(:equal, :text("Pen G"), :text("pen g"))
expect compare(:unequal, :truth(true), :truth(false))

test "each function, of a series and of an empty one" {
  items: List<Value> = [:duration(3), :duration(9), :duration(1), :duration(4)]
  expect Function.all.map(function => summarize(function, :series(:duration, items))) == [
    :count(4),
    :truth(true),
    :duration(3),
    :duration(4),
    :duration(1),
    :duration(9),
    :duration(17),
  ]
  expect Function.all.map(function => summarize(function, :series(:duration, [])))
    == [:count(0), :truth(false), :missing, :missing, :missing, :missing, :duration(0)]
}

test "gathering keeps repeated values, but not a repeated record" {
  expect gather(:count, [:count(2), :missing, :count(2)]) == :series(:count, [:count(2), :count(2)])

  early = Value.treatment(treated(1, 1, 50))
  late = Value.treatment(treated(9, 9, 50))
  both = Value.series(:treatment, [early, late])
  expect gather(:treatment, [both, both]) == both
}

test "gathered records are oldest first, and then in the order of their lines" {
  breedings = [bred(4), Breeding { ..bred(5), line: 3 }, Breeding { ..bred(5), line: 4 }].map(
    breeding => Value.breeding(breeding)
  )
  expect gather(:breeding, breedings.reversed()) == :series(:breeding, breedings)

  // The last two are alike but for their lines, and are still two treatments.
  treatments = [treated(4, 9, 9), treated(5, 5, 0), Treatment { ..treated(5, 5, 0), line: 3 }].map(
    treatment => Value.treatment(treatment)
  )
  expect gather(:treatment, treatments.reversed()) == :series(:treatment, treatments)
}
