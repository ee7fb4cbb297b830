fn dip() -> Road {
  var road = Road(0.25, 6)
  road.extend(0.05, 0)
  road.extend(0.12, -2)
  road
}

test "each stretch has its grade, and the last goes on past the bottom" {
  expect [0.0, 1319.0, 1320.0, 1600.0, 99_000.0].map(feet => dip().grade_at(feet).units)
    == [600, 600, 0, -200, -200]
}

test "a place is given the last hundredth of a mile that it has reached" {
  for hundredths in 1..=20_000 {
    mile = Miles.units(hundredths)
    expect to_miles(to_feet(mile)) == mile and to_miles(to_feet(mile) + 52.7) == mile
    expect to_miles(to_feet(mile) - 0.001) == mile - 0.01
  }
}

test "the top and each hundredth of a mile are checked once" {
  expect dip().checked_miles().map(mile => mile.units) == List.filled_by(43, at => at)
  expect Road(0.01, 6).checked_miles().map(mile => mile.units) == [0, 1]
}
