import ./limits { PostedMph }
import ./samples { hill, posted }

fn legs_for(signs: [(Miles, PostedMph)], cruising_mph: Mph) -> Text {
  planned = legs(posted(hill(9, 6), signs).limits, cruising_mph)
  planned.map(leg => "{leg.mile}: {leg.mph}").join(", ")
}

test "the driver slows half a mile before a lower sign, and speeds up on reaching a higher one" {
  expect legs_for([(0, 45), (1.5, 25), (2, 45)], 32.4) == "0.00: 32.4, 1.00: 25.0, 2.00: 32.4"
}

test "a sign in the first half mile sets the starting speed" {
  expect legs_for([(0.5, 25)], 45) == "0.00: 25.0"
  expect legs_for([(0.51, 25)], 45) == "0.00: 45.0, 0.01: 25.0"
}

test "there's one leg if no sign is below the cruising speed" {
  expect legs_for([], 45) == "0.00: 45.0" and legs_for([(1, 45), (2, 60)], 45) == "0.00: 45.0"
}

test "the driver doesn't speed up between two low signs that are close" {
  expect legs_for([(0, 30), (1, 55), (1.5, 30)], 45) == "0.00: 30.0"
}

type Gap = Int where 1 <= it <= 70

// The model works in hundredths of a mile, and looks at every sign from every one of them.
test "the legs hold the lowest of the cruising speed, the limit and any sign within half a mile" (
  gaps: [(Gap, PostedMph); 6],
  cruising_mph: Mph,
) {
  var signs = List<(Miles, PostedMph)>(), place = -1
  for (gap, mph) in gaps {
    place += gap
    signs.push((Miles.units(place), mph))
  }

  var expected = List<(Int, Int)>()
  for here in 0..500 {
    var tenths: List<Int> = [cruising_mph.units]
    if signs.last_where(((mile, _)) => mile.units <= here) is some((_, mph)) {
      tenths.push(mph * 10)
    }

    for (mile, mph) in signs {
      if here < mile.units <= here + 50 { tenths.push(mph * 10) }
    }

    held = tenths.sorted()[0]
    if expected.last()?.1 != held { expected.push((here, held)) }
  }

  planned = legs(posted(hill(5, 6), signs).limits, cruising_mph)
  expect planned.map(leg => (leg.mile.units, leg.mph.units)) == expected
}
