import ./road { Percent }
import ./samples { high, hill, low, middle, out_of_air }
import ./truck { Gear }

// A stop by a driver who wasn't about to brake.
fn stop_of(course: Course, rig: Rig) -> Stop { try_stop(course, rig, Driver(:no_brakes)) }

fn stop_from(course: Course, gear: Gear, mph: F64) -> Stop {
  stop_of(course, Rig(course.truck, gear, mph))
}

test "a cold stop on the level takes the distance that's worked out by hand" {
  // 44 ft of lag, and then 87.8 ft/s at 46,900 lb, or 18.9 ft/s each second, for 204 ft.
  expect stop_from(hill(1, 0), high, 60.0) is :clean(246..=250)
}

test "a stop has to fit in the room, to the foot" {
  course = hill(1, 6)
  :clean(feet) = stop_from(course, high, 60.0) else panic("cold brakes stop")
  expect stop_from(Course { ..course, stopping_feet: feet }, high, 60.0) == :clean(feet)
  expect stop_from(Course { ..course, stopping_feet: feet - 1 }, high, 60.0) == :impossible
}

test "speed that's gained before the brakes bite can overspeed the engine" {
  expect stop_from(hill(1, 6), middle, 39.0) is :clean(_)
  expect stop_from(hill(1, 6), middle, 39.9) is :overspeeding(_)
}

test "a pedal that's already down, or an engine brake that's on, shortens a stop" {
  course = hill(1, 6)
  coasting = Rig(course.truck, middle, 39.8)
  var pressed = copy coasting
  pressed.air.apply(20.0, 0.1)

  :overspeeding(plain) = stop_of(course, coasting) else panic("it gains speed in the lag")
  expect stop_of(course, pressed) is :clean(feet) and feet < plain
  expect stop_of(course, Rig { ..coasting, is_engine_brake_on: true }) is :clean(feet)
    and feet < plain
}

test "a stop begins with the pressure that it had or that the driver was about to use, if higher" {
  course = hill(1, 6)
  coasting = Rig(course.truck, high, 60.0)
  var pressed = copy coasting
  pressed.air.apply(20.0, 0.086)  // This takes as much air as these brakes do.

  // By hand, 20 psi is 6,000 lb of brakes, and 60 psi is 22,800. Over half a second they take off
  // 1.2 and 4.6 of 89 ft/s. At 17.2 ft/s each second, that saves 7 and 24 ft.
  :clean(plain) = stop_of(course, coasting) else panic("cold brakes stop")
  (rig, asked, saved) = each((coasting, 20, 7), (pressed, 10, 7), (pressed, 60, 24))
  expect try_stop(course, rig, Driver(:drag(asked))) is :clean(feet)
    and (plain - feet - saved).abs() <= 1
}

test "a stop isn't clean if a steeper stretch overspeeds the engine long after the brakes bite" {
  var course = hill(0.01, 0)
  course.road.extend(0.02, 25)
  course.road.extend(1, 0)
  course.truck.brakes.truncate(2)
  expect stop_from(course, middle, 35.0) is :clean(_)
  expect stop_from(course, middle, 38.0) is :overspeeding(_)
}

test "faded drums can't stop the truck" {
  course = hill(1, 6)
  var rig = Rig(course.truck, high, 60.0)
  for edit drum in rig.drums { drum.absorb(750.0 * 15_000.0, 0.0, 0.0) }
  expect stop_of(course, rig) == :impossible
}

test "low air makes a stop longer" {
  course = hill(1, 0)
  var rig = Rig(course.truck, high, 60.0)
  rig.air.apply(125.0, 1.0)
  rig.air.apply(0.0, 1.0)
  expect stop_of(course, rig) is :clean(430..=470)
}

test "creeping against the engine isn't a stop" {
  course = hill(1, 0.8, stroke: 4)
  creeping = Rig { ..Rig(course.truck, low, 2.0), is_engine_brake_on: true }
  expect stop_of(course, creeping) == :impossible
}

test "running out of speed on a climb is a stop only if the brakes can hold the truck" {
  mph = each(1.0, 15.0)
  expect stop_from(hill(1, -20), low, mph) is :clean(_)
  expect stop_from(hill(1, -20, stroke: 3), low, mph) == :impossible
}

test "a stop on a climb needs just the force that's worked out by hand" {
  // One cold brake gives 4,593 lb at 115 psi, and a 20% climb pulls with 18.9% of the weight.
  var course = hill(1, -20)
  course.truck.brakes.truncate(1)
  course.truck.pounds = 24_100
  expect stop_from(course, low, 10.0) is :clean(_)
  course.truck.pounds = 24_400
  expect stop_from(course, low, 10.0) == :impossible
}

test "the brakes have to hold the truck where it comes to rest, and not where it began" {
  var course = hill(0.01, 0)
  course.road.extend(1, -20)
  course.truck.brakes.truncate(1)
  expect stop_from(course, low, 5.0) is :clean(_)
  expect stop_from(course, high, 30.0) == :impossible
}

test "the spring brakes stop and hold a truck that's out of air" {
  course = hill(1, 10)
  expect stop_of(course, out_of_air(Rig(course.truck, high, 20.0))) is :clean(_)
}

type Presses = Int where 8 <= it <= 18
type Downgrade = Int where 0 <= it <= 10
type Cruise = Int where 5 <= it <= 60

test "however little air is left, a stop is no longer than the spring brakes alone would make it" (
  presses: Presses,
  percent: Downgrade,
  mph: Cruise,
) {
  course = Course { ..hill(2, Percent.units(100 * percent)), stopping_feet: 5280 }
  var start = Rig(course.truck, high, F64(mph))

  // The tanks are left with 22 to 58 psi.
  for _ in 0..presses {
    start.air.apply(125.0, 0.1)
    start.air.apply(0.0, 0.1)
  }

  var sprung = copy start
  for _ in 0..5 { sprung.step(course, :neither) }
  sprung = out_of_air(sprung)
  while sprung.mph > 0.0 { sprung.step(course, :neither) }

  expect stop_of(course, start) is :clean(feet) and F64(feet) <= sprung.feet.ceil()
}
