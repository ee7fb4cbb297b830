// Slow, plain versions of the program's rules, for tests to compare it with. Keep them apart from
// the code that they check, or one slip would change both.
import ./habits { Driver, Habit }
import ./markers { Spacing }
import ./motion { Course, Rig }
import ./road { Miles }
import ./runs { Run }
import ./truck { Gear, Speed }

// Drives a habit to the bottom with none of descent's or limits' code. It gives the top speed and
// the hottest drum, as they'd be printed, and whether a limit was broken or the air ran low.
pub fn replay(course: Course, habit: Habit) -> (Text, Text, Bool) {
  var rig = Rig(course.truck, habit.gear, F64(habit.mph)), driver = Driver(:hold(habit.mph))
  var cues = habit.cues[..], top = 0.0, hottest = 0.0, is_at_fault = false
  loop {
    top = max(top, rig.mph)
    for drum in rig.drums { hottest = max(hottest, drum.degrees) }
    sign = course.limits.signs.last_where(posting => F64(posting.mile) * 5280.0 <= rig.feet)
    if sign is some(last) and rig.mph > F64(last.mph) + 0.05 { is_at_fault = true }
    if course.limits.drum_degrees is some(limit) and hottest.round() > F64(limit) {
      is_at_fault = true
    }

    if rig.air.tank_psi < 60.0 { is_at_fault = true }
    if rig.feet >= F64(course.road.length()) * 5280.0 { break }

    while cues.first() is some(cue) and F64(cue.mile) * 5280.0 <= rig.feet {
      match cue.action {
        :style(style) => driver = Driver(style)
        :engine_brake(is_on) => rig.is_engine_brake_on = is_on
        :shift(gear) => if not course.truck.overspeeds(gear, rig.mph) { rig.gear = gear }
      }

      cues = cues[1..]
    }

    rig.step(course, driver.pedals(course, rig))
  }

  (top.to_fixed(1), hottest.to_fixed(0), is_at_fault)
}

// Drives a gear with no signs by a plain loop, and gives the place where its speed first prints as
// less than half of its top speed.
pub fn first_below_half(course: Course, gear: Gear) -> Miles? {
  mph = Speed.units(gear.top_mph.units * 9 / 10)
  var rig = Rig { ..Rig(course.truck, gear, F64(mph)), is_engine_brake_on: true }
  var driver = Driver(:hold(mph))
  while rig.feet < F64(course.road.length()) * 5280.0 {
    rig.step(course, driver.pedals(course, rig))
    shown = Speed.read(rig.mph.to_fixed(1)) else panic("it's a speed")
    if shown * 2 < gear.top_mph { return road.to_miles(rig.feet) }
  }

  none
}

// The last sentence of an account, with none of markers' code. It names the last marker at or
// before the last point, and is none where the sentence is as it would be without markers.
pub fn marker_sentence(run: Run, spacing: Spacing, bottom: Miles) -> Text? {
  lost = try run.points.find_where(point => point.stop is :impossible)
  if lost == 0 { return none }

  last = run.points[lost - 1].mile.units
  var places = List<Int>()
  for place in 0..=bottom.units by spacing.units * 10 { places.push(place) }

  marker = places.last_where(place => place <= last) else panic("one is at the top")
  tried = run.points.first_where(point => point.mile.units == marker) else panic("it's checked")
  distance = match tried.stop {
    :clean(feet) => "{feet.with_commas()} ft"
    :overspeeding(feet) => "{feet.with_commas()} ft, overspeeding"
    :impossible => panic("the stop isn't lost yet")
  }

  "Last point where it could still stop: the mile {F64(marker) / 100.0} marker, in {distance}."
}
