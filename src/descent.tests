import ./generated { Odd }
import ./habits { Style }
import ./limits { Sign }
import ./logbook { Incident, Peaks }
import ./road { Grade }
import ./truck { Mph, TopMph }
import ./samples { habit, high, hill, low, middle, posted }

fn incidents(run: Run) -> List<Incident> { run.log.events.map(event => event.incident) }

fn Trip.at_the_top(course: Course, style: Style) -> Trip {
  Trip { rig: Rig(course.truck, high, 35.0), driver: Driver(style) }
}

test "an easy run reaches the bottom, and trying stops doesn't disturb it" {
  run = drive(hill(1.05, 3), habit(middle, 35))
  expect run.ending == :bottom and run.log.events.is_empty() and run.points.size == 106
  for point in run.points {
    expect point.stop is :clean(_) and point.rig.mph.is_near(35.0, 0.001)
    expect 0.0 <= point.rig.feet - road.to_feet(point.mile) < 5.2
  }
}

test "riding the brakes ends in fade, and then a runaway" {
  run = drive(hill(12, 7), habit(middle, 35))
  expect incidents(run) == [:first_fade("b0"), :overspeed]
  expect run.log.has_faded() and run.ending == :engine_wrecked
}

test "a runaway that ends early has been checked at every point on its way" {
  // On the steeper grade, it ends on the very tick that it reaches mile 0.4.
  (grade, last_miles): (Grade, List<Int>) = each((7, [40, 41, 42, 43, 44, 45, 45]), (9, [40]))
  var course = hill(0.25, 4)
  course.road.extend(2, grade)
  run = drive(course, habit(middle, 30, [(0, :style(:no_brakes))]))
  expect run.ending == :engine_wrecked and 60.0 < run.final_point().rig.mph < 60.2
  expect run.points.map(point => point.mile.units) == List.filled_by(40, at => at) + last_miles
  expect run.points.all(point => 0.0 <= point.rig.feet - road.to_feet(point.mile) < 52.8)
}

test "the last point to stop doesn't rely on the brake of an engine that's wrecked" {
  var course = hill(2, 14, stroke: 2.4)
  course.truck.engine_brake_hp = 450
  course.truck.gears = [Gear { name: "7", top_mph: 33 }]
  cues: List<(Miles, Action)> = [(0, :engine_brake(true)), (0, :style(:no_brakes))]
  run = drive(course, habit(course.truck.gears[0], 30, cues))
  expect run.ending == :engine_wrecked and run.final_point().mile == 0.25
  expect run.final_point().stop == :impossible
  expect run.last_point_to_stop() is some(at) and run.points[at].mile == 0.24
}

test "a run ends as soon as the truck is below 1 mph" {
  run = drive(hill(1, 0), habit(low, 10, [(0, :style(:no_brakes))]))
  expect run.ending == :halted and 0.98 < run.final_point().rig.mph < 1.0
}

test "a slight overspeed is recorded once, though it's over by the next checked point" {
  run = drive(hill(0.1, 6), habit(middle, 40, [(0, :style(:snub(40.2, 30)))]))
  expect run.points.all(point => point.rig.mph <= 40.0)
  expect incidents(run) == [:overspeed] and 40.0 < run.log.events[0].mph < 40.2
}

test "holding a gear's top speed isn't an overspeed" {
  expect drive(hill(0.3, each(-1, 0, 6)), habit(middle, 40)).log.events.is_empty()
}

test "fanning ends in a warning, and then the spring brakes" {
  run = drive(hill(5, 6), habit(middle, 35, [(0, :style(:fan(35)))]))
  expect incidents(run) == [:low_air, :springs_on] and run.ending == :halted
}

test "the warning sounds again if the air recovers and is then spent again" {
  cues: List<(Miles, Action)> = [
    (0, :style(:fan(35))),
    (0.35, :style(:hold(35))),
    (2, :style(:fan(35))),
  ]
  run = drive(hill(5, 6), habit(middle, 35, cues))
  expect incidents(run) == [:low_air, :low_air, :springs_on]
  expect run.log.events[0].mile < 0.35 and run.log.events[1].mile > 2
}

test "a driver who turns to fanning or snubbing lets go if the truck is under that speed" {
  var course = hill(0.11, 8)
  course.truck.pounds = 30_000
  style: Style = each(:fan(30), :snub(30, 3))
  run = drive(course, habit(middle, 5, [(0.1, :style(style))]))
  expect run.ending == :bottom and 10.0 < run.final_point().rig.mph < 30.0
  expect run.final_point().rig.drums[0].work == run.points[10].rig.drums[0].work
}

type Tick = Int where 0 <= it <= 30

test "whatever the driver did before, a fan or a snub waits for its speed, and a snub is finished" (
  grades: [Grade; 2],
  earlier: Style,
  switch_at: Tick,
  speed: TopMph,
  is_snub: Bool,
  is_engine_brake_on: Bool,
) {
  var course = hill(0.03, grades[0])
  course.road.extend(0.01, grades[1])
  course.road.extend(1, 6)
  var trip = Trip.at_the_top(course, earlier)
  trip.act(course.truck, :engine_brake(is_engine_brake_on))
  for _ in 0..switch_at { trip.step_and_record(course) }

  lower: Mph = max(speed - 20, 2)
  trip.act(course.truck, :style(if is_snub { :snub(speed, lower) } else { :fan(speed) }))
  var is_due = false
  for _ in 0..100 {
    before = copy trip.rig
    if before.mph >= F64(speed) { is_due = true }
    if is_snub and before.mph <= F64(lower) { is_due = false }

    trip.step_and_record(course)
    if not is_due { expect trip.rig.air.applied_psi == 0.0 }

    // A snub slows the truck by 5 mph in 3 seconds, unless the air won't give that much.
    has_air_to_spare = trip.rig.air.applied_psi < before.air.tank_psi / 2.0
    if is_snub and is_due and has_air_to_spare { expect before.mph - trip.rig.mph > 0.166 }
  }
}

test "a downshift is refused until the truck has slowed for it" {
  cues: List<(Miles, Action)> = [
    (0.1, :shift(middle)),
    (0.2, :style(:hold(35))),
    (0.5, :shift(middle)),
  ]
  run = drive(hill(0.6, 4), habit(high, 50, cues))
  expect run.log.events.map(event => (event.mile.units, event.incident))
    == [(10, :shift_refused(middle)), (50, :shifted(middle))]
  expect run.points.map(point => point.rig.gear) == List.filled(50, high) + List.filled(11, middle)
}

test "the engine brake spares the drums" {
  run = drive(hill(0.3, 6), habit(low, 18, [(0, :engine_brake(true))]))
  expect run.points.all(point => point.rig.drums.all(drum => drum.work == 0.0))
}

test "the drums take over where the engine brake is switched off" {
  run = drive(hill(0.4, 6), habit(low, 18, [(0, :engine_brake(true)), (0.2, :engine_brake(false))]))
  expect run.points.map(point => point.rig.is_engine_brake_on) == List.filled_by(41, at => at < 20)
  expect run.points.map(point => point.rig.drums[0].work > 0.0) == List.filled_by(41, at => at > 20)
}

test "cues take effect at their own mile, in their order" {
  run = drive(
    hill(0.1, 0),
    habit(low, 18, [(0.03, :shift(high)), (0.03, :shift(middle)), (0.07, :shift(low))]),
  )
  expect run.log.events.map(event => (event.mile.units, event.incident))
    == [(3, :shifted(high)), (3, :shifted(middle)), (7, :shifted(low))]
}

// At 33 mph the truck lands exactly on mile 0.22, where dividing by 5,280 falls just short.
test "a shift isn't reported before its mile" {
  expect drive(hill(0.3, 0), habit(middle, 33, [(0.22, :shift(high))])).log.events[0].mile == 0.22
}

test "a climb that's too steep for the gear ends the run" {
  expect drive(hill(2, -8), habit(high, 40)).ending == :halted
}

test "the peaks take in the moments between checked points" {
  run = drive(hill(0.01, 6), habit(middle, 30, [(0, :style(:snub(30.3, 20)))]))
  expect 30.3 <= run.log.peaks.mph < 30.5 and run.points.all(point => point.rig.mph <= 30.0)

  cooling = drive(hill(0.1, 1), habit(middle, 35, [(0, :style(:hold(26)))]))
  expect cooling.points.all(point => point.rig.drums[0].degrees < cooling.log.peaks.degrees)
}

test "the peaks take in the first moment and the last, but no trial stop" {
  slowing = drive(hill(0.1, 0), habit(middle, 35, [(0, :style(:no_brakes))]))
  expect slowing.log.peaks == Peaks { mph: 35.0, degrees: 150.0 }

  runaway = drive(hill(2, 9), habit(middle, 30, [(0, :style(:no_brakes))]))
  expect runaway.ending == :engine_wrecked
    and runaway.log.peaks.mph == runaway.final_point().rig.mph
}

test "a limit that's broken only at the first moment, or only at the last, is recorded" {
  sign = Sign { mile: 0, mph: 30 }
  slowing = drive(
    posted(hill(0.1, 6), [(0, 30)]),
    habit(middle, 30.1, [(0, :shift(high)), (0, :style(:hold(20)))]),
  )
  expect incidents(slowing) == [:shifted(high), :over_speed_limit(sign)]

  // The engine is wrecked on the tick that the truck reaches mile 0.4.
  var course = posted(hill(0.25, 4), [(0.4, 30)])
  course.road.extend(2, 9)
  runaway = drive(course, habit(middle, 30, [(0, :style(:no_brakes))]))
  expect incidents(runaway) == [:overspeed, :over_speed_limit(Sign { ..sign, mile: 0.4 })]
}

test "a line that has just taken effect counts in the stop there, but hasn't moved the pedal yet" {
  at = each(0, 5)
  course = hill(0.1, 0)
  plain = drive(course, habit(middle, 35)).points[at]
  cued = drive(course, habit(middle, 35, [(Miles.units(at), :style(:drag(60)))])).points[at]
  expect cued.rig == plain.rig and cued.rig.air.applied_psi == 0.0
  expect plain.stop is :clean(long) and cued.stop is :clean(short) and short < long - 10
}

test "a trial stop breaks no limit" {
  // A stop from 60 mph adds over 60 F, and the truck gains speed before its brakes bite.
  course = posted(hill(0.01, 6), [(0, 60)], 200)
  expect drive(course, habit(high, 60)).log.events.is_empty()
}

test "the drum that's named is the first over the limit, and not the first listed" {
  var course = posted(hill(1, 6), [], 200)
  course.truck.brakes[7].stroke = 1
  expect incidents(drive(course, habit(middle, 35))) == [:over_drum_limit("b7", 200)]
}

test "any run is checked wherever it went, and no more than a tick late" (odd: Odd) {
  parsed = odd.lesson()
  run = drive(parsed.course, parsed.habits[0])
  miles = run.points.map(point => point.mile.units)
  expect miles.is_sorted()

  for hundredth in 0..=odd.stretches.sum(((length, _)) => length) {
    if F64(hundredth) * 52.8 < run.final_point().rig.feet { expect miles.has(hundredth) }
  }

  // Even a runaway goes under 27 ft in a tick.
  for point in run.points[..run.points.size - 1] {
    expect -0.001 < point.rig.feet - F64(point.mile.units) * 52.8 < 27.0
  }
}
