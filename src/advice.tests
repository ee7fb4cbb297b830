import ./generated { Odd }
import ./limits { Sign }
import ./motion { Rig }
import ./road { Grade, Percent }
import ./logbook { Incident }
import ./models { first_below_half }
import ./samples { high, hill, low, middle, posted }
import ./truck { Horsepower, Speed, Truck }

fn recommended(course: Course) -> Gear? { advise(course).recommended?.gear() }

test "a harder hill needs a lower gear" {
  expect recommended(hill(1, 3)) == high

  // By hand, high's drums reach 565 F after 5 miles and 890 F after 10, where middle's reach 620 F.
  expect recommended(hill(5, 7)) == high
  expect recommended(hill(10, 7)) == middle
  expect recommended(hill(6, 10)) == low
}

test "the highest gear is the fastest, however they're listed" {
  var course = hill(0.2, 3)
  course.truck.gears = [middle, high, low]
  expect recommended(course) == high
}

test "a gear is tried at 90% of its top speed, with the engine brake on" {
  course = hill(0.3, 6)
  points = trial_run(course, Gear { name: "odd", top_mph: 40.5 }).points
  expect points.all(point => point.rig.is_engine_brake_on and point.rig.mph.is_near(36.4, 0.001))
}

test "a trial has slowed by a lower sign, and doesn't speed up before a higher one" {
  course = posted(hill(1.5, 6), [(0, 35), (0.7, 25), (1, 55)])
  speeds = trial_run(course, middle).points.map(point => point.rig.mph)
  expect speeds[..=20].all(mph => mph.is_near(35.0, 0.001))
  expect speeds[30..=100].all(mph => mph.is_near(25.0, 0.001))
  expect speeds[110..].all(mph => mph.is_near(36.0, 0.001))
}

test "of two gears with one top speed, the first listed is recommended" {
  var course = hill(0.2, 3)
  twin = Gear { ..high, name: "twin" }
  course.truck.gears = [low, twin, high]
  expect recommended(course) == twin
}

test "a gear that the engine holds isn't recommended if the brakes can't stop the truck" {
  advice = advise(hill(0.3, 6, stroke: 3))
  expect advice.recommended is none and advice.highest_without_fade is none
  expect advice.trials.all(trial => trial.flaw == :no_stop(:at(0)))
}

// The climb slows the truck, so the driver is still on the throttle at the crest.
test "a gear isn't recommended if the stop would overspeed the engine" {
  var course = hill(0.01, -22)
  course.road.extend(0.01, 25)
  crawler = Gear { name: "crawler", top_mph: 10 }
  course.truck.engine_brake_hp = 0
  course.truck.gears = [crawler]
  expect trial_run(course, crawler).log.events.is_empty()
  expect try_gear(course, crawler).flaw == :stop_overspeeds(:at(0.01))
  expect recommended(course) is none
}

// The dips leave the tanks just above the compressor's cut-in, and the climb slows the truck. It
// then takes the last grade short of air, and is too fast until the compressor catches up.
test "a gear isn't recommended if it overspeeds only between checked points" {
  var course = hill(0.01, 3)
  for at in 1..32 {
    course.road.extend(0.01, if at % 2 == 0 { 3 } else { 0 })
  }

  last_grades: List<Grade> = [-11, 13.3, 0]
  for grade in last_grades { course.road.extend(0.01, grade) }

  crawler = Gear { name: "crawler", top_mph: 3 }
  course.truck = Truck { ..course.truck, pounds: 500_000, engine_brake_hp: 0, gears: [crawler] }
  course.truck.brakes.append(copy course.truck.brakes[..5])

  run = trial_run(course, crawler)
  expect run.ending == :bottom and run.points.all(point => point.stop is :clean(_))
  expect try_gear(course, crawler).flaw == :overspeeds(0.33)
  expect recommended(course) is none
}

test "a gear isn't recommended if it stalls on a climb before the descent" {
  var course = hill(1, -7)
  course.road.extend(0.2, 6)
  expect try_gear(course, high).flaw is some(:unfinished(_))
  expect recommended(course) == low
}

test "a gear's hottest drum and its fade are reported, though the drums cool before the bottom" {
  var course = hill(5, 7)
  course.truck.brakes[0].stroke = 3
  at_the_foot = try_gear(course, high)
  course.road.extend(10, 0)

  bottom = trial_run(course, high).final_point().rig
  expect bottom.drums.all(drum => drum.degrees < 450.0)
  expect try_gear(course, high) == at_the_foot
  expect at_the_foot.has_faded and at_the_foot.hottest_degrees.is_near(612.0, 5.0)
}

test "a workable gear that fades comes with one that doesn't" {
  advice = advise(hill(10, 7))
  expect advice.recommended is some(best) and best.gear() == middle and best.has_faded
  expect advice.trials[1].hottest_degrees.is_near(620.0, 5.0)
  expect advice.highest_without_fade?.gear() == low
}

test "a gear isn't recommended if its low air warning sounds, though the lesson has no limits" {
  var course = hill(0.01, 8)
  for at in 1..150 {
    course.road.extend(0.01, if at % 2 == 0 { 8 } else { 0 })
  }

  expect try_gear(course, high).flaw is some(:low_air(_))
  expect recommended(course) == middle
}

test "a gear is ruled out just when its hottest drum is over the drum limit" {
  expect try_gear(hill(5, 7), high).hottest_degrees.round() == 565.0
  expect recommended(posted(hill(5, 7), [], 565)) == high
  expect recommended(posted(hill(5, 7), [], 564)) == middle
}

test "a gear isn't recommended if half a mile is too short to slow for a sign" {
  var course = posted(hill(1.1, 0), [(1, 60)])
  fastest = Gear { name: "fastest", top_mph: 120 }
  course.truck.gears = [high, fastest]
  course.truck.pounds = 40_000
  course.truck.engine_brake_hp = 0
  expect try_gear(course, fastest).flaw == :over_speed_limit(1)
  expect recommended(course) == high
}

test "a gear may go up to twice the lowest limit, wherever that's posted, and no further" {
  var course = posted(hill(1, 3), [(0, 55), (0.8, 20), (0.9, 55)])
  course.truck.gears = [middle, Gear { name: "higher", top_mph: 40.1 }]
  advice = advise(course)
  expect advice.trials[1].flaw == :too_high(20)
  expect advice.recommended?.gear() == middle and advice.highest_without_fade?.gear() == middle
}

test "a gear that's too high is told of any other flaw instead" {
  expect try_gear(posted(hill(1, 7), [(0, 20)], 200), high).flaw is some(:over_drum_limit(_))
}

test "lugging on a climb ranks after every other reason, a sign that's too low included" {
  var course = hill(0.13, -20)
  course.road.extend(1, 7)
  expect try_gear(course, high).flaw is some(:lugs(_))
  expect try_gear(posted(course, [(1.1, 34)]), high).flaw == :too_high(34)
  expect try_gear(posted(course, [], 200), high).flaw is some(:over_drum_limit(_))
}

test "flaws are ranked by their kind, and each has the mile where it first happened" {
  var run = descent.drive(hill(0.1, 3), samples.habit(middle, 30))
  ranks: List<(Incident, Flaw)> = [
    (:over_speed_limit(Sign { mile: 0, mph: 25 }), :over_speed_limit(0)),
    (:over_drum_limit("b0", 200), :over_drum_limit(0.02)),
    (:low_air, :low_air(0.04)),
    (:overspeed, :overspeeds(0.06)),
  ]
  for (incident, flaw) in ranks {
    for _ in 0..2 {
      feet = road.to_feet(Miles.units(run.log.events.size))
      run.log.record(Rig { ..run.points[0].rig, feet }, incident)
    }

    expect find_flaw(run) == flaw

    // Of these, only an overspeed comes before not reaching the bottom.
    expect find_flaw(Run { ..run, ending: :halted })
      == if incident is :overspeed { flaw } else { :unfinished(0.1) }
  }
}

type Crest = Int where 3 <= it <= 20
type Climb = Int where 8 <= it <= 20
type Tall = Int where 300 <= it <= 800

test "over any crest, the advice is the highest gear that never falls below half of its top speed" (
  hundredths: Crest,
  percent: Climb,
  tenths: [Tall; 3],
) {
  var course = hill(Miles.units(hundredths), Percent.units(-100 * percent))
  course.road.extend(0.02, 6)
  course.truck.gears =
    List.filled_by(3, at => Gear { name: "{at}", top_mph: Speed.units(tenths[at]) })
  pulling = course.truck.gears.filter(gear => first_below_half(course, gear) is none)
  expect recommended(course)?.top_mph == pulling.map(gear => gear.top_mph).max()
  for gear in course.truck.gears {
    if try_gear(course, gear).flaw is some(:lugs(mile)) {
      expect mile == first_below_half(course, gear)
    }
  }
}

type Downgrade = Grade where 0 <= it <= 20
type SlowMph = Speed where 3 <= it <= 20

// Ten cold brakes hold this truck on any of these grades, with air to spare.
test "a gear that the driver holds at a steady speed isn't refused, however the grade changes" (
  grades: [Downgrade; 3],
  top_mph: SlowMph,
  engine_brake_hp: Horsepower,
) {
  var course = hill(0.01, grades[0])
  for grade in grades[1..] { course.road.extend(0.01, grade) }
  course.truck.engine_brake_hp = engine_brake_hp
  gear = Gear { name: "slow", top_mph }
  expect trial_run(course, gear).log.peaks.mph < F64(trial_mph(gear)) + 0.001
  expect try_gear(course, gear).flaw is none
}

// The bound is worked out here from the brakes' best case, with none of the simulation's code.
test "no gear is recommended if even cold brakes couldn't hold the truck" (odd: Odd) {
  gentlest = odd.stretches.map(((_, grade)) => F64(grade.abs())).min() else panic("has three")
  angle = (gentlest / 100.0).atan()
  pull = F64(odd.pounds) * (angle.sin() - 0.007 * angle.cos())
  best_force = 42.0 * 125.0 * F64(odd.strokes.count(stroke => stroke < 2.75))
  expect pull <= best_force or advise(odd.lesson().course).recommended is none
}
