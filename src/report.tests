// The report's wording. any_lesson.tests and main.tests check whole reports.
import ./habits { Habit }
import ./samples { hill, posted }
import ./truck { Gear, Speed }

test "each gear's row says why it does or doesn't work" {
  habit = samples.habit(Gear { name: "3", top_mph: 20 }, 18, [(0, :engine_brake(true))])
  works = Trial { habit, flaw: none, has_faded: false, hottest_degrees: 400.0 }
  fades = Trial { ..works, has_faded: true, hottest_degrees: 612.4 }
  flaws: List<Flaw> = [
    :no_stop(:at(1)),
    :stop_overspeeds(:at(2)),
    :overspeeds(3.5),
    :unfinished(0.04),
    :low_air(1.04),
    :over_drum_limit(2.77),
    :over_speed_limit(0),
    :too_high(25),
    :lugs(1.71),
  ]
  trials = [works, fades][..] + flaws.map(flaw => Trial { ..fades, flaw })
  expect gear_choice(hill(4, 6), Advice { trials, recommended: fades, highest_without_fade: none })
    .ends_with("""
      gear   mph  hottest F  result
         3  18.0        400  works
         3  18.0        612  works, but the drums fade
         3  18.0        612  can't stop at mile 1
         3  18.0        612  a stop at mile 2 overspeeds the engine
         3  18.0        612  overspeeds the engine at mile 3.5
         3  18.0        612  doesn't get past mile 0.04
         3  18.0        612  low air at mile 1.04
         3  18.0        612  over the drum limit at mile 2.77
         3  18.0        612  over the speed limit at mile 0
         3  18.0        612  too high for the 25 mph limit
         3  18.0        612  lugs the engine at mile 1.71

      Highest workable gear: 3, at 18.0 mph.
      Its drums fade, which leaves less for an emergency. No listed gear works without
      fade.

      To see it driven, add these lines to the lesson:
      habit Recommended
        start in gear 3 at 18.0 mph
        engine brake on

      """)
}

test "a held speed that varies is given as its lowest and highest" {
  course = posted(hill(10, 7), [(0, 20), (1, 40), (5, 35)])
  text = gear_choice(course, advice.advise(course))
  expect text.contains("held all the way down, within the speed limits, with")
  expect text.contains("   low          18.0  ") and text.contains("middle  20.0 to 36.0  ")
  expect text.contains("Highest workable gear: middle, at 20.0 to 36.0 mph.\n")
}

test "the printed habit has a hold line only where the held speed changes" {
  course = posted(hill(20, 3), [(0.3, 30), (0.8, 55), (1.2, 25), (10, 40), (12, 50)])
  expect recommended_habit(advice.advise(course).trials[1]).lines()[2..] == [
    "  start in gear middle at 30.0 mph",
    "  engine brake on",
    "  at mile 0.7 hold 25.0 mph",
    "  at mile 10 hold 36.0 mph",
  ]
}

test "the habits are compared in order, and a wrecked engine doesn't read as a pass" {
  habits = [
    Habit { ..samples.habit(samples.middle, 30, [(0, :style(:no_brakes))]), name: "Coasts" },
    Habit { ..samples.habit(samples.high, 20), name: "Lugs" },
    Habit { ..samples.habit(samples.high, 20.1), name: "Just over" },
  ]
  text = render(Lesson { course: posted(hill(3, 7), [(0, 20)]), habits })
  expect text.contains("""
    Comparing the habits
    ====================
    habit      minutes  top mph  hottest F  result
    Coasts         0.4     60.0        150  a stop at mile 0.08 overspeeds the engine
    Lugs           9.0     20.0        583  works, but the drums fade
    Just over      9.0     20.1        583  over the speed limit at mile 0

    Choosing a gear
    """)
  expect not render(Lesson { course: hill(0.1, 3), habits: [] }).contains("Comparing")
}

type Outcome = clean | overspeeding | impossible

// A made-up run that ends early, either on reaching mile 0.03 or short of it.
test "both tables name the first stop at fault, and never a mile where the stop was clean" (
  outcomes: [Outcome; 4],
  ends_short: Bool,
) {
  course = hill(0.03, 3)
  var run = descent.drive(course, samples.habit(samples.middle, 30))
  run.ending = :engine_wrecked
  if ends_short { run.points[3].mile = 0.02 }
  for at, outcome in outcomes {
    run.points[at].stop = match outcome {
      :clean => :clean(90)
      :overspeeding => :overspeeding(90)
      :impossible => :impossible
    }
  }

  fault = run.points.first_where(point => point.stop is not :clean(_)) else return
  at_that_mile = run.points.first_where(point => point.mile == fault.mile) else panic("it has one")
  word = if at_that_mile.stop is :clean(_) { "just past" } else { "at" }
  place = "{word} mile {F64(fault.mile)}"
  verdict = if fault.can_stop() {
    "a stop {place} overspeeds the engine"
  } else {
    "can't stop {place}"
  }

  expect habit_row("Any", run).last() == verdict

  var gears = advice.advise(course)
  gears.trials[0].flaw = advice.find_flaw(run)
  expect gear_choice(course, gears).contains("  {verdict}\n")
}

test "a brake is out of adjustment only past 2 in" {
  var course = hill(1, 6, stroke: 2)
  course.truck.brakes[3].stroke = 2.001
  expect introduction(course).ends_with(" stroke: b3.\n")
}

test "the opening lists the limits that the lesson has" {
  course = hill(2, 6)
  plain = introduction(course)
  expect introduction(posted(course, [], 1000)) == plain + "Drum limit: 1000 F.\n"
  expect introduction(posted(course, [(0.5, 30)])) == plain + "Speed limit: 30 mph from mile 0.5.\n"
  expect introduction(posted(course, [(0, 45), (1, 25)], 450))
    == plain + "Speed limit: 45 mph from mile 0, 25 mph from mile 1.\nDrum limit: 450 F.\n"
}

test "the opening gives the markers after any limits" {
  (tenths, words) = each((1, "0.1 miles"), (10, "1 mile"), (15, "1.5 miles"), (50, "5 miles"))
  course = posted(hill(0.1, 3), [(0, 45)], 450)
  expect render(Lesson { course, habits: [], marker_spacing: markers.Gap.units(tenths) })
    .starts_with("{introduction(course)}Markers: every {words}.\n\n")
}
