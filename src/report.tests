// These tests take whole lessons from their text to their report.
import ./generated { AnyLesson, Hundredths, Odd, Runaway, School, Tenths }
import ./habits { Driver, Habit, PedalPsi }
import ./limits { Limits, PostedMph }
import ./lines
import ./motion { Rig }
import ./road { Grade, Miles }
import ./samples { hill, long_grade, posted }
import ./script
import ./truck { Gear, Horsepower, Mph, Pounds, Speed, TopMph }

test "any lesson gets a report, with one verdict and no broken number" (odd: Odd) {
  text = render(odd.lesson())
  expect text.contains("Highest workable gear") != text.contains("No gear is recommended")
  expect not text.contains("NaN") and not text.contains("inf")
  expect text.words().all(word => word == "-" or not word.starts_with("-"))
}

// Whether the printed account is of a truck that got down, always able to stop, with no overspeed,
// no low air and no lugging.
fn reads_as_safe(course: Course, gear_name: Str, mph: Str) -> Bool {
  text = "habit Student\nstart in gear {gear_name} at {mph} mph\nengine brake on"
  student = script.parse_habits(course, lines.split(text))[0]
  run = descent.drive(course, student)
  story = account.render(course, student.name, run)
  story.contains("reaches the bottom")
    and story.contains("A stop is possible at every checked point")
    and not story.contains("over its limit")
    and not story.contains("low air warning")
    and not run.points.any(point => point.stop is :overspeeding(_))
    and samples.first_below_half(course, student.gear) is none
}

test "a student who copies the printed advice is safe, and isn't in any higher gear" (odd: Odd) {
  course = odd.lesson().course
  var advised_top: Speed = 0
  if render(Lesson { course, habits: [] }).cut_text("Highest workable gear: ").1 is some(rest) {
    [name, "at", mph, "mph.", ..] = rest.words().list() else panic("it gives a gear and a speed")
    expect reads_as_safe(course, name.trim_suffix(","), mph)
    advised_top = odd.gears[name.trim_suffix(",").to_int() else panic("gears are numbered")]
  }

  for at, top in odd.gears {
    if top > advised_top {
      expect not reads_as_safe(course, "{at}", Speed.units(top.units * 9 / 10).text())
    }
  }
}

test "each gear's row says why it does or doesn't work" {
  gear = Gear { name: "3", top_mph: 20 }
  works = Trial { gear, flaw: none, has_faded: false, hottest_degrees: 400.0 }
  fades = Trial { ..works, has_faded: true, hottest_degrees: 612.4 }
  flaws: List<Flaw> = [
    :no_stop(:at(1)),
    :stop_overspeeds(:at(2)),
    :overspeeds(3.5),
    :unfinished(0.04),
    :low_air(1.04),
    :over_drum_limit(2.77),
    :over_speed_limit(0),
    :too_high(25),
    :lugs(1.71),
  ]
  trials = [works, fades][..] + flaws.map(flaw => Trial { ..fades, flaw })
  expect gear_choice(hill(4, 6), Advice { trials, recommended: fades, highest_without_fade: none })
    .ends_with("""
      gear   mph  hottest F  result
         3  18.0        400  works
         3  18.0        612  works, but the drums fade
         3  18.0        612  can't stop at mile 1
         3  18.0        612  a stop at mile 2 overspeeds the engine
         3  18.0        612  overspeeds the engine at mile 3.5
         3  18.0        612  doesn't get past mile 0.04
         3  18.0        612  low air at mile 1.04
         3  18.0        612  over the drum limit at mile 2.77
         3  18.0        612  over the speed limit at mile 0
         3  18.0        612  too high for the 25 mph limit
         3  18.0        612  lugs the engine at mile 1.71

      Highest workable gear: 3, at 18.0 mph.
      Its drums fade, which leaves less for an emergency. No listed gear works without
      fade.

      To see it driven, add these lines to the lesson:
      habit Recommended
        start in gear 3 at 18.0 mph
        engine brake on

      """)
}

test "a held speed that varies is given as its lowest and highest" {
  course = posted(hill(10, 7), [(0, 20), (1, 40), (5, 35)])
  text = gear_choice(course, advice.advise(course))
  expect text.contains("held all the way down, within the speed limits, with")
  expect text.contains("   low          18.0  ") and text.contains("middle  20.0 to 36.0  ")
  expect text.contains("Highest workable gear: middle, at 20.0 to 36.0 mph.\n")
}

test "the printed habit has a hold line only where the held speed changes" {
  course = posted(hill(20, 3), [(0.3, 30), (0.8, 55), (1.2, 25), (10, 40), (12, 50)])
  expect recommended_habit(course, samples.middle).lines()[2..] == [
    "  start in gear middle at 30.0 mph",
    "  engine brake on",
    "  at mile 0.7 hold 25.0 mph",
    "  at mile 10 hold 36.0 mph",
  ]
}

test "the habits are compared in order, and a wrecked engine doesn't read as a pass" {
  habits = [
    Habit { ..samples.habit(samples.middle, 30, [(0, :style(:no_brakes))]), name: "Coasts" },
    Habit { ..samples.habit(samples.high, 20), name: "Lugs" },
    Habit { ..samples.habit(samples.high, 20.1), name: "Just over" },
  ]
  text = render(Lesson { course: posted(hill(3, 7), [(0, 20)]), habits })
  expect text.contains("""
    Comparing the habits
    ====================
    habit      minutes  top mph  hottest F  result
    Coasts         0.4     60.0        150  a stop at mile 0.08 overspeeds the engine
    Lugs           9.0     20.0        583  works, but the drums fade
    Just over      9.0     20.1        583  over the speed limit at mile 0

    Choosing a gear
    """)
  expect not render(Lesson { course: hill(0.1, 3), habits: [] }).contains("Comparing")
}

type Outcome = clean | overspeeding | impossible

// A made-up run that ends early, either on reaching mile 0.03 or short of it.
test "both tables name the first stop at fault, and never a mile where the stop was clean" (
  outcomes: [Outcome; 4],
  ends_short: Bool,
) {
  course = hill(0.03, 3)
  var run = descent.drive(course, samples.habit(samples.middle, 30))
  run.ending = :engine_wrecked
  if ends_short { run.points[3].mile = 0.02 }
  for at, outcome in outcomes {
    run.points[at].stop = match outcome {
      :clean => :clean(90)
      :overspeeding => :overspeeding(90)
      :impossible => :impossible
    }
  }

  fault = run.points.first_where(point => point.stop is not :clean(_)) else return
  at_that_mile = run.points.first_where(point => point.mile == fault.mile) else panic("it has one")
  word = if at_that_mile.stop is :clean(_) { "just past" } else { "at" }
  place = "{word} mile {F64(fault.mile)}"
  verdict = if fault.can_stop() {
    "a stop {place} overspeeds the engine"
  } else {
    "can't stop {place}"
  }

  expect habit_row("Any", run).last() == verdict

  var gears = advice.advise(course)
  gears.trials[0].flaw = advice.find_flaw(run)
  expect gear_choice(course, gears).contains("  {verdict}\n")
}

// The words of the row that begins with `name`, in the table under `title`.
fn row_in(text: Str, title: Str, name: Str) -> List<Text> {
  below = text.cut_text(title).1 else panic("the report has that table")
  row = below.lines().first_where(line => line.words().first() == name) else panic("it has a row")
  row.words().map(word => "{word}")
}

fn with_printed_habit(lesson_text: Str) -> Text? {
  printed = try render(lesson.parse(lesson_text)).cut_text("add these lines to the lesson:\n").1
  lesson_text + printed.cut_text("\n\n").0
}

test "the printed habit gets the recommended gear's hottest F and result" (school: School) {
  extended = with_printed_habit(school.lesson_text()) else return
  parsed = lesson.parse(extended)
  text = render(parsed)
  gear_name = parsed.habits[1].gear.name
  expect text.contains("Highest workable gear: {gear_name}, ")

  verdict = row_in(text, "Comparing the habits", "Recommended")[3..].join(" ")
  expect row_in(text, "Choosing a gear", gear_name).join(" ").ends_with(" {verdict}")
  expect verdict.contains("works")
}

// Drives a habit to the bottom with none of descent's or limits' code. It gives the top speed and
// the hottest drum, as they'd be printed, and whether a limit was broken or the air ran low.
fn replay(course: Course, habit: Habit) -> (Text, Text, Bool) {
  var rig = Rig(course.truck, habit.gear, F64(habit.mph)), driver = Driver(:hold(habit.mph))
  var cues = habit.cues[..], top = 0.0, hottest = 0.0, is_at_fault = false
  loop {
    top = max(top, rig.mph)
    for drum in rig.drums { hottest = max(hottest, drum.degrees) }
    sign = course.limits.signs.last_where(posting => F64(posting.mile) * 5280.0 <= rig.feet)
    if sign is some(last) and rig.mph > F64(last.mph) + 0.05 { is_at_fault = true }
    if course.limits.drum_degrees is some(limit) and hottest.round() > F64(limit) {
      is_at_fault = true
    }

    if rig.air.tank_psi < 60.0 { is_at_fault = true }
    if rig.feet >= F64(course.road.length()) * 5280.0 { break }

    while cues.first() is some(cue) and F64(cue.mile) * 5280.0 <= rig.feet {
      match cue.action {
        :style(style) => driver = Driver(style)
        :engine_brake(is_on) => rig.is_engine_brake_on = is_on
        :shift(gear) => if not course.truck.overspeeds(gear, rig.mph) { rig.gear = gear }
      }

      cues = cues[1..]
    }

    rig.step(course, driver.pedals(course, rig))
  }

  (top.to_fixed(1), hottest.to_fixed(0), is_at_fault)
}

test "a habit, the recommended one included, works only if no moment of it is at fault" (
  school: School,
) {
  text = school.lesson_text()
  parsed = lesson.parse(with_printed_habit(text) else text)
  for habit in parsed.habits {
    run = descent.drive(parsed.course, habit)
    [_, _, top, hottest, result] = habit_row(habit.name, run) else panic("a row has five cells")
    if result.starts_with("works")
        or result.starts_with("over the")
        or result.starts_with("low air") {
      expect (top, hottest, not result.starts_with("works")) == replay(parsed.course, habit)
    }
  }
}

// The same lesson, with each stretch written in lines of at most `piece` hundredths of a mile.
fn with_split_roads(lesson_text: Str, piece: Int) -> Text {
  var text = ""
  for line in lesson_text.lines() {
    words = line.words().list()
    if words is ["road", miles, ..] and Miles.read(miles) is some(length) {
      for start in 0..length.units by piece {
        text.add("road {Miles.units(min(piece, length.units - start))} {words[2..].join(" ")}\n")
      }
    } else {
      text.add("{line}\n")
    }
  }

  text
}

test "splitting a stretch into lines of the same grade never changes the report" (
  drawn: AnyLesson,
  piece: Hundredths,
) {
  text = drawn.lesson_text()
  expect render(lesson.parse(with_split_roads(text, piece))) == render(lesson.parse(text))
}

test "a brake is out of adjustment only past 2 in" {
  var course = hill(1, 6, stroke: 2)
  course.truck.brakes[3].stroke = 2.001
  expect introduction(course).ends_with(" stroke: b3.\n")
}

test "the opening lists the limits that the lesson has" {
  course = hill(2, 6)
  plain = introduction(course)
  expect introduction(posted(course, [], 1000)) == plain + "Drum limit: 1000 F.\n"
  expect introduction(posted(course, [(0.5, 30)])) == plain + "Speed limit: 30 mph from mile 0.5.\n"
  expect introduction(posted(course, [(0, 45), (1, 25)], 450))
    == plain + "Speed limit: 45 mph from mile 0, 25 mph from mile 1.\nDrum limit: 450 F.\n"
}

test "the opening gives the markers after any limits" {
  (tenths, words) = each((1, "0.1 miles"), (10, "1 mile"), (15, "1.5 miles"), (50, "5 miles"))
  course = posted(hill(0.1, 3), [(0, 45)], 450)
  expect render(Lesson { course, habits: [], marker_spacing: markers.Gap.units(tenths) })
    .starts_with("{introduction(course)}Markers: every {words}.\n\n")
}

test "with no limits, a student who follows the advice can always stop, and can't in the next gear up" {
  followers = """
    habit Follows the advice
    start in gear 8 at 40.5 mph
    engine brake on
    habit Goes one higher
    start in gear 9 at 54.9 mph
    engine brake on
    """
  var parsed = lesson.parse(long_grade.utf8_lossy() + followers)
  parsed.course.limits = Limits()
  expect gear_choice(parsed.course, advice.advise(parsed.course))
    .contains("workable gear: 8, at 40.5 mph.")

  [follower, higher] = parsed.habits.last_items(2) else panic("two habits were added")
  points = descent.drive(parsed.course, follower).points
  expect points.size == 1001
  expect points.all(point => point.stop is :clean(_) and point.rig.mph <= 45.0)
  expect not descent.drive(parsed.course, higher).spans_without_stop().is_empty()
}

test "the sample's limits bring its advice down to a gear with cool drums" {
  text = render(lesson.parse(long_grade.utf8_lossy()))
  expect text.contains("Highest workable gear: 6, at 21.6 mph.\n\nTo see it driven")
  expect row_in(text, "Choosing a gear", "7").join(" ").contains(" 598 over the drum limit at ")
  expect row_in(text, "Comparing the habits", "Gears").last() == "works"
}

test "the sample's runaway is told as README.md shows it" {
  parsed = lesson.parse(long_grade.utf8_lossy())
  text = account.render(parsed.course, "Rides", descent.drive(parsed.course, parsed.habits[1]))
  expect text.contains(" 5.00  7% down     9   45  1549         32      122      630 ft\n")
  expect text.contains(" 3.00    482    482   *511   *511    482   467   441   441   264  186\n")
  expect text.contains("At mile 2.92, drum 2L is the first to fade.\n")
  expect text.contains("At mile 6.9, the engine goes over its limit, at 61 mph.\n")
  expect text.contains("No stop is possible from mile 5.28 to mile 10.\n")
  expect text.ends_with("Last point where it could still stop: mile 5.27, in 979 ft.\n")
}
