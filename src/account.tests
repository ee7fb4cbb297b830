import ./descent
import ./habits { Action, Habit }
import ./road { Miles }
import ./samples { habit, high, hill, low, middle, posted }

fn account_of(course: Course, driver: Habit) -> Text {
  render(course, driver.name, descent.drive(course, driver))
}

test "each whole mile gets a row, and so does the end" {
  (length, miles) = each((0.01, "0.00 0.01"), (2.0, "0.00 1.00 2.00"), (1.25, "0.00 1.00 1.25"))
  course = hill(Miles.from_float(length, :half_even) else panic("it's a length"), 3)
  points = mileposts(descent.drive(course, habit(high, 50)))
  expect points.map(point => point.mile.text()).join(" ") == miles
}

test "a brake that's out of stroke leaves all the work to the other" {
  var course = hill(1, 6)
  course.truck.pounds = 16_000
  course.truck.brakes.truncate(2)
  course.truck.brakes[1].stroke = 3
  expect account_of(course, habit(middle, 30)).contains("\n1.00  100%  0%\n")
}

test "each row has the grade ahead, and the shares of only its own mile's braking" {
  var course = hill(1, 6)
  course.road.extend(1, 0)
  course.road.extend(0.5, -1.5)
  course.truck.pounds = 16_000
  course.truck.brakes.truncate(2)
  text = account_of(course, habit(middle, 30))
  expect ["0.00  6% down", "1.00    level", "2.00  1.5% up"].all(row => text.contains(row))
  expect text.contains("\n1.00  50%  50%\n2.00    -    -\n2.50    -    -\n")
}

test "a run that loses its air says so, in order" {
  text = account_of(hill(5, 6), habit(high, 35, [(0, :shift(middle)), (0, :style(:fan(35)))]))
  expect text.lines().filter_map(line => line.strip_prefix("At mile ")?.cut(' ').1) == [
    "the driver shifts to gear middle at 35 mph.",
    "the low air warning sounds.",
    "the air runs so low that the spring brakes come on.",
    "the truck slows to a halt, and the run ends.",
  ]
}

test "a second overspeed is told too, though no row shows it" {
  cues: List<(Miles, Action)> = [
    (0.1, :style(:hold(41))),
    (0.3, :style(:hold(35))),
    (1.1, :style(:hold(55))),
    (1.6, :style(:hold(35))),
  ]
  text = account_of(hill(2, 6), habit(middle, 35, cues))
  expect text.lines().filter(line => line.contains("over its limit")) == [
    "At mile 0.12, the engine goes over its limit, at 40 mph.",
    "At mile 1.12, the engine goes over its limit, at 40 mph.",
  ]
}

fn story_of(course: Course, driver: Habit) -> Text {
  story(course.truck, descent.drive(course, driver))
}

test "each sign that's broken is told once, however often the truck goes over it" {
  course = posted(hill(2, 6), [(0.2, 25), (1, 30), (1.5, 36), (1.8, 25)])
  text = story_of(course, habit(middle, 35, [(0, :style(:snub(35, 28)))]))
  expect text.lines().filter(line => line.contains("limit")) == [
    "At mile 0.2, the truck is over the 25 mph limit.",
    "At mile 1, the truck is over the 30 mph limit.",
    "At mile 1.8, the truck is over the 25 mph limit.",
  ]
}

test "at one moment, a shift comes first, then heat, then speed" {
  // The drums pass the limit on the very tick that the truck reaches the sign.
  course = posted(hill(0.6, 6.5), [(0.5, 30)], 222)
  expect story_of(course, habit(high, 35, [(0.5, :shift(middle))])).lines() == [
    "At mile 0.5, the driver shifts to gear middle at 35 mph.",
    "At mile 0.5, drum b0 is the first to go over the 222 F limit.",
    "At mile 0.5, the truck is over the 30 mph limit.",
    "At mile 0.6, the truck reaches the bottom at 35 mph.",
  ]
}

test "at one moment, the first fade comes before a shift" {
  // The drums begin to fade on the very tick that the truck reaches the shift's mile.
  expect story_of(hill(2, 8), habit(high, 35, [(1.97, :shift(middle))])).lines() == [
    "At mile 1.97, drum b0 is the first to fade.",
    "At mile 1.97, the driver shifts to gear middle at 35 mph.",
    "At mile 2, the truck reaches the bottom at 35 mph.",
  ]
}

test "every part of the road with no stop is listed, and the last point is before the first" {
  course = hill(0.5, 3)
  var run = descent.drive(course, habit(middle, 30))
  run.points[1].stop = :overspeeding(990)
  for at in [2, 4, 5] { run.points[at].stop = :impossible }
  expect stop_summary(run) == """
    No stop is possible at mile 0.02, or from mile 0.04 to mile 0.05.
    Last point where it could still stop: mile 0.01, in 990 ft, overspeeding.

    """
}

test "a stop that's lost just as the run ends isn't put at the last point's own mile" {
  var course = hill(2, 6.43)
  course.stopping_feet = 195
  course.truck.gears[0].top_mph = 33
  run = descent.drive(course, habit(course.truck.gears[0], 30, [(0, :style(:no_brakes))]))
  expect stop_summary(run) == """
    No stop is possible where the run ends, just past mile 0.2.
    Last point where it could still stop: mile 0.2, in 191 ft, overspeeding.

    """
}

test "the last point is printed as coming before every place with no stop" {
  var run = descent.drive(hill(0.03, 3), habit(middle, 30))
  for edit point in run.points {
    if each(false, true) { point.stop = :impossible }
  }

  // An early end may be rounded down to the mile of the point before it.
  run.points[3].mile = Miles.units(each(2, 3))

  (lost, last) = stop_summary(run).cut_text("Last point")
  expect lost.starts_with("No stop") == run.points.any(point => not point.can_stop())
  if miles_in(last else panic("there's a verdict")) is [(chance, _)] {
    expect miles_in(lost).all(place => place > (chance, false))
  }
}

// A mile of road, with no stop at the points in `lost`. Every other stop has its own distance.
fn run_without_stop_at(lost: [Int]) -> Run {
  var run = descent.drive(hill(1, 3), habit(middle, 30))
  for at in 0..run.points.size {
    run.points[at].stop = if lost.has(at) { :impossible } else { :clean(100 + at) }
  }

  run
}

fn marked_verdict(lost: [Int], spacing: Spacing) -> Text {
  text = stop_summary(run_without_stop_at(lost), spacing)
  (text.cut_text("could still stop: ").1 else panic("there's a verdict")).trim()
}

test "the marker that's given is the last one at or before the last point" {
  expect marked_verdict([51], 0.5) == "the mile 0.5 marker, in 150 ft."
  expect marked_verdict([76], 0.5) == "the mile 0.5 marker, in 150 ft."
  expect marked_verdict([71], 0.2) == "the mile 0.6 marker, in 160 ft."
  expect marked_verdict([1], 0.1) == "the mile 0 marker, in 100 ft."
  expect marked_verdict([100], 5) == "the mile 0 marker, in 100 ft."
}

test "a nearer marker isn't named if the stop is lost by then, even if it has come back" {
  // The last point is mile 0.79, and the nearest marker is at mile 0.8 or 0.9.
  expect marked_verdict(List.filled_by(21, at => 80 + at), 0.4) == "the mile 0.4 marker, in 140 ft."
  expect marked_verdict([80], 0.9) == "the mile 0 marker, in 100 ft."
}

test "the note of overspeeding is the marker's own" {
  var run = run_without_stop_at([70])
  run.points[40].stop = :overspeeding(140)
  run.points[69].stop = :overspeeding(169)
  expect stop_summary(run, 0.4).contains("the mile 0.4 marker, in 140 ft,\noverspeeding.")
  expect stop_summary(run, 0.5).contains("the mile 0.5 marker, in 150 ft.")
}

test "no marker is named if the stop is never lost, or is lost at the top" {
  run = if each(false, true) { run_without_stop_at([0]) } else { run_without_stop_at([]) }
  expect stop_summary(run, 0.5) == stop_summary(run)
}

test "an early end that shares a marker's mile doesn't give its stop to the marker" {
  var run = run_without_stop_at([21])
  run.points.truncate(22)
  run.points[21].mile = 0.2
  expect stop_summary(run, 0.2) == """
    No stop is possible where the run ends, just past mile 0.2.
    Last point where it could still stop: the mile 0.2 marker, in 120 ft.

    """
}

// Each mile that `text` names, and whether it says "past" that mile.
fn miles_in(text: Str) -> List<(Miles, Bool)> {
  words = text.words().list()
  var miles = List<(Miles, Bool)>()
  for at, word in words {
    if word != "mile" { continue }
    number = Miles.read(words[at + 1].trim_suffix(",").trim_suffix(".")) else panic("it's a mile")
    miles.push((number, words[at - 1] == "past"))
  }

  miles
}

test "a run with a stop everywhere has its last point at the bottom" {
  text = account_of(hill(0.5, 3), habit(middle, 30, [(0.2, :shift(low))]))
  expect text.contains("At mile 0.2, gear low won't go in: 30 mph would take 3000 rpm.\n")
  expect text.contains("At mile 0.5, the truck reaches the bottom at 30 mph.\n")
  expect text.contains("Last point where it could still stop: mile 0.5, in ")
}

test "a truck with no brakes has no last point" {
  text = account_of(hill(2, 6, stroke: 3), habit(middle, 30))
  expect text.contains("the engine is wrecked at 60 mph")
  expect text.contains("No stop is possible from mile 0 to mile 0.")
  expect text.ends_with("Last point where it could still stop: none, not even the top.\n")
}
