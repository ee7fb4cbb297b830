// These tests take whole lessons from their text to their report.
import ./drums { Stroke }
import ./habits { PedalPsi }
import ./road { Grade }
import ./truck { Horsepower, Mph, Pounds, TopMph }

type Hundredths = Int where 1 <= it <= 9
type Move = hold(Mph) | snub(TopMph) | fan(Mph) | drag(PedalPsi) | coast | retard | shift

fn Move.line(self) -> Text {
  match self {
    :hold(mph) => "hold {mph} mph"
    :snub(mph) => "snub from {mph} to {mph - 1} mph"
    :fan(mph) => "fan at {mph} mph"
    :drag(psi) => "drag at {psi} psi"
    :coast => "no brakes"
    :retard => "engine brake on"
    :shift => "shift to gear 1"
  }
}

type Sample {
  stretches: [(Hundredths, Grade); 3],
  pounds: Pounds,
  engine_brake_hp: Horsepower,
  gears: [TopMph; 2],
  strokes: [Stroke; 4],
  moves: [Move; 3],
}

fn Sample.lesson(self) -> Lesson {
  var text = "weight {@pounds} lb\nengine limit 2000 rpm\nengine brake {@engine_brake_hp} hp\n"
  for (length, grade) in @stretches {
    text.add("road 0.0{length} miles {grade.abs()}% {if grade < 0 { "up" } else { "down" }}\n")
  }

  for at, mph in @gears { text.add("gear {at} up to {mph} mph\n") }
  for at, stroke in @strokes { text.add("brake {at} stroke {stroke} in\n") }
  text.add("habit Any\nstart in gear 0 at {@gears[0]} mph\n")
  for at, move in @moves { text.add("at mile 0.0{at} {move.line()}\n") }
  lesson.parse(text)
}

test "any lesson gets a report, with one verdict and no broken number" (sample: Sample) {
  text = render(sample.lesson())
  expect text.contains("Highest workable gear") != text.contains("No gear is recommended")
  expect not text.contains("NaN") and not text.contains("inf")
  expect text.words().all(word => word == "-" or not word.starts_with("-"))
}

test "any run is checked wherever it went, and no more than a tick late" (sample: Sample) {
  parsed = sample.lesson()
  run = descent.drive(parsed.course, parsed.habits[0])
  miles = run.points.map(point => point.mile.units)
  expect miles.is_sorted()

  var ends: List<Int> = []
  for (length, _) in sample.stretches { ends.push((ends.last() else 0) + length) }
  for hundredth in 0..=ends[2] {
    is_checked = hundredth % 10 == 0 or ends.has(hundredth)
    if is_checked and F64(hundredth) * 52.8 < run.last_point().rig.feet {
      expect miles.has(hundredth)
    }
  }

  // Even a runaway goes under 27 ft in a tick.
  for point in run.points[..run.points.size - 1] {
    expect -0.001 < point.rig.feet - F64(point.mile.units) * 52.8 < 27.0
  }
}

// The bound is worked out here from the brakes' best case, with none of the simulation's code.
test "no gear is recommended if even cold brakes couldn't hold the truck" (sample: Sample) {
  gentlest = sample.stretches.map(((_, grade)) => F64(grade.abs())).min() else panic("has three")
  angle = (gentlest / 100.0).atan()
  pull = F64(sample.pounds) * (angle.sin() - 0.007 * angle.cos())
  best_force = 42.0 * 125.0 * F64(sample.strokes.count(stroke => stroke < 2.75))
  expect pull <= best_force or advice.advise(sample.lesson().course).recommended is none
}

const long_grade: [u8] = embed "../lessons/long-grade.txt"

test "a student who follows the advice can always stop, and can't in the next gear up" {
  followers = """
    habit Follows the advice
    start in gear 8 at 40.5 mph
    engine brake on
    habit Goes one higher
    start in gear 9 at 54.9 mph
    engine brake on
    """
  parsed = lesson.parse(long_grade.utf8_lossy() + followers)
  expect gear_choice(advice.advise(parsed.course)).contains("workable gear: 8, at 40.5 mph.")

  [follower, higher] = parsed.habits.last_items(2) else panic("two habits were added")
  points = descent.drive(parsed.course, follower).points
  expect points.size == 101
  expect points.all(point => point.stop is :clean(_) and point.rig.mph <= 45.0)
  expect not descent.drive(parsed.course, higher).spans_without_stop().is_empty()
}

test "the sample's runaway is told as README.md shows it" {
  parsed = lesson.parse(long_grade.utf8_lossy())
  text = account.render(parsed.course, "Rides", descent.drive(parsed.course, parsed.habits[1]))
  expect text.contains(" 5.00  7% down     9   45  1549         32      122      633 ft\n")
  expect text.contains("No stop is possible from mile 5.3 to mile 10.\n")
  expect text.ends_with("Last point where it could still stop: mile 5.2, in 853 ft.\n")
}

test "a damaged lesson is read or refused, with a line that exists" (position: u16, byte: u8?) {
  var damaged = copy long_grade
  at = Int(position) % damaged.size
  if byte is some(wrong) { damaged[at] = wrong } else { damaged.truncate(at) }
  text = damaged.utf8_lossy()
  _ = lesson.parse(text) catch mistake {
    if mistake.line is some(number) { expect 1 <= number <= text.lines().size }
  }
}
