// What holds of every report. These tests take generated lessons from their text to their report.
import ./account
import ./descent
import ./generated { AnyLesson, Hundredths, Odd, School }
import ./lesson { Lesson }
import ./lines
import ./models { first_below_half, replay }
import ./motion { Course }
import ./report { render }
import ./road { Miles }
import ./samples { row_in }
import ./script
import ./truck { Speed }

test "any lesson gets a report, with one verdict and no broken number" (odd: Odd) {
  text = render(odd.lesson())
  expect text.contains("Highest workable gear") != text.contains("No gear is recommended")
  expect not text.contains("NaN") and not text.contains("inf")
  expect text.words().all(word => word == "-" or not word.starts_with("-"))
}

// Whether the printed account is of a truck that got down, always able to stop, with no overspeed,
// no low air and no lugging.
fn reads_as_safe(course: Course, gear_name: Str, mph: Str) -> Bool {
  text = "habit Student\nstart in gear {gear_name} at {mph} mph\nengine brake on"
  student = script.parse_habits(course, lines.split(text))[0]
  run = descent.drive(course, student)
  story = account.render(course, student.name, run)
  story.contains("reaches the bottom")
    and story.contains("A stop is possible at every checked point")
    and not story.contains("over its limit")
    and not story.contains("low air warning")
    and not run.points.any(point => point.stop is :overspeeding(_))
    and first_below_half(course, student.gear) is none
}

test "a student who copies the printed advice is safe, and isn't in any higher gear" (odd: Odd) {
  course = odd.lesson().course
  var advised_top: Speed = 0
  if render(Lesson { course, habits: [] }).cut_text("Highest workable gear: ").1 is some(rest) {
    [name, "at", mph, "mph.", ..] = rest.words().list() else panic("it gives a gear and a speed")
    expect reads_as_safe(course, name.trim_suffix(","), mph)
    advised_top = odd.gears[name.trim_suffix(",").to_int() else panic("gears are numbered")]
  }

  for at, top in odd.gears {
    if top > advised_top {
      expect not reads_as_safe(course, "{at}", Speed.units(top.units * 9 / 10).text())
    }
  }
}

fn with_printed_habit(lesson_text: Str) -> Text? {
  printed = try render(lesson.parse(lesson_text)).cut_text("add these lines to the lesson:\n").1
  lesson_text + printed.cut_text("\n\n").0
}

test "the printed habit gets the recommended gear's hottest F and result" (school: School) {
  extended = with_printed_habit(school.lesson_text()) else return
  parsed = lesson.parse(extended)
  text = render(parsed)
  gear_name = parsed.habits[1].gear.name
  expect text.contains("Highest workable gear: {gear_name}, ")

  verdict = row_in(text, "Comparing the habits", "Recommended")[3..].join(" ")
  expect row_in(text, "Choosing a gear", gear_name).join(" ").ends_with(" {verdict}")
  expect verdict.contains("works")
}

test "a habit, the recommended one included, works only if no moment of it is at fault" (
  school: School,
) {
  text = school.lesson_text()
  parsed = lesson.parse(with_printed_habit(text) else text)
  printed = render(parsed)
  for habit in parsed.habits {
    row = row_in(printed, "Comparing the habits", habit.name)
    (top, hottest, result) = (row[2], row[3], row[4..].join(" "))
    if result.starts_with("works")
        or result.starts_with("over the")
        or result.starts_with("low air") {
      expect (top, hottest, not result.starts_with("works")) == replay(parsed.course, habit)
    }
  }
}

// The same lesson, with each stretch written in lines of at most `piece` hundredths of a mile.
fn with_split_roads(lesson_text: Str, piece: Int) -> Text {
  var text = ""
  for line in lesson_text.lines() {
    words = line.words().list()
    if words is ["road", miles, ..] and Miles.read(miles) is some(length) {
      for start in 0..length.units by piece {
        text.add("road {Miles.units(min(piece, length.units - start))} {words[2..].join(" ")}\n")
      }
    } else {
      text.add("{line}\n")
    }
  }

  text
}

test "splitting a stretch into lines of the same grade never changes the report" (
  drawn: AnyLesson,
  piece: Hundredths,
) {
  text = drawn.lesson_text()
  expect render(lesson.parse(with_split_roads(text, piece))) == render(lesson.parse(text))
}
