import ./generated { Runaway, School, Tenths }
import ./lesson
import ./models { marker_sentence }
import ./report { render }
import ./wording { paragraph }

fn check_markers(lesson_text: Str, spacing: Spacing) {
  plain = lesson.parse(lesson_text)
  (opening, some(rest)) = render(plain).cut_text("\n\n") else panic("a report has sections")
  unit = if spacing == 1 { "mile" } else { "miles" }
  var expected = "{opening}\nMarkers: every {F64(spacing)} {unit}.\n\n{rest}"
  run = descent.drive(plain.course, plain.habits[0])
  if marker_sentence(run, spacing, plain.course.road.length()) is some(sentence) {
    old_sentence = expected.lines().first_where(line => line.starts_with("Last point"))
      else panic("an account has that sentence")
    expected = expected.replace("{old_sentence}\n", paragraph(sentence))
  }

  expect render(lesson.parse("markers every {spacing} miles\n{lesson_text}")) == expected
}

test "markers add a line to the opening and name a safe marker, and change nothing else" (
  runaway: Runaway,
  tenths: Tenths,
) {
  check_markers(runaway.lesson_text(), Gap.units(tenths))
}

test "markers change nothing else in a lesson with limits" (school: School, spacing: Spacing) {
  check_markers(school.lesson_text(), spacing)
}
