import ./generated { Runaway, School, Tenths }
import ./lesson
import ./report { render }
import ./wording { paragraph }

// The last sentence of an account, from the ticket's words and with none of markers' code. It's
// none where the sentence is as it would be without markers.
fn marker_sentence(run: Run, spacing: Spacing, bottom: Miles) -> Text? {
  lost = try run.points.find_where(point => point.stop is :impossible)
  if lost == 0 { return none }

  last = run.points[lost - 1].mile.units
  var places = List<Int>()
  for place in 0..=bottom.units by spacing.units * 10 { places.push(place) }
  nearest_first = places.sorted_by(place => ((place - last).abs(), place))

  // The last point is never too late, whichever marker is nearest.
  marker = nearest_first.first_where(place => place <= last) else panic("one is at the top")
  tried = run.points.first_where(point => point.mile.units == marker) else panic("it's checked")
  distance = match tried.stop {
    :clean(feet) => "{feet.with_commas()} ft"
    :overspeeding(feet) => "{feet.with_commas()} ft, overspeeding"
    :impossible => panic("the stop isn't lost yet")
  }

  "Last point where it could still stop: the mile {F64(marker) / 100.0} marker, in {distance}."
}

fn check_markers(lesson_text: Str, spacing: Spacing) {
  plain = lesson.parse(lesson_text)
  (opening, some(rest)) = render(plain).cut_text("\n\n") else panic("a report has sections")
  unit = if spacing == 1 { "mile" } else { "miles" }
  var expected = "{opening}\nMarkers: every {F64(spacing)} {unit}.\n\n{rest}"
  run = descent.drive(plain.course, plain.habits[0])
  if marker_sentence(run, spacing, plain.course.road.length()) is some(sentence) {
    old_sentence = expected.lines().first_where(line => line.starts_with("Last point"))
      else panic("an account has that sentence")
    expected = expected.replace("{old_sentence}\n", paragraph(sentence))
  }

  expect render(lesson.parse("markers every {spacing} miles\n{lesson_text}")) == expected
}

test "markers add a line to the opening and name a safe marker, and change nothing else" (
  runaway: Runaway,
  tenths: Tenths,
) {
  check_markers(runaway.lesson_text(), Gap.units(tenths))
}

test "markers change nothing else in a lesson with limits" (school: School, spacing: Spacing) {
  check_markers(school.lesson_text(), spacing)
}
