// The sample lesson, lessons/long-grade.txt, teaches what README.md says that it does.
import ./account
import ./descent
import ./lesson { Lesson }
import ./limits { Limits }
import ./report { render }
import ./samples { long_grade, row_in }

test "with no limits, a student who follows the advice can always stop, and can't in the next gear up" {
  followers = """
    habit Follows the advice
    start in gear 8 at 40.5 mph
    engine brake on
    habit Goes one higher
    start in gear 9 at 54.9 mph
    engine brake on
    """
  var parsed = lesson.parse(long_grade.utf8_lossy() + followers)
  parsed.course.limits = Limits()
  expect render(Lesson { ..parsed, habits: [] }).contains("workable gear: 8, at 40.5 mph.")

  [follower, higher] = parsed.habits.last_items(2) else panic("two habits were added")
  points = descent.drive(parsed.course, follower).points
  expect points.size == 1001
  expect points.all(point => point.stop is :clean(_) and point.rig.mph <= 45.0)
  expect not descent.drive(parsed.course, higher).spans_without_stop().is_empty()
}

test "the sample's limits bring its advice down to a gear with cool drums" {
  text = render(lesson.parse(long_grade.utf8_lossy()))
  expect text.contains("Highest workable gear: 6, at 21.6 mph.\n\nTo see it driven")
  expect row_in(text, "Choosing a gear", "7").join(" ").contains(" 598 over the drum limit at ")
  expect row_in(text, "Comparing the habits", "Gears").last() == "works"
}

test "the sample's runaway is told as README.md shows it" {
  parsed = lesson.parse(long_grade.utf8_lossy())
  text = account.render(parsed.course, "Rides", descent.drive(parsed.course, parsed.habits[1]))
  expect text.contains(" 5.00  7% down     9   45  1549         32      122      630 ft\n")
  expect text.contains(" 3.00    482    482   *511   *511    482   467   441   441   264  186\n")
  expect text.contains("At mile 2.92, drum 2L is the first to fade.\n")
  expect text.contains("At mile 6.9, the engine goes over its limit, at 61 mph.\n")
  expect text.contains("No stop is possible from mile 5.28 to mile 10.\n")
  expect text.ends_with("Last point where it could still stop: mile 5.27, in 979 ft.\n")
}
