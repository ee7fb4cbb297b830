import ./habits { Habit }
import ./samples { habit, high, hill, low, middle }

fn account_of(course: Course, driver: Habit) -> Text {
  render(course, driver.name, descent.drive(course, driver))
}

test "each whole mile gets a row, and so does the end" {
  (length, miles) = each((0.01, "0.00 0.01"), (2.0, "0.00 1.00 2.00"), (1.25, "0.00 1.00 1.25"))
  course = hill(Miles.from_float(length, :half_even) else panic("it's a length"), 3)
  points = mileposts(descent.drive(course, habit(high, 50)))
  expect points.map(point => point.mile.text()).join(" ") == miles
}

test "a brake that's out of stroke leaves all the work to the other" {
  var course = hill(1, 6)
  course.truck.pounds = 16_000
  course.truck.brakes.truncate(2)
  course.truck.brakes[1].stroke = 3
  expect account_of(course, habit(middle, 30)).contains("\n1.00  100%  0%\n")
}

test "a run with a stop everywhere has its last point at the bottom" {
  text = account_of(hill(0.5, 3), habit(middle, 30, [(0.2, :shift(low))]))
  expect text.contains("At mile 0.2, gear low won't go in: 30 mph would take 3000 rpm.\n")
  expect text.contains("At mile 0.5, the truck reaches the bottom at 30 mph.\n")
  expect text.contains("Last point where it could still stop: mile 0.5, in ")
}

test "a truck with no brakes has no last point" {
  text = account_of(hill(2, 6, stroke: 3), habit(middle, 30))
  expect text.contains("the engine is wrecked at 60 mph")
  expect text.contains("No stop is possible from mile 0 to mile 0.")
  expect text.ends_with("Last point where it could still stop: none, not even the top.\n")
}
