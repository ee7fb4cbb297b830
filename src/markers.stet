// The roadside markers, by which a student learns a grade.
import ./descent
import ./habits { Habit }
import ./motion { Course }
import ./road { Miles }
import ./runs { Run }

// The miles from one marker to the next.
pub type Gap = Decimal(1)
pub type Spacing = Gap where 0.1 <= it <= 5

// A marker stands at the top, and at each multiple of the spacing. So each is at a checked point.
fn stands_at(mile: Miles, spacing: Spacing) -> Bool { mile.units % (spacing.units * 10) == 0 }

// The index of the point at the last marker where the truck could still stop, or none if the stop
// isn't lost partway down. The next marker may be nearer to the last point, but it's too late.
pub fn last_marker_to_stop(run: Run, spacing: Spacing) -> Size? {
  // It's never too late: the truck can stop at that marker, and at every point before it.
  claim if result is some(marker) {
    marker < run.points.size and every at in 0..=marker { run.points[at].stop is not :impossible }
  }

  last = try run.last_point_to_stop()
  if last == run.points.size - 1 { return none }
  run.points[..=last].find_last_where(point => stands_at(point.mile, spacing))
}

// Whether `run` has a point at each of the `checked` miles in turn, up to its last point.
spec fn follows(run: Run, checked: [Miles]) -> Bool {
  1 <= run.points.size <= checked.size
    and every at in 0..run.points.size - 1 { run.points[at].mile == checked[at] }
}

// A marker is named just when the truck can stop at the top, and somewhere can't. It's the last
// multiple of the spacing that isn't past the exact last point.
spec fn is_right_marker(named: Size?, run: Run, spacing: Spacing) -> Bool {
  gap = spacing.units * 10  // In hundredths of a mile.
  if run.points.find_where(point => point.stop is :impossible) is some(lost) and lost > 0 {
    named is some(marker)
      and marker < lost
      and run.points[marker].mile.units == run.points[lost - 1].mile.units / gap * gap
  } else {
    named is none
  }
}

pub proof fn names_the_right_marker(course: Course, habit: Habit, spacing: Spacing) {
  claim if course.road.checked_miles() returns _ and descent.drive(course, habit) returns run {
    is_right_marker(last_marker_to_stop(run, spacing), run, spacing)
  }

  if course.road.checked_miles() returns checked and descent.drive(course, habit) returns run {
    no_marker_is_skipped(checked, run, spacing)
  }
}

proof fn no_marker_is_skipped(checked: [Miles], run: Run, spacing: Spacing) {
  require follows(run, checked), checked[0] == 0
  require every at, mile in checked {
    every above in 0..at { checked[above] < mile }
  }

  require every mile: Miles {
    if 0 <= mile <= checked[checked.size - 1] and mile.units % 10 == 0 { checked.has(mile) }
  }

  claim is_right_marker(last_marker_to_stop(run, spacing), run, spacing)

  spec gap = spacing.units * 10
  if run.points.find_where(point => point.stop is :impossible) is some(lost) and lost > 0 {
    spec exact = checked[lost - 1].units

    // The marker's place is a whole tenth that's on the road, so the run has a point there.
    spec place = Miles.units(exact / gap * gap)
    prove checked.has(place)
  }
}
