// The roadside markers, by which a student learns a grade.
import ./descent
import ./habits { Habit }
import ./motion { Course }
import ./road { Miles }
import ./runs { Run }

// The miles from one marker to the next.
pub type Gap = Decimal(1)
pub type Spacing = Gap where 0.1 <= it <= 5

// A marker stands at the top, and at each multiple of the spacing. So each is at a checked point.
fn stands_at(mile: Miles, spacing: Spacing) -> Bool { mile.units % (spacing.units * 10) == 0 }

// The index of the point at the last marker where the truck could still stop, or none if the stop
// isn't lost partway down. The next marker may be nearer to the last point, but it's too late.
pub fn last_marker_to_stop(run: Run, spacing: Spacing) -> Size? {
  // It's never too late: the truck can stop at that marker, and at every point before it.
  claim if result is some(marker) {
    marker < run.points.size and every at in 0..=marker { run.points[at].stop is not :impossible }
  }

  last = try run.last_point_to_stop()
  if last == run.points.size - 1 { return none }
  run.points[..=last].find_last_where(point => stands_at(point.mile, spacing))
}

// Whether `run` has a point at each hundredth of a mile in turn, up to its final point.
spec fn checks_every_hundredth(run: Run) -> Bool {
  every at in 0..run.points.size - 1 { run.points[at].mile.units == at }
}

// A marker is named just when the truck can stop at the top, and somewhere can't. It's the last
// multiple of the spacing that isn't past the exact last point.
spec fn is_right_marker(named: Size?, run: Run, spacing: Spacing) -> Bool {
  gap = spacing.units * 10  // In hundredths of a mile.
  if run.points.find_where(point => point.stop is :impossible) is some(lost) and lost > 0 {
    named is some(marker)
      and marker < lost
      and run.points[marker].mile.units == run.points[lost - 1].mile.units / gap * gap
  } else {
    named is none
  }
}

pub proof fn names_the_right_marker(course: Course, habit: Habit, spacing: Spacing) {
  claim if course.road.checked_miles() returns _ and descent.drive(course, habit) returns run {
    is_right_marker(last_marker_to_stop(run, spacing), run, spacing)
  }

  if course.road.checked_miles() returns _ and descent.drive(course, habit) returns run {
    no_marker_is_skipped(run, spacing)
  }
}

proof fn no_marker_is_skipped(run: Run, spacing: Spacing) {
  require checks_every_hundredth(run)

  claim is_right_marker(last_marker_to_stop(run, spacing), run, spacing)

  spec gap = spacing.units * 10
  if run.points.find_where(point => point.stop is :impossible) is some(lost) and lost > 0 {
    // Every hundredth is checked, so the run has a point at the marker's place.
    spec place = (lost - 1) / gap * gap
    prove run.points[place].mile.units == place and stands_at(run.points[place].mile, spacing)
  }
}
