// A finished run, and the questions that others ask of it.
import ./habits { Driver }
import ./logbook { Logbook }
import ./motion { Rig }
import ./road { Miles }
import ./stopping { Stop }

pub type Ending = bottom | halted | engine_wrecked

pub data Point { mile: Miles, rig: Rig, driver: Driver, stop: Stop }

pub data Run {
  points: List<Point>,  // If the run ends early, the last of them is where it ends.
  ending: Ending,
  log: Logbook,
}

pub fn Run.last_point(self) -> read Point { @points[@points.size - 1] }

pub fn Point.can_stop(self) -> Bool { @stop is not :impossible }

// The index of the last point where the truck could still stop, or none if it couldn't at the top.
// A stop that comes back on gentler road doesn't count, since the truck had run away by then.
pub fn Run.last_chance(self) -> Size? {
  // It's never too late: the truck can stop there, and at every point before it.
  claim if result is some(last) {
    last < @points.size and every at in 0..=last { @points[at].stop is not :impossible }
  }

  // It's never too early: if there's a next point, the truck can't stop there.
  spec next = if result is some(last) { last + 1 } else { 0 }
  claim if next < @points.size { @points[next].stop is :impossible }

  first_lost = @points.find_where(point => not point.can_stop()) else @points.size
  Size.of(first_lost - 1)
}

// The first and last mile of each series of points with no stop.
pub fn Run.spans_without_stop(self) -> List<(Miles, Miles)> {
  @points
    .chunks_by(point => point.can_stop())
    .filter(span => not span[0].can_stop())
    .map(span => (span[0].mile, span[span.size - 1].mile))
}
