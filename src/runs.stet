// A finished run, and the questions that others ask of it.
import ./habits { Driver }
import ./logbook { Logbook }
import ./motion { Rig }
import ./road { Miles }
import ./stopping { Stop }

pub type Ending = bottom | halted | engine_wrecked

pub data Point { mile: Miles, rig: Rig, driver: Driver, stop: Stop }

pub data Run {
  points: List<Point>,  // If the run ends early, the last of them is where it ends.
  ending: Ending,
  log: Logbook,
}

// Where a stop was tried. An early end's mile is rounded down, perhaps to that of the point before.
pub type Place = at(Miles) | just_past(Miles)

pub fn Run.final_point(self) -> read Point { @points[@points.size - 1] }

pub fn Run.place_of(self, index: Int) -> Place {
  mile = @points[index].mile
  if index > 0 and @points[index - 1].mile == mile { :just_past(mile) } else { :at(mile) }
}

pub fn Point.can_stop(self) -> Bool { @stop is not :impossible }

// The index of the last point where the truck could still stop, or none if it couldn't at the top.
// A stop that comes back on gentler road doesn't count, since the truck had run away by then.
pub fn Run.last_point_to_stop(self) -> Size? {
  // It's never too late: the truck can stop there, and at every point before it.
  claim if result is some(last) {
    last < @points.size and every at in 0..=last { @points[at].stop is not :impossible }
  }

  // It's never too early: if there's a next point, the truck can't stop there.
  spec next = if result is some(last) { last + 1 } else { 0 }
  claim if next < @points.size { @points[next].stop is :impossible }

  first_lost = @points.find_where(point => not point.can_stop()) else @points.size
  Size.of(first_lost - 1)
}

// A series of points with no stop, from the place of its first to the mile of its last.
pub data Span { from: Place, to: Miles }

pub fn Run.spans_without_stop(self) -> List<Span> {
  var spans = List<Span>(), first = 0
  for series in @points.chunks_by(point => point.can_stop()) {
    last = series[series.size - 1]
    if not last.can_stop() { spans.push(Span { from: @place_of(first), to: last.mile }) }
    first += series.size
  }

  spans
}
