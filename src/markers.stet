// The roadside markers, by which a student learns a grade.
import ./descent { Run }
import ./road { Miles }

// The miles from one marker to the next.
pub type Gap = Decimal(1)
pub type Spacing = Gap where 0.1 <= it <= 5

// A marker stands at the top, and at each multiple of the spacing. So each is at a checked point.
fn stands_at(mile: Miles, spacing: Spacing) -> Bool { mile.units % (spacing.units * 10) == 0 }

// The index of the point at the last marker where the truck could still stop, or none if the stop
// isn't lost partway down. The next marker may be nearer to the last point, but it's too late.
pub fn last_chance(run: Run, spacing: Spacing) -> Size? {
  last = try run.last_chance()
  if last == run.points.size - 1 { return none }
  run.points[..=last].find_last_where(point => stands_at(point.mile, spacing))
}
