// Asks whether the truck could stop, by trying an emergency stop on a copy of it.
import ./air
import ./motion { Course, Rig }

// Air takes half a second to reach the brakes, and until then they press as they did.
const lag_ticks = motion.ticks_per_second / 2

// A truck that's still creeping after five minutes of full pedal hasn't stopped.
const max_ticks = 300 * motion.ticks_per_second

pub type Stop =
  | clean(feet: Int)
  | overspeeding(feet: Int)  // The truck stops, but its engine is over the limit on the way.
  | impossible

pub fn try_stop(course: Course, start: Rig) -> Stop {
  // A stop always fits in the room that the lesson allows.
  claim if result is :clean(feet) | :overspeeding(feet) { 0 <= feet <= course.stopping_feet }

  // An engine that's already over its limit never makes a clean stop.
  claim if result is :clean(_) { not course.truck.overspeeds(start.gear, start.mph) }

  var rig = copy start
  var has_overspeeded = course.truck.overspeeds(start.gear, start.mph)
  for tick in 0..max_ticks {
    rig.step(course, :brake(if tick < lag_ticks { start.air.applied_psi } else { air.full_psi }))
    if course.truck.overspeeds(rig.gear, rig.mph) { has_overspeeded = true }

    feet = (rig.feet - start.feet).ceil().to_int(0, course.stopping_feet) else return :impossible
    if rig.mph == 0.0 and tick >= lag_ticks {
      if not rig.is_held(course) { return :impossible }  // It would roll back down a climb.
      return if has_overspeeded { :overspeeding(feet) } else { :clean(feet) }
    }
  }

  :impossible
}
