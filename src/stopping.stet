// Asks whether the truck could stop, by trying an emergency stop on a copy of it.
import ./habits { Driver }
import ./motion { Course, Rig, Room }

// Full pedal takes half a second to reach the brakes. Until then they press as they did, or as the
// driver was about to press them, if that's harder.
const lag_ticks = motion.ticks_per_second / 2

// A truck that's still creeping after five minutes of full pedal hasn't stopped.
const max_ticks = 300 * motion.ticks_per_second

pub type Stop =
  | clean(feet: Int)
  | overspeeding(feet: Int)  // The truck stops, but its engine is over the limit on the way.
  | impossible

// The margin leaves the prover room for rounding. The tests cover the exact limit.
spec fn fits_easily(distance: F64, room: Room) -> Bool { 0.0 <= distance <= F64(room) - 0.001 }

pub fn try_stop(course: Course, start: Rig, driver: Driver) -> Stop {
  // A stop always fits in the room that the lesson allows.
  claim if result is :clean(feet) | :overspeeding(feet) { 0 <= feet <= course.stopping_feet }

  // An engine that's already over its limit never makes a clean stop.
  claim if result is :clean(_) { not course.truck.overspeeds(start.gear, start.mph) }

  // A stop ends with the truck at rest within that distance, and held there by its brakes.
  claim if result is :clean(feet) | :overspeeding(feet) {
    last Rig.step(end, _, _) returned _
      and end.mph == 0.0
      and end.is_held(course)
      and end.feet - start.feet <= F64(feet)
  }

  // It's clean if the engine stays within its limit all the way, and not otherwise.
  claim if result is not :impossible {
    (result is :clean(_))
      == (not course.truck.overspeeds(start.gear, start.mph)
        and every Rig.step(after, _, _) returned _ {
          not course.truck.overspeeds(start.gear, after.mph)
        })
  }

  // It's only given up if the truck runs out of room or of time, or can't be held at rest.
  claim if result is :impossible {
    last Rig.step(end, _, _) returned _
      and (not fits_easily(end.feet - start.feet, course.stopping_feet)
        or end.ticks - start.ticks == 3000
        or (end.mph == 0.0 and not end.is_held(course)))
  }

  // After its first half second, the shoes are pressed at least as hard as the springs press them,
  // and as the air does.
  claim every Rig.step(after, _, _) returned _ {
    if after.ticks - start.ticks > 5 { after.air.braking_psi() >= max(40.0, after.air.applied_psi) }
  }

  // It's one unbroken run from `start`: half a second of one pressure, and then full pedal and
  // the spring brakes.
  claim before Rig.step(rig, on, pedals) {
    identical(on, course)
      and (if Rig.step called {
        last Rig.step(previous, _, _) returned _ and identical(rig, previous)
      } else {
        identical(rig, start)
      })
      and (if rig.ticks - start.ticks < 5 {
        identical(pedals, :brake(max(start.air.applied_psi, driver.next_psi(course, start))))
      } else {
        pedals is :emergency and pedals.psi() == 125.0
      })
  }

  lag_psi = max(start.air.applied_psi, driver.next_psi(course, start))
  var rig = copy start
  var has_overspeeded = course.truck.overspeeds(start.gear, start.mph)
  for tick in 0..max_ticks {
    invariant has_overspeeded
      == (course.truck.overspeeds(start.gear, start.mph)
        or any Rig.step(after, _, _) returned _ { course.truck.overspeeds(start.gear, after.mph) })

    rig.step(course, if tick < lag_ticks { :brake(lag_psi) } else { :emergency })
    if course.truck.overspeeds(rig.gear, rig.mph) { has_overspeeded = true }

    feet = feet_within(course.stopping_feet, rig.feet - start.feet) else return :impossible
    if rig.mph == 0.0 and tick >= lag_ticks {
      if not rig.is_held(course) { return :impossible }  // It would roll back down a climb.
      return if has_overspeeded { :overspeeding(feet) } else { :clean(feet) }
    }
  }

  :impossible
}

// Rounds a distance up to whole feet, or gives none if it's more than `room`.
fn feet_within(room: Room, distance: F64) -> Int? {
  claim if result is some(feet) { 0 <= feet <= room and distance <= F64(feet) }
  claim if fits_easily(distance, room) { result is not none }

  distance.ceil().to_int(0, room)
}
