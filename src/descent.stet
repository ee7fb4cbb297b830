// Drives one habit down the road, and tries a stop at every checked point.
import ./habits { Action, Driver, Habit }
import ./limits
import ./logbook { Logbook, Warnings }
import ./motion { Course, Rig }
import ./road { Miles }
import ./runs { Ending, Point, Run }
import ./stopping { try_stop }
import ./truck { Gear, Truck }

const halted_mph = 1.0

pub fn drive(course: Course, habit: Habit) -> Run {
  // A run that reaches the bottom has skipped no checked point.
  spec checked = course.road.checked_miles()
  claim if result.ending is :bottom { result.points.map(point => point.mile) == checked }

  // Nor has one that ends early, whose last point is where it ends.
  claim are_checked_in_turn(result.points, checked, result.ending)

  // Each stop was tried on the tick that the truck got there, with the speed, heat and air that it
  // had. The truck goes no further than the last point.
  spec top = Rig(course.truck, habit.gear, F64(habit.mph))
  claim every point in result.points { point.stop == try_stop(course, point.rig, point.driver) }
  claim result.points[0].rig.is_same_state(top)
  claim every Trip.step_and_record(after, _) returned _ {
    are_true_to(result.points, checked, after.rig)
      and is_no_later(after.rig, result.points[result.points.size - 1].rig)
  }

  // Any overspeed, low air or fade at any tick is recorded, even if it's over by the next checked
  // point. So is any limit that the truck is over, there or at the top, and it's no faster or
  // hotter than the run's peaks. Nothing that a tick has recorded is dropped or changed.
  claim misses_no_moment(result.log, course, top)

  // The truck moves only by those ticks, apart from the trial stops.
  claim never uses Rig.step except [Trip.step_and_record, try_stop]

  // The truck stays in listed gears, at the points and between them.
  claim if habit.uses_only(course.truck.gears) { stays_in(course.truck.gears, result.points) }

  // A driver who never shifts stays in the starting gear.
  claim if habit.never_shifts() {
    every point in result.points { point.rig.gear == habit.gear }
  }

  // If that gear lugs, at the top or at any tick, it's recorded.
  claim if habit.never_shifts() { misses_no_lugging(result.log, top) }

  var trip = Trip {
    rig: Rig(course.truck, habit.gear, F64(habit.mph)),
    driver: Driver(:hold(habit.mph)),
  }

  prove identical(trip.rig, top)
  prove not course.truck.overspeeds(top.gear, top.mph)
  prove trip.log.tells_of_trouble(course.truck, trip.rig)
  miles = course.road.checked_miles()
  prove miles.size > 0 and miles[0] == 0
  var early: Ending? = none
  trip.follow_cues(course.truck, habit)
  trip.log.record_readings(course, trip.rig)
  var points: List<Point> = [trip.check_point(course, 0)]
  while early is none and miles.get(points.size) is some(mile) {
    invariant are_checked_in_turn(points, miles, early else :bottom)
    invariant points[0].rig.is_same_state(top)
    invariant if early is not none or points.size == miles.size {
      identical(points[points.size - 1].rig, trip.rig)
    }

    invariant are_true_so_far(points, miles, trip.rig)
    invariant if habit.uses_only(course.truck.gears) {
      course.truck.gears.has(trip.rig.gear) and stays_in(course.truck.gears, points)
    }

    invariant if habit.never_shifts() {
      trip.rig.gear == habit.gear and every point in points { point.rig.gear == habit.gear }
    }

    invariant trip.log.tells_of_trouble(course.truck, trip.rig)
    invariant misses_no_moment(trip.log, course, top)
    invariant if habit.never_shifts() { misses_no_lugging(trip.log, top) }

    // Each turn moves the truck, or checks the point that it has reached. One tick's events are
    // told in the order that they're recorded here: trouble, then shifts, then broken limits.
    if trip.rig.feet < road.to_feet(mile) {
      trip.step_and_record(course)
      early = early_ending(trip.rig)
      if early is none {
        trip.follow_cues(course.truck, habit)
      } else {
        points.push(trip.check_point(course, road.to_miles(trip.rig.feet)))
      }

      trip.log.record_readings(course, trip.rig)
    } else {
      points.push(trip.check_point(course, mile))
    }
  }

  Run { points, ending: early else :bottom, log: trip.log }
}

fn early_ending(rig: Rig) -> Ending? {
  if rig.mph < halted_mph { return :halted }
  if rig.is_engine_wrecked { return :engine_wrecked }
  none
}

// A run in progress.
type Trip { rig: Rig, driver: Driver, cues_done: Size = 0, log: Logbook = Logbook() }

fn Trip.check_point(self, course: Course, mile: Miles) -> Point {
  Point { mile, rig: @rig, driver: @driver, stop: try_stop(course, @rig, @driver) }
}

fn Trip.follow_cues(edit self, truck: Truck, habit: Habit) {
  claim if habit.uses_only(truck.gears) and truck.gears.has(old @rig.gear) {
    truck.gears.has(@rig.gear)
  }

  claim if habit.never_shifts() { @rig.gear == old @rig.gear }
  claim @rig.is_same_state(old @rig)

  // A cue starts no overspeed, and only a shift goes on the record.
  claim if truck.overspeeds(@rig.gear, @rig.mph) { truck.overspeeds(old @rig.gear, @rig.mph) }
  claim @log.keeps(old @log) and every at, event in @log.events {
    at < (old @log).events.size or event.incident is :shifted(_) | :shift_refused(_)
  }

  // No cue is followed before its mile, and the next one isn't due yet.
  claim every at, cue in habit.cues {
    if old @cues_done <= at < @cues_done { road.to_feet(cue.mile) <= @rig.feet }
  }

  claim not (habit.cues.get(@cues_done) is some(next) and road.to_feet(next.mile) <= @rig.feet)

  while habit.cues.get(@cues_done) is some(cue) and road.to_feet(cue.mile) <= @rig.feet {
    @act(truck, cue.action)
    @cues_done += 1
  }
}

fn Trip.act(edit self, truck: Truck, action: Action) {
  // The gear changes only for a shift, and never to one that would overspeed the engine.
  claim if @rig.gear != old @rig.gear {
    action == :shift(@rig.gear) and not truck.overspeeds(@rig.gear, @rig.mph)
  }

  // Any other shift goes in.
  claim if action is :shift(gear) and not truck.overspeeds(gear, @rig.mph) { @rig.gear == gear }

  // The engine brake and the pedal are as the last cue for each left them.
  claim @rig.is_engine_brake_on
    == if action is :engine_brake(is_on) { is_on } else { old @rig.is_engine_brake_on }
  claim @driver == if action is :style(style) { Driver(style) } else { old @driver }

  // A cue gives no speed, air or cooling for free.
  claim @rig.is_same_state(old @rig)

  match action {
    :shift(gear) if truck.overspeeds(gear, @rig.mph) => @log.record(@rig, :shift_refused(gear))
    :shift(gear) => {
      @rig.gear = gear
      @log.record(@rig, :shifted(gear))
    }
    :engine_brake(is_on) => @rig.is_engine_brake_on = is_on
    :style(style) => @driver = Driver(style)
  }
}

// Moves the truck by one tick, and records any trouble that begins in it.
fn Trip.step_and_record(edit self, course: Course) {
  claim @rig.gear == old @rig.gear and @rig.ticks == old @rig.ticks + 1
  claim @log.keeps(old @log) and @log.adds_trouble(old @log, course.truck, old @rig, @rig)
  claim if (old @log).tells_of_trouble(course.truck, old @rig) {
    @log.tells_of_trouble(course.truck, @rig)
  }

  earlier = Warnings(course.truck, @rig)
  @rig.step(course, @driver.pedals(course, @rig))
  @log.record_trouble(course.truck, earlier, @rig)
}

// The rest are terms for claims.

spec fn has_reached(rig: Rig, mile: Miles) -> Bool { not rig.feet < road.to_feet(mile) }

spec fn is_no_later(a: Rig, b: Rig) -> Bool { a.ticks < b.ticks or a.is_same_state(b) }

// Whether each point is at the next of the `checked` miles, apart from an early end's.
spec fn are_checked_in_turn(points: [Point], checked: [Miles], ending: Ending) -> Bool {
  0 < points.size <= checked.size and every at, point in points {
    if at < points.size - 1 or ending is :bottom {
      point.mile == checked[at] and has_reached(point.rig, point.mile)
    } else {
      point.mile == road.to_miles(point.rig.feet) and early_ending(point.rig) == ending
    }
  }
}

// Whether `points` are true to the truck at one tick of their run. A point from that tick has the
// truck as it was, and until the next point's tick, the truck is short of that point's checked
// mile.
spec fn are_true_to(points: [Point], checked: [Miles], rig: Rig) -> Bool {
  points.size <= checked.size and every at, point in points {
    if rig.ticks == point.rig.ticks {
      point.rig.is_same_state(rig)
    } else if rig.ticks < point.rig.ticks and (at == 0 or points[at - 1].rig.ticks <= rig.ticks) {
      not has_reached(rig, checked[at])
    }
  }
}

// Whether `points` are true to every tick up to `now`, and no tick before it has passed a checked
// mile that has no point yet.
spec fn are_true_so_far(points: [Point], checked: [Miles], now: Rig) -> Bool {
  every point in points { is_no_later(point.rig, now) }
    and every Trip.step_and_record(after, _) returned _ {
      is_no_later(after.rig, now)
        and are_true_to(points, checked, after.rig)
        and (if points[points.size - 1].rig.ticks <= after.rig.ticks < now.ticks {
          points.size < checked.size and not has_reached(after.rig, checked[points.size])
        })
    }
}

spec fn stays_in(gears: [Gear], points: [Point]) -> Bool {
  every point in points { gears.has(point.rig.gear) }
    and every Trip.step_and_record(after, _) returned _ { gears.has(after.rig.gear) }
}

spec fn misses_no_moment(log: Logbook, course: Course, top: Rig) -> Bool {
  log.accounts_for(course.limits, top)
    and every Trip.step_and_record(after, _) returned _ {
      log.keeps(after.log)
        and log.tells_of_trouble(course.truck, after.rig)
        and log.accounts_for(course.limits, after.rig)
    }
}

// Whether it's on the record if the starting gear would lug, at the top or at any tick.
spec fn misses_no_lugging(log: Logbook, top: Rig) -> Bool {
  if log.first_lug is none {
    not limits.is_lugging(top.gear, top.mph)
      and every Trip.step_and_record(after, _) returned _ {
        not limits.is_lugging(top.gear, after.rig.mph)
      }
  }
}
