// Drives one habit down the road, and tries a stop at every checked point.
import ./habits { Action, Driver, Habit }
import ./limits { DrumLimit, Limits, Sign }
import ./motion { Course, Rig }
import ./road { Miles }
import ./stopping { Stop, try_stop }
import ./truck { Gear, Truck }

const halted_mph = 1.0

pub type Ending = bottom | halted | engine_wrecked

pub type Incident =
  | shifted(Gear)
  | shift_refused(Gear)
  | first_fade(brake: Text)
  | low_air
  | springs_on
  | overspeed
  | over_drum_limit(brake: Text, limit: DrumLimit)
  | over_speed_limit(Sign)

pub data Event { mile: Miles, mph: F64, incident: Incident }
pub data Point { mile: Miles, rig: Rig, driver: Driver, stop: Stop }

pub data Run {
  points: List<Point>,  // If the run ends early, the last of them is where it ends.
  events: List<Event>,
  ending: Ending,
  peaks: Peaks,
  first_lug: Miles? = none,  // This isn't an event, since no habit is judged by it or told of it.
}

// The highest readings at any moment of a run. Trial stops are no part of it.
pub data Peaks { mph: F64 = 0.0, degrees: F64 = 0.0 }

spec fn covers(peaks: Peaks, rig: Rig) -> Bool {
  not rig.mph > peaks.mph and every drum in rig.drums { not drum.degrees > peaks.degrees }
}

spec fn has_overspeed(events: [Event]) -> Bool {
  any event in events { event.incident is :overspeed }
}

pub spec fn has_fade(events: [Event]) -> Bool {
  any event in events { event.incident is :first_fade(_) }
}

spec fn has_low_air(events: [Event]) -> Bool {
  any event in events { event.incident is :low_air }
}

spec fn has_hot_drum(events: [Event]) -> Bool {
  any event in events { event.incident is :over_drum_limit(_, _) }
}

spec fn is_recorded(events: [Event], incident: Incident) -> Bool {
  any event in events { event.incident == incident }
}

spec fn breaks_drum_limit(rules: Limits, rig: Rig) -> Bool {
  rules.drum_degrees is some(limit) and any drum in rig.drums { drum.degrees >= F64(limit) + 0.5 }
}

// Whether each limit that the truck is over at this moment is on the record.
spec fn tells_of(events: [Event], rules: Limits, rig: Rig) -> Bool {
  (if breaks_drum_limit(rules, rig) { has_hot_drum(events) })
    and (if rules.sign_at(rig.feet) is some(sign) and sign.is_broken_at(rig.mph) {
      is_recorded(events, :over_speed_limit(sign))
    })
}

spec fn accounts_for(events: [Event], peaks: Peaks, rules: Limits, rig: Rig) -> Bool {
  opaque

  tells_of(events, rules, rig) and covers(peaks, rig)
}

spec fn times(events: [Event], incident: Incident) -> Int {
  events.count(event => event.incident == incident)
}

spec fn onsets(was: Bool, is_now: Bool) -> Int {
  if is_now and not was { 1 } else { 0 }
}

spec fn begins_with(events: [Event], earlier: [Event]) -> Bool {
  earlier.size <= events.size and every at, event in earlier { identical(events[at], event) }
}

spec fn has_reached(rig: Rig, mile: Miles) -> Bool { not rig.feet < road.to_feet(mile) }

// Whether they're the same, apart from what a cue can change.
spec fn is_same_state(a: Rig, b: Rig) -> Bool {
  identical(a, Rig { ..b, gear: a.gear, is_engine_brake_on: a.is_engine_brake_on })
}

spec fn is_no_later(a: Rig, b: Rig) -> Bool { a.ticks < b.ticks or is_same_state(a, b) }

// Whether `points` are true to the truck at one tick of their run. A point from that tick has the
// truck as it was, and until the next point's tick, the truck is short of that point's checked
// mile.
spec fn are_true_to(points: [Point], checked: [Miles], rig: Rig) -> Bool {
  points.size <= checked.size and every at, point in points {
    if rig.ticks == point.rig.ticks {
      is_same_state(point.rig, rig)
    } else if rig.ticks < point.rig.ticks and (at == 0 or points[at - 1].rig.ticks <= rig.ticks) {
      not has_reached(rig, checked[at])
    }
  }
}

// Whether each point is at the next of the `checked` miles, apart from an early end's.
spec fn are_checked_in_turn(points: [Point], checked: [Miles], early: Ending?) -> Bool {
  0 < points.size <= checked.size and every at, point in points {
    if at < points.size - 1 or early is none {
      point.mile == checked[at] and has_reached(point.rig, point.mile)
    } else {
      point.mile == road.to_miles(point.rig.feet) and early_ending(point.rig) == early
    }
  }
}

pub fn drive(course: Course, habit: Habit) -> Run {
  // A run that reaches the bottom has skipped no checked point.
  spec checked = course.road.checked_miles()
  claim if result.ending is :bottom { result.points.map(point => point.mile) == checked }

  // Nor has one that ends early, whose last point is where it ends.
  spec last = result.points.size - 1
  claim 0 <= last < checked.size
  claim every at, point in result.points {
    if at < last or result.ending is :bottom {
      point.mile == checked[at] and has_reached(point.rig, point.mile)
    } else {
      point.mile == road.to_miles(point.rig.feet) and early_ending(point.rig) == result.ending
    }
  }

  // Each stop was tried on the tick that the truck got there, with the speed, heat and air that it
  // had. The truck goes no further than the last point.
  spec top = Rig(course.truck, habit.gear, F64(habit.mph))
  claim every point in result.points { point.stop == try_stop(course, point.rig, point.driver) }
  claim is_same_state(result.points[0].rig, top)
  claim every Trip.step(after, _) returned _ {
    are_true_to(result.points, checked, after.rig)
      and is_no_later(after.rig, result.points[last].rig)
  }

  // An overspeed at any tick is recorded, even if it's over by the next checked point.
  claim every Trip.step(after, _) returned _ {
    if course.truck.overspeeds(after.rig.gear, after.rig.mph) { has_overspeed(result.events) }
  }

  // So is the first drum that fades.
  claim every Trip.step(after, _) returned _ {
    if after.rig.drums.any(drum => drum.degrees > 500.0) { has_fade(result.events) }
  }

  // So is a low air warning.
  claim every Trip.step(after, _) returned _ {
    if after.rig.air.is_low() { has_low_air(result.events) }
  }

  // At the top and at every tick, any limit that the truck is over is recorded, and it's no faster
  // or hotter than the run's peaks.
  claim accounts_for(result.events, result.peaks, course.limits, top)
  claim every Trip.step(after, _) returned _ {
    accounts_for(result.events, result.peaks, course.limits, after.rig)
  }

  // Nothing that a tick has recorded is dropped or changed.
  claim every Trip.step(after, _) returned _ { begins_with(result.events, after.events) }

  // The truck moves only by those ticks, apart from the trial stops.
  claim never uses Rig.step except [Trip.step, try_stop]

  // The truck stays in listed gears, at the points and between them.
  claim if habit.uses_only(course.truck.gears) {
    every point in result.points { course.truck.gears.has(point.rig.gear) }
      and every Trip.step(after, _) returned _ { course.truck.gears.has(after.rig.gear) }
  }

  // A driver who never shifts stays in the starting gear.
  claim if habit.never_shifts() {
    every point in result.points { point.rig.gear == habit.gear }
  }

  // If that gear lugs, at the top or at any tick, it's recorded.
  claim if habit.never_shifts() and result.first_lug is none {
    not limits.is_lugging(habit.gear, top.mph)
      and every Trip.step(after, _) returned _ { not limits.is_lugging(habit.gear, after.rig.mph) }
  }

  var trip = Trip {
    rig: Rig(course.truck, habit.gear, F64(habit.mph)),
    driver: Driver(:hold(habit.mph)),
  }

  prove identical(trip.rig, top)
  miles = course.road.checked_miles()
  prove miles.size > 0 and miles[0] == 0
  var early: Ending? = none
  trip.follow_cues(course.truck, habit)
  trip.watch(course)
  var points: List<Point> = [trip.check_point(course, 0)]
  while early is none and miles.get(points.size) is some(mile) {
    invariant are_checked_in_turn(points, miles, early)
    invariant is_same_state(points[0].rig, top)
    invariant if early is not none or points.size == miles.size {
      identical(points[points.size - 1].rig, trip.rig)
    }

    invariant every point in points { is_no_later(point.rig, trip.rig) }
    invariant every Trip.step(after, _) returned _ {
      is_no_later(after.rig, trip.rig)
        and are_true_to(points, miles, after.rig)
        and (if points[points.size - 1].rig.ticks <= after.rig.ticks < trip.rig.ticks {
          points.size < miles.size and not has_reached(after.rig, miles[points.size])
        })
    }

    invariant if habit.uses_only(course.truck.gears) {
      course.truck.gears.has(trip.rig.gear)
        and every point in points { course.truck.gears.has(point.rig.gear) }
    }

    invariant if habit.never_shifts() {
      trip.rig.gear == habit.gear and every point in points { point.rig.gear == habit.gear }
    }

    invariant if course.truck.overspeeds(trip.rig.gear, trip.rig.mph) { has_overspeed(trip.events) }
    invariant if trip.rig.air.is_low() { has_low_air(trip.events) }
    invariant accounts_for(trip.events, trip.peaks, course.limits, top)
    invariant every Trip.step(after, _) returned _ {
      begins_with(trip.events, after.events)
        and accounts_for(trip.events, trip.peaks, course.limits, after.rig)
        and (if after.rig.air.is_low() { has_low_air(trip.events) })
        and (if course.truck.overspeeds(after.rig.gear, after.rig.mph) {
          has_overspeed(trip.events)
        })
        and (if after.rig.drums.any(drum => drum.degrees > 500.0) { has_fade(trip.events) })
    }

    invariant if habit.never_shifts() and trip.first_lug is none {
      not limits.is_lugging(habit.gear, top.mph)
        and every Trip.step(after, _) returned _ {
          not limits.is_lugging(habit.gear, after.rig.mph)
        }
    }

    if trip.rig.feet < road.to_feet(mile) {
      trip.step(course)
      early = early_ending(trip.rig)
      if early is none {
        trip.follow_cues(course.truck, habit)
      } else {
        points.push(trip.check_point(course, road.to_miles(trip.rig.feet)))
      }

      trip.watch(course)
    } else {
      points.push(trip.check_point(course, mile))
    }
  }

  ending = early else :bottom
  Run { points, events: trip.events, ending, peaks: trip.peaks, first_lug: trip.first_lug }
}

fn early_ending(rig: Rig) -> Ending? {
  if rig.mph < halted_mph { return :halted }
  if rig.is_engine_wrecked { return :engine_wrecked }
  none
}

// A run in progress.
type Trip {
  rig: Rig,
  driver: Driver,
  cues_done: Size = 0,
  events: List<Event> = [],
  peaks: Peaks = Peaks {},
  first_lug: Miles? = none,
}

fn Trip.check_point(self, course: Course, mile: Miles) -> Point {
  Point { mile, rig: @rig, driver: @driver, stop: try_stop(course, @rig, @driver) }
}

fn Trip.follow_cues(edit self, truck: Truck, habit: Habit) {
  claim if habit.uses_only(truck.gears) and truck.gears.has(old @rig.gear) {
    truck.gears.has(@rig.gear)
  }

  claim if habit.never_shifts() { @rig.gear == old @rig.gear }
  claim is_same_state(@rig, old @rig)

  // A cue starts no overspeed, and takes nothing off the record.
  claim if truck.overspeeds(@rig.gear, @rig.mph) { truck.overspeeds(old @rig.gear, @rig.mph) }
  claim begins_with(@events, old @events)
  claim has_overspeed(@events) == has_overspeed(old @events)
  claim has_fade(@events) == has_fade(old @events)
  claim has_low_air(@events) == has_low_air(old @events)
  claim every rules: Limits, rig: Rig {
    if accounts_for(old @events, old @peaks, rules, rig) {
      accounts_for(@events, @peaks, rules, rig)
    }
  }

  // No cue is followed before its mile, and the next one isn't due yet.
  claim every at, cue in habit.cues {
    if old @cues_done <= at < @cues_done { road.to_feet(cue.mile) <= @rig.feet }
  }

  claim not (habit.cues.get(@cues_done) is some(next) and road.to_feet(next.mile) <= @rig.feet)

  while habit.cues.get(@cues_done) is some(cue) and road.to_feet(cue.mile) <= @rig.feet {
    @act(truck, cue.action)
    @cues_done += 1
  }
}

fn Trip.act(edit self, truck: Truck, action: Action) {
  // The gear changes only for a shift, and never to one that would overspeed the engine.
  claim if @rig.gear != old @rig.gear {
    action == :shift(@rig.gear) and not truck.overspeeds(@rig.gear, @rig.mph)
  }

  // Any other shift goes in.
  claim if action is :shift(gear) and not truck.overspeeds(gear, @rig.mph) { @rig.gear == gear }

  // The engine brake and the pedal are as the last cue for each left them.
  claim @rig.is_engine_brake_on
    == if action is :engine_brake(is_on) { is_on } else { old @rig.is_engine_brake_on }
  claim @driver == if action is :style(style) { Driver(style) } else { old @driver }

  // A cue gives no speed, air or cooling for free.
  claim is_same_state(@rig, old @rig)

  match action {
    :shift(gear) if truck.overspeeds(gear, @rig.mph) => @note(:shift_refused(gear))
    :shift(gear) => {
      @rig.gear = gear
      @note(:shifted(gear))
    }
    :engine_brake(is_on) => @rig.is_engine_brake_on = is_on
    :style(style) => @driver = Driver(style)
  }
}

fn Trip.step(edit self, course: Course) {
  claim @rig.gear == old @rig.gear and @rig.ticks == old @rig.ticks + 1

  claim begins_with(@events, old @events)
  claim every rules: Limits, rig: Rig {
    if accounts_for(old @events, old @peaks, rules, rig) {
      accounts_for(@events, @peaks, rules, rig)
    }
  }

  // No warning is missed, forgotten or made up.
  claim has_low_air(@events)
    == (has_low_air(old @events) or (@rig.air.is_low() and not (old @rig.air).is_low()))

  // No overspeed is missed, forgotten or made up.
  spec was_over = course.truck.overspeeds(old @rig.gear, old @rig.mph)
  claim has_overspeed(@events)
    == (has_overspeed(old @events)
      or (course.truck.overspeeds(@rig.gear, @rig.mph) and not was_over))

  // Each overspeed and each warning is recorded as it begins, however many came before it.
  claim times(@events, :overspeed) - times(old @events, :overspeed)
    == onsets(was_over, course.truck.overspeeds(@rig.gear, @rig.mph))
  claim times(@events, :low_air) - times(old @events, :low_air)
    == onsets((old @rig.air).is_low(), @rig.air.is_low())
  claim times(@events, :springs_on) - times(old @events, :springs_on)
    == onsets(old @rig.air.are_springs_on, @rig.air.are_springs_on)

  // No fade is missed, forgotten or made up.
  claim has_fade(@events) == (has_fade(old @events) or @rig.drums.any(drum => drum.degrees > 500.0))

  earlier_air = @rig.air
  was_overspeeding = course.truck.overspeeds(@rig.gear, @rig.mph)
  @rig.step(course, @driver.pedals(course, @rig))

  if @rig.air.is_low() and not earlier_air.is_low() { @note(:low_air) }
  if @rig.air.are_springs_on and not earlier_air.are_springs_on { @note(:springs_on) }
  if course.truck.overspeeds(@rig.gear, @rig.mph) and not was_overspeeding { @note(:overspeed) }
  if @rig.drums.find_where(drum => drum.is_fading()) is some(at) and not any_fade(@events) {
    @note(:first_fade(course.truck.brakes[at].name))
  }
}

// Takes the readings for this moment. It comes after the moment's cues, since a broken limit is
// told last.
fn Trip.watch(edit self, course: Course) {
  claim every rig: Rig {
    if is_same_state(@rig, rig) { accounts_for(@events, @peaks, course.limits, rig) }
  }

  // It leaves the truck alone, and takes nothing off the record.
  claim identical(@rig, old @rig)
  claim begins_with(@events, old @events)
  claim has_overspeed(@events) == has_overspeed(old @events)
  claim has_fade(@events) == has_fade(old @events)
  claim has_low_air(@events) == has_low_air(old @events)
  claim every rules: Limits, rig: Rig {
    if accounts_for(old @events, old @peaks, rules, rig) {
      accounts_for(@events, @peaks, rules, rig)
    }
  }

  // No lugging is missed, forgotten or made up.
  claim (@first_lug is not none)
    == (old @first_lug is not none or limits.is_lugging(@rig.gear, @rig.mph))

  // Nothing is made up, and nothing is told twice.
  claim every at, event in @events {
    if at >= (old @events).size {
      match event.incident {
        :over_drum_limit(_, _) =>
          breaks_drum_limit(course.limits, @rig) and not has_hot_drum(old @events)
        :over_speed_limit(sign) => course.limits.sign_at(@rig.feet) == sign
          and sign.is_broken_at(@rig.mph)
          and not is_recorded(old @events, event.incident)
        else => false
      }
    }
  }

  @peaks.raise_to(@rig)
  if @first_lug is none and limits.is_lugging(@rig.gear, @rig.mph) {
    @first_lug = road.to_miles(@rig.feet)
  }

  if course.limits.drum_degrees is some(limit)
      and @rig.drums.find_where(drum => limits.is_too_hot(drum.degrees, limit)) is some(at)
      and not @events.any(event => event.incident is :over_drum_limit(_, _)) {
    @note(:over_drum_limit(course.truck.brakes[at].name, limit))
  }

  // If this sign has been told of, that's among the latest events, so the search is from the end.
  if course.limits.sign_at(@rig.feet) is some(sign)
      and sign.is_broken_at(@rig.mph)
      and @events.find_last_where(event => event.incident == :over_speed_limit(sign)) is none {
    @note(:over_speed_limit(sign))
  }
}

fn Peaks.raise_to(edit self, rig: Rig) {
  // A peak only rises, and only to a reading that the truck has.
  claim covers(self, rig)
  claim identical(@mph, old @mph) or (@mph > old @mph and @mph == rig.mph)
  claim identical(@degrees, old @degrees)
    or (@degrees > old @degrees and any drum in rig.drums { drum.degrees == @degrees })

  if rig.mph > @mph { @mph = rig.mph }
  for drum in rig.drums {
    if drum.degrees > @degrees { @degrees = drum.degrees }
  }
}

fn Trip.note(edit self, incident: Incident) {
  @events.push(Event { mile: road.to_miles(@rig.feet), mph: @rig.mph, incident })
}

fn any_fade(events: [Event]) -> Bool { events.any(event => event.incident is :first_fade(_)) }

pub fn Run.has_faded(self) -> Bool { any_fade(@events) }

pub fn Run.last_point(self) -> read Point { @points[@points.size - 1] }

pub fn Point.can_stop(self) -> Bool { @stop is not :impossible }

// The index of the last point where the truck could still stop, or none if it couldn't at the top.
// A stop that comes back on gentler road doesn't count, since the truck had run away by then.
pub fn Run.last_chance(self) -> Size? {
  // It's never too late: the truck can stop there, and at every point before it.
  claim if result is some(last) {
    last < @points.size and every at in 0..=last { @points[at].stop is not :impossible }
  }

  // It's never too early: if there's a next point, the truck can't stop there.
  spec next = if result is some(last) { last + 1 } else { 0 }
  claim if next < @points.size { @points[next].stop is :impossible }

  first_lost = @points.find_where(point => not point.can_stop()) else @points.size
  Size.of(first_lost - 1)
}

// The first and last mile of each series of points with no stop.
pub fn Run.spans_without_stop(self) -> List<(Miles, Miles)> {
  @points
    .chunks_by(point => point.can_stop())
    .filter(span => not span[0].can_stop())
    .map(span => (span[0].mile, span[span.size - 1].mile))
}
