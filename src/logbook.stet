// What's recorded as the truck goes down: its events, its highest readings and any lugging.
import ./limits { DrumLimit, Limits, Sign }
import ./motion { Course, Rig }
import ./road { Miles }
import ./truck { Gear, Truck }

pub type Incident =
  | shifted(Gear)
  | shift_refused(Gear)
  | first_fade(brake: Text)
  | low_air
  | springs_on
  | overspeed
  | over_drum_limit(brake: Text, limit: DrumLimit)
  | over_speed_limit(Sign)

pub data Event { mile: Miles, mph: F64, incident: Incident }

// The highest readings at any moment of a run. Trial stops are no part of it.
pub data Peaks { mph: F64 = 0.0, degrees: F64 = 0.0 }

pub type Logbook {
  pub readonly events: List<Event> = [],
  pub readonly peaks: Peaks = Peaks {},
  // Not an event, as no habit is judged by it or told of it.
  pub readonly first_lug: Miles? = none,
}
  // Nothing comes off the record.
  claim every method { @keeps(old self) }

pub fn Logbook.new() -> Logbook { Logbook {} }

pub fn Logbook.has_faded(self) -> Bool { @events.any(event => event.incident is :first_fade(_)) }

pub fn Logbook.record(edit self, rig: Rig, incident: Incident) {
  @events.push(Event { mile: road.to_miles(rig.feet), mph: rig.mph, incident })
}

// The warnings that are on at one moment. Each is recorded whenever it comes on.
pub type Warnings { is_air_low: Bool, are_springs_on: Bool, is_overspeeding: Bool }

// This is inline because it runs on every tick.
pub inline fn Warnings.new(truck: Truck, rig: Rig) -> Warnings {
  Warnings {
    is_air_low: rig.air.is_low(),
    are_springs_on: rig.air.are_springs_on,
    is_overspeeding: truck.overspeeds(rig.gear, rig.mph),
  }
}

// Records what has just gone wrong with the truck: each warning that has come on since `earlier`,
// and the first fade.
pub fn Logbook.record_trouble(edit self, truck: Truck, earlier: Warnings, rig: Rig) {
  now = Warnings(truck, rig)
  if now.is_air_low and not earlier.is_air_low { @record(rig, :low_air) }
  if now.are_springs_on and not earlier.are_springs_on { @record(rig, :springs_on) }
  if now.is_overspeeding and not earlier.is_overspeeding { @record(rig, :overspeed) }
  if rig.drums.find_where(drum => drum.is_fading()) is some(at) and not @has_faded() {
    @record(rig, :first_fade(truck.brakes[at].name))
  }
}

// Records the peaks, any lugging, and any of the lesson's limits that the truck is over.
pub fn Logbook.record_readings(edit self, course: Course, rig: Rig) {
  claim every same: Rig {
    if rig.is_same_state(same) { @accounts_for(course.limits, same) }
  }

  // No lugging is missed, forgotten or made up.
  claim (@first_lug is not none)
    == (old @first_lug is not none or limits.is_lugging(rig.gear, rig.mph))

  // Nothing is made up, and nothing is told twice.
  claim every at, event in @events {
    if at >= (old @events).size {
      match event.incident {
        :over_drum_limit(_, _) =>
          breaks_drum_limit(course.limits, rig) and not (old self).has_hot_drum()
        :over_speed_limit(sign) => course.limits.sign_at(rig.feet) == sign
          and sign.is_broken_at(rig.mph)
          and not (old self).has(event.incident)
        else => false
      }
    }
  }

  @peaks.raise_to(rig)
  if @first_lug is none and limits.is_lugging(rig.gear, rig.mph) {
    @first_lug = road.to_miles(rig.feet)
  }

  if course.limits.drum_degrees is some(limit)
      and rig.drums.find_where(drum => limits.is_too_hot(drum.degrees, limit)) is some(at)
      and not @events.any(event => event.incident is :over_drum_limit(_, _)) {
    @record(rig, :over_drum_limit(course.truck.brakes[at].name, limit))
  }

  // If this sign has been told of, that's among the latest events, so the search is from the end.
  if course.limits.sign_at(rig.feet) is some(sign)
      and sign.is_broken_at(rig.mph)
      and @events.find_last_where(event => event.incident == :over_speed_limit(sign)) is none {
    @record(rig, :over_speed_limit(sign))
  }
}

fn Peaks.raise_to(edit self, rig: Rig) {
  // A peak only rises, and only to a reading that the truck has.
  claim covers(self, rig)
  claim identical(@mph, old @mph) or (@mph > old @mph and @mph == rig.mph)
  claim identical(@degrees, old @degrees)
    or (@degrees > old @degrees and any drum in rig.drums { drum.degrees == @degrees })

  if rig.mph > @mph { @mph = rig.mph }
  for drum in rig.drums {
    if drum.degrees > @degrees { @degrees = drum.degrees }
  }
}

// The rest are terms for claims. Keep them apart from the code above, which they check.

// Whether all that `earlier` had on record is still there, unchanged.
pub spec fn Logbook.keeps(self, earlier: Logbook) -> Bool {
  earlier.events.size <= @events.size
    and every at, event in earlier.events { identical(@events[at], event) }
    and (earlier.first_lug is none or @first_lug == earlier.first_lug)
    and every truck: Truck, rig: Rig {
      if earlier.tells_of_trouble(truck, rig) { @tells_of_trouble(truck, rig) }
    }
    and every rules: Limits, rig: Rig {
      if earlier.accounts_for(rules, rig) { @accounts_for(rules, rig) }
    }
}

// Whether any overspeed, low air or fade that the truck has at this moment is on the record.
pub spec fn Logbook.tells_of_trouble(self, truck: Truck, rig: Rig) -> Bool {
  opaque

  (if truck.overspeeds(rig.gear, rig.mph) { @has(:overspeed) })
    and (if rig.air.is_low() { @has(:low_air) })
    and (if has_fading_drum(rig) { @has_fade() })
}

// Whether this is `earlier` with the trouble of one tick, in which the truck went from `before` to
// `after`. None is missed, forgotten or made up, and each warning is recorded as it begins, however
// many came before it.
pub spec fn Logbook.adds_trouble(
  self,
  earlier: Logbook,
  truck: Truck,
  before: Rig,
  after: Rig,
) -> Bool {
  was_over = truck.overspeeds(before.gear, before.mph)
  @adds_onset(earlier, :overspeed, was_over, truck.overspeeds(after.gear, after.mph))
    and @adds_onset(earlier, :low_air, before.air.is_low(), after.air.is_low())
    and @adds_onset(earlier, :springs_on, before.air.are_springs_on, after.air.are_springs_on)
    and @has_fade() == (earlier.has_fade() or has_fading_drum(after))
}

spec fn Logbook.adds_onset(
  self,
  earlier: Logbook,
  warning: Incident,
  was_on: Bool,
  is_on: Bool,
) -> Bool {
  begins = is_on and not was_on
  @has(warning) == (earlier.has(warning) or begins)
    and @times(warning) == earlier.times(warning) + if begins { 1 } else { 0 }
}

// Whether each limit that the truck is over at this moment is on the record, and it's no faster or
// hotter than the peaks.
pub spec fn Logbook.accounts_for(self, rules: Limits, rig: Rig) -> Bool {
  opaque

  (if breaks_drum_limit(rules, rig) { @has_hot_drum() })
    and (if rules.sign_at(rig.feet) is some(sign) and sign.is_broken_at(rig.mph) {
      @has(:over_speed_limit(sign))
    })
    and covers(@peaks, rig)
}

spec fn Logbook.has(self, incident: Incident) -> Bool {
  any event in @events { event.incident == incident }
}

spec fn Logbook.times(self, incident: Incident) -> Int {
  @events.count(event => event.incident == incident)
}

pub spec fn Logbook.has_fade(self) -> Bool {
  any event in @events { event.incident is :first_fade(_) }
}

spec fn Logbook.has_hot_drum(self) -> Bool {
  any event in @events { event.incident is :over_drum_limit(_, _) }
}

spec fn has_fading_drum(rig: Rig) -> Bool { rig.drums.any(drum => drum.degrees > 500.0) }

spec fn breaks_drum_limit(rules: Limits, rig: Rig) -> Bool {
  rules.drum_degrees is some(limit) and any drum in rig.drums { drum.degrees >= F64(limit) + 0.5 }
}

spec fn covers(peaks: Peaks, rig: Rig) -> Bool {
  not rig.mph > peaks.mph and every drum in rig.drums { not drum.degrees > peaks.degrees }
}
