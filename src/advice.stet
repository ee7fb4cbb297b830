// Judges each gear, and recommends the highest that works.
import ./descent
import ./habits { Cue, Habit }
import ./limits { PostedMph }
import ./motion { Course }
import ./pace
import ./road { Miles }
import ./runs { Place, Run }
import ./stopping { try_stop }
import ./truck { Gear, Mph }

// Why a gear or a habit doesn't work.
pub type Flaw =
  | no_stop(Place)
  | stop_overspeeds(Place)
  | overspeeds(Miles)
  | unfinished(Miles)
  | low_air(Miles)
  | over_drum_limit(Miles)
  | over_speed_limit(Miles)
  | too_high(limit: PostedMph)
  | lugs(Miles)

// A gear is tried by driving `habit`, which is also what the report prints.
pub data Trial { habit: Habit, flaw: Flaw?, has_faded: Bool, hottest_degrees: F64 }

pub fn Trial.gear(self) -> read Gear { @habit.gear }

pub data Advice {
  trials: List<Trial>,  // In the order that the gears were listed.
  recommended: Trial?,
  highest_without_fade: Trial?,
}

// Signs apart, a gear is driven at 90% of its top speed, which leaves room for what the truck gains
// before its brakes bite.
fn trial_mph(gear: Gear) -> Mph {
  claim result * 10 <= gear.top_mph * 9 < result * 10 + 1

  (gear.top_mph * 9).div(10, :down)
}

fn trial_habit(course: Course, gear: Gear) -> Habit {
  legs = pace.legs(course.limits, trial_mph(gear))
  engine_brake = Cue { mile: 0, action: :engine_brake(true) }
  holds = legs[1..].map(leg => Cue { mile: leg.mile, action: :style(:hold(leg.mph)) })
  Habit { name: gear.name, gear, mph: legs[0].mph, cues: [engine_brake] + holds }
}

// This is for the claims. It's ordinary code, so that the prover may suppose that it returns.
fn trial_run(course: Course, gear: Gear) -> Run { descent.drive(course, trial_habit(course, gear)) }

// The spec's rule: the truck gets down in this gear, and a full stop is possible at every checked
// point, all without overspeeding the engine.
spec fn is_safe(run: Run) -> Bool {
  run.ending is :bottom
    and every point in run.points { point.stop is :clean(_) }
    and every event in run.log.events { event.incident is not :overspeed }
}

// The school's rule: there's no low air warning, and no limit is broken.
spec fn is_by_the_book(run: Run) -> Bool {
  every event in run.log.events {
    event.incident is not (:low_air | :over_drum_limit(_, _) | :over_speed_limit(_))
  }
}

spec fn is_too_high(course: Course, gear: Gear) -> Bool {
  any sign in course.limits.signs { gear.top_mph.units > 2 * 10 * sign.mph }
}

spec fn works(course: Course, gear: Gear) -> Bool {
  run = trial_run(course, gear)
  is_safe(run)
    and is_by_the_book(run)
    and not is_too_high(course, gear)
    and run.log.first_lug is none
}

spec fn works_without_fade(course: Course, gear: Gear) -> Bool {
  works(course, gear) and not trial_run(course, gear).log.has_fade()
}

pub fn advise(course: Course) -> Advice {
  // A recommended gear is a listed one, and works. It comes with the habit that was tried.
  claim if result.recommended is some(best) {
    course.truck.gears.has(best.gear())
      and works(course, best.gear())
      and best.habit == trial_habit(course, best.gear())
  }

  // Its trial starts at the speed to hold at the top, keeps that gear, and stops cleanly at each
  // checked point.
  claim if result.recommended is some(best) {
    points = trial_run(course, best.gear()).points
    points.map(point => point.mile) == course.road.checked_miles()
      and identical(points[0].rig.mph, F64(pace.held_mph(course.limits, trial_mph(best.gear()), 0)))
      and every point in points {
        point.rig.gear == best.gear() and try_stop(course, point.rig, point.driver) is :clean(_)
      }
  }

  // If any listed gear works, then it or a higher one is recommended.
  claim every gear in course.truck.gears {
    if works(course, gear) {
      result.recommended is some(best) and gear.top_mph <= best.gear().top_mph
    }
  }

  // The gear that's offered as having no fade is the highest listed one that works and has none.
  claim if result.highest_without_fade is some(cool) {
    course.truck.gears.has(cool.gear()) and works_without_fade(course, cool.gear())
  }

  claim every gear in course.truck.gears {
    if works_without_fade(course, gear) {
      result.highest_without_fade is some(cool) and gear.top_mph <= cool.gear().top_mph
    }
  }

  // A recommended gear carries the warning if its drums fade.
  claim if result.recommended is some(best) {
    best.has_faded == trial_run(course, best.gear()).log.has_fade()
  }

  trials = course.truck.gears.map(gear => try_gear(course, gear))

  // This step keeps the proof quick.
  prove every trial in trials { course.truck.gears.has(trial.gear()) }
  Advice {
    recommended: highest_workable(trials),
    highest_without_fade: highest_workable(trials.filter(trial => not trial.has_faded)),
    trials,
  }
}

fn try_gear(course: Course, gear: Gear) -> Trial {
  claim result.gear() == gear and result.habit == trial_habit(course, gear)
  claim (result.flaw is none) == works(course, gear)
  claim result.has_faded == trial_run(course, gear).log.has_fade()

  habit = trial_habit(course, gear)
  run = descent.drive(course, habit)
  Trial {
    habit,
    flaw: find_flaw(run) else find_too_high(course, gear) else find_lugging(run),
    has_faded: run.log.has_faded(),
    hottest_degrees: run.log.peaks.degrees,
  }
}

// Judges any run, whether it's a gear's trial or a habit's.
pub fn find_flaw(run: Run) -> Flaw? {
  claim (result is none) == (is_safe(run) and is_by_the_book(run))

  for at, point in run.points {
    match point.stop {
      :clean(_) => {}
      :overspeeding(_) => return :stop_overspeeds(run.place_of(at))
      :impossible => return :no_stop(run.place_of(at))
    }
  }

  // The engine can go over its limit and come back between two checked points.
  for event in run.log.events {
    if event.incident is :overspeed { return :overspeeds(event.mile) }
  }

  if run.ending is not :bottom { return :unfinished(run.final_point().mile) }

  // These are ranked by their kind, and not by which happened first.
  if run.log.events.first_where(event => event.incident is :low_air) is some(first) {
    return :low_air(first.mile)
  }

  if run.log.events.first_where(event => event.incident is :over_drum_limit(_, _)) is some(first) {
    return :over_drum_limit(first.mile)
  }

  if run.log.events.first_where(event => event.incident is :over_speed_limit(_)) is some(first) {
    return :over_speed_limit(first.mile)
  }

  none
}

// A gear is too high if a sign calls for less than half of its top speed.
fn find_too_high(course: Course, gear: Gear) -> Flaw? {
  claim (result is not none) == is_too_high(course, gear)

  lowest = try course.limits.signs.min_by(sign => sign.mph)
  if gear.top_mph > lowest.speed() * 2 { :too_high(lowest.mph) } else { none }
}

fn find_lugging(run: Run) -> Flaw? {
  claim (result is none) == (run.log.first_lug is none)

  :lugs(try run.log.first_lug)
}

fn highest_workable(trials: [Trial]) -> Trial? {
  claim if result is some(best) {
    best.flaw is none and any trial in trials { identical(trial, best) }
  }

  trials.filter(trial => trial.flaw is none).max_by(trial => trial.gear().top_mph)
}
