// Driving habits: what a scripted driver does, and where.
import ./motion { Course, Pedals, Rig }
import ./road { Miles }
import ./truck { Gear, Mph }

const firm_mph_per_second = 5.0 / 3.0  // The usual advice for a snub is 5 mph in 3 seconds.
const fanning_psi = 40.0

pub type PedalPsi = Int where 1 <= it <= 125

// A way to use the brake pedal.
pub type Style =
  | hold(Mph)                  // Just enough steady pressure to keep this speed.
  | snub(high: Mph, low: Mph)  // Brake firmly from one speed to the other, and then let go.
  | fan(Mph)                   // Jab the pedal once a second while over this speed.
  | drag(PedalPsi)             // The same pressure, whatever the speed does.
  | no_brakes

pub type Action = shift(Gear) | engine_brake(is_on: Bool) | style(Style)
pub data Cue { mile: Miles, action: Action }

// The driver starts in `gear`, holding `mph` with the engine brake off, and then follows the cues,
// which are in the order of their miles.
pub data Habit { name: Text, gear: Gear, mph: Mph, cues: List<Cue> } where mph <= gear.top_mph

// The starting speed, and each speed that a cue says to hold.
pub fn Habit.held_speeds(self) -> List<Mph> {
  [@mph] + @cues.filter_map(cue => if cue.action is :style(:hold(mph)) { mph } else { none })
}

pub spec fn Habit.uses_only(self, gears: [Gear]) -> Bool {
  gears.has(@gear) and every cue in @cues {
    if cue.action is :shift(gear) { gears.has(gear) }
  }
}

pub spec fn Habit.never_shifts(self) -> Bool {
  every cue in @cues { cue.action is not :shift(_) }
}

pub type Driver {
  pub readonly style: Style,
  is_braking: Bool = false,  // Partway through a snub or a jab of this style.
}

pub fn Driver.new(style: Style) -> Driver { Driver { style } }

pub fn Driver.pedals(edit self, course: Course, rig: Rig) -> Pedals {
  claim @style == old @style

  match @style {
    :hold(mph) => hold(course, rig, F64(mph))
    :snub(high, low) => {
      @is_braking = if @is_braking { rig.mph > F64(low) } else { rig.mph >= F64(high) }
      if not @is_braking { return :throttle(F64(low)) }
      :brake(rig.psi_to_reach(course, firmly_slowed(rig.mph)))
    }
    :fan(mph) => {
      beat = rig.ticks % motion.ticks_per_second
      if beat == 0 { @is_braking = rig.mph > F64(mph) }
      if beat == motion.ticks_per_second / 2 { @is_braking = false }
      if @is_braking { :brake(fanning_psi) } else { :throttle(F64(mph)) }
    }
    :drag(psi) => :brake(F64(psi))
    :no_brakes => :neither
  }
}

// The pressure that the driver would ask for in the next tick. Asking starts no snub or jab.
pub fn Driver.next_psi(self, course: Course, rig: Rig) -> F64 {
  var driver = self
  driver.pedals(course, rig).psi()
}

// The speed after one tick of firm braking.
fn firmly_slowed(mph: F64) -> F64 { mph - firm_mph_per_second * motion.tick_seconds }

fn hold(course: Course, rig: Rig, mph: F64) -> Pedals {
  psi = rig.psi_to_reach(course, max(mph, firmly_slowed(rig.mph)))
  if psi > 0.0 { :brake(psi) } else { :throttle(mph) }
}
