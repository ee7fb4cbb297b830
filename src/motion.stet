// The moving truck, a tenth of a second at a time.
import ./air { Air }
import ./drums { Drum }
import ./limits { Limits }
import ./road { Grade, Road }
import ./truck { Gear, Truck }

pub const ticks_per_second = 10
pub const tick_seconds = 1.0 / F64(ticks_per_second)

const feet_per_second_per_mph = road.feet_per_mile / 3600.0
const gravity_mph_per_second = 32.174 / feet_per_second_per_mph
const pound_mph_per_hp = 375.0

const rolling_resistance = 0.007  // A share of the weight, as is the tires' grip.
const tire_grip = 0.65
const wind_pounds_per_mph_squared = 0.16
const engine_friction_hp = 40.0
const engine_power_hp = 450.0
const wrecking_revs = 1.5  // As a share of the engine's limit.
const tank_cubic_inches_per_brake = 900.0

pub type Room = Int where 50 <= it <= 5280

// All that stays the same on the way down.
pub data Course {
  road: Road,
  truck: Truck,
  stopping_feet: Room,  // A stop that takes more road than this doesn't count.
  limits: Limits = Limits(),
}

// All that changes on the way down.
pub data Rig {
  ticks: Int = 0,
  feet: F64 = 0.0,
  mph: F64,
  gear: Gear,
  is_engine_brake_on: Bool = false,
  is_engine_wrecked: Bool = false,
  air: Air,
  drums: List<Drum>,  // In the order of the truck's brakes.
}

// Whether they're the same, apart from what a habit's cue can change.
pub spec fn Rig.is_same_state(self, other: Rig) -> Bool {
  identical(self, Rig { ..other, gear: @gear, is_engine_brake_on: @is_engine_brake_on })
}

// What the driver's feet do. The throttle is used only to keep the truck from falling below
// `min_mph`. An emergency is full pedal, with the spring brakes set too.
pub type Pedals = brake(psi: F64) | throttle(min_mph: F64) | neither | emergency

pub fn Pedals.psi(self) -> F64 {
  match self {
    :brake(psi) => psi
    :emergency => air.full_psi
    :throttle(_) | :neither => 0.0
  }
}

// The truck at the top.
pub fn Rig.new(truck: Truck, gear: Gear, mph: F64) -> Rig {
  Rig { mph, gear, air: Air(), drums: truck.brakes.map(brake => Drum(brake.stroke)) }
}

// The speed that one pound of force adds in one tick.
fn mph_per_pound(truck: Truck) -> F64 { gravity_mph_per_second * tick_seconds / F64(truck.pounds) }

// The pull of a hill, less what the tires take.
fn pull(truck: Truck, grade: Grade) -> F64 {
  slope = F64(grade) / 100.0
  F64(truck.pounds) * (slope - rolling_resistance) / (1.0 + slope * slope).sqrt()
}

// The forward force on the truck, apart from its engine and its brakes.
fn Rig.downhill_force(self, course: Course) -> F64 {
  pull(course.truck, course.road.grade_at(@feet)) - wind_pounds_per_mph_squared * @mph * @mph
}

// Whether the brakes, as they're pressed now, would keep a standing truck from rolling either way.
pub fn Rig.is_held(self, course: Course) -> Bool {
  steepness = course.road.grade_at(@feet).abs()
  drums.total_force(@drums, @air.braking_psi()) >= pull(course.truck, steepness)
}

// The force at the road from an engine that makes or absorbs `hp` at its limit. This is why the
// gear matters: half the top speed gives twice the force.
fn Rig.geared_force(self, hp: F64) -> F64 {
  if @is_engine_wrecked { 0.0 } else { hp * pound_mph_per_hp / F64(@gear.top_mph) }
}

// The engine's drag grows with its speed, so in one tick it divides the truck's speed by this.
// Subtracting the drag instead would overshoot in a very low gear.
fn Rig.engine_damping(self, truck: Truck) -> F64 {
  hp = engine_friction_hp + if @is_engine_brake_on { F64(truck.engine_brake_hp) } else { 0.0 }
  1.0 + @geared_force(hp) / F64(@gear.top_mph) * mph_per_pound(truck)
}

// The pedal pressure that would bring the truck to `mph` in one tick, as far as the air allows.
pub fn Rig.psi_to_reach(self, course: Course, mph: F64) -> F64 {
  excess_mph = @mph - mph * @engine_damping(course.truck)
  force = @downhill_force(course) + excess_mph / mph_per_pound(course.truck)
  drums.psi_for(@drums, force, @air.tank_psi)
}

fn Rig.next_mph(self, course: Course, pedals: Pedals, brake_force: F64) -> F64 {
  per_pound = mph_per_pound(course.truck)
  without_engine = @mph + (@downhill_force(course) - brake_force) * per_pound
  held_back = max(without_engine / @engine_damping(course.truck), 0.0)
  if pedals is :throttle(min_mph) and not @air.are_springs_on {
    flat_out = without_engine + @geared_force(engine_power_hp) * per_pound
    governed = min(min_mph, F64(@gear.top_mph))
    return max(held_back, min(flat_out, governed))
  }

  held_back
}

fn Rig.step_air(edit self, pedals: Pedals) {
  tank_volume = tank_cubic_inches_per_brake * F64(@drums.size)
  volume_ratio = @drums.sum(drum => drum.chamber_volume()) / tank_volume
  if not @is_engine_wrecked { @air.pump(@mph / F64(@gear.top_mph), tick_seconds) }
  @air.apply(pedals.psi(), volume_ratio)
  if pedals is :emergency { @air.set_springs() }
}

pub fn Rig.step(edit self, course: Course, pedals: Pedals) {
  claim @ticks == old @ticks + 1
  claim @gear == old @gear and @is_engine_brake_on == old @is_engine_brake_on
  claim if pedals is :emergency { @air.are_springs_on }

  @step_air(pedals)

  psi = @air.braking_psi()
  offered = drums.total_force(@drums, psi)
  traction = tire_grip * F64(course.truck.pounds)
  usable_share = if offered > traction { traction / offered } else { 1.0 }

  mph = @next_mph(course, pedals, offered * usable_share)
  feet = (@mph + mph) / 2.0 * feet_per_second_per_mph * tick_seconds
  for edit drum in @drums {
    drum.absorb(drum.force(psi) * usable_share * feet, mph, tick_seconds)
  }

  @mph = mph
  @feet += feet
  @ticks += 1
  if mph > wrecking_revs * F64(@gear.top_mph) { @is_engine_wrecked = true }
}
