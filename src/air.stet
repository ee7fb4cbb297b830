// The air supply. Pressing the pedal spends air, holding it costs nothing, and releasing it vents
// what was spent.

pub const full_psi = 125.0
const cut_in_psi = 100.0  // The compressor starts here, and runs until the tanks are full.
const warning_psi = 60.0
const springs_on_psi = 30.0
const spring_strength_psi = 40.0   // The spring brakes press as hard as this much pedal.
const psi_pumped_per_second = 0.5  // At the engine's limit.

pub type Air {
  pub readonly tank_psi: F64 = full_psi,
  pub readonly applied_psi: F64 = 0.0,
  pub readonly are_springs_on: Bool = false,
  is_pumping: Bool = false,
}
  // The brakes never get more pressure than the tanks hold.
  claim 0.0 <= @applied_psi <= @tank_psi <= full_psi

pub fn Air.new() -> Air { Air {} }

pub fn Air.is_low(self) -> Bool { @tank_psi < warning_psi }

// How hard the shoes are pressed, by the pedal or by the springs.
pub fn Air.braking_psi(self) -> F64 {
  if @are_springs_on { max(@applied_psi, spring_strength_psi) } else { @applied_psi }
}

// Moves the pedal. `volume_ratio` is the chambers' volume over the tanks'.
pub fn Air.apply(edit self, wanted_psi: F64, volume_ratio: F64) {
  require 0.0 <= wanted_psi <= full_psi, 0.0 <= volume_ratio <= 1.0

  if wanted_psi > @applied_psi {
    // Air flows until the chambers have what's wanted, or are level with the tanks.
    rise = min(wanted_psi - @applied_psi, (@tank_psi - @applied_psi) / (1.0 + volume_ratio))
    prove 0.0 <= @tank_psi - @applied_psi <= @tank_psi
    prove 0.0 <= rise <= @tank_psi
    prove 0.0 <= rise * volume_ratio <= rise
    @tank_psi -= rise * volume_ratio
  }

  @applied_psi = min(wanted_psi, @tank_psi)
  if @tank_psi < springs_on_psi { @are_springs_on = true }
}

pub fn Air.set_springs(edit self) { @are_springs_on = true }

// Runs the compressor. `revs` is the engine's speed as a share of its limit.
pub fn Air.pump(edit self, revs: F64, seconds: F64) {
  require revs * seconds >= 0.0

  @is_pumping = @tank_psi < if @is_pumping { full_psi } else { cut_in_psi }
  if @is_pumping {
    @tank_psi = min(@tank_psi + revs * seconds * psi_pumped_per_second, full_psi)
  }
}
