// The brake drums: how hard each one grips, and how it heats and cools. Forces are pounds at the
// road, temperatures are Fahrenheit and energy is foot-pounds.

// A brake's adjustment is its pushrod's stroke when cold.
pub type Inches = Decimal(3)
pub type Stroke = Inches where 0.5 <= it <= 4

// A chamber pushes less and less past the adjustment limit, until it runs out of stroke.
pub const adjustment_limit_inches = 2.0
const out_of_stroke_inches = 2.75
const inches_per_degree = 0.001  // A hot drum grows away from its shoes.

const outside_degrees = 70.0
const starting_degrees = 150.0
pub const fade_degrees = 500.0
const fully_faded_degrees = 950.0
const faded_friction = 0.1

const pounds_per_psi = 42.0  // Ten cold brakes at 100 psi slow 80,000 lb at half a g.
const energy_per_degree = 15_000.0

pub type Drum {
  stroke: Stroke,
  pub readonly degrees: F64 = starting_degrees,
  pub readonly work: F64 = 0.0,  // All the energy that it has taken since the top.
}

pub fn Drum.new(stroke: Stroke) -> Drum { Drum { stroke } }

pub fn Drum.is_fading(self) -> Bool { @degrees > fade_degrees }

fn Drum.hot_stroke(self) -> F64 {
  F64(@stroke) + (@degrees - outside_degrees) * inches_per_degree
}

// The cubic inches that an application fills: a type 30 chamber, and its hose.
pub fn Drum.chamber_volume(self) -> F64 { 30.0 * min(@hot_stroke(), out_of_stroke_inches) + 30.0 }

// The pressure at which the shoes reach the drum. A longer stroke stretches the return spring more,
// which is why a light pedal leaves the work to the tightest brakes.
fn Drum.contact_psi(self) -> F64 { 1.0 + 3.0 * @hot_stroke() }

// Falls in a straight line, from 1 at `start` to 0 at `end`.
fn falling(value: F64, start: F64, end: F64) -> F64 {
  ((end - value) / (end - start)).clamp(0.0, 1.0)
}

// The force that each psi adds, once the shoes touch.
fn Drum.grip(self) -> F64 {
  push = falling(@hot_stroke(), adjustment_limit_inches, out_of_stroke_inches)
  unfaded = falling(@degrees, fade_degrees, fully_faded_degrees)
  pounds_per_psi * push * (faded_friction + (1.0 - faded_friction) * unfaded)
}

pub fn Drum.force(self, psi: F64) -> F64 { max(psi - @contact_psi(), 0.0) * @grip() }

// Takes in `energy`, while the passing air carries some heat away.
pub fn Drum.absorb(edit self, energy: F64, mph: F64, seconds: F64) {
  shed = (5.5 + 0.11 * mph) * (@degrees - outside_degrees) * seconds
  @degrees += (energy - shed) / energy_per_degree
  @work += energy
}

pub fn total_force(drums: [Drum], psi: F64) -> F64 { drums.sum(drum => drum.force(psi)) }

// The pressure at which the drums give `force` between them, or `max_psi` if that isn't enough.
// They all get the same pressure, so whatever a weak drum drops lands on the others.
pub fn psi_for(drums: [Drum], force: F64, max_psi: F64) -> F64 {
  if force <= 0.0 { return 0.0 }

  // This is Newton's method, from above. Each round is exact unless a drum loses contact in it.
  var psi = max_psi
  for _ in drums {
    excess = total_force(drums, psi) - force
    if excess < 0.001 { break }
    psi -= excess / drums.sum(drum => if psi > drum.contact_psi() { drum.grip() } else { 0.0 })
  }

  psi
}
