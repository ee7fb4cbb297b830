// The brake drums: how hard each one grips, and how it heats and cools. Forces are pounds at the
// road, temperatures are Fahrenheit and energy is foot-pounds.

// A brake's adjustment is its pushrod's stroke when cold.
pub type Inches = Decimal(3)
pub type Stroke = Inches where 0.5 <= it <= 4

// A chamber pushes less and less past the adjustment limit, until it runs out of stroke.
pub const adjustment_limit_inches = 2.0
const out_of_stroke_inches = 2.75
const inches_per_degree = 0.001  // A hot drum grows away from its shoes.

const outside_degrees = 70.0
const starting_degrees = 150.0
pub const fade_degrees = 500.0
const fully_faded_degrees = 950.0
const faded_friction = 0.1

const pounds_per_psi = 42.0  // Ten cold brakes at 100 psi slow 80,000 lb at half a g.
const energy_per_degree = 15_000.0

pub type Drum {
  stroke: Stroke,
  pub readonly degrees: F64 = starting_degrees,
  pub readonly work: F64 = 0.0,  // All the energy that it has taken since the top.
}

pub fn Drum.new(stroke: Stroke) -> Drum { Drum { stroke } }

pub fn Drum.is_fading(self) -> Bool { @degrees > fade_degrees }

fn Drum.hot_stroke(self) -> F64 {
  F64(@stroke) + (@degrees - outside_degrees) * inches_per_degree
}

// The cubic inches that an application fills: a type 30 chamber, and its hose.
pub fn Drum.chamber_volume(self) -> F64 { 30.0 * min(@hot_stroke(), out_of_stroke_inches) + 30.0 }

// The pressure at which the shoes reach the drum. A longer stroke stretches the return spring more,
// which is why a light pedal leaves the work to the tightest brakes.
fn Drum.contact_psi(self) -> F64 { 1.0 + 3.0 * @hot_stroke() }

// Falls in a straight line, from 1 at `start` to 0 at `end`.
fn falling(value: F64, start: F64, end: F64) -> F64 {
  ((end - value) / (end - start)).clamp(0.0, 1.0)
}

fn Drum.push(self) -> F64 {
  falling(@hot_stroke(), adjustment_limit_inches, out_of_stroke_inches)
}

fn Drum.friction(self) -> F64 {
  faded_friction + (1.0 - faded_friction) * falling(@degrees, fade_degrees, fully_faded_degrees)
}

// The force that each psi adds, once the shoes touch.
inline fn Drum.grip(self) -> F64 { pounds_per_psi * @push() * @friction() }

pub fn Drum.force(self, psi: F64) -> F64 { max(psi - @contact_psi(), 0.0) * @grip() }

// Takes in `energy`, while the passing air carries some heat away.
pub fn Drum.absorb(edit self, energy: F64, mph: F64, seconds: F64) {
  shed = (5.5 + 0.11 * mph) * (@degrees - outside_degrees) * seconds
  @degrees += (energy - shed) / energy_per_degree
  @work += energy
}

pub fn total_force(drums: [Drum], psi: F64) -> F64 { drums.sum(drum => drum.force(psi)) }

// The pressure at which the drums give `force` between them, or `max_psi` if that isn't enough.
// They all get the same pressure, so whatever a weak drum drops lands on the others.
pub fn psi_for(drums: [Drum], force: F64, max_psi: F64) -> F64 {
  if force <= 0.0 { return 0.0 }

  // This is Newton's method, from above. Each round is exact unless a drum loses contact in it.
  var psi = max_psi
  for _ in drums {
    excess = total_force(drums, psi) - force
    if excess < 0.001 { break }
    psi -= excess / drums.sum(drum => if psi > drum.contact_psi() { drum.grip() } else { 0.0 })
  }

  psi
}

// A hotter or slacker brake never grips better, and no brake ever pushes the truck along.
pub proof fn worse_never_grips_better(better: Drum, worse: Drum, psi: F64) {
  require better.stroke <= worse.stroke
  require 0.0 <= better.degrees <= worse.degrees <= 1e6, 0.0 <= psi <= 125.0

  claim 0.0 <= worse.force(psi) <= better.force(psi)

  (short, long) = (better.hot_stroke(), worse.hot_stroke())
  prove 0.5 <= F64(better.stroke) <= F64(worse.stroke) <= 4.0
  prove 0.0 <= short <= long <= 2000.0

  falling_never_rises(short, long, adjustment_limit_inches, out_of_stroke_inches)
  falling_never_rises(better.degrees, worse.degrees, fade_degrees, fully_faded_degrees)
  (weak, strong) = (pounds_per_psi * worse.push(), pounds_per_psi * better.push())
  prove 0.0 <= weak <= strong <= 43.0
  prove 0.0 <= worse.friction() <= better.friction() <= 1.01
  product_grows(weak, strong, worse.friction(), better.friction())
  prove 0.0 <= worse.grip() <= better.grip() <= 44.0

  prove 0.0 <= better.contact_psi() <= worse.contact_psi() <= 7000.0
  (light, firm) = (max(psi - worse.contact_psi(), 0.0), max(psi - better.contact_psi(), 0.0))
  product_grows(light, firm, worse.grip(), better.grip())
}

proof fn falling_never_rises(a: F64, b: F64, start: F64, end: F64) {
  require 0.0 <= a <= b <= 1e6, 0.0 <= start <= 1000.0, 0.0 <= end <= 1000.0, end - start >= 0.5

  claim 0.0 <= falling(b, start, end) <= falling(a, start, end) <= 1.0
}

proof fn product_grows(a: F64, more_a: F64, b: F64, more_b: F64) {
  require 0.0 <= a <= more_a <= 1000.0, 0.0 <= b <= more_b <= 1000.0

  claim 0.0 <= a * b <= more_a * more_b
}
