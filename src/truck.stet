// The truck as the instructor describes it.
import ./drums { Stroke }

pub type Speed = Decimal(1)
pub type Mph = Speed where 2 <= it <= 120
pub type TopMph = Speed where 3 <= it <= 120
pub type Pounds = Int where 5_000 <= it <= 500_000
pub type Rpm = Int where 1_000 <= it <= 10_000
pub type Horsepower = Int where 0 <= it <= 2_000

// `top_mph` is the road speed at which this gear brings the engine to its limit.
pub data Gear { name: Text, top_mph: TopMph }
pub data Brake { name: Text, stroke: Stroke }

pub data Truck {
  pounds: Pounds,
  limit_rpm: Rpm,
  engine_brake_hp: Horsepower,  // At the engine's limit.
  gears: List<Gear>,
  brakes: List<Brake>,
} where brakes.size > 0

pub fn Truck.rpm(self, gear: Gear, mph: F64) -> F64 {
  (F64(@limit_rpm) * mph / F64(gear.top_mph)).round()
}

// The engine is judged by the whole rpm that the report prints.
pub inline fn Truck.overspeeds(self, gear: Gear, mph: F64) -> Bool {
  // Up to the gear's top speed is never too fast, and 0.1% more always is.
  claim if 0.0 <= mph <= F64(gear.top_mph) { not result }
  claim if 1.001 * F64(gear.top_mph) <= mph <= 1000.0 { result }

  spec exact_rpm = F64(@limit_rpm) * mph / F64(gear.top_mph)
  spec whole_rpm = exact_rpm.round().to_int_clamped(0, 20_000)
  prove if 0.0 <= mph <= F64(gear.top_mph) {
    F64(whole_rpm) == exact_rpm.round() and whole_rpm <= @limit_rpm
  } by {
    prove 0.0 <= exact_rpm <= F64(@limit_rpm) + 0.25
  }

  @rpm(gear, mph) > F64(@limit_rpm)
}
