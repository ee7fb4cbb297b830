// The truck as the instructor describes it.
import ./drums { Stroke }

pub type Speed = Decimal(1)
pub type Mph = Speed where 2 <= it <= 120
pub type TopMph = Speed where 3 <= it <= 120
pub type Pounds = Int where 5_000 <= it <= 500_000
pub type Rpm = Int where 1_000 <= it <= 10_000
pub type Horsepower = Int where 0 <= it <= 2_000

// `top_mph` is the road speed at which this gear brings the engine to its limit.
pub data Gear { name: Text, top_mph: TopMph }
pub data Brake { name: Text, stroke: Stroke }

pub data Truck {
  pounds: Pounds,
  limit_rpm: Rpm,
  engine_brake_hp: Horsepower,  // At the engine's limit.
  gears: List<Gear>,
  brakes: List<Brake>,
} where brakes.size > 0

pub fn Truck.rpm(self, gear: Gear, mph: F64) -> F64 {
  (F64(@limit_rpm) * mph / F64(gear.top_mph)).round()
}

pub fn Truck.overspeeds(self, gear: Gear, mph: F64) -> Bool { @rpm(gear, mph) > F64(@limit_rpm) }
