// The limits that a lesson teaches to: the road's speed signs, and the school's drum limit.
import ./road { Miles }
import ./truck { Gear, Mph, Speed }

pub type PostedMph = Int where 5 <= it <= 120
pub type DrumLimit = Int where 200 <= it <= 1000

// A sign applies from its mile until the next sign.
pub data Sign { mile: Miles, mph: PostedMph }

pub fn Sign.speed(self) -> Mph { Speed.units(@mph * 10) }

pub type Limits { pub readonly signs: List<Sign> = [], pub drum_degrees: DrumLimit? = none }
  // The signs are in order from the top, and no two share a mile.
  claim every at, sign in @signs {
    sign.mile >= 0 and every above in 0..at { @signs[above].mile < sign.mile }
  }

pub fn Limits.new() -> Limits { Limits {} }

// Adds a sign below the others.
pub fn Limits.post(edit self, sign: Sign) {
  require sign.mile >= 0, not (@signs.last() is some(above) and sign.mile <= above.mile)

  @signs.push(sign)
}

// The sign that's in force at `feet` from the top.
pub fn Limits.sign_at(self, feet: F64) -> Sign? {
  // It's a sign that the truck has reached, and the truck hasn't reached the next.
  claim if result is some(in_force) {
    any at, sign in @signs {
      sign == in_force
        and road.to_feet(sign.mile) <= feet
        and (at == @signs.size - 1 or not road.to_feet(@signs[at + 1].mile) <= feet)
    }
  }

  // There's no limit only before the first sign.
  claim if result is none {
    @signs.is_empty() or not road.to_feet(@signs[0].mile) <= feet
  }

  @signs[..@signs.partition_point(sign => road.to_feet(sign.mile) <= feet)].last()
}

// Speed is judged, and a top speed is printed, to the nearest tenth of a mph.
fn in_tenths(mph: F64) -> F64 { (mph * 10.0).round() }

pub fn judged_mph(mph: F64) -> F64 { in_tenths(mph) / 10.0 }

pub fn Sign.is_broken_at(self, mph: F64) -> Bool {
  // The margins leave the prover room for rounding.
  claim if 0.0 <= mph <= F64(@mph) + 0.049 { not result }
  claim if F64(@mph) + 0.051 <= mph <= 1000.0 { result }

  spec tenths = (mph * 10.0).round().to_int_clamped(0, 20_000)
  prove if 0.0 <= mph <= F64(@mph) + 0.049 {
    F64(tenths) == (mph * 10.0).round() and tenths <= @mph * 10
  }

  in_tenths(mph) > F64(@mph * 10)
}

// The simulated engine never lugs, but a real one would at under half of the gear's top speed.
pub fn is_lugging(gear: Gear, mph: F64) -> Bool {
  // The margins leave the prover room for rounding. The tests cover the exact limit.
  claim if 0.0 <= mph <= F64(gear.top_mph.units) / 20.0 - 0.051 { result }
  claim if F64(gear.top_mph.units) / 20.0 + 0.001 <= mph <= 1000.0 { not result }

  in_tenths(mph) < F64(gear.top_mph.units.ceil_div(2))
}

// Heat is judged to the nearest degree.
pub fn is_too_hot(degrees: F64, limit: DrumLimit) -> Bool { degrees >= F64(limit) + 0.5 }
