// The limits that a lesson teaches to: the road's speed signs, and the school's drum limit.
import ./road { Miles }

pub type PostedMph = Int where 5 <= it <= 120
pub type DrumLimit = Int where 200 <= it <= 1000

// A sign applies from its mile until the next sign.
pub data Sign { mile: Miles, mph: PostedMph }

pub type Limits { pub readonly signs: List<Sign> = [], pub drum_degrees: DrumLimit? = none }
  // The signs are in order from the top, and no two share a mile.
  claim every at, sign in @signs {
    sign.mile >= 0 and every above in 0..at { @signs[above].mile < sign.mile }
  }

pub fn Limits.new() -> Limits { Limits {} }

// Adds a sign below the others.
pub fn Limits.post(edit self, sign: Sign) {
  require sign.mile >= 0, not (@signs.last() is some(above) and sign.mile <= above.mile)

  @signs.push(sign)
}
