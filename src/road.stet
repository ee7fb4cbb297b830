// The road's profile, and the points along it where a stop is checked.

pub const feet_per_mile = 5280.0

pub type Miles = Decimal(2)
pub type Length = Miles where 0.01 <= it <= 100

// The drop for every 100 ft traveled on the level. A climb is negative.
pub type Percent = Decimal(2)
pub type Grade = Percent where -30 <= it <= 30

type Stretch { end: Miles, grade: Grade }

pub type Road { stretches: List<Stretch> } where stretches.size > 0
  // The stretches are in order from the top, and none is empty.
  claim every at, stretch in @stretches {
    stretch.end > 0 and every above in 0..at { @stretches[above].end < stretch.end }
  }

pub fn to_feet(miles: Miles) -> F64 { F64(miles) * feet_per_mile }

// The last hundredth of a mile that has been reached. That's judged by `to_feet`, as cues and
// checked points are, since just rounding the quotient down can fall one short.
pub fn to_miles(feet: F64) -> Miles {
  nearest = Miles.from_float(feet / feet_per_mile, :half_even)
    else panic("a place on the road fits in Miles")
  if to_feet(nearest) <= feet { nearest } else { nearest - 0.01 }
}

pub fn Road.new(length: Length, grade: Grade) -> Road {
  Road { stretches: [Stretch { end: length, grade }] }
}

// Adds a stretch at the bottom.
pub fn Road.extend(edit self, length: Length, grade: Grade) {
  @stretches.push(Stretch { end: @length() + length, grade })
}

pub fn Road.length(self) -> Miles { @stretches[@stretches.size - 1].end }

// The last grade goes on past the bottom, even if it's a climb, which helps a late stop.
pub fn Road.grade_at(self, feet: F64) -> Grade {
  // It's the grade of the stretch that the truck has entered, and hasn't left.
  claim any at, stretch in @stretches {
    stretch.grade == result
      and (at == 0 or to_feet(@stretches[at - 1].end) <= feet)
      and (at == @stretches.size - 1 or not to_feet(stretch.end) <= feet)
  }

  before_last = @stretches[..@stretches.size - 1]
  @stretches[before_last.partition_point(stretch => to_feet(stretch.end) <= feet)].grade
}

pub fn Road.checked_miles(self) -> List<Miles> {
  // They're the top and every hundredth of a mile, however the road is divided into stretches.
  claim every mile: Miles { result.has(mile) == (0 <= mile <= @length()) }
  claim every at, mile in result { mile.units == at }

  // They run from the top to the bottom, in order and with no repeats.
  claim result.size >= 2 and result[0] == 0 and result[result.size - 1] == @length()
  claim every at, mile in result {
    every above in 0..at { result[above] < mile }
  }

  List.filled_by(@length().units + 1, hundredth => Miles.units(hundredth))
}
