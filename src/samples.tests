// Trucks, roads and helpers that the tests share.
import ./drums { Stroke }
import ./habits { Action, Cue, Habit }
import ./limits { DrumLimit, PostedMph, Sign }
import ./motion { Course, Rig }
import ./road { Grade, Length, Miles, Road }
import ./truck { Brake, Gear, Mph, Truck }

pub const low = Gear { name: "low", top_mph: 20 }
pub const middle = Gear { name: "middle", top_mph: 40 }
pub const high = Gear { name: "high", top_mph: 70 }

pub const long_grade: [u8] = embed "../lessons/long-grade.txt"

// A loaded truck with ten brakes, on one steady grade.
pub fn hill(miles: Length, grade: Grade, stroke: Stroke = 1.5) -> Course {
  Course {
    road: Road(miles, grade),
    truck: Truck {
      pounds: 80_000,
      limit_rpm: 2000,
      engine_brake_hp: 300,
      gears: [low, middle, high],
      brakes: List.filled_by(10, i => Brake { name: "b{i}", stroke }),
    },
    stopping_feet: 1000,
  }
}

// The same course, with these signs and this drum limit.
pub fn posted(
  take course: Course,
  signs: [(Miles, PostedMph)],
  drum_degrees: DrumLimit? = none,
) -> Course {
  for (mile, mph) in signs { course.limits.post(Sign { mile, mph }) }
  course.limits.drum_degrees = drum_degrees
  course
}

pub fn habit(gear: Gear, mph: Mph, cues: [(Miles, Action)] = []) -> Habit {
  Habit { name: "sample", gear, mph, cues: cues.map(((mile, action)) => Cue { mile, action }) }
}

// The same truck, with under 10 psi left and its spring brakes on.
pub fn out_of_air(take rig: Rig) -> Rig {
  for _ in 0..4 {
    rig.air.apply(125.0, 1.0)
    rig.air.apply(0.0, 1.0)
  }

  rig
}

// The words of the row that begins with `name`, in the table under `title`.
pub fn row_in(text: Str, title: Str, name: Str) -> List<Text> {
  below = text.cut_text(title).1 else panic("the report has that table")
  row = below.lines().first_where(line => line.words().first() == name) else panic("it has a row")
  row.words().map(word => "{word}")
}
