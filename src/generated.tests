// Three kinds of generated lesson. A test takes one as a parameter.
import ./drums { Stroke }
import ./habits { PedalPsi }
import ./lesson { Lesson }
import ./limits { PostedMph }
import ./road { Grade, Miles, Percent }
import ./truck { Horsepower, Mph, Pounds, Speed, TopMph }

pub type Move = hold(Mph) | snub(TopMph) | fan(Mph) | drag(PedalPsi) | coast | retard | shift

fn Move.line(self) -> Text {
  match self {
    :hold(mph) => "hold {mph} mph"
    :snub(mph) => "snub from {mph} to {mph - 1} mph"
    :fan(mph) => "fan at {mph} mph"
    :drag(psi) => "drag at {psi} psi"
    :coast => "no brakes"
    :retard => "engine brake on"
    :shift => "shift to gear 1"
  }
}

fn road_line(hundredths: Int, grade: Grade) -> Text {
  "road {Miles.units(hundredths)} miles {grade.abs()}% {if grade < 0 { "up" } else { "down" }}\n"
}

// Gears and brakes are numbered from 0. The defaults are those of a likely truck.
fn truck_lines(
  gears: [TopMph],
  strokes: [Stroke],
  pounds: Pounds = 33_000,
  limit_rpm: Int = 2100,
  engine_brake_hp: Horsepower = 50,
) -> Text {
  var text = "weight {pounds} lb\nengine limit {limit_rpm} rpm\nengine brake {engine_brake_hp} hp\n"
  for at, mph in gears { text.add("gear {at} up to {mph} mph\n") }
  for at, stroke in strokes { text.add("brake {at} stroke {stroke} in\n") }
  text
}

type FewHundredths = Int where 1 <= it <= 9

// Any truck and habit, however odd, on a very short road with any grades.
pub data Odd {
  stretches: [(FewHundredths, Grade); 3],
  pounds: Pounds,
  engine_brake_hp: Horsepower,
  gears: [TopMph; 2],
  strokes: [Stroke; 4],
  moves: [Move; 3],
}

pub fn Odd.lesson_text(self) -> Text {
  var text = truck_lines(@gears, @strokes, @pounds, 2000, @engine_brake_hp)
  for (length, grade) in @stretches { text.add(road_line(length, grade)) }
  text.add("habit Any\nstart in gear 0 at {@gears[0]} mph\n")
  for at, move in @moves { text.add("at mile 0.0{at} {move.line()}\n") }
  text
}

pub fn Odd.lesson(self) -> Lesson { lesson.parse(@lesson_text()) }

pub type Hundredths = Int where 1 <= it <= 50
pub type Tenths = Int where 1 <= it <= 6
type Slope = Int where 0 <= it <= 9
type Cruise = Int where 15 <= it <= 60
type LowDrumLimit = Int where 200 <= it <= 350

fn percent(whole: Int) -> Grade { Percent.units(100 * whole) }

// A likely truck on a short road with limits, so that some gears and habits work and some don't.
pub type School {
  stretches: [(Tenths, Slope); 3],
  signs: [(Hundredths, PostedMph); 3],  // Each with its distance from the one before.
  drum_limit: LowDrumLimit?,
  mph: Cruise,
  move: Move,
}

pub fn School.lesson_text(self) -> Text {
  var text = truck_lines([10, 24, 40, 65], [1.6, 1.25, 2.25])
  for (length, slope) in @stretches { text.add(road_line(10 * length, percent(slope))) }
  if @drum_limit is some(degrees) { text.add("drum limit {degrees} F\n") }

  var place = -1
  for (distance, mph) in @signs {
    place += distance
    if place < 10 * @stretches.sum(((length, _)) => length) {
      text.add("speed limit {mph} mph from mile {Miles.units(place)}\n")
    }
  }

  text + "habit Any\nstart in gear 3 at {@mph} mph\nat mile 0.1 {@move.line()}\n"
}

type ShortStopFeet = Int where 200 <= it <= 350

// A truck that coasts down a grade and out onto the level, so that its stop is often lost partway,
// and may come back. Its engine may be wrecked first.
pub type Runaway { stretches: [(Hundredths, Slope); 3], room: ShortStopFeet, top_mph: Cruise }

pub fn Runaway.lesson_text(self) -> Text {
  var text = truck_lines([Speed.units(10 * (@top_mph + 30))], [1.5, 1.5, 1.5, 1.5])
  for (length, slope) in @stretches { text.add(road_line(length + 30, percent(slope / 2 + 4))) }
  text.add("road 1 mile level\nstop within {@room} ft\n")
  text + "habit Coasts\nstart in gear 0 at 25 mph\nno brakes\n"
}

pub type AnyLesson = odd(Odd) | school(School) | runaway(Runaway)

pub fn AnyLesson.lesson_text(self) -> Text {
  match self {
    :odd(odd) => odd.lesson_text()
    :school(school) => school.lesson_text()
    :runaway(runaway) => runaway.lesson_text()
  }
}
