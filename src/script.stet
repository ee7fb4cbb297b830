// Reads the habits in a lesson file, and writes one out as such lines.
import ./habits { Action, Cue, Habit }
import ./lines { Line }
import ./motion { Course }
import ./road { Miles }
import ./truck { Gear, Mph, Speed }
import ./wording { short }

const start_example = "start in gear 7 at 30 mph"

const cue_examples: List<Text> = [
  "hold 30 mph",
  "snub from 30 to 25 mph",
  "fan at 30 mph",
  "drag at 10 psi",
  "no brakes",
  "engine brake on",
  "engine brake off",
  "shift to gear 6",
  "at mile 2.5 hold 20 mph",
]

pub fn begins_habit(line: Line) -> Bool { line.words is ["habit", ..] }

// `section` is the rest of the file, from its first habit.
pub fn parse_habits(course: Course, section: [Line]) -> List<Habit> {
  claim if succeeds {
    every habit in result { habit.uses_only(course.truck.gears) }
  }

  var parsed = List<Habit>(), rest = section
  while not rest.is_empty() {
    body = rest[1..]
    end = body.find_where(begins_habit) else body.size
    parsed.push(parse_habit(course, rest[0], body[..end]))
    rest = body[end..]
  }

  parsed
}

fn parse_habit(course: Course, title: Line, body: [Line]) -> Habit {
  claim if succeeds { result.uses_only(course.truck.gears) }

  name = title.words[1..].join(" ")
  if name.is_empty() { fail title.mistake("a habit needs a name") }

  start = body.first() else fail title.mistake("a habit needs a line like '{start_example}'")
  ["start", "in", "gear", gear_name, "at", speed, "mph"] =
    start.words else fail start.unlike([start_example])
  gear = find_gear(course, start, gear_name)
  mph = parse_mph(start, speed)
  if mph > gear.top_mph {
    fail start.mistake("gear {gear.name} only goes up to {short(gear.top_mph)} mph")
  }

  var cues = List<Cue>()
  for line in body[1..] {
    cue = parse_cue(course, line)
    if cues.last() is some(previous) and cue.mile < previous.mile {
      fail line.mistake("this line needs 'at mile {short(previous.mile)}' or later, to be in order")
    }

    cues.push(cue)
  }

  Habit { name, gear, mph, cues }
}

fn parse_cue(course: Course, line: Line) -> Cue {
  ["at", "mile", mile, ..] = line.words
    else return Cue { mile: 0, action: parse_action(course, line) }
  Cue {
    mile: line.decimal<Miles>(mile, "the mile", 0, course.road.length()),
    action: parse_action(course, Line { ..line, words: line.words[3..] }),
  }
}

fn parse_action(course: Course, line: Line) -> Action {
  claim if succeeds and result is :shift(gear) { course.truck.gears.has(gear) }

  match line.words {
    ["hold", mph, "mph"] => :style(:hold(parse_mph(line, mph)))
    ["snub", "from", from, "to", to, "mph"] => {
      (high, low) = (parse_mph(line, from), parse_mph(line, to))
      if low >= high {
        fail line.mistake("a snub goes from a higher speed to a lower one")
      }

      :style(:snub(high, low))
    }
    ["fan", "at", mph, "mph"] => :style(:fan(parse_mph(line, mph)))
    ["drag", "at", psi, "psi"] => :style(:drag(line.whole(psi, "the pressure", 1, 125)))
    ["no", "brakes"] => :style(:no_brakes)
    ["engine", "brake", "on"] => :engine_brake(true)
    ["engine", "brake", "off"] => :engine_brake(false)
    ["shift", "to", "gear", name] => :shift(find_gear(course, line, name))
    else => fail line.unlike(cue_examples)
  }
}

fn parse_mph(line: Line, word: Str) -> Mph { line.decimal<Speed>(word, "the speed", 2, 120) }

fn find_gear(course: Course, line: Line, name: Str) -> Gear {
  course.truck.gears.first_where(gear => gear.name == name)
    else fail line.mistake("gear {name} isn't one of the listed gears")
}

// The lines aren't wrapped, so that they can be read back.
pub fn write_habit(habit: Habit) -> Text {
  var text = "habit {habit.name}\n  start in gear {habit.gear.name} at {habit.mph} mph\n"
  for cue in habit.cues {
    place = if cue.mile == 0 { "" } else { "at mile {short(cue.mile)} " }
    text.add("  {place}{write_action(cue.action)}\n")
  }

  text
}

fn write_action(action: Action) -> Text {
  match action {
    :style(:hold(mph)) => "hold {mph} mph"
    :style(:snub(high, low)) => "snub from {high} to {low} mph"
    :style(:fan(mph)) => "fan at {mph} mph"
    :style(:drag(psi)) => "drag at {psi} psi"
    :style(:no_brakes) => "no brakes"
    :engine_brake(is_on) => if is_on { "engine brake on" } else { "engine brake off" }
    :shift(gear) => "shift to gear {gear.name}"
  }
}
