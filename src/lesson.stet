// Reads a lesson file. README.md describes its lines.
import ./drums { Inches }
import ./habits { Habit }
import ./limits { DrumLimit, Limits, PostedMph, Sign }
import ./lines { Line, Mistake }
import ./markers { Gap, Spacing }
import ./motion { Course, Room }
import ./road { Grade, Miles, Percent, Road }
import ./script
import ./truck { Brake, Gear, Horsepower, Pounds, Rpm, Speed, Truck }
import ./wording { mile }

const default_stopping_feet = 1000

const setup_examples: List<Text> = [
  "road 5 miles 6% down",
  "road 1 mile 2% up",
  "road 0.5 miles level",
  "weight 80,000 lb",
  "engine limit 2100 rpm",
  "engine brake 300 hp",
  "gear 5 up to 19 mph",
  "brake 1L stroke 1.5 in",
  "stop within 1000 ft",
  "speed limit 45 mph",
  "speed limit 30 mph from mile 1.5",
  "drum limit 450 F",
  "markers every 0.5 miles",
]

// The markers are no part of the course, so no run or trial can depend on them.
pub data Lesson { course: Course, habits: List<Habit>, marker_spacing: Spacing? = none }

pub fn parse(text: Str) -> Lesson {
  // A lesson is accepted only if its habits keep to the listed gears.
  claim if succeeds {
    every habit in result.habits { habit.uses_only(result.course.truck.gears) }
  }

  all_lines = lines.split(text)
  first_habit = all_lines.find_where(script.begins_habit) else all_lines.size
  var setup = Setup {}
  for line in all_lines[..first_habit] { setup.add(line) }

  course = build_course(setup)
  habits = script.parse_habits(course, all_lines[first_habit..])
  Lesson { course, habits, marker_spacing: setup.marker_spacing }
}

// What the lines so far have said about the road and the truck.
type Setup {
  road: Road? = none,
  pounds: Pounds? = none,
  limit_rpm: Rpm? = none,
  engine_brake_hp: Horsepower? = none,
  stopping_feet: Room? = none,
  gears: List<Gear> = [],
  brakes: List<Brake> = [],
  signs: List<SignLine> = [],
  drum_degrees: DrumLimit? = none,
  marker_spacing: Spacing? = none,
}

type SignLine { sign: Sign, line_number: Int }

fn build_course(setup: Setup) -> Course {
  if setup.gears.is_empty() { fail missing("gear") }
  if setup.brakes.is_empty() { fail missing("brake") }
  whole_road = setup.road else fail missing("road")
  posted = setup.build_limits(whole_road.length())
  Course {
    road: whole_road,
    truck: Truck {
      pounds: setup.pounds else fail missing("weight"),
      limit_rpm: setup.limit_rpm else fail missing("engine limit"),
      engine_brake_hp: setup.engine_brake_hp else fail missing("engine brake"),
      gears: setup.gears,
      brakes: setup.brakes,
    },
    stopping_feet: setup.stopping_feet else default_stopping_feet,
    limits: posted,
  }
}

fn missing(keyword: Str) -> Mistake {
  example = setup_examples.first_where(line => line.starts_with(keyword))
    else panic("every kind of line has an example")
  Mistake { line: none, message: "the lesson needs a line like '{example}', before any habit" }
}

fn Setup.add(edit self, line: Line) {
  match line.words {
    ["road", miles, "mile" | "miles", _, ..] => @add_stretch(line, miles)
    ["weight", pounds, "lb"] =>
      @pounds = only_setting(line, @pounds, pounds, "the weight", 5_000, 500_000)
    ["engine", "limit", rpm, "rpm"] =>
      @limit_rpm = only_setting(line, @limit_rpm, rpm, "the engine limit", 1_000, 10_000)
    ["engine", "brake", hp, "hp"] =>
      @engine_brake_hp = only_setting(line, @engine_brake_hp, hp, "the engine brake", 0, 2_000)
    ["stop", "within", feet, "ft"] =>
      @stopping_feet = only_setting(line, @stopping_feet, feet, "the room to stop", 50, 5280)
    ["speed", "limit", mph, "mph"] => @add_sign(line, parse_posted_mph(line, mph), 0)
    ["speed", "limit", mph, "mph", "from", "mile", from] =>
      @add_sign(line, parse_posted_mph(line, mph), parse_sign_mile(line, from))
    ["drum", "limit", degrees, "F"] =>
      @drum_degrees = only_setting(line, @drum_degrees, degrees, "the drum limit", 200, 1_000)
    ["markers", "every", miles, "mile" | "miles"] => {
      refuse_repeat(line, @marker_spacing, "the markers are")
      @marker_spacing = line.decimal<Gap>(miles, "the spacing", 0.1, 5)
    }
    ["gear", name, "up", "to", mph, "mph"] => {
      if @gears.any(gear => gear.name == name) { fail line.mistake("gear {name} is listed twice") }
      @gears.push(Gear { name, top_mph: line.decimal<Speed>(mph, "the speed", 3, 120) })
    }
    ["brake", name, "stroke", inches, "in"] => {
      if @brakes.any(brake => brake.name == name) {
        fail line.mistake("brake {name} is listed twice")
      }

      @brakes.push(Brake { name, stroke: line.decimal<Inches>(inches, "the stroke", 0.5, 4) })
    }
    else => fail line.unlike(setup_examples)
  }
}

// Reads a whole number that a lesson may give only once.
fn only_setting(line: Line, earlier: Int?, word: Str, what: Str, low: Int, high: Int) -> Int {
  refuse_repeat(line, earlier, "{what} is")
  line.whole(word, what, low, high)
}

fn refuse_repeat<T>(line: Line, earlier: T?, subject_and_verb: Str) {
  if earlier is not none { fail line.mistake("{subject_and_verb} given twice") }
}

fn Setup.add_stretch(edit self, line: Line, miles: Str) {
  length = line.decimal<Miles>(miles, "the length", 0.01, 100)
  grade = parse_grade(line)
  if edit @road is some(above) { above.extend(length, grade) } else { @road = Road(length, grade) }
}

fn Setup.add_sign(edit self, line: Line, mph: PostedMph, start: Miles) {
  if @signs.last() is some(above) and start <= above.sign.mile {
    fail line.mistake("this sign must be past the one before it, at {mile(above.sign.mile)}")
  }

  @signs.push(SignLine { sign: Sign { mile: start, mph }, line_number: line.number })
}

// A sign may be listed before its road, so this has to wait until every line has been read.
fn Setup.build_limits(self, bottom: Miles) -> Limits {
  var posted = Limits()
  posted.drum_degrees = @drum_degrees
  for given in @signs {
    if given.sign.mile >= bottom {
      message = "this sign must be short of the bottom, at {mile(bottom)}"
      fail Mistake { line: given.line_number, message }
    }

    posted.post(given.sign)
  }

  posted
}

fn parse_posted_mph(line: Line, word: Str) -> PostedMph {
  line.whole(word, "the speed limit", 5, 120)
}

fn parse_sign_mile(line: Line, word: Str) -> Miles {
  start = Miles.read(word)
    else fail line.mistake("the mile must be a number, in steps of 0.01, not '{word}'")
  if start < 0 { fail line.mistake("this sign must be at mile 0 or past it") }
  start
}

fn parse_grade(line: Line) -> Grade {
  match line.words[3..] {
    ["level"] => 0
    [percent, "down"] => parse_percent(line, percent)
    [percent, "up"] => -parse_percent(line, percent)
    else => fail line.unlike(setup_examples)
  }
}

fn parse_percent(line: Line, word: Str) -> Percent {
  number = word.strip_suffix("%") else fail line.unlike(setup_examples)
  line.decimal<Percent>(number, "the grade", 0, 30)
}
