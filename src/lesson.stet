// Reads a lesson file. README.md describes its lines.
import ./drums { Inches }
import ./habits { Habit }
import ./lines { Line, Mistake }
import ./motion { Course, Room }
import ./road { Grade, Miles, Percent, Road }
import ./script
import ./truck { Brake, Gear, Horsepower, Pounds, Rpm, Speed, Truck }

const default_stopping_feet = 1000

const setup_examples: List<Text> = [
  "road 5 miles 6% down",
  "road 1 mile 2% up",
  "road 0.5 miles level",
  "weight 80,000 lb",
  "engine limit 2100 rpm",
  "engine brake 300 hp",
  "gear 5 up to 19 mph",
  "brake 1L stroke 1.5 in",
  "stop within 1000 ft",
]

pub data Lesson { course: Course, habits: List<Habit> }

pub fn parse(text: Str) -> Lesson {
  // A lesson is accepted only if its habits keep to the listed gears.
  claim if succeeds {
    every habit in result.habits { habit.uses_only(result.course.truck.gears) }
  }

  all_lines = lines.split(text)
  first_habit = all_lines.find_where(script.begins_habit) else all_lines.size
  course = parse_course(all_lines[..first_habit])
  Lesson { habits: script.parse_habits(course, all_lines[first_habit..]), course }
}

// What the lines so far have said about the road and the truck.
type Setup {
  road: Road? = none,
  pounds: Pounds? = none,
  limit_rpm: Rpm? = none,
  engine_brake_hp: Horsepower? = none,
  stopping_feet: Room? = none,
  gears: List<Gear> = [],
  brakes: List<Brake> = [],
}

fn parse_course(section: [Line]) -> Course {
  var setup = Setup {}
  for line in section { setup.add(line) }

  if setup.gears.is_empty() { fail missing("gear") }
  if setup.brakes.is_empty() { fail missing("brake") }
  Course {
    road: setup.road else fail missing("road"),
    truck: Truck {
      pounds: setup.pounds else fail missing("weight"),
      limit_rpm: setup.limit_rpm else fail missing("engine limit"),
      engine_brake_hp: setup.engine_brake_hp else fail missing("engine brake"),
      gears: setup.gears,
      brakes: setup.brakes,
    },
    stopping_feet: setup.stopping_feet else default_stopping_feet,
  }
}

fn missing(keyword: Str) -> Mistake {
  example = setup_examples.first_where(line => line.starts_with(keyword))
    else panic("every kind of line has an example")
  Mistake { line: none, message: "the lesson needs a line like '{example}', before any habit" }
}

fn Setup.add(edit self, line: Line) {
  match line.words {
    ["road", miles, "mile" | "miles", _, ..] => @add_stretch(line, miles)
    ["weight", pounds, "lb"] =>
      @pounds = only_setting(line, @pounds, pounds, "the weight", 5_000, 500_000)
    ["engine", "limit", rpm, "rpm"] =>
      @limit_rpm = only_setting(line, @limit_rpm, rpm, "the engine limit", 1_000, 10_000)
    ["engine", "brake", hp, "hp"] =>
      @engine_brake_hp = only_setting(line, @engine_brake_hp, hp, "the engine brake", 0, 2_000)
    ["stop", "within", feet, "ft"] =>
      @stopping_feet = only_setting(line, @stopping_feet, feet, "the room to stop", 50, 5280)
    ["gear", name, "up", "to", mph, "mph"] => {
      if @gears.any(gear => gear.name == name) { fail line.mistake("gear {name} is listed twice") }
      @gears.push(Gear { name, top_mph: line.decimal<Speed>(mph, "the speed", 3, 120) })
    }
    ["brake", name, "stroke", inches, "in"] => {
      if @brakes.any(brake => brake.name == name) {
        fail line.mistake("brake {name} is listed twice")
      }

      @brakes.push(Brake { name, stroke: line.decimal<Inches>(inches, "the stroke", 0.5, 4) })
    }
    else => fail line.unlike(setup_examples)
  }
}

// Reads a whole number that a lesson may give only once.
fn only_setting(line: Line, earlier: Int?, word: Str, what: Str, low: Int, high: Int) -> Int {
  if earlier is not none { fail line.mistake("{what} is given twice") }
  line.whole(word, what, low, high)
}

fn Setup.add_stretch(edit self, line: Line, miles: Str) {
  length = line.decimal<Miles>(miles, "the length", 0.01, 100)
  grade = parse_grade(line)
  if edit @road is some(above) { above.extend(length, grade) } else { @road = Road(length, grade) }
}

fn parse_grade(line: Line) -> Grade {
  match line.words[3..] {
    ["level"] => 0
    [percent, "down"] => parse_percent(line, percent)
    [percent, "up"] => -parse_percent(line, percent)
    else => fail line.unlike(setup_examples)
  }
}

fn parse_percent(line: Line, word: Str) -> Percent {
  number = word.strip_suffix("%") else fail line.unlike(setup_examples)
  line.decimal<Percent>(number, "the grade", 0, 30)
}
