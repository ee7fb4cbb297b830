import ./samples { long_grade }

const setup = """
  road 1 mile 6.5% down  # The steep part.
  road 0.5 miles level
  road 0.25 miles 2% up
  weight 80,000 lb
  engine limit 2100 rpm
  engine brake 300 hp
  gear 5 up to 19.5 mph
  gear 7 up to 36 mph
  brake 1L stroke 1.625 in
  """

fn complaint(text: Str) -> Text {
  _ = parse(text) catch mistake { return "{mistake.line else 0}: {mistake.message}" }
  "accepted"
}

// The complaint about more lines, which begin at line 10.
fn after_setup(more: Str) -> Text { complaint("{setup}\n{more}") }

test "reads the road and the truck" {
  course = parse(each(setup, "\u{FEFF}" + setup.replace("\n", "\r\n\r\n\t"))).course
  expect course.road.length() == 1.75 and course.stopping_feet == 1000
  expect [0.0, 6000.0, 8000.0].map(feet => course.road.grade_at(feet).units) == [650, 0, -200]
  expect course.truck == Truck {
    pounds: 80_000,
    limit_rpm: 2100,
    engine_brake_hp: 300,
    gears: [Gear { name: "5", top_mph: 19.5 }, Gear { name: "7", top_mph: 36 }],
    brakes: [Brake { name: "1L", stroke: 1.625 }],
  }

  expect parse("{setup}\nstop within 600 ft").course.stopping_feet == 600
}

test "says which line is missing" {
  keyword = each("road", "weight", "engine limit", "engine brake", "gear", "brake")
  text = setup.lines().filter(line => not line.starts_with(keyword)).join("\n")
  expect complaint(text).starts_with("0: the lesson needs a line like '{keyword} ")
}

test "the examples in the messages are right" {
  expect complaint(setup_examples.join("\n")) == "accepted"
}

test after_setup {
  "weight 70000 lb"            => "10: the weight is given twice"
  "gear 5 up to 20 mph"        => "10: gear 5 is listed twice"
  "brake 1L stroke 2 in"       => "10: brake 1L is listed twice"
  "weight 36000 kg"            => "10: expected something like 'weight 80,000 lb'"
  "gear \u{1B}[2J up to 9 mph" => "10: there's a control character in this line"
  "road 1 mile -6% down"       => "10: the grade must be a number from 0 to 30, in steps of 0.01, not '-6'"
  "stop within 60,5 ft"        => "10: the room to stop must be a whole number from 50 to 5,280, not '60,5'"
}

test "a number that's out of range is refused" {
  (good, bad) = each(
    ("1 mile", "0 miles"),
    ("1 mile", "100.01 miles"),
    ("6.5%", "30.01%"),
    ("80,000", "4999"),
    ("80,000", "99999999999999999999"),
    ("2100", "0"),
    ("300", "-1"),
    ("19.5", "2.9"),
    ("1.625", "4.001"),
    ("1.625", "NaN"),
  )
  expect complaint(setup.replace(good, bad)).contains(" must be a ")
}

test "reads the limits, before or after their road" {
  given = "speed limit 120 mph\ndrum limit 1,000 F\nspeed limit 5 mph from mile 1.74"
  read = parse(each("{given}\n{setup}", "{setup}\n{given}")).course.limits
  expect read.signs == [Sign { mile: 0, mph: 120 }, Sign { mile: 1.74, mph: 5 }]
  expect read.drum_degrees == 1000
  expect parse(setup).course.limits == Limits()
}

test "a limit that's out of range or oddly written is a mistake at its line" {
  line = each(
    "speed limit 4 mph",
    "speed limit 121 mph",
    "speed limit 30.5 mph",
    "speed limit 30",
    "speed limit 30 mph from 1",
    "speed limit 30 mph from mile -0.01",
    "speed limit 30 mph from mile 1.005",
    "speed limit 30 mph from mile 99999999999999999999",
    "drum limit 199 F",
    "drum limit 1001 F",
    "drum limit 450.5 F",
    "drum limit 230 C",
  )
  expect after_setup(line).starts_with("10: ")
}

test "there's one drum limit at most, and no limit comes after a habit" {
  expect after_setup("drum limit 200 F\ndrum limit 200 F") == "11: the drum limit is given twice"
  late = each("drum limit 200 F", "speed limit 30 mph")
  expect after_setup("habit A\nstart in gear 5 at 9 mph\n{late}").starts_with("12: expected ")
}

test "each sign has to be past the one before it" {
  from = each("", " from mile 0.5", " from mile 1")
  expect after_setup("speed limit 45 mph from mile 1\nspeed limit 30 mph{from}")
    == "11: this sign must be past the one before it, at mile 1"
}

test "the first sign that isn't short of the bottom is the mistake" {
  signs = ["1", "1.75", "2"].map(from => "speed limit 30 mph from mile {from}").join("\n")
  expect complaint("{signs}\n{setup}") == "2: this sign must be short of the bottom, at mile 1.75"
}

test "a sign's speed is read before its mile, and its mile is checked before a line is missed" {
  expect after_setup("speed limit 4 mph from mile x").starts_with("10: the speed limit must be")
  expect complaint(setup.replace("weight 80,000 lb", "speed limit 30 mph from mile 2"))
    == "4: this sign must be short of the bottom, at mile 1.75"
}

test "reads the markers' spacing, in miles or a mile, before or after the road" {
  (number, tenths) = each(("0.1", 1), ("0.50", 5), ("1", 10), ("1.0", 10), ("5", 50))
  given = "markers every {number} {each("mile", "miles")}"
  expect parse(each("{given}\n{setup}", "{setup}\n{given}"))
    == Lesson { ..parse(setup), marker_spacing: Gap.units(tenths) }
  expect parse(setup).marker_spacing is none
}

test "a spacing that's out of range, or between two tenths, is a mistake at its line" {
  number = each("0", "-0.5", "0.05", "0.25", "5.1", "half", "99999999999999999999")
  expect after_setup("markers every {number} miles")
    == "10: the spacing must be a number from 0.1 to 5, in steps of 0.1, not '{number}'"
}

test "a miswritten markers line is shown the example of one, and an unknown line lists it" {
  rest = each("", "every mile", "every 1", "every 1 km", "1 mile", "every 1 mile down")
  expect after_setup("markers {rest}") == "10: expected something like 'markers every 0.5 miles'"
  expect after_setup("cargo 9 tons").ends_with(" or 'markers every 0.5 miles'")
}

test "the markers are given once at most, and not after a habit" {
  line = "markers every 1 mile"
  expect after_setup("{line}\n{line}") == "11: the markers are given twice"
  expect after_setup("habit A\nstart in gear 5 at 9 mph\n{line}").starts_with("12: expected ")
}

test "a comment doesn't swallow the road that follows an odd line break" {
  expect after_setup("# The long part.\u{2028}road 9 miles 8% down")
    == "10: there's an unusual line break in this line, so retype it with Enter"
}

test "a page break, or a stray CR at the end of a line, hides nothing and is accepted" {
  expect after_setup(each("\u{C}", "\u{C}# Page 2", "# Why.\r\r\n")) == "accepted"
}

// These are all the characters at which Unicode says that a line has to end.
test "however a line ends, the lesson is read in full or refused at that line" {
  ending = each("\n", "\r\n", "\r", "\u{B}", "\u{C}", "\u{85}", "\u{2028}", "\u{2029}")
  comment = each("", "#", " # Why. ")
  whole = "{setup}\nhabit A\nstart in gear 5 at 9 mph\nno brakes\nhabit B\nstart in gear 7 at 9 mph"
  rows = whole.lines()
  for at in 1..rows.size {
    text = rows[..at].join("\n") + comment + ending + rows[at..].join("\n")
    parsed = parse(text) catch mistake {
      expect mistake.line == at and not ending.ends_with("\n")
      continue
    }

    expect parsed == parse(whole)
  }
}

test "a damaged lesson is read or refused, with a line that exists" (position: u16, byte: u8?) {
  var damaged = copy long_grade
  at = Int(position) % damaged.size
  if byte is some(wrong) { damaged[at] = wrong } else { damaged.truncate(at) }
  text = damaged.utf8_lossy()
  _ = parse(text) catch mistake {
    if mistake.line is some(number) { expect 1 <= number <= text.lines().size }
  }
}
