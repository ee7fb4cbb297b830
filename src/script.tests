import ./samples { habit, high, hill, low, middle }

fn habits_in(text: Str) -> List<Habit> { parse_habits(hill(5, 6), lines.split(text)) }

fn complaint(text: Str) -> Text {
  _ = habits_in(text) catch mistake { return mistake.describe() }
  "accepted"
}

fn cue_complaint(cues: Str) -> Text { complaint("habit A\nstart in gear low at 9 mph\n{cues}") }

test "reads every kind of cue, and reads back what it writes" {
  text = """
    habit Does it all
      start in gear high at 50 mph
      engine brake on
      snub from 45 to 40 mph
      at mile 1.5 shift to gear low
      at mile 1.5 fan at 18 mph
      at mile 2 drag at 12 psi
      at mile 3 engine brake off
      at mile 4 hold 15.5 mph
      at mile 5 no brakes
    habit sample
      start in gear middle at 40 mph
    """
  cues: List<(Miles, Action)> = [
    (0, :engine_brake(true)),
    (0, :style(:snub(45, 40))),
    (1.5, :shift(low)),
    (1.5, :style(:fan(18))),
    (2, :style(:drag(12))),
    (3, :engine_brake(false)),
    (4, :style(:hold(15.5))),
    (5, :style(:no_brakes)),
  ]
  expect habits_in(text)
    == [Habit { ..habit(high, 50, cues), name: "Does it all" }, habit(middle, 40)]
  expect habits_in(habits_in(text).map(write_habit).join("")) == habits_in(text)
}

test complaint {
  "habit"                                  => "line 1: a habit needs a name"
  "habit A\nhabit B"                       => "line 1: a habit needs a line like '{start_example}'"
  "habit A\nhold 9 mph"                    => "line 2: expected something like '{start_example}'"
  "habit A\nstart in gear 4 at 9 mph"      => "line 2: gear 4 isn't one of the listed gears"
  "habit A\nstart in gear low at 21 mph"   => "line 2: gear low only goes up to 20 mph"
  "habit A\nstart in gear low at 20.1 mph" => "line 2: gear low only goes up to 20 mph"
}

test cue_complaint {
  "shift to gear N"        => "line 3: gear N isn't one of the listed gears"
  "shift to gear low high" => "line 3: expected something like 'shift to gear 6'"
  "snub from 9 to 9 mph"   => "line 3: a snub goes from a higher speed to a lower one"
  "at mile 1 hold 9"       => "line 3: expected something like 'hold 30 mph'"
}

test "cues have to be in order, and on the road" {
  expect cue_complaint("at mile 2 no brakes\nhold 9 mph")
    == "line 4: this line needs 'at mile 2' or later, to be in order"
  expect cue_complaint("at mile 5.01 no brakes")
    == "line 3: the mile must be a number from 0 to 5, in steps of 0.01, not '5.01'"
}
