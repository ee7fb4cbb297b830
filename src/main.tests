// These tests run the real main on a simulated machine.
import server/scenarios { CommandResult, run_command, write_file }

const small_truck = """
  weight 20,000 lb
  engine limit 2000 rpm
  engine brake 0 hp
  gear 2 up to 12 mph
  gear 3 up to 25 mph
  gear 5 up to 60 mph
  brake left stroke 1.25 in
  brake right stroke 1.5 in
  """

fn with_tool(scene: fn()) { scenarios.run(main, autostart: false, scene) }

// What the command prints for a lesson that it accepts.
fn printed(lesson_text: Str) -> Text {
  outcome = run_command("-", input: lesson_text)
  expect outcome.exit_code == 0 and outcome.stderr == ""
  outcome.stdout
}

test "recommends the highest workable gear, and warns if it fades" with scenarios {
  with_tool(() => {
    easy = printed("road 0.5 miles 3% down\n{small_truck}")
    expect easy.contains("Highest workable gear: 5, at 54.0 mph.\n\n")

    // From 54 mph a stop takes about 280 ft, until the drums fade.
    hard = printed("road 4 miles 8% down\nstop within 320 ft\n{small_truck}")
    expect hard.contains("Highest workable gear: 3, at 22.5 mph.\nIts drums fade")
    expect hard.contains("gear 2, at 10.8 mph.") and hard.contains("can't stop at mile")
  })
}

test "says so if no gear works, and recommends none" with scenarios {
  with_tool(() => {
    output = printed("road 0.5 miles 8% down\n{small_truck.replace("stroke 1.", "stroke 3.")}")
    expect output.contains("None of the listed gears works. No gear is recommended.")
    expect not output.contains("Highest") and output.contains("stroke: left, right.")
    expect not output.contains("habit Recommended")
  })
}

// Each NAME.lesson has its whole report in NAME.report.
const cases = embed "../test/cases/"

fn case_file(wanted: Str) -> Text {
  (_, bytes) = cases.first_where(((name, _)) => name == wanted) else panic("there's such a case")
  bytes.utf8_lossy()
}

fn check_report(lesson_text: Str, expected: Str) {
  with_tool(() => { expect printed(lesson_text) == expected })
}

fn check_case(name: Str) {
  check_report(case_file("{name}.lesson"), case_file("{name}.report"))
}

// Whole reports: limits.

test "a lesson needs no limits for a habit to fail" with scenarios { check_case("no-limits") }

test "a drum limit rules out the gears that run hotter" with scenarios { check_case("drum-limit") }

test "a habit has to slow before a sign, and is told of each limit that it breaks" with scenarios {
  check_case("three-habits")
}

test "a tenth of a mph or one degree over a limit breaks it" with scenarios {
  check_case("just-over")
}

test "a gear is too high if its top speed is just over twice the lowest sign" with scenarios {
  check_case("too-high")
}

test "a gear whose trial runs low on air isn't recommended" with scenarios { check_case("low-air") }

// Whole reports: stops and gears.

test "a gear that can't stop just before the road eases isn't recommended" with scenarios {
  road = each("road 3 miles 8% down", "road 2.92 miles 8% down\nroad 0.08 miles 8% down")
  check_report(
    case_file("steep-then-gentle.lesson").replace("road 3 miles 8% down", road),
    case_file("steep-then-gentle.report"),
  )
}

test "a habit that can't stop at the top of a snub doesn't work" with scenarios {
  check_case("snubs")
}

test "a gear isn't recommended for coasting over a climb, but a habit may" with scenarios {
  check_case("coasts-over-climb")
}

test "a crawler gear works where the road starts steep" with scenarios { check_case("crawler") }

// Its habit also has a stop that overspeeds the engine at an early end, just past mile 0.5.
test "a crawler gear works where the road turns steep" with scenarios {
  check_case("level-then-steep")
}

test "a stop is possible on low air, if the spring brakes would halt the truck" with scenarios {
  check_case("fans")
}

test "a stop at an early end isn't blamed on the point a few feet before it" with scenarios {
  check_case("wrecked-just-past")
}

test "a stop can be lost just past the top" with scenarios { check_case("wrecked-at-the-top") }

test "a stop begins with a snub or a jab that's due or under way" with scenarios {
  check_case("about-to-brake")
}

test "the first of two equal gears is recommended, though every gear fades" with scenarios {
  check_case("twin-gears")
}

test "no gear is recommended if each loses its stop partway down" with scenarios {
  check_case("no-gear-works")
}

test "a habit that overspeeds only between checked points doesn't work" with scenarios {
  check_case("snubs-too-late")
}

test "a file with CR LF is read, and its shift goes in once the truck has slowed" with scenarios {
  with_tool(() => {
    write_file("lesson.txt", case_file("shifts.lesson").replace("\n", "\r\n"))
    expect run_command("lesson.txt")
      == CommandResult { exit_code: 0, stdout: case_file("shifts.report") }
  })
}

// Whole reports: markers.

test "the last point is given as a marker, with the stop that was tried there" with scenarios {
  check_case("markers-half-mile")
}

test "markers are listed after the limits, and a habit that can always stop gets none"
    with scenarios {
  check_case("markers-with-limits")
}

test "a marker that comes just after the stop is lost isn't named" with scenarios {
  check_case("markers-too-late")
}

test "the marker at the top is named, but only if the truck could stop there" with scenarios {
  check_case("markers-top")
}

test "a marker's stop is marked if it overspeeds the engine" with scenarios {
  check_case("markers-overspeeding")
}

test "a student isn't sent on to a nearer marker where the truck can't stop" with scenarios {
  // The last point is mile 5.27, and the row for mile 6 says CAN'T STOP.
  check_report(
    case_file("markers-half-mile.lesson").replace("every 0.5", "every 2"),
    case_file("markers-half-mile.report")
      .replace("every 0.5", "every 2")
      .replace("the mile 5 marker, in 636 ft", "the mile 4 marker, in 301 ft"),
  )
}

// Mistakes.

fn check_refused(lesson_text: Str, complaint: Str) {
  with_tool(() => {
    outcome = run_command("-", input: lesson_text)
    expect outcome.exit_code == 1 and outcome.stdout == "" and outcome.stderr.contains(complaint)
  })
}

test "a lesson that can't be used gets a message, an exit code and no output" with scenarios {
  with_tool(() => {
    expect run_command("-", input: "\nweight heavy") == CommandResult {
      exit_code: 1,
      stderr: "downgrade: line 2: expected something like 'weight 80,000 lb'\n",
    }

    expect run_command("-", input: small_truck) == CommandResult {
      exit_code: 1,
      stderr: "downgrade: the lesson needs a line like 'road 5 miles 6% down', before any habit\n",
    }

    write_file("binary", [0xFF, 0xFE])
    expect run_command("binary") == CommandResult {
      exit_code: 1,
      stderr: "downgrade: the lesson must be saved as UTF-8 text\n",
    }

    for name in ["x", "missing.txt"] {
      expect run_command(name)
        == CommandResult { exit_code: 2, stderr: "downgrade: \"{name}\": no such file or folder\n" }
    }

    expect run_command("").exit_code == 2
  })
}

const ten_good_lines = """
  road 2 miles 4% down
  weight 33000 lb
  engine limit 2100 rpm
  engine brake 100 hp
  stop within 1000 ft
  gear 5 up to 36 mph
  brake 1L stroke 1.5 in
  brake 1R stroke 1.6 in
  brake 2L stroke 1.25 in
  brake 2R stroke 2.25 in
  """

test "a sign at the bottom, or out of order, is a mistake at its line" with scenarios {
  (first, second) = each(("", " from mile 2"), (" from mile 1", " from mile 0.5"))
  signs = "speed limit 45 mph{first}\nspeed limit 30 mph{second}\n"
  check_refused("{ten_good_lines}\n{signs}", "line 12:")
}

test "a bad spacing, a second one or a misspelled line is a mistake at its line" with scenarios {
  (given, complaint) = each(
    ("markers every 0.25 miles", "line 11:"),
    ("markers every 1 mile\nmarkers every 0.5 miles", "line 12:"),
    ("marker every 1 mile", "'markers every 0.5 miles'"),
  )
  check_refused("{ten_good_lines}\n{given}\n", complaint)
}

test "a shift to a gear that isn't listed is a mistake at its line" with scenarios {
  habit = "habit Neutral\nstart in gear 5 at 30 mph\nat mile 1 shift to gear N\n"
  check_refused("{ten_good_lines}\n{habit}", "line 13:")
}
