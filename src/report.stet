// Works through a lesson, and writes it out for the student.
import unicode
import ./account
import ./advice { Advice, Flaw, Trial }
import ./descent
import ./drums
import ./habits { Habit }
import ./lesson { Lesson }
import ./limits { Limits }
import ./markers { Spacing }
import ./motion { Course }
import ./runs { Place, Run }
import ./script
import ./wording { heading, mile, paragraph, rounded, short }

type Minutes = Decimal(1)

const caution = "This is a teaching model. Don't use it to plan a real descent."

pub fn render(lesson: Lesson) -> Text {
  course = lesson.course
  var sections: List<Text> = [introduction(course) + list_markers(lesson.marker_spacing)]
  var habit_rows = List<List<Text>>()
  for habit in lesson.habits {
    run = descent.drive(course, habit)
    sections.push(account.render(course, habit.name, run, lesson.marker_spacing))
    habit_rows.push(habit_row(habit.name, run))
  }

  if not habit_rows.is_empty() { sections.push(comparison(habit_rows)) }
  sections.push(gear_choice(course, advice.advise(course)))
  sections.push(paragraph(caution))
  sections.join("\n")
}

fn introduction(course: Course) -> Text {
  var sentences: List<Text> = [
    "The truck weighs {course.truck.pounds.with_commas()} lb,",
    "and its engine's limit is {course.truck.limit_rpm} rpm.",
    "The road ends at {mile(course.road.length())}.",
    "Drums begin to fade at {rounded(drums.fade_degrees)} F.",
    "A stop counts if it takes no more than {course.stopping_feet.with_commas()} ft.",
  ]

  limit = drums.adjustment_limit_inches
  slack = course.truck.brakes.filter(brake => F64(brake.stroke) > limit).map(brake => brake.name)
  if not slack.is_empty() {
    sentences.push("Out of adjustment, with over {limit} in of stroke: {slack.join(", ")}.")
  }

  heading("Long downgrade brake lesson")
    + paragraph(sentences.join(" "))
    + list_limits(course.limits)
}

fn list_limits(limits: Limits) -> Text {
  var text = ""
  signs = limits.signs.map(sign => "{sign.mph} mph from {mile(sign.mile)}")
  if not signs.is_empty() { text.add(paragraph("Speed limit: {signs.join(", ")}.")) }
  if limits.drum_degrees is some(degrees) { text.add(paragraph("Drum limit: {degrees} F.")) }
  text
}

fn list_markers(marker_spacing: Spacing?) -> Text {
  spacing = marker_spacing else return ""
  paragraph("Markers: every {short(spacing)} {if spacing == 1 { "mile" } else { "miles" }}.")
}

fn comparison(rows: [List<Text>]) -> Text {
  header: List<Text> = ["habit", "minutes", "top mph", "hottest F", "result"]
  heading("Comparing the habits")
    + unicode.format_table([header] + rows, [:left, :right, :right, :right, :left])
}

fn habit_row(name: Str, run: Run) -> List<Text> {
  minutes = Minutes.from_ratio(run.final_point().rig.ticks, 60 * motion.ticks_per_second, :half_up)
    else panic("a run's time fits in Minutes")
  [
    name,
    minutes.text(),
    limits.judged_mph(run.log.peaks.mph).to_fixed(1),
    rounded(run.log.peaks.degrees),
    describe_result(advice.find_flaw(run), run.log.has_faded()),
  ]
}

fn gear_choice(course: Course, verdict: Advice) -> Text {
  var rows: List<List<Text>> = [["gear", "mph", "hottest F", "result"]]
  for trial in verdict.trials {
    rows.push([
      trial.gear().name,
      speed_range(trial),
      rounded(trial.hottest_degrees),
      describe_result(trial.flaw, trial.has_faded),
    ])
  }

  pace = if course.limits.signs.is_empty() {
    "at a steady speed"
  } else {
    "within the speed limits"
  }

  var parts: List<Text> = [
    heading("Choosing a gear")
      + paragraph("Each gear is held all the way down, {pace}, with the engine brake on."),
    unicode.format_table(rows, [:right, :right, :right, :left]),
    recommendation(verdict),
  ]
  if verdict.recommended is some(best) { parts.push(recommended_habit(best)) }
  parts.join("\n")
}

fn describe_result(flaw: Flaw?, has_faded: Bool) -> Text {
  if flaw is some(reason) { return describe_flaw(reason) }
  if has_faded { "works, but the drums fade" } else { "works" }
}

fn describe_flaw(flaw: Flaw) -> Text {
  match flaw {
    :no_stop(place) => "can't stop {describe_place(place)}"
    :stop_overspeeds(place) => "a stop {describe_place(place)} overspeeds the engine"
    :overspeeds(at) => "overspeeds the engine at {mile(at)}"
    :unfinished(at) => "doesn't get past {mile(at)}"
    :low_air(at) => "low air at {mile(at)}"
    :over_drum_limit(at) => "over the drum limit at {mile(at)}"
    :over_speed_limit(at) => "over the speed limit at {mile(at)}"
    :too_high(limit) => "too high for the {limit} mph limit"
    :lugs(at) => "lugs the engine at {mile(at)}"
  }
}

fn describe_place(place: Place) -> Text {
  match place {
    :at(miles) => "at {mile(miles)}"
    :just_past(miles) => "just past {mile(miles)}"
  }
}

fn recommendation(verdict: Advice) -> Text {
  best = verdict.recommended
    else return paragraph("None of the listed gears works. No gear is recommended.")
  headline = paragraph("Highest workable gear: {gear_and_speed(best)}.")
  if not best.has_faded { return headline }

  alternative = if verdict.highest_without_fade is some(cooler) {
    "The highest that works with no fade is gear {gear_and_speed(cooler)}."
  } else {
    "No listed gear works without fade."
  }

  headline + paragraph("Its drums fade, which leaves less for an emergency. {alternative}")
}

fn recommended_habit(trial: Trial) -> Text {
  paragraph("To see it driven, add these lines to the lesson:")
    + script.write_habit(Habit { ..trial.habit, name: "Recommended" })
}

fn gear_and_speed(trial: Trial) -> Text { "{trial.gear().name}, at {speed_range(trial)} mph" }

fn speed_range(trial: Trial) -> Text {
  speeds = trial.habit.held_speeds().sorted()
  (lowest, highest) = (speeds[0], speeds[speeds.size - 1])
  if lowest == highest { "{lowest}" } else { "{lowest} to {highest}" }
}
