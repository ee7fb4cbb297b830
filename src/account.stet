// The mile-by-mile account of one habit's run.
import unicode { Align }
import ./drums { Drum }
import ./logbook { Event }
import ./markers { Spacing }
import ./motion { Course }
import ./runs { Point, Run, Span }
import ./stopping { Stop }
import ./truck { Truck }
import ./wording { heading, mile, paragraph, rounded }

pub fn render(course: Course, habit_name: Str, run: Run, marker_spacing: Spacing? = none) -> Text {
  points = mileposts(run)
  [
    heading("Habit: {habit_name}") + gauges(course, points),
    "Drum temperatures in F (* is fading)\n" + temperatures(course.truck, points),
    "Each drum's share of the braking since the row before\n" + shares(course.truck, points),
    story(course.truck, run) + stop_summary(run, marker_spacing),
  ].join("\n")
}

// The points that get a row: each whole mile, and the end of the run.
fn mileposts(run: Run) -> List<Point> {
  before_last = run.points[..run.points.size - 1]
  before_last.filter(point => point.mile.units % 100 == 0) + [run.final_point()]
}

fn format_table(header: [Text], rows: [List<Text>]) -> Text {
  unicode.format_table([copy header] + rows, List.filled(header.size, Align.right))
}

fn gauges(course: Course, points: [Point]) -> Text {
  format_table(
    ["mile", "ahead", "gear", "mph", "rpm", "pedal psi", "air psi", "full stop"],
    points.map(point => gauge_row(course, point)),
  )
}

fn gauge_row(course: Course, point: Point) -> List<Text> {
  rig = point.rig
  grade = course.road.grade_at(rig.feet)
  percent = "{wording.short(grade.abs())}%"
  [
    point.mile.text(),
    if grade > 0 { "{percent} down" } else if grade < 0 { "{percent} up" } else { "level" },
    rig.gear.name,
    rounded(rig.mph),
    rounded(course.truck.rpm(rig.gear, rig.mph)),
    rounded(rig.air.applied_psi),
    rounded(rig.air.tank_psi),
    describe_stop(point.stop),
  ]
}

fn describe_stop(stop: Stop) -> Text {
  match stop {
    :clean(feet) => "{feet.with_commas()} ft"
    :overspeeding(feet) => "{feet.with_commas()} ft, overspeeding"
    :impossible => "CAN'T STOP"
  }
}

fn drum_table(truck: Truck, rows: [List<Text>]) -> Text {
  format_table(["mile"] + truck.brakes.map(brake => brake.name), rows)
}

fn temperatures(truck: Truck, points: [Point]) -> Text {
  drum_table(truck, points.map(point => [point.mile.text()] + point.rig.drums.map(temperature)))
}

fn temperature(drum: Drum) -> Text {
  if drum.is_fading() { "*{rounded(drum.degrees)}" } else { rounded(drum.degrees) }
}

fn shares(truck: Truck, points: [Point]) -> Text {
  drum_table(truck, List.filled_by(points.size - 1, at => share_row(points[at], points[at + 1])))
}

fn share_row(from: Point, to: Point) -> List<Text> {
  added = List.filled_by(to.rig.drums.size, at => to.rig.drums[at].work - from.rig.drums[at].work)
  total = added.sum()
  cells = added.map(work => if total > 0.0 { "{rounded(100.0 * work / total)}%" } else { "-" })
  [to.mile.text()] + cells
}

fn story(truck: Truck, run: Run) -> Text {
  last = run.final_point()
  ending = match run.ending {
    :bottom => "the truck reaches the bottom at {rounded(last.rig.mph)} mph"
    :halted => "the truck slows to a halt, and the run ends"
    :engine_wrecked => "the engine is wrecked at {rounded(last.rig.mph)} mph, and the run ends"
  }

  told = run.log.events.map(event => paragraph("At {mile(event.mile)}, {describe(truck, event)}."))
  told.join("") + paragraph("At {mile(last.mile)}, {ending}.")
}

fn describe(truck: Truck, event: Event) -> Text {
  mph = "{rounded(event.mph)} mph"
  match event.incident {
    :shifted(gear) => "the driver shifts to gear {gear.name} at {mph}"
    :shift_refused(gear) =>
      "gear {gear.name} won't go in: {mph} would take {rounded(truck.rpm(gear, event.mph))} rpm"
    :first_fade(brake) => "drum {brake} is the first to fade"
    :low_air => "the low air warning sounds"
    :springs_on => "the air runs so low that the spring brakes come on"
    :overspeed => "the engine goes over its limit, at {mph}"
    :over_drum_limit(brake, limit) => "drum {brake} is the first to go over the {limit} F limit"
    :over_speed_limit(sign) => "the truck is over the {sign.mph} mph limit"
  }
}

fn stop_summary(run: Run, marker_spacing: Spacing? = none) -> Text {
  verdict = if marker_spacing is some(spacing)
      and markers.last_marker_to_stop(run, spacing) is some(at) {
    "the {mile(run.points[at].mile)} marker, in {describe_stop(run.points[at].stop)}"
  } else if run.last_point_to_stop() is some(at) {
    "{mile(run.points[at].mile)}, in {describe_stop(run.points[at].stop)}"
  } else {
    "none, not even the top"
  }

  spans = run.spans_without_stop().map(describe_span)
  summary = if spans.is_empty() {
    "A stop is possible at every checked point of this run."
  } else {
    "No stop is possible {spans.join(", or ")}."
  }

  paragraph(summary) + paragraph("Last point where it could still stop: {verdict}.")
}

fn describe_span(span: Span) -> Text {
  match span.from {
    :just_past(from) => "where the run ends, just past {mile(from)}"
    :at(from) if from == span.to => "at {mile(from)}"
    :at(from) => "from {mile(from)} to {mile(span.to)}"
  }
}
