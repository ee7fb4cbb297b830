import ./samples { hill, low }

// A made-up run, with a point at each whole mile.
fn run_of(stops: [Stop]) -> Run {
  rig = Rig(hill(1, 0).truck, low, 10.0)
  driver = Driver(:no_brakes)
  points = List.filled_by(stops.size, at => Point {
    mile: Miles.units(at * 100),
    rig,
    driver,
    stop: stops[at],
  })

  Run { points, ending: :bottom, log: Logbook() }
}

test "the last point to stop comes before a stop is first lost, even if it comes back" {
  run = run_of([:clean(90), :overspeeding(900), :impossible, :impossible, :clean(500), :impossible])
  expect run.last_point_to_stop() == 1
  expect run.spans_without_stop() == [Span { from: :at(2), to: 3 }, Span { from: :at(5), to: 5 }]
}

test "the last point to stop may be the end of the run, or there may be none" {
  expect run_of([:clean(90), :clean(90)]).last_point_to_stop() == 1
  expect run_of([:impossible, :clean(90)]).last_point_to_stop() is none
}

test "an early end is just past a mile that it shares, and so is a span that begins there" {
  var run = run_of([:clean(90), :impossible])
  run.points[1].mile = 0
  expect run.place_of(0) == :at(0) and run.place_of(1) == :just_past(0)
  expect run.spans_without_stop() == [Span { from: :just_past(0), to: 0 }]

  run.points[0].stop = :impossible
  expect run.spans_without_stop() == [Span { from: :at(0), to: 0 }]
}
