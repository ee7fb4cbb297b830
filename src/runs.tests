import ./samples { hill, low }

// A made-up run, with a point at each whole mile.
fn run_of(stops: [Stop]) -> Run {
  rig = Rig(hill(1, 0).truck, low, 10.0)
  driver = Driver(:no_brakes)
  points = List.filled_by(stops.size, at => Point {
    mile: Miles.units(at * 100),
    rig,
    driver,
    stop: stops[at],
  })

  Run { points, ending: :bottom, log: Logbook() }
}

test "the last chance comes before a stop is first lost, even if it comes back" {
  run = run_of([:clean(90), :overspeeding(900), :impossible, :impossible, :clean(500), :impossible])
  expect run.last_chance() == 1
  expect run.spans_without_stop().map(((from, to)) => "{from}-{to}") == ["2.00-3.00", "5.00-5.00"]
}

test "the last chance may be the end of the run, or there may be none" {
  expect run_of([:clean(90), :clean(90)]).last_chance() == 1
  expect run_of([:impossible, :clean(90)]).last_chance() is none
}
