type Degrees = Int where 70 <= it <= 2000
type Psi = Int where 0 <= it <= 125

fn drum_at(stroke: Stroke, degrees: Int) -> Drum { Drum { stroke, degrees: F64(degrees) } }

test "a hotter or slacker brake never grips better" (
  strokes: (Stroke, Stroke),
  degrees: (Degrees, Degrees),
  psi: Psi,
) {
  better = drum_at(min(strokes.0, strokes.1), min(degrees.0, degrees.1))
  worse = drum_at(max(strokes.0, strokes.1), max(degrees.0, degrees.1))
  expect 0.0 <= worse.force(F64(psi)) <= better.force(F64(psi))
}

test "grip is whole when cool, part when hot, and gone when the stroke runs out" {
  expect drum_at(1, 70).force(104.0).is_near(4200.0, 0.01)
  expect drum_at(1, 700).grip().is_near(42.0 * 0.6, 0.01)
  expect drum_at(0.5, 1200).grip().is_near(42.0 * 0.1, 0.01)
  expect drum_at(2, 445).grip().is_near(42.0 * 0.5, 0.01)
  expect drum_at(2.5, 400).force(100.0) == 0.0
}

test "a hot drum passes its work to the others" {
  cool = drum_at(1.5, 200)
  hot = drum_at(1.5, 800)
  expect cool.force(psi_for([cool, cool], 1000.0, 100.0)).is_near(500.0, 0.01)
  expect cool.force(psi_for([cool, hot], 1000.0, 100.0)) > 750.0
}

test "whatever work a drum drops as it heats, the others take up" (
  brakes: [(Stroke, Degrees); 3],
  hotter_by: u8,
  pounds: u16,
) {
  before = brakes[..].map(((stroke, degrees)) => drum_at(stroke, degrees))
  var after = copy before
  after[0].degrees += F64(hotter_by)

  needed = min(F64(pounds), total_force(after, 100.0))
  (old_psi, new_psi) = (psi_for(before, needed, 100.0), psi_for(after, needed, 100.0))
  dropped = before[0].force(old_psi) - after[0].force(new_psi)
  taken_up = total_force(after[1..], new_psi) - total_force(before[1..], old_psi)
  expect dropped > -0.01 and taken_up.is_near(dropped, 0.01)
}

test "the pressure gives the force that's asked for, or all that there is" (
  brakes: List<(Stroke, Degrees)>,
  pounds: u16,
) {
  drums = brakes.map(((stroke, degrees)) => drum_at(stroke, degrees))
  psi = psi_for(drums, F64(pounds), 100.0)
  expect 0.0 <= psi <= 100.0
  expect total_force(drums, psi).is_near(min(F64(pounds), total_force(drums, 100.0)), 0.01)
}

test "a drum heats with work, and cools faster at speed" {
  var worked = drum_at(1.5, 70), slow = drum_at(1.5, 600), fast = drum_at(1.5, 600)
  worked.absorb(150_000.0, 30.0, 1.0)
  slow.absorb(0.0, 10.0, 60.0)
  fast.absorb(0.0, 60.0, 60.0)
  expect worked.degrees == 80.0
  expect 70.0 < fast.degrees < slow.degrees < 600.0
}
