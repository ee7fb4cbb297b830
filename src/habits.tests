import ./samples { hill, middle }

// The truck after each tick, from a start at 35 mph.
fn trace_of(course: Course, style: Style, seconds: Int) -> List<Rig> {
  var rig = Rig(course.truck, middle, 35.0), driver = Driver(style), rigs = List<Rig>()
  for _ in 0..seconds * 10 {
    rig.step(course, driver.pedals(course, rig))
    rigs.push(rig)
  }

  rigs
}

fn end_of(course: Course, style: Style, seconds: Int) -> Rig {
  trace_of(course, style, seconds)[seconds * 10 - 1]
}

test "holding keeps the speed on any grade, and spends almost no air" {
  var course = hill(9, each(-2, 0, 6))
  course.truck.pounds = each(5000, 80_000)
  expect trace_of(course, :hold(35), 60)
    .all(rig => rig.mph.is_near(35.0, 0.001) and rig.air.tank_psi > 123.0)
}

test "a lower speed to hold is reached gently" {
  expect end_of(hill(9, 6), :hold(20), 3).mph.is_near(30.0, 0.001)
  expect end_of(hill(9, 6), :hold(20), 20).mph.is_near(20.0, 0.001)
}

test "snubbing swings between its two speeds" {
  later = trace_of(hill(9, 6), :snub(35, 30), 60)[300..].map(rig => rig.mph)
  expect later.all(mph => 29.8 < mph < 35.2)
  expect later.any(mph => mph <= 30.0) and later.any(mph => mph >= 35.0)
}

test "snubbing gives a slack brake more of the work than light steady pressure does" {
  var course = hill(9, 6, stroke: 1.2)
  course.truck.brakes[0].stroke = 1.8
  held = end_of(course, :hold(35), 60).drums
  snubbed = end_of(course, :snub(35, 30), 60).drums
  expect held[0].work / held[1].work < snubbed[0].work / snubbed[1].work < 1.0
}

test "the compressor keeps up with snubbing" {
  rigs = trace_of(hill(9, 6), :snub(35, 30), 300)
  expect rigs.any(rig => rig.air.tank_psi < 100.0) and rigs.all(rig => rig.air.tank_psi > 95.0)
}

test "fanning jabs for half of each second, and only while the truck is too fast" {
  jab = [40.0, 40.0, 40.0, 40.0, 40.0, 0.0, 0.0, 0.0, 0.0, 0.0]
  expect trace_of(hill(9, 6), :fan(20), 2).map(rig => rig.air.applied_psi) == jab[..] + jab
  expect trace_of(hill(9, 0), :fan(36), 1).all(rig => rig.air.applied_psi == 0.0)
}

test "fanning drains the tanks until the spring brakes stop the truck" {
  end = end_of(hill(9, 6), :fan(35), 120)
  expect end.air.are_springs_on and end.mph == 0.0
}

test "dragging keeps one pressure, and no brakes keeps none" {
  expect trace_of(hill(9, 6), :drag(10), 10).all(rig => rig.air.applied_psi == 10.0)
  expect end_of(hill(9, 6), :no_brakes, 10).drums.all(drum => drum.work == 0.0)
}
