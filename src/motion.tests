import ./drums { Stroke }
import ./habits { PedalPsi }
import ./samples { high, hill, low, middle, out_of_air }
import ./truck { Brake, Horsepower, Pounds, TopMph }

fn after(course: Course, take rig: Rig, pedals: Pedals, seconds: Int) -> Rig {
  for _ in 0..seconds * 10 { rig.step(course, pedals) }
  rig
}

test "a coasting truck gains the speed that's worked out by hand" {
  course = hill(1, 6)

  // 4,791 lb of hill, less 559 of tires, 149 of wind and 93 of engine, is 1.094 mph a second.
  expect after(course, Rig(course.truck, high, 30.0), :neither, 1).mph.is_near(31.094, 0.002)
}

test "the engine brake alone holds a low gear, and not a high one" {
  course = hill(9, 6)
  start = Rig { ..Rig(course.truck, low, 15.0), is_engine_brake_on: true }

  // 319 lb for each mph balances the hill's 4,204 lb at 13.2 mph.
  expect after(course, start, :neither, 120).mph.is_near(13.2, 0.05)
  expect after(course, Rig { ..start, gear: high }, :neither, 120).mph > 70.0
}

test "the strongest engine brake in the lowest gear settles without swinging" {
  var course = hill(1, 30)
  course.truck.pounds = 5000
  course.truck.engine_brake_hp = 2000
  var rig = Rig(course.truck, Gear { name: "crawler", top_mph: 3 }, 3.0)
  rig.is_engine_brake_on = true
  for _ in 0..20 {
    before = rig.mph
    rig.step(course, :neither)
    expect 0.0 < rig.mph <= before
  }
}

test "the drums take the energy that the truck loses, apart from its drag" {
  var course = hill(1, each(0, 6), each(1, 2))
  course.truck.pounds = each(20_000, 80_000)
  weight = F64(course.truck.pounds)
  angle = (F64(course.road.grade_at(0.0)) / 100.0).atan()

  var rig = Rig(course.truck, high, 60.0), dragged = 0.0
  while rig.mph > 10.0 {
    before = rig.feet
    rig.step(course, :brake(60.0))
    mph = (rig.feet - before) * 10.0 * 15.0 / 22.0
    drag = 0.007 * weight * angle.cos() + 0.16 * mph * mph + 40.0 * 375.0 * mph / 4900.0
    dragged += drag * (rig.feet - before)
  }

  slowed = weight / 32.174 / 2.0 * (88.0 * 88.0 - (rig.mph * 22.0 / 15.0).powi(2))
  lost = slowed + weight * angle.sin() * rig.feet - dragged
  expect (rig.drums.sum(drum => drum.work) / lost).is_near(1.0, 0.001)
}

type Pedal = brake(PedalPsi) | coast

// Each tick is checked against the laws of motion, with the figures written out afresh.
test "on any grade and pedal, the drums take just the energy that the brakes remove" (
  grade: Grade,
  pounds: Pounds,
  strokes: [Stroke; 3],
  pedals: [Pedal; 4],
  is_engine_brake_on: Bool,
  are_springs_on: Bool,
) {
  var course = hill(9, grade)
  course.truck.pounds = pounds
  course.truck.brakes = List.filled_by(3, at => Brake { name: "{at}", stroke: strokes[at] })
  var rig = Rig { ..Rig(course.truck, high, 65.0), is_engine_brake_on }
  if are_springs_on { rig = out_of_air(rig) }

  weight = F64(pounds)
  angle = (F64(grade) / 100.0).atan()
  engine_hp = if is_engine_brake_on { 340.0 } else { 40.0 }
  for tick in 0..20 {
    before = copy rig
    rig.step(course, if pedals[tick / 5] is :brake(psi) { :brake(F64(psi)) } else { :neither })

    feet = rig.feet - before.feet
    drag = 0.007 * weight * angle.cos()
      + 0.16 * before.mph.powi(2)
      + engine_hp * 375.0 * rig.mph / 4900.0
    slowed = weight / 32.174 / 2.0 * (before.mph.powi(2) - rig.mph.powi(2)) * (22.0 / 15.0).powi(2)
    taken = rig.drums.sum(drum => drum.work) - before.drums.sum(drum => drum.work)
    expect taken.is_near(slowed + (weight * angle.sin() - drag) * feet, 0.01)

    // What a drum takes becomes heat, apart from what the air carries away.
    for at, drum in rig.drums {
      earlier = before.drums[at]
      shed = (5.5 + 0.11 * rig.mph) * (earlier.degrees - 70.0) / 10.0
      stored = (drum.degrees - earlier.degrees) * 15_000.0
      expect drum.work >= earlier.work and (drum.work - earlier.work).is_near(stored + shed, 0.01)
    }
  }
}

// The truck's speed and air are worked out with no engine at all.
test "a wrecked engine never holds back, drives or pumps, even once the truck has slowed" (
  top_mph: TopMph,
  engine_brake_hp: Horsepower,
  is_engine_brake_on: Bool,
  pedals: [Pedal; 4],
) {
  var course = hill(9, 6)
  course.truck.engine_brake_hp = engine_brake_hp
  var rig = Rig(course.truck, Gear { name: "any", top_mph }, 1.6 * F64(top_mph))
  rig.air.apply(45.0, 1.0)
  rig.step(course, :neither)
  rig.is_engine_brake_on = is_engine_brake_on

  angle = (0.06).atan()
  for tick in 0..80 {
    before = copy rig
    pedal = pedals[tick / 20]
    rig.step(course, if pedal is :brake(psi) { :brake(F64(psi)) } else { :throttle(120.0) })

    force = 80_000.0 * (angle.sin() - 0.007 * angle.cos())
      - 0.16 * before.mph.powi(2)
      - drums.total_force(before.drums, rig.air.braking_psi())
    gain = force / 80_000.0 * 32.174 * 15.0 / 22.0 / 10.0
    expect rig.mph.is_near(max(before.mph + gain, 0.0), 0.000_001)
    expect rig.air.tank_psi <= before.air.tank_psi
  }
}

test "a light truck can't brake harder than its tires grip" {
  var course = hill(1, 0)
  course.truck.pounds = 20_000
  expect after(course, Rig(course.truck, high, 30.0), :brake(125.0), 1).mph.is_near(15.4, 0.1)
}

test "the compressor pumps in step with the engine's speed" {
  course = hill(1, 0)

  // It adds 0.5 psi a second at the engine's limit, and 20 mph is all of low, and half of middle.
  (gear, gain) = each((low, 5.0), (middle, 2.5))
  var rig = Rig(course.truck, gear, 20.0)
  rig.air.apply(45.0, 1.0)
  expect rig.air.tank_psi == 80.0
  expect after(course, rig, :throttle(20.0), 10).air.tank_psi.is_near(80.0 + gain, 0.001)
}

test "an application takes more air if the brakes are slack" {
  // At 150 F the strokes are 0.08 in longer, and no chamber goes past 2.75 in. So each takes 62.4,
  // 92.4 or 112.5 cubic inches, from 900 of tank.
  (inches, spent): (Stroke, F64) = each((1, 6.24), (2, 9.24), (4, 11.25))
  course = hill(1, 0, stroke: inches)
  var rig = Rig(course.truck, high, 30.0)
  rig.step(course, :brake(90.0))
  expect rig.air.applied_psi == 90.0 and rig.air.tank_psi.is_near(125.0 - spent, 0.001)
}

test "the throttle holds a speed, but not past the engine's limit or its power" {
  level = hill(1, 0)
  start = Rig(level.truck, middle, 30.0)
  expect after(level, start, :throttle(30.0), 60).mph == 30.0
  expect after(level, start, :throttle(60.0), 60).mph == 40.0
  expect after(hill(1, -10), start, :throttle(30.0), 60).mph == 0.0
}

test "the throttle isn't used against the spring brakes" {
  course = hill(1, 0)
  start = out_of_air(Rig(course.truck, low, 15.0))
  expect after(course, start, :throttle(15.0), 1).mph == after(course, start, :neither, 1).mph
}
