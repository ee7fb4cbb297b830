fn after_presses(count: Int) -> Air {
  var air = Air()
  for _ in 0..count {
    air.apply(40.0, 0.125)
    air.apply(0.0, 0.125)
  }

  air
}

test "holding the pedal costs one application, and each new press costs another" {
  var held = Air()
  for _ in 0..3 { held.apply(40.0, 0.125) }
  expect held.tank_psi == 120.0 and held.braking_psi() == 40.0
  expect after_presses(3).tank_psi == 110.0
}

test "a full application levels the chambers with the tanks" {
  var air = Air()
  air.apply(125.0, 0.25)
  expect air.tank_psi == 100.0 and air.applied_psi == 100.0
}

test "the compressor waits for 100 psi, and then fills the tanks" {
  var high = after_presses(5), low = after_presses(6)
  for _ in 0..100 {
    high.pump(1.0, 1.0)
    low.pump(1.0, 1.0)
  }

  expect high.tank_psi == 100.0 and low.tank_psi == 125.0
}

test "the warning comes before the spring brakes, which stay on" {
  expect not after_presses(13).is_low()
  expect after_presses(14).is_low() and not after_presses(14).are_springs_on

  // Each press takes 5 psi, until the tanks have too little for a whole one.
  expect after_presses(19).tank_psi > 31.0 and not after_presses(19).are_springs_on
  expect after_presses(20).tank_psi > 28.0 and after_presses(20).are_springs_on

  var air = after_presses(21)
  air.pump(1.0, 600.0)
  air.apply(0.0, 0.125)
  expect air.tank_psi == 125.0 and air.braking_psi() == 40.0
}
