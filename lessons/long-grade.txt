# A loaded five-axle truck on a long mountain grade.

# The road, from the top.
road 1 mile 3% down
road 4 miles 6% down
road 4 miles 7% down
road 1 mile 4% down

# The road's signs, and the school's limit for any drum.
speed limit 45 mph
speed limit 35 mph from mile 5
speed limit 45 mph from mile 9
drum limit 450 F

weight 80,000 lb
engine limit 2100 rpm
engine brake 240 hp

# Each gear's road speed at the engine limit.
gear 5 up to 18 mph
gear 6 up to 24 mph
gear 7 up to 33 mph
gear 8 up to 45 mph
gear 9 up to 61 mph
gear 10 up to 80 mph

# Left and right on each axle. The trailer's last axle has been neglected.
brake 1L stroke 1.5 in
brake 1R stroke 1.5 in
brake 2L stroke 1.25 in
brake 2R stroke 1.25 in
brake 3L stroke 1.5 in
brake 3R stroke 1.625 in
brake 4L stroke 1.75 in
brake 4R stroke 1.75 in
brake 5L stroke 2.25 in
brake 5R stroke 2.5 in

habit Gears down before the top
  start in gear 6 at 22 mph
  engine brake on
  snub from 23 to 18 mph

habit Rides the brakes, and downshifts too late
  start in gear 9 at 45 mph
  hold 45 mph
  at mile 7 engine brake on
  at mile 7 shift to gear 8

habit Fans the pedal
  start in gear 8 at 35 mph
  at mile 1 fan at 35 mph
