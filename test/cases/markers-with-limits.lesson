road 4.5 miles 8% down
weight 36000 lb
engine limit 2100 rpm
engine brake 100 hp
stop within 1000 ft
gear 4 up to 22 mph
gear 6 up to 50 mph
brake 1L stroke 1.5 in
brake 1R stroke 1.6 in
brake 2L stroke 1.25 in
brake 2R stroke 2.25 in
speed limit 40 mph
drum limit 450 F
markers every 1 mile
habit Rides the brakes
start in gear 6 at 40 mph
habit Gears down
start in gear 4 at 18 mph
engine brake on
