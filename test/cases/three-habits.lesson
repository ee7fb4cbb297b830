road 3 miles 6% down
weight 33000 lb
engine limit 2100 rpm
engine brake 100 hp
stop within 1000 ft
gear 4 up to 22 mph
gear 5 up to 36 mph
gear 6 up to 50 mph
gear 7 up to 68 mph
brake 1L stroke 1.5 in
brake 1R stroke 1.6 in
brake 2L stroke 1.25 in
brake 2R stroke 2.25 in
speed limit 45 mph
speed limit 25 mph from mile 1.5
speed limit 45 mph from mile 2
drum limit 450 F
habit Recommended
start in gear 6 at 45 mph
engine brake on
at mile 1 hold 25 mph
at mile 2 hold 45 mph
habit Brakes at the sign
start in gear 6 at 45 mph
engine brake on
at mile 1.5 hold 25 mph
habit No engine brake
start in gear 6 at 46 mph
