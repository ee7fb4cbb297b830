road 4 miles 8% down
weight 33000 lb
engine limit 2100 rpm
engine brake 100 hp
stop within 1000 ft
gear 4 up to 22 mph
gear 6 up to 50 mph
brake 1L stroke 1.5 in
brake 1R stroke 1.6 in
brake 2L stroke 1.25 in
brake 2R stroke 2.25 in
markers every 0.2 miles
habit Rides the brakes
start in gear 6 at 40 mph
habit Coasts
start in gear 6 at 30 mph
no brakes
