road 0.6 miles 8% down
road 1.6 miles level
weight 33000 lb
engine limit 2100 rpm
engine brake 100 hp
stop within 400 ft
gear 7 up to 70 mph
brake 1L stroke 1.5 in
brake 1R stroke 1.6 in
brake 2L stroke 1.25 in
brake 2R stroke 2.25 in
markers every 5 miles
habit Coasts
start in gear 7 at 30 mph
no brakes
habit Too fast
start in gear 7 at 68 mph
