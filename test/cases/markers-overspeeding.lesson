road 1 miles 10% down
weight 33000 lb
engine limit 2100 rpm
engine brake 100 hp
stop within 250 ft
gear 5 up to 36 mph
brake 1L stroke 1.5 in
brake 1R stroke 1.6 in
brake 2L stroke 1.25 in
brake 2R stroke 2.25 in
markers every 0.1 miles
habit Coasts
start in gear 5 at 20 mph
no brakes
