road 0.5 miles 10% down
weight 80000 lb
engine limit 2100 rpm
engine brake 240 hp
stop within 100 ft
gear 1 up to 6 mph
brake 1L stroke 2.25 in
brake 1R stroke 2.25 in
brake 2L stroke 2.25 in
brake 2R stroke 2.25 in
habit Coasts
start in gear 1 at 4 mph
no brakes
