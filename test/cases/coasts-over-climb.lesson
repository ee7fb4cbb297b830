road 1.1 miles 6% down
road 0.9 miles 5% up
road 2 miles 6% down
weight 80000 lb
engine limit 2100 rpm
engine brake 240 hp
stop within 1000 ft
gear 5 up to 18 mph
gear 6 up to 24 mph
gear 7 up to 33 mph
gear 8 up to 45 mph
gear 9 up to 61 mph
gear 10 up to 80 mph
brake 1L stroke 1.5 in
brake 1R stroke 1.5 in
brake 2L stroke 1.25 in
brake 2R stroke 1.25 in
brake 3L stroke 1.5 in
brake 3R stroke 1.625 in
brake 4L stroke 1.75 in
brake 4R stroke 1.75 in
brake 5L stroke 2.25 in
brake 5R stroke 2.5 in
habit Takes a run at it
start in gear 10 at 72 mph
engine brake on
