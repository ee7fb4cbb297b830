road 0.5 miles level
road 1 miles 10% down
weight 80000 lb
engine limit 2100 rpm
engine brake 0 hp
stop within 1000 ft
gear 1 up to 5 mph
gear 2 up to 7 mph
brake 1L stroke 1.5 in
brake 1R stroke 1.5 in
brake 2L stroke 1.25 in
brake 2R stroke 1.25 in
brake 3L stroke 1.5 in
brake 3R stroke 1.625 in
brake 4L stroke 1.75 in
brake 4R stroke 1.75 in
brake 5L stroke 2.25 in
brake 5R stroke 2.5 in
habit Coasts
start in gear 2 at 4 mph
at mile 0.5 no brakes
