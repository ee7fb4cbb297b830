road 5 miles 7% down
weight 80000 lb
engine limit 2100 rpm
engine brake 240 hp
stop within 1000 ft
gear 8H up to 45 mph
gear 7 up to 38 mph
gear 9L up to 45 mph
brake 1L stroke 1.5 in
brake 1R stroke 1.5 in
brake 2L stroke 1.25 in
brake 2R stroke 1.25 in
brake 3L stroke 1.5 in
brake 3R stroke 1.625 in
brake 4L stroke 1.75 in
brake 4R stroke 1.75 in
brake 5L stroke 2.25 in
brake 5R stroke 2.5 in
