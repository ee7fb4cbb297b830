road 8 miles 9% down
weight 80000 lb
engine limit 2100 rpm
engine brake 240 hp
stop within 1000 ft
gear 8 up to 45 mph
gear 9 up to 61 mph
brake 1L stroke 1.5 in
brake 1R stroke 1.5 in
brake 2L stroke 1.25 in
brake 2R stroke 1.25 in
brake 3L stroke 1.5 in
brake 3R stroke 1.625 in
brake 4L stroke 1.75 in
brake 4R stroke 1.75 in
brake 5L stroke 2.25 in
brake 5R stroke 2.5 in
