road 2 miles 4% down
weight 33000 lb
engine limit 2100 rpm
engine brake 100 hp
stop within 1000 ft
gear 5 up to 36 mph
gear 6 up to 50 mph
gear 7 up to 50.1 mph
brake 1L stroke 1.5 in
brake 1R stroke 1.6 in
brake 2L stroke 1.25 in
brake 2R stroke 2.25 in
speed limit 30 mph from mile 0.3
speed limit 55 mph from mile 0.8
speed limit 25 mph from mile 1.2
speed limit 40 mph from mile 1.6
