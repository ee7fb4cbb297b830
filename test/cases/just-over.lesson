road 1.1 miles 7% down
weight 33000 lb
engine limit 2100 rpm
engine brake 100 hp
stop within 1000 ft
gear 5 up to 36 mph
brake 1L stroke 1.5 in
brake 1R stroke 1.6 in
brake 2L stroke 1.25 in
brake 2R stroke 2.25 in
speed limit 30 mph
drum limit 245 F
habit Just over
start in gear 5 at 30.1 mph
engine brake on
habit Snubs
start in gear 5 at 28 mph
engine brake on
snub from 30 to 20 mph
