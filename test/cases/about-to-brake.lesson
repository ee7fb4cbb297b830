road 1 miles 1% down
road 0.2 miles 12% down
weight 80000 lb
engine limit 2100 rpm
engine brake 240 hp
stop within 1000 ft
gear 8 up to 45 mph
gear 9 up to 61 mph
brake 1L stroke 1.5 in
brake 1R stroke 1.5 in
brake 2L stroke 1.25 in
brake 2R stroke 1.25 in
brake 3L stroke 1.5 in
brake 3R stroke 1.625 in
brake 4L stroke 1.75 in
brake 4R stroke 1.75 in
brake 5L stroke 2.25 in
brake 5R stroke 2.5 in
habit Snubs at once
start in gear 9 at 50 mph
snub from 50 to 45 mph
habit Fans at once
start in gear 9 at 50 mph
fan at 45 mph
habit Snubs over the brow
start in gear 9 at 50 mph
at mile 0.97 snub from 49 to 30 mph
