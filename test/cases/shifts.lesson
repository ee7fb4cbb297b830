# Typed on another machine.

road 2 miles 6% down
weight 33,000 lb  # Loaded.
engine limit 2100 rpm
engine brake 100 hp
stop within 1000 ft
gear 4 up to 22 mph
gear 5 up to 36 mph
brake 1L stroke 1.5 in
brake 1R stroke 1.6 in
brake 2L stroke 1.25 in
brake 2R stroke 2.25 in
habit Slows, and then shifts
start in gear 5 at 30 mph
engine brake on
at mile 0.2 shift to gear 4
at mile 0.3 hold 20 mph
at mile 0.6 shift to gear 4
at mile 1 engine brake off
at mile 1 drag at 13 psi
