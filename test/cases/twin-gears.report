Long downgrade brake lesson
===========================
The truck weighs 80,000 lb, and its engine's limit is 2100 rpm. The road ends at
mile 5. Drums begin to fade at 500 F. A stop counts if it takes no more than
1,000 ft. Out of adjustment, with over 2 in of stroke: 5L, 5R.

Choosing a gear
===============
Each gear is held all the way down, at a steady speed, with the engine brake on.

gear   mph  hottest F  result
  8H  40.5        652  works, but the drums fade
   7  34.2        590  works, but the drums fade
  9L  40.5        652  works, but the drums fade

Highest workable gear: 8H, at 40.5 mph.
Its drums fade, which leaves less for an emergency. No listed gear works without
fade.

To see it driven, add these lines to the lesson:
habit Recommended
  start in gear 8H at 40.5 mph
  engine brake on

This is a teaching model. Don't use it to plan a real descent.
