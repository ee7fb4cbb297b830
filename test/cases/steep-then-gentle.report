Long downgrade brake lesson
===========================
The truck weighs 80,000 lb, and its engine's limit is 2100 rpm. The road ends at
mile 4. Drums begin to fade at 500 F. A stop counts if it takes no more than 400
ft. Out of adjustment, with over 2 in of stroke: 5L, 5R.

Choosing a gear
===============
Each gear is held all the way down, at a steady speed, with the engine brake on.

gear   mph  hottest F  result
   5  16.2        216  works
   6  21.6        360  works
   7  29.7        482  works
   8  40.5        564  works, but the drums fade
   9  54.9        609  can't stop at mile 2.91
  10  72.0        616  can't stop at mile 0

Highest workable gear: 8, at 40.5 mph.
Its drums fade, which leaves less for an emergency. The highest that works with
no fade is gear 7, at 29.7 mph.

To see it driven, add these lines to the lesson:
habit Recommended
  start in gear 8 at 40.5 mph
  engine brake on

This is a teaching model. Don't use it to plan a real descent.
