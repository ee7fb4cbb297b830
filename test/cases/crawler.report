Long downgrade brake lesson
===========================
The truck weighs 80,000 lb, and its engine's limit is 2100 rpm. The road ends at
mile 5. Drums begin to fade at 500 F. A stop counts if it takes no more than
1,000 ft. Out of adjustment, with over 2 in of stroke: 5L, 5R.
Drum limit: 400 F.

Choosing a gear
===============
Each gear is held all the way down, at a steady speed, with the engine brake on.

gear   mph  hottest F  result
   1   4.5        366  works
   5  16.2        844  over the drum limit at mile 1.09

Highest workable gear: 1, at 4.5 mph.

To see it driven, add these lines to the lesson:
habit Recommended
  start in gear 1 at 4.5 mph
  engine brake on

This is a teaching model. Don't use it to plan a real descent.
