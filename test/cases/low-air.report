Long downgrade brake lesson
===========================
The truck weighs 80,000 lb, and its engine's limit is 2100 rpm. The road ends at
mile 1.1. Drums begin to fade at 500 F. A stop counts if it takes no more than
1,000 ft. Out of adjustment, with over 2 in of stroke: 5L, 5R.

Choosing a gear
===============
Each gear is held all the way down, at a steady speed, with the engine brake on.

gear   mph  hottest F  result
   8  40.5        227  works
   9  54.9        235  works
  10  72.0        236  low air at mile 1.04

Highest workable gear: 9, at 54.9 mph.

To see it driven, add these lines to the lesson:
habit Recommended
  start in gear 9 at 54.9 mph
  engine brake on

This is a teaching model. Don't use it to plan a real descent.
