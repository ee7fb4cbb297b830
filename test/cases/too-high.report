Long downgrade brake lesson
===========================
The truck weighs 33,000 lb, and its engine's limit is 2100 rpm. The road ends at
mile 2. Drums begin to fade at 500 F. A stop counts if it takes no more than
1,000 ft. Out of adjustment, with over 2 in of stroke: 2R.
Speed limit: 30 mph from mile 0.3, 55 mph from mile 0.8, 25 mph from mile 1.2,
40 mph from mile 1.6.

Choosing a gear
===============
Each gear is held all the way down, within the speed limits, with the engine
brake on.

gear           mph  hottest F  result
   5  25.0 to 32.4        152  works
   6  25.0 to 40.0        227  works
   7  25.0 to 40.0        227  too high for the 25 mph limit

Highest workable gear: 6, at 25.0 to 40.0 mph.

To see it driven, add these lines to the lesson:
habit Recommended
  start in gear 6 at 30.0 mph
  engine brake on
  at mile 0.7 hold 25.0 mph
  at mile 1.6 hold 40.0 mph

This is a teaching model. Don't use it to plan a real descent.
