Long downgrade brake lesson
===========================
The truck weighs 80,000 lb, and its engine's limit is 2100 rpm. The road ends at
mile 5. Drums begin to fade at 500 F. A stop counts if it takes no more than
1,000 ft. Out of adjustment, with over 2 in of stroke: 5L, 5R.
Speed limit: 35 mph from mile 0.
Drum limit: 400 F.

Choosing a gear
===============
Each gear is held all the way down, within the speed limits, with the engine
brake on.

gear   mph  hottest F  result
   5  16.2        150  works
   6  21.6        205  works
   7  29.7        391  works
   8  35.0        570  over the drum limit at mile 2.77
   9  35.0        714  over the drum limit at mile 2.01
  10  35.0        790  over the drum limit at mile 1.77

Highest workable gear: 7, at 29.7 mph.

To see it driven, add these lines to the lesson:
habit Recommended
  start in gear 7 at 29.7 mph
  engine brake on

This is a teaching model. Don't use it to plan a real descent.
