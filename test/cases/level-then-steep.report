Long downgrade brake lesson
===========================
The truck weighs 80,000 lb, and its engine's limit is 2100 rpm. The road ends at
mile 1.5. Drums begin to fade at 500 F. A stop counts if it takes no more than
1,000 ft. Out of adjustment, with over 2 in of stroke: 5L, 5R.

Habit: Coasts
=============
mile     ahead  gear  mph   rpm  pedal psi  air psi            full stop
0.00     level     2    4  1200          0      125                 4 ft
0.50  10% down     2   11  3164          0      125  20 ft, overspeeding

Drum temperatures in F (* is fading)
mile   1L   1R   2L   2R   3L   3R   4L   4R   5L   5R
0.00  150  150  150  150  150  150  150  150  150  150
0.50  137  137  137  137  137  137  137  137  137  137

Each drum's share of the braking since the row before
mile  1L  1R  2L  2R  3L  3R  4L  4R  5L  5R
0.50   -   -   -   -   -   -   -   -   -   -

At mile 0.5, the engine goes over its limit, at 7 mph.
At mile 0.5, the engine is wrecked at 11 mph, and the run ends.
A stop is possible at every checked point of this run.
Last point where it could still stop: mile 0.5, in 20 ft, overspeeding.

Comparing the habits
====================
habit   minutes  top mph  hottest F  result
Coasts      7.6     10.5        150  a stop just past mile 0.5 overspeeds the engine

Choosing a gear
===============
Each gear is held all the way down, at a steady speed, with the engine brake on.

gear  mph  hottest F  result
   1  4.5        293  works
   2  6.3        335  works

Highest workable gear: 2, at 6.3 mph.

To see it driven, add these lines to the lesson:
habit Recommended
  start in gear 2 at 6.3 mph
  engine brake on

This is a teaching model. Don't use it to plan a real descent.
