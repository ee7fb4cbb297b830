Long downgrade brake lesson
===========================
The truck weighs 80,000 lb, and its engine's limit is 2100 rpm. The road ends at
mile 0.1. Drums begin to fade at 500 F. A stop counts if it takes no more than
1,000 ft. Out of adjustment, with over 2 in of stroke: 5L, 5R.

Habit: Snubs too late
=====================
mile    ahead  gear  mph   rpm  pedal psi  air psi  full stop
0.00  6% down     8   42  1960          0      125     166 ft
0.10  6% down     8   36  1668         33      122     117 ft

Drum temperatures in F (* is fading)
mile   1L   1R   2L   2R   3L   3R   4L   4R   5L   5R
0.00  150  150  150  150  150  150  150  150  150  150
0.10  174  174  175  175  174  174  174  174  162  154

Each drum's share of the braking since the row before
mile   1L   1R   2L   2R   3L   3R   4L   4R  5L  5R
0.10  12%  12%  12%  12%  12%  11%  11%  11%  6%  2%

At mile 0.03, the engine goes over its limit, at 45 mph.
At mile 0.1, the truck reaches the bottom at 36 mph.
A stop is possible at every checked point of this run.
Last point where it could still stop: mile 0.1, in 117 ft.

Comparing the habits
====================
habit           minutes  top mph  hottest F  result
Snubs too late      0.1     45.1        175  overspeeds the engine at mile 0.03

Choosing a gear
===============
Each gear is held all the way down, at a steady speed, with the engine brake on.

gear   mph  hottest F  result
   8  40.5        159  works

Highest workable gear: 8, at 40.5 mph.

To see it driven, add these lines to the lesson:
habit Recommended
  start in gear 8 at 40.5 mph
  engine brake on

This is a teaching model. Don't use it to plan a real descent.
