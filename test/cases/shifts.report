Long downgrade brake lesson
===========================
The truck weighs 33,000 lb, and its engine's limit is 2100 rpm. The road ends at
mile 2. Drums begin to fade at 500 F. A stop counts if it takes no more than
1,000 ft. Out of adjustment, with over 2 in of stroke: 2R.

Habit: Slows, and then shifts
=============================
mile    ahead  gear  mph   rpm  pedal psi  air psi  full stop
0.00  6% down     5   30  1750          0      125      87 ft
1.00  6% down     4   20  1909          0      122      46 ft
2.00  6% down     4   22  2069         13      121      53 ft

Drum temperatures in F (* is fading)
mile   1L   1R   2L   2R
0.00  150  150  150  150
1.00  189  187  195  159
2.00  278  272  294  188

Each drum's share of the braking since the row before
mile   1L   1R   2L   2R
1.00  29%  28%  33%  10%
2.00  29%  28%  32%  11%

At mile 0.2, gear 4 won't go in: 30 mph would take 2864 rpm.
At mile 0.6, the driver shifts to gear 4 at 20 mph.
At mile 2, the truck reaches the bottom at 22 mph.
A stop is possible at every checked point of this run.
Last point where it could still stop: mile 2, in 53 ft.

Comparing the habits
====================
habit                   minutes  top mph  hottest F  result
Slows, and then shifts      5.5     30.0        294  works

Choosing a gear
===============
Each gear is held all the way down, at a steady speed, with the engine brake on.

gear   mph  hottest F  result
   4  19.8        150  works
   5  32.4        214  works

Highest workable gear: 5, at 32.4 mph.

To see it driven, add these lines to the lesson:
habit Recommended
  start in gear 5 at 32.4 mph
  engine brake on

This is a teaching model. Don't use it to plan a real descent.
