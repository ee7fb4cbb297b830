Long downgrade brake lesson
===========================
The truck weighs 33,000 lb, and its engine's limit is 2100 rpm. The road ends at
mile 1. Drums begin to fade at 500 F. A stop counts if it takes no more than
1,000 ft. Out of adjustment, with over 2 in of stroke: 2R.

Habit: Coasts
=============
mile    ahead  gear  mph   rpm  pedal psi  air psi             full stop
0.00  6% down     5   30  1750          0      125                 92 ft
0.46  6% down     5   54  3152          0      125  264 ft, overspeeding

Drum temperatures in F (* is fading)
mile   1L   1R   2L   2R
0.00  150  150  150  150
0.46  148  148  148  148

Each drum's share of the braking since the row before
mile  1L  1R  2L  2R
0.46   -   -   -   -

At mile 0.07, the engine goes over its limit, at 36 mph.
At mile 0.46, the engine is wrecked at 54 mph, and the run ends.
A stop is possible at every checked point of this run.
Last point where it could still stop: mile 0.46, in 264 ft, overspeeding.

Habit: Fans
===========
mile    ahead  gear  mph   rpm  pedal psi  air psi  full stop
0.00  6% down     5   30  1750          0      125      92 ft
0.29  6% down     5    1    54          0       33       1 ft

Drum temperatures in F (* is fading)
mile   1L   1R   2L   2R
0.00  150  150  150  150
0.29  232  231  233  190

Each drum's share of the braking since the row before
mile   1L   1R   2L   2R
0.29  28%  28%  29%  14%

At mile 0.16, the low air warning sounds.
At mile 0.24, the air runs so low that the spring brakes come on.
At mile 0.29, the truck slows to a halt, and the run ends.
A stop is possible at every checked point of this run.
Last point where it could still stop: mile 0.29, in 1 ft.

Comparing the habits
====================
habit   minutes  top mph  hottest F  result
Coasts      0.6     54.0        150  a stop at mile 0.07 overspeeds the engine
Fans        0.7     30.8        233  doesn't get past mile 0.29

Choosing a gear
===============
Each gear is held all the way down, at a steady speed, with the engine brake on.

gear   mph  hottest F  result
   3  13.5        150  works
   5  32.4        183  works

Highest workable gear: 5, at 32.4 mph.

To see it driven, add these lines to the lesson:
habit Recommended
  start in gear 5 at 32.4 mph
  engine brake on

This is a teaching model. Don't use it to plan a real descent.
