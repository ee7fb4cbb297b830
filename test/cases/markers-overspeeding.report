Long downgrade brake lesson
===========================
The truck weighs 33,000 lb, and its engine's limit is 2100 rpm. The road ends at
mile 1. Drums begin to fade at 500 F. A stop counts if it takes no more than 250
ft. Out of adjustment, with over 2 in of stroke: 2R.
Markers: every 0.1 miles.

Habit: Coasts
=============
mile     ahead  gear  mph   rpm  pedal psi  air psi   full stop
0.00  10% down     5   20  1167          0      125       52 ft
0.22  10% down     5   54  3150          0      125  CAN'T STOP

Drum temperatures in F (* is fading)
mile   1L   1R   2L   2R
0.00  150  150  150  150
0.22  149  149  149  149

Each drum's share of the braking since the row before
mile  1L  1R  2L  2R
0.22   -   -   -   -

At mile 0.07, the engine goes over its limit, at 36 mph.
At mile 0.22, the engine is wrecked at 54 mph, and the run ends.
No stop is possible from mile 0.2 to mile 0.22.
Last point where it could still stop: the mile 0.1 marker, in 167 ft,
overspeeding.

Comparing the habits
====================
habit   minutes  top mph  hottest F  result
Coasts      0.4     54.0        150  a stop at mile 0.07 overspeeds the engine

Choosing a gear
===============
Each gear is held all the way down, at a steady speed, with the engine brake on.

gear   mph  hottest F  result
   5  32.4        310  works

Highest workable gear: 5, at 32.4 mph.

To see it driven, add these lines to the lesson:
habit Recommended
  start in gear 5 at 32.4 mph
  engine brake on

This is a teaching model. Don't use it to plan a real descent.
