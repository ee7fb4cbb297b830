Long downgrade brake lesson
===========================
The truck weighs 80,000 lb, and its engine's limit is 2100 rpm. The road ends at
mile 0.5. Drums begin to fade at 500 F. A stop counts if it takes no more than
100 ft. Out of adjustment, with over 2 in of stroke: 1L, 1R, 2L, 2R.

Habit: Coasts
=============
mile     ahead  gear  mph   rpm  pedal psi  air psi   full stop
0.00  10% down     1    4  1400          0      125       20 ft
0.00  10% down     1    9  3157          0      125  CAN'T STOP

Drum temperatures in F (* is fading)
mile   1L   1R   2L   2R
0.00  150  150  150  150
0.00  150  150  150  150

Each drum's share of the braking since the row before
mile  1L  1R  2L  2R
0.00   -   -   -   -

At mile 0, the engine goes over its limit, at 6 mph.
At mile 0, the engine is wrecked at 9 mph, and the run ends.
No stop is possible where the run ends, just past mile 0.
Last point where it could still stop: mile 0, in 20 ft.

Comparing the habits
====================
habit   minutes  top mph  hottest F  result
Coasts      0.1      9.0        150  can't stop just past mile 0

Choosing a gear
===============
Each gear is held all the way down, at a steady speed, with the engine brake on.

gear  mph  hottest F  result
   1  5.4        150  works

Highest workable gear: 1, at 5.4 mph.

To see it driven, add these lines to the lesson:
habit Recommended
  start in gear 1 at 5.4 mph
  engine brake on

This is a teaching model. Don't use it to plan a real descent.
