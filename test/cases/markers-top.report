Long downgrade brake lesson
===========================
The truck weighs 33,000 lb, and its engine's limit is 2100 rpm. The road ends at
mile 2.2. Drums begin to fade at 500 F. A stop counts if it takes no more than
400 ft. Out of adjustment, with over 2 in of stroke: 2R.
Markers: every 5 miles.

Habit: Coasts
=============
mile    ahead  gear  mph   rpm  pedal psi  air psi  full stop
0.00  8% down     7   30   900          0      125      97 ft
1.00    level     7   59  1766          0      125     269 ft
2.00    level     7   21   637          0      125      46 ft
2.20    level     7   12   351          0      125      18 ft

Drum temperatures in F (* is fading)
mile   1L   1R   2L   2R
0.00  150  150  150  150
1.00  146  146  146  146
2.00  142  142  142  142
2.20  140  140  140  140

Each drum's share of the braking since the row before
mile  1L  1R  2L  2R
1.00   -   -   -   -
2.00   -   -   -   -
2.20   -   -   -   -

At mile 0.47, the engine goes over its limit, at 70 mph.
At mile 2.2, the truck reaches the bottom at 12 mph.
No stop is possible from mile 0.42 to mile 0.64.
Last point where it could still stop: the mile 0 marker, in 97 ft.

Habit: Too fast
===============
mile    ahead  gear  mph   rpm  pedal psi  air psi   full stop
0.00  8% down     7   68  2040          0      125  CAN'T STOP
1.00    level     7   68  2040          0      124      358 ft
2.00    level     7   68  2040          0      124      358 ft
2.20    level     7   68  2040          0      124      358 ft

Drum temperatures in F (* is fading)
mile   1L   1R   2L   2R
0.00  150  150  150  150
1.00  232  230  239  182
2.00  225  223  231  177
2.20  224  221  230  176

Each drum's share of the braking since the row before
mile   1L   1R   2L   2R
1.00  29%  28%  31%  12%
2.00    -    -    -    -
2.20    -    -    -    -

At mile 2.2, the truck reaches the bottom at 68 mph.
No stop is possible from mile 0 to mile 0.54.
Last point where it could still stop: none, not even the top.

Comparing the habits
====================
habit     minutes  top mph  hottest F  result
Coasts        3.4     75.4        150  can't stop at mile 0.42
Too fast      1.9     68.0        242  can't stop at mile 0

Choosing a gear
===============
Each gear is held all the way down, at a steady speed, with the engine brake on.

gear   mph  hottest F  result
   7  63.0        220  works

Highest workable gear: 7, at 63.0 mph.

To see it driven, add these lines to the lesson:
habit Recommended
  start in gear 7 at 63.0 mph
  engine brake on

This is a teaching model. Don't use it to plan a real descent.
