Long downgrade brake lesson
===========================
The truck weighs 33,000 lb, and its engine's limit is 2100 rpm. The road ends at
mile 4. Drums begin to fade at 500 F. A stop counts if it takes no more than
1,000 ft. Out of adjustment, with over 2 in of stroke: 2R.
Markers: every 0.2 miles.

Habit: Rides the brakes
=======================
mile    ahead  gear  mph   rpm  pedal psi  air psi   full stop
0.00  8% down     6   40  1680          0      125      155 ft
1.00  8% down     6   40  1680         20      123      161 ft
2.00  8% down     6   40  1680         21      123      180 ft
3.00  8% down     6   40  1680         31      122      335 ft
4.00  8% down     6   40  1680         58      119  CAN'T STOP

Drum temperatures in F (* is fading)
mile    1L    1R    2L   2R
0.00   150   150   150  150
1.00   334   329   344  226
2.00  *511  *502  *530  286
3.00  *679  *655  *704  353
4.00  *820  *792  *867  442

Each drum's share of the braking since the row before
mile   1L   1R   2L   2R
1.00  29%  28%  31%  12%
2.00  30%  29%  31%  11%
3.00  30%  27%  31%  12%
4.00  27%  26%  31%  16%

At mile 1.83, drum 2L is the first to fade.
At mile 4, the truck reaches the bottom at 40 mph.
No stop is possible from mile 3.77 to mile 4.
Last point where it could still stop: the mile 3.6 marker, in 679 ft.

Habit: Coasts
=============
mile    ahead  gear  mph   rpm  pedal psi  air psi             full stop
0.00  8% down     6   30  1260          0      125                 97 ft
0.66  8% down     6   75  3150          0      125  502 ft, overspeeding

Drum temperatures in F (* is fading)
mile   1L   1R   2L   2R
0.00  150  150  150  150
0.66  147  147  147  147

Each drum's share of the braking since the row before
mile  1L  1R  2L  2R
0.66   -   -   -   -

At mile 0.17, the engine goes over its limit, at 50 mph.
At mile 0.66, the engine is wrecked at 75 mph, and the run ends.
A stop is possible at every checked point of this run.
Last point where it could still stop: mile 0.66, in 502 ft, overspeeding.

Comparing the habits
====================
habit             minutes  top mph  hottest F  result
Rides the brakes      6.0     40.0        867  can't stop at mile 3.77
Coasts                0.7     75.0        150  a stop at mile 0.17 overspeeds the engine

Choosing a gear
===============
Each gear is held all the way down, at a steady speed, with the engine brake on.

gear   mph  hottest F  result
   4  19.8        227  works
   6  45.0        586  works, but the drums fade

Highest workable gear: 6, at 45.0 mph.
Its drums fade, which leaves less for an emergency. The highest that works with
no fade is gear 4, at 19.8 mph.

To see it driven, add these lines to the lesson:
habit Recommended
  start in gear 6 at 45.0 mph
  engine brake on

This is a teaching model. Don't use it to plan a real descent.
