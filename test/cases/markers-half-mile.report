Long downgrade brake lesson
===========================
The truck weighs 80,000 lb, and its engine's limit is 2100 rpm. The road ends at
mile 7. Drums begin to fade at 500 F. A stop counts if it takes no more than
1,000 ft. Out of adjustment, with over 2 in of stroke: 5L, 5R.
Markers: every 0.5 miles.

Habit: Rides the brakes
=======================
mile    ahead  gear  mph   rpm  pedal psi  air psi   full stop
0.00  3% down     9   45  1549          0      125      175 ft
1.00  6% down     9   45  1549         10      124      185 ft
2.00  6% down     9   45  1549         17      123      189 ft
3.00  6% down     9   45  1549         18      123      205 ft
4.00  6% down     9   45  1549         22      123      301 ft
5.00  7% down     9   45  1549         32      122      636 ft
6.00  7% down     9   45  1549         85      116  CAN'T STOP
7.00  7% down     9   64  2208        113      113  CAN'T STOP

Drum temperatures in F (* is fading)
mile    1L    1R     2L    2R    3L    3R    4L    4R    5L   5R
0.00   150   150    150   150   150   150   150   150   150  150
1.00   202   202    212   210   202   196   191   191   159  149
2.00   344   344    364   360   344   334   324   324   216  168
3.00   483   483   *512  *506   483   468   442   442   264  186
4.00  *619  *619   *646  *641  *619  *590  *550  *550   314  205
5.00  *737  *737   *776  *772  *737  *700  *654  *654   377  232
6.00  *872  *872   *918  *912  *872  *835  *789  *789   480  278
7.00  *952  *952  *1004  *993  *952  *926  *885  *885  *546  309

Each drum's share of the braking since the row before
mile   1L   1R   2L   2R   3L   3R   4L   4R  5L  5R
1.00  12%  12%  15%  14%  12%  11%  10%  10%  3%  1%
2.00  12%  12%  13%  12%  12%  11%  11%  11%  5%  2%
3.00  12%  12%  13%  13%  12%  12%  10%  10%  4%  2%
4.00  12%  12%  12%  12%  12%  11%  10%  10%  5%  2%
5.00  12%  12%  13%  13%  12%  11%  10%  10%  6%  3%
6.00  11%  11%  12%  11%  11%  11%  11%  11%  8%  4%
7.00  11%  11%  11%  11%  11%  11%  12%  12%  8%  4%

At mile 2.92, drum 2L is the first to fade.
At mile 6.89, the engine goes over its limit, at 61 mph.
At mile 7, the truck reaches the bottom at 64 mph.
No stop is possible from mile 5.28 to mile 7.
Last point where it could still stop: the mile 5 marker, in 636 ft.

Comparing the habits
====================
habit             minutes  top mph  hottest F  result
Rides the brakes      9.2     64.1       1004  can't stop at mile 5.28

Choosing a gear
===============
Each gear is held all the way down, at a steady speed, with the engine brake on.

gear   mph  hottest F  result
   6  21.6        271  works
   7  29.7        485  works
   8  40.5        628  works, but the drums fade
   9  54.9        712  works, but the drums fade

Highest workable gear: 9, at 54.9 mph.
Its drums fade, which leaves less for an emergency. The highest that works with
no fade is gear 7, at 29.7 mph.

To see it driven, add these lines to the lesson:
habit Recommended
  start in gear 9 at 54.9 mph
  engine brake on

This is a teaching model. Don't use it to plan a real descent.
