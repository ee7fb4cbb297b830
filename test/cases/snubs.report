Long downgrade brake lesson
===========================
The truck weighs 80,000 lb, and its engine's limit is 2100 rpm. The road ends at
mile 3. Drums begin to fade at 500 F. A stop counts if it takes no more than 200
ft. Out of adjustment, with over 2 in of stroke: 5L, 5R.
Markers: every 0.5 miles.

Habit: Snubs
============
mile    ahead  gear  mph   rpm  pedal psi  air psi  full stop
0.00  6% down     9   35  1205          0      125     120 ft
1.00  6% down     9   33  1149         34      103     123 ft
2.00  6% down     9   38  1310          0      108     171 ft
3.00  6% down     9   31  1078          0      110     157 ft

Drum temperatures in F (* is fading)
mile    1L    1R    2L    2R    3L    3R    4L    4R   5L   5R
0.00   150   150   150   150   150   150   150   150  150  150
1.00   301   301   305   305   301   299   297   297  219  174
2.00   437   437   445   445   437   433   421   421  270  193
3.00  *589  *589  *598  *598  *589  *572  *539  *539  322  212

Each drum's share of the braking since the row before
mile   1L   1R   2L   2R   3L   3R   4L   4R  5L  5R
1.00  12%  12%  12%  12%  12%  11%  11%  11%  5%  2%
2.00  12%  12%  12%  12%  12%  12%  11%  11%  5%  2%
3.00  12%  12%  13%  13%  12%  11%  10%  10%  5%  2%

At mile 2.35, drum 2L is the first to fade.
At mile 3, the truck reaches the bottom at 31 mph.
No stop is possible at mile 2.77, or from mile 2.91 to mile 2.94.
Last point where it could still stop: the mile 2.5 marker, in 153 ft.

Comparing the habits
====================
habit  minutes  top mph  hottest F  result
Snubs      5.1     40.1        599  can't stop at mile 2.77

Choosing a gear
===============
Each gear is held all the way down, at a steady speed, with the engine brake on.

gear   mph  hottest F  result
   8  40.5        382  works
   9  54.9        425  can't stop at mile 0

Highest workable gear: 8, at 40.5 mph.

To see it driven, add these lines to the lesson:
habit Recommended
  start in gear 8 at 40.5 mph
  engine brake on

This is a teaching model. Don't use it to plan a real descent.
