Long downgrade brake lesson
===========================
The truck weighs 80,000 lb, and its engine's limit is 2100 rpm. The road ends at
mile 4. Drums begin to fade at 500 F. A stop counts if it takes no more than
1,000 ft. Out of adjustment, with over 2 in of stroke: 5L, 5R.

Habit: Takes a run at it
========================
mile    ahead  gear  mph   rpm  pedal psi  air psi  full stop
0.00  6% down    10   72  1890          0      125     431 ft
1.00  6% down    10   72  1890         12      124     436 ft
2.00  6% down    10   11   285          0      124      19 ft
3.00  6% down    10   72  1890         12      123     443 ft
4.00  6% down    10   72  1890         13      123     454 ft

Drum temperatures in F (* is fading)
mile   1L   1R   2L   2R   3L   3R   4L   4R   5L   5R
0.00  150  150  150  150  150  150  150  150  150  150
1.00  237  237  248  248  237  232  227  227  179  157
2.00  237  237  248  248  237  231  226  226  176  154
3.00  280  280  297  297  280  272  264  264  189  156
4.00  362  362  388  388  362  349  336  336  215  164

Each drum's share of the braking since the row before
mile   1L   1R   2L   2R   3L   3R   4L   4R  5L  5R
1.00  12%  12%  13%  13%  12%  11%  10%  10%  4%  1%
2.00  12%  12%  13%  13%  12%  11%  11%  11%  4%  1%
3.00  12%  12%  13%  13%  12%  11%  11%  11%  4%  2%
4.00  12%  12%  13%  13%  12%  11%  11%  11%  4%  2%

At mile 4, the truck reaches the bottom at 72 mph.
A stop is possible at every checked point of this run.
Last point where it could still stop: mile 4, in 454 ft.

Comparing the habits
====================
habit              minutes  top mph  hottest F  result
Takes a run at it      4.2     72.0        388  works

Choosing a gear
===============
Each gear is held all the way down, at a steady speed, with the engine brake on.

gear   mph  hottest F  result
   5  16.2        150  works
   6  21.6        181  works
   7  29.7        303  works
   8  40.5        240  doesn't get past mile 1.99
   9  54.9        256  doesn't get past mile 1.85
  10  72.0        388  lugs the engine at mile 1.71

Highest workable gear: 7, at 29.7 mph.

To see it driven, add these lines to the lesson:
habit Recommended
  start in gear 7 at 29.7 mph
  engine brake on

This is a teaching model. Don't use it to plan a real descent.
