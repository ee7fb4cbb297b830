Long downgrade brake lesson
===========================
The truck weighs 80,000 lb, and its engine's limit is 2100 rpm. The road ends at
mile 1.2. Drums begin to fade at 500 F. A stop counts if it takes no more than
1,000 ft. Out of adjustment, with over 2 in of stroke: 5L, 5R.

Habit: Snubs at once
====================
mile     ahead  gear  mph   rpm  pedal psi  air psi  full stop
0.00   1% down     9   50  1721          0      125     199 ft
1.00  12% down     9   45  1549          0      123     221 ft
1.20  12% down     9   47  1614         46      110     242 ft

Drum temperatures in F (* is fading)
mile   1L   1R   2L   2R   3L   3R   4L   4R   5L   5R
0.00  150  150  150  150  150  150  150  150  150  150
1.00  155  155  155  155  155  155  154  154  150  147
1.20  218  218  220  220  218  217  216  216  182  160

Each drum's share of the braking since the row before
mile   1L   1R   2L   2R   3L   3R   4L   4R  5L  5R
1.00  12%  12%  12%  12%  12%  11%  11%  11%  6%  2%
1.20  11%  11%  12%  12%  11%  11%  11%  11%  6%  2%

At mile 1.2, the truck reaches the bottom at 47 mph.
A stop is possible at every checked point of this run.
Last point where it could still stop: mile 1.2, in 242 ft.

Habit: Fans at once
===================
mile     ahead  gear  mph   rpm  pedal psi  air psi  full stop
0.00   1% down     9   50  1721          0      125     192 ft
1.00  12% down     9   45  1549          0      114     242 ft
1.20  12% down     9   53  1832          0       63     769 ft

Drum temperatures in F (* is fading)
mile   1L   1R   2L   2R   3L   3R   4L   4R   5L   5R
0.00  150  150  150  150  150  150  150  150  150  150
1.00  155  155  155  155  155  155  155  155  151  148
1.20  206  206  207  207  206  205  204  204  176  157

Each drum's share of the braking since the row before
mile   1L   1R   2L   2R   3L   3R   4L   4R  5L  5R
1.00  11%  11%  12%  12%  11%  11%  11%  11%  6%  2%
1.20  11%  11%  12%  12%  11%  11%  11%  11%  6%  2%

At mile 1.2, the truck reaches the bottom at 53 mph.
A stop is possible at every checked point of this run.
Last point where it could still stop: mile 1.2, in 769 ft.

Habit: Snubs over the brow
==========================
mile     ahead  gear  mph   rpm  pedal psi  air psi  full stop
0.00   1% down     9   50  1721          0      125     204 ft
1.00  12% down     9   46  1595         22      123     212 ft
1.20  12% down     9   48  1667         46      116     242 ft

Drum temperatures in F (* is fading)
mile   1L   1R   2L   2R   3L   3R   4L   4R   5L   5R
0.00  150  150  150  150  150  150  150  150  150  150
1.00  153  153  153  153  153  153  152  152  149  147
1.20  216  216  218  218  216  216  215  215  181  160

Each drum's share of the braking since the row before
mile   1L   1R   2L   2R   3L   3R   4L   4R  5L  5R
1.00  12%  12%  12%  12%  12%  11%  11%  11%  6%  2%
1.20  11%  11%  12%  12%  11%  11%  11%  11%  6%  2%

At mile 1.2, the truck reaches the bottom at 48 mph.
A stop is possible at every checked point of this run.
Last point where it could still stop: mile 1.2, in 242 ft.

Comparing the habits
====================
habit                minutes  top mph  hottest F  result
Snubs at once            1.6     50.2        220  works
Fans at once             1.6     53.6        207  works
Snubs over the brow      1.5     50.0        218  works

Choosing a gear
===============
Each gear is held all the way down, at a steady speed, with the engine brake on.

gear   mph  hottest F  result
   8  40.5        200  works
   9  54.9        204  works

Highest workable gear: 9, at 54.9 mph.

To see it driven, add these lines to the lesson:
habit Recommended
  start in gear 9 at 54.9 mph
  engine brake on

This is a teaching model. Don't use it to plan a real descent.
