Long downgrade brake lesson
===========================
The truck weighs 33,000 lb, and its engine's limit is 2100 rpm. The road ends at
mile 3. Drums begin to fade at 500 F. A stop counts if it takes no more than
1,000 ft. Out of adjustment, with over 2 in of stroke: 2R.
Speed limit: 45 mph from mile 0, 25 mph from mile 1.5, 45 mph from mile 2.
Drum limit: 450 F.

Habit: Recommended
==================
mile    ahead  gear  mph   rpm  pedal psi  air psi  full stop
0.00  6% down     6   45  1890          0      125     181 ft
1.00  6% down     6   45  1890          9      124     176 ft
2.00  6% down     6   25  1050         14      122      67 ft
3.00  6% down     6   45  1890         10      121     190 ft

Drum temperatures in F (* is fading)
mile   1L   1R   2L   2R
0.00  150  150  150  150
1.00  195  190  205  155
2.00  319  311  339  204
3.00  352  340  380  206

Each drum's share of the braking since the row before
mile   1L   1R   2L   2R
1.00  30%  27%  37%   6%
2.00  29%  28%  31%  12%
3.00  30%  28%  36%   7%

At mile 3, the truck reaches the bottom at 45 mph.
A stop is possible at every checked point of this run.
Last point where it could still stop: mile 3, in 190 ft.

Habit: Brakes at the sign
=========================
mile    ahead  gear  mph   rpm  pedal psi  air psi  full stop
0.00  6% down     6   45  1890          0      125     181 ft
1.00  6% down     6   45  1890          9      124     181 ft
2.00  6% down     6   25  1050         14      122      67 ft
3.00  6% down     6   25  1050         14      122      68 ft

Drum temperatures in F (* is fading)
mile   1L   1R   2L   2R
0.00  150  150  150  150
1.00  195  190  205  155
2.00  291  283  311  190
3.00  385  374  413  222

Each drum's share of the braking since the row before
mile   1L   1R   2L   2R
1.00  30%  27%  37%   6%
2.00  29%  28%  32%  11%
3.00  29%  28%  32%  11%

At mile 1.5, the truck is over the 25 mph limit.
At mile 3, the truck reaches the bottom at 25 mph.
A stop is possible at every checked point of this run.
Last point where it could still stop: mile 3, in 68 ft.

Habit: No engine brake
======================
mile    ahead  gear  mph   rpm  pedal psi  air psi  full stop
0.00  6% down     6   46  1932          0      125     192 ft
1.00  6% down     6   46  1932         14      124     196 ft
2.00  6% down     6   46  1932         14      124     199 ft
3.00  6% down     6   46  1932         15      124     204 ft

Drum temperatures in F (* is fading)
mile   1L   1R   2L   2R
0.00  150  150  150  150
1.00  258  254  269  189
2.00  362  354  382  224
3.00  460  449  489  255

Each drum's share of the braking since the row before
mile   1L   1R   2L   2R
1.00  29%  28%  32%  11%
2.00  29%  28%  32%  11%
3.00  29%  28%  32%  10%

At mile 0, the truck is over the 45 mph limit.
At mile 1.5, the truck is over the 25 mph limit.
At mile 2, the truck is over the 45 mph limit.
At mile 2.63, drum 2L is the first to go over the 450 F limit.
At mile 3, the truck reaches the bottom at 46 mph.
A stop is possible at every checked point of this run.
Last point where it could still stop: mile 3, in 204 ft.

Comparing the habits
====================
habit               minutes  top mph  hottest F  result
Recommended             5.0     45.0        380  works
Brakes at the sign      5.5     45.0        413  over the speed limit at mile 1.5
No engine brake         3.9     46.0        489  over the drum limit at mile 2.63

Choosing a gear
===============
Each gear is held all the way down, within the speed limits, with the engine
brake on.

gear           mph  hottest F  result
   4          19.8        150  works
   5  25.0 to 32.4        281  works
   6  25.0 to 45.0        380  works
   7  25.0 to 45.0        480  over the drum limit at mile 2.64

Highest workable gear: 6, at 25.0 to 45.0 mph.

To see it driven, add these lines to the lesson:
habit Recommended
  start in gear 6 at 45.0 mph
  engine brake on
  at mile 1 hold 25.0 mph
  at mile 2 hold 45.0 mph

This is a teaching model. Don't use it to plan a real descent.
