Long downgrade brake lesson
===========================
The truck weighs 33,000 lb, and its engine's limit is 2100 rpm. The road ends at
mile 1.1. Drums begin to fade at 500 F. A stop counts if it takes no more than
1,000 ft. Out of adjustment, with over 2 in of stroke: 2R.
Speed limit: 30 mph from mile 0.
Drum limit: 245 F.

Habit: Just over
================
mile    ahead  gear  mph   rpm  pedal psi  air psi  full stop
0.00  7% down     5   30  1756          0      125      89 ft
1.00  7% down     5   30  1756         11      124      90 ft
1.10  7% down     5   30  1756         11      124      90 ft

Drum temperatures in F (* is fading)
mile   1L   1R   2L   2R
0.00  150  150  150  150
1.00  216  211  226  167
1.10  222  217  233  168

Each drum's share of the braking since the row before
mile   1L   1R   2L  2R
1.00  29%  28%  34%  9%
1.10  29%  28%  34%  9%

At mile 0, the truck is over the 30 mph limit.
At mile 1.1, the truck reaches the bottom at 30 mph.
A stop is possible at every checked point of this run.
Last point where it could still stop: mile 1.1, in 90 ft.

Habit: Snubs
============
mile    ahead  gear  mph   rpm  pedal psi  air psi  full stop
0.00  7% down     5   28  1633          0      125      80 ft
1.00  7% down     5   24  1382         30      105      65 ft
1.10  7% down     5   28  1649          0      105      96 ft

Drum temperatures in F (* is fading)
mile   1L   1R   2L   2R
0.00  150  150  150  150
1.00  238  237  241  189
1.10  242  240  245  191

Each drum's share of the braking since the row before
mile   1L   1R   2L   2R
1.00  29%  28%  29%  14%
1.10  29%  28%  30%  13%

At mile 1.01, drum 2L is the first to go over the 245 F limit.
At mile 1.1, the truck reaches the bottom at 28 mph.
A stop is possible at every checked point of this run.
Last point where it could still stop: mile 1.1, in 96 ft.

Comparing the habits
====================
habit      minutes  top mph  hottest F  result
Just over      2.2     30.1        233  over the speed limit at mile 0
Snubs          2.6     30.0        246  over the drum limit at mile 1.01

Choosing a gear
===============
Each gear is held all the way down, within the speed limits, with the engine
brake on.

gear   mph  hottest F  result
   5  30.0        234  works

Highest workable gear: 5, at 30.0 mph.

To see it driven, add these lines to the lesson:
habit Recommended
  start in gear 5 at 30.0 mph
  engine brake on

This is a teaching model. Don't use it to plan a real descent.
