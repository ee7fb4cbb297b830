Long downgrade brake lesson
===========================
The truck weighs 36,000 lb, and its engine's limit is 2100 rpm. The road ends at
mile 4.5. Drums begin to fade at 500 F. A stop counts if it takes no more than
1,000 ft. Out of adjustment, with over 2 in of stroke: 2R.
Speed limit: 40 mph from mile 0.
Drum limit: 450 F.
Markers: every 1 mile.

Habit: Rides the brakes
=======================
mile    ahead  gear  mph   rpm  pedal psi  air psi   full stop
0.00  8% down     6   40  1680          0      125      169 ft
1.00  8% down     6   40  1680         21      123      176 ft
2.00  8% down     6   40  1680         24      123      224 ft
3.00  8% down     6   40  1680         41      121      592 ft
4.00  8% down     6   40  1685        113      113  CAN'T STOP
4.50  8% down     6   53  2234        113      113  CAN'T STOP

Drum temperatures in F (* is fading)
mile    1L    1R    2L    2R
0.00   150   150   150   150
1.00   355   351   366   235
2.00  *555  *544  *572   304
3.00  *736  *710  *769   387
4.00  *892  *865  *935  *500
4.50  *937  *915  *977  *536

Each drum's share of the braking since the row before
mile   1L   1R   2L   2R
1.00  29%  28%  30%  12%
2.00  30%  29%  31%  11%
3.00  29%  27%  31%  13%
4.00  27%  27%  29%  18%
4.50  27%  28%  26%  19%

At mile 1.4, drum 2L is the first to go over the 450 F limit.
At mile 1.64, drum 2L is the first to fade.
At mile 3.98, the truck is over the 40 mph limit.
At mile 4.39, the engine goes over its limit, at 50 mph.
At mile 4.5, the truck reaches the bottom at 53 mph.
No stop is possible from mile 3.23 to mile 4.5.
Last point where it could still stop: the mile 3 marker, in 592 ft.

Habit: Gears down
=================
mile    ahead  gear  mph   rpm  pedal psi  air psi  full stop
0.00  8% down     4   18  1718          0      125      40 ft
1.00  8% down     4   18  1718         10      124      40 ft
2.00  8% down     4   18  1718         10      124      40 ft
3.00  8% down     4   18  1718         11      124      40 ft
4.00  8% down     4   18  1718         11      124      41 ft
4.50  8% down     4   18  1718         11      124      41 ft

Drum temperatures in F (* is fading)
mile   1L   1R   2L   2R
0.00  150  150  150  150
1.00  203  199  214  159
2.00  252  244  271  168
3.00  295  285  322  177
4.00  335  321  369  185
4.50  353  338  390  188

Each drum's share of the braking since the row before
mile   1L   1R   2L  2R
1.00  30%  28%  35%  8%
2.00  30%  28%  34%  8%
3.00  30%  28%  34%  9%
4.00  30%  28%  34%  9%
4.50  29%  28%  34%  9%

At mile 4.5, the truck reaches the bottom at 18 mph.
A stop is possible at every checked point of this run.
Last point where it could still stop: mile 4.5, in 41 ft.

Comparing the habits
====================
habit             minutes  top mph  hottest F  result
Rides the brakes      6.7     53.2        977  can't stop at mile 3.23
Gears down           15.0     18.0        390  works

Choosing a gear
===============
Each gear is held all the way down, within the speed limits, with the engine
brake on.

gear   mph  hottest F  result
   4  19.8        320  works
   6  40.0        787  over the drum limit at mile 1.96

Highest workable gear: 4, at 19.8 mph.

To see it driven, add these lines to the lesson:
habit Recommended
  start in gear 4 at 19.8 mph
  engine brake on

This is a teaching model. Don't use it to plan a real descent.
