Long downgrade brake lesson
===========================
The truck weighs 80,000 lb, and its engine's limit is 2100 rpm. The road ends at
mile 5. Drums begin to fade at 500 F. A stop counts if it takes no more than
1,000 ft. Out of adjustment, with over 2 in of stroke: 5L, 5R.

Habit: Fans
===========
mile    ahead  gear  mph   rpm  pedal psi  air psi  full stop
0.00  7% down     9   30  1033          0      125      91 ft
1.00  7% down     9   30  1033         20      123      93 ft
2.00  7% down     9   30  1033         21      123     104 ft
2.31  7% down     9    1    34          0       31       1 ft

Drum temperatures in F (* is fading)
mile    1L    1R    2L    2R    3L    3R    4L    4R   5L   5R
0.00   150   150   150   150   150   150   150   150  150  150
1.00   334   334   344   344   334   328   323   323  225  176
2.00  *512  *512  *531  *531  *512   500   472   472  286  198
2.31  *588  *588  *605  *605  *588  *568  *533  *533  314  209

Each drum's share of the braking since the row before
mile   1L   1R   2L   2R   3L   3R   4L   4R  5L  5R
1.00  12%  12%  12%  12%  12%  11%  11%  11%  5%  2%
2.00  12%  12%  13%  13%  12%  12%  10%  10%  4%  2%
2.31  12%  12%  12%  12%  12%  11%  10%  10%  5%  2%

At mile 1.83, drum 2L is the first to fade.
At mile 2.13, the low air warning sounds.
At mile 2.21, the air runs so low that the spring brakes come on.
At mile 2.31, the truck slows to a halt, and the run ends.
A stop is possible at every checked point of this run.
Last point where it could still stop: mile 2.31, in 1 ft.

Comparing the habits
====================
habit  minutes  top mph  hottest F  result
Fans       4.8     31.2        605  doesn't get past mile 2.31

Choosing a gear
===============
Each gear is held all the way down, at a steady speed, with the engine brake on.

gear   mph  hottest F  result
   6  21.6        341  works
   9  54.9        727  works, but the drums fade

Highest workable gear: 9, at 54.9 mph.
Its drums fade, which leaves less for an emergency. The highest that works with
no fade is gear 6, at 21.6 mph.

To see it driven, add these lines to the lesson:
habit Recommended
  start in gear 9 at 54.9 mph
  engine brake on

This is a teaching model. Don't use it to plan a real descent.
