Long downgrade brake lesson
===========================
The truck weighs 80,000 lb, and its engine's limit is 2100 rpm. The road ends at
mile 8. Drums begin to fade at 500 F. A stop counts if it takes no more than
1,000 ft. Out of adjustment, with over 2 in of stroke: 5L, 5R.

Choosing a gear
===============
Each gear is held all the way down, at a steady speed, with the engine brake on.

gear   mph  hottest F  result
   8  40.5       1065  can't stop at mile 4.14
   9  54.9       1091  can't stop at mile 3.24

None of the listed gears works. No gear is recommended.

This is a teaching model. Don't use it to plan a real descent.
