#!/bin/sh
# Runs a lesson far larger than a real one: 100 miles in 10,000 stretches, 18 gears and 40 brakes.
set -eu

awk 'BEGIN {
  for (i = 0; i < 10000; i++) print "road 0.01 miles " 1 + i % 3 "% down"
  print "weight 500,000 lb\nengine limit 2100 rpm\nengine brake 600 hp"
  for (i = 1; i <= 18; i++) print "gear " i " up to " 3 * i " mph"
  for (i = 1; i <= 40; i++) print "brake " i " stroke " 1 + i / 40 " in"
  for (i = 5; i <= 14; i++) {
    print "habit Gear " i "\nstart in gear " i " at 15 mph\nengine brake on"
    print "snub from " 3 * i - 1 " to " 3 * i - 6 " mph"
  }
}' > lesson

"$PROGRAM" lesson > out
test "$(grep -c 'At mile 100, the truck reaches the bottom' out)" = 10
grep -q 'Highest workable gear' out
