#!/bin/sh
# Runs 100 miles with a sign at every hundredth, and then again with the habit that it recommends.
set -eu

awk 'BEGIN {
  print "road 100 miles 3% down\nweight 80,000 lb\nengine limit 2100 rpm\nengine brake 100 hp"
  print "gear 1 up to 24 mph\ngear 2 up to 40 mph\ndrum limit 450 F"
  for (i = 1; i <= 10; i++) print "brake " i " stroke 1.5 in"
  for (i = 0; i < 10000; i++) printf "speed limit %d mph from mile %.2f\n", 12 + i % 100 / 10, i / 100
  print "habit Speeds\nstart in gear 2 at 22 mph\nengine brake on"
}' > lesson

"$PROGRAM" lesson > out
test "$(grep -c 'the truck is over the .* mph limit' out)" = 10000
grep -q 'Highest workable gear: 1, at 12.0 to 21.0 mph' out

sed -n '/^habit Recommended/,/^$/p' out >> lesson
"$PROGRAM" lesson > out
grep -q '^Recommended .* 21.0 .* works$' out
