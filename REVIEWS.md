# Reviews

## 2027-01-08, after the markers ticket (ed607f7)

One bug, a small one. No panic, wrong recommendation or slow run was found.

### Bug: the habits' table says "can't stop" at the very mile where the truck can
    road 1 mile level
    road 1 mile 10% down
    weight 80,000 lb
    engine limit 2100 rpm
    engine brake 240 hp
    gear 1 up to 6 mph
    brake 1L stroke 2.25 in
    brake 1R stroke 2.25 in
    brake 2L stroke 2.25 in
    brake 2R stroke 2.25 in
    stop within 100 ft
    habit Coasts
      start in gear 1 at 4 mph
      at mile 1 no brakes

**The right answer.** The truck stops cleanly at mile 1, and loses its stop a few feet on, where the
engine is wrecked. NOTES.md says that such a stop is "said to be lost 'just past' that mile", so the
habit's result should put it just past mile 1.

**What it did.** The account follows that rule, and the table contradicts it:

    No stop is possible where the run ends, just past mile 1.
    Last point where it could still stop: mile 1, in 18 ft.
    ...
    Coasts     15.1      9.0        150  can't stop at mile 1

With `markers every 0.5 miles`, the student is given "the mile 1 marker" above that same row. It
also happens when a run ends in a halt, and at mile 0. It's rare: 7 of 10,000 generated lessons had
it, all with a very slow gear.

### For the owner to decide
- **The marker that's named isn't always the nearest, as the ticket asks.** This is the open
  question in NOTES.md. The sample with `markers every 2 miles` has its last point at mile 5.2, and
  names "the mile 4 marker, in 300 ft". That errs on the safe side, since the truck can't stop at
  the nearer marker, mile 6.
- **A snubbing habit can lose its stop between checked points, and nothing is said.** SPEC.md asks
  only for checked points, but a snub's fastest moment often falls between two. Take the sample's
  truck with no limits, `start in gear 9 at 35 mph` and `snub from 40 to 30 mph`, and compare a road
  in one line with the same road in 300 lines of 0.01 mile:

  | Road | Room to stop | In one line | In 300 lines |
  |-|-|-|-|
  | 3 miles, 6% down | 200 ft | works, but the drums fade | can't stop at mile 2.77 |
  | 3 miles, 5% down | 150 ft | last point at mile 1 | last point at mile 0.4 |

- **A short climb at the bottom can raise the recommended gear.** The sample's truck, with no
  limits, gets gear 8 on 5.7 miles of 7% down, and gear 9 if `road 0.01 miles 8% up` follows. The
  limits ticket settled this and README.md warns of it, but the report itself doesn't.

### What was tried
- 10,000 generated lessons with four habits each, a third of them with extreme figures. Each report
  was checked against itself: the accounts against the habits' table, the advice against the gears'
  table, and the order of events. Each was run again with markers, and with its printed habit.
- The edges and odd spellings of numbers, signs and markers; two gears with one top speed; names in
  other scripts; control characters; CR LF, odd line breaks and UTF-16.
- The sample cut short at every byte, given twice, and read through a link and a pipe. A report
  piped back in, a folder, empty input and a full disk.
- Large lessons: 2,000 stretches (0.4 s), 300 habits (1.5 s), 100 miles of snubbing (2.3 s), and 500
  miles with a 3 mph gear (7 s).

## 2027-01-08, a second look (eb0cf21)

No new bug was found. The bug and the questions above still stand, as the code hasn't changed.

### For the owner to decide
Each of these follows NOTES.md, but could mislead a student. "The sample's truck" is the weight,
engine, gear and brake lines of lessons/long-grade.txt.

- **The recommended gear can lose its stop between checked points, even at a steady speed.** The
  first review saw this only in a snubbing habit. The worst place to begin a stop is shortly before
  a steep stretch eases, which often isn't a checked point. Take the sample's truck with
  `stop within 400 ft`, on `road 3 miles 8% down` and then `road 1 mile 2% down`. Gear 9 is
  recommended, with a fade warning. Write the same 3 miles as 2.92 and 0.08, and gear 9 "can't stop
  at mile 2.92", so gear 8 is recommended. Rewriting the road in 0.01-mile lines lowered the gear in
  3 of 3,000 lessons, and two of those three had said "works" with no warning.
- **A gear can be recommended because it coasts over a climb.** Take the sample's truck on
  `road 1.1 miles 6% down`, `road 0.9 miles 5% up` and `road 2 miles 6% down`. Gears 8 and 9 stall,
  and the advice is "10, at 72.0 mph", under "Each gear is held all the way down, at a steady
  speed". Its printed habit crosses the crest at 11 mph and 285 rpm. A gear is ruled out for lugging
  only by a sign, and the advice never says that its speed wasn't held.
- **An account can say that no stop is possible where the truck then stops.** This is the nearest
  thing to a bug, though it errs on the safe side. Take the sample's truck on `road 5 miles 7% down`,
  with `start in gear 9 at 30 mph` and `at mile 2 fan at 30 mph`:

      At mile 2.21, the air runs so low that the spring brakes come on.
      At mile 2.31, the truck slows to a halt, and the run ends.
      No stop is possible at mile 2.2.
      Last point where it could still stop: mile 2.1, in 190 ft.

  The truck halts within 640 ft of mile 2.2, and 1,000 ft are allowed. But the stop that's tried
  there is full pedal on low air, which takes over 1,000 ft. It showed in 6 of 9,000 habits.
- **"None of the listed gears works" can follow a habit that works in a listed gear.** Take the
  sample's truck with `engine brake 0 hp`, an added `gear 1 up to 5 mph` and `drum limit 400 F`, on
  `road 2 miles 9% down` and `road 3 miles 6% down`. A habit of `start in gear 1 at 4 mph` works, and
  no gear is recommended, since gear 1 is tried only at 4.5 mph. It showed in 5 of 3,000 lessons.

### What was tried
- A separate model of a held speed, from the program's own figures, with stops in steps of 0.01 s.
  Over 300 lessons, every drum agreed to within 1 F, and every stop to within 1% and 1.5 ft.
- 3,000 generated lessons with ordinary trucks, each run again with one thing changed. Less weight,
  more engine brake, more room, adjusted brakes or gentler descents never lowered the recommended
  gear. The engine's rpm and the order of the brakes never changed it.
- The same lessons through a build from before the markers (805edcf). Every report was identical,
  as rule 9 asks. The cases in examples.jsonl and ticket.jsonl match too.
- Shifts at the bottom and into the gear already in use, a truck with every brake slack, empty or
  unfinished habits, setup lines after a habit, a sign at a huge mile, and a closed standard input.
- 20,000 stretches (4 s), a habit of 10,000 shifts (2 s), and 18 gears with 80 brakes (4 s).
