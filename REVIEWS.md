# Reviews

## 2027-01-08, after the markers ticket (ed607f7)

One bug, a small one. No panic, wrong recommendation or slow run was found.

### Bug: the habits' table says "can't stop" at the very mile where the truck can
    road 1 mile level
    road 1 mile 10% down
    weight 80,000 lb
    engine limit 2100 rpm
    engine brake 240 hp
    gear 1 up to 6 mph
    brake 1L stroke 2.25 in
    brake 1R stroke 2.25 in
    brake 2L stroke 2.25 in
    brake 2R stroke 2.25 in
    stop within 100 ft
    habit Coasts
      start in gear 1 at 4 mph
      at mile 1 no brakes

**The right answer.** The truck stops cleanly at mile 1, and loses its stop a few feet on, where the
engine is wrecked. NOTES.md says that such a stop is "said to be lost 'just past' that mile", so the
habit's result should put it just past mile 1.

**What it did.** The account follows that rule, and the table contradicts it:

    No stop is possible where the run ends, just past mile 1.
    Last point where it could still stop: mile 1, in 18 ft.
    ...
    Coasts     15.1      9.0        150  can't stop at mile 1

With `markers every 0.5 miles`, the student is given "the mile 1 marker" above that same row. It
also happens when a run ends in a halt, and at mile 0. It's rare: 7 of 10,000 generated lessons had
it, all with a very slow gear.

### For the owner to decide
- **The marker that's named isn't always the nearest, as the ticket asks.** This is the open
  question in NOTES.md. The sample with `markers every 2 miles` has its last point at mile 5.2, and
  names "the mile 4 marker, in 300 ft". That errs on the safe side, since the truck can't stop at
  the nearer marker, mile 6.
- **A snubbing habit can lose its stop between checked points, and nothing is said.** SPEC.md asks
  only for checked points, but a snub's fastest moment often falls between two. Take the sample's
  truck with no limits, `start in gear 9 at 35 mph` and `snub from 40 to 30 mph`, and compare a road
  in one line with the same road in 300 lines of 0.01 mile:

  | Road | Room to stop | In one line | In 300 lines |
  |-|-|-|-|
  | 3 miles, 6% down | 200 ft | works, but the drums fade | can't stop at mile 2.77 |
  | 3 miles, 5% down | 150 ft | last point at mile 1 | last point at mile 0.4 |

- **A short climb at the bottom can raise the recommended gear.** The sample's truck, with no
  limits, gets gear 8 on 5.7 miles of 7% down, and gear 9 if `road 0.01 miles 8% up` follows. The
  limits ticket settled this and README.md warns of it, but the report itself doesn't.

### What was tried
- 10,000 generated lessons with four habits each, a third of them with extreme figures. Each report
  was checked against itself: the accounts against the habits' table, the advice against the gears'
  table, and the order of events. Each was run again with markers, and with its printed habit.
- The edges and odd spellings of numbers, signs and markers; two gears with one top speed; names in
  other scripts; control characters; CR LF, odd line breaks and UTF-16.
- The sample cut short at every byte, given twice, and read through a link and a pipe. A report
  piped back in, a folder, empty input and a full disk.
- Large lessons: 2,000 stretches (0.4 s), 300 habits (1.5 s), 100 miles of snubbing (2.3 s), and 500
  miles with a 3 mph gear (7 s).
