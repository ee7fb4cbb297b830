# Notes

## Open questions about the spec
None.

## Rules that must always hold
1. No gear is recommended, and no habit is said to work, unless the truck could make a full stop at every checked point without overspeeding the engine, and at no moment broke a limit or sounded the low air warning. Nor is a gear recommended if its trial fell below half of its top speed.
2. I'm given the highest gear that works. If none works, the lesson says so and recommends none.
3. The truck is always in exactly one of the gears that I listed. A refused shift leaves it in its gear, and never in neutral.
4. The "last point to stop" is never too late: the truck could stop there, and at every checked point before it. That goes for a marker that's named as the last point, too.
5. A hotter or slacker brake never grips better, and the work that it drops goes to the others.
6. Nothing comes free: the drums take all the energy that the brakes remove, and the brakes never get more pressure than the tanks hold.
7. The printed habit, added to the same lesson, gets the same hottest F and result as the recommended gear.
8. Markers change no run, table, result or recommendation.
9. Splitting a stretch into lines of the same grade never changes the report.

## Other rules

### Judging a gear or a habit
- Speed is judged to the nearest tenth of a mph, heat to the nearest degree and the engine to the nearest rpm, with a half rounded up. Being at a limit is allowed. Every tick of a run counts, from the top, but the stops that are tried don't.
- A gear's trial holds its speeds just as `hold` lines would. No slower speed is tried, and the habits have no say in the recommendation.
- A gear's result is the first of these that applies, at the mile where it first happened: a stop that fails or overspeeds, an overspeed between checked points, not reaching the bottom, the low air warning, a drum over the drum limit, and the truck over a speed limit. Next comes a gear that's too high for a sign, which has no mile. Last comes lugging the engine. Exactly half of the gear's top speed isn't lugging.
- A habit's result is ranked and worded as a gear's, without the last two. Its account doesn't tell of lugging either.
- The highest gear is the one with the highest top speed, whatever its name or its place in the list. Of two with the same top speed, the first listed is recommended.
- Fade alone rules nothing out. If the recommended gear fades, the lesson warns of it, and names the highest workable gear that doesn't.

### Stops
- The truck moves a tenth of a second at a time, so a stop is tried up to that much past its point.
- A driver who is on the throttle has no pedal for a stop's first half second. So a crawler gear may be refused just over a steep crest.
- A run ends early if the truck falls below 1 mph, or if its engine passes one and a half times its limit and is wrecked.
- The mile of an event, of lugging or of an early end is rounded down to a hundredth. So an early end can share its mile with the point before it. If a stop is lost between the two, it's said to be lost "just past" that mile. Both tables say "just past" too, if the stop at fault is that early end's, whether it fails or overspeeds. The account's last point never says "just past".

### The report
- Every part of the road with no stop is listed, by its exact miles, even after the stop has come back on gentler road.
- A last point or a marker is given with the distance of its own stop, and is marked if that stop overspeeds the engine.
- A habit's account tells of each overspeed and each low air warning, at the mile where it begins. It tells only of the first drum to fade, and the first over the drum limit (the first listed, in a tie). It tells once for each sign where the truck is first over it.
- Of the events at one moment, the drum limit and then the speed limit are told last. How the run ends always closes the account.
- "Hottest F" is the hottest drum at any moment of a run, "top mph" is its highest speed, and "minutes" run to where it ends. "Pedal psi" is the pressure that the truck had, and not one that the driver was about to ask for.
- Where a trial's held speed varies, the table and the advice give its lowest and highest, over the whole road, even if the trial ends early.

### The driver and the truck
- A driver who holds, snubs or fans eases the engine brake, and then uses up to 450 hp of throttle, to keep from falling below the scripted speed. Every engine has that much, and pulls just as hard however slowly it turns. A trial never shifts, so a climb rules a gear out if the truck stalls or lugs there.
- A line that says to snub or fan starts with the pedal up, and waits for its speed. A snub that has begun goes on to its lower speed, whatever the road does.
- A wrecked engine gives no braking and pumps no air. That goes for one that's wrecked partway through a stop, too.
- The figures for drums, air and drag are for a tractor-trailer.
- The outside air is at 70 F, and drums start at 150 F. They fade from 500 F, down to a tenth of their grip at 950 F. Heat also adds 0.1 in of stroke for each 100 F, and a brake weakens from 2 in of stroke to nothing at 2.75 in.
- The tanks start at 125 psi, and the compressor cuts in below 100. The warning sounds below 60. Below 30 the spring brakes come on at every drum, and stay on. The harder of the pedal and the springs presses the shoes.

### Reading a lesson
- A number outside these ranges is refused: 0.01 to 100 miles for one stretch, grades up to 30%, 5,000 to 500,000 lb, 1,000 to 10,000 rpm, 0 to 2,000 hp, 3 to 120 mph for a gear and 2 to 120 for a habit, 0.5 to 4 in of stroke, 1 to 125 psi, 50 to 5,280 ft to stop, 5 to 120 whole mph for a sign, and 200 to 1,000 whole F for the drum limit.
- There's no speed limit before the first sign.
- A habit's lines have to be in the order of their miles, and on the road. It can't start above its gear's top speed.
- The message for an unknown setup line lists every kind of setup line, or just those that begin with the same word.
- Lines end with LF or CR LF. A lesson is refused if another kind of line break, such as a word processor's soft break, comes inside a line or its comment.
