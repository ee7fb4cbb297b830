# Notes

## Open questions about the spec
None.

## Rules that must always hold
1. I'm never told to use a gear unless the truck could make a full stop at every checked point, without overspeeding the engine.
2. I'm given the highest gear that works. If none works, the lesson says so and recommends none.
3. The truck is always in exactly one of the gears that I listed.
4. The "last point to stop" is never too late: the truck could stop there, and at every checked point before it. That goes for a marker that's named as the last point, too.
5. A hotter or slacker brake never grips better, and the work that it drops goes to the others.
6. Nothing comes free: the drums take all the energy that the brakes remove, and the brakes never get more pressure than the tanks hold.
7. No gear is recommended, and no habit is said to work, if its run broke a limit or sounded the low air warning at any moment.
8. The printed habit, added to the same lesson, gets the same hottest F and result as the recommended gear.
9. (Withdrawn by the owner.)
10. Markers change no run, table, result or recommendation.
11. Splitting a stretch into lines of the same grade never changes the report.
12. No gear is recommended if its trial fell below half of its top speed.

## Other rules
- A sign applies from its mile until the next sign, and there's no speed limit before the first.
- Speed is judged to the nearest tenth of a mph, and heat to the nearest degree, with a half rounded up. Being at a limit is allowed. Every tick of a run counts, from the top, but trial stops don't.
- A habit's driver follows only the script, whatever the signs say.
- A gear's trial goes from top to bottom with the engine brake on. It holds the lowest of 90% of the gear's top speed, the limit in force and any sign in the next half mile, just as `hold` lines would, and starts at the speed that this gives for the top. No slower speed is tried, and the habits have no say in the recommendation.
- Where a trial's held speed varies, the table and the advice give its lowest and highest, over the whole road, even if the trial ends early.
- The checked points are the top and every hundredth of a mile.
- The truck moves a tenth of a second at a time, so a stop is tried up to that much past its point.
- The engine is judged in whole rpm, so less than half an rpm over its limit isn't an overspeed.
- A trial stop is full pedal and the spring brakes, in the current gear, with the engine brake as it was. As in a run, the harder of the two presses the shoes. Before that, for half a second, it keeps one pedal pressure: the one that it had, or the one that the driver would ask for in the next tenth of a second, whichever is higher. Lines that have just taken effect count. The "pedal psi" column is the one that it had.
- A stop doesn't count if it takes over five minutes, or if the brakes then can't hold the truck on the grade.
- A stop that overspeeds the engine rules a gear out, but still counts for a habit's last point, and is marked there.
- A gear's result is the first of these that applies, at the mile where it first happened: a stop that fails or overspeeds, an overspeed between checked points, not reaching the bottom, the low air warning, a drum over the drum limit, and the truck over a speed limit. Next comes a top speed of more than twice the lowest posted limit, which has no mile. Last comes lugging the engine, which is being below half of the gear's top speed at any moment. Exactly half is allowed.
- A habit's result is judged and worded as a gear's, except that its gear is never too high, and lugging is neither judged nor told. Its minutes run to where its run ends.
- Fade alone rules nothing out. The lesson warns of it, and names the highest workable gear that has none. The printed habit is still the recommended gear's.
- A climb rules a gear out if the truck stalls or lugs there, since a trial never shifts and every engine has 450 hp.
- The "last point" to stop is the last one before a stop is first lost, even if it comes back on gentler road. Every part of the road with no stop is listed too.
- With markers, a habit that loses its stop partway down has its last point given as the last marker at or before it, with the distance and any overspeeding of the stop tried there. The sentence has no marker if the truck can stop at every checked point, or can't at the top. The places with no stop keep their exact miles.
- The message for an unknown setup line lists every kind of setup line, or just those that begin with the same word.
- A refused shift leaves the truck in its gear, and never in neutral.
- The highest gear is the one with the highest top speed, whatever its name or its place in the list. Of two with the same top speed, the first listed is recommended.
- A run ends early if the truck falls below 1 mph, or if its engine passes one and a half times its limit and is wrecked. A stop is tried there too.
- A wrecked engine gives no braking and pumps no air. That goes for one that's wrecked partway through a trial stop, too.
- The mile of an event, of lugging or of an early end is rounded down to a hundredth. So an early end can share its mile with the point before it. If a stop is lost between the two, it's said to be lost "just past" that mile. Both tables say "just past" too, if the stop at fault is that early end's, whether it fails or overspeeds.
- A habit's account tells of each overspeed and each low air warning, at the mile where it begins. It tells only of the first drum to fade, and the first over the drum limit (the first listed, in a tie). It tells once for each sign where the truck is first over it.
- Of the events at one moment, the drum limit and then the speed limit are told last. How the run ends always closes the account.
- "Hottest F" is the hottest drum at any moment of a run, and "top mph" is its highest speed.
- A driver who holds, snubs or fans eases the engine brake, and then uses up to 450 hp of throttle, to keep from falling below the scripted speed. The engine pulls just as hard however slowly it turns.
- A line that says to snub or fan starts with the pedal up, and waits for its speed. A snub that has begun goes on to its lower speed, whatever the road does.
- The figures for drums, air and drag are round teaching figures for a tractor-trailer.
- The outside air is at 70 F, and drums start at 150 F. They fade from 500 F, down to a tenth of their grip at 950 F. Heat also adds 0.1 in of stroke for each 100 F, and a brake weakens from 2 in of stroke to nothing at 2.75 in.
- The tanks start at 125 psi, and the compressor cuts in below 100. The warning sounds below 60. Below 30 the spring brakes come on at every drum, and stay on.
- A number outside these ranges is refused: 0.01 to 100 miles for one stretch, grades up to 30%, 5,000 to 500,000 lb, 1,000 to 10,000 rpm, 0 to 2,000 hp, 3 to 120 mph for a gear and 2 to 120 for a habit, 0.5 to 4 in of stroke, 1 to 125 psi, 50 to 5,280 ft to stop, 5 to 120 whole mph for a sign, and 200 to 1,000 whole F for the drum limit.
- A habit's lines have to be in the order of their miles, and on the road. It can't start above its gear's top speed.
- Lines end with LF or CR LF. A lesson is refused if another kind of line break, such as a word processor's soft break, comes inside a line or its comment.
