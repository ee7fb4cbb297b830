# Notes

## Open questions about the spec
- **What lies past the bottom, if the road ends on a climb?** The last grade goes on, so a late stop is helped by a climb that nobody described. That can raise the gear: the sample's truck gets gear 8 on 5.7 miles of 7% down, and gear 9 if 0.01 mile of 8% up is added. The alternative is to carry on the last downgrade, or to require every stop to end on the described road.
- **Should a climb rule a gear out?** It does if the truck stalls there, since a trial never shifts and every engine has 450 hp. The sample's truck gets gear 10 on 3 miles of 4% down, gear 6 if 2 miles of 6% up come first, and none if half a mile of 15% up follows. The alternative is to judge gears only on the way down.
- **Is a gear workable if its low air warning sounds?** Yes, as long as the truck can still stop, and nothing is said of it. That takes a grade that keeps changing, such as 8% and level by turns every 0.01 mile for 1.5 miles. The alternative is to warn, as for fade.
- **How much road may a "full stop" take?** Any runaway stops in the end if the road levels out, so a stop only counts within a set distance. It's 1,000 ft unless the lesson gives another.
- **How is a gear driven when it's judged?** From top to bottom, at a steady 90% of its top speed, with the engine brake on. The habits have no say in the recommendation. So a gear that would work at a lower speed can be ruled out, and the lesson can say that none works.
- **Is a gear workable if its drums fade, but it can still stop?** Yes, since the spec's rule doesn't mention heat. The lesson then warns of the fade, and names the highest workable gear that has none.
- **Which is the "last point" if a stop is lost, and comes back on gentler road?** The last one before it's first lost. Every part of the road with no stop is listed too.
- **May a missed downshift leave the truck in neutral?** No, since only listed gears are used. The shift is refused, and the truck stays in its gear, which is kinder than a real gearbox.
- **Which truck is it?** The spec gives no figures for drums, air or drag. Ours are round teaching figures for a tractor-trailer, and haven't been compared with a real one.

## Rules that must always hold
1. I'm never told to use a gear unless the truck could make a full stop at every checked point, without overspeeding the engine.
2. I'm given the highest gear that works. If none works, the lesson says so and recommends none.
3. The truck is always in exactly one of the gears that I listed.
4. The "last point to stop" is never too late: the truck could stop there, and at every checked point before it.
5. A hotter or slacker brake never grips better, and the work that it drops goes to the others.
6. Nothing comes free: the drums take all the energy that the brakes remove, and the brakes never get more pressure than the tanks hold.

## Other rules
- The checked points are the top, every tenth of a mile and the end of every stretch.
- The truck moves a tenth of a second at a time, so a stop is tried up to that much past its point.
- The engine is judged in whole rpm, so less than half an rpm over its limit isn't an overspeed.
- A trial stop is full pedal in the current gear, with the engine brake as it was. For the first half second the brakes press as they did before, which at the top is not at all.
- A stop doesn't count if it takes over five minutes, or if the brakes then can't hold the truck on the grade.
- A stop that overspeeds the engine rules a gear out, but still counts for a habit's last point, and is marked there.
- A gear is also ruled out if its engine overspeeds between checked points, or if it doesn't reach the bottom.
- The highest gear is the one with the highest top speed, whatever its name or its place in the list. Of two with the same top speed, the first listed is recommended.
- A run ends early if the truck falls below 1 mph, or if its engine passes one and a half times its limit and is wrecked. A stop is tried there too.
- A wrecked engine gives no braking and pumps no air. That goes for one that's wrecked partway through a trial stop, too.
- The mile of an event, or of an early end, is rounded down to a hundredth. So an early end can share its mile with the point before it. If a stop is lost between the two, it's said to be lost "just past" that mile.
- A habit's account tells of each overspeed and each low air warning, at the mile where it begins. It tells only of the first drum to fade.
- A gear's "hottest F" is its hottest drum at any checked point. Fade is watched for between them too.
- A driver who holds, snubs or fans eases the engine brake, and then uses up to 450 hp of throttle, to keep from falling below the scripted speed. The engine never lugs or stalls.
- A line that says to snub or fan starts with the pedal up, and waits for its speed. A snub that has begun goes on to its lower speed, whatever the road does.
- The outside air is at 70 F, and drums start at 150 F. They fade from 500 F, down to a tenth of their grip at 950 F. Heat also adds 0.1 in of stroke for each 100 F, and a brake weakens from 2 in of stroke to nothing at 2.75 in.
- The tanks start at 125 psi, and the compressor cuts in below 100. The warning sounds below 60. Below 30 the spring brakes come on at every drum, and stay on.
- A number outside these ranges is refused: 0.01 to 100 miles for one stretch, grades up to 30%, 5,000 to 500,000 lb, 1,000 to 10,000 rpm, 0 to 2,000 hp, 3 to 120 mph for a gear and 2 to 120 for a habit, 0.5 to 4 in of stroke, 1 to 125 psi, and 50 to 5,280 ft to stop.
- A habit's lines have to be in the order of their miles, and on the road. It can't start above its gear's top speed.
- Lines end with LF or CR LF. A lesson is refused if another kind of line break, such as a word processor's soft break, comes inside a line or its comment.
