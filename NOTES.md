# Notes

## Open questions about the spec
- **How much road may a "full stop" take?** Any runaway stops in the end if the road levels out, so a stop only counts within a set distance. It's 1,000 ft unless the lesson gives another.
- **How is a gear driven when it's judged?** From top to bottom, at a steady 90% of its top speed, with the engine brake on. The habits have no say in the recommendation.
- **Is a gear workable if its drums fade, but it can still stop?** Yes, since the spec's rule doesn't mention heat. The lesson then warns of the fade, and names the highest workable gear that has none.
- **Which is the "last point" if a stop is lost, and comes back on gentler road?** The last one before it's first lost. Every part of the road with no stop is listed too.
- **May a missed downshift leave the truck in neutral?** No, since only listed gears are used. The shift is refused, and the truck stays in its gear, which is kinder than a real gearbox.
- **Which truck is it?** The spec gives no figures for drums, air or drag. Ours are round teaching figures for a tractor-trailer, and haven't been compared with a real one.

## Rules that must always hold
1. I'm never told to use a gear unless the truck could make a full stop at every checked point, without overspeeding the engine.
2. I'm given the highest gear that works. If none works, the lesson says so and recommends none.
3. The truck is always in exactly one of the gears that I listed.
4. The "last point to stop" is never too late: the truck could stop there, and at every checked point before it.
5. A hotter or slacker brake never grips better, and the work that it drops goes to the others.
6. Nothing comes free: the drums take all the energy that the brakes remove, and the brakes never get more pressure than the tanks hold.
