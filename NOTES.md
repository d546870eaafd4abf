# Notes

## Open questions
- **Height above what?** The spec gives no terrain. So the map's contours are elevations, on the same datum as the runway ends, and each obstacle states its own ground elevation. Its allowed height is measured from that ground.
- **Is an obstacle judged before or after rounding?** After, which is the safer reading. Under a surface 20.6 above its ground, 20 is allowed, so a crane of 20.3 is too tall by 0.3.
- **Does a crane's jib count?** The spec gives an obstacle no width, so it's one point. To check a jib's swing, list points on it as obstacles too.
- **Should an obstacle that's implausibly far away be refused?** The spec gives no distance, so it's reported as outside. With its `x` and `y` swapped, the example's Depot tower crane goes from too tall to outside, with no warning.
- **Must a side view show every surface along it?** Away from the obstacle it can miss one that's narrower than a pixel, such as a corridor 10 m wide on a view 12 km long. The maps and the verdicts don't miss it.
- **Must every area be readable on a crowded map?** A label with no room is left out, even a level area's elevation, and colours repeat after twelve surfaces. Listing a place as an obstacle always gives its limit.

## Rules that must always hold
1. Where surfaces overlap, the lowest one governs, and it's the one that's named.
2. An allowed height is a whole number, rounded down and never up.
3. Nothing that pokes through any surface is called clear, and taking the stated amount off an obstacle that's too tall makes it clear.
4. Every obstacle is reported exactly once: clear, too tall by a stated amount, or outside all the surfaces.
5. The map and the side views show the same limits that the report uses, to scale.
6. A mistake in the airfield's file is refused with its place, and never guessed at. That file is never overwritten.

## Other rules
- A place on a surface's edge, or within a millionth of a unit of it, is under that surface.
- Where the ground is already above a surface, the allowed height is negative, and the excess includes that.
- Names must differ in more than case or outer spaces, among runways, runway ends, surfaces and obstacles each. A reference has to spell the name exactly.
- An unknown field is refused, and so is a `top` that isn't above the lowest point of what it rises from.
- `"1:50"` is refused as a slope, since some rules write the same slope as `"50:1"`.
- If the map can't be saved, no report is printed.
- The map draws curves as straight pieces of up to 2°, just outside the true curve. So where a cone is within a few hundredths of a unit of another surface, their border can be off by a piece's width. Verdicts use the true curve.
- A level area is outlined, even against its own surface's slopes, and its label gives its elevation rounded down. If the area is too narrow to hold the label, a line leads from the label to it.
- An obstacle that's far beyond all the surfaces is left off the map, but has its line and its side view. On a crowded map, a label with no room is left out. Obstacles that are too tall get their numbers first, and their dots are drawn on top.
- The close-up is left out if its scale wouldn't be at least one and a half times the overview's.
- A side view runs from the nearest point of a runway's centre line through the obstacle. It stretches or squeezes heights and says by how much, and shows the ground only at the obstacle. It samples the surfaces at the obstacle and at about every pixel, so elsewhere it can miss a narrower stretch, or draw one a pixel wide.
