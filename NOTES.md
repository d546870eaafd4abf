# Notes

## Open questions
None.

## Rules that must always hold
1. Where surfaces overlap, the lowest one governs, and it's the one that's named. Surfaces within two millionths of a unit of the lowest tie with it, even at different places in a jib's swing, though the map's colours allow only about one millionth. The first of them in the file is named, and a tie never allows more height than any of them alone.
2. An allowed height is a whole number, rounded down and never up, in either unit.
3. Nothing that pokes through any surface, anywhere in its jib's swing, is called clear or outside. Taking the stated amount off an obstacle that's too tall, or shortening its jib to the stated reach, makes it fit, in either unit.
4. Every obstacle is reported exactly once: clear, too tall by a stated amount, or outside all the surfaces.
5. The map and the side views show the same limits that the report uses, to scale.
6. A mistake in the airfield's file is refused with its place, and never guessed at. No run overwrites any airfield's file, however the airfield was given.
7. A longer jib or a wider swing never allows more height.
8. `--both-units` only adds the brackets. It changes no verdict, governing surface or figure in the file's own unit.
9. Every side view shows its obstacle's name, its ground and any allowed height, with no other words over them.

## Other rules

### The file
- Names must differ in more than case or outer spaces, among runways, runway ends, surfaces and obstacles each. A reference has to spell the name exactly.
- An unknown field is refused, and so is a `top` that isn't above the lowest point of what it rises from.
- `"1:50"` is refused as a slope, since some rules write the same slope as `"50:1"`.
- A jib is refused if it has just one bearing, or two that point the same way, other than 0 to 360.

### Verdicts
- An allowed height is measured from the obstacle's own ground, and the obstacle is judged after that's rounded. Under a surface 20.6 above its ground, 20 is allowed, so a crane of 20.3 is too tall by 0.3.
- A place on a surface's edge, or within a millionth of a unit of it, is under that surface. So a swing whose edge or mast comes that close touches it, and gets the elevation on the edge itself. Such a near miss could still cost a unit that a longer jib or a wider swing gets back, against rule 7. That errs on the safe side, and no such case is known.
- Where the ground is already above a surface, the allowed height is negative, and the excess includes that. So the excess is more than the obstacle's height, and lowering can't make it fit. A shorter jib is still offered if one would fit.
- A figure in brackets is converted from the one that's printed before it. A negative allowed height is rounded down too, so -1 ft is -1 m. A jib of up to 3 ft is 0 m. An excess that's rounded up can be more than the obstacle's height.

### Saving
- `--out` goes by what its path leads to. So a link to a file counts as that file, and so does `/dev/stdout` or `/dev/stdin` if the shell has pointed it at one. The file is looked at just before the save, and isn't locked in between.

### The maps
- The contours are elevations, on the same datum as the runway ends.
- Curves are drawn as straight pieces of up to 2°, just outside the true curve. So where a cone is within a few hundredths of a unit of another surface, their border can be off by a piece's width. Verdicts use the true curve.
- A level area is outlined, even against its own surface's slopes, and its label gives its elevation rounded down. If the area is too narrow to hold the label, a line leads from the label to it.
- A swing is outlined to scale in its verdict's colour, beneath the contours, labels and dots.
- The overview grows to hold each obstacle that a surface governs, or that stands near the surfaces, with its whole swing. Any other is left off the map, and its swing is cut off at the map's edge, but it still has its side view.
- On a crowded map, a label with no room is left out, even a level area's elevation, and colours repeat after twelve surfaces. Obstacles that are too tall get their numbers first, and their dots and swings are drawn over the others'.
- The close-up is left out if its scale wouldn't be at least one and a half times the overview's.

### The side views
- A side view runs from the nearest point of a runway's centre line through the obstacle. If a jib lowers the whole-number allowed height or changes the governing surface, it runs instead from the mast through a place that sets the limit, and shows the jib turned that way, a third of the plot wide. Its caption gives that place to three decimal places.
- It stretches or squeezes heights and says by how much, and shows the ground only at the obstacle. It samples the surfaces where the limit is set and at about every pixel, so elsewhere it can miss a narrower stretch, or draw one a pixel wide.
- Its words are squeezed if they might not fit in its width, and are never wrapped or cut. A surface whose name is too wide for its stretch of air gets its letter there. The ground's label goes above the ground's level if the mark of the allowed height is at its usual height.
