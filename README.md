# heightmap

Says how tall a crane or mast near an airfield may be. It combines the protected surfaces around the runways, lets the lowest govern at every place, and reports on each obstacle. It also saves one SVG sheet with a scaled contour map, a close-up of the runways and a side view of each obstacle. A crane with a jib is judged by its whole swing, and told what jib would fit.

Build it with `stet build`, and then:

    $ tmp/main examples/marlow.json --out tmp/marlow.svg
    1. Depot tower crane: too tall by 11 m. It stands 38 m, and Approach 26 allows 27 m.
    2. Hangar mobile crane: too tall by 1 m. It stands 24 m with a jib of 40 m, and Transitional 08/26 allows 23 m. A jib of up to 34 m would fit.
    3. Hospital crane: clear. It stands 57 m, and Inner horizontal allows 57 m.
    4. Ridge radio mast: too tall by 15.5 m. It stands 60.5 m, and Conical allows 45 m.
    5. Harbour crane: clear. It stands 85 m, and Approach 08 allows 182 m.
    6. Wind farm mast: outside all the supplied surfaces. It stands 120 m.
    6 obstacles: 2 clear, 3 too tall, 1 outside

Without `--out`, it only prints the report. `--interval 20` sets the spacing of the contours. With `--out`, an interval is refused if a map's highest limit is more than 2,000 intervals above its lowest, and you're told the smallest that would do. The command exits with 0 whatever the verdicts are, with 2 for a mistake in the command or the file, and with 3 if output can't be written.

`--out` replaces a file only if it's empty or begins with `<svg`, as a sheet does. Any other file, or one that can't be read, is left as it is, and the command exits with 2 and prints no report.

`--both-units` follows each excess, allowed height and jib that would fit with the other unit: feet for a file in metres, and metres for one in feet. It does so in the report and in the side views. The maps, axes and captions stay in the file's unit.

    $ tmp/main examples/marlow.json --both-units
    1. Depot tower crane: too tall by 11 m (37 ft). It stands 38 m, and Approach 26 allows 27 m (88 ft).
    2. Hangar mobile crane: too tall by 1 m (4 ft). It stands 24 m with a jib of 40 m, and Transitional 08/26 allows 23 m (75 ft). A jib of up to 34 m (111 ft) would fit.
    …

A foot is exactly 0.3048 m. Each bracket is a whole number on the safe side: an excess is rounded up, and an allowed height or a jib is rounded down. So it can differ by one from a calculator's nearest.

## The airfield's file

It's JSON, and [examples/marlow.json](examples/marlow.json) is a whole one. No aviation rules are built in, so you supply every dimension.

- `name` is the airfield's name, and `unit` is `metres` or `feet`.
- `runways` each have a `name` and two `ends`. An end has a `name`, `x` (east), `y` (north) and `elevation`.
- `obstacles` each have a `name`, `x`, `y`, the elevation of their `ground` and their `height` above it.
- A crane may also have a jib, such as `"jib": {"reach": 60, "from": 270, "to": 90}`. `reach` is its length from the mast. It turns clockwise from one bearing to the other, in degrees from north, so 270 to 90 is the northern half. With neither, or with 0 to 360, it turns all the way round. The crane counts as its full height wherever the jib can pass, and the surface that's lowest anywhere in that swing governs.
- `surfaces` each have a `name` and a `kind`. Fields in brackets may be left out.

| Kind | Fields | Shape |
|-|-|-|
| `strip` | `runway`, `width`, (`beyond_ends`) | A rectangle around the runway, at the elevation of the nearest point of its centre line. |
| `ramp` | `end`, `width`, `sections`, (`offset`, `elevation`, `splay`, `max_width`) | Leads away from the runway, starting `offset` beyond that end, at the end's elevation unless you give one. Each side spreads at `splay` until the ramp is `max_width` wide. Each section has a `length` and a `slope`. A take-off ramp goes on the end that aircraft leave over. |
| `sides` | `of`, `slope`, and `top` or `width` | Rises from both long edges of each strip or ramp that `of` lists, measured at right angles to the centre line. |
| `shelf` | `runways` or `points`, `radius`, `elevation`, (`beyond_ends`) | Level, over all that's within `radius` of the shape that a band would make around the runways' ends and the points (each an `x` and a `y`). `beyond_ends` first moves the ends outward. |
| `cone` | `around`, `slope`, and `top` or `width` | Rises outward from the edge of the shelf that `around` names. |

A name that's repeated within one `of` or one `runways` is refused, since it may stand where another was meant. Different surfaces may list the same name, and a shelf's `points` may repeat.

`top`, `ground` and every `elevation` are above one datum, such as sea level. With both `top` and `width`, a surface ends at whichever comes first. Write a slope as `"2%"` or `"1 in 50"`, from level to 1000%. Numbers may have three decimal places. Coordinates go up to 100,000,000 either way, elevations to 100,000 and lengths to 1,000,000.

Where surfaces are equally lowest, the first in the file is named. Elevations are compared to the nearest millionth of a unit, and a difference of one or two millionths can't be told from a tie, so the first is named then too. The allowed height always comes from the lower.

### Slips that aren't caught

Each of these could be what you meant, so it gets no warning, though it can let a crane through that's too tall. Look for them on the map.

- **A faraway obstacle.** With its `x` and `y` swapped, or a digit missing, it's reported as outside, and may be left off the map. Check that each obstacle's dot is there, and where you expect it.
- **A gap between surfaces,** as when a ramp has an `offset` and its strip has no `beyond_ends`. A higher surface governs the gap, or none does. Check that each ramp meets its strip.
- **A `top` that's too low,** which ends sides or a cone early. Check that they reach as far as they should. A heavy line at their edge means that the limit jumps or ends there.

## What's proved, and what's tested

A verdict takes two steps. The first finds which surfaces are over the obstacle, and how low each one comes. That step is only tested, including that it covers a jib's whole swing. A mistake there would give a wrong verdict, whatever else is proved. The second step compares the obstacle with the surfaces that were found.

Proved, if the first step is right:

- The lowest surface sets the limit. The one that's named is the first in the file whose rounded elevation is within two millionths of that. An obstacle is outside exactly when no surface is over it.
- The allowed height is the greatest whole number that fits under every surface.
- An obstacle is clear if it's no taller than that. Otherwise the excess is exactly the difference. Neither a clear obstacle nor one that's cut by its excess pokes through any surface.
- An obstacle that's lowered by its excess is then called clear. Where the ground itself is too high, no height is low enough.
- A jib never allows more height than its mast alone.
- An obstacle that's lowered by the excess in brackets, or built to the allowed height in brackets, is then called clear.

If only its jib makes a crane too tall, it's told the longest whole reach that would fit. That's partly proved. A search checks the crane with different reaches, and is proved to end on one that passes, where one more unit either fails or is no shorter than the crane's own jib. The check itself is only tested. So is the rule that every longer jib fails and every shorter one fits, including the one in brackets.

Proved, from the decoded file to the printed report:

- Each obstacle keeps its name, ground, height, jib, place and position in the list. Its place is measured from the same origin as the runways' ends.
- Each surface keeps its name and its position in the list, and is shaped from its own entry in the file. No two surfaces share a name, and nor do two obstacles. No surface lists a name twice.
- Each obstacle gets one verdict and one line, in order. The line says "clear" or "outside" only for that verdict, and otherwise gives the excess. It names the surface that governs, with the allowed height, and ends with any reach that would fit.
- The excess, the allowed height and that reach have the other unit in brackets exactly when `--both-units` is given. Each is converted exactly, and then an excess is rounded up, and the other two down. The option changes no verdict.
- A run that succeeds prints those lines and the summary. The map is drawn from the same reading of the file and the same verdicts, and no report is printed until it's saved.
- The map is the only file that's written, and only after a check that it isn't the airfield's file. It replaces a file only if that was empty or began with `<svg` when it was looked at.

Proved, of steps along the way:

- Where parts of one surface overlap at a place, as the sides of a strip and of a ramp can, the lowest counts.
- A surface's elevation is rounded to millionths of a unit before it's used. That moves it by at most 0.51 millionths, if it's within 30 million units of the datum.
- The number for a level area's label is its elevation rounded down. Finding the area and labelling it are only tested.

These proofs don't rule out a crash. The ranges of the file's numbers, and the other rules on each entry, are checked as it's read.

Only tested:

- Each surface's shape, and so its elevation over a place, which is worked out in floating point. The tests compare it with a separate plain model on random airfields, and do the same for the whole report. They also try shelves whose centres are in line or almost coincide.
- That surfaces which are equal by the file's figures come out close enough to tie. Random ramps and cones that coincide are tried, with and without jibs.
- That no surface is lower anywhere in a swing than where it was found to be, and that a longer jib or a wider swing never allows more height. On random cranes, the model has to agree at the place that's found, and be no lower at others, which include edges and corners that a swing only just takes in. A script runs 500 jibs, and tries each stated reach, in both units.
- Decoding the JSON, accepting a good file and refusing a mistaken one.
- How the report writes its numbers and units, how it describes a jib, the counts in its summary, and the exit codes.
- That `--both-units` changes no other words in the report or on the sheet.
- That each side view shows its obstacle's name, its ground and any allowed height, and that all of its words are apart and within its width. Random views are measured by Arial's letters.
- That a map is saved whole or not at all, whatever crashes or fails, that an old sheet does get replaced, and what `--out` does with a link, a folder, a pipe or a device.
- Which intervals are refused, and that the smallest one named is right.
- All of the drawing. The tests read the finished SVG back, for the example and for random airfields, and measure it by its own grid, axes and legend against the file and the model. That covers each map's scale, runways, obstacles, swings, colours, letters, borders, contours and labels, and each side view's axes, tower, jib, caption, limit and surfaces. Areas and lines are tried at random spots, to within three units or a pixel, and borders also all round each area. Other tests cover tied cones, small level areas and crowded sites. A script also measures a large airfield's SVG against its report.

Neither: how the sheet looks in a viewer, such as whether a font that's wider than Arial makes two labels touch.
