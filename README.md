# heightmap

This command tells an airport's manager how tall a crane or mast near the airfield may be. You describe the runways, the protected surfaces around them and the proposed obstacles in one file. Wherever surfaces overlap, the lowest one governs, and each obstacle is reported as clear, too tall by a stated amount, or outside them all. The command can also save an SVG sheet with a scaled contour map, a close-up of the runways and a side view of each obstacle.

## Running it

From this folder, build the program with `stet build`, and then run it on the example:

    $ tmp/main examples/marlow.json --out tmp/marlow.svg
    1. Depot tower crane: too tall by 11 m. It stands 38 m, and Approach 26 allows 27 m.
    2. Hangar mobile crane: too tall by 1 m. It stands 24 m with a jib of 40 m, and Transitional 08/26 allows 23 m. A jib of up to 34 m would fit.
    3. Hospital crane: clear. It stands 57 m, and Inner horizontal allows 57 m.
    4. Ridge radio mast: too tall by 15.5 m. It stands 60.5 m, and Conical allows 45 m.
    5. Harbour crane: clear. It stands 85 m, and Approach 08 allows 182 m.
    6. Wind farm mast: outside all the supplied surfaces. It stands 120 m.
    6 obstacles: 2 clear, 3 too tall, 1 outside

Open tmp/marlow.svg in a browser to see the sheet. Each allowed height is rounded down to a whole unit. If only its jib makes a crane too tall, the report gives the longest whole reach that would fit, with the same height and bearings.

## The airfield's file

The file is JSON, and [examples/marlow.json](examples/marlow.json) is a complete one to start from. No aviation rules are built in, so you supply every dimension.

- `name` is the airfield's name, and `unit` is `metres` or `feet`.
- `runways` each have a `name` and two `ends`. An end has a `name`, `x` (east), `y` (north) and `elevation`.
- `obstacles` each have a `name`, `x`, `y`, the elevation of their `ground` and their `height` above it.
- A crane may also have a jib, such as `"jib": {"reach": 60, "from": 270, "to": 90}`. `reach` is its length from the mast. It turns clockwise from one bearing to the other, in degrees from north, so 270 to 90 is the northern half. With neither, or with 0 to 360, it turns all the way round. The crane counts as its full height wherever the jib can pass, and the surface that's lowest anywhere in that swing governs.
- `surfaces` each have a `name` and a `kind`. Fields in brackets may be left out.

| Kind | Fields | Shape |
|-|-|-|
| `strip` | `runway`, `width`, (`beyond_ends`) | A rectangle around the runway, at the elevation of the nearest point of its centre line. |
| `ramp` | `end`, `width`, `sections`, (`offset`, `elevation`, `splay`, `max_width`) | Leads away from the runway, starting `offset` beyond that end, at the end's elevation unless you give one. Each side spreads at `splay` until the ramp is `max_width` wide. Each section has a `length` and a `slope`. A take-off ramp goes on the end that aircraft leave over. |
| `sides` | `of`, `slope`, and `top` or `width` | Rises from both long edges of each strip or ramp that `of` lists, measured at right angles to the centre line. |
| `shelf` | `runways` or `points`, `radius`, `elevation`, (`beyond_ends`) | Level, over all that's within `radius` of the shape that a band would make around the runways' ends and the points (each an `x` and a `y`). `beyond_ends` first moves the ends outward. |
| `cone` | `around`, `slope`, and `top` or `width` | Rises outward from the edge of the shelf that `around` names. |

A name that's repeated within one `of` or one `runways` is refused, since it may stand where another was meant. Different surfaces may list the same name, and a shelf's `points` may repeat.

`top`, `ground` and every `elevation` are above one datum, such as sea level. With both `top` and `width`, a surface ends at whichever comes first. Write a slope as `"2%"` or `"1 in 50"`, from level to 1000%. Numbers may have three decimal places. Coordinates go up to 100,000,000 either way, elevations to 100,000 and lengths to 1,000,000.

Where surfaces are equally lowest, the first in the file is named. Elevations are compared to the nearest millionth of a unit, and a difference of one or two millionths can't be told from a tie, so the first is named then too. The allowed height always comes from the lower.

### Slips that aren't caught

Each of these could be what you meant, so it gets no warning, though it can let a crane through that's too tall. Look for them on the map.

- **A faraway obstacle.** With its `x` and `y` swapped, or a digit missing, it's reported as outside, and may be left off the map. Check that each obstacle's dot is there, and where you expect it.
- **A gap between surfaces,** as when a ramp has an `offset` and its strip has no `beyond_ends`. A higher surface governs the gap, or none does. Check that each ramp meets its strip.
- **A `top` that's too low,** which ends sides or a cone early. Check that they reach as far as they should. A heavy line at their edge means that the limit jumps or ends there.

## Options and exit codes

`--out FILE`, or `-o FILE`, saves the sheet. Without it, the command only prints the report. It replaces a file only if that's empty or begins with `<svg`, as a sheet does. It refuses any other file, or one that can't be read, and leaves it as it is. If the sheet isn't saved, no report is printed.

`--interval 20` sets the spacing of the contours. With `--out`, an interval is refused if a map's highest limit is more than 2,000 intervals above its lowest, and you're told the smallest that would do.

`--both-units` follows each excess, allowed height and jib that would fit with the other unit: feet for a file in metres, and metres for one in feet. It does so in the report and in the side views. The maps, axes and captions stay in the file's unit.

    $ tmp/main examples/marlow.json --both-units
    1. Depot tower crane: too tall by 11 m (37 ft). It stands 38 m, and Approach 26 allows 27 m (88 ft).
    2. Hangar mobile crane: too tall by 1 m (4 ft). It stands 24 m with a jib of 40 m, and Transitional 08/26 allows 23 m (75 ft). A jib of up to 34 m (111 ft) would fit.
    …

A foot is exactly 0.3048 m. Each bracket is a whole number on the safe side: an excess is rounded up, and an allowed height or a jib is rounded down. So it can differ by one from a calculator's nearest.

The command exits with 0 whatever the verdicts are. It exits with 2 if it refuses the command line or a file, and with 3 if its output can't be written.

## What's proved, and what's only tested

A verdict takes two steps. The first finds which surfaces are over an obstacle or its jib's swing, and how low each one comes. **That step is only tested,** by comparing it with a separate plain model on random airfields. A mistake there would give a wrong verdict, whatever else is proved.

The second step compares the obstacle with the surfaces that were found. If they were found correctly, these rules are proved:

- The lowest surface sets the limit, and the first in the file that's within two millionths of it is named. An obstacle is outside exactly when no surface is over it.
- The allowed height is the greatest whole number that fits under every surface. A jib never allows more height than its mast alone.
- An obstacle is clear if it's no taller than that, and then it pokes through no surface. Otherwise its excess is exactly the difference, and it's clear once it's lowered by that much, unless the ground itself is too high.
- Each figure in brackets is converted exactly and rounded to the safe side. An obstacle that's lowered by the excess in brackets, or built to the allowed height in brackets, is clear.
- In a run that succeeds, each obstacle in the decoded file gets one line, in order, with its own verdict, governing surface and allowed height. No two obstacles share a name, nor do two surfaces, and no surface lists a name twice.

It's also proved that the sheet is drawn from the same reading of the file and the same verdicts as the report, and is saved before the report is printed. No other file is written. The sheet replaces a file only if that wasn't the airfield's, and was empty or began with `<svg`, when it was looked at.

The reach that would fit is only partly proved. The search for it is proved to end on a reach that passes its check, where one more unit either fails or is no shorter than the crane's own jib. The check rests on the first step. That every longer jib fails and every shorter one fits, including the one in brackets, is only tested.

The rest is only tested. That includes decoding the file and refusing its other mistakes, that equal surfaces come out close enough to tie, how numbers are written, the summary's counts, the limit on intervals, the exit codes, and that a sheet is saved whole or not at all. It also includes all of the drawing: the tests read the finished SVG back, and measure it against the file and the model.

The proofs don't rule out a crash. The tests measure words in Arial, and nothing checks how the sheet looks in a viewer that uses a wider font.

To run the proofs and the tests, use `stet prove --thorough` and `stet test --thorough --scripts`.
