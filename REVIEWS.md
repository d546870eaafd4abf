# Reviews

## 2027-01-07, second review, at e2744ef

Two small bugs. Neither changes an allowed height or an excess, or whether an obstacle is clear.

### Bugs

1. **An exact tie can go to the second surface in the file.** Run this, with `--out` to see the sheet:

       {"name": "Tie", "unit": "metres",
        "runways": [{"name": "09/27", "ends": [
          {"name": "09", "x": 0, "y": 0, "elevation": 100},
          {"name": "27", "x": 1800, "y": 0, "elevation": 104}]}],
        "surfaces": [
          {"kind": "ramp", "name": "Approach", "end": "27", "offset": 60, "width": 150,
           "sections": [{"length": 3000, "slope": "3.33%"}]},
          {"kind": "ramp", "name": "Inner approach", "end": "27", "offset": 60, "width": 120,
           "sections": [{"length": 900, "slope": "3.33%"}]}],
        "obstacles": [{"name": "Crane", "x": 2200.435, "y": 10, "ground": 100, "height": 30}]}

   - **Right answer:** "Approach allows 15 m". The ramps start together and have one slope, so both are at 104 + 0.0333 × 340.435 = 115.3364855 over the crane. README.md and NOTES.md say that the first in the file wins a tie.
   - **What it did:** "Inner approach allows 15 m". Its own sheet disagrees: the map has Approach there, and the legend says "Inner approach (governs no area)".
   - **How often:** 18 of the 5,000 values of `x` from 2200 to 2204.999. It's right at 2200.434 and 2200.436, and at all 5,000 with each of nine other slopes.

2. **Where the ground is too high, a side view's mark can hide the ground's elevation.** In examples/marlow.json, give the Hospital crane a `ground` of 157, and save the sheet.

   - **Right answer:** view 3 shows both "ground at 157" and "-12 m allowed". The ground is why the crane is refused, and that label is the only place where its elevation is written.
   - **What it did:** it prints the mark over the label, and 157 can't be read in Chromium. It isn't a matter of fonts. The two start at the same `x`, with baselines 3 pixels apart, or under 1 pixel with a `ground` of 160.
   - **How often:** they overlapped in 53 of 2,400 random side views. It happens with and without `--both-units`.

### For the owner to decide

Each starts from examples/marlow.json, and each run exits with 0 and no warning.

1. **A name that's repeated in `of` is accepted, and can hide a missing side.** In Transitional 08/26, write "Approach 08" a second time in place of "Approach 26". A 40 m crane at `x` 432400, `y` 5620650, `ground` 104 goes from "too tall by 33 m" to "clear". Should a repeat be refused?
2. **`--out` replaces an airfield's file, unless it's the one that the program opened.** With two copies, `tmp/main a.json --out b.json` turns b.json into a sheet. `cat a.json | tmp/main /dev/stdin --out a.json` does that to a.json. Should it refuse to replace a file that isn't an SVG?
3. **Two runways are enough for neighbours to share a colour.** Add the other three take-off ramps, and then a shelf around 08/26 with `radius` 15000 and `elevation` 250. The shelf has the same blue as Approach 08 beside it, which is lower. Their border and letters are drawn. Should neighbours always differ?

### What was tried

- **The same airfield, written another way:** 3,000 random airfields of 40 obstacles, most with jibs. Each was moved to eight-digit coordinates, turned a quarter, mirrored, given its runways and ends in reverse, and given its ramps in split sections. No verdict, surface or figure changed. A full turn always allowed the lesser of what a sector and the rest of its circle did.
- **The last ticket's promise:** on 300 of those, the report and the sheet without `--both-units` match the build at fa88885 exactly.
- **The sheet in a viewer:** Chromium measured every label on 60 sheets. None ran off the side, and only those of bug 2 overlapped by over 6 pixels. A three-runway airfield in feet was read by eye.
- **Large inputs together:** `--interval 1` with 500 jibs at the rim of a 1,000-point shelf took 1.2 s, and with eight runways 0.2 s.
- **The command:** pipes, `-`, `/dev/stdin` and `/dev/stdout`, its own report as input, odd and repeated options, a byte-order mark, CRLF, UTF-16, and `null` for fields.
- **Saving:** 25 rounds of eight runs saving to one file at once, with a kill sent to one. The file was always one whole sheet, and nothing was left beside it.

## 2027-01-07, at f8af2aa

No bug found.

### For the owner to decide

Each of these does what README.md or NOTES.md says, but could hurt someone. Each input is examples/marlow.json with the change that's given, and each run exits with 0 and no warning.

1. **A slip in an obstacle's coordinates reads as good news.** Swap the Depot tower crane's `x` and `y`, or drop the last digit of its `y`. It goes from "too tall by 11 m" to "outside all the supplied surfaces", and is left off the map. The report doesn't say that it's over 5,000 km away. Should it give the distance, or warn?
2. **A gap between two surfaces can clear a crane just off the runway's end.** Leave `beyond_ends` out of Strip 08/26, while the ramps keep their `offset` of 60. A 40 m crane at `x` 432190, `y` 5620410.6, `ground` 104 is on the centre line, 30 m past end 26. It's "clear", since "Inner horizontal allows 41 m". With the field, it's allowed 0 m. Should a ramp that doesn't meet its runway's strip get a warning?
3. **A `top` that's too low is accepted if it's above the surface's foot.** Give Transitional 08/26 a `top` of 105 for 145. The Hangar crane goes from 23 m allowed to "clear", with 48 m. Writing a height for an elevation would do the same at an airfield near sea level. Should sides that end below the shelf over them get a warning?
4. **A long name can hide the next side view's name.** Call the first obstacle `MARLOW WASTE WATER TREATMENT WORKS, NEW DIGESTER COMPOUND, TOWER CRANE NUMBER TWO (WOLFF 7534)`, and save the sheet without `--both-units`. In Chromium it runs over the word "Hangar" in view 2. The report is right. The last ticket asked that the sheet stay as it was without the option.

### What was tried

- **Verdicts:** 2,500 random airfields of 14 obstacles each, against a separate model. Half were on a round grid, for ties and exact edges. No place that was sampled in a swing was lower than the report said.
- **Jibs, brackets and side views:** 3,000 more airfields. Each stated reach fits, as does a shorter one, and one more unit doesn't. A longer jib or a full turn never allowed more. Every bracket matches exact arithmetic, and the option changes no other word. Each side view's words, tower and limit agree with the report.
- **Maps:** 2,500 sheets, whose areas, contours and labels were measured against the model. One had a harmless label for a sliver, where a shelf's curve just touches a strip's end.
- **Extremes:** 16,000 airfields with numbers at their limits, or with surfaces repeated exactly or nearly. None crashed or took over 4 s. A shelf of 3,000 points takes 1 s, 131 surfaces take 5 s, and 20,000 cranes take 9 s.
- **Odd input:** markup and unusual Unicode in names, odd numbers, slopes and bearings, repeated and unknown fields, and a file that's cut short or doubled.
- **Saving:** `--out` is refused when it names the airfield's file, even through a symbolic link, a hard link or `..`. A full disk under the report is reported.
