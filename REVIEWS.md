# Reviews

## 2027-01-07, at f8af2aa

No bug found.

### For the owner to decide

Each of these does what README.md or NOTES.md says, but could hurt someone. Each input is examples/marlow.json with the change that's given, and each run exits with 0 and no warning.

1. **A slip in an obstacle's coordinates reads as good news.** Swap the Depot tower crane's `x` and `y`, or drop the last digit of its `y`. It goes from "too tall by 11 m" to "outside all the supplied surfaces", and is left off the map. The report doesn't say that it's over 5,000 km away. Should it give the distance, or warn?
2. **A gap between two surfaces can clear a crane just off the runway's end.** Leave `beyond_ends` out of Strip 08/26, while the ramps keep their `offset` of 60. A 40 m crane at `x` 432190, `y` 5620410.6, `ground` 104 is on the centre line, 30 m past end 26. It's "clear", since "Inner horizontal allows 41 m". With the field, it's allowed 0 m. Should a ramp that doesn't meet its runway's strip get a warning?
3. **A `top` that's too low is accepted if it's above the surface's foot.** Give Transitional 08/26 a `top` of 105 for 145. The Hangar crane goes from 23 m allowed to "clear", with 48 m. Writing a height for an elevation would do the same at an airfield near sea level. Should sides that end below the shelf over them get a warning?
4. **A long name can hide the next side view's name.** Call the first obstacle `MARLOW WASTE WATER TREATMENT WORKS, NEW DIGESTER COMPOUND, TOWER CRANE NUMBER TWO (WOLFF 7534)`, and save the sheet without `--both-units`. In Chromium it runs over the word "Hangar" in view 2. The report is right. The last ticket asked that the sheet stay as it was without the option.

### What was tried

- **Verdicts:** 2,500 random airfields of 14 obstacles each, against a separate model. Half were on a round grid, for ties and exact edges. No place that was sampled in a swing was lower than the report said.
- **Jibs, brackets and side views:** 3,000 more airfields. Each stated reach fits, as does a shorter one, and one more unit doesn't. A longer jib or a full turn never allowed more. Every bracket matches exact arithmetic, and the option changes no other word. Each side view's words, tower and limit agree with the report.
- **Maps:** 2,500 sheets, whose areas, contours and labels were measured against the model. One had a harmless label for a sliver, where a shelf's curve just touches a strip's end.
- **Extremes:** 16,000 airfields with numbers at their limits, or with surfaces repeated exactly or nearly. None crashed or took over 4 s. A shelf of 3,000 points takes 1 s, 131 surfaces take 5 s, and 20,000 cranes take 9 s.
- **Odd input:** markup and unusual Unicode in names, odd numbers, slopes and bearings, repeated and unknown fields, and a file that's cut short or doubled.
- **Saving:** `--out` is refused when it names the airfield's file, even through a symbolic link, a hard link or `..`. A full disk under the report is reported.
