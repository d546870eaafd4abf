#!/usr/bin/env python3
"""Runs the built program on 500 cranes with jibs, and tries each reach that it says would fit."""
import re

from large import CRANES, overview_of, read_sheet, verdicts, with_class, with_reach

# Each crane has its line, its swing and its side view.
lines = verdicts(CRANES, "--out", "map.svg")
sheet = read_sheet("map.svg")
overview = overview_of(sheet)
swings = with_class(overview, "circle", "swing") + with_class(overview, "path", "swing")
assert len(lines) == len(swings) == len(with_class(sheet, "text", "name")) == 500

# Each stated reach fits, and one more unit doesn't.
stated = [(crane, int(found[1] or 0)) for crane, line in zip(CRANES, lines)
          if (found := re.search(r"(?:up to (\d+) m|Only the mast) would fit\.$", line))]
assert len(stated) > 50, len(stated)
for extra in (0, 1):
    changed = [with_reach(crane, reach + extra) for crane, reach in stated]
    assert [": too tall" in line for line in verdicts(changed)] == [extra == 1] * len(stated)
