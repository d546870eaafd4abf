#!/usr/bin/env python3
"""Runs the built program on 500 cranes with --both-units, and acts on each bracket."""
import math
import re

from large import CRANES, read_sheet, verdicts, with_class, with_reach

# The option only adds brackets, and the side views have the same ones as the report.
lines = verdicts(CRANES, "--both-units", "--out", "map.svg")
assert [re.sub(r" \(-?\d+ ft\)", "", line) for line in lines] == verdicts(CRANES)
marks = [text.text for text in with_class(read_sheet("map.svg"), "text", "key")
         if text.text.endswith(" allowed")]
assert marks == [f"{found} allowed" for found in re.findall(r"allows (.*? ft\))", "\n".join(lines))]

# A crane fits if it's lowered or shortened as a bracket says.
lowered, shortened = [], []
for crane, line in zip(CRANES, lines):
    # The file takes three places, so these round to the side that's less likely to fit.
    if found := re.search(r"too tall by \S+ m \((\d+) ft\)", line):
        height = crane["height"] * 1000 - int(found[1]) * 3048 // 10
        if height >= 0:
            lowered.append({**crane, "height": height / 1000})
    if found := re.search(r"up to \d+ m \((\d+) ft\)", line):
        reach = math.ceil(int(found[1]) * 3048 / 10)
        shortened.append(with_reach(crane, reach / 1000))
for changed in (lowered, shortened):
    assert len(changed) > 10, len(changed)
    assert not any(": too tall" in line for line in verdicts(changed))
