#!/usr/bin/env python3
"""Runs the built program on a large airfield, and measures its SVG as a reader would."""
import re

from large import FIELD, overview_of, read_sheet, verdicts, with_class


def outlines(path):
    return [[tuple(map(float, corner.split())) for corner in part.rstrip("Z").split("L")]
            for part in path.get("d").split("M")[1:]]


def contains(polygon, x, y):
    crossings = sum((ay > y) != (by > y) and x < ax + (y - ay) * (bx - ax) / (by - ay)
                    for (ax, ay), (bx, by) in zip(polygon, polygon[1:] + polygon[:1]))
    return crossings % 2 == 1


def surfaces_at(areas, x, y):
    return [name for name, polygons in areas if any(contains(each, x, y) for each in polygons)]


lines = verdicts(FIELD["obstacles"], "--out", "map.svg")
sheet = read_sheet("map.svg")
names = [obstacle["name"] for obstacle in FIELD["obstacles"]]
assert [text.text for text in with_class(sheet, "text", "name")] == names, "one side view each"

overview = overview_of(sheet)
circles = sorted(with_class(overview, "circle", "dot"), key=lambda dot: int(dot[0].text.split(".")[0]))
dots = [(float(dot.get("cx")), float(dot.get("cy"))) for dot in circles]
areas = [(area[0].text, outlines(area)) for area in with_class(overview, "path", "area")]
assert len(dots) == 500

bar = with_class(overview, "path", "rule")[0]
bar_label = overview[list(overview).index(bar) + 1].text
scale = outlines(bar)[0][-1][0] / int(re.sub(r"\D", "", bar_label))

first = FIELD["obstacles"][0]
for number, (obstacle, line, (x, y)) in enumerate(zip(FIELD["obstacles"], lines, dots), 1):
    assert line.startswith(f"{number}. {obstacle['name']}: "), line

    # The scale bar measures every obstacle's place, with north up.
    assert abs(x - dots[0][0] - (obstacle["x"] - first["x"]) * scale) < 0.05, line
    assert abs(dots[0][1] - y - (obstacle["y"] - first["y"]) * scale) < 0.05, line

    # Each dot lies in the colour of the surface that the report names, and in no other. The SVG
    # rounds dots and edges to a hundredth of a pixel, which can move a dot across an edge that close.
    named = re.findall(r", and (.*) allows", line)
    nudges = [(0, 0), (0.01, 0.01), (0.01, -0.01), (-0.01, 0.01), (-0.01, -0.01)]
    assert any(surfaces_at(areas, x + dx, y + dy) == named for dx, dy in nudges), line
