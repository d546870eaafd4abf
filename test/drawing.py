#!/usr/bin/env python3
"""Runs the built program on a large airfield, and measures its SVG as a reader would."""
import json
import math
import os
import random
import re
import subprocess
import xml.etree.ElementTree as ElementTree

SVG = "{http://www.w3.org/2000/svg}"
rng = random.Random(1)


def large_airfield(runway_count, obstacle_count):
    runways, surfaces = [], []
    for n in range(runway_count):
        x, y, angle = rng.randint(-3000, 3000), rng.randint(-3000, 3000), rng.uniform(0, math.pi)
        far_x, far_y = x + round(3000 * math.cos(angle)), y + round(3000 * math.sin(angle))
        runways.append({"name": f"R{n}", "ends": [
            {"name": f"A{n}", "x": x, "y": y, "elevation": rng.randint(90, 110)},
            {"name": f"B{n}", "x": far_x, "y": far_y, "elevation": rng.randint(90, 110)}]})
        surfaces.append({"kind": "strip", "name": f"Strip {n}", "runway": f"R{n}", "width": 280})
        for end in (f"A{n}", f"B{n}"):
            surfaces.append({
                "kind": "ramp", "name": f"Ramp {end}", "end": end, "width": 280, "splay": "15%",
                "sections": [{"length": 7500, "slope": "2%"}, {"length": 7500, "slope": "0%"}]})
        surfaces += [
            {"kind": "sides", "name": f"Sides {n}", "of": [f"Strip {n}", f"Ramp A{n}", f"Ramp B{n}"],
             "slope": "1 in 7", "top": 145},
            {"kind": "shelf", "name": f"Shelf {n}", "runways": [f"R{n}"], "radius": 4000,
             "elevation": 145},
            {"kind": "cone", "name": f"Cone {n}", "around": f"Shelf {n}", "slope": "5%", "top": 245}]
    obstacles = [
        {"name": f"<Crane> & é {n}", "x": rng.randint(-12000, 12000), "y": rng.randint(-12000, 12000),
         "ground": 100, "height": 60} for n in range(obstacle_count)]
    return {"name": "Large", "unit": "metres", "runways": runways, "surfaces": surfaces,
            "obstacles": obstacles}


def outlines(path):
    return [[tuple(map(float, corner.split())) for corner in part.rstrip("Z").split("L")]
            for part in path.get("d").split("M")[1:]]


def contains(polygon, x, y):
    crossings = sum((ay > y) != (by > y) and x < ax + (y - ay) * (bx - ax) / (by - ay)
                    for (ax, ay), (bx, by) in zip(polygon, polygon[1:] + polygon[:1]))
    return crossings % 2 == 1


def surfaces_at(areas, x, y):
    return [name for name, polygons in areas if any(contains(each, x, y) for each in polygons)]


def with_class(group, tag, name):
    return [part for part in group.iter(SVG + tag) if name in part.get("class", "").split()]


field = large_airfield(10, 500)
with open("field.json", "w") as file:
    json.dump(field, file)
lines = subprocess.run([os.environ["PROGRAM"], "field.json", "--out", "map.svg"], check=True,
                       stdout=subprocess.PIPE, encoding="utf-8").stdout.splitlines()
assert len(lines) == 501 and lines[-1].startswith("500 obstacles: "), lines[-1]

sheet = ElementTree.parse("map.svg").getroot()
names = [obstacle["name"] for obstacle in field["obstacles"]]
assert [text.text for text in with_class(sheet, "text", "name")] == names, "one side view each"

overview = next(group for group in sheet if with_class(group, "circle", "dot"))
circles = sorted(with_class(overview, "circle", "dot"), key=lambda dot: int(dot[0].text.split(".")[0]))
dots = [(float(dot.get("cx")), float(dot.get("cy"))) for dot in circles]
areas = [(area[0].text, outlines(area)) for area in with_class(overview, "path", "area")]
assert len(dots) == 500

bar = with_class(overview, "path", "rule")[0]
bar_label = overview[list(overview).index(bar) + 1].text
scale = outlines(bar)[0][-1][0] / int(re.sub(r"\D", "", bar_label))

first = field["obstacles"][0]
for number, (obstacle, line, (x, y)) in enumerate(zip(field["obstacles"], lines, dots), 1):
    assert line.startswith(f"{number}. {obstacle['name']}: "), line

    # The scale bar measures every obstacle's place, with north up.
    assert abs(x - dots[0][0] - (obstacle["x"] - first["x"]) * scale) < 0.05, line
    assert abs(dots[0][1] - y - (obstacle["y"] - first["y"]) * scale) < 0.05, line

    # Each dot lies in the colour of the surface that the report names, and in no other. The SVG
    # rounds dots and edges to a hundredth of a pixel, which can move a dot across an edge that close.
    named = re.findall(r", and (.*) allows", line)
    nudges = [(0, 0), (0.01, 0.01), (0.01, -0.01), (-0.01, 0.01), (-0.01, -0.01)]
    assert any(surfaces_at(areas, x + dx, y + dy) == named for dx, dy in nudges), line


def verdicts(obstacles, *options):
    with open("cranes.json", "w") as file:
        json.dump({**field, "obstacles": obstacles}, file)
    return subprocess.run([os.environ["PROGRAM"], "cranes.json", *options], check=True, timeout=60,
                          stdout=subprocess.PIPE, encoding="utf-8").stdout.splitlines()[:-1]


# The same airfield, with a jib of any size on every obstacle.
cranes = []
for obstacle in field["obstacles"]:
    jib = {"reach": rng.choice([0.001, 60, 800, 5000, 1000000])}
    if rng.random() < 0.5:
        jib["from"], jib["to"] = rng.sample(range(360), 2)
    cranes.append({**obstacle, "height": 30, "jib": jib})

lines = verdicts(cranes, "--out", "cranes.svg")
sheet = ElementTree.parse("cranes.svg").getroot()
overview = next(group for group in sheet if with_class(group, "circle", "dot"))
swings = with_class(overview, "circle", "swing") + with_class(overview, "path", "swing")
assert len(lines) == len(swings) == len(with_class(sheet, "text", "name")) == 500

# Each stated reach fits, and one more unit doesn't.
stated = [(crane, int(found[1] or 0)) for crane, line in zip(cranes, lines)
          if (found := re.search(r"(?:up to (\d+) m|Only the mast) would fit\.$", line))]
assert len(stated) > 50, len(stated)
for extra in (0, 1):
    changed = [{**crane, "jib": {**crane["jib"], "reach": reach + extra}} for crane, reach in stated]
    assert [": too tall" in line for line in verdicts(changed)] == [extra == 1] * len(stated)

# Both units add only brackets, and a crane fits if it's lowered or shortened as one of them says.
both = verdicts(cranes, "--both-units", "--out", "both.svg")
assert [re.sub(r" \(-?\d+ ft\)", "", line) for line in both] == lines
marks = [text.text for text in with_class(ElementTree.parse("both.svg").getroot(), "text", "key")
         if text.text.endswith(" allowed")]
assert marks == [f"{found} allowed" for found in re.findall(r"allows (.*? ft\))", "\n".join(both))]

lowered, shortened = [], []
for crane, line in zip(cranes, both):
    # The file takes three places, so these round to the side that's less likely to fit.
    if found := re.search(r"too tall by \S+ m \((\d+) ft\)", line):
        height = crane["height"] * 1000 - int(found[1]) * 3048 // 10
        if height >= 0:
            lowered.append({**crane, "height": height / 1000})
    if found := re.search(r"up to \d+ m \((\d+) ft\)", line):
        reach = math.ceil(int(found[1]) * 3048 / 10)
        shortened.append({**crane, "jib": {**crane["jib"], "reach": reach / 1000}})
for changed in (lowered, shortened):
    assert len(changed) > 10, len(changed)
    assert not any(": too tall" in line for line in verdicts(changed))

# With its cones' tops mistyped, a fine interval is refused, and the one that's named is accepted.
with open("tall.json", "w") as file:
    file.write(json.dumps(field).replace('"top": 245', '"top": 24500'))
command = [os.environ["PROGRAM"], "tall.json", "--out", "tall.svg", "--interval"]
refusal = subprocess.run([*command, "1"], capture_output=True, encoding="utf-8", timeout=60)
assert (refusal.returncode, refusal.stdout) == (2, "") and refusal.stderr.endswith(" is 13\n"), refusal
assert not os.path.exists("tall.svg")
subprocess.run([*command, "13"], check=True, stdout=subprocess.DEVNULL, timeout=60)
with open("tall.svg", encoding="utf-8") as file:
    assert "Contours every 13 m." in file.read()
