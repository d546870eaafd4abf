"""The large airfield that the scripts share, and ways to run the built program on it."""
import json
import math
import os
import random
import subprocess
import xml.etree.ElementTree as ElementTree

SVG = "{http://www.w3.org/2000/svg}"


def random_airfield(rng, runway_count, obstacle_count):
    runways, surfaces = [], []
    for n in range(runway_count):
        x, y, angle = rng.randint(-3000, 3000), rng.randint(-3000, 3000), rng.uniform(0, math.pi)
        far_x, far_y = x + round(3000 * math.cos(angle)), y + round(3000 * math.sin(angle))
        runways.append({"name": f"R{n}", "ends": [
            {"name": f"A{n}", "x": x, "y": y, "elevation": rng.randint(90, 110)},
            {"name": f"B{n}", "x": far_x, "y": far_y, "elevation": rng.randint(90, 110)}]})
        surfaces.append({"kind": "strip", "name": f"Strip {n}", "runway": f"R{n}", "width": 280})
        for end in (f"A{n}", f"B{n}"):
            surfaces.append({
                "kind": "ramp", "name": f"Ramp {end}", "end": end, "width": 280, "splay": "15%",
                "sections": [{"length": 7500, "slope": "2%"}, {"length": 7500, "slope": "0%"}]})
        surfaces += [
            {"kind": "sides", "name": f"Sides {n}", "of": [f"Strip {n}", f"Ramp A{n}", f"Ramp B{n}"],
             "slope": "1 in 7", "top": 145},
            {"kind": "shelf", "name": f"Shelf {n}", "runways": [f"R{n}"], "radius": 4000,
             "elevation": 145},
            {"kind": "cone", "name": f"Cone {n}", "around": f"Shelf {n}", "slope": "5%", "top": 245}]
    obstacles = [
        {"name": f"<Crane> & é {n}", "x": rng.randint(-12000, 12000), "y": rng.randint(-12000, 12000),
         "ground": 100, "height": 60} for n in range(obstacle_count)]
    return {"name": "Large", "unit": "metres", "runways": runways, "surfaces": surfaces,
            "obstacles": obstacles}


def random_crane(rng, obstacle):
    jib = {"reach": rng.choice([0.001, 60, 800, 5000, 1000000])}
    if rng.random() < 0.5:
        jib["from"], jib["to"] = rng.sample(range(360), 2)
    return {**obstacle, "height": 30, "jib": jib}


_rng = random.Random(1)
FIELD = random_airfield(_rng, 10, 500)

# The same obstacles, with a jib of any size on each.
CRANES = [random_crane(_rng, obstacle) for obstacle in FIELD["obstacles"]]


def with_reach(crane, reach):
    return {**crane, "jib": {**crane["jib"], "reach": reach}}


def run(field, *options):
    with open("field.json", "w") as file:
        json.dump(field, file)
    return subprocess.run([os.environ["PROGRAM"], "field.json", *options], capture_output=True,
                          encoding="utf-8", timeout=60)


def verdicts(obstacles, *options):
    """The report's line for each of these obstacles, on the large airfield."""
    result = run({**FIELD, "obstacles": obstacles}, *options)
    assert result.returncode == 0, result
    *lines, summary = result.stdout.splitlines()
    assert len(lines) == len(obstacles) and summary.startswith(f"{len(lines)} obstacles: "), summary
    return lines


def read_sheet(path):
    return ElementTree.parse(path).getroot()


def with_class(group, tag, name):
    return [part for part in group.iter(SVG + tag) if name in part.get("class", "").split()]


def overview_of(sheet):
    return next(group for group in sheet if with_class(group, "circle", "dot"))
