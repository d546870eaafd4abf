#!/usr/bin/env python3
"""Points the built program's --out at real files, links, pipes and devices."""
import json
import os
import subprocess
from pathlib import Path

field = json.dumps({
    "name": "Small", "unit": "metres",
    "runways": [{"name": "R", "ends": [{"name": "09", "x": 0, "y": 0, "elevation": 100},
                                       {"name": "27", "x": 1800, "y": 0, "elevation": 104}]}],
    "surfaces": [{"kind": "strip", "name": "Strip", "runway": "R", "width": 280}]})
report = "0 obstacles: 0 clear, 0 too tall, 0 outside\n"


def pipe_in(out):
    return subprocess.run([os.environ["PROGRAM"], "/dev/stdin", "--out", out], input=field,
                          capture_output=True, encoding="utf-8", timeout=60)


Path("a.json").write_text(field)
os.symlink("a.json", "soft.svg")
os.link("a.json", "hard.svg")
for out in ("a.json", "soft.svg", "hard.svg"):
    result = pipe_in(out)
    assert (result.returncode, result.stdout) == (2, ""), result
    assert "--out" in result.stderr and out in result.stderr, result
    assert Path(out).read_text() == field, out

# None of these is read, so a pipe that has no writer doesn't hold the run up.
os.mkdir("folder")
os.mkfifo("pipe")
for out, expected in {"folder": (3, ""), "pipe": (3, ""), "/dev/null": (0, report)}.items():
    result = pipe_in(out)
    assert (result.returncode, result.stdout) == expected, result

result = pipe_in("/dev/stdout")
assert result.stdout.startswith("<svg") and result.stdout.endswith("</svg>\n" + report), result
