#!/usr/bin/env python3
"""Mistypes the cones' tops on a large airfield, and tries intervals on the built program."""
import json
import os

from large import FIELD, run

tall = json.loads(json.dumps(FIELD).replace('"top": 245', '"top": 24500'))

refusal = run(tall, "--out", "map.svg", "--interval", "1")
assert (refusal.returncode, refusal.stdout) == (2, "") and refusal.stderr.endswith(" is 13\n"), refusal
assert not os.path.exists("map.svg")

# The interval that the refusal names is accepted.
run(tall, "--out", "map.svg", "--interval", "13").check_returncode()
with open("map.svg", encoding="utf-8") as file:
    assert "Contours every 13 m." in file.read()
