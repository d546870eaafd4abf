// Names that are given twice, whether to two entries or in one surface's list.
import server/scenarios
import ./command { check_refusal }
import ./samples { level_field, marlow, refusal, rising_field, shelf_at, wide_strip }

test "a name that's used twice is refused" {
  expect refusal("Harbour crane", "hospital crane ")
    == `more than one obstacle is named "hospital crane "`
  expect refusal("Take-off 08", "Conical") == `more than one surface is named "Conical"`
  expect refusal(`"name": "32"`, `"name": "08"`) == `more than one runway end is named "08"`
  expect refusal(`"name": "14/32"`, `"name": "08/26"`) == `more than one runway is named "08/26"`
}

test "two obstacles whose names differ only in case and spaces get no report" with scenarios {
  cranes = """
    \{"name": "Quay crane", "x": 1000, "y": 200, "ground": 100, "height": 30},
    \{"name": "quay crane ", "x": 1200, "y": 200, "ground": 100, "height": 30}
    """
  check_refusal(level_field(wide_strip, cranes), `more than one obstacle is named "quay crane "`)
}

test "different surfaces may list the same name, and a shelf's points may repeat" {
  expect refusal(`["Strip 14/32", `, `["Strip 14/32", "Approach 08", `) == "accepted"
  expect refusal(
    `"top": 245}`,
    """
      "top": 245},
      \{"kind": "shelf", "name": "Outer", "runways": ["08/26"], "radius": 9000, "elevation": 250,
        "points": [\{"x": 430000, "y": 5620000}, \{"x": 430000, "y": 5620000}]}
      """,
  ) == "accepted"
}

test "sides that list a ramp twice get no report" with scenarios {
  surfaces = """
    \{"kind": "strip", "name": "Strip", "runway": "09/27", "width": 280, "beyond_ends": 60},
    \{"kind": "ramp", "name": "Westerly", "end": "09", "offset": 60, "width": 280,
      "sections": [\{"length": 3000, "slope": "2%"}]},
    \{"kind": "ramp", "name": "Easterly", "end": "27", "offset": 60, "width": 280,
      "sections": [\{"length": 3000, "slope": "2%"}]},
    \{"kind": "sides", "name": "Sides", "of": ["Westerly", "Strip", "Westerly"],
      "slope": "1 in 7", "top": 145},
    {shelf_at(145)}
    """
  crane = `{"name": "Crane", "x": 2060, "y": 175, "ground": 104, "height": 40}`
  check_refusal(
    rising_field(surfaces, crane),
    `surface "Sides": "of" lists "Westerly" more than once`,
  )
}

test "a shelf that lists a runway twice is named, even if its cone comes first" with scenarios {
  surfaces = """
    \{"kind": "cone", "name": "Cone", "around": "Shelf", "slope": "5%", "top": 245},
    \{"kind": "shelf", "name": "Shelf", "runways": ["09/27", "09/27"], "radius": 4000,
      "elevation": 145}
    """
  check_refusal(
    rising_field(surfaces, ""),
    `surface "Shelf": "runways" lists "09/27" more than once`,
  )

  check_refusal(
    marlow.replace(`["08/26", "14/32"]`, `["14/32", "14/32"]`),
    `surface "Inner horizontal": "runways" lists "14/32" more than once`,
  )
}
