import server/scenarios { CommandResult, read_file, run_command, start_command, write_file }
import ./command { check_report, marlow_report, refused, with_tool }
import ./samples { level_field, marlow, rising_field, shelf_at, usual_surfaces }

test "each obstacle has one line" with scenarios {
  with_tool(() => {
    expect run_command("marlow.json") == CommandResult { stdout: marlow_report }
  })
}

test "ground that's above a surface is pointed out, in the file's unit" with scenarios {
  with_tool(() => {
    write_file(
      "hill.json",
      marlow.replace(`"ground": 88`, `"ground": 147.5`).replace("metres", "feet"),
    )
    expect run_command("hill.json").stdout.lines()[2]
      == "3. Hospital crane: too tall by 60 ft. It stands 57 ft, and Inner horizontal allows -3 ft: the ground itself is too high."
  })
}

test "a file that's missing or mistaken gets no report" with scenarios {
  with_tool(() => {
    expect run_command("none.json") == CommandResult {
      exit_code: 2,
      stderr: "heightmap: \"none.json\": no such file or folder\n",
    }

    write_file("bad.json", marlow.replace(`"ground": 88, `, ""))
    expect run_command("bad.json") == CommandResult {
      exit_code: 2,
      stderr: "heightmap: bad.json: \"obstacles[2].ground\": is needed\n",
    }
  })
}

test "a report that can't be printed is a failure" with scenarios {
  with_tool(() => {
    tool = start_command("marlow.json")
    tool.close_output()
    expect tool.wait_for_exit(10s) == 3
    expect tool.stderr().starts_with("heightmap: the report is incomplete: ")
  })
}

test "a crane is judged by its jib, and told what jib would fit" with scenarios {
  cranes = """
    \{"name": "Quay crane", "x": 1000, "y": 300, "ground": 100, "height": 30,
      "jib": \{"reach": 60}},
    \{"name": "Shorter jib", "x": 1000, "y": 300, "ground": 100, "height": 30,
      "jib": \{"reach": 50}},
    \{"name": "No jib", "x": 1000, "y": 300, "ground": 100, "height": 30},
    \{"name": "At the limit", "x": 1000, "y": 300, "ground": 100, "height": 40,
      "jib": \{"reach": 60}},
    \{"name": "Tall mast", "x": 1000, "y": 300, "ground": 100, "height": 40.5,
      "jib": \{"reach": 62.5}},
    \{"name": "Folded", "x": 1000, "y": 300, "ground": 100, "height": 30, "jib": \{"reach": 0}}
    """
  check_report(level_field(usual_surfaces, cranes), """
    1. Quay crane: too tall by 2 m. It stands 30 m with a jib of 60 m, and Sides allows 28 m. A jib of up to 50 m would fit.
    2. Shorter jib: clear. It stands 30 m with a jib of 50 m, and Sides allows 30 m.
    3. No jib: clear. It stands 30 m, and Sides allows 40 m.
    4. At the limit: too tall by 12 m. It stands 40 m with a jib of 60 m, and Sides allows 28 m. Only the mast would fit.
    5. Tall mast: too tall by 13.5 m. It stands 40.5 m with a jib of 62.5 m, and Sides allows 27 m.
    6. Folded: clear. It stands 30 m with a jib of 0 m, and Sides allows 40 m.
    6 obstacles: 3 clear, 3 too tall, 0 outside
    """)
}

test "turning a jib away from a slope helps" with scenarios {
  cranes = """
    \{"name": "North half", "x": 1000, "y": 300, "ground": 100, "height": 35,
      "jib": \{"reach": 60, "from": 270, "to": 90}},
    \{"name": "South half", "x": 1000, "y": 300, "ground": 100, "height": 35,
      "jib": \{"reach": 60, "from": 90, "to": 270}},
    \{"name": "Most of the way", "x": 1000, "y": 300, "ground": 100, "height": 35,
      "jib": \{"reach": 60, "from": 240, "to": 120}},
    \{"name": "Right round", "x": 1000, "y": 300, "ground": 100, "height": 35,
      "jib": \{"reach": 60, "from": 0, "to": 360}},
    \{"name": "East half, on the approach", "x": 3060, "y": 0, "ground": 100, "height": 20,
      "jib": \{"reach": 100, "from": 0, "to": 180}},
    \{"name": "West half, on the approach", "x": 3060, "y": 0, "ground": 100, "height": 20,
      "jib": \{"reach": 100, "from": 180, "to": 360}}
    """
  check_report(level_field(usual_surfaces, cranes), """
    1. North half: clear. It stands 35 m with a jib of 60 m from 270 to 90 degrees, and Sides allows 40 m.
    2. South half: too tall by 7 m. It stands 35 m with a jib of 60 m from 90 to 270 degrees, and Sides allows 28 m. A jib of up to 25 m would fit.
    3. Most of the way: too tall by 1 m. It stands 35 m with a jib of 60 m from 240 to 120 degrees, and Sides allows 34 m. A jib of up to 50 m would fit.
    4. Right round: too tall by 7 m. It stands 35 m with a jib of 60 m from 0 to 360 degrees, and Sides allows 28 m. A jib of up to 25 m would fit.
    5. East half, on the approach: clear. It stands 20 m with a jib of 100 m from 0 to 180 degrees, and Approach allows 20 m.
    6. West half, on the approach: too tall by 2 m. It stands 20 m with a jib of 100 m from 180 to 360 degrees, and Approach allows 18 m. Only the mast would fit.
    6 obstacles: 2 clear, 4 too tall, 0 outside
    """)
}

test "a jib that reaches or touches a surface from outside is judged by it" with scenarios {
  cranes = """
    \{"name": "Reaches in", "x": 1000, "y": 6050, "ground": 200, "height": 60,
      "jib": \{"reach": 100}},
    \{"name": "Touches", "x": 1000, "y": 6050, "ground": 200, "height": 60,
      "jib": \{"reach": 50}},
    \{"name": "Falls short", "x": 1000, "y": 6050, "ground": 200, "height": 60,
      "jib": \{"reach": 49.999}},
    \{"name": "Turned away", "x": 1000, "y": 6050, "ground": 200, "height": 60,
      "jib": \{"reach": 100, "from": 292.5, "to": 67.5}},
    \{"name": "Round the curve", "x": 5030, "y": 4040, "ground": 150, "height": 45,
      "jib": \{"reach": 70}}
    """
  check_report(level_field(usual_surfaces, cranes), """
    1. Reaches in: too tall by 18 m. It stands 60 m with a jib of 100 m, and Cone allows 42 m. A jib of up to 49 m would fit.
    2. Touches: too tall by 15 m. It stands 60 m with a jib of 50 m, and Cone allows 45 m. A jib of up to 49 m would fit.
    3. Falls short: outside all the supplied surfaces. It stands 60 m with a jib of 49.999 m.
    4. Turned away: outside all the supplied surfaces. It stands 60 m with a jib of 100 m from 292.5 to 67.5 degrees.
    5. Round the curve: too tall by 1 m. It stands 45 m with a jib of 70 m, and Cone allows 44 m. A jib of up to 50 m would fit.
    5 obstacles: 0 clear, 3 too tall, 2 outside
    """)
}

test "a surface governs however little of it a swing meets" with scenarios {
  surfaces = """
    \{"kind": "shelf", "name": "Shelf", "runways": ["09/27"], "radius": 4000, "elevation": 145},
    \{"kind": "shelf", "name": "Beacon", "points": [\{"x": 1030, "y": 1040}], "radius": 0.5,
      "elevation": 120},
    \{"kind": "ramp", "name": "Corridor", "end": "27", "width": 2,
      "sections": [\{"length": 1000, "slope": "2%"}]}
    """
  cranes = """
    \{"name": "Over the beacon", "x": 1000, "y": 1000, "ground": 100, "height": 30,
      "jib": \{"reach": 80}},
    \{"name": "Beacon behind it", "x": 1000, "y": 1000, "ground": 100, "height": 30,
      "jib": \{"reach": 80, "from": 90, "to": 360}},
    \{"name": "Across the corridor", "x": 2580, "y": 61, "ground": 100, "height": 30,
      "jib": \{"reach": 100}}
    """
  check_report(level_field(surfaces, cranes), """
    1. Over the beacon: too tall by 10 m. It stands 30 m with a jib of 80 m, and Beacon allows 20 m. A jib of up to 49 m would fit.
    2. Beacon behind it: clear. It stands 30 m with a jib of 80 m from 90 to 360 degrees, and Shelf allows 45 m.
    3. Across the corridor: too tall by 20 m. It stands 30 m with a jib of 100 m, and Corridor allows 10 m. A jib of up to 59 m would fit.
    3 obstacles: 1 clear, 2 too tall, 0 outside
    """)
}

test "the first surface wins a tie between places, and the reach follows a remark on the ground"
    with scenarios {
  surfaces = """
    \{"kind": "cone", "name": "Cone", "around": "Shelf", "slope": "5%", "top": 245},
    \{"kind": "shelf", "name": "Shelf", "runways": ["09/27"], "radius": 4000, "elevation": 145},
    \{"kind": "strip", "name": "Strip", "runway": "09/27", "width": 200, "beyond_ends": 60}
    """
  cranes = """
    \{"name": "Within the shelf", "x": 1000, "y": 3900, "ground": 100, "height": 45,
      "jib": \{"reach": 99}},
    \{"name": "To the shelf's edge", "x": 1000, "y": 3900, "ground": 100, "height": 45,
      "jib": \{"reach": 100}},
    \{"name": "On a bank", "x": 1000, "y": 150, "ground": 103, "height": 20,
      "jib": \{"reach": 60}}
    """
  check_report(level_field(surfaces, cranes).replace("metres", "feet"), """
    1. Within the shelf: clear. It stands 45 ft with a jib of 99 ft, and Shelf allows 45 ft.
    2. To the shelf's edge: clear. It stands 45 ft with a jib of 100 ft, and Cone allows 45 ft.
    3. On a bank: too tall by 23 ft. It stands 20 ft with a jib of 60 ft, and Strip allows -3 ft: the ground itself is too high. A jib of up to 49 ft would fit.
    3 obstacles: 2 clear, 1 too tall, 0 outside
    """)
}

test "a jib with one bearing, or two that point the same way, gets no report" with scenarios {
  bearings = each(`"from": 90`, `"from": 360, "to": 0`)
  with_tool(() => {
    write_file("field.json", level_field(usual_surfaces, """
      \{"name": "Crane", "x": 1000, "y": 300, "ground": 100, "height": 30,
        "jib": \{"reach": 60, {bearings}}}
      """))
    result = run_command("field.json")
    expect result.exit_code == 2 and result.stdout == ""
    expect result.stderr.starts_with(`heightmap: field.json: "obstacles[0].jib": `)
  })
}

// The option works with or without a map.
fn check_both_units(source: Str, expected: Str) {
  arguments = each(
    "--both-units field.json",
    "field.json --both-units",
    "field.json --both-units --out map.svg",
  )
  check_report(source, expected, arguments)
}

const quay = """
  \{"name": "Quay crane", "x": 1000, "y": 300, "ground": 100, "height": 32,
    "jib": \{"reach": 50}},
  \{"name": "Depot mast", "x": 1000, "y": 300, "ground": 104, "height": 20},
  \{"name": "Far mast", "x": 30000, "y": 30000, "ground": 100, "height": 120}
  """

test "--both-units gives feet after the figures that a builder acts on" with scenarios {
  check_both_units(level_field(usual_surfaces, quay), """
    1. Quay crane: too tall by 2 m (7 ft). It stands 32 m with a jib of 50 m, and Sides allows 30 m (98 ft). A jib of up to 40 m (131 ft) would fit.
    2. Depot mast: clear. It stands 20 m, and Sides allows 36 m (118 ft).
    3. Far mast: outside all the supplied surfaces. It stands 120 m.
    3 obstacles: 1 clear, 1 too tall, 1 outside
    """)
}

test "without --both-units, there are no brackets" with scenarios {
  check_report(
    level_field(usual_surfaces, quay),
    """
      1. Quay crane: too tall by 2 m. It stands 32 m with a jib of 50 m, and Sides allows 30 m. A jib of up to 40 m would fit.
      2. Depot mast: clear. It stands 20 m, and Sides allows 36 m.
      3. Far mast: outside all the supplied surfaces. It stands 120 m.
      3 obstacles: 1 clear, 1 too tall, 1 outside
      """,
    "field.json",
  )
}

test "--both-units gives metres after feet" with scenarios {
  obstacles = """
    \{"name": "Pier crane", "x": 1000, "y": 300, "ground": 100, "height": 32,
      "jib": \{"reach": 50}},
    \{"name": "Yard crane", "x": 1000, "y": 300, "ground": 100, "height": 26,
      "jib": \{"reach": 100, "from": 0, "to": 180}},
    \{"name": "Flagpole", "x": 1000, "y": 300, "ground": 100, "height": 12.5}
    """
  check_both_units(level_field(usual_surfaces, obstacles).replace("metres", "feet"), """
    1. Pier crane: too tall by 2 ft (1 m). It stands 32 ft with a jib of 50 ft, and Sides allows 30 ft (9 m). A jib of up to 40 ft (12 m) would fit.
    2. Yard crane: too tall by 6 ft (2 m). It stands 26 ft with a jib of 100 ft from 0 to 180 degrees, and Sides allows 20 ft (6 m). A jib of up to 70 ft (21 m) would fit.
    3. Flagpole: clear. It stands 12.5 ft, and Sides allows 40 ft (12 m).
    3 obstacles: 1 clear, 2 too tall, 0 outside
    """)
}

test "--both-units keeps a sign, and has no bracket for a mast alone" with scenarios {
  obstacles = """
    \{"name": "Hill mast", "x": 1000, "y": 2000, "ground": 147, "height": 11},
    \{"name": "Ridge pole", "x": 1000, "y": 2000, "ground": 145, "height": 4.5},
    \{"name": "At the limit", "x": 1000, "y": 300, "ground": 103, "height": 37,
      "jib": \{"reach": 70}}
    """
  check_both_units(level_field(usual_surfaces, obstacles), """
    1. Hill mast: too tall by 13 m (43 ft). It stands 11 m, and Shelf allows -2 m (-7 ft): the ground itself is too high.
    2. Ridge pole: too tall by 4.5 m (15 ft). It stands 4.5 m, and Shelf allows 0 m (0 ft).
    3. At the limit: too tall by 14 m (46 ft). It stands 37 m with a jib of 70 m, and Sides allows 23 m (75 ft). Only the mast would fit.
    3 obstacles: 0 clear, 3 too tall, 0 outside
    """)
}

test "metres that are a whole number of feet aren't rounded" with scenarios {
  obstacles = """
    \{"name": "Tower (north)", "x": 1000, "y": 2000, "ground": 119, "height": 384.048},
    \{"name": "Tower (south)", "x": 1000, "y": -2000, "ground": 119, "height": 381}
    """
  check_both_units(level_field(shelf_at(500), obstacles), """
    1. Tower (north): too tall by 3.048 m (10 ft). It stands 384.048 m, and Shelf allows 381 m (1250 ft).
    2. Tower (south): clear. It stands 381 m, and Shelf allows 381 m (1250 ft).
    2 obstacles: 1 clear, 1 too tall, 0 outside
    """)
}

test "feet that are a whole number of metres aren't rounded" with scenarios {
  obstacles = """
    \{"name": "Broadcast mast", "x": 1000, "y": 2000, "ground": 250, "height": 2500}
    """
  check_both_units(level_field(shelf_at(1500), obstacles).replace("metres", "feet"), """
    1. Broadcast mast: too tall by 1250 ft (381 m). It stands 2500 ft, and Shelf allows 1250 ft (381 m).
    1 obstacle: 0 clear, 1 too tall, 0 outside
    """)
}

test "a builder who acts on a bracket is on the safe side" with scenarios {
  obstacles = """
    \{"name": "Crane", "x": 1000, "y": 300, "ground": 100, "height": 33, "jib": \{"reach": 40}}
    """

  // These are 3.28, 104.99 and 114.83 feet.
  check_both_units(level_field(usual_surfaces, obstacles), """
    1. Crane: too tall by 1 m (4 ft). It stands 33 m with a jib of 40 m, and Sides allows 32 m (104 ft). A jib of up to 35 m (114 ft) would fit.
    1 obstacle: 0 clear, 1 too tall, 0 outside
    """)
}

test "--both-units reaches the saved sheet" with scenarios {
  with_tool(() => {
    write_file("field.json", level_field(usual_surfaces, quay))
    expect run_command("field.json --both-units --out map.svg").exit_code == 0
    drawing = read_file("map.svg") else panic("it wasn't saved")
    expect drawing.contains(">too tall by 2 m (7 ft)</text>")
    expect drawing.contains(">30 m (98 ft) allowed</text>")
  })
}

test "--both-units takes no other unit in the file" with scenarios {
  with_tool(() => {
    write_file("field.json", level_field(usual_surfaces, quay).replace("metres", "yards"))
    result = run_command("field.json --both-units")
    expect result.exit_code == 2 and result.stdout == "" and result.stderr.contains("metres")
  })
}

test "the help lists --both-units" with scenarios {
  with_tool(() => {
    expect run_command("--help").stdout.contains("  --both-units ")
  })
}

test "sides that list a ramp twice get no report" with scenarios {
  surfaces = """
    \{"kind": "strip", "name": "Strip", "runway": "09/27", "width": 280, "beyond_ends": 60},
    \{"kind": "ramp", "name": "Westerly", "end": "09", "offset": 60, "width": 280,
      "sections": [\{"length": 3000, "slope": "2%"}]},
    \{"kind": "ramp", "name": "Easterly", "end": "27", "offset": 60, "width": 280,
      "sections": [\{"length": 3000, "slope": "2%"}]},
    \{"kind": "sides", "name": "Sides", "of": ["Westerly", "Strip", "Westerly"],
      "slope": "1 in 7", "top": 145},
    {shelf_at(145)}
    """
  crane = `{"name": "Crane", "x": 2060, "y": 175, "ground": 104, "height": 40}`
  with_tool(() => {
    write_file("field.json", rising_field(surfaces, crane))
    expect run_command("field.json")
      == refused(`field.json: surface "Sides": "of" lists "Westerly" more than once`)
  })
}

test "a shelf that lists a runway twice is named, even if its cone comes first" with scenarios {
  surfaces = """
    \{"kind": "cone", "name": "Cone", "around": "Shelf", "slope": "5%", "top": 245},
    \{"kind": "shelf", "name": "Shelf", "runways": ["09/27", "09/27"], "radius": 4000,
      "elevation": 145}
    """
  with_tool(() => {
    write_file("field.json", rising_field(surfaces, ""))
    expect run_command("field.json")
      == refused(`field.json: surface "Shelf": "runways" lists "09/27" more than once`)

    write_file("field.json", marlow.replace(`["08/26", "14/32"]`, `["14/32", "14/32"]`))
    expect run_command("field.json")
      == refused(`field.json: surface "Inner horizontal": "runways" lists "14/32" more than once`)
  })
}

// The ramp is at 119.999999 at the jib's tip, and above the shelf over the mast.
test "a jib that finds a tied surface a millionth lower loses the unit, and is drawn"
    with scenarios {
  surfaces = """
    {shelf_at(120)},
    \{"kind": "ramp", "name": "Ramp", "end": "27", "width": 150, "elevation": 119.999,
      "sections": [\{"length": 900, "slope": "0.1%"}]}
    """
  crane = """
    \{"name": "Crane", "x": 2020.999, "y": 0, "ground": 100, "height": 20, "jib": \{"reach": 20}}
    """
  with_tool(() => {
    write_file("field.json", level_field(surfaces, crane))
    expect run_command("field.json --out map.svg").stdout.lines()[0]
      == "1. Crane: too tall by 1 m. It stands 20 m with a jib of 20 m, and Shelf allows 19 m. A jib of up to 19 m would fit."
    expect read_file("map.svg") is some(drawing)
      and drawing.contains("The limit is set 20 m from the mast, on a bearing of 270 degrees.")
  })
}

// Both approaches are at 115.3364855 over the first crane, halfway between two millionths.
test "the first of two ramps that coincide is named, and one that's a thousandth lower isn't tied"
    with scenarios {
  surfaces = """
    \{"kind": "ramp", "name": "Approach", "end": "27", "offset": 60, "width": 150,
      "sections": [\{"length": 3000, "slope": "3.33%"}]},
    \{"kind": "ramp", "name": "Inner approach", "end": "27", "offset": 60, "width": 120,
      "sections": [\{"length": 900, "slope": "3.33%"}]},
    \{"kind": "ramp", "name": "Lights", "end": "27", "offset": 60, "width": 10,
      "sections": [\{"length": 900, "slope": "3.33%"}], "elevation": 103.999}
    """
  obstacles = """
    \{"name": "Crane", "x": 2200.435, "y": 10, "ground": 100, "height": 30},
    \{"name": "Mast", "x": 2204.515, "y": -20, "ground": 100, "height": 15},
    \{"name": "Jib crane", "x": 2220.465, "y": 30, "ground": 100, "height": 30,
      "jib": \{"reach": 20}},
    \{"name": "Pole", "x": 2200.435, "y": 0, "ground": 100, "height": 12}
    """
  check_report(rising_field(surfaces, obstacles), """
    1. Crane: too tall by 15 m. It stands 30 m, and Approach allows 15 m.
    2. Mast: clear. It stands 15 m, and Approach allows 15 m.
    3. Jib crane: too tall by 15 m. It stands 30 m with a jib of 20 m, and Approach allows 15 m.
    4. Pole: clear. It stands 12 m, and Lights allows 15 m.
    4 obstacles: 2 clear, 2 too tall, 0 outside
    """)
}
