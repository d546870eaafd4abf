import server/scenarios { CommandResult, read_file, run_command, start_command, write_file }
import ./command { check_report, marlow_report, refused, with_tool }
import ./samples { level_field, marlow, rising_field, shelf_at, usual_surfaces }

test "each obstacle has one line" with scenarios {
  with_tool(() => {
    expect run_command("marlow.json") == CommandResult { stdout: marlow_report }
  })
}

test "ground that's above a surface is pointed out, in the file's unit" with scenarios {
  with_tool(() => {
    write_file(
      "hill.json",
      marlow.replace(`"ground": 88`, `"ground": 147.5`).replace("metres", "feet"),
    )
    expect run_command("hill.json").stdout.lines()[2]
      == "3. Hospital crane: too tall by 60 ft. It stands 57 ft, and Inner horizontal allows -3 ft: the ground itself is too high."
  })
}

test "a file that's missing or mistaken gets no report" with scenarios {
  with_tool(() => {
    expect run_command("none.json") == CommandResult {
      exit_code: 2,
      stderr: "heightmap: \"none.json\": no such file or folder\n",
    }

    write_file("bad.json", marlow.replace(`"ground": 88, `, ""))
    expect run_command("bad.json") == CommandResult {
      exit_code: 2,
      stderr: "heightmap: bad.json: \"obstacles[2].ground\": is needed\n",
    }
  })
}

test "a report that can't be printed is a failure" with scenarios {
  with_tool(() => {
    tool = start_command("marlow.json")
    tool.close_output()
    expect tool.wait_for_exit(10s) == 3
    expect tool.stderr().starts_with("heightmap: the report is incomplete: ")
  })
}

// The option works with or without a map.
fn check_both_units(source: Str, expected: Str) {
  arguments = each(
    "--both-units field.json",
    "field.json --both-units",
    "field.json --both-units --out map.svg",
  )
  check_report(source, expected, arguments)
}

const quay = """
  \{"name": "Quay crane", "x": 1000, "y": 300, "ground": 100, "height": 32,
    "jib": \{"reach": 50}},
  \{"name": "Depot mast", "x": 1000, "y": 300, "ground": 104, "height": 20},
  \{"name": "Far mast", "x": 30000, "y": 30000, "ground": 100, "height": 120}
  """

test "--both-units gives feet after the figures that a builder acts on" with scenarios {
  check_both_units(level_field(usual_surfaces, quay), """
    1. Quay crane: too tall by 2 m (7 ft). It stands 32 m with a jib of 50 m, and Sides allows 30 m (98 ft). A jib of up to 40 m (131 ft) would fit.
    2. Depot mast: clear. It stands 20 m, and Sides allows 36 m (118 ft).
    3. Far mast: outside all the supplied surfaces. It stands 120 m.
    3 obstacles: 1 clear, 1 too tall, 1 outside
    """)
}

test "without --both-units, there are no brackets" with scenarios {
  check_report(
    level_field(usual_surfaces, quay),
    """
      1. Quay crane: too tall by 2 m. It stands 32 m with a jib of 50 m, and Sides allows 30 m. A jib of up to 40 m would fit.
      2. Depot mast: clear. It stands 20 m, and Sides allows 36 m.
      3. Far mast: outside all the supplied surfaces. It stands 120 m.
      3 obstacles: 1 clear, 1 too tall, 1 outside
      """,
    "field.json",
  )
}

test "--both-units gives metres after feet" with scenarios {
  obstacles = """
    \{"name": "Pier crane", "x": 1000, "y": 300, "ground": 100, "height": 32,
      "jib": \{"reach": 50}},
    \{"name": "Yard crane", "x": 1000, "y": 300, "ground": 100, "height": 26,
      "jib": \{"reach": 100, "from": 0, "to": 180}},
    \{"name": "Flagpole", "x": 1000, "y": 300, "ground": 100, "height": 12.5}
    """
  check_both_units(level_field(usual_surfaces, obstacles).replace("metres", "feet"), """
    1. Pier crane: too tall by 2 ft (1 m). It stands 32 ft with a jib of 50 ft, and Sides allows 30 ft (9 m). A jib of up to 40 ft (12 m) would fit.
    2. Yard crane: too tall by 6 ft (2 m). It stands 26 ft with a jib of 100 ft from 0 to 180 degrees, and Sides allows 20 ft (6 m). A jib of up to 70 ft (21 m) would fit.
    3. Flagpole: clear. It stands 12.5 ft, and Sides allows 40 ft (12 m).
    3 obstacles: 1 clear, 2 too tall, 0 outside
    """)
}

test "--both-units keeps a sign, and has no bracket for a mast alone" with scenarios {
  obstacles = """
    \{"name": "Hill mast", "x": 1000, "y": 2000, "ground": 147, "height": 11},
    \{"name": "Ridge pole", "x": 1000, "y": 2000, "ground": 145, "height": 4.5},
    \{"name": "At the limit", "x": 1000, "y": 300, "ground": 103, "height": 37,
      "jib": \{"reach": 70}}
    """
  check_both_units(level_field(usual_surfaces, obstacles), """
    1. Hill mast: too tall by 13 m (43 ft). It stands 11 m, and Shelf allows -2 m (-7 ft): the ground itself is too high.
    2. Ridge pole: too tall by 4.5 m (15 ft). It stands 4.5 m, and Shelf allows 0 m (0 ft).
    3. At the limit: too tall by 14 m (46 ft). It stands 37 m with a jib of 70 m, and Sides allows 23 m (75 ft). Only the mast would fit.
    3 obstacles: 0 clear, 3 too tall, 0 outside
    """)
}

test "metres that are a whole number of feet aren't rounded" with scenarios {
  obstacles = """
    \{"name": "Tower (north)", "x": 1000, "y": 2000, "ground": 119, "height": 384.048},
    \{"name": "Tower (south)", "x": 1000, "y": -2000, "ground": 119, "height": 381}
    """
  check_both_units(level_field(shelf_at(500), obstacles), """
    1. Tower (north): too tall by 3.048 m (10 ft). It stands 384.048 m, and Shelf allows 381 m (1250 ft).
    2. Tower (south): clear. It stands 381 m, and Shelf allows 381 m (1250 ft).
    2 obstacles: 1 clear, 1 too tall, 0 outside
    """)
}

test "feet that are a whole number of metres aren't rounded" with scenarios {
  obstacles = """
    \{"name": "Broadcast mast", "x": 1000, "y": 2000, "ground": 250, "height": 2500}
    """
  check_both_units(level_field(shelf_at(1500), obstacles).replace("metres", "feet"), """
    1. Broadcast mast: too tall by 1250 ft (381 m). It stands 2500 ft, and Shelf allows 1250 ft (381 m).
    1 obstacle: 0 clear, 1 too tall, 0 outside
    """)
}

test "a builder who acts on a bracket is on the safe side" with scenarios {
  obstacles = """
    \{"name": "Crane", "x": 1000, "y": 300, "ground": 100, "height": 33, "jib": \{"reach": 40}}
    """

  // These are 3.28, 104.99 and 114.83 feet.
  check_both_units(level_field(usual_surfaces, obstacles), """
    1. Crane: too tall by 1 m (4 ft). It stands 33 m with a jib of 40 m, and Sides allows 32 m (104 ft). A jib of up to 35 m (114 ft) would fit.
    1 obstacle: 0 clear, 1 too tall, 0 outside
    """)
}

test "--both-units reaches the saved sheet" with scenarios {
  with_tool(() => {
    write_file("field.json", level_field(usual_surfaces, quay))
    expect run_command("field.json --both-units --out map.svg").exit_code == 0
    drawing = read_file("map.svg") else panic("it wasn't saved")
    expect drawing.contains(">too tall by 2 m (7 ft)</text>")
    expect drawing.contains(">30 m (98 ft) allowed</text>")
  })
}

test "--both-units takes no other unit in the file" with scenarios {
  with_tool(() => {
    write_file("field.json", level_field(usual_surfaces, quay).replace("metres", "yards"))
    result = run_command("field.json --both-units")
    expect result.exit_code == 2 and result.stdout == "" and result.stderr.contains("metres")
  })
}

test "the help lists --both-units" with scenarios {
  with_tool(() => {
    expect run_command("--help").stdout.contains("  --both-units ")
  })
}

test "sides that list a ramp twice get no report" with scenarios {
  surfaces = """
    \{"kind": "strip", "name": "Strip", "runway": "09/27", "width": 280, "beyond_ends": 60},
    \{"kind": "ramp", "name": "Westerly", "end": "09", "offset": 60, "width": 280,
      "sections": [\{"length": 3000, "slope": "2%"}]},
    \{"kind": "ramp", "name": "Easterly", "end": "27", "offset": 60, "width": 280,
      "sections": [\{"length": 3000, "slope": "2%"}]},
    \{"kind": "sides", "name": "Sides", "of": ["Westerly", "Strip", "Westerly"],
      "slope": "1 in 7", "top": 145},
    {shelf_at(145)}
    """
  crane = `{"name": "Crane", "x": 2060, "y": 175, "ground": 104, "height": 40}`
  with_tool(() => {
    write_file("field.json", rising_field(surfaces, crane))
    expect run_command("field.json")
      == refused(`field.json: surface "Sides": "of" lists "Westerly" more than once`)
  })
}

test "a shelf that lists a runway twice is named, even if its cone comes first" with scenarios {
  surfaces = """
    \{"kind": "cone", "name": "Cone", "around": "Shelf", "slope": "5%", "top": 245},
    \{"kind": "shelf", "name": "Shelf", "runways": ["09/27", "09/27"], "radius": 4000,
      "elevation": 145}
    """
  with_tool(() => {
    write_file("field.json", rising_field(surfaces, ""))
    expect run_command("field.json")
      == refused(`field.json: surface "Shelf": "runways" lists "09/27" more than once`)

    write_file("field.json", marlow.replace(`["08/26", "14/32"]`, `["14/32", "14/32"]`))
    expect run_command("field.json")
      == refused(`field.json: surface "Inner horizontal": "runways" lists "14/32" more than once`)
  })
}
