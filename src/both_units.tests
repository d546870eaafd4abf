// What --both-units adds to the report and the sheet. figures.tests has the rounding of one figure.
import random
import server/scenarios { read_file, run_command, write_file }
import ./command { check_report, with_tool }
import ./reading
import ./report { report }
import ./samples { level_field, marlow, shelf_at, usual_surfaces }
import ./sheet { draw }

// The option works with or without a map.
fn check_both_units(source: Str, expected: Str) {
  arguments = each(
    "--both-units field.json",
    "field.json --both-units",
    "field.json --both-units --out map.svg",
  )
  check_report(source, expected, arguments)
}

const quay = """
  \{"name": "Quay crane", "x": 1000, "y": 300, "ground": 100, "height": 32,
    "jib": \{"reach": 50}},
  \{"name": "Depot mast", "x": 1000, "y": 300, "ground": 104, "height": 20},
  \{"name": "Far mast", "x": 30000, "y": 30000, "ground": 100, "height": 120}
  """

test "--both-units gives feet after the figures that a builder acts on" with scenarios {
  check_both_units(level_field(usual_surfaces, quay), """
    1. Quay crane: too tall by 2 m (7 ft). It stands 32 m with a jib of 50 m, and Sides allows 30 m (98 ft). A jib of up to 40 m (131 ft) would fit.
    2. Depot mast: clear. It stands 20 m, and Sides allows 36 m (118 ft).
    3. Far mast: outside all the supplied surfaces. It stands 120 m.
    3 obstacles: 1 clear, 1 too tall, 1 outside
    """)
}

test "without --both-units, there are no brackets" with scenarios {
  check_report(
    level_field(usual_surfaces, quay),
    """
      1. Quay crane: too tall by 2 m. It stands 32 m with a jib of 50 m, and Sides allows 30 m. A jib of up to 40 m would fit.
      2. Depot mast: clear. It stands 20 m, and Sides allows 36 m.
      3. Far mast: outside all the supplied surfaces. It stands 120 m.
      3 obstacles: 1 clear, 1 too tall, 1 outside
      """,
    "field.json",
  )
}

test "--both-units gives metres after feet" with scenarios {
  obstacles = """
    \{"name": "Pier crane", "x": 1000, "y": 300, "ground": 100, "height": 32,
      "jib": \{"reach": 50}},
    \{"name": "Yard crane", "x": 1000, "y": 300, "ground": 100, "height": 26,
      "jib": \{"reach": 100, "from": 0, "to": 180}},
    \{"name": "Flagpole", "x": 1000, "y": 300, "ground": 100, "height": 12.5}
    """
  check_both_units(level_field(usual_surfaces, obstacles).replace("metres", "feet"), """
    1. Pier crane: too tall by 2 ft (1 m). It stands 32 ft with a jib of 50 ft, and Sides allows 30 ft (9 m). A jib of up to 40 ft (12 m) would fit.
    2. Yard crane: too tall by 6 ft (2 m). It stands 26 ft with a jib of 100 ft from 0 to 180 degrees, and Sides allows 20 ft (6 m). A jib of up to 70 ft (21 m) would fit.
    3. Flagpole: clear. It stands 12.5 ft, and Sides allows 40 ft (12 m).
    3 obstacles: 1 clear, 2 too tall, 0 outside
    """)
}

test "--both-units keeps a sign, and has no bracket for a mast alone" with scenarios {
  obstacles = """
    \{"name": "Hill mast", "x": 1000, "y": 2000, "ground": 147, "height": 11},
    \{"name": "Ridge pole", "x": 1000, "y": 2000, "ground": 145, "height": 4.5},
    \{"name": "At the limit", "x": 1000, "y": 300, "ground": 103, "height": 37,
      "jib": \{"reach": 70}}
    """
  check_both_units(level_field(usual_surfaces, obstacles), """
    1. Hill mast: too tall by 13 m (43 ft). It stands 11 m, and Shelf allows -2 m (-7 ft): the ground itself is too high.
    2. Ridge pole: too tall by 4.5 m (15 ft). It stands 4.5 m, and Shelf allows 0 m (0 ft).
    3. At the limit: too tall by 14 m (46 ft). It stands 37 m with a jib of 70 m, and Sides allows 23 m (75 ft). Only the mast would fit.
    3 obstacles: 0 clear, 3 too tall, 0 outside
    """)
}

test "--both-units works below the datum, beyond a slanting runway" with scenarios {
  runways = """
    \{"name": "04/22", "ends": [\{"name": "04", "x": 110000, "y": 480000, "elevation": -4},
      \{"name": "22", "x": 111800, "y": 482400, "elevation": -4}]}
    """
  surfaces = """
    \{"kind": "ramp", "name": "Approach", "end": "22", "offset": 60, "width": 300,
      "sections": [\{"length": 3000, "slope": "2%"}]}
    """
  obstacles = """
    \{"name": "Lamp", "x": 111896, "y": 482528, "ground": -4.5, "height": 3},
    \{"name": "Polder crane", "x": 112817, "y": 483756, "ground": -4, "height": 32,
      "jib": \{"reach": 60}}
    """
  check_both_units(samples.field_with(runways, surfaces, obstacles), """
    1. Lamp: too tall by 1 m (4 ft). It stands 3 m, and Approach allows 2 m (6 ft).
    2. Polder crane: too tall by 1 m (4 ft). It stands 32 m with a jib of 60 m, and Approach allows 31 m (101 ft). A jib of up to 35 m (114 ft) would fit.
    2 obstacles: 0 clear, 2 too tall, 0 outside
    """)
}

test "metres that are a whole number of feet aren't rounded" with scenarios {
  obstacles = """
    \{"name": "Tower (north)", "x": 1000, "y": 2000, "ground": 119, "height": 384.048},
    \{"name": "Tower (south)", "x": 1000, "y": -2000, "ground": 119, "height": 381}
    """
  check_both_units(level_field(shelf_at(500), obstacles), """
    1. Tower (north): too tall by 3.048 m (10 ft). It stands 384.048 m, and Shelf allows 381 m (1250 ft).
    2. Tower (south): clear. It stands 381 m, and Shelf allows 381 m (1250 ft).
    2 obstacles: 1 clear, 1 too tall, 0 outside
    """)
}

test "feet that are a whole number of metres aren't rounded" with scenarios {
  obstacles = """
    \{"name": "Broadcast mast", "x": 1000, "y": 2000, "ground": 250, "height": 2500}
    """
  check_both_units(level_field(shelf_at(1500), obstacles).replace("metres", "feet"), """
    1. Broadcast mast: too tall by 1250 ft (381 m). It stands 2500 ft, and Shelf allows 1250 ft (381 m).
    1 obstacle: 0 clear, 1 too tall, 0 outside
    """)
}

test "a builder who acts on a bracket is on the safe side" with scenarios {
  obstacles = """
    \{"name": "Crane", "x": 1000, "y": 300, "ground": 100, "height": 33, "jib": \{"reach": 40}}
    """

  // These are 3.28, 104.99 and 114.83 feet.
  check_both_units(level_field(usual_surfaces, obstacles), """
    1. Crane: too tall by 1 m (4 ft). It stands 33 m with a jib of 40 m, and Sides allows 32 m (104 ft). A jib of up to 35 m (114 ft) would fit.
    1 obstacle: 0 clear, 1 too tall, 0 outside
    """)
}

test "--both-units reaches the saved sheet" with scenarios {
  with_tool(() => {
    write_file("field.json", level_field(usual_surfaces, quay))
    expect run_command("field.json --both-units --out map.svg").exit_code == 0
    drawing = read_file("map.svg") else panic("it wasn't saved")
    expect drawing.contains(">too tall by 2 m (7 ft)</text>")
    expect drawing.contains(">30 m (98 ft) allowed</text>")
  })
}

test "--both-units takes no other unit in the file" with scenarios {
  with_tool(() => {
    write_file("field.json", level_field(usual_surfaces, quay).replace("metres", "yards"))
    result = run_command("field.json --both-units")
    expect result.exit_code == 2 and result.stdout == "" and result.stderr.contains("metres")
  })
}

test "the help lists --both-units" with scenarios {
  with_tool(() => {
    expect run_command("--help").stdout.contains("  --both-units ")
  })
}

// Takes out each bracket such as " (98 ft)".
fn without_conversions(text: Str) -> Text {
  parts = text.split_text(" (").list()
  var kept = copy parts[0]
  for part in parts[1..] {
    (inside, after) = part.cut(')')
    (figure, unit) = inside.cut(' ')
    if figure.to_int() is not none and (unit == "m" or unit == "ft") and after is some(rest) {
      kept.add(rest)
    } else {
      kept.add(" ({part}")
    }
  }

  kept
}

test "both units only add a bracket to each excess, allowed height and jib that fits" (seed: u32) {
  var rng = random.new(seed)
  field = reading.read_airfield(samples.with_cranes(edit rng, 20))
  own = report(field, field.findings(), :own)
  both = report(field, field.findings(), :both)
  expect without_conversions(both) == own
  expect both.count("(") == own.count("too tall by") + own.count("allows") + own.count("up to")
}

test "both units add brackets to the side views, and change nothing else on the sheet" {
  field = reading.read_airfield(marlow.replace("metres", each("metres", "feet")))
  own = draw(field, field.findings(), none, :own)
  both = draw(field, field.findings(), none, :both)
  expect both.cut_text(">Side views<").0 == own.cut_text(">Side views<").0
  expect without_conversions(both) == own

  // There are three excesses, five allowed heights and their marks, and one jib.
  expect both.count(" (") == own.count(" (") + 14
}
