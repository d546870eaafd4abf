// Which surface is named where several are equal by the file's figures, though each is worked out
// by different arithmetic.
import random { Rng }
import server/scenarios { read_file, run_command, write_file }
import ./airfield { Airfield }
import ./command { check_report, with_tool }
import ./measures { Amount }
import ./samples { level_field, rising_field, shelf_at }
import ./transect { Transect }

fn thousandths(count: Int) -> Amount { Amount.units(count) }

// Ramps of different lengths and a cone, which are one slope along the centre line beyond end B.
// The slopes and places often put an elevation halfway between two millionths. The first runway
// only sets the origin, from which the other can be as far as the file allows.
fn tied_field(edit rng: Rng) -> Airfield {
  slope = ["3.33%", "2.5%", "6.667%", "1.25%", "999.99%"][rng.below(5)]
  (east, north) = [(5, 0), (0, -5), (3, 4), (-4, 3)][rng.below(4)]
  start = [0, 5_620_000, 99_000_000][rng.below(3)]
  elevation = thousandths(rng.between(-50_000, 2_000_000))

  var surfaces = List.filled_by(3, index => """
    \{"kind": "ramp", "name": "Ramp {index}", "end": "B", "offset": 60, "width": {rng.between(100, 300)},
      "sections": [\{"length": {thousandths(rng.between(1000, 900_000))}, "slope": "{slope}"},
        \{"length": {rng.between(900, 15_000)}, "slope": "{slope}"}]}
    """)
  surfaces.push("""
    \{"kind": "cone", "name": "Cone", "around": "Shelf", "slope": "{slope}", "width": 900}
    """)
  rng.shuffle(edit surfaces)

  obstacles = List.filled_by(40, index => {
    steps = rng.between(40_000, 120_000)
    jib = ["", `, "jib": {"reach": 20}`, `, "jib": {"reach": 62.5}`][rng.below(3)]
    """
      \{"name": "Crane {index}", "x": {thousandths(start * 1000 + east * steps)},
        "y": {thousandths(start * 1000 + north * steps)}, "ground": 0, "height": 30{jib}}
      """
  })

  samples.read("""
    \{"name": "Ties", "unit": "metres", "runways": [
      \{"name": "Origin", "ends": [\{"name": "C", "x": {-start - 9000}, "y": {-start}, "elevation": 0},
        \{"name": "D", "x": {-start - 8000}, "y": {-start}, "elevation": 0}]},
      \{"name": "R", "ends": [
        \{"name": "A", "x": {start - east * 360}, "y": {start - north * 360}, "elevation": 0},
        \{"name": "B", "x": {start}, "y": {start}, "elevation": {elevation}}]}],
     "surfaces": [{surfaces.join(", ")},
      \{"kind": "shelf", "name": "Shelf", "runways": ["R"], "radius": 60, "elevation": {elevation}}],
     "obstacles": [{obstacles.join(", ")}]}
    """)
}

test "the first of equal surfaces is named, and allows no more than any of them alone" (seed: u32) {
  set_time_limit(120s)
  var rng = random.new(seed)
  field = tied_field(edit rng)
  alone = field.surfaces[..4].map(surface => Airfield { ..field, surfaces: [surface] })
  for obstacle in field.obstacles {
    limit = field.verdict(obstacle).limit() else panic("it's under the slope")
    expect limit.surface == 0
    for other in alone {
      expect other.verdict(obstacle).limit() is some(own)
        and limit.level <= own.level
        and limit.allowed <= own.allowed
    }
  }
}

fn check_tied_stretch(seed: u32) {
  var rng = random.new(seed)
  field = tied_field(edit rng)
  place = field.obstacles[0].place
  runs = Transect.from_runway(field, field.nearest_runway(place), place).governing()

  // The shelf is over the ground between the runway and the slope.
  expect runs.map(run => run.surface) == [4, 0]
}

test "a side view gives the whole of a tied stretch to the first surface" (seed: u32) {
  check_tied_stretch(seed)
}

test "equal slopes tie even where they're so steep and far that they round two millionths apart" {
  check_tied_stretch(4_202_258_387)
}

// Both approaches are at 115.3364855 over the first crane, halfway between two millionths.
test "the first of two ramps that coincide is named, and one that's a thousandth lower isn't tied"
    with scenarios {
  surfaces = """
    \{"kind": "ramp", "name": "Approach", "end": "27", "offset": 60, "width": 150,
      "sections": [\{"length": 3000, "slope": "3.33%"}]},
    \{"kind": "ramp", "name": "Inner approach", "end": "27", "offset": 60, "width": 120,
      "sections": [\{"length": 900, "slope": "3.33%"}]},
    \{"kind": "ramp", "name": "Lights", "end": "27", "offset": 60, "width": 10,
      "sections": [\{"length": 900, "slope": "3.33%"}], "elevation": 103.999}
    """
  obstacles = """
    \{"name": "Crane", "x": 2200.435, "y": 10, "ground": 100, "height": 30},
    \{"name": "Mast", "x": 2204.515, "y": -20, "ground": 100, "height": 15},
    \{"name": "Jib crane", "x": 2220.465, "y": 30, "ground": 100, "height": 30,
      "jib": \{"reach": 20}},
    \{"name": "Pole", "x": 2200.435, "y": 0, "ground": 100, "height": 12}
    """
  check_report(rising_field(surfaces, obstacles), """
    1. Crane: too tall by 15 m. It stands 30 m, and Approach allows 15 m.
    2. Mast: clear. It stands 15 m, and Approach allows 15 m.
    3. Jib crane: too tall by 15 m. It stands 30 m with a jib of 20 m, and Approach allows 15 m.
    4. Pole: clear. It stands 12 m, and Lights allows 15 m.
    4 obstacles: 2 clear, 2 too tall, 0 outside
    """)
}

test "the first surface wins a tie between places, and the reach follows a remark on the ground"
    with scenarios {
  surfaces = """
    \{"kind": "cone", "name": "Cone", "around": "Shelf", "slope": "5%", "top": 245},
    \{"kind": "shelf", "name": "Shelf", "runways": ["09/27"], "radius": 4000, "elevation": 145},
    \{"kind": "strip", "name": "Strip", "runway": "09/27", "width": 200, "beyond_ends": 60}
    """
  cranes = """
    \{"name": "Within the shelf", "x": 1000, "y": 3900, "ground": 100, "height": 45,
      "jib": \{"reach": 99}},
    \{"name": "To the shelf's edge", "x": 1000, "y": 3900, "ground": 100, "height": 45,
      "jib": \{"reach": 100}},
    \{"name": "On a bank", "x": 1000, "y": 150, "ground": 103, "height": 20,
      "jib": \{"reach": 60}}
    """
  check_report(level_field(surfaces, cranes).replace("metres", "feet"), """
    1. Within the shelf: clear. It stands 45 ft with a jib of 99 ft, and Shelf allows 45 ft.
    2. To the shelf's edge: clear. It stands 45 ft with a jib of 100 ft, and Cone allows 45 ft.
    3. On a bank: too tall by 23 ft. It stands 20 ft with a jib of 60 ft, and Strip allows -3 ft: the ground itself is too high. A jib of up to 49 ft would fit.
    3 obstacles: 2 clear, 1 too tall, 0 outside
    """)
}

// The ramp is at 119.999999 at the jib's tip, and above the shelf over the mast.
test "a jib that finds a tied surface a millionth lower loses the unit, and is drawn"
    with scenarios {
  surfaces = """
    {shelf_at(120)},
    \{"kind": "ramp", "name": "Ramp", "end": "27", "width": 150, "elevation": 119.999,
      "sections": [\{"length": 900, "slope": "0.1%"}]}
    """
  crane = """
    \{"name": "Crane", "x": 2020.999, "y": 0, "ground": 100, "height": 20, "jib": \{"reach": 20}}
    """
  with_tool(() => {
    write_file("field.json", level_field(surfaces, crane))
    expect run_command("field.json --out map.svg").stdout.lines()[0]
      == "1. Crane: too tall by 1 m. It stands 20 m with a jib of 20 m, and Shelf allows 19 m. A jib of up to 19 m would fit."
    expect read_file("map.svg") is some(drawing)
      and drawing.contains("The limit is set 20 m from the mast, on a bearing of 270 degrees.")
  })
}
