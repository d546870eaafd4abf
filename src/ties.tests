// Surfaces that are equal by the file's figures, though each is worked out by different arithmetic.
import random { Rng }
import ./airfield { Airfield }
import ./measures { Amount }
import ./samples
import ./section

fn thousandths(count: Int) -> Amount { Amount.units(count) }

// Ramps of different lengths and a cone, which are one slope along the centre line beyond end B.
// The slopes and places often put an elevation halfway between two millionths. The first runway
// only sets the origin, from which the other can be as far as the file allows.
fn tied_field(edit rng: Rng) -> Airfield {
  slope = ["3.33%", "2.5%", "6.667%", "1.25%", "999.99%"][rng.below(5)]
  (east, north) = [(5, 0), (0, -5), (3, 4), (-4, 3)][rng.below(4)]
  start = [0, 5_620_000, 99_000_000][rng.below(3)]
  elevation = thousandths(rng.between(-50_000, 2_000_000))

  var surfaces = List.filled_by(3, index => """
    \{"kind": "ramp", "name": "Ramp {index}", "end": "B", "offset": 60, "width": {rng.between(100, 300)},
      "sections": [\{"length": {thousandths(rng.between(1000, 900_000))}, "slope": "{slope}"},
        \{"length": {rng.between(900, 15_000)}, "slope": "{slope}"}]}
    """)
  surfaces.push("""
    \{"kind": "cone", "name": "Cone", "around": "Shelf", "slope": "{slope}", "width": 900}
    """)
  rng.shuffle(edit surfaces)

  obstacles = List.filled_by(40, index => {
    steps = rng.between(40_000, 120_000)
    jib = ["", `, "jib": {"reach": 20}`, `, "jib": {"reach": 62.5}`][rng.below(3)]
    """
      \{"name": "Crane {index}", "x": {thousandths(start * 1000 + east * steps)},
        "y": {thousandths(start * 1000 + north * steps)}, "ground": 0, "height": 30{jib}}
      """
  })

  samples.read("""
    \{"name": "Ties", "unit": "metres", "runways": [
      \{"name": "Origin", "ends": [\{"name": "C", "x": {-start - 9000}, "y": {-start}, "elevation": 0},
        \{"name": "D", "x": {-start - 8000}, "y": {-start}, "elevation": 0}]},
      \{"name": "R", "ends": [
        \{"name": "A", "x": {start - east * 360}, "y": {start - north * 360}, "elevation": 0},
        \{"name": "B", "x": {start}, "y": {start}, "elevation": {elevation}}]}],
     "surfaces": [{surfaces.join(", ")},
      \{"kind": "shelf", "name": "Shelf", "runways": ["R"], "radius": 60, "elevation": {elevation}}],
     "obstacles": [{obstacles.join(", ")}]}
    """)
}

test "the first of equal surfaces is named, and allows no more than any of them alone" (seed: u32) {
  set_time_limit(120s)
  var rng = random.new(seed)
  field = tied_field(edit rng)
  alone = field.surfaces[..4].map(surface => Airfield { ..field, surfaces: [surface] })
  for obstacle in field.obstacles {
    limit = field.verdict(obstacle).limit() else panic("it's under the slope")
    expect limit.surface == 0
    for other in alone {
      expect other.verdict(obstacle).limit() is some(own)
        and limit.level <= own.level
        and limit.allowed <= own.allowed
    }
  }
}

fn check_tied_stretch(seed: u32) {
  var rng = random.new(seed)
  field = tied_field(edit rng)
  runs = section.through(field, field.obstacles[0].place).governing()

  // The shelf is over the ground between the runway and the slope.
  expect runs.map(run => run.surface) == [4, 0]
}

test "a side view gives the whole of a tied stretch to the first surface" (seed: u32) {
  check_tied_stretch(seed)
}

test "equal slopes tie even where they're so steep and far that they round two millionths apart" {
  check_tied_stretch(4_202_258_387)
}
