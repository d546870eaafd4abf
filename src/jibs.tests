// The verdicts on cranes with jibs. Random ones are checked against the plain model, which works
// one place at a time, and then the command is run on some that were worked out by hand.
import random { Rng }
import server/scenarios { run_command, write_file }
import ./airfield { Airfield, Finding, Obstacle }
import ./command { check_report, with_tool }
import ./form { Form }
import ./geometry { Point }
import ./measures { Bearing, Length, float }
import ./model
import ./reading
import ./samples { Site, level_field, usual_surfaces }
import ./swings { Jib, Swing }

// No surface that the model has over this place is missed, or taken to be higher than it is there.
fn check_place(written: Form, levels: [measures.Level?], x: F64, y: F64) {
  for index, surface in written.surfaces {
    elevation = model.elevation(written, surface, x, y) else continue
    expect levels[index] is some(level) and F64(level) <= elevation * 1e6 + 0.51
  }
}

test "no surface is lower anywhere in a swing than the level that it's judged by" (seed: u32) {
  set_time_limit(120s)
  var rng = random.new(seed)
  site = Site(samples.with_cranes(edit rng, 4))
  for index, crane in site.written.obstacles {
    jib = crane.jib else panic("it has a jib")
    levels = site.field.levels_over(site.field.obstacles[index])
    for turned in [0.0, 1.0] + List.filled_by(16, _ => rng.float()) {
      for out in [rng.float(), 1.0] {
        (x, y) = model.under_jib(crane, jib, turned, out)
        check_place(site.written, levels, x, y)
      }
    }
  }
}

// Trying places in a swing would seldom hit an edge or a corner. So this starts from a place that's
// often on one, and sets up a crane that only just reaches it.
test "a swing that only just takes in a place meets every surface there" (seed: u32) {
  set_time_limit(120s)
  var rng = random.new(seed)
  site = Site(samples.with_cranes(edit rng, 30))
  for target in site.written.obstacles {
    away = Point { x: F64(rng.between(-4, 4)), y: F64(rng.between(-4, 4)) }.times(30.0)
    bearing = away.x.atan2(away.y).to_degrees() * 1000.0 + 360_000.0
    [before, after, reach] = [
      bearing.floor(),
      bearing.ceil(),
      (away.length() * 1000.0).ceil(),
    ].filter_map(whole => whole.to_int()) else panic("they're finite")
    jib = Jib {
      reach: Length.units(reach + [0, 0, 50_000][rng.below(3)]),
      from: Bearing.units((before - [0, 1, 100_000][rng.below(3)]) % 360_000),
      to: Bearing.units((after + [1, 100_000][rng.below(2)]) % 360_000),
    }

    place = Point { x: float(target.x), y: float(target.y) }
    mast = place.minus(site.field.origin).minus(away)
    crane = Obstacle { name: "Crane", place: mast, ground: 0, height: 0, jib }
    check_place(site.written, site.field.levels_over(crane), place.x, place.y)
  }
}

test "each level that a crane is judged by is the model's, at a place in its swing" (seed: u32) {
  var rng = random.new(seed)
  site = Site(samples.with_cranes(edit rng, 10))
  for number, crane in site.written.obstacles {
    jib = crane.jib else panic("it has a jib")
    obstacle = site.field.obstacles[number]
    for index, found in site.field.levels_over(obstacle) {
      level = found else continue
      Point { x, y } =
        site.field.surfaces[index].lowest_place(Swing(obstacle.place, jib)).plus(site.field.origin)
      expect model.is_in_swing(crane, jib, x, y, 0.000_002)
      expect model.elevation(site.written, site.written.surfaces[index], x, y) is some(elevation)
        and F64(level).is_near(elevation * 1e6, 0.51)
    }
  }
}

// The jib made longer, or wider at one end or the other, or free to turn right round.
fn grown(jib: Jib, edit rng: Rng) -> List<Jib> {
  step = [1, 1000, 15_000, 90_000][rng.below(4)]
  longer = Jib { ..jib, reach: Length.units(jib.reach.units + step) }
  (some(from), some(to)) = (jib.from, jib.to) else return [longer]
  free = Jib { ..jib, from: none, to: none }
  if (from.units - to.units).floor_mod(360_000) <= step { return [longer, free] }
  [
    longer,
    free,
    Jib { ..jib, from: Bearing.units((from.units - step).floor_mod(360_000)) },
    Jib { ..jib, to: Bearing.units((to.units + step) % 360_000) },
  ]
}

test "a longer jib or a wider swing never allows more height" (seed: u32) {
  var rng = random.new(seed)
  field = samples.read(samples.with_cranes(edit rng, 20))
  for crane in field.obstacles {
    limit = field.verdict(crane).limit() else continue
    for jib in grown(crane.jib else panic("it has a jib"), edit rng) {
      expect field.verdict(Obstacle { ..crane, jib }).limit() is some(after)
        and after.allowed <= limit.allowed
    }
  }
}

fn is_too_tall(field: Airfield, crane: Obstacle) -> Bool { field.verdict(crane) is :too_tall(_, _) }

test "the stated excess and the stated reach each make a crane fit, and no longer jib does" (
  seed: u32,
) {
  var rng = random.new(seed)
  field = samples.read(samples.with_cranes(edit rng, 20))
  for Finding { obstacle, verdict, fitting_reach } in field.findings() {
    jib = obstacle.jib else panic("it has a jib")
    is_mast_too_tall = is_too_tall(field, Obstacle { ..obstacle, jib: none })
    expect (fitting_reach is not none) == (verdict is :too_tall(_, _) and not is_mast_too_tall)

    // No height fits where the ground itself is too high.
    if verdict is :too_tall(_, excess) and Length.of(obstacle.height - excess) is some(height) {
      expect field.verdict(Obstacle { ..obstacle, height }) is :clear(_)
    }

    reach = fitting_reach else continue
    for tried in [0, rng.between(0, reach), reach, reach + 1, reach + rng.between(2, 500)] {
      changed = Obstacle { ..obstacle, jib: Jib { ..jib, reach: Length.units(tried * 1000) } }
      expect is_too_tall(field, changed) == (tried > reach)
    }
  }
}

// A fuzzer found this. The ramp's sides begin at a sharp corner, which one arm misses by a hair.
test "a swing that nearly meets a steep, sharp corner is allowed no less than a wider one" {
  jib = each(`"reach": 30, "from": 0.001, "to": 270`, `"reach": 30`)
  field = reading.read_airfield("""
    \{"name": "Sharp", "unit": "metres", "runways": [
      \{"name": "R", "ends": [\{"name": "A", "x": 368, "y": -2212, "elevation": 100},
        \{"name": "B", "x": 0, "y": 1000000, "elevation": 100}]}],
     "surfaces": [
      \{"kind": "ramp", "name": "Ramp", "end": "A", "width": 0.001, "splay": "1000%",
        "sections": [\{"length": 0.001, "slope": "1000%"}]},
      \{"kind": "sides", "name": "Sides", "of": ["Ramp"], "slope": "1 in 7", "width": 1000}],
     "obstacles": [
      \{"name": "Crane", "x": 368, "y": -2212, "ground": 0, "height": 30, "jib": \{{jib}}}]}
    """)
  expect field.findings()[0].verdict.limit()?.allowed == 100
}

test "a crane is judged by its jib, and told what jib would fit" with scenarios {
  cranes = """
    \{"name": "Quay crane", "x": 1000, "y": 300, "ground": 100, "height": 30,
      "jib": \{"reach": 60}},
    \{"name": "Shorter jib", "x": 1000, "y": 300, "ground": 100, "height": 30,
      "jib": \{"reach": 50}},
    \{"name": "No jib", "x": 1000, "y": 300, "ground": 100, "height": 30},
    \{"name": "At the limit", "x": 1000, "y": 300, "ground": 100, "height": 40,
      "jib": \{"reach": 60}},
    \{"name": "Tall mast", "x": 1000, "y": 300, "ground": 100, "height": 40.5,
      "jib": \{"reach": 62.5}},
    \{"name": "Folded", "x": 1000, "y": 300, "ground": 100, "height": 30, "jib": \{"reach": 0}}
    """
  check_report(level_field(usual_surfaces, cranes), """
    1. Quay crane: too tall by 2 m. It stands 30 m with a jib of 60 m, and Sides allows 28 m. A jib of up to 50 m would fit.
    2. Shorter jib: clear. It stands 30 m with a jib of 50 m, and Sides allows 30 m.
    3. No jib: clear. It stands 30 m, and Sides allows 40 m.
    4. At the limit: too tall by 12 m. It stands 40 m with a jib of 60 m, and Sides allows 28 m. Only the mast would fit.
    5. Tall mast: too tall by 13.5 m. It stands 40.5 m with a jib of 62.5 m, and Sides allows 27 m.
    6. Folded: clear. It stands 30 m with a jib of 0 m, and Sides allows 40 m.
    6 obstacles: 3 clear, 3 too tall, 0 outside
    """)
}

test "turning a jib away from a slope helps" with scenarios {
  cranes = """
    \{"name": "North half", "x": 1000, "y": 300, "ground": 100, "height": 35,
      "jib": \{"reach": 60, "from": 270, "to": 90}},
    \{"name": "South half", "x": 1000, "y": 300, "ground": 100, "height": 35,
      "jib": \{"reach": 60, "from": 90, "to": 270}},
    \{"name": "Most of the way", "x": 1000, "y": 300, "ground": 100, "height": 35,
      "jib": \{"reach": 60, "from": 240, "to": 120}},
    \{"name": "Right round", "x": 1000, "y": 300, "ground": 100, "height": 35,
      "jib": \{"reach": 60, "from": 0, "to": 360}},
    \{"name": "East half, on the approach", "x": 3060, "y": 0, "ground": 100, "height": 20,
      "jib": \{"reach": 100, "from": 0, "to": 180}},
    \{"name": "West half, on the approach", "x": 3060, "y": 0, "ground": 100, "height": 20,
      "jib": \{"reach": 100, "from": 180, "to": 360}}
    """
  check_report(level_field(usual_surfaces, cranes), """
    1. North half: clear. It stands 35 m with a jib of 60 m from 270 to 90 degrees, and Sides allows 40 m.
    2. South half: too tall by 7 m. It stands 35 m with a jib of 60 m from 90 to 270 degrees, and Sides allows 28 m. A jib of up to 25 m would fit.
    3. Most of the way: too tall by 1 m. It stands 35 m with a jib of 60 m from 240 to 120 degrees, and Sides allows 34 m. A jib of up to 50 m would fit.
    4. Right round: too tall by 7 m. It stands 35 m with a jib of 60 m from 0 to 360 degrees, and Sides allows 28 m. A jib of up to 25 m would fit.
    5. East half, on the approach: clear. It stands 20 m with a jib of 100 m from 0 to 180 degrees, and Approach allows 20 m.
    6. West half, on the approach: too tall by 2 m. It stands 20 m with a jib of 100 m from 180 to 360 degrees, and Approach allows 18 m. Only the mast would fit.
    6 obstacles: 2 clear, 4 too tall, 0 outside
    """)
}

test "a jib that reaches or touches a surface from outside is judged by it" with scenarios {
  cranes = """
    \{"name": "Reaches in", "x": 1000, "y": 6050, "ground": 200, "height": 60,
      "jib": \{"reach": 100}},
    \{"name": "Touches", "x": 1000, "y": 6050, "ground": 200, "height": 60,
      "jib": \{"reach": 50}},
    \{"name": "Falls short", "x": 1000, "y": 6050, "ground": 200, "height": 60,
      "jib": \{"reach": 49.999}},
    \{"name": "Turned away", "x": 1000, "y": 6050, "ground": 200, "height": 60,
      "jib": \{"reach": 100, "from": 292.5, "to": 67.5}},
    \{"name": "Round the curve", "x": 5030, "y": 4040, "ground": 150, "height": 45,
      "jib": \{"reach": 70}}
    """
  check_report(level_field(usual_surfaces, cranes), """
    1. Reaches in: too tall by 18 m. It stands 60 m with a jib of 100 m, and Cone allows 42 m. A jib of up to 49 m would fit.
    2. Touches: too tall by 15 m. It stands 60 m with a jib of 50 m, and Cone allows 45 m. A jib of up to 49 m would fit.
    3. Falls short: outside all the supplied surfaces. It stands 60 m with a jib of 49.999 m.
    4. Turned away: outside all the supplied surfaces. It stands 60 m with a jib of 100 m from 292.5 to 67.5 degrees.
    5. Round the curve: too tall by 1 m. It stands 45 m with a jib of 70 m, and Cone allows 44 m. A jib of up to 50 m would fit.
    5 obstacles: 0 clear, 3 too tall, 2 outside
    """)
}

test "a surface governs however little of it a swing meets" with scenarios {
  surfaces = """
    \{"kind": "shelf", "name": "Shelf", "runways": ["09/27"], "radius": 4000, "elevation": 145},
    \{"kind": "shelf", "name": "Beacon", "points": [\{"x": 1030, "y": 1040}], "radius": 0.5,
      "elevation": 120},
    \{"kind": "ramp", "name": "Corridor", "end": "27", "width": 2,
      "sections": [\{"length": 1000, "slope": "2%"}]}
    """
  cranes = """
    \{"name": "Over the beacon", "x": 1000, "y": 1000, "ground": 100, "height": 30,
      "jib": \{"reach": 80}},
    \{"name": "Beacon behind it", "x": 1000, "y": 1000, "ground": 100, "height": 30,
      "jib": \{"reach": 80, "from": 90, "to": 360}},
    \{"name": "Across the corridor", "x": 2580, "y": 61, "ground": 100, "height": 30,
      "jib": \{"reach": 100}}
    """
  check_report(level_field(surfaces, cranes), """
    1. Over the beacon: too tall by 10 m. It stands 30 m with a jib of 80 m, and Beacon allows 20 m. A jib of up to 49 m would fit.
    2. Beacon behind it: clear. It stands 30 m with a jib of 80 m from 90 to 360 degrees, and Shelf allows 45 m.
    3. Across the corridor: too tall by 20 m. It stands 30 m with a jib of 100 m, and Corridor allows 10 m. A jib of up to 59 m would fit.
    3 obstacles: 1 clear, 2 too tall, 0 outside
    """)
}

test "a jib with one bearing, or two that point the same way, gets no report" with scenarios {
  bearings = each(`"from": 90`, `"from": 360, "to": 0`)
  with_tool(() => {
    write_file("field.json", level_field(usual_surfaces, """
      \{"name": "Crane", "x": 1000, "y": 300, "ground": 100, "height": 30,
        "jib": \{"reach": 60, {bearings}}}
      """))
    result = run_command("field.json")
    expect result.exit_code == 2 and result.stdout == ""
    expect result.stderr.starts_with(`heightmap: field.json: "obstacles[0].jib": `)
  })
}
