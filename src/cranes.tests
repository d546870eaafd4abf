// Checks the verdicts on cranes with jibs against the plain model, which works one place at a time.
import random { Rng }
import ./airfield { Airfield, Finding, Obstacle }
import ./form { Form }
import ./geometry { Point }
import ./measures { Bearing, Length, float }
import ./model
import ./reading
import ./samples { Site }
import ./swings { Jib, Swing }

// No surface that the model has over this place is missed, or taken to be higher than it is there.
fn check_place(written: Form, levels: [measures.Level?], x: F64, y: F64) {
  for index, surface in written.surfaces {
    elevation = model.elevation(written, surface, x, y) else continue
    expect levels[index] is some(level) and F64(level) <= elevation * 1e6 + 0.51
  }
}

test "no surface is lower anywhere in a swing than the level that it's judged by" (seed: u32) {
  set_time_limit(120s)
  var rng = random.new(seed)
  site = Site(samples.with_cranes(edit rng, 4))
  for index, crane in site.written.obstacles {
    jib = crane.jib else panic("it has a jib")
    levels = site.field.levels_over(site.field.obstacles[index])
    for turned in [0.0, 1.0] + List.filled_by(16, _ => rng.float()) {
      for out in [rng.float(), 1.0] {
        (x, y) = model.under_jib(crane, jib, turned, out)
        check_place(site.written, levels, x, y)
      }
    }
  }
}

// Trying places in a swing would seldom hit an edge or a corner. So this starts from a place that's
// often on one, and sets up a crane that only just reaches it.
test "a swing that only just takes in a place meets every surface there" (seed: u32) {
  set_time_limit(120s)
  var rng = random.new(seed)
  site = Site(samples.with_cranes(edit rng, 30))
  for target in site.written.obstacles {
    away = Point { x: F64(rng.between(-4, 4)), y: F64(rng.between(-4, 4)) }.times(30.0)
    bearing = away.x.atan2(away.y).to_degrees() * 1000.0 + 360_000.0
    [before, after, reach] = [
      bearing.floor(),
      bearing.ceil(),
      (away.length() * 1000.0).ceil(),
    ].filter_map(whole => whole.to_int()) else panic("they're finite")
    jib = Jib {
      reach: Length.units(reach + [0, 0, 50_000][rng.below(3)]),
      from: Bearing.units((before - [0, 1, 100_000][rng.below(3)]) % 360_000),
      to: Bearing.units((after + [1, 100_000][rng.below(2)]) % 360_000),
    }

    place = Point { x: float(target.x), y: float(target.y) }
    mast = place.minus(site.field.origin).minus(away)
    crane = Obstacle { name: "Crane", place: mast, ground: 0, height: 0, jib }
    check_place(site.written, site.field.levels_over(crane), place.x, place.y)
  }
}

test "each level that a crane is judged by is the model's, at a place in its swing" (seed: u32) {
  var rng = random.new(seed)
  site = Site(samples.with_cranes(edit rng, 10))
  for number, crane in site.written.obstacles {
    jib = crane.jib else panic("it has a jib")
    obstacle = site.field.obstacles[number]
    for index, found in site.field.levels_over(obstacle) {
      level = found else continue
      Point { x, y } =
        site.field.surfaces[index].lowest_place(Swing(obstacle.place, jib)).plus(site.field.origin)
      expect model.is_in_swing(crane, jib, x, y, 0.000_002)
      expect model.elevation(site.written, site.written.surfaces[index], x, y) is some(elevation)
        and F64(level).is_near(elevation * 1e6, 0.51)
    }
  }
}

// The jib made longer, or wider at one end or the other, or free to turn right round.
fn grown(jib: Jib, edit rng: Rng) -> List<Jib> {
  step = [1, 1000, 15_000, 90_000][rng.below(4)]
  longer = Jib { ..jib, reach: Length.units(jib.reach.units + step) }
  (some(from), some(to)) = (jib.from, jib.to) else return [longer]
  free = Jib { ..jib, from: none, to: none }
  if (from.units - to.units).floor_mod(360_000) <= step { return [longer, free] }
  [
    longer,
    free,
    Jib { ..jib, from: Bearing.units((from.units - step).floor_mod(360_000)) },
    Jib { ..jib, to: Bearing.units((to.units + step) % 360_000) },
  ]
}

test "a longer jib or a wider swing never allows more height" (seed: u32) {
  var rng = random.new(seed)
  field = samples.read(samples.with_cranes(edit rng, 20))
  for crane in field.obstacles {
    limit = field.verdict(crane).limit() else continue
    for jib in grown(crane.jib else panic("it has a jib"), edit rng) {
      expect field.verdict(Obstacle { ..crane, jib }).limit() is some(after)
        and after.allowed <= limit.allowed
    }
  }
}

fn is_too_tall(field: Airfield, crane: Obstacle) -> Bool { field.verdict(crane) is :too_tall(_, _) }

test "the stated excess and the stated reach each make a crane fit, and no longer jib does" (
  seed: u32,
) {
  var rng = random.new(seed)
  field = samples.read(samples.with_cranes(edit rng, 20))
  for Finding { obstacle, verdict, fitting_reach } in field.findings() {
    jib = obstacle.jib else panic("it has a jib")
    is_mast_too_tall = is_too_tall(field, Obstacle { ..obstacle, jib: none })
    expect (fitting_reach is not none) == (verdict is :too_tall(_, _) and not is_mast_too_tall)

    // No height fits where the ground itself is too high.
    if verdict is :too_tall(_, excess) and Length.of(obstacle.height - excess) is some(height) {
      expect field.verdict(Obstacle { ..obstacle, height }) is :clear(_)
    }

    reach = fitting_reach else continue
    for tried in [0, rng.between(0, reach), reach, reach + 1, reach + rng.between(2, 500)] {
      changed = Obstacle { ..obstacle, jib: Jib { ..jib, reach: Length.units(tried * 1000) } }
      expect is_too_tall(field, changed) == (tried > reach)
    }
  }
}

// A fuzzer found this. The ramp's sides begin at a sharp corner, which one arm misses by a hair.
test "a swing that nearly meets a steep, sharp corner is allowed no less than a wider one" {
  jib = each(`"reach": 30, "from": 0.001, "to": 270`, `"reach": 30`)
  field = reading.read_airfield("""
    \{"name": "Sharp", "unit": "metres", "runways": [
      \{"name": "R", "ends": [\{"name": "A", "x": 368, "y": -2212, "elevation": 100},
        \{"name": "B", "x": 0, "y": 1000000, "elevation": 100}]}],
     "surfaces": [
      \{"kind": "ramp", "name": "Ramp", "end": "A", "width": 0.001, "splay": "1000%",
        "sections": [\{"length": 0.001, "slope": "1000%"}]},
      \{"kind": "sides", "name": "Sides", "of": ["Ramp"], "slope": "1 in 7", "width": 1000}],
     "obstacles": [
      \{"name": "Crane", "x": 368, "y": -2212, "ground": 0, "height": 30, "jib": \{{jib}}}]}
    """)
  expect field.findings()[0].verdict.limit()?.allowed == 100
}
