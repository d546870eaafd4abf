import random
import ./frame
import ./geometry { Facet, at }
import ./lanes
import ./measures
import ./reading
import ./rounds
import ./samples
import ./verdicts

const east = Plane.past(at(0.0, 0.0), at(1.0, 0.0))
const window = Window { low: at(0.0, 0.0), high: at(100.0, 10.0) }

// A surface that runs right across the window, between two values of x.
fn band(from: F64, to: F64, elevation: Plane) -> Surface {
  facet = Facet([east.raised(-from), east.negated().raised(to)], elevation)
  Surface { name: "Band", shape: :flat([facet]) }
}

fn governed(found: Envelope, surface: Size) -> F64 {
  own = found.cells.filter(cell => cell.roof.surface == surface)
  own.sum(cell => geometry.area(cell.outline)).round_to(6)
}

test "a shelf takes over where a ramp passes through it" {
  found = envelope([band(10.0, 80.0, east), band(-1.0, 90.0, Plane.horizontal(45.0))], window)
  expect (governed(found, 0), governed(found, 1)) == (350.0, 550.0)
  expect found.borders.map(border => (border.line.middle().x.round_to(6), border.is_step)).sorted()
    == [(10.0, true), (45.0, false), (90.0, true)]
}

test "of two surfaces that coincide, the first governs" {
  narrow = band(20.0, 30.0, east)
  wide = band(10.0, 80.0, east)
  expect governed(envelope([narrow, wide], window), 0) == 100.0
  expect governed(envelope([wide, narrow], window), 1) == 0.0
}

test "a very narrow surface isn't missed" {
  found = envelope(
    [band(-1.0, 101.0, Plane.horizontal(9.0)), band(33.0, 33.001, Plane.horizontal(1.0))],
    window,
  )
  expect governed(found, 1) == 0.01
}

fn Cell.has(self, place: Point) -> Bool {
  for index in 0..@outline.size {
    side = geometry.edge(@outline, index)
    if side.length() > 1e-6 and side.to.minus(side.from).cross(place.minus(side.from)) < 0.0 {
      return false
    }
  }

  geometry.area(@outline) > 0.0
}

fn crosses(one: Segment, other: Segment) -> Bool {
  Plane.past(one.from, one.to.minus(one.from).turned_left()).crossing(other) is not none
    and Plane.past(other.from, other.to.minus(other.from).turned_left()).crossing(one) is not none
}

test "the map agrees with the verdicts, and a border lies wherever the surface changes" (
  seed: u32,
) {
  var rng = random.new(seed)
  field = reading.read_airfield(samples.random_airfield(edit rng))
  found = envelope(field.surfaces, Window { low: at(-5000.0, -5000.0), high: at(5000.0, 5000.0) })
  var previous: (Point, Size?)? = none
  for _ in 0..40 {
    place = at(rng.float() - 0.5, rng.float() - 0.5).times([2000.0, 9000.0][rng.below(2)])
    cells = found.cells.filter(cell => cell.has(place))
    expect cells.size <= 1
    roof = cells.first().map(cell => cell.roof)
    surface = roof.map(overhead => overhead.surface)
    if previous is some((start, before)) and before != surface {
      expect found.borders.any(border => crosses(border.line, Segment { from: start, to: place }))
    }

    previous = (place, surface)

    // The map's curves are within a unit of the true ones, so skip places that near to a border.
    if found.borders.any(border => border.line.distance(place) < 1.0) { continue }
    levels = field.levels_at(place)
    (lowest, level) = verdicts.lowest(levels) else {
      expect roof is none
      continue
    }

    drawn = roof else panic("the map has a hole")
    shortfall = F64(level) / 1e6 - drawn.elevation.at(place)
    if field.surfaces[drawn.surface].name == "Cone" {
      expect -0.000_002 <= shortfall <= 0.04
    } else {
      expect drawn.surface == lowest and shortfall.abs() <= 0.000_002
    }
  }
}

// A fuzzer found this. Rounding on the steep strip made the same cut seem needed again and again.
test "a runway that's nearly a cliff doesn't make the cuts go on forever" {
  field = reading.read_airfield("""
    \{"name": "Cliff", "unit": "feet", "runways": [
      \{"name": "R0", "ends": [\{"name": "A0", "x": 100000000, "y": 100000000, "elevation": 100},
        \{"name": "B0", "x": 100000000, "y": -2500.5, "elevation": 100000}]},
      \{"name": "R1", "ends": [\{"name": "A1", "x": 0.001, "y": 0, "elevation": -100000},
        \{"name": "B1", "x": 0, "y": 0.001, "elevation": 100000}]},
      \{"name": "R2", "ends": [\{"name": "A2", "x": 1, "y": 1, "elevation": 100},
        \{"name": "B2", "x": 0.001, "y": -2309, "elevation": 100}]}],
     "surfaces": [\{"kind": "strip", "name": "S1", "runway": "R1", "width": 1},
      \{"kind": "strip", "name": "S2", "runway": "R2", "width": 1000000, "beyond_ends": 1}]}
    """)
  found = envelope(field.surfaces, frame.overview(field).ground)
  expect governed(found, 1).is_near(2312.0 * 1e6, 1000.0)
}

// The surface whose flat pieces are lowest over a place.
fn lowest_piece(pieces: [List<Facet>], place: Point) -> Size? {
  levels = pieces.map(facets => {
    facets.filter_map(facet => facet.elevation_at(place)).min().map(least => measures.level(least))
  })

  verdicts.lowest(levels).map(found => found.0)
}

// Every edge of a cell that leads to another surface, or to none, has a border.
fn check_every_edge(source: Str) {
  field = samples.read(source)
  pieces = airfield.flat_pieces(field.surfaces)
  found = envelope(field.surfaces, frame.overview(field).ground)
  for cell in found.cells {
    for corner in 0..cell.outline.size {
      side = geometry.edge(cell.outline, corner)
      if side.length() < 1.0 { continue }
      beyond = side.middle().plus(side.from.minus(side.to).turned_left().unit().times(0.01))
      if found.borders.any(border => border.line.distance(beyond) <= 0.02) { continue }
      expect lowest_piece(pieces, beyond) == cell.roof.surface
    }
  }
}

test "no border is missing from any airfield" (seed: u32) {
  set_time_limit(120s)
  var rng = random.new(seed)
  check_every_edge(samples.random_airfield(edit rng))
}

test "no border is missing where it passes through the tip of a cone" (seed: u32) {
  set_time_limit(120s)
  var rng = random.new(seed)
  check_every_edge(samples.fan_field(rng.between(800, 2000), rng.between(-900, 900)))
}

test "cones around the same centres are named as the report names them" (seed: u32) {
  set_time_limit(120s)
  var rng = random.new(seed)
  centres = List.filled_by(5, _ => at(rng.float() - 0.5, rng.float() - 0.5).times(3000.0))
  var surfaces = List<Surface>()
  for _ in 0..rng.between(2, 3) {
    shelf = rounds.shelf(rng.sample(centres, rng.between(1, 5)), 1000.0, 145.0)
    cone = rounds.cone(shelf, lanes.Rise { slope: 0.05, top: 245.0, width: none })
    for round in [shelf, cone] {
      surfaces.push(Surface { name: "Round", shape: :round(round) })
    }
  }

  rng.shuffle(edit surfaces)
  found = envelope(surfaces, Window { low: at(-5000.0, -5000.0), high: at(5000.0, 5000.0) })
  for cell in found.cells {
    place = geometry.middle(cell.outline)
    if found.borders.any(border => border.line.distance(place) < 1.0) { continue }
    levels = surfaces.map(surface => surface.level_at(place))
    (lowest, least) = verdicts.lowest(levels) else panic("the map covers open ground")
    drawn = levels[cell.roof.surface] else panic("the map's surface isn't there")

    // Flat pieces can't tell apart curves that differ by less than their own error. But curves that
    // don't differ at all tie, and the first wins.
    expect cell.roof.surface == lowest or 0 < drawn - least <= 25_000
  }
}
