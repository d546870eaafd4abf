import random
import ./airfield { Surface }
import ./geometry { Window, at }
import ./lanes { Rise }
import ./reading
import ./rounds
import ./samples

const window = Window { low: at(-5000.0, -5000.0), high: at(5000.0, 5000.0) }

test "a cone has one closed ring at each elevation above its shelf" {
  shelf = rounds.shelf([at(0.0, 0.0)], 1000.0, 40.0)
  cone = rounds.cone(shelf, Rise { slope: 0.05, top: 100.0, width: none })
  surfaces = [shelf, cone].map(round => Surface { name: "Round", shape: :round(round) })
  lowest = envelope.envelope(surfaces, window)
  expect elevation_range(lowest) is some((low, high))
    and low.is_near(40.0, 1e-6)
    and high.is_near(100.0, 1e-6)

  rings = contours(lowest, 20)
  expect rings.map(ring => ring.elevation) == [60, 80, 100]
  for ring in rings {
    radius = 1000.0 + F64(ring.elevation - 40) * 20.0
    expect ring.path.all(place => place.length().is_near(radius, 0.5))
    expect ring.path[0].distance(ring.path[ring.path.size - 1]) < 0.001
  }
}

test "segments are joined whatever order they come in" {
  [a, b, c, d] = [at(0.0, 0.0), at(1.0, 0.0), at(1.0, 1.0), at(5.0, 5.0)]
  segments = [(b, c), (d, a), (a, a), (a, b)].map(((from, to)) => Segment { from, to })
  expect join(segments, 0.001) == [[d, a, b, c]]
}

test "the lowest surface is at a contour's elevation all along it" (seed: u32) {
  var rng = random.new(seed)
  field = reading.read_airfield(samples.random_airfield(edit rng))
  lowest = envelope.envelope(field.surfaces, window)
  for contour in contours(lowest, 10) {
    index = rng.below(contour.path.size - 1)
    place = Segment { from: contour.path[index], to: contour.path[index + 1] }.middle()

    // The map's curves are within a unit of the true ones, so skip places that near to a border.
    if lowest.borders.any(border => border.line.distance(place) < 1.0) { continue }
    level = field.levels_at(place).filter_map(overhead => overhead).min()
    expect level is some(found) and -0.000_01 <= F64(found) / 1e6 - F64(contour.elevation) <= 0.04
  }
}
