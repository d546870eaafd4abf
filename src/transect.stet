// A transect is a straight line over the ground, through an obstacle, with the surfaces above it.
// A side view shows one.
import ./airfield { Airfield, Runway }
import ./geometry { Point }
import ./measures { Level }
import ./swings { Swing }
import ./verdicts

pub data Transect {
  direction: Point,
  distance: F64,  // along it, to the place that sets the limit
  samples: List<Sample>,
}

pub data Sample { along: F64, levels: List<Level?> }

const steps = 500

// It passes through the place, and is measured from the nearest point of the runway's centre line.
pub fn Transect.from_runway(field: Airfield, runway: Runway, place: Point) -> Transect {
  centre_line = runway.centre_line()
  away = place.minus(centre_line.nearest(place))
  distance = away.length()

  // For something on the runway itself, the transect goes across it.
  direction = if distance > geometry.tolerance {
    away.unit()
  } else {
    centre_line.to.minus(centre_line.from).unit().turned_left()
  }

  length = max(distance * 1.4, centre_line.length() / 4.0)
  samples = samples_along(field, place, direction, distance, 0.0, length)
  Transect { direction, distance, samples }
}

// It passes through a place in the swing, and is measured from the mast.
pub fn Transect.along_jib(field: Airfield, swing: Swing, place: Point) -> Transect {
  direction = place.minus(swing.mast).unit()
  distance = place.distance(swing.mast)

  // It shows the jib's length again behind the mast and beyond the tip.
  samples = samples_along(field, place, direction, distance, -swing.reach, 3.0 * swing.reach)
  Transect { direction, distance, samples }
}

// `place` is at `distance` along the transect, and the samples cover `length` from about `first`.
fn samples_along(
  field: Airfield,
  place: Point,
  direction: Point,
  distance: F64,
  first: F64,
  length: F64,
) -> List<Sample> {
  // Steps are counted from the place, so that one sample is exactly what was judged.
  step = length / F64(steps)
  before = ((distance - first) / step).floor().to_int(0, steps)
    else panic("the transect reaches the place")
  List.filled_by(steps + 1, index => {
    offset = F64(index - before) * step
    Sample {
      along: distance + offset,
      levels: field.levels_at(place.plus(direction.times(offset))),
    }
  })
}

// An unbroken stretch of one surface. Each point is a distance along the transect and an elevation.
pub data Run { surface: Size, points: List<Point> }

// The stretches of the lowest surface, in order.
pub fn Transect.governing(self) -> List<Run> { @runs(sample => verdicts.lowest(sample.levels)) }

// The stretches of one surface, whether it governs or not.
pub fn Transect.profile(self, surface: Size) -> List<Run> {
  @runs(sample => (surface, try sample.levels[surface]))
}

fn Transect.runs(self, choose: fn(Sample) -> (Size, Level)?) -> List<Run> {
  var runs = List<Run>(), previous: Size? = none
  for sample in @samples {
    chosen = choose(sample)
    if chosen is some((surface, level)) {
      if previous != surface { runs.push(Run { surface, points: [] }) }
      point = Point { x: sample.along, y: F64(level) / F64(measures.millionths) }
      extend_line(edit runs[runs.size - 1].points, point)
    }

    previous = chosen.map(found => found.0)
  }

  runs
}

// A straight stretch needs only its two ends.
fn extend_line(edit points: List<Point>, next: Point) {
  if points is [.., before, last] {
    straight = before.toward(next, (last.x - before.x) / (next.x - before.x))
    if straight.y.is_near(last.y, 0.000_01) { _ = points.pop() }
  }

  points.push(next)
}
