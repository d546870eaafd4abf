// Surfaces that follow a runway's centre line: the strip around it, a ramp beyond one of its ends,
// and the sides that rise from the edges of either.
import ./geometry { Facet, Plane, Point }

pub data End { place: Point, elevation: F64 }

// A cut across a lane. Between two stations, its width and elevation change evenly.
data Station { along: F64, half_width: F64, elevation: F64 }

pub type Lane { along: Plane, across: Plane, stations: List<Station> }

fn lane(origin: Point, direction: Point, take stations: List<Station>) -> Lane {
  stations.dedup_by(station => station.along)
  Lane {
    along: Plane.past(origin, direction),
    across: Plane.past(origin, direction.turned_left()),
    stations,
  }
}

// Each place in a strip has the elevation of the nearest point of the runway's centre line.
pub fn strip(first: End, second: End, width: F64, beyond_ends: F64) -> Lane {
  length = first.place.distance(second.place)
  half_width = width / 2.0
  lane(first.place, second.place.minus(first.place).unit(), [
    Station { along: -beyond_ends, half_width, elevation: first.elevation },
    Station { along: 0.0, half_width, elevation: first.elevation },
    Station { along: length, half_width, elevation: second.elevation },
    Station { along: length + beyond_ends, half_width, elevation: second.elevation },
  ])
}

pub data Section { length: F64, slope: F64 }

pub data Ramp {
  offset: F64,  // from the runway's end to the inner edge
  elevation: F64,
  width: F64,
  splay: F64,  // how fast each side spreads
  max_width: F64?,
  sections: List<Section>,
}

// A ramp leads away from `end`, with the runway's `other` end behind it.
pub fn ramp(end: Point, other: Point, shape: Ramp) -> Lane {
  widest = (shape.max_width else F64.infinity()) / 2.0
  var last = Station {
    along: shape.offset,
    half_width: shape.width / 2.0,
    elevation: shape.elevation,
  }

  var stations: List<Station> = [last]
  for section in shape.sections {
    spread = last.half_width + section.length * shape.splay
    if last.half_width < widest < spread {
      run = (widest - last.half_width) / shape.splay
      stations.push(last.advanced(run, section.slope, widest))
    }

    last = last.advanced(section.length, section.slope, min(spread, widest))
    stations.push(last)
  }

  lane(end, end.minus(other).unit(), stations)
}

fn Station.advanced(self, run: F64, slope: F64, half_width: F64) -> Station {
  Station { along: @along + run, half_width, elevation: @elevation + run * slope }
}

// The part of a lane between two stations.
data Stretch { ends: [Plane; 2], half_width: Plane, elevation: Plane }

fn Lane.stretches(self) -> List<Stretch> {
  var stretches = List<Stretch>()
  for index in 1..@stations.size {
    near = @stations[index - 1]
    far = @stations[index]
    past_near = @along.raised(-near.along)
    length = far.along - near.along

    // Rounding can put a bend right beside a section's end, and the rates between them are noise.
    if length < geometry.tolerance { continue }
    stretches.push(Stretch {
      ends: [past_near, past_near.negated().raised(length)],
      half_width: past_near.times((far.half_width - near.half_width) / length)
        .raised(near.half_width),
      elevation: past_near.times((far.elevation - near.elevation) / length).raised(near.elevation),
    })
  }

  stretches
}

pub fn Lane.facets(self) -> List<Facet> {
  @stretches().map(stretch => {
    [near, far] = stretch.ends
    edges = [near, far, stretch.half_width.minus(@across), stretch.half_width.plus(@across)]
    Facet(edges, stretch.elevation)
  })
}

// A slope that rises outward from another surface's edge, until it reaches its top or its width.
pub data Rise { slope: F64, top: F64?, width: F64? }

// Both sides of a lane. Their slope and width are measured at right angles to the centre line.
pub fn Lane.sides(self, rise: Rise) -> List<Facet> {
  var facets = List<Facet>()
  for stretch in @stretches() {
    for outward in [@across, @across.negated()] {
      past_edge = outward.minus(stretch.half_width)
      elevation = stretch.elevation.plus(past_edge.times(rise.slope))
      var bounds: List<Plane> = [stretch.ends[0], stretch.ends[1], past_edge]
      if rise.top is some(top) { bounds.push(elevation.negated().raised(top)) }
      if rise.width is some(width) { bounds.push(past_edge.negated().raised(width)) }
      facets.push(Facet(bounds, elevation))
    }
  }

  facets
}

// The elevation of the lane's lowest point.
pub fn Lane.foot(self) -> F64 {
  @stations.map(station => station.elevation).min() else panic("a lane has stations")
}
