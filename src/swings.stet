// A crane's jib, and the ground that it can pass over.
import ./geometry { Facet, Plane, Point, Segment, Window }
import ./measures { Bearing, Length, float }

// It turns clockwise from one bearing to the other, or all the way round if it has none.
pub data Jib { reach: Length, from: Bearing?, to: Bearing? }
  where (from is none) == (to is none), "needs both \"from\" and \"to\", or neither",
    from is none or (from != to and not (from == 360 and to == 0)),
    "has bearings that point the same way. For a full turn, give 0 to 360 or neither"

// A circle or a sector, with its edges and its mast.
pub type Swing {
  pub readonly mast: Point,
  pub readonly reach: F64,
  start: F64,            // a bearing
  turn: F64,             // in degrees, clockwise
  headings: [Point; 2],  // at the start and the end of the turn
}

pub fn Swing.new(mast: Point, jib: Jib) -> Swing {
  from = float(jib.from else 0)
  to = float(jib.to else 360)
  Swing {
    mast,
    reach: float(jib.reach),
    start: from,
    turn: if to > from { to - from } else { to - from + 360.0 },
    headings: [heading(from), heading(to)],
  }
}

fn heading(bearing: F64) -> Point {
  Point { x: bearing.to_radians().sin(), y: bearing.to_radians().cos() }
}

pub fn Swing.is_circle(self) -> Bool { @turn == 360.0 }

// Where the jib's tip is, this far through its turn.
pub fn Swing.tip(self, fraction: F64) -> Point {
  @mast.plus(heading(@start + @turn * fraction).times(@reach))
}

// The jib at each end of its turn, from the mast to the tip.
pub fn Swing.arms(self) -> [Segment; 2] { [@arm(@headings[0]), @arm(@headings[1])] }

fn Swing.arm(self, direction: Point) -> Segment {
  Segment { from: @mast, to: @mast.plus(direction.times(@reach)) }
}

fn Swing.faces(self, direction: Point) -> Bool {
  is_past_start = @headings[0].cross(direction) <= 0.0
  is_before_end = @headings[1].cross(direction) >= 0.0
  if @turn <= 180.0 { return is_past_start and is_before_end }
  is_past_start or is_before_end or @is_circle()
}

// The place in the swing that's nearest to this one.
pub fn Swing.nearest(self, place: Point) -> Point {
  away = place.minus(@mast)
  if @faces(away) {
    return if away.length() <= @reach { place } else { @arm(away.unit()).to }
  }

  [first, last] = @arms()
  (if first.distance(place) <= last.distance(place) { first } else { last }).nearest(place)
}

// The place in the swing that's nearest to any part of a line.
pub fn Swing.nearest_to_line(self, line: Segment) -> Point {
  across = Plane.past(line.from, line.to.minus(line.from).turned_left())
  places = @arms().map(arm => arm.to)
    + @arms().filter_map(arm => across.crossing(arm))
    + [line.nearest(@mast), line.from, line.to, @mast].map(place => @nearest(place))
  places.min_by(place => line.distance(place)) else panic("the mast is among them")
}

// The place in the swing that's farthest in a direction, which can't be of length 0.
pub fn Swing.farthest(self, direction: Point) -> Point {
  if @faces(direction) { return @arm(direction.unit()).to }
  [first, last] = @arms()
  [@mast, first.to, last.to].max_by(place => place.dot(direction)) else panic("there are three")
}

pub fn Swing.extent(self) -> Window {
  Window.around([0.0, 90.0, 180.0, 270.0].map(bearing => @farthest(heading(bearing))))
}

// The place in the swing over which a facet is lowest, or none if it's over none of the swing.
pub fn Swing.lowest_under(self, facet: Facet) -> Point? {
  if facet.bounds.any(bound => bound.at(@mast) + @reach < -geometry.tolerance) { return none }

  // A plane is lowest straight downhill on the arc, or else at a corner of the ground that the
  // swing and the facet share.
  var places: List<Point> = [@mast] + @arms().map(arm => arm.to)
  if facet.elevation.is_sloping() { places.push(@farthest(facet.elevation.negated().gradient)) }
  for index, bound in facet.bounds { places.append(@corners_along(bound, facet.bounds[..index])) }

  places
    .map(place => @nearest(place))
    .filter(place => facet.covers(place))
    .map(place => @settled(place, facet))
    .min_by(place => (facet.elevation.at(place), place.distance(@mast)))
}

// The same for a surface of several facets.
pub fn Swing.lowest_under_any(self, facets: [Facet]) -> Point? {
  found = facets.filter_map(facet => @lowest_under(facet).map(place => (place, facet.elevation)))
  found.min_by(((place, elevation)) => (elevation.at(place), place.distance(@mast)))?.0
}

// Where a facet's edge comes nearest to the mast, and where it meets the circle, the arms and the
// facet's other edges. Not all of them are in the swing.
fn Swing.corners_along(self, bound: Plane, others: [Plane]) -> List<Point> {
  gap = bound.at(@mast).abs()
  if gap > @reach + geometry.tolerance { return [] }
  foot = bound.nearest(@mast)
  along = bound.gradient.turned_left()
  half_chord = along.times((max(@reach - gap, 0.0) * (@reach + gap)).sqrt())
  beyond = along.times(2.0 * @reach)
  line = Segment { from: foot.minus(beyond), to: foot.plus(beyond) }
  others.filter_map(other => other.crossing(line))
    + @arms().filter_map(arm => bound.crossing(arm))
    + [foot, foot.minus(half_chord), foot.plus(half_chord)]
}

// A circle that overlaps an edge by no more than this only touches it, but for rounding.
const graze: F64 = 0.000_000_001

// How far a place may slide along an edge to a corner. A place that's within a millionth of both
// edges is within this of the corner, unless that's sharper than about a tenth of a degree. With no
// limit, edges that are nearly parallel could carry the place far out of the swing.
const max_slide: F64 = 0.001

// A place that's a hair outside a facet counts as under it, but the plane can be lower there than
// the facet ever is. And a circle that touches an edge is within a hair of it for some way
// downhill. Either could cost a whole unit that a longer jib or a wider swing got back. So this
// moves the place onto the edge, and to the very point that touches.
fn Swing.settled(self, place: Point, facet: Facet) -> Point {
  var moved = place
  for index, bound in facet.bounds {
    only_touches = bound.at(@mast) + @reach <= graze
    if not only_touches and bound.at(moved) >= 0.0 { continue }
    moved = bound.nearest(if only_touches { @mast } else { moved })

    // At a sharp corner that takes it back over the other edge, so it slides to the corner.
    slide = bound.gradient.turned_left().times(max_slide)
    for other in facet.bounds[..index] {
      if other.at(moved) >= 0.0 { continue }
      moved = other.crossing(Segment { from: moved.minus(slide), to: moved.plus(slide) }) else moved
    }
  }

  if facet.covers(moved) { moved } else { place }
}
