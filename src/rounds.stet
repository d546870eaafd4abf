// Surfaces that go by the distance from the runways: a level shelf, and the cone around it.
import math { tau }
import ./geometry { Facet, Plane, Point }
import ./lanes { Rise }
import ./swings { Swing }

// The smallest convex shape around some points, with its corners counterclockwise. It has just one
// or two corners if it's a point or a line.
type Hull { corners: List<Point> } where corners.size > 0

fn Hull.around(points: [Point]) -> Hull {
  require points.size > 0

  var sorted = points.sorted_by(point => (point.x, point.y))
  sorted.dedup()
  if sorted.size == 1 { return Hull { corners: sorted } }
  Hull { corners: half_hull(sorted) + half_hull(sorted.reversed()) }
}

// The path from the first point to the last that only turns left, without its last point.
fn half_hull(sorted: [Point]) -> List<Point> {
  var path = List<Point>()
  for point in sorted {
    // Each step is taken from its own two ends. Seen from farther off, a tiny step's direction is
    // lost in rounding, and a dent could pass for a corner.
    while path is [.., before, last] and last.minus(before).cross(point.minus(last)) <= 0.0 {
      _ = path.pop()
    }

    path.push(point)
  }

  _ = path.pop()
  path
}

// This is negative inside the hull.
fn Hull.distance(self, place: Point) -> F64 {
  var nearest = F64.infinity(), is_left_of_all = true
  for index in 0..@corners.size {
    side = geometry.edge(@corners, index)
    nearest = min(nearest, side.distance(place))
    if side.to.minus(side.from).cross(place.minus(side.from)) < 0.0 { is_left_of_all = false }
  }

  // A place in line with a hull that has no width is beside none of its edges, however far away.
  is_inside = is_left_of_all and geometry.Window.around(@corners).has(place)
  if is_inside { -nearest } else { nearest }
}

fn Hull.sides(self) -> List<geometry.Segment> {
  List.filled_by(@corners.size, index => geometry.edge(@corners, index))
}

// The nearest place on the hull's outline.
fn Hull.foot(self, place: Point) -> Point {
  side = @sides().min_by(side => side.distance(place)) else panic("a hull has a corner")
  side.nearest(place)
}

// The place in a swing that's nearest to the outline.
fn Hull.nearest_in(self, swing: Swing) -> Point {
  var best = swing.mast, least = F64.infinity()
  for side in @sides() {
    if side.distance(swing.mast) - swing.reach >= least { continue }
    place = swing.nearest_to_line(side)
    if side.distance(place) < least {
      best = place
      least = side.distance(place)
    }
  }

  best
}

// The place in a swing that's farthest outside the hull, if any of it is outside. That's at the
// mast or a tip, or straight out from a side or from the hull's nearest corner.
fn Hull.farthest_in(self, swing: Swing) -> Point {
  var places: List<Point> = [swing.mast] + swing.arms().map(arm => arm.to)
  away = swing.mast.minus(@foot(swing.mast))
  if away.length() > 0.0 { places.push(swing.farthest(away)) }

  beyond_sides = @sides().filter(side => side.length() > 0.0).map(side => {
    outward = side.from.minus(side.to).turned_left().unit()
    place = swing.farthest(outward)
    (place, place.minus(side.from).dot(outward))
  })

  if beyond_sides.max_by(((_, distance)) => distance) is some((place, _)) { places.push(place) }
  places.max_by(place => @distance(place)) else panic("the mast is among them")
}

// A line that touches the hull at a corner.
data Tangent { corner: Point, outward: Point }

fn Tangent.distance(self) -> Plane { Plane.past(@corner, @outward) }

// On the map, a curve turns by at most this many degrees at a time.
const curve_step = 2

// Tangents all the way round, counterclockwise. Each straight edge has one.
fn Hull.tangents(self, others: [Round]) -> List<Tangent> {
  var tangents = List<Tangent>()
  for index, corner in @corners {
    (start, turn) = @turn_at(index)
    var turns = directions_at(corner, others)
      .map(angle => angle - start - tau * ((angle - start) / tau).floor())
      .filter(part => 1e-9 < part < turn - 1e-9)
      .sorted()
    turns.dedup()
    for part in [0.0] + turns {
      angle = start + part
      tangents.push(Tangent { corner, outward: Point { x: angle.cos(), y: angle.sin() } })
    }
  }

  tangents
}

// The angles that the straight pieces of a curve around this corner may face. All the curves around
// it get the same ones. Otherwise two that tie would cross at every piece, and take turns to
// govern.
fn directions_at(corner: Point, rounds: [Round]) -> List<F64> {
  var angles = List.filled_by(360 / curve_step, step => F64(step * curve_step).to_radians())
  for round in rounds {
    for index, other in round.hull.corners {
      // The pieces are off by about a unit, so they can't tell nearer corners apart.
      if other.distance(corner) > 1.0 { continue }
      (start, turn) = round.hull.turn_at(index)
      angles.extend([start, start + turn])
    }
  }

  angles
}

// The angle that the edge before a corner faces, and how far the hull turns there.
fn Hull.turn_at(self, index: Size) -> (F64, F64) {
  if @corners.size == 1 { return (0.0, tau) }
  arriving = @corners[index].minus(@corners[(index + @corners.size - 1) % @corners.size])
  leaving = @corners[(index + 1) % @corners.size].minus(@corners[index])
  ((-arriving.x).atan2(arriving.y), arriving.cross(leaving).abs().atan2(arriving.dot(leaving)))
}

// A shelf is level, and covers its hull and all that's within `outer` of it. A cone covers the ring
// from `inner` to `outer`, and has `elevation` at its inner edge.
pub type Round { hull: Hull, inner: F64, outer: F64, pub readonly elevation: F64, slope: F64 }

pub fn shelf(centres: [Point], radius: F64, elevation: F64) -> Round {
  Round { hull: Hull.around(centres), inner: 0.0, outer: radius, elevation, slope: 0.0 }
}

pub fn cone(base: Round, rise: Rise) -> Round {
  require rise.slope > 0.0, rise.top is not none or rise.width is not none

  to_top = ((rise.top else F64.infinity()) - base.elevation) / rise.slope
  outer = base.outer + min(to_top, rise.width else F64.infinity())
  Round { ..base, inner: base.outer, outer, slope: rise.slope }
}

pub fn Round.is_shelf(self) -> Bool { @slope == 0.0 }

// This follows the true curve.
pub fn Round.elevation_at(self, place: Point) -> F64? {
  distance = @hull.distance(place)
  if distance > @outer + geometry.tolerance { return none }
  if @is_shelf() { return @elevation }
  if distance < @inner - geometry.tolerance { return none }
  @elevation + @slope * (distance - @inner)
}

// The place in a swing over which this is lowest. If it's over none of the swing, this is some
// place that it isn't over.
pub fn Round.lowest_place(self, swing: Swing) -> Point {
  distance = @hull.distance(swing.mast)
  if distance > @outer + swing.reach + geometry.tolerance { return swing.mast }
  if @is_shelf() {
    return if distance <= @outer { swing.mast } else { @hull.nearest_in(swing) }
  }

  // A cone is lowest on its inner edge, which the swing may reach from either side.
  if distance >= @inner {
    near = @hull.nearest_in(swing)
    return if @hull.distance(near) >= @inner { near } else { @inner_edge(near, swing.mast) }
  }

  if distance < @inner - swing.reach - geometry.tolerance { return swing.mast }
  far = @hull.farthest_in(swing)
  shortfall = @inner - @hull.distance(far)
  if shortfall <= 0.0 { return @inner_edge(swing.mast, far) }
  if shortfall > geometry.tolerance { return swing.mast }

  // It's only a hair short, so it's taken to the edge. Just inside that, a steep cone is lower.
  foot = @hull.foot(far)
  if @inner == 0.0 { foot } else { foot.plus(far.minus(foot).unit().times(@inner)) }
}

// Where the line between two places crosses a cone's inner edge.
fn Round.inner_edge(self, within: Point, beyond: Point) -> Point {
  var from = within, to = beyond

  // This narrows the longest jib to the precision of a float.
  for _ in 0..60 {
    middle = from.toward(to, 0.5)
    if @hull.distance(middle) < @inner { from = middle } else { to = middle }
  }

  to
}

// Flat pieces for the map. They touch the true curves from outside, so they're never too high.
// `others` are drawn on the same map.
pub fn Round.facets(self, others: [Round]) -> List<Facet> {
  tangents = @hull.tangents(others)
  if @is_shelf() {
    edges = tangents.map(tangent => tangent.distance().negated().raised(@outer))
    return [Facet(edges, Plane.horizontal(@elevation))]
  }

  List.filled_by(tangents.size, index => {
    own = tangents[index]
    before = tangents[(index + tangents.size - 1) % tangents.size]
    after = tangents[(index + 1) % tangents.size]
    past_inner = own.distance().raised(-@inner)
    edges = [
      past_inner,
      own.distance().negated().raised(@outer),
      seam(before, own),
      seam(own, after).negated(),
    ]

    Facet(edges, past_inner.times(@slope).raised(@elevation))
  })
}

// The line halfway between two neighbouring tangents' directions. It's positive toward the second.
fn seam(first: Tangent, second: Tangent) -> Plane {
  Plane.past(first.corner, first.outward.plus(second.outward).turned_left().unit())
}
