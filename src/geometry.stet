// Points, planes and convex polygons. x runs east and y runs north.

// A place this close to a surface's edge counts as under it.
pub const tolerance: F64 = 0.000_001

pub data Point { x: F64, y: F64 }

pub fn at(x: F64, y: F64) -> Point { Point { x, y } }

pub fn Point.plus(self, other: Point) -> Point { Point { x: @x + other.x, y: @y + other.y } }
pub fn Point.minus(self, other: Point) -> Point { Point { x: @x - other.x, y: @y - other.y } }
pub fn Point.times(self, factor: F64) -> Point { Point { x: @x * factor, y: @y * factor } }
pub fn Point.dot(self, other: Point) -> F64 { @x * other.x + @y * other.y }
pub fn Point.cross(self, other: Point) -> F64 { @x * other.y - @y * other.x }
pub fn Point.length(self) -> F64 { @dot(self).sqrt() }
pub fn Point.distance(self, other: Point) -> F64 { @minus(other).length() }
pub fn Point.unit(self) -> Point { @times(1.0 / @length()) }
pub fn Point.turned_left(self) -> Point { Point { x: -@y, y: @x } }

pub fn Point.toward(self, other: Point, fraction: F64) -> Point {
  @plus(other.minus(self).times(fraction))
}

pub data Segment { from: Point, to: Point }

pub fn Segment.length(self) -> F64 { @from.distance(@to) }

pub fn Segment.middle(self) -> Point { @from.toward(@to, 0.5) }

pub fn Segment.nearest(self, place: Point) -> Point {
  run = @to.minus(@from)
  if run.dot(run) == 0.0 { return @from }
  @from.toward(@to, (place.minus(@from).dot(run) / run.dot(run)).clamp(0.0, 1.0))
}

pub fn Segment.distance(self, place: Point) -> F64 { @nearest(place).distance(place) }

// A number that changes evenly over the ground, such as a ramp's elevation or the distance along a
// runway. As a bound, it stands for the side on which it isn't negative.
pub data Plane { gradient: Point, constant: F64 }

pub fn Plane.horizontal(constant: F64) -> Plane {
  Plane { gradient: Point { x: 0.0, y: 0.0 }, constant }
}

// How far a place is past `origin`, in a direction of length 1.
pub fn Plane.past(origin: Point, direction: Point) -> Plane {
  Plane { gradient: direction, constant: -origin.dot(direction) }
}

pub fn Plane.at(self, place: Point) -> F64 { @gradient.dot(place) + @constant }
pub fn Plane.is_sloping(self) -> Bool { @gradient.length() > 0.0 }
pub fn Plane.raised(self, amount: F64) -> Plane { Plane { ..self, constant: @constant + amount } }
pub fn Plane.negated(self) -> Plane { @times(-1.0) }
pub fn Plane.minus(self, other: Plane) -> Plane { @plus(other.negated()) }

pub fn Plane.plus(self, other: Plane) -> Plane {
  Plane { gradient: @gradient.plus(other.gradient), constant: @constant + other.constant }
}

pub fn Plane.times(self, factor: F64) -> Plane {
  Plane { gradient: @gradient.times(factor), constant: @constant * factor }
}

// The nearest place on a bound's edge. The gradient has to have length 1, as a facet's bounds do.
pub fn Plane.nearest(self, place: Point) -> Point { place.minus(@gradient.times(@at(place))) }

// The least and the greatest value over a polygon.
pub fn Plane.range(self, polygon: [Point]) -> (F64, F64) {
  var least = F64.infinity(), greatest = -F64.infinity()
  for corner in polygon {
    least = min(least, @at(corner))
    greatest = max(greatest, @at(corner))
  }

  (least, greatest)
}

// Where a segment passes from the negative side to the other, or back.
pub fn Plane.crossing(self, segment: Segment) -> Point? {
  start = @at(segment.from)
  end = @at(segment.to)
  if (start < 0.0) == (end < 0.0) { return none }
  segment.from.toward(segment.to, start / (start - end))
}

// The edge that leaves a polygon's corner.
pub fn edge(polygon: [Point], corner: Size) -> Segment {
  Segment { from: polygon[corner], to: polygon[(corner + 1) % polygon.size] }
}

// The part of a convex polygon that's within a bound.
pub fn clip(polygon: [Point], bound: Plane) -> List<Point> {
  var kept = List<Point>()
  for index, corner in polygon {
    if bound.at(corner) >= 0.0 { kept.push(corner) }
    if bound.crossing(edge(polygon, index)) is some(place) { kept.push(place) }
  }

  kept
}

// Where a bound's edge crosses a convex polygon, with the inside of the bound on its left.
pub fn chord(polygon: [Point], bound: Plane) -> Segment? {
  // Corners that are a rounding apart can add crossings, so this takes the outermost two.
  var crossings = List<Point>()
  for corner in 0..polygon.size {
    crossings.push(bound.crossing(edge(polygon, corner)) else continue)
  }

  backward = bound.gradient.turned_left()
  Segment {
    from: try crossings.max_by(place => place.dot(backward)),
    to: try crossings.min_by(place => place.dot(backward)),
  }
}

// The average of the corners, which is inside a convex polygon.
pub fn middle(polygon: [Point]) -> Point {
  require polygon.size > 0

  total = Point { x: polygon.sum(corner => corner.x), y: polygon.sum(corner => corner.y) }
  total.times(1.0 / F64(polygon.size))
}

// This is negative if the corners run clockwise.
pub fn area(polygon: [Point]) -> F64 {
  var doubled: F64 = 0.0
  for index in 2..polygon.size {
    doubled += polygon[index - 1].minus(polygon[0]).cross(polygon[index].minus(polygon[0]))
  }

  doubled / 2.0
}

// A flat, convex piece of a surface. Each bound gives the distance inside one of its edges.
pub type Facet { pub readonly bounds: List<Plane>, pub readonly elevation: Plane }

pub fn Facet.new(bounds: [Plane], elevation: Plane) -> Facet {
  require bounds.all(bound => bound.gradient.length() > 0.0)

  Facet { bounds: bounds.map(bound => bound.times(1.0 / bound.gradient.length())), elevation }
}

pub fn Facet.covers(self, place: Point) -> Bool {
  @bounds.all(bound => bound.at(place) >= -tolerance)
}

pub fn Facet.elevation_at(self, place: Point) -> F64? {
  if @covers(place) { @elevation.at(place) } else { none }
}

// An upright rectangle.
pub data Window { low: Point, high: Point }

pub fn Window.around(points: [Point]) -> Window {
  require points.size > 0

  var low = points[0], high = points[0]
  for point in points {
    low = Point { x: min(low.x, point.x), y: min(low.y, point.y) }
    high = Point { x: max(high.x, point.x), y: max(high.y, point.y) }
  }

  Window { low, high }
}

pub fn Window.has(self, place: Point) -> Bool {
  @low.x <= place.x <= @high.x and @low.y <= place.y <= @high.y
}

pub fn Window.nearest(self, place: Point) -> Point {
  Point { x: place.x.clamp(@low.x, @high.x), y: place.y.clamp(@low.y, @high.y) }
}

// Counterclockwise.
pub fn Window.corners(self) -> List<Point> {
  [@low, Point { x: @high.x, y: @low.y }, @high, Point { x: @low.x, y: @high.y }]
}

pub fn Window.centred(centre: Point, size: Point) -> Window {
  Window { low: centre.minus(size.times(0.5)), high: centre.plus(size.times(0.5)) }
}

pub fn Window.size(self) -> Point { @high.minus(@low) }
pub fn Window.centre(self) -> Point { @low.toward(@high, 0.5) }

// Adds a margin all round, as a fraction of the longer side.
pub fn Window.padded(self, fraction: F64) -> Window {
  margin = max(@size().x, @size().y) * fraction
  Window.centred(@centre(), @size().plus(Point { x: margin, y: margin }.times(2.0)))
}
