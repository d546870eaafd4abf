const square = [at(0.0, 0.0), at(4.0, 0.0), at(4.0, 4.0), at(0.0, 4.0)]
const east = Plane.past(at(0.0, 0.0), at(1.0, 0.0))

test "clipping keeps the side on which the bound isn't negative" {
  expect clip(square, east.raised(-1.0)) == [at(1.0, 0.0), at(4.0, 0.0), at(4.0, 4.0), at(1.0, 4.0)]
  expect clip(square, east) == square
  expect clip(square, east.raised(-5.0)).is_empty()
  expect east.range(square) == (0.0, 4.0)
}

test "the nearest point of a segment is never past its ends" {
  segment = edge(square, 0)
  expect segment.nearest(at(1.0, 9.0)) == at(1.0, 0.0)
  expect segment.distance(at(7.0, 4.0)) == 5.0
  expect Segment { from: at(0.0, 0.0), to: at(0.0, 0.0) }.distance(at(3.0, 4.0)) == 5.0
}

test "a facet covers its edge, however its bound is scaled" {
  facet = Facet([east.times(each(0.000_01, 1.0, 100_000.0))], Plane.horizontal(0.0))
  expect facet.covers(at(-0.000_000_1, 0.0))
  expect not facet.covers(at(-0.001, 0.0))
}

test "a chord has the inside of its bound on its left" {
  expect chord(square, east.raised(-1.0)) == Segment { from: at(1.0, 4.0), to: at(1.0, 0.0) }
  expect chord(square, east.raised(-5.0)) is none
}

// Cutting a polygon again and again through one point leaves a corner that's several, a rounding
// apart, and they may lie on either side of the next cut.
test "a chord through a ragged corner runs right across" {
  ragged = [each(-1e-13, 0.0, 1e-13), each(-1e-13, 0.0, 1e-13), each(-1e-13, 0.0, 1e-13)]
  corners = ragged.map(x => at(x, 0.0)) + [at(4.0, 4.0), at(-4.0, 4.0)]
  first = each(0..5)
  line = chord(corners[first..] + corners[..first], east) else panic("it's crossed")
  expect line.from.distance(at(0.0, 4.0)) < 1e-9 and line.to.distance(at(0.0, 0.0)) < 1e-9
}

expect area(square) == 16.0
expect middle(square) == at(2.0, 2.0)
