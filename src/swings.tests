import random { Rng }
import ./geometry { at }

const origin = at(0.0, 0.0)
const east = Plane.past(origin, at(1.0, 0.0))
const north = Plane.past(origin, at(0.0, 1.0))

fn circle(reach: Length) -> Swing { Swing(origin, Jib { reach, from: none, to: none }) }

fn sector(reach: Length, from: Bearing, to: Bearing) -> Swing {
  Swing(origin, Jib { reach, from, to })
}

fn rounded(place: Point?) -> (F64, F64)? {
  place.map(found => (found.x.round_to(9), found.y.round_to(9)))
}

test "a jib turns clockwise from its first bearing, with north at 0" {
  expect rounded(sector(10, 270, 90).tip(0.5)) == (0.0, 10.0)
  expect rounded(sector(10, 90, 270).tip(0.5)) == (0.0, -10.0)
  expect rounded(sector(10, each(0, 360), 180).tip(0.5)) == (10.0, 0.0)
  expect rounded(sector(10, 180, each(0, 360)).tip(0.5)) == (-10.0, 0.0)
  expect circle(10).is_circle() and sector(10, 0, 360).is_circle()
  expect not sector(10, 0.001, 0).is_circle()
}

test "the nearest place in a swing is the place itself, or on the arc, on an arm or at the mast" {
  quarter = sector(10, 0, 90)
  expect rounded(quarter.nearest(at(3.0, 4.0))) == (3.0, 4.0)
  expect rounded(quarter.nearest(at(30.0, 40.0))) == (6.0, 8.0)
  expect rounded(quarter.nearest(at(3.0, -4.0))) == (3.0, 0.0)
  expect rounded(quarter.nearest(at(-3.0, -4.0))) == (0.0, 0.0)
  expect rounded(sector(10, 90, 0).nearest(at(3.0, 4.0))) == (0.0, 4.0)
  expect rounded(sector(10, 90, 0).nearest(at(-3.0, -4.0))) == (-3.0, -4.0)
}

test "a slope is lowest straight downhill, or as near to that as the jib can turn" {
  slope = Facet([], north)
  expect rounded(circle(10).lowest_under(slope)) == (0.0, -10.0)
  expect rounded(sector(10, 240, 90).lowest_under(slope))?.1 == -5.0
  expect rounded(sector(10, 300, 60).lowest_under(slope)) == (0.0, 0.0)
}

test "a narrow facet is found where it leaves the swing, or where it ends inside" {
  edges: List<Plane> = [north.raised(-6.0), north.negated().raised(6.001)]
  expect rounded(circle(10).lowest_under(Facet(edges, east))) == (-8.0, 6.0)
  expect rounded(sector(10, 45, 180).lowest_under(Facet(edges, east))) == (6.0, 6.0)
  expect rounded(circle(10).lowest_under(Facet(edges + [east.raised(2.0)], east))) == (-2.0, 6.0)
  expect sector(10, 90, 270).lowest_under(Facet(edges, east)) is none
}

test "touching an edge counts, at the point that touches, whichever way the edge runs" (turn: u16) {
  outward = heading(F64(turn))
  downhill = Plane.past(origin, outward.turned_left())
  facet = Facet([Plane.past(outward.times(60.0), outward)], downhill)
  place = circle(60).lowest_under(facet) else panic("it touches")
  expect place.distance(outward.times(60.0)) < 1e-9
  expect circle(59.999).lowest_under(facet) is none
}

test "a swing that ends just past the point that touches finds nothing lower than a circle does" {
  facet = Facet([north.raised(-60.0)], east.negated())
  expect rounded(sector(60, each(350, 0.001), 0.005).lowest_under(facet)) == (0.0, 60.0)
}

test "a tip that's a hair past a steep slope's foot is no lower than the foot" {
  past_foot = north.raised(9.999_999_5)
  facet = Facet([past_foot], past_foot.times(10.0))
  place = circle(10).lowest_under(facet) else panic("the mast is under it")
  expect facet.elevation.at(place).abs() < 1e-9
}

fn random_place(edit rng: Rng) -> Point { at(rng.float() - 0.5, rng.float() - 0.5).times(30.0) }

test "no place in a swing is lower under a facet than the one that's found" (seed: u32) {
  var rng = random.new(seed)
  for _ in 0..20 {
    planes = List.filled_by(rng.between(1, 5), _ => {
      Plane.past(random_place(edit rng), heading(F64(rng.below(24) * 15)))
    })

    facet = Facet(planes[1..], planes[0])
    from = rng.below(24) * 15
    turn = rng.between(1, 23) * 15
    swing = sector(10, Bearing.units(from * 1000), Bearing.units((from + turn) % 360 * 1000))
    found = swing.lowest_under(facet)
    if found is some(place) {
      expect facet.covers(place) and swing.nearest(place).distance(place) <= 1e-6
    }

    for degrees in from..=from + turn by 3 {
      for distance in 0..=10 {
        elevation = facet.elevation_at(heading(F64(degrees)).times(F64(distance))) else continue
        expect found is some(place) and facet.elevation.at(place) <= elevation + 1e-6
      }
    }
  }
}
