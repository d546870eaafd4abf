import random
import ./geometry { at }
import ./measures { Bearing, Length }
import ./swings { Jib }

fn over(round: Round, x: F64, y: F64) -> F64? {
  round.elevation_at(at(x, y)).map(elevation => elevation.round_to(6))
}

const runway = [at(0.0, 0.0), at(2000.0, 0.0)]
const crossing = [at(0.0, 0.0), at(2000.0, 0.0), at(1000.0, -1000.0), at(1000.0, 1000.0)]
const rise = Rise { slope: 0.05, top: 245.0, width: none }

test "a shelf around one runway has round ends and straight sides" {
  round = shelf(runway, 5000.0, 145.0)
  expect over(round, 1000.0, 5000.0) == 145.0
  expect over(round, 1000.0, 5000.001) is none
  expect over(round, 5000.0, 4000.0) == 145.0
  expect over(round, 5000.0, 4000.001) is none
  expect over(round, each(-5000.001, 7000.001), 0.0) is none
}

test "a shelf around several runways fills the space between them" {
  round = shelf(crossing, 10.0, 145.0)
  expect over(round, 600.0, 400.0) == 145.0
  expect over(round, 400.0, 600.0) is none
}

test "ends that are nearly in line don't stretch a shelf along that line" (turn: u16) {
  direction = at(F64(turn).cos(), F64(turn).sin())
  round = shelf([0.0, 700.0, 1900.0, 3000.0].map(along => direction.times(along)), 100.0, 45.0)
  expect round.elevation_at(direction.times(3099.0)) == 45.0
  expect round.elevation_at(direction.times(each(-101.0, 3101.0))) is none
}

test "a cone rises from its shelf's edge to its top or its width" {
  base = shelf(runway, 4000.0, 145.0)
  expect over(cone(base, rise), 1000.0, 3999.999) is none
  expect over(cone(base, rise), -3000.0, 4000.0) == 195.0
  expect over(cone(base, rise), 8000.0, 0.0) == 245.0
  expect over(cone(base, rise), 8000.001, 0.0) is none
  expect over(cone(base, Rise { ..rise, width: 100.0 }), 6100.001, 0.0) is none
}

test "a cone around a shelf with no radius leaves the space inside it open" {
  round = cone(shelf(crossing, 0.0, 145.0), rise)
  expect over(round, 600.0, 400.0) is none
  expect over(round, 500.0, 500.0) == 145.0
}

test "a cone's flat pieces are a little below it, and never above" (seed: u32) {
  var rng = random.new(seed)
  centres = List.filled_by(rng.between(1, 6), _ => at(rng.float() * 3000.0, rng.float() * 3000.0))
  round = cone(shelf(centres, 1000.0, 145.0), rise)
  facets = round.facets([])
  for _ in 0..50 {
    place = at(rng.float() * 9000.0 - 3000.0, rng.float() * 9000.0 - 3000.0)
    elevation = round.elevation_at(place) else continue
    if elevation < 145.1 { continue }  // The flat pieces begin just outside the inner edge.
    expect facets.count(facet => facet.covers(place)) == 1
    expect facets.any(facet => {
      facet.covers(place) and -0.000_001 <= elevation - facet.elevation.at(place) <= 0.025
    })
  }
}

// Some are in line, and some are one place but for rounding, as ends that are moved outward can be.
fn awkward_centres(edit rng: random.Rng) -> List<Point> {
  var centres = List<Point>()
  for _ in 0..rng.between(1, 6) {
    centre = at(F64(rng.between(-4, 4)), F64(rng.between(-4, 4))).times([47.1, 707.1][rng.below(2)])
    error = [3e-14, 1e-13, 2e-13, 5e-13, 1e-9, 0.001][rng.below(6)]
    for _ in 0..rng.between(1, 4) {
      centres.push(centre.plus(at(F64(rng.between(-2, 2)), F64(rng.between(-2, 2))).times(error)))
    }
  }

  centres
}

test "a shelf and its cone leave out nothing between their centres, however close" (seed: u32) {
  var rng = random.new(seed)
  for _ in 0..50 {
    centres = awkward_centres(edit rng)
    base = shelf(centres, 100.0, 145.0)
    around = cone(base, rise)
    facets = [base, around].flat_map(round => round.facets([base, around]))
    for _ in 0..10 {
      from = centres[rng.below(centres.size)]
      between = from.toward(centres[rng.below(centres.size)], rng.float())
      expect base.elevation_at(between) == 145.0

      // A place 300 from there is at most 200 beyond the shelf, for the report and for the map.
      angle = rng.float() * 7.0
      place = between.plus(at(angle.cos(), angle.sin()).times(300.0))
      judged = [base, around].filter_map(round => round.elevation_at(place)).min()
      drawn = facets.filter_map(facet => facet.elevation_at(place)).min()
      expect [judged, drawn].all(found => found is some(limit) and 144.999 < limit < 155.001)
    }
  }
}

fn swing(x: F64, y: F64, reach: Length, from: Bearing? = none, to: Bearing? = none) -> Swing {
  Swing(at(x, y), Jib { reach, from, to })
}

fn least(round: Round, swept: Swing) -> F64? {
  round.elevation_at(round.lowest_place(swept)).map(elevation => elevation.round_to(6))
}

test "a swing meets a shelf if it touches its side or its curve, or passes right over it" {
  round = shelf(runway, 100.0, 145.0)
  expect least(round, swing(1000.0, 150.0, 50)) == 145.0
  expect least(round, swing(1000.0, 150.0, 49.999)) is none
  expect least(round, swing(2090.0, 120.0, 50)) == 145.0
  expect least(round, swing(2090.0, 120.0, 49.999)) is none
  expect least(shelf(runway, 0.0, 145.0), swing(1000.0, 150.0, 500, 200, 200.001)) == 145.0
  expect least(shelf([at(30.0, 40.0)], 0.0, 145.0), swing(0.0, 0.0, 80, 0, 90)) == 145.0
  expect least(shelf([at(30.0, 40.0)], 0.0, 145.0), swing(0.0, 0.0, 80, 90, 0)) is none
}

test "a cone is lowest nearest to its shelf, and never lower than its inner edge" {
  round = cone(shelf(runway, 4000.0, 145.0), rise)
  expect least(round, swing(1000.0, 5000.0, 100)) == 190.0
  expect least(round, swing(1000.0, 5000.0, 100, 240, 120)) == 192.5
  expect least(round, swing(1000.0, 5000.0, each(1000, 1500, 1_000_000))) == 145.0
}

test "a swing meets a cone from inside it, however little" {
  round = cone(shelf(crossing, 4000.0, 145.0), Rise { ..rise, slope: 10.0 })
  expect least(round, swing(5900.0, 0.0, each(100, 100.001, 9000))) == 145.0
  expect least(round, swing(5899.999_999_5, 0.0, 100)) == 145.0
  expect least(round, swing(5900.0, 0.0, 99.999)) is none
  expect least(round, swing(5900.0, 0.0, 200, 180, 0)) is none

  // From the middle of a shelf with no radius, the nearest side is 707.107 away.
  bare = cone(shelf(crossing, 0.0, 145.0), rise)
  expect least(bare, swing(1000.0, 0.0, 707.107, 10, 80)) == 145.0
  expect least(bare, swing(1000.0, 0.0, 707.106, 10, 80)) is none
}

test "no place in a swing is lower under a shelf or a cone than the one that's found" (seed: u32) {
  var rng = random.new(seed)
  for _ in 0..10 {
    base = shelf(awkward_centres(edit rng), [0.0, 30.0, 1000.0][rng.below(3)], 145.0)
    round = [base, cone(base, Rise { ..rise, width: [1.0, 900.0][rng.below(2)] })][rng.below(2)]
    from = rng.below(24) * 15
    swept = swing(
      F64(rng.between(-4, 4)) * 471.0,
      F64(rng.between(-4, 4)) * 471.0,
      Length.units(rng.between(1, 20) * 100_000),
      Bearing.units(from * 1000),
      Bearing.units((from + rng.between(1, 23) * 15) % 360 * 1000),
    )

    found = round.lowest_place(swept)
    expect swept.nearest(found).distance(found) <= 1e-6
    for step in 0..=40 {
      for part in 0..=10 {
        place = swept.mast.toward(swept.tip(F64(step) / 40.0), F64(part) / 10.0)
        elevation = round.elevation_at(place) else continue
        expect round.elevation_at(found) is some(lowest) and lowest <= elevation + 1e-6
      }
    }
  }
}
