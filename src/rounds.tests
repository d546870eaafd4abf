import random

fn at(x: F64, y: F64) -> Point { Point { x, y } }

fn over(round: Round, x: F64, y: F64) -> F64? {
  round.elevation_at(at(x, y)).map(elevation => elevation.round_to(6))
}

const runway = [at(0.0, 0.0), at(2000.0, 0.0)]
const crossing = [at(0.0, 0.0), at(2000.0, 0.0), at(1000.0, -1000.0), at(1000.0, 1000.0)]
const rise = Rise { slope: 0.05, top: 245.0, width: none }

test "a shelf around one runway has round ends and straight sides" {
  round = shelf(runway, 5000.0, 145.0)
  expect over(round, 1000.0, 5000.0) == 145.0
  expect over(round, 1000.0, 5000.001) is none
  expect over(round, 5000.0, 4000.0) == 145.0
  expect over(round, 5000.0, 4000.001) is none
  expect over(round, each(-5000.001, 7000.001), 0.0) is none
}

test "a shelf around several runways fills the space between them" {
  round = shelf(crossing, 10.0, 145.0)
  expect over(round, 600.0, 400.0) == 145.0
  expect over(round, 400.0, 600.0) is none
}

test "ends that are nearly in line don't stretch a shelf along that line" (turn: u16) {
  direction = at(F64(turn).cos(), F64(turn).sin())
  round = shelf([0.0, 700.0, 1900.0, 3000.0].map(along => direction.times(along)), 100.0, 45.0)
  expect round.elevation_at(direction.times(3099.0)) == 45.0
  expect round.elevation_at(direction.times(each(-101.0, 3101.0))) is none
}

test "a cone rises from its shelf's edge to its top or its width" {
  base = shelf(runway, 4000.0, 145.0)
  expect over(cone(base, rise), 1000.0, 3999.999) is none
  expect over(cone(base, rise), -3000.0, 4000.0) == 195.0
  expect over(cone(base, rise), 8000.0, 0.0) == 245.0
  expect over(cone(base, rise), 8000.001, 0.0) is none
  expect over(cone(base, Rise { ..rise, width: 100.0 }), 6100.001, 0.0) is none
}

test "a cone around a shelf with no radius leaves the space inside it open" {
  round = cone(shelf(crossing, 0.0, 145.0), rise)
  expect over(round, 600.0, 400.0) is none
  expect over(round, 500.0, 500.0) == 145.0
}

test "a cone's flat pieces are a little below it, and never above" (seed: u32) {
  var rng = random.new(seed)
  centres = List.filled_by(rng.between(1, 6), _ => at(rng.float() * 3000.0, rng.float() * 3000.0))
  round = cone(shelf(centres, 1000.0, 145.0), rise)
  facets = round.facets([])
  for _ in 0..50 {
    place = at(rng.float() * 9000.0 - 3000.0, rng.float() * 9000.0 - 3000.0)
    elevation = round.elevation_at(place) else continue
    if elevation < 145.1 { continue }  // The flat pieces begin just outside the inner edge.
    expect facets.count(facet => facet.covers(place)) == 1
    expect facets.any(facet => {
      facet.covers(place) and -0.000_001 <= elevation - facet.elevation.at(place) <= 0.025
    })
  }
}

// Some are in line, and some are one place but for rounding, as ends that are moved outward can be.
fn awkward_centres(edit rng: random.Rng) -> List<Point> {
  var centres = List<Point>()
  for _ in 0..rng.between(1, 6) {
    centre = at(F64(rng.between(-4, 4)), F64(rng.between(-4, 4))).times([47.1, 707.1][rng.below(2)])
    error = [3e-14, 1e-13, 2e-13, 5e-13, 1e-9, 0.001][rng.below(6)]
    for _ in 0..rng.between(1, 4) {
      centres.push(centre.plus(at(F64(rng.between(-2, 2)), F64(rng.between(-2, 2))).times(error)))
    }
  }

  centres
}

test "a shelf and its cone leave out nothing between their centres, however close" (seed: u32) {
  var rng = random.new(seed)
  for _ in 0..50 {
    centres = awkward_centres(edit rng)
    base = shelf(centres, 100.0, 145.0)
    around = cone(base, rise)
    facets = [base, around].flat_map(round => round.facets([base, around]))
    for _ in 0..10 {
      from = centres[rng.below(centres.size)]
      between = from.toward(centres[rng.below(centres.size)], rng.float())
      expect base.elevation_at(between) == 145.0

      // A place 300 from there is at most 200 beyond the shelf, for the report and for the map.
      angle = rng.float() * 7.0
      place = between.plus(at(angle.cos(), angle.sin()).times(300.0))
      judged = [base, around].filter_map(round => round.elevation_at(place)).min()
      drawn = facets.filter_map(facet => facet.elevation_at(place)).min()
      expect [judged, drawn].all(found => found is some(limit) and 144.999 < limit < 155.001)
    }
  }
}
