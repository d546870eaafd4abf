import ./reading
import ./samples { marlow }

test "a transect holds the very levels that its obstacle was judged by" {
  field = reading.read_airfield(marlow)
  for place in field.obstacles.map(obstacle => obstacle.place) + [Point { x: 0.0, y: 0.0 }] {
    transect = Transect.from_runway(field, field.nearest_runway(place), place)
    own = transect.samples.filter(sample => sample.along == transect.distance)
    expect own.map(sample => sample.levels) == [field.levels_at(place)]
  }
}

test "a transect to the ridge passes under a strip, a ramp, its side, the shelf and the cone" {
  field = reading.read_airfield(marlow)
  ridge = field.obstacles[3].place
  runway = field.nearest_runway(ridge)
  transect = Transect.from_runway(field, runway, ridge)
  runs = transect.governing()
  expect runway.name == "14/32" and transect.distance.is_near(5028.916, 0.001)
  expect runs.map(run => field.surfaces[run.surface].name[..])
    == ["Strip 14/32", "Approach 32", "Transitional 14/32", "Inner horizontal", "Conical"]

  cone = runs[4].points
  expect cone.size == 2
  expect cone.all(point => point.y.is_near(145.0 + (point.x - 4000.0) / 20.0, 0.000_01))
}
