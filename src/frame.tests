import ./reading
import ./samples { marlow }

test "a map has one scale in both directions, with north up" {
  frame = Frame.fitting(Window { low: at(0.0, 0.0), high: at(2240.0, 100.0) })
  expect frame.page().size() == at(1120.0, 360.0)
  expect frame.to_page(at(0.0, 50.0)) == at(0.0, 180.0)
  expect frame.to_page(at(100.0, 150.0)) == at(50.0, 130.0)
}

test "the overview holds the surfaces and nearby obstacles, but not a far one" {
  field = reading.read_airfield(marlow)
  expect field.obstacles.all(obstacle => overview(field).ground.has(obstacle.place))
  expect overview(field).ground.has(at(-15_200.0, -400.0))  // the far corner of Approach 08

  far = reading.read_airfield(marlow.replace("440500", "940500"))
  expect overview(far) == overview(field)
  expect close_up(far, overview(far)) is not none
}

test "the overview grows to take in an obstacle that's just beyond the surfaces" {
  field = reading.read_airfield(marlow.replace("440500", "452000"))
  expect overview(field).ground.has(field.obstacles[5].place)
}

test "there's a close-up only if it's at least one and a half times as large" {
  field = reading.read_airfield(marlow)
  near = close_up(field, overview(field)) else panic("the example has a close-up")
  expect close_up(field, Frame { ..near, scale: near.scale / 1.51 }) == near
  expect close_up(field, Frame { ..near, scale: near.scale / 1.49 }) is none
}
