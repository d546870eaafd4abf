const page = Window { low: at(0.0, 0.0), high: at(1000.0, 100.0) }

test "labels for one spot are spread around it, and stay on the page" {
  var room = Room(page)
  for _ in 0..5 {
    expect room.reserve_near(at(5.0, 5.0), at(18.0, 18.0)) is not none
  }

  for index, box in room.taken {
    expect page.has(box.low) and page.has(box.high)
    expect room.taken[..index].all(other => other.centre().distance(box.centre()) >= 18.0)
  }

  expect room.reserve_near(at(5.0, 5.0), at(18.0, 180.0)) is none
}

test "a long path gets several labels, which step aside for others" {
  var room = Room(page)
  path = [at(0.0, 50.0), at(500.0, 50.0), at(1000.0, 50.0)]
  expect room.reserve_along(path, at(20.0, 16.0)).map(spot => spot.centre.x) == [250.0, 750.0]
  expect room.reserve_along(path, at(20.0, 16.0)).map(spot => spot.centre.x) == [175.0, 675.0]
}
