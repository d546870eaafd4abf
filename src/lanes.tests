const west = End { place: Point { x: 0.0, y: 0.0 }, elevation: 100.0 }
const east = End { place: Point { x: 2000.0, y: 0.0 }, elevation: 110.0 }

fn over(facets: [Facet], x: F64, y: F64) -> F64? {
  place = Point { x, y }
  facet = try facets.first_where(each_facet => each_facet.covers(place))
  facet.elevation.at(place).round_to(6)
}

fn approach(max_width: F64?) -> Lane {
  sections: List<Section> = [
    Section { length: 3000.0, slope: 0.02 },
    Section { length: 1000.0, slope: 0.0 },
  ]
  ramp(east.place, west.place, Ramp {
    offset: 60.0,
    elevation: 110.0,
    width: 300.0,
    splay: 0.15,
    max_width,
    sections,
  })
}

test "a strip follows the runway, and is level beyond its ends" {
  facets = strip(west, east, 300.0, 60.0).facets()
  expect over(facets, 500.0, 150.0) == 102.5
  expect over(facets, -60.0, -150.0) == 100.0
  expect over(facets, 2060.0, 0.0) == 110.0
  expect over(facets, 2060.001, 0.0) is none
  expect over(facets, 500.0, 150.001) is none
  expect strip(west, east, 300.0, 0.0).facets().size == 1
}

test "a ramp spreads and climbs away from the runway, section by section" {
  facets = approach(none).facets()
  expect over(facets, 2059.999, 0.0) is none
  expect over(facets, 2060.0, 150.0) == 110.0
  expect over(facets, 3060.0, -300.0) == 130.0
  expect over(facets, 3060.0, -300.001) is none
  expect over(facets, 6060.0, 750.0) == 170.0
  expect over(facets, 6060.001, 0.0) is none
}

test "a ramp stops spreading at its greatest width, and goes on climbing" {
  facets = approach(600.0).facets()
  expect over(facets, 2560.0, 225.0) == 120.0
  expect over(facets, 2560.0, 225.001) is none
  expect over(facets, 4060.0, 300.0) == 150.0
  expect over(facets, each(4060.0, 6000.0), 300.001) is none
}

test "sides rise from a lane's edges to their top" {
  facets = approach(none).sides(Rise { slope: 0.2, top: 150.0, width: none })
  expect over(facets, 3060.0, 299.0) is none
  expect over(facets, 3060.0, each(350.0, -350.0)) == 140.0
  expect over(facets, 3060.0, 400.0) == 150.0
  expect over(facets, 3060.0, 400.001) is none
  expect over(facets, 5060.0, 600.0) is none
}

test "sides can end at a width" {
  facets = strip(west, east, 300.0, 60.0).sides(Rise { slope: 0.2, top: none, width: 50.0 })
  expect over(facets, 1000.0, 200.0) == 115.0
  expect over(facets, 1000.0, 200.001) is none
}

test "a ramp that's widest right at a section's end gets no extra piece from rounding" {
  for percent in 1..=30 {
    lane = ramp(east.place, west.place, Ramp {
      offset: 60.0,
      elevation: 110.0,
      width: 300.0,
      splay: F64(percent) / 100.0,
      max_width: F64(300 + 60 * percent),
      sections: [Section { length: 3000.0, slope: 0.02 }, Section { length: 1000.0, slope: 0.0 }],
    })

    expect lane.facets().size == 2
    expect over(lane.facets(), 5060.0, F64(150 + 30 * percent)) == 170.0
  }
}
