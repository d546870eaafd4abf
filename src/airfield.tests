import ./geometry { at }

// A ramp of 2% that leads from (0, 0) toward (4, 3), and passes through a shelf at 145.
fn ramp_and_shelf(take obstacles: List<Obstacle>) -> Airfield {
  ramp = lanes.ramp(at(0.0, 0.0), at(-1600.0, -1200.0), lanes.Ramp {
    offset: 0.0,
    elevation: 100.0,
    width: 300.0,
    splay: 0.0,
    max_width: none,
    sections: [lanes.Section { length: 9000.0, slope: 0.02 }],
  })

  surfaces: List<Surface> = [
    Surface { name: "Ramp", shape: :flat(ramp.facets()) },
    Surface { name: "Shelf", shape: :round(rounds.shelf([at(0.0, 0.0)], 4000.0, 145.0)) },
  ]

  Airfield { name: "Test", unit: :metres, origin: at(0.0, 0.0), runways: [], surfaces, obstacles }
}

test "floating-point error never costs a whole unit on a slanting runway" {
  field = ramp_and_shelf([])
  for rise in 0..=180 {
    place = at(F64(rise * 40), F64(rise * 30))
    expect field.levels_at(place)[0] == (100 + rise) * 1_000_000
  }
}

test "each obstacle gets the verdict for its own place, in order" {
  places = [at(800.0, 600.0), at(2400.0, 1800.0), at(4000.0, 3000.0), at(-9000.0, 0.0)]
  field =
    ramp_and_shelf(places.map(place => Obstacle { name: "Mast", place, ground: 100, height: 45 }))
  expect field.findings().map(finding => finding.verdict) == [
    :too_tall(verdicts.Limit { surface: 0, level: 120_000_000, allowed: 20 }, 25),
    :clear(verdicts.Limit { surface: 1, level: 145_000_000, allowed: 45 }),
    :clear(verdicts.Limit { surface: 0, level: 200_000_000, allowed: 100 }),
    :outside,
  ]
}
