import ./reading
import ./samples { marlow }

test "an obstacle and its limit are drawn to the view's scale" {
  field = reading.read_airfield(marlow)
  finding = field.findings()[0]
  place = finding.obstacle.place
  transect = Transect.from_runway(field, field.nearest_runway(place), place)
  axes = Axes.around(transect, finding.obstacle, left: 0.0)
  [foot, allowed, top] = [102.5, 129.5, 140.5].map(
    elevation => axes.to_page(at(transect.distance, elevation))
  ) else panic("three")
  expect plot.has(foot) and plot.has(top)
  expect ((foot.y - allowed.y) / (foot.y - top.y)).is_near(27.0 / 38.0, 1e-9)

  drawn = draw(field, 0, finding, :own)
  expect drawn.any(part => part.text() == svg.path("mast", lattice(foot, top)).text())
  expect drawn.any(part => part.text() == svg.path("mast tall", lattice(allowed, top)).text())
}

test "only an obstacle that's too tall has a red part, and one that's outside has no limit" {
  field = reading.read_airfield(marlow)
  for index, finding in field.findings() {
    drawn: Html = "{draw(field, index, finding, :own)}"
    expect drawn.text().contains("mast tall") == [0, 1, 3].has(index)
    expect drawn.text().contains(" m allowed") == (index != 5)
  }
}

test "a surface that leaves the top of the plot is cut off there" {
  axes = Axes { range: Window { low: at(0.0, 0.0), high: at(100.0, 10.0) } }
  run = Run { surface: 0, points: [at(0.0, 0.0), at(50.0, 20.0), at(100.0, 0.0)] }
  expect axes.visible(run) == [
    [axes.to_page(at(0.0, 0.0)), axes.to_page(at(25.0, 10.0))],
    [axes.to_page(at(75.0, 10.0)), axes.to_page(at(100.0, 0.0))],
  ]
}
