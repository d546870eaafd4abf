import ./frame
import ./reading
import ./samples { marlow }

test letter {
  0   => "A"
  25  => "Z"
  26  => "AA"
  702 => "AAA"
}

test "the example's maps show each surface's letter, and each obstacle once" {
  field = reading.read_airfield(marlow)
  whole = frame.overview(field)
  near = frame.close_up(field, whole) else panic("the example has a close-up")
  far_labels: Html =
    "{label(plan.survey(field, whole, none), field, field.findings(), near.ground)}"
  near_labels: Html = "{label(plan.survey(field, near, none), field, field.findings(), none)}"
  for index, obstacle in field.obstacles {
    expect far_labels.text().count("<title>{index + 1}. {obstacle.name}</title>") == 1
  }

  both = "{far_labels.text()}{near_labels.text()}"
  expect both.contains(">J · level at 145<") and both.contains(">C · level at 246<")
  for key in ["A", "B", "C", "D", "E", "F", "G", "H", "I", "K"] { expect both.contains(">{key}<") }
}

test "a level part keeps its elevation when obstacles crowd its middle" {
  cranes = List.filled_by(9, index => (440_000 + index * 800, 5_621_900 + index * 150, 1))
  field = reading.read_airfield(samples.marlow_with_cranes(cranes))
  map = plan.survey(field, frame.overview(field), none)
  drawn: Html = "{label(map, field, field.findings(), none)}"
  expect drawn.text().contains(">D · level at 254<")
}

test "the close-up's box stays within the map" {
  field = reading.read_airfield(marlow)
  map = plan.survey(field, frame.overview(field), none)
  drawn = label(map, field, [], map.frame.ground.padded(1.0))
  expect drawn[0].text() == svg.rectangle("detail", map.frame.page()).text()
}
