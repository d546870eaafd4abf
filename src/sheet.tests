import random
import ./airfield { Obstacle }
import ./printout
import ./reading
import ./samples { marlow }

test "any airfield can be drawn, with an obstacle anywhere" (seed: u32) {
  set_time_limit(120s)
  var rng = random.new(seed)
  var field = reading.read_airfield(samples.random_airfield(edit rng))
  place =
    at(F64(rng.between(-3, 3)), F64(rng.between(-3, 3))).times([0.0, 150.0, 9000.0][rng.below(3)])
  field.obstacles.push(Obstacle { name: "Mast", place, ground: 20, height: 0 })
  drawing = draw(field, field.findings(), none, :own)
  expect drawing.count(">Mast</text>") == 1
  expect not drawing.contains("NaN") and not drawing.contains("inf")
}

fn read_back(source: Str) -> printout.Panel {
  field = reading.read_airfield(source)
  printout.read(draw(field, field.findings(), none, :own))
}

test "the heading gives the airfield's name, its unit and the tally" {
  unit = each("metres", "feet")
  sheet = read_back(marlow.replace("metres", unit))
  expect sheet.marks[1..4].map(mark => mark.words) == [
    "Marlow Regional Airport: height limits",
    "Contours give the elevation, in {unit}, that nothing may rise above. Take off the ground's elevation to get the allowed height.",
    "6 obstacles: 2 clear, 3 too tall, 1 outside.",
  ]
}

// The tests that read a sheet back take these for granted.
test "the stylesheet fills an area with its colour, and anchors text where it's placed" {
  stylesheet = read_back(marlow).stylesheet
  for rule in [
    `.area { fill: currentColor; stroke: currentColor;`,
    `.dot, .badge { fill: currentColor;`,
    `.swing { fill: none; stroke: currentColor;`,
    `.mast.tall { stroke: currentColor;`,
    `.jib.tall { stroke: currentColor;`,
    `.centred { text-anchor: middle }`,
    `.right { text-anchor: end }`,
  ] {
    expect stylesheet.contains(rule)
  }
}
