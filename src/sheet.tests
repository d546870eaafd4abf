import random
import ./airfield { Obstacle }
import ./reading
import ./samples

test "any airfield can be drawn, with an obstacle anywhere" (seed: u32) {
  set_time_limit(120s)
  var rng = random.new(seed)
  var field = reading.read_airfield(samples.random_airfield(edit rng))
  place =
    at(F64(rng.between(-3, 3)), F64(rng.between(-3, 3))).times([0.0, 150.0, 9000.0][rng.below(3)])
  field.obstacles.push(Obstacle { name: "Mast", place, ground: 20, height: 0 })
  drawing = draw(field, field.findings(), none)
  expect drawing.count(">Mast</text>") == 1
  expect not drawing.contains("NaN") and not drawing.contains("inf")
}
