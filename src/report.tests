import json
import random
import ./form { Form }
import ./model
import ./reading
import ./samples

// The report that the plain model gives, straight from the file.
fn modelled(written: Form) -> Text {
  unit = if written.unit == :feet { "ft" } else { "m" }
  var expected = "", clear = 0, too_tall = 0, outside = 0
  for index, obstacle in written.obstacles {
    expected.add("{index + 1}. {obstacle.name}: ")
    stands = "It stands {plain(obstacle.height)} {unit}"
    roof = model.roof_over(written, obstacle) else {
      outside += 1
      expected.add("outside all the supplied surfaces. {stands}.\n")
      continue
    }

    allowed = model.allowed(obstacle, roof)
    excess = measures.Amount.units(obstacle.height.units - allowed * 1000)
    if excess > 0 {
      too_tall += 1
      expected.add("too tall by {plain(excess)} {unit}. ")
    } else {
      clear += 1
      expected.add("clear. ")
    }

    expected.add("{stands}, and {roof.name} allows {allowed} {unit}")
    expected.add(if allowed < 0 { ": the ground itself is too high.\n" } else { ".\n" })
  }

  total = if written.obstacles.size == 1 {
    "1 obstacle"
  } else {
    "{written.obstacles.size} obstacles"
  }

  expected + "{total}: {clear} clear, {too_tall} too tall, {outside} outside\n"
}

test "the whole report agrees with a plain model of the file" (seed: u32) {
  var rng = random.new(seed)
  count = [0, 1, 40, 40][rng.below(4)]
  source = samples.with_obstacles(edit rng, count)
  field = reading.read_airfield(source)
  expect report(field, field.findings()) == modelled(json.decode<Form>(source))
}
