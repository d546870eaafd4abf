import random
import ./form { Form }
import ./model
import ./samples { Site }

// A figure in the other unit. None of the model's is within a billionth of a whole number unless
// it's exactly that, so rounding to nine places drops only floating-point error.
fn converted(written: Form, figure: F64) -> F64 {
  (if written.unit == :feet { figure * 0.3048 } else { figure / 0.3048 }).round_to(9)
}

fn bracket(written: Form, units: Units, figure: F64) -> Text {
  if units == :own { return "" }
  whole = figure.to_int() else panic("it's finite")
  if written.unit == :feet { " ({whole} m)" } else { " ({whole} ft)" }
}

// The report that the plain model gives, straight from the file.
fn modelled(written: Form, units: Units) -> Text {
  unit = model.unit_symbol(written)
  var expected = "", clear = 0, too_tall = 0, outside = 0
  for index, obstacle in written.obstacles {
    expected.add("{index + 1}. {obstacle.name}: ")
    stands = "It stands {plain(obstacle.height)} {unit}"
    roof = model.roof_over(written, obstacle) else {
      outside += 1
      expected.add("outside all the supplied surfaces. {stands}.\n")
      continue
    }

    allowed = model.allowed(obstacle, roof)
    excess = measures.Amount.units(obstacle.height.units - allowed * 1000)
    if excess > 0 {
      too_tall += 1
      other = bracket(written, units, converted(written, measures.float(excess)).ceil())
      expected.add("too tall by {plain(excess)} {unit}{other}. ")
    } else {
      clear += 1
      expected.add("clear. ")
    }

    expected.add("{stands}, and {roof.name} allows {allowed} {unit}")
    expected.add(bracket(written, units, converted(written, F64(allowed)).floor()))
    expected.add(if allowed < 0 { ": the ground itself is too high.\n" } else { ".\n" })
  }

  total = if written.obstacles.size == 1 {
    "1 obstacle"
  } else {
    "{written.obstacles.size} obstacles"
  }

  expected + "{total}: {clear} clear, {too_tall} too tall, {outside} outside\n"
}

test "the whole report agrees with a plain model of the file" (seed: u32) {
  var rng = random.new(seed)
  count = [0, 1, 40, 40][rng.below(4)]
  Site { written, field } = Site(samples.with_obstacles(edit rng, count))
  for units in Units.all {
    expect report(field, field.findings(), units) == modelled(written, units)
  }
}
