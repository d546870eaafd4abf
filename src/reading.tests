import random
import ./model
import ./samples { Site, marlow, refusal }

fn limits(field: Airfield) -> List<Text> {
  field.findings().map(finding => match finding.verdict.limit() {
    some(limit) => "{field.surfaces[limit.surface].name}: {limit.allowed}"
    none => "outside"
  })
}

test "the example's obstacles get the limits that were worked out by hand" {
  expect limits(read_airfield(marlow)) == [
    "Approach 26: 27",         // 104 + 2% of 1311.4, less 102.5. It ties with the take-off ramp.
    "Transitional 08/26: 23",  // 97.62 + a seventh of 157.9 at the jib's tip, less 97
    "Inner horizontal: 57",    // 145, less 88
    "Conical: 45",             // 145 + 5% of 1028.9, less 151.2
    "Approach 08: 182",        // 96 + 60 + 90, less 64
    "outside",
  ]
}

test "a name that leads nowhere is refused" {
  expect refusal(`"runway": "14/32"`, `"runway": "14"`)
    == `surface "Strip 14/32": no runway is named "14"`
  expect refusal(`"end": "14"`, `"end": "15"`)
    == `surface "Approach 14": no runway end is named "15"`
  expect refusal(`["Strip 14/32"`, `["Conical"`)
    == `surface "Transitional 14/32": no strip or ramp is named "Conical"`
  expect refusal(`"around": "Inner horizontal"`, `"around": "Conical"`)
    == `surface "Conical": no shelf is named "Conical"`
}

test "a reference has to spell its name exactly" {
  expect refusal(`"name": "14/32"`, `"name": "14/32 "`)
    == `surface "Strip 14/32": no runway is named "14/32"`
  expect refusal(`"end": "14"`, `"end": " 14"`)
    == `surface "Approach 14": no runway end is named " 14"`
  expect refusal(`["Strip 14/32"`, `["strip 14/32"`)
    == `surface "Transitional 14/32": no strip or ramp is named "strip 14/32"`
  expect refusal(`"around": "Inner horizontal"`, `"around": "inner horizontal"`)
    == `surface "Conical": no shelf is named "inner horizontal"`

  lettered = marlow.replace(`"14/32"`, `"Grass"`).replace(`"runway": "Grass"`, `"runway": "grass"`)
  expect read_airfield(lettered) fails Mistake { .. }
}

// A field that may be left out would otherwise take its default, and the limit would be wrong.
test "misspelling any one field of the example gets it refused" {
  for index in 0..marlow.size {
    if not marlow.bytes[index..].starts_with(`":`) { continue }
    expect read_airfield(concat([
      marlow.bytes[..index],
      "q",
      marlow.bytes[index..],
    ])) fails Mistake { .. }
  }
}

test "a figure that's missing, or given twice, isn't guessed at" {
  (field, place) = each(
    (`, "elevation": 104`, "runways[0].ends[1].elevation"),
    (`, "x": 432160`, "runways[0].ends[1].x"),
    (`, "y": 5620405`, "runways[0].ends[1].y"),
    (`, "width": 80`, "surfaces[1].width"),
    (`, "width": 180`, "surfaces[4].width"),
    (`, "slope": "2.5%"`, "surfaces[2].sections[1].slope"),
    (`"length": 3600, `, "surfaces[2].sections[1].length"),
    (`"slope": "1 in 7", `, "surfaces[7].slope"),
    (`, "radius": 4000`, "surfaces[9].radius"),
    (`, "slope": "5%"`, "surfaces[10].slope"),
    (`, "x": 433500`, "obstacles[0].x"),
    (`, "y": 5620700`, "obstacles[0].y"),
    (`, "ground": 102.5`, "obstacles[0].ground"),
    (`, "height": 38`, "obstacles[0].height"),
    (`"unit": "metres",`, "unit"),
  )

  expect refusal(field, "") == "\"{place}\": is needed"
  expect refusal(field, field + field) == "\"{place}\": appears twice"
}

test "a top that's given as a height above the base is refused" {
  expect refusal(`"top": 145`, `"top": 45`)
    == `surface "Transitional 08/26": its top must be an elevation above "Strip 08/26"`
  expect refusal(`"top": 245`, `"top": 145`)
    == `surface "Conical": its top must be an elevation above "Inner horizontal"`
}

test "every surface agrees with a plain model, on its edges too" (seed: u32) {
  var rng = random.new(seed)
  Site { written, field } = Site(samples.random_airfield(edit rng))
  for _ in 0..100 {
    // Round steps from a runway's end often land exactly on an edge.
    end = written.runways[rng.below(written.runways.size)].ends[rng.below(2)]
    step = [30.0, 50.0, 217.301][rng.below(3)]
    x = float(end.x) + step * F64(rng.between(-20, 20))
    y = float(end.y) + step * F64(rng.between(-20, 20))
    for index, level in field.levels_at(Point { x, y }.minus(field.origin)) {
      match model.elevation(written, written.surfaces[index], x, y) {
        some(expected) => expect level is some(found) and F64(found).is_near(expected * 1e6, 0.51)
        none => expect level is none
      }
    }
  }
}

// Moving the shared end outward along each runway gives two places that differ only by rounding.
test "a shelf stays whole around two runways that share an end and a line" {
  field = read_airfield("""
    \{"name": "Shared", "unit": "metres", "runways": [
      \{"name": "Main", "ends": [\{"name": "04", "x": 0, "y": 0, "elevation": 100},
        \{"name": "22", "x": 2340, "y": 2340, "elevation": 100}]},
      \{"name": "Short", "ends": [\{"name": "04S", "x": 0, "y": 0, "elevation": 100},
        \{"name": "22S", "x": 1320, "y": 1320, "elevation": 100}]},
      \{"name": "Other", "ends": [\{"name": "21", "x": 100, "y": 2100, "elevation": 100},
        \{"name": "03", "x": -2600, "y": -2700, "elevation": 100}]}],
     "surfaces": [
      \{"kind": "shelf", "name": "Shelf", "runways": ["Main", "Short", "Other"],
        "beyond_ends": 200, "radius": 2000, "elevation": 145},
      \{"kind": "cone", "name": "Cone", "around": "Shelf", "slope": "5%", "top": 245}],
     "obstacles": [\{"name": "Crane", "x": -2700, "y": 900, "ground": 100, "height": 60},
      \{"name": "Mast", "x": -4300, "y": 1900, "ground": 100, "height": 200}]}
    """)

  // They're 1,852.1 and 3,736.9 from Other's centre line, which is the edge of the band there.
  expect limits(field) == ["Shelf: 45", "Cone: 131"]
}
