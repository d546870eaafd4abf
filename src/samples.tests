// Airfields for the tests of several modules.
import json
import random { Rng }
import ./airfield { Airfield }
import ./form { Form }
import ./reading

// For a file that has no mistake in it.
pub fn read(source: Str) -> Airfield {
  reading.read_airfield(source) catch e { panic("{e.message}") }
}

// One file, as the model takes it and as the program does.
pub data Site { written: Form, field: Airfield }

pub fn Site.new(source: Str) -> Site {
  Site { written: json.decode<Form>(source) catch e { panic("{e}") }, field: read(source) }
}

pub const marlow: Str = embed "../examples/marlow.json"

// Why the example is refused once `old_text` has been replaced.
pub fn refusal(old_text: Str, new_text: Str) -> Text {
  _ = reading.read_airfield(marlow.replace(old_text, new_text)) catch e { return e.message }
  "accepted"
}

// The example, with these obstacles first. Each is an x, a y and a height.
pub fn marlow_with_cranes(cranes: [(Int, Int, Int)]) -> Text {
  var listed = ""
  for index, (x, y, height) in cranes {
    listed += "\{\"name\": \"Crane {index}\", \"x\": {x}, \"y\": {y}, \"ground\": 88, \"height\": {height}},"
  }

  marlow.replace(`"obstacles": [`, `"obstacles": [` + listed)
}

// The file of an airfield with up to three runways and every kind of surface. Its numbers are
// coarse, so that edges often coincide and surfaces often tie.
pub fn random_airfield(edit rng: Rng) -> Text {
  var runways = List<Text>(), surfaces = List<Text>(), names = List<Text>()
  for index in 0..rng.between(1, 3) {
    x = 500_000 + rng.between(-2, 2) * 500
    y = 6_000_000 + rng.between(-2, 2) * 500
    far_x = x + rng.between(-2, 2) * 800
    far_y = y + rng.between(1, 2) * 600
    names.push("\"R{index}\"")
    runways.push("""
      \{"name": "R{index}", "ends": [
        \{"name": "A{index}", "x": {x}, "y": {y}, "elevation": {rng.between(-1, 1) * 5}},
        \{"name": "B{index}", "x": {far_x}, "y": {far_y}, "elevation": {rng.between(-1, 1) * 5}}]}
      """)
    surfaces.push("""
      \{"kind": "strip", "name": "Strip {index}", "runway": "R{index}", "width": 300,
        "beyond_ends": {rng.between(0, 1) * 60}}
      """)
    surfaces.push(random_ramp(edit rng, "In {index}", "A{index}"))
    surfaces.push(random_ramp(edit rng, "Out {index}", "A{index}"))
    surfaces.push(random_ramp(edit rng, "Back {index}", "B{index}"))
    surfaces.push("""
      \{"kind": "sides", "name": "Sides {index}", "of": ["Strip {index}", "In {index}"],
        "slope": "1 in {rng.between(5, 7)}", {random_reach(edit rng, 45)}}
      """)
  }

  points = pick(edit rng, ["", `{"x": 503000, "y": 6000000}`])
  surfaces.push("""
    \{"kind": "shelf", "name": "Shelf", "runways": [{names.join(", ")}], "points": [{points}],
      "beyond_ends": {rng.between(0, 1) * 60}, "radius": {rng.between(0, 3) * 700}, "elevation": 45}
    """)
  surfaces.push("""
    \{"kind": "cone", "name": "Cone", "around": "Shelf", "slope": "5%", {random_reach(edit rng, 100)}}
    """)
  rng.shuffle(edit surfaces)
  """
    \{"name": "Random", "unit": "metres", "runways": [{runways.join(", ")}],
      "surfaces": [{surfaces.join(", ")}]}
    """
}

fn pick(edit rng: Rng, choices: [Str]) -> Text { choices[rng.below(choices.size)] }

fn random_ramp(edit rng: Rng, name: Str, end: Str) -> Text {
  var sections = List<Text>()
  for _ in 0..rng.between(1, 3) {
    slope = pick(edit rng, ["0%", "2%", "1 in 50", "3.33%"])
    sections.push("\{\"length\": {rng.between(1, 4) * 500}, \"slope\": \"{slope}\"}")
  }

  options = pick(edit rng, ["", `"max_width": 600,`, `"max_width": 300,`, `"elevation": 12.5,`])
  """
    \{"kind": "ramp", "name": "{name}", "end": "{end}", "offset": {rng.between(-1, 1) * 60},
      "width": {rng.between(1, 2) * 150}, "splay": "{rng.between(0, 3) * 5}%", {options}
      "sections": [{sections.join(", ")}]}
    """
}

fn random_reach(edit rng: Rng, top: Int) -> Text {
  pick(edit rng, ["\"top\": {top}", "\"width\": 400", "\"top\": {top}, \"width\": 250"])
}

// A random airfield with obstacles too. Some are on a runway or an edge, some are far outside, and
// some stand on ground that's too high.
pub fn with_obstacles(edit rng: Rng, count: Size) -> Text {
  var obstacles = List<Text>()
  for index in 0..count {
    step = [0.0, 30.0, 50.0, 217.3, 1500.0][rng.below(5)]
    x = F64(500_000 + rng.between(-2, 2) * 500) + step * F64(rng.between(-12, 12))
    y = F64(6_000_000 + rng.between(-2, 2) * 500) + step * F64(rng.between(-12, 12))
    ground = pick(edit rng, ["-7.25", "0", "5", "12.5", "44.999"])
    height = pick(edit rng, ["0", "12.3", "32", "32.001", "40", "45"])
    obstacles.push("""
      \{"name": "Mast {index}", "x": {x.to_fixed(1)}, "y": {y.to_fixed(1)}, "ground": {ground},
        "height": {height}}
      """)
  }

  source = random_airfield(edit rng).replace("metres", pick(edit rng, ["metres", "feet"]))
  source.replace(`"surfaces":`, "\"obstacles\": [{obstacles.join(", ")}], \"surfaces\":")
}

// The same, with a jib on every obstacle. Round reaches and bearings often just touch an edge.
pub fn with_cranes(edit rng: Rng, count: Size) -> Text {
  parts = with_obstacles(edit rng, count).split_text(`"height":`).map(part => copy part)
  var source = copy parts[0]
  for part in parts[1..] {
    source += "\"jib\": {random_jib(edit rng)}, \"height\":{part}"
  }

  source
}

fn random_jib(edit rng: Rng) -> Text {
  reach = pick(edit rng, ["0", "0.4", "30", "50", "62.5", "150", "300", "700", "4000"])
  if rng.below(3) == 0 { return "\{\"reach\": {reach}}" }
  steps = [4, 24, 360_000][rng.below(3)]
  first = rng.below(steps)
  [from, to] = [first, (first + rng.between(1, steps - 1)) % steps].map(step => {
    (F64(step) * 360.0 / F64(steps)).to_fixed(3)
  }) else panic("two")

  "\{\"reach\": {reach}, \"from\": {from}, \"to\": {to}}"
}

pub fn field_with(runways: Str, surfaces: Str, obstacles: Str) -> Text {
  """
    \{"name": "Test field", "unit": "metres", "runways": [{runways}],
     "surfaces": [{surfaces}], "obstacles": [{obstacles}]}
    """
}

// One level runway that runs east from the origin, with these surfaces and obstacles.
pub fn level_field(surfaces: Str, obstacles: Str) -> Text {
  runway = """
    \{"name": "09/27", "ends": [\{"name": "09", "x": 0, "y": 0, "elevation": 100},
      \{"name": "27", "x": 2000, "y": 0, "elevation": 100}]}
    """
  field_with(runway, surfaces, obstacles)
}

// The same, with a runway that's 1,800 long and rises by 4.
pub fn rising_field(surfaces: Str, obstacles: Str) -> Text {
  level_field(surfaces, obstacles)
    .replace(`"x": 2000, "y": 0, "elevation": 100`, `"x": 1800, "y": 0, "elevation": 104`)
}

pub const usual_surfaces = """
  \{"kind": "strip", "name": "Strip", "runway": "09/27", "width": 200, "beyond_ends": 60},
  \{"kind": "ramp", "name": "Approach", "end": "27", "offset": 60, "width": 200, "splay": "10%",
    "sections": [\{"length": 3000, "slope": "2%"}]},
  \{"kind": "sides", "name": "Sides", "of": ["Strip", "Approach"], "slope": "1 in 5", "top": 145},
  \{"kind": "shelf", "name": "Shelf", "runways": ["09/27"], "radius": 4000, "elevation": 145},
  \{"kind": "cone", "name": "Cone", "around": "Shelf", "slope": "5%", "top": 245}
  """

pub const wide_strip = """
  \{"kind": "strip", "name": "Strip", "runway": "09/27", "width": 300, "beyond_ends": 60}
  """

pub fn shelf_at(elevation: Int) -> Text {
  """
    \{"kind": "shelf", "name": "Shelf", "runways": ["09/27"], "radius": 4000,
      "elevation": {elevation}}
    """
}

// A runway from the origin to (x, y). Its strip's ends pass right through the points from which a
// cone's pieces spread.
pub fn fan_field(x: Int, y: Int) -> Text {
  """
    \{"name": "Fan", "unit": "metres", "runways": [
      \{"name": "R", "ends": [\{"name": "07", "x": 0, "y": 0, "elevation": 100},
        \{"name": "25", "x": {x}, "y": {y}, "elevation": 100}]}],
     "surfaces": [
      \{"kind": "strip", "name": "Strip", "runway": "R", "width": 300, "beyond_ends": 60},
      \{"kind": "shelf", "name": "Shelf", "runways": ["R"], "beyond_ends": 60, "radius": 0,
        "elevation": 145},
      \{"kind": "cone", "name": "Cone", "around": "Shelf", "slope": "5%", "width": 1000}]}
    """
}

pub fn crane_at(x: Int, y: Int, jib: Str) -> Text {
  level_field(usual_surfaces, """
    \{"name": "Crane", "x": {x}, "y": {y}, "ground": 100, "height": 30, "jib": \{{jib}}}
    """)
}
