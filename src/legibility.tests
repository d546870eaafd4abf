// Sets the words of a finished sheet in Arial, and checks that a reader could see them all.
import random { Rng }
import ./figures { Units }
import ./geometry { Point, Window }
import ./measures { plain }
import ./printout { Mark, blur }
import ./reading
import ./samples { marlow, rising_field, usual_surfaces }
import ./sheet
import ./side_view

// From the space to the tilde, in thousandths of the font's size.
const plain_widths = [
  278, 278, 355, 556, 556, 889, 667, 191, 333, 333, 389, 584, 278, 333, 278, 278, 556, 556, 556,
  556, 556, 556, 556, 556, 556, 556, 278, 278, 584, 584, 584, 556, 1015, 667, 667, 722, 722, 667,
  611, 778, 722, 278, 500, 667, 556, 833, 722, 778, 667, 778, 722, 667, 611, 722, 667, 944, 667,
  667, 611, 278, 278, 278, 469, 556, 333, 556, 556, 500, 556, 556, 278, 556, 556, 222, 222, 500,
  222, 833, 556, 556, 556, 556, 333, 500, 278, 556, 500, 722, 500, 500, 500, 334, 260, 334, 584,
]

const bold_widths = [
  278, 333, 474, 556, 556, 889, 722, 238, 333, 333, 389, 584, 278, 333, 278, 278, 556, 556, 556,
  556, 556, 556, 556, 556, 556, 556, 333, 333, 584, 584, 584, 611, 975, 722, 722, 722, 722, 667,
  611, 778, 722, 278, 556, 722, 611, 833, 722, 778, 667, 778, 722, 667, 611, 722, 667, 944, 667,
  667, 611, 333, 278, 333, 584, 556, 333, 556, 611, 556, 611, 556, 333, 611, 611, 278, 278, 556,
  278, 889, 611, 611, 611, 611, 389, 556, 333, 611, 556, 778, 556, 556, 500, 389, 280, 389, 584,
]

// The paper that a text's letters cover. A Chinese character is square.
fn inked(text: Mark) -> Window {
  is_small = text.matches("axis") or text.matches("elevation")
  font = if text.matches("name") { 14.0 } else if is_small { 10.0 } else { 12.0 }
  is_bold = ["name", "number", "outcome", "key"].any(style => text.matches(style))
  widths = if is_bold { bold_widths } else { plain_widths }
  thousandths = text.words.char_list().sum(char => widths.get(Int(char) - 32) else 1000)
  width = F64(thousandths) / 1000.0 * font * text.squeeze
  before = if text.matches("right") { 1.0 } else if text.matches("centred") { 0.5 } else { 0.0 }
  low = text.place().plus(Point { x: -width * before, y: 4.0 - 0.8 * font })
  Window { low, high: low.plus(Point { x: width, y: font }) }
}

fn is_before(one: Window, other: Window) -> Bool {
  one.high.x <= other.low.x or one.high.y <= other.low.y
}

// The words of each pair of texts that overlap.
fn clashes(texts: [Mark]) -> List<(Text, Text)> {
  boxes = texts.map(text => inked(text))
  var found = List<(Text, Text)>()
  for later, box in boxes {
    for earlier, other in boxes[..later] {
      if is_before(box, other) or is_before(other, box) { continue }
      found.push((texts[earlier].words, texts[later].words))
    }
  }

  found
}

// Each view has its name, its ground and any allowed height. All of its words are apart, and
// within the view.
fn check_words(source: Str, units: Units) {
  field = samples.read(source)
  findings = field.findings()
  views = printout.read(sheet.draw(field, findings, 1_000_000, units)).around_each("rect.earth")
  expect views.size == findings.size
  for index, view in views {
    obstacle = field.obstacles[index]
    expect view.only("text.name").words == obstacle.name
    expect view.only("text.elevation").words == "ground at {plain(obstacle.ground)}"
    if findings[index].verdict.limit() is some(limit) {
      mark = "{figures.limit(limit.allowed, field.unit, units)} allowed"
      expect view.all("text.key").any(key => key.words == mark)
    }

    texts = view.all("text")
    expect clashes(texts) == []
    left = view.only("rect.badge").box().low.x
    strays = texts.filter(text => {
      not left - blur <= inked(text).low.x < inked(text).high.x <= left + side_view.size.x
    })

    expect strays.map(text => text.words) == []
  }
}

test "the mark doesn't hide the ground that's too high" {
  check_words(marlow.replace(`"ground": 88`, `"ground": 157`), each(Units.all))
}

test "a long name in capitals doesn't run into the next view" {
  surfaces = """
    \{"kind": "strip", "name": "Strip", "runway": "09/27", "width": 280, "beyond_ends": 60},
    \{"kind": "shelf", "name": "Inner horizontal", "runways": ["09/27"], "radius": 4000,
      "elevation": 145}
    """
  obstacles = """
    \{"name": "MARLOW WASTE WATER TREATMENT WORKS, NEW DIGESTER COMPOUND, TOWER CRANE NUMBER TWO (WOLFF 7534)",
      "x": 900, "y": -1500, "ground": 102.5, "height": 38},
    \{"name": "Hospital crane", "x": 400, "y": 2500, "ground": 157, "height": 57}
    """
  check_words(rising_field(surfaces, obstacles), each(Units.all))
}

fn random_name(edit rng: Rng) -> Text {
  letters = ["W", "m", "O", "@", "起", "Tower ", "NEW QUAY, "][rng.below(7)]
  letters.repeat(rng.between(1, [4, 20, 60, 300][rng.below(4)]))
}

// Its names are of any length and width. Its obstacles are near or far, with or without a jib, and
// their ground is anywhere from well below their limit to well above it.
fn wordy_field(edit rng: Rng) -> Text {
  obstacles = List.filled_by(4, index => {
    [spread, relief, height, reach] = [
      [400, 400, 6000, 100_000_000],
      [20, 80, 80, 99_900],
      [0, 60, 60, 1_000_000],
      [1, 100, 3000, 1_000_000],
    ].map(choices => choices[rng.below(4)]) else panic("four")
    jib = if rng.below(2) == 0 { "" } else { ", \"jib\": \{\"reach\": {rng.between(1, reach)}}" }
    """
      \{"name": "{random_name(edit rng)}{index}", "x": {rng.between(-1000, 4000)},
        "y": {rng.between(-spread, spread)}, "ground": {100 + rng.between(-relief, relief)},
        "height": {rng.between(0, height)}{jib}}
      """
  })

  var source = rising_field(usual_surfaces, obstacles.join(", "))
  for index, name in ["09/27", "Strip", "Approach", "Sides", "Shelf", "Cone"] {
    source = source.replace("\"{name}\"", "\"{random_name(edit rng)}{index}\"")
  }

  source
}

test "no words in any side view are hidden, or outside the view" (seed: u32, units: Units) {
  set_time_limit(120s)
  var rng = random.new(seed)
  check_words(wordy_field(edit rng), units)
}

test "no name in the legend runs into the next entry, however wide its letters" {
  name = each("W", "O", "起").repeat(each(8, 20, 45))
  field = reading.read_airfield(marlow.replace("Strip 08/26", name))
  entries = printout.read(sheet.draw(field, [], 1000)).around_each("rect.area")
  expect clashes(entries.flat_map(entry => entry.all("text"))) == []
}

test "a name of any length is squeezed to fit, and never to nothing" {
  name = "W".repeat(each(23_000, 100_000))
  check_words(
    rising_field(usual_surfaces, """
      \{"name": "{name}", "x": 900, "y": 300, "ground": 100, "height": 30}
      """),
    :both,
  )
}

// These are told what jib would fit, on a line just above the plot. Their axes end at many heights.
test "the axis's top number stays clear of the words above the plot" {
  cranes = List.filled_by(40, index => """
    \{"name": "Crane {index}", "x": 900, "y": 280, "ground": {100 - index}, "height": {30 + index},
      "jib": \{"reach": 60}}
    """)
  check_words(rising_field(usual_surfaces, cranes.join(", ")), :own)
}
