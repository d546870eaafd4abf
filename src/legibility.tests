// Sets the words of a finished sheet in Arial, and checks that a reader could see them all.
import random { Rng }
import ./arial { clashes, inked }
import ./figures { Units }
import ./measures { plain }
import ./printout { Panel, blur }
import ./reading
import ./samples { crane_at, level_field, marlow, rising_field, shelf_at, usual_surfaces }
import ./sheet
import ./side_view

// Each view has its name, its ground and any allowed height. All of its words are apart, and
// within the view.
fn check_words(source: Str, units: Units) {
  field = samples.read(source)
  findings = field.findings()
  views = printout.read(sheet.draw(field, findings, 1_000_000, units)).around_each("rect.earth")
  expect views.size == findings.size
  for index, view in views {
    obstacle = field.obstacles[index]
    expect view.only("text.name").words == obstacle.name
    expect view.only("text.elevation").words == "ground at {plain(obstacle.ground)}"
    if findings[index].verdict.limit() is some(limit) {
      mark = "{figures.limit(limit.allowed, field.unit, units)} allowed"
      expect view.all("text.key").any(key => key.words == mark)
    }

    texts = view.all("text")
    expect clashes(texts) == []
    left = view.only("rect.badge").box().low.x
    strays = texts.filter(text => {
      not left - blur <= inked(text).low.x < inked(text).high.x <= left + side_view.size.x
    })

    expect strays.map(text => text.words) == []
  }
}

test "the mark doesn't hide the ground that's too high" {
  check_words(marlow.replace(`"ground": 88`, `"ground": 157`), each(Units.all))
}

test "a long name in capitals doesn't run into the next view" {
  surfaces = """
    \{"kind": "strip", "name": "Strip", "runway": "09/27", "width": 280, "beyond_ends": 60},
    \{"kind": "shelf", "name": "Inner horizontal", "runways": ["09/27"], "radius": 4000,
      "elevation": 145}
    """
  obstacles = """
    \{"name": "MARLOW WASTE WATER TREATMENT WORKS, NEW DIGESTER COMPOUND, TOWER CRANE NUMBER TWO (WOLFF 7534)",
      "x": 900, "y": -1500, "ground": 102.5, "height": 38},
    \{"name": "Hospital crane", "x": 400, "y": 2500, "ground": 157, "height": 57}
    """
  check_words(rising_field(surfaces, obstacles), each(Units.all))
}

fn random_name(edit rng: Rng) -> Text {
  letters = ["W", "m", "O", "@", "起", "Tower ", "NEW QUAY, "][rng.below(7)]
  letters.repeat(rng.between(1, [4, 20, 60, 300][rng.below(4)]))
}

// Its names are of any length and width. Its obstacles are near or far, with or without a jib, and
// their ground is anywhere from well below their limit to well above it.
fn wordy_field(edit rng: Rng) -> Text {
  obstacles = List.filled_by(4, index => {
    [spread, relief, height, reach] = [
      [400, 400, 6000, 100_000_000],
      [20, 80, 80, 99_900],
      [0, 60, 60, 1_000_000],
      [1, 100, 3000, 1_000_000],
    ].map(choices => choices[rng.below(4)]) else panic("four")
    jib = if rng.below(2) == 0 { "" } else { ", \"jib\": \{\"reach\": {rng.between(1, reach)}}" }
    """
      \{"name": "{random_name(edit rng)}{index}", "x": {rng.between(-1000, 4000)},
        "y": {rng.between(-spread, spread)}, "ground": {100 + rng.between(-relief, relief)},
        "height": {rng.between(0, height)}{jib}}
      """
  })

  var source = rising_field(usual_surfaces, obstacles.join(", "))
  for index, name in ["09/27", "Strip", "Approach", "Sides", "Shelf", "Cone"] {
    source = source.replace("\"{name}\"", "\"{random_name(edit rng)}{index}\"")
  }

  source
}

test "no words in any side view are hidden, or outside the view" (seed: u32, units: Units) {
  set_time_limit(120s)
  var rng = random.new(seed)
  check_words(wordy_field(edit rng), units)
}

test "a name of any length is squeezed to fit, and never to nothing" {
  name = "W".repeat(each(23_000, 100_000))
  check_words(
    rising_field(usual_surfaces, """
      \{"name": "{name}", "x": 900, "y": 300, "ground": 100, "height": 30}
      """),
    :both,
  )
}

// These are told what jib would fit, on a line just above the plot. Their axes end at many heights.
test "the axis's top number stays clear of the words above the plot" {
  cranes = List.filled_by(40, index => """
    \{"name": "Crane {index}", "x": 900, "y": 280, "ground": {100 - index}, "height": {30 + index},
      "jib": \{"reach": 60}}
    """)
  check_words(rising_field(usual_surfaces, cranes.join(", ")), :own)
}

// A heading ends by the plot's right edge, which is this far into the view.
const heading_width: F64 = 530.0

fn read_sheet(source: Str, units: Units) -> Panel {
  field = samples.read(source)
  printout.read(sheet.draw(field, field.findings(), 1000, units))
}

// How far right of its view's left edge some words end, on a sheet that has just one view.
fn right_end(whole: Panel, words: Str) -> F64 {
  [view] = whole.around_each("rect.earth") else panic("there should be one view")
  [text] =
    view.all("text").filter(mark => mark.words == words) else panic("{words} should appear once")
  inked(text).high.x - view.only("rect.badge").box().low.x
}

test "a crane's words are squeezed into its view, even if they're all wide letters" {
  name = each("W", "m", "O", "b", "起").repeat(200)
  source = crane_at(1000, 300, `"reach": 60`).replace("Crane", name).replace("Sides", name)
  whole = read_sheet(source, :own)
  reason = "It stands 30 m with a jib of 60 m, and {name} allows 28 m."

  // The remedy is short, so it isn't squeezed.
  expect whole.all("text").filter(text => text.squeeze != 1.0).map(text => text.words)
    == [name, reason]
  expect right_end(whole, name) <= heading_width
  expect right_end(whole, reason) <= heading_width
}

test "in both units, a mast's words are squeezed into its view too" {
  name = each("W", "b", "起").repeat(each(30, 200))
  source = level_field(usual_surfaces.replace("Sides", name), """
    \{"name": "{name}!", "x": 1000, "y": 300, "ground": 100, "height": 30}
    """)
  whole = read_sheet(source, :both)
  expect right_end(whole, "{name}!") <= heading_width
  expect right_end(whole, "It stands 30 m, and {name} allows 40 m (131 ft).") <= heading_width
}

test "the mark in both units stays within its view, however long its figures" {
  (elevation, ground, words) = each(
    (130, 100, "30 m (98 ft) allowed"),
    (100_000, -100_000, "200000 m (656167 ft) allowed"),
    (-100_000, 100_000, "-200000 m (-656168 ft) allowed"),
  )

  source = level_field(shelf_at(elevation), """
    \{"name": "Mast", "x": 1000, "y": 2000, "ground": {ground}, "height": 30}
    """)
  expect right_end(read_sheet(source, :both), words) <= side_view.size.x
}

test "no entry in the legend is drawn over another" {
  least_gap = 30.0
  entries = read_sheet(marlow, :own).around_each("rect.area")
  for index, entry in entries {
    corner = entry.marks[0].place()
    for earlier in entries[..index] {
      [sample, _, name] = earlier.marks else panic("an entry has three parts")
      expect sample.box().high.y < corner.y or inked(name).high.x + least_gap < corner.x
    }
  }
}

test "no name in the legend runs into the next entry, however wide its letters" {
  name = each("W", "O", "起").repeat(each(8, 20, 45))
  field = reading.read_airfield(marlow.replace("Strip 08/26", name))
  entries = printout.read(sheet.draw(field, [], 1000, :own)).around_each("rect.area")
  expect clashes(entries.flat_map(entry => entry.all("text"))) == []
}
