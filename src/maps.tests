// Measures the maps on a finished sheet by their own grid, and compares what a reader would find
// there with the file and the plain model.
import random { Rng }
import ./form { Form }
import ./geometry { Point }
import ./measures { Coordinate, float }
import ./model { Roof }
import ./printout { Mark, Panel, Ruler, blur, number }
import ./samples { Site, level_field, marlow, marlow_with_cranes, usual_surfaces }
import ./sheet
import ./verdicts { Verdict }

data Chart { panel: Panel, east: Ruler, north: Ruler }

// The eastings give the scale. It has to hold for the northings too, with north up.
fn Chart.new(take panel: Panel) -> Chart {
  east = Ruler.through(panel.bottom_ticks("path.grid"))
  (value, pixel) = panel.left_ticks()[0]
  Chart { panel, east, north: Ruler { value, pixel, scale: -east.scale } }
}

fn Chart.to_paper(self, x: Coordinate, y: Coordinate) -> Point {
  Point { x: @east.to_pixel(float(x)), y: @north.to_pixel(float(y)) }
}

fn Chart.to_ground(self, spot: Point) -> Point {
  Point { x: @east.to_value(spot.x), y: @north.to_value(spot.y) }
}

// Half of these are near a runway, where the surfaces are small.
fn Chart.random_spot(self, edit rng: Rng) -> Point {
  frame = @panel.only("rect.frame").box()
  spot = frame.low.plus(Point { x: rng.float() * frame.size().x, y: rng.float() * frame.size().y })
  if rng.below(2) == 0 { spot } else { spot.toward(@panel.only("path.runway").box().centre(), 0.8) }
}

// How many pixels a line may be from its true place. A drawn curve is within a unit of the true
// one, which can move the line where a cone meets a ramp of nearly its slope by three.
fn Chart.play(self) -> F64 { blur + 3.0 * @east.scale }

fn Chart.borders(self) -> List<Mark> { [@panel.only("path.border"), @panel.only("path.step")] }

// The overview is the first chart, and any close-up is the second.
data Drawn { written: Form, sheet: Panel, charts: List<Chart>, verdicts: List<Verdict> }

fn Drawn.new(source: Str, interval: Int? = none) -> Drawn {
  Site { written, field } = Site(source)
  whole = printout.read(sheet.draw(field, field.findings(), interval, :own))
  Drawn {
    written,
    sheet: whole,
    charts: whole.around_each("path.runway").map(map => Chart(map)),
    verdicts: field.findings().map(finding => finding.verdict),
  }
}

// What the model has over a spot on a chart.
fn Drawn.roof(self, chart: Chart, spot: Point) -> Roof? {
  place = chart.to_ground(spot)
  model.roof(@written, place.x, place.y)
}

// Whether the model has this elevation at a spot. A contour can run along the very edge of a slope,
// and a slope can be a sliver, so this comes at the spot from each side, by long and short steps.
fn Drawn.reaches(self, chart: Chart, spot: Point, elevation: F64) -> Bool {
  var steepest: F64 = 0.0, reached = List<F64>()
  for step in [chart.play(), blur] {
    for eighth in 0..8 {
      angle = F64(eighth * 45).to_radians()
      aside = Point { x: angle.cos(), y: angle.sin() }.times(step)
      near = @roof(chart, spot.plus(aside)) else continue
      far = @roof(chart, spot.plus(aside.times(2.0))) else continue
      if near.name != far.name { continue }
      steepest = max(steepest, (far.elevation - near.elevation).abs() / step)
      reached.push(2.0 * near.elevation - far.elevation)

      // The flat pieces of a cone are up to a twentieth of a unit below it.
      if reached.any(found => found.is_near(elevation, 0.05 + steepest * blur)) { return true }
    }
  }

  false
}

fn Drawn.check(self, seed: u32 = 0) {
  var rng = random.new(seed)
  for chart in @charts {
    @check_scale(chart)
    @check_runways(chart)
    @check_obstacles(chart)
    @check_swings(chart)
    @check_verdict_colours(chart)
    @check_areas(chart, edit rng)
    @check_letters(chart)
    @check_horizontal_areas(chart)
    @check_contours(chart, edit rng)
    @check_no_contour_is_missing(chart, edit rng)
    @check_borders(chart, edit rng)
  }

  @check_close_up()
  @check_legend()
}

fn Drawn.check_scale(self, chart: Chart) {
  expect chart.east.scale > 0.0
  expect chart.east.fits(chart.panel.bottom_ticks("path.grid"))
  expect chart.north.fits(chart.panel.left_ticks())

  bar = chart.panel.only("path.rule")
  (length, unit) = chart.panel.after(bar).words.cut(' ')
  expect bar.box().size().x.is_near(number(length) * chart.east.scale, blur)
  expect unit == model.unit_symbol(@written)
}

// The grid puts each runway's ends at the file's coordinates, and an end's name is at that end.
fn Drawn.check_runways(self, chart: Chart) {
  lines = chart.panel.only("path.runway").lines
  expect lines.size == @written.runways.size
  for index, runway in @written.runways {
    for side, end in runway.ends {
      spot = chart.to_paper(end.x, end.y)
      expect lines[index][side].distance(spot) <= blur
      for name in chart.panel.all("text.key").filter(key => key.words == end.name) {
        expect name.place().distance(spot)
          < min(20.0, name.place().distance(lines[index][1 - side]))
      }
    }
  }
}

// Each obstacle on the map has one dot, at its coordinates, and a line from there to its number.
fn Drawn.check_obstacles(self, chart: Chart) {
  frame = chart.panel.only("rect.frame").box()
  for index, obstacle in @written.obstacles {
    spot = chart.to_paper(obstacle.x, obstacle.y)
    dots = chart.panel.all("circle.dot").filter(dot => dot.words == "{index + 1}. {obstacle.name}")
    badges = chart.panel.all("text.number").filter(badge => badge.words == "{index + 1}")
    if frame.padded(-0.000_1).has(spot) { expect dots.size == 1 }
    if not frame.padded(0.000_1).has(spot) { expect dots.is_empty() }
    expect badges.size <= dots.size
    expect dots.all(dot => dot.place().distance(spot) <= blur)
    expect badges.all(badge => chart.subject(badge).distance(spot) <= blur)
  }
}

// The point that a label is about, which is where its line leads, or else where it stands.
fn Chart.subject(self, label: Mark) -> Point {
  for leader in @panel.all("path.leader") {
    if leader.lines[0][1].distance(label.place()) <= blur { return leader.place() }
  }

  label.place()
}

// The dashed box on the overview is the ground that the close-up shows.
fn Drawn.check_close_up(self) {
  boxes = @sheet.all("rect.detail")
  expect boxes.size == @charts.size - 1
  [whole, near] = @charts else return
  expect near.east.scale >= whole.east.scale * 1.499
  for index, corner in near.panel.only("rect.frame").lines[0] {
    spot = Point {
      x: whole.east.to_pixel(near.east.to_value(corner.x)),
      y: whole.north.to_pixel(near.north.to_value(corner.y)),
    }

    shown = whole.panel.only("rect.frame").box().nearest(spot)
    expect boxes[0].lines[0][index].distance(shown) <= blur
  }
}

// Each surface is listed once, in order. Its colour is its own among the first twelve, and its
// letter always is.
fn Drawn.check_legend(self) {
  meaning = "The swing of a crane's jib, to scale and in its verdict's colour"
  if @written.obstacles.any(obstacle => obstacle.jib is not none) {
    expect @sheet.symbol(meaning).matches("circle.swing")
  } else {
    expect not @sheet.marks.any(mark => mark.words == meaning)
  }

  legend = @sheet.legend()
  expect legend.map(entry => entry.name) == @written.surfaces.map(surface => copy surface.name())
  expect Set.of(legend.map(entry => entry.letter)).size == legend.size
  expect Set.of(legend.first_items(12).map(entry => entry.colour)).size == min(legend.size, 12)
  for entry in legend {
    expect entry.governs == @charts[0].panel.all("path.area").any(area => area.words == entry.name)
  }
}

// An area has the colour that the legend gives its surface, which is the one that governs there.
fn Drawn.check_areas(self, chart: Chart, edit rng: Rng) {
  legend = @sheet.legend()
  areas = chart.panel.all("path.area")
  for area in areas {
    expect legend.any(entry => entry.name == area.words and entry.colour == @sheet.colour(area))
  }

  borders = chart.borders()
  for _ in 0..30 {
    spot = chart.random_spot(edit rng)
    if borders.any(border => border.distance(spot) <= chart.play()) { continue }
    shown = areas.filter(area => area.paints(spot)).map(area => area.words)
    match @roof(chart, spot) {
      some(roof) => expect shown == [roof.name]
      none => expect shown.is_empty()
    }
  }
}

// A letter stands in, or points to, the area of the surface that the legend gives for it.
fn Drawn.check_letters(self, chart: Chart) {
  legend = @sheet.legend()
  areas = chart.panel.all("path.area")
  for key in chart.panel.all("text.key") {
    if @written.runways.any(runway => runway.ends.any(end => end.name == key.words)) { continue }
    entry = legend.first_where(entry => entry.letter == key.words.cut(' ').0)
      else panic("{key.words} should be in the legend")
    spot = chart.subject(key)
    expect areas.any(area => area.words == entry.name and area.paints(spot))
  }
}

// A swing's outline is the model's, and is cut off at the map's edge. It's beneath all that a
// reader needs to see. The overview holds the whole of it, if any surface governs the crane.
fn Drawn.check_swings(self, chart: Chart) {
  frame = chart.panel.only("rect.frame").box()
  marks = chart.panel.marks
  for index, crane in @written.obstacles {
    found = marks.find_where(mark => mark.words == "Swing of {index + 1}. {crane.name}")
    jib = crane.jib else {
      expect found is none
      continue
    }

    places = [(0.0, 0.0)] + List.filled_by(13, step => (F64(step) / 12.0, 1.0))
    spots = places.map(((turned, out)) => {
      (x, y) = model.under_jib(crane, jib, turned, out)
      Point { x: chart.east.to_pixel(x), y: chart.north.to_pixel(y) }
    })

    if chart == @charts[0] and @verdicts[index] is not :outside {
      expect spots.all(spot => frame.has(spot))
    }

    position = found else {
      expect not spots.any(spot => frame.padded(-0.000_1).has(spot))
      continue
    }

    // The grid is only read to a hundredth of a pixel, which tells more the farther it's carried.
    swing = marks[position]
    radius = float(jib.reach) * chart.east.scale
    play = blur * (2.0 + (radius + spots[0].distance(frame.centre())) / 1000.0)
    expect swing.tag
      == if jib.from is none or (jib.from == 0 and jib.to == 360) { "circle" } else { "path" }
    expect swing.place().distance(spots[0]) <= play
    expect spots[1..].all(spot => swing.distance(spot) <= play + radius / 250.0)
    for corner in swing.lines.flat_map(line => line) {
      place = chart.to_ground(corner)
      expect model.is_in_swing(crane, jib, place.x, place.y, play / chart.east.scale)
    }

    expect chart.panel.only("svg").box() == frame
    expect marks[..position].all(mark => {
      ["land", "area", "grid", "axis", "swing", "svg"].any(style => mark.matches(style))
    })
  }
}

// A dot, the badge with its number and its swing have the legend's colour for the obstacle's
// verdict. The model has no verdict for a whole swing, so that one is the report's.
fn Drawn.check_verdict_colours(self, chart: Chart) {
  colours = ["Clear", "Too tall", "Outside all surfaces"].map(meaning => {
    @sheet.colour(@sheet.symbol(meaning))
  })

  expect Set.of(colours).size == 3
  for index, obstacle in @written.obstacles {
    expected = if obstacle.jib is none {
      match model.roof_over(@written, obstacle) {
        some(roof) if float(obstacle.height) <= F64(model.allowed(obstacle, roof)) => colours[0]
        some(_) => colours[1]
        none => colours[2]
      }
    } else {
      match @verdicts[index] {
        :clear(_) => colours[0]
        :too_tall(_, _) => colours[1]
        :outside => colours[2]
      }
    }

    for mark in ["circle.dot", "rect.badge", "swing"].flat_map(kind => chart.panel.all(kind)) {
      words = if mark.tag == "rect" { chart.panel.after(mark).words } else { mark.words }
      if words.trim_prefix("Swing of ").cut('.').0 == "{index + 1}" {
        expect @sheet.colour(mark) == expected
      }
    }
  }
}

// A level area's label is the model's elevation there, rounded down.
fn Drawn.check_horizontal_areas(self, chart: Chart) {
  for key in chart.panel.all("text.key") {
    stated = number(key.words.cut_text(" · level at ").1 else continue)
    spot = chart.subject(key)
    roof = @roof(chart, spot) else panic("{key.words} should be under a surface")
    expect stated <= roof.elevation < stated + 1.0

    // Unless a line leads from it, a label speaks for the ground that it's written over.
    reach = if spot == key.place() { 30.0 } else { blur }
    for (x, y) in [(reach, 0.0), (-reach, 0.0), (0.0, blur), (0.0, -blur)] {
      expect @roof(chart, spot.plus(Point { x, y })) == roof
    }

    @check_area_is_outlined(chart, spot)
  }
}

// A reader takes a label to hold as far as the next line. So this closes in on where it stops
// holding, toward each corner of the map, and a line has to be there.
fn Drawn.check_area_is_outlined(self, chart: Chart, spot: Point) {
  roof = @roof(chart, spot)
  for corner in chart.panel.only("rect.frame").lines[0] {
    var from = spot, to = corner
    if @roof(chart, to) == roof { continue }
    while from.distance(to) > blur / 10.0 {
      middle = from.toward(to, 0.5)
      if @roof(chart, middle) == roof { from = middle } else { to = middle }
    }

    expect chart.borders().any(border => border.distance(from) <= chart.play())
  }
}

// The spacing of the contours, as the note below the map gives it.
fn Drawn.interval(self, chart: Chart) -> F64 {
  note = chart.panel.only("text.note").words
  unit = model.unit_symbol(@written)
  number(printout.between(note, "Contours every ", " {unit}. ") else panic("{note} is wrong"))
}

// A label stands on a contour, and gives the model's elevation there. Every contour, labelled or
// not, is at a multiple of the stated interval.
fn Drawn.check_contours(self, chart: Chart, edit rng: Rng) {
  contours = chart.panel.only("path." + @sheet.symbol("Contour").styles[0])
  interval = @interval(chart)
  for label in chart.panel.all("text.elevation") {
    expect contours.distance(label.place()) <= blur
    expect number(label.words) % interval == 0.0
    expect @reaches(chart, label.place(), number(label.words))
  }

  borders = chart.borders()
  for _ in 0..20 {
    line = rng.choice(contours.lines) else break
    start = rng.below(line.size - 1)
    spot = line[start].toward(line[start + 1], rng.float())
    if borders.any(border => border.distance(spot) <= chart.play()) { continue }
    roof = @roof(chart, spot) else panic("a contour should be under a surface")
    expect @reaches(chart, spot, (roof.elevation / interval).round() * interval)
  }
}

// Walks up or down the model's slope from random spots to the nearest multiple of the interval.
// Unless the slope ends first, there has to be a contour there.
fn Drawn.check_no_contour_is_missing(self, chart: Chart, edit rng: Rng) {
  contours = chart.panel.only("path.contour")
  interval = @interval(chart)
  for _ in 0..30 {
    start = chart.random_spot(edit rng)
    here = @roof(chart, start) else continue
    right = @roof(chart, start.plus(Point { x: 0.1, y: 0.0 })) else continue
    below = @roof(chart, start.plus(Point { x: 0.0, y: 0.1 })) else continue
    slope =
      Point { x: right.elevation - here.elevation, y: below.elevation - here.elevation }.times(10.0)
    if slope.length() == 0.0 { continue }

    wanted = (here.elevation / interval).round() * interval
    spot = start.plus(slope.times((wanted - here.elevation) / slope.dot(slope)))
    if not chart.panel.only("rect.frame").box().has(spot) { continue }
    lower = @roof(chart, spot.minus(slope.unit().times(blur))) else continue
    higher = @roof(chart, spot.plus(slope.unit().times(blur))) else continue
    is_crossed = lower.elevation < wanted < higher.elevation
    if is_crossed and not chart.borders().any(border => border.distance(spot) <= chart.play()) {
      expect contours.distance(spot) <= chart.play()
    }
  }
}

// Closes in on where the model's surface changes between random spots. A line has to be there, in
// the style that the legend gives for a jump, or for two surfaces that meet.
fn Drawn.check_borders(self, chart: Chart, edit rng: Rng) {
  jumps = chart.panel.only("path." + @sheet.symbol("Limit jumps or ends").styles[0])
  meetings = chart.panel.only("path." + @sheet.symbol("Surfaces meet or level off").styles[0])
  for _ in 0..6 {
    var from = chart.random_spot(edit rng), to = chart.random_spot(edit rng)
    start = @roof(chart, from)?.name
    if @roof(chart, to)?.name == start { continue }
    while from.distance(to) > 0.001 * chart.east.scale {
      middle = from.toward(to, 0.5)
      if @roof(chart, middle)?.name == start { from = middle } else { to = middle }
    }

    jump = match (@roof(chart, from), @roof(chart, to)) {
      (some(one), some(other)) => (one.elevation - other.elevation).abs()
      else => F64.infinity()
    }

    expect chart.borders().any(border => border.distance(from) <= chart.play())

    // Near a corner, a slight jump can be within the play of none at all.
    if jump > 1.0 { expect jumps.distance(from) <= chart.play() }
    if jump < 0.000_2 { expect meetings.distance(from) <= chart.play() }
  }
}

// The distinct labels that match, in order.
fn Chart.labels(self, selector: Str) -> List<Text> {
  Set.of(@panel.all(selector).map(label => label.words)).keys().sorted()
}

fn Chart.horizontal_labels(self) -> List<Text> {
  @labels("text.key").filter(words => words.contains("level"))
}

test "the example's maps read true" {
  drawn = Drawn(marlow)
  drawn.check()

  // The checks pass over a label that's left out, so this says which ones have to be there.
  [whole, near] = drawn.charts else panic("the example has a close-up")
  expect whole.panel.all("text.number").map(badge => badge.words).sorted()
    == ["1", "2", "3", "4", "5", "6"]
  for name in ["08", "26", "14", "32"] {
    expect near.panel.all("text.key").count(key => key.words == name) == 1
  }

  expect whole.horizontal_labels() == ["C · level at 246", "D · level at 254", "J · level at 145"]
  expect near.horizontal_labels() == [
    "A · level at 104", "A · level at 96", "B · level at 101", "B · level at 99",
    "J · level at 145",
  ]
  expect whole.labels("text.elevation") == List.filled_by(12, step => "{140 + step * 10}")
  expect near.labels("text.elevation") == List.filled_by(10, step => "{100 + step * 5}")
}

test "contours are as far apart as was asked" {
  interval = each(1, 7, 1000)
  drawn = Drawn(marlow, interval)
  drawn.check()
  expect drawn.charts.all(chart => drawn.interval(chart) == F64(interval))
}

test "a level area's label is rounded down, below the datum too" {
  (elevation, label) = each(("144.999", "144"), ("145.001", "145"), ("-0.001", "-1"))
  drawn = Drawn(marlow.replace(`"elevation": 145`, "\"elevation\": {elevation}"))
  drawn.check()
  expect drawn.charts[0].horizontal_labels().has("J · level at {label}")
}

test "a short level section's label isn't written over the slopes beside it" {
  drawn = Drawn("""
    \{"name": "Terrace", "unit": "metres", "runways": [
      \{"name": "R", "ends": [\{"name": "09", "x": 0, "y": 0, "elevation": 100},
        \{"name": "27", "x": 2000, "y": 0, "elevation": 104}]}],
     "surfaces": [\{"kind": "ramp", "name": "Ramp", "end": "27", "width": 600, "splay": "15%",
      "sections": [\{"length": 3000, "slope": "3.33%"}, \{"length": 60, "slope": "0%"},
        \{"length": 3000, "slope": "3.33%"}]}]}
    """)
  drawn.check()
  expect drawn.charts[0].horizontal_labels() == ["A · level at 203"]
}

test "a level label isn't put on a sliver at the edge of its area" { check_random_airfield(100) }

fn check_random_airfield(seed: u32) {
  var rng = random.new(seed)
  Drawn(samples.with_obstacles(edit rng, 3)).check(seed)
}

test "any airfield's maps read true" (seed: u32) {
  set_time_limit(120s)
  check_random_airfield(seed)
}

test "a crack between two cells, and a contour on a sliver, read true" {
  check_random_airfield(each(4_256_484_158, 1_347_651_501))
}

test "a line parts a ramp's level section from the slope that leads up to it" {
  whole = Drawn(marlow, 50).charts[0]

  // This is 6,660 beyond end 08, where Approach 08 reaches the 246 that its label gives.
  bend = whole.to_paper(423_454.071, 5_618_772.638)
  expect whole.borders().any(border => border.distance(bend) <= blur)
}

// The example, with one more surface.
fn marlow_with(surface: Str) -> Text { marlow.replace(`"top": 245}`, "\"top\": 245}, {surface}") }

test "a small shelf's elevation is on the map" {
  drawn = Drawn(marlow_with("""
    \{"kind": "shelf", "name": "Radar", "points": [\{"x": 428000, "y": 5617500}], "radius": 200,
      "elevation": 105}
    """))
  drawn.check()
  expect drawn.charts[0].horizontal_labels().has("L · level at 105")
}

// Whether a spot's elevation is given on a map, by the letter of the surface that governs there.
fn Drawn.gives_elevation_at(self, x: Int, y: Int) -> Bool {
  roof = model.roof(@written, F64(x), F64(y)) else panic("the spot should be under a surface")
  letter = @sheet.legend().first_where(entry => entry.name == roof.name)?.letter
    else panic("{roof.name} should be in the legend")
  @charts.any(
    chart => chart.horizontal_labels().has("{letter} · level at {roof.elevation.floor()}")
  )
}

// A level area has no contours. These maps are uncrowded, so no label lacks room.
test "every level area's elevation is given, whatever its size" (seed: u32) {
  var rng = random.new(seed)
  [strip, ramp, terrace, radius] =
    List.filled_by(4, _ => [5, 30, 150, 600][rng.below(4)]) else panic("four")
  x = rng.between(-6, 12) * 1000
  y = rng.between(2, 4) * 1000
  drawn = Drawn("""
    \{"name": "Levels", "unit": "metres", "runways": [
      \{"name": "R", "ends": [\{"name": "09", "x": 0, "y": 0, "elevation": 100},
        \{"name": "27", "x": 2000, "y": 0, "elevation": {100 + rng.below(2) * 4}}]}],
     "surfaces": [
      \{"kind": "strip", "name": "Strip", "runway": "R", "width": {strip}, "beyond_ends": 60},
      \{"kind": "ramp", "name": "Ramp", "end": "27", "offset": 60, "width": {ramp}, "sections": [
        \{"length": 3000, "slope": "2%"}, \{"length": {terrace}, "slope": "0%"},
        \{"length": {rng.between(1, 12) * 1000}, "slope": "2%"}]},
      \{"kind": "shelf", "name": "Shelf", "points": [\{"x": {x}, "y": {y}}], "radius": {radius},
        "elevation": 120.5}]}
    """)
  for (east, north) in [(-30, 0), (2030, 0), (5062, 0), (x, y)] {
    expect drawn.gives_elevation_at(east, north)
  }

  drawn.check(seed)
}

test "a border through a point where many pieces meet is drawn whole" {
  whole = Drawn(samples.fan_field(1900, 700)).charts[0]

  // These are on the strip's end, 70 to either side of the centre line.
  for spot in [whole.to_paper(-80.5, 44.942), whole.to_paper(-32.101, -86.426)] {
    expect whole.panel.only("path.step").distance(spot) <= blur
  }
}

// Around runway 08/26's ends they tie with the example's own, which come first. They're never
// lower.
test "a shelf and a cone that only ever tie govern no area" {
  drawn = Drawn(marlow_with("""
    \{"kind": "shelf", "name": "Inner 08/26", "runways": ["08/26"], "radius": 4000, "elevation": 145},
    \{"kind": "cone", "name": "Conical 08/26", "around": "Inner 08/26", "slope": "5%", "top": 245}
    """))
  expect drawn.sheet.legend().filter(entry => not entry.governs).map(entry => entry.name)
    == ["Inner 08/26", "Conical 08/26"]
  drawn.check()
}

test "a clear crane's dot doesn't hide one that's too tall in the same place" {
  drawn = Drawn(marlow_with_cranes([(429_000, 5_617_000, 70), (429_000, 5_617_000, 50)]))
  spot = drawn.charts[0].to_paper(429_000, 5_617_000)
  top = drawn.charts[0].panel.all("circle.dot")
    .last_where(dot => dot.place().distance(spot) <= blur)
  expect top?.words == "1. Crane 0"
}

test "on a crowded site, what's too tall is never hidden by what isn't" (seed: u32) {
  set_time_limit(120s)
  var rng = random.new(seed)

  // The shelf allows 57 here. There's room for some 30 numbers, and at most 12 are too tall.
  count = rng.between(2, 45)
  tall = rng.between(1, min(count, 12))
  var cranes = List.filled_by(count, index => {
    (429_000 + rng.below(60), 5_617_000 + rng.below(60), if index < tall { 58 } else { 57 })
  })

  rng.shuffle(edit cranes)
  drawn = Drawn(marlow_with_cranes(cranes), 1000)
  whole = drawn.charts[0]
  red = drawn.sheet.colour(drawn.sheet.symbol("Too tall"))
  dots = whole.panel.all("circle.dot")
  for index, dot in dots {
    if drawn.sheet.colour(dot) != red { continue }
    covering = dots[index..].filter(later => later.place().distance(dot.place()) < 8.0)
    expect covering.all(later => drawn.sheet.colour(later) == red)
    expect whole.panel.all("text.number").any(badge => badge.words == dot.words.cut('.').0)
  }

  drawn.check_obstacles(whole)
  drawn.check_verdict_colours(whole)
}

test "any crane's swing is drawn to scale, in its verdict's colour" (seed: u32) {
  set_time_limit(120s)
  var rng = random.new(seed)
  drawn = Drawn(samples.with_cranes(edit rng, 6), 1000)
  for chart in drawn.charts {
    drawn.check_obstacles(chart)
    drawn.check_swings(chart)
    drawn.check_verdict_colours(chart)
  }

  drawn.check_legend()
}

test "the swing of a crane that's too tall is drawn over the others" {
  cranes = [9, 90, 10].map(height => """
    \{"name": "Crane {height}", "x": 1000, "y": 1500, "ground": 100, "height": {height},
      "jib": \{"reach": 60}}
    """)
  whole = Drawn(level_field(usual_surfaces, cranes.join(", "))).charts[0]
  expect whole.panel.all("swing").last()?.words == "Swing of 2. Crane 90"
}

test "a far crane is on the overview if its jib reaches a surface, and not if it's turned away" {
  (bearings, dots) = each((`"from": 170, "to": 190`, 1), (`"from": 270, "to": 90`, 0))
  drawn = Drawn(level_field(usual_surfaces, """
    \{"name": "Far", "x": 1000, "y": 40000, "ground": 0, "height": 9,
      "jib": \{"reach": 35000, {bearings}}}
    """))
  drawn.check()
  expect drawn.charts[0].panel.all("circle.dot").size == dots
}

test "a swing that's almost a full turn, or almost none, keeps its shape" {
  (from, to) = each(("90.001", "90"), ("90", "90.001"), ("0", "360"), ("0", "180"))
  Drawn(level_field(usual_surfaces, """
    \{"name": "Crane", "x": 1000, "y": 1500, "ground": 0, "height": 9,
      "jib": \{"reach": 900, "from": {from}, "to": {to}}}
    """))
    .check()
}
