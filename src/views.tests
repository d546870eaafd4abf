// Measures the side views on a finished sheet by their own axes, and compares what a reader would
// find there with the file, the report and the plain model.
import random { Rng }
import ./figures { Units }
import ./form { Form, Obstacle }
import ./geometry { Point, Segment }
import ./measures { float, plain }
import ./model { Roof }
import ./printout { Entry, Panel, Ruler, between, blur, number }
import ./reading
import ./report
import ./samples { Site, crane_at, marlow }
import ./sheet

data View {
  panel: Panel,
  along: Ruler,
  up: Ruler,
  written: Form,
  obstacle: Obstacle,
  line: Text,  // in the report
  units: Units,

  // The caption gives this too. But a view can run right along an edge, or touch only a corner, and
  // the caption's rounded figures would miss those.
  limiting_place: Point?,
}

fn check_views(source: Str, seed: u32 = 0, units: Units = :own) {
  var rng = random.new(seed)
  Site { written, field } = Site(source)
  findings = field.findings()
  lines = report.report(field, findings, units).lines().map(line => copy line)
  whole = printout.read(sheet.draw(field, findings, 1000, units))
  panels = whole.around_each("rect.earth")
  expect panels.size == written.obstacles.size
  for index, panel in panels {
    view = View {
      panel,
      along: Ruler.through(panel.bottom_ticks("path.border")),
      up: Ruler.through(panel.left_ticks()),
      written,
      obstacle: written.obstacles[index],
      line: lines[index],
      units,
      limiting_place: field.limiting_place(findings[index]).map(place => place.plus(field.origin)),
    }

    expect view.heading() == lines[index]
    view.check_axes()
    view.check_obstacle()
    view.check_limit()
    view.check_jib()
    view.check_air(whole.legend(), edit rng)
    view.check_names(whole.legend())
    view.check_dashes()
    view.check_no_dash_is_missing(edit rng)
    view.check_verdict_colour(whole)
  }

  check_layout(whole)
}

// The words above the view, put together as the report has them.
fn View.heading(self) -> Text {
  [badge, name, outcome] = ["number", "name", "outcome"].map(style => {
    @panel.only("text.{style}").words
  }) else panic("three")

  "{badge}. {name}: {outcome}. {@panel.all("text.note").map(note => note.words).join(" ")}"
}

fn View.caption(self) -> Text {
  @panel.all("text.axis").first_where(mark => mark.styles.size == 1)?.words else panic("no caption")
}

fn View.check_axes(self) {
  expect @along.scale > 0.0 and @along.fits(@panel.bottom_ticks("path.border"))
  expect @up.scale < 0.0 and @up.fits(@panel.left_ticks())
  expect @caption().contains(", in {@written.unit.name}. ")
  stretch = @caption().cut_text("×").1 else panic("the caption should give the stretch")
  measured = -@up.scale / @along.scale
  expect number(stretch.trim_suffix("."))
    .is_near(measured, 0.05 * min(measured, 1.0) + measured / 1000.0)
}

fn View.place(self) -> Point { Point { x: float(@obstacle.x), y: float(@obstacle.y) } }

fn centre_line(runway: form.Runway) -> Segment {
  [from, to] = runway.ends.map(end => Point { x: float(end.x), y: float(end.y) }) else panic("two")
  Segment { from, to }
}

// The centre line of the runway that the caption names.
fn View.runway(self) -> Segment {
  name = between(@caption(), "from runway ", ", in ")
  centre_line(@written.runways.first_where(runway => runway.name == name) else panic("no runway"))
}

// The direction and the distance from the mast that the caption gives, if the view follows a jib.
fn View.cut(self) -> (Point, F64)? {
  words = (try @panel.all("text.axis").first_where(mark => mark.words.contains("bearing"))).words
  unit = model.unit_symbol(@written)
  distance = between(words, "The limit is set ", " {unit} from the mast, ") else panic("{words}")
  bearing = number(between(words, "on a bearing of ", " degrees.") else panic("{words}"))
  expect 0.0 <= bearing < 360.0
  (Point { x: bearing.to_radians().sin(), y: bearing.to_radians().cos() }, number(distance))
}

// The place on the ground that an x on the paper stands for.
fn View.ground_at(self, x: F64) -> Point {
  if @limiting_place is some(place) {
    return @place().plus(place.minus(@place()).unit().times(@along.to_value(x)))
  }

  runway = @runway()
  start = runway.nearest(@place())
  is_on_runway = start.distance(@place()) <= 0.000_001
  way = if is_on_runway {
    runway.to.minus(runway.from).turned_left()
  } else {
    @place().minus(start)
  }

  start.plus(way.unit().times(@along.to_value(x)))
}

// The tower stands at its distance from the nearest runway, unless distances are from the mast. It
// reaches from its ground to its top.
fn View.check_obstacle(self) {
  expect @caption().contains(" from the mast, ") == (@cut() is not none)
  distance = if @cut() is none { @runway().distance(@place()) } else { 0.0 }
  expect @written.runways.all(runway => centre_line(runway).distance(@place()) >= distance - 1e-6)

  tower = @panel.all("path.mast")[0].box()
  ground = float(@obstacle.ground)
  expect tower.centre().x.is_near(@along.to_pixel(distance), blur)
  expect tower.high.y.is_near(@up.to_pixel(ground), blur)
  expect tower.low.y.is_near(@up.to_pixel(ground + float(@obstacle.height)), blur)
  expect @panel.only("rect.earth").box().low.y.is_near(tower.high.y, blur)
  expect @panel.only("text.elevation").words == "ground at {plain(@obstacle.ground)}"

  plot = @panel.only("rect.frame").box()
  expect plot.low.y < tower.low.y and tower.high.y < plot.high.y
}

// The surface that would govern the mast alone, and the height that it would allow.
fn View.mast_limit(self) -> (Text, Int)? {
  roof = try model.roof_over(@written, @obstacle)
  (roof.name, model.allowed(@obstacle, roof))
}

// The model has no limit for a whole swing, so a crane's is the one in the report.
fn View.limit(self) -> (Text, Int)? {
  if @obstacle.jib is none { return @mast_limit() }
  allowed = try between(@line, " allows ", " ")
  (try between(@line, ", and ", " allows "), try allowed.to_int())
}

// If the jib matters, it's drawn to scale, and the caption's place is one in the swing at which the
// model gives that limit.
fn View.check_jib(self) {
  expect (@cut() is not none) == (@limit() != @mast_limit())
  (some((way, distance)), some(jib), some((name, allowed))) = (
    @cut(),
    @obstacle.jib,
    @limit(),
  ) else {
    expect @panel.all("path.jib").is_empty()
    return
  }

  boom = @panel.only("path.jib").box()
  tower = @panel.all("path.mast")[0].box()
  expect boom.low.x.is_near(tower.centre().x, blur) and boom.low.y == tower.low.y
  expect boom.high.x.is_near(@along.to_pixel(float(jib.reach)), blur)
  expect boom.size().x >= 56.0 and boom.high.x < @panel.only("rect.frame").box().high.x
  expect @panel.only("path.jib").matches("tall") == @line.contains(": too tall")

  // The caption's figures are rounded to thousandths, and the place is often on an edge.
  mark = @panel.only("path.guide").lines[0][1]
  expect mark.x.is_near(@along.to_pixel(distance), blur + 0.000_5 * @along.scale)
  bar = @panel.only("path.rule").box()
  expect bar.low.x < mark.x < bar.high.x and bar.low.y == mark.y

  place = @limiting_place else panic("the view follows the jib")
  expect place.minus(@place()).unit().distance(way).to_degrees() <= 0.000_501
  expect place.distance(@place()).is_near(distance, 0.000_501)
  expect model.is_in_swing(@obstacle, jib, place.x, place.y, 0.000_002)
  expect model.roof(@written, place.x, place.y) is some(roof)
    and roof.name == name
    and model.allowed(@obstacle, roof) == allowed

  // However narrow the surface is there, its air is coloured down to just above the bar.
  expect @panel.all("path.step").any(edge => {
    edge.box().low.x <= mark.x <= edge.box().high.x
      and edge.distance(mark) <= -@up.scale + 2.0 * blur
  })
}

// A bar marks the allowed height, and all of the tower that's above it is red.
fn View.check_limit(self) {
  red = @panel.all("path.mast.tall")
  stated = @panel.all("text.key").map(key => key.words).filter(words => words.ends_with(" allowed"))
  (_, allowed) = @limit() else {
    expect red.is_empty() and stated.is_empty() and @panel.all("path.rule").is_empty()
    return
  }

  unit = model.unit_symbol(@written)
  other = between(@line, " allows {allowed} {unit} (", ")").map(words => " ({words})")
  expect (other is not none) == (@units == :both)
  expect stated == ["{allowed} {unit}{other else ""} allowed"]
  bar = @panel.only("path.rule").place().y
  expect bar.is_near(@up.to_pixel(float(@obstacle.ground) + F64(allowed)), blur)

  tower = @panel.all("path.mast")[0].box()
  expect red.size == if float(@obstacle.height) > F64(allowed) { 1 } else { 0 }
  for part in red {
    expect part.box().low == tower.low and part.box().high.y == min(bar, tower.high.y)
  }
}

fn View.roof(self, x: F64) -> Roof? {
  place = @ground_at(x)
  model.roof(@written, place.x, place.y)
}

// The air is coloured down to the model's lowest surface, in the legend's colour for that surface.
fn View.check_air(self, legend: [Entry], edit rng: Rng) {
  plot = @panel.only("rect.frame").box()
  fills = @panel.all("path.area")
  ends = fills.flat_map(fill => [fill.box().low.x, fill.box().high.x])
  edges = @panel.all("path.step")
  for _ in 0..30 {
    x = plot.low.x + 1.0 + rng.float() * (plot.size().x - 2.0)

    // The view is sampled at about every pixel, so it's only exact where that stretch is straight.
    // A sliver can lie between the three places that are tried here, but it then ends a fill.
    if ends.any(end => end.is_near(x, 0.55)) { continue }
    near = [-1.0, 0.0, 1.0].map(aside => @roof(x + aside))
    if near.any(roof => roof?.name != near[1]?.name) { continue }
    over = fills.filter(fill => fill.box().low.x < x < fill.box().high.x)
    [some(before), some(roof), some(after)] = near else {
      expect over.is_empty()
      continue
    }

    [left, y, right] =
      [before, roof, after].map(each_roof => @up.to_pixel(each_roof.elevation)) else panic("three")
    if not y.is_near((left + right) / 2.0, 0.01) { continue }
    colour = legend.first_where(entry => entry.name == roof.name)?.colour
    expect over.size == 1 and @panel.colour(over[0]) == colour
    expect over[0].distance(Point { x, y }) <= 2.0 * blur
      and over[0].box().low.y.is_near(plot.low.y, blur)
    expect edges.any(edge => edge.distance(Point { x, y }) <= 2.0 * blur)
  }
}

// A name or a letter in the air is that of the surface whose colour it's written on.
fn View.check_names(self, legend: [Entry]) {
  for key in @panel.all("text.key.centred") {
    entry = legend.first_where(entry => entry.name == key.words or entry.letter == key.words)
      else panic("{key.words} should be in the legend")
    expect entry.name == @roof(key.place().x)?.name
  }
}

// Each corner of a dashed line is on one of the surfaces, unless it's cut off at the plot's top.
fn View.check_dashes(self) {
  top = @panel.only("rect.frame").box().low.y
  for corner in @panel.all("path.hidden").flat_map(dashes => dashes.lines.flat_map(line => line)) {
    if corner.y.is_near(top, blur) { continue }
    expect @written.surfaces.any(surface => @is_on(surface, corner))
  }
}

// The y on the paper at which the model puts a surface.
fn View.height_of(self, surface: form.Surface, x: F64) -> F64? {
  place = @ground_at(x)
  @up.to_pixel(try model.elevation(@written, surface, place.x, place.y))
}

// A corner can be at a surface's very edge, or on a sliver, so this comes at it from each side, by
// long and short steps. Where a jib's limit is set, the view may touch just one point of a surface.
fn View.is_on(self, surface: form.Surface, corner: Point) -> Bool {
  if @limiting_place is some(place)
      and corner.x.is_near(@along.to_pixel(place.distance(@place())), blur)
      and model.elevation(@written, surface, place.x, place.y) is some(elevation)
      and corner.y.is_near(@up.to_pixel(elevation), blur) {
    return true
  }

  [-blur, blur, -blur / 10.0, blur / 10.0].any(step => {
    [near, far] = [step, 2.0 * step].filter_map(aside => @height_of(surface, corner.x + aside))
      else return false
    corner.y.is_near(2.0 * near - far, 2.0 * blur + ((far - near) / step).abs() * blur)
  })
}

// Every surface that passes through the plot has a dashed line, wherever it runs straight.
fn View.check_no_dash_is_missing(self, edit rng: Rng) {
  plot = @panel.only("rect.frame").box()
  dashes = @panel.all("path.hidden")
  for _ in 0..5 {
    x = plot.low.x + 1.0 + rng.float() * (plot.size().x - 2.0)
    for surface in @written.surfaces {
      [left, y, right] =
        [-1.0, 0.0, 1.0].filter_map(aside => @height_of(surface, x + aside)) else continue
      if y <= plot.low.y or not y.is_near((left + right) / 2.0, 0.01) { continue }
      expect dashes.any(dash => dash.distance(Point { x, y }) <= 1.0)
    }
  }
}

// The badge, the verdict's words and the part that's too tall have the legend's colour for it.
fn View.check_verdict_colour(self, whole: Panel) {
  outcome = @panel.only("text.outcome")
  meaning = match outcome.words.cut(' ').0 {
    "clear" => "Clear"
    "too" => "Too tall"
    else => "Outside all surfaces"
  }

  for mark in [outcome, @panel.only("rect.badge")] + @panel.all("path.tall") {
    expect whole.colour(mark) == whole.colour(whole.symbol(meaning))
  }
}

// No map or view is drawn over another, or off the paper.
fn check_layout(whole: Panel) {
  paper = whole.only("rect.paper").box()
  frames = whole.all("rect.frame").map(frame => frame.box())
  for index, frame in frames {
    expect paper.has(frame.low) and paper.has(frame.high)
    expect frames[..index].all(other => other.high.y < frame.low.y or other.high.x < frame.low.x)
  }
}

test "the example's side views read true" { check_views(marlow, units: each(Units.all)) }

fn check_random_airfield(seed: u32) {
  var rng = random.new(seed)
  check_views(samples.with_obstacles(edit rng, 3), seed)
}

test "any airfield's side views read true" (seed: u32) {
  set_time_limit(120s)
  check_random_airfield(seed)
}

test "a dashed line that ends right at its surface's edge, and slivers, read true" {
  check_random_airfield(each(812_620_994, 1_228_431_665, 1_725_676_634, 1_792_931_920))
}

// A helicopter's pad, whose side views are narrow, with a crane beside it.
fn pad_with_crane(distance: Int, height: Int) -> Text {
  """
    \{"name": "Pad", "unit": "metres", "runways": [
      \{"name": "R", "ends": [\{"name": "09", "x": 0, "y": 0, "elevation": 10},
        \{"name": "27", "x": 25, "y": 0, "elevation": 10}]}],
     "surfaces": [\{"kind": "ramp", "name": "Ramp", "end": "27", "width": 25,
      "sections": [\{"length": 3386, "slope": "4.5%"}]}],
     "obstacles": [\{"name": "Crane", "x": {25 + distance}, "y": 0, "ground": 10, "height": {height}}]}
    """
}

test "a view that squeezes heights says by how much" {
  field = reading.read_airfield(pad_with_crane(15, 150))
  stretch = between(sheet.draw(field, field.findings(), none, :own), "drawn ×", ".<")

  // 226 pixels for 213 m of height, against 494 for 21 m of distance.
  expect stretch == "0.045"
}

test "side views read true whether they're wide or narrow" {
  check_views(pad_with_crane(each(5, 15, 60, 400, 3000), each(2, 30, 150, 900)))
}

fn check_random_cranes(seed: u32) {
  var rng = random.new(seed)
  check_views(samples.with_cranes(edit rng, 3), seed)
}

test "any crane's side view reads true" (seed: u32) {
  set_time_limit(120s)
  check_random_cranes(seed)
}

test "a view that runs right along a ramp's edge, or touches only its corner, reads true" {
  check_random_cranes(each(3_313_845_980, 2_622_056_904))
}

fn limit_caption(source: Str) -> Text? {
  check_views(source)
  field = samples.read(source)
  between(sheet.draw(field, field.findings(), 1000, :own), "The limit is set ", "<")
}

test "a view follows the jib to where the limit is set, however long or short the jib" {
  (x, y, jib, distance, bearing) = each(
    (1000, 300, `"reach": 60`, "60", "180"),
    (1000, -300, `"reach": 60`, "60", "0"),
    (1000, 300, `"reach": 0.001`, "0.001", "180"),
    (1000, 300, `"reach": 1000000`, "200", "180"),
    (1000, 300, `"reach": 60, "from": 240.125, "to": 90`, "60", "240.125"),
    (1000, 6050, `"reach": 50`, "50", "180"),
  )

  expect limit_caption(crane_at(x, y, jib))
    == "{distance} m from the mast, on a bearing of {bearing} degrees."
}

test "a view follows a jib that only changes which surface governs" {
  // The sides reach the shelf's 145 at 325 from the centre line, and come first in the file.
  expect limit_caption(crane_at(1000, 385, `"reach": 60`))
    == "60 m from the mast, on a bearing of 180 degrees."
}

test "a jib that changes neither the surface nor the allowed height leaves the view as it was" {
  (x, y, jib) = each(
    (1000, 300, `"reach": 0`),
    (1000, 300, `"reach": 60, "from": 270, "to": 90`),
    (1000, 304, `"reach": 4`),
    (1000, 2000, `"reach": 60`),
    (1000, 7000, `"reach": 60`),
  )

  expect limit_caption(crane_at(x, y, jib)) is none
}

test "any side view reads true in both units" (seed: u32, has_jibs: Bool) {
  set_time_limit(120s)
  var rng = random.new(seed)
  source = if has_jibs {
    samples.with_cranes(edit rng, 3)
  } else {
    samples.with_obstacles(edit rng, 3)
  }

  check_views(source, seed, :both)
}
