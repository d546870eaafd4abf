// Draws an obstacle from the side, under the surfaces between it and the nearest runway, or under
// those along its jib.
import markup
import ./airfield { Airfield, Finding, Unit }
import ./figures { Units }
import ./geometry { Point, Window, at }
import ./labels
import ./lettering
import ./measures { Amount, float, plain }
import ./report
import ./transect { Run, Transect }
import ./svg

pub const size = at(560.0, 350.0)
const plot = Window { low: at(36.0, 70.0), high: at(530.0, 296.0) }

// Words whose baselines are this far apart don't touch, even with their white outlines.
const line_height: F64 = 15.0

// The distances and elevations that the plot spans.
data Axes { range: Window }

fn Axes.scale(self) -> Point {
  at(plot.size().x / @range.size().x, plot.size().y / @range.size().y)
}

fn Axes.to_page(self, point: Point) -> Point {
  at(
    plot.low.x + (point.x - @range.low.x) * @scale().x,
    plot.high.y - (point.y - @range.low.y) * @scale().y,
  )
}

// Takes in the whole obstacle, its limit and the lowest surface all along the transect.
fn axes(transect: Transect, finding: Finding) -> Axes {
  ground = float(finding.obstacle.ground)
  var points = transect.governing().flat_map(run => run.points)
  points.push(at(0.0, ground))
  points.push(
    at(transect.samples[transect.samples.size - 1].along, ground + float(finding.obstacle.height))
  )
  needed = Window.around(points)
  margin = max(needed.size().y * 0.15, 2.0)
  Axes {
    range: Window {
      low: at(
        if transect.start is :mast(_, _) { transect.samples[0].along } else { 0.0 },
        needed.low.y - margin,
      ),
      high: needed.high.plus(at(0.0, margin * 1.8)),
    },
  }
}

pub fn draw(field: Airfield, index: Size, finding: Finding, units: Units) -> List<Html> {
  transect = Transect.of(field, finding)
  view = axes(transect, finding)
  var drawn = heading(field, index, finding, units)
  drawn.push(svg.rectangle("land", plot))
  drawn.append(view.surfaces(field, transect))
  drawn.append(view.rulers(field, transect))
  drawn.append(view.obstacle(transect, finding, field.unit, units))
  drawn
}

// The obstacle's line from the report.
fn heading(field: Airfield, index: Size, finding: Finding, units: Units) -> List<Html> {
  style = svg.verdict_style(finding.verdict)
  badge_width = lettering.badge_size("{index + 1}").x
  var drawn = lettering.badge(style, at(badge_width / 2.0, 14.0), "{index + 1}")
  start = at(badge_width + 6.0, 19.0)
  drawn.push(fitted("name", start, finding.obstacle.name, plot.high.x - start.x, name_font))
  drawn.push(svg.text("{style} outcome", at(0.0, 40.0), report.outcome(field, finding, units)))
  reason = report.reason(field, finding, units)
  notes: List<(F64, Text)> = match report.remedy(field, finding, units) {
    some(remedy) => [(53.0, reason), (66.0, remedy)]
    none => [(57.0, reason)]
  }

  for (y, words) in notes { drawn.push(fitted("note", at(0.0, y), words, plot.high.x)) }

  drawn
}

// These are at least the sizes that style.html gives, as multiples of the usual one.
const name_font: F64 = 1.2
const axis_font: F64 = 10.0 / 12.0

// Words that might be wider than `room` are squeezed toward their place, so that none is cut off.
fn fitted(style: Str, place: Point, words: Str, room: F64, font: F64 = 1.0) -> Html {
  width = labels.greatest_width(words) * font
  if width <= room { return svg.text(style, place, words) }
  line = svg.text(style, at(0.0, 0.0), words)
  "<g transform='translate({svg.pixels(place.x)} {svg.pixels(place.y)}) scale({to_figures(room / width, 3)} 1)'>{line}</g>\n"
}

// The air that must stay clear is filled in its surface's colour. Higher surfaces are dashed.
fn Axes.surfaces(self, field: Airfield, transect: Transect) -> List<Html> {
  var fills = List<Html>(), lines = List<Html>()
  for surface in 0..field.surfaces.size {
    for run in transect.profile(surface) { lines.push(svg.paths("hidden", @visible(run))) }
  }

  half_step = (transect.samples[1].along - transect.samples[0].along) * @scale().x / 2.0
  for run in transect.governing() {
    line = run.points.map(point => @to_page(point))

    // Each sample stands for the ground half a step to either side, so the fills meet.
    left = at(max(line[0].x - half_step, plot.low.x), line[0].y)
    right = at(min(line[line.size - 1].x + half_step, plot.high.x), line[line.size - 1].y)
    edge = [left] + line + [right]
    air = edge + [at(right.x, plot.low.y), at(left.x, plot.low.y)]
    fills.push(svg.path("area {svg.tint(run.surface)}", air))
    lines.push(svg.path("step", edge))

    names = [field.surfaces[run.surface].name, lettering.letter(run.surface)]
    name = names.first_where(words => labels.size_of(words).x <= right.x - left.x) else continue
    lines.push(svg.text("key centred", at((left.x + right.x) / 2.0, plot.low.y + 15.0), name))
  }

  fills + lines
}

// The parts of a run that are below the top of the plot.
fn Axes.visible(self, run: Run) -> List<List<Point>> {
  below_top = geometry.Plane.past(@range.high, at(0.0, -1.0))
  var parts = List<List<Point>>(), part = List<Point>()
  for index, point in run.points {
    if index > 0 and below_top.crossing(geometry.edge(run.points, index - 1)) is some(place) {
      part.push(@to_page(place))
    }

    if below_top.at(point) >= 0.0 {
      part.push(@to_page(point))
    } else if not part.is_empty() {
      parts.push(replace(edit part, []))
    }
  }

  if not part.is_empty() { parts.push(part) }
  parts
}

fn Axes.rulers(self, field: Airfield, transect: Transect) -> List<Html> {
  var drawn: List<Html> = [svg.rectangle("frame", plot)]

  // A number at the very top would stick out of the plot, into the words above it.
  highest = @range.high.y - 4.0 / @scale().y
  for elevation in svg.ticks(@range.low.y, highest, svg.round_step(28.0 / @scale().y)) {
    left = @to_page(at(@range.low.x, F64(elevation)))
    drawn.push(svg.path("grid", [left, at(plot.high.x, left.y)]))
    end = left.plus(at(-5.0, 3.5))
    drawn.push(fitted("axis right", end, "{elevation}", end.x, axis_font))
  }

  // A short jib's view may not span a whole unit, so its ticks are counted in thousandths.
  parts = if transect.start is :mast(_, _) { 1000 } else { 1 }
  step = svg.round_step(60.0 * F64(parts) / @scale().x)
  for tick in svg.ticks(@range.low.x * F64(parts), @range.high.x * F64(parts), step) {
    distance = Amount.units(tick * (1000 / parts))
    foot = @to_page(at(float(distance), @range.low.y))
    drawn.push(svg.path("border", [foot, foot.plus(at(0.0, 4.0))]))
    drawn.push(svg.text("axis centred", foot.plus(at(0.0, 15.0)), plain(distance).with_commas()))
  }

  stretch = to_figures(@scale().y / @scale().x, 2)
  start = match transect.start {
    :runway(runway) => "runway {field.runways[runway].name}"
    :mast(_, _) => "the mast"
  }

  caption =
    "Elevation against distance from {start}, in {field.unit.name}. Heights are drawn ×{stretch}."
  drawn.push(fitted("axis", at(plot.low.x, plot.high.y + 30.0), caption, plot.size().x, axis_font))
  if transect.start is :mast(direction, _) {
    place = "{three_places(transect.distance)} {field.unit.symbol} from the mast"
    words = "The limit is set {place}, on a bearing of {bearing(direction)} degrees."
    drawn.push(svg.text("axis", at(plot.low.x, plot.high.y + 43.0), words))
  }

  drawn
}

// As precise as the file's own numbers.
fn three_places(number: F64) -> Text { number.to_fixed(3).without_trailing_zeros() }

fn bearing(direction: Point) -> Text {
  three_places((direction.x.atan2(direction.y).to_degrees().round_to(3) + 360.0) % 360.0)
}

// With one decimal place, or as many more as it takes to show `count` figures.
fn to_figures(number: F64, count: Int) -> Text {
  leading = number.log10().floor().to_int() else panic("a scale is positive")
  number.to_fixed(max(count - 1 - leading, 1))
}

fn Axes.obstacle(
  self,
  transect: Transect,
  finding: Finding,
  unit: Unit,
  units: Units,
) -> List<Html> {
  distance = if transect.start is :mast(_, _) { 0.0 } else { transect.distance }
  ground = float(finding.obstacle.ground)
  foot = @to_page(at(distance, ground))
  top = @to_page(at(distance, ground + float(finding.obstacle.height)))
  var drawn: List<Html> = [
    svg.rectangle("earth", Window {
      low: foot.minus(at(12.0, 0.0)),
      high: at(foot.x + 12.0, plot.high.y),
    }),
    svg.path("mast", lattice(foot, top)),
  ]

  limit = finding.verdict.limit() else return drawn + [ground_label(finding, foot, none)]
  allowed = @to_page(at(transect.distance, ground + F64(limit.allowed)))
  if finding.verdict is :too_tall(_, _) {
    drawn.push(svg.path("mast tall", lattice(at(foot.x, min(allowed.y, foot.y)), top)))
  }

  if transect.start is :mast(_, reach) {
    tip = at(top.x + reach * @scale().x, top.y)
    style = if finding.verdict is :too_tall(_, _) { "jib tall" } else { "jib" }
    drawn.push(svg.path(style, [top, tip, top.plus(at(0.0, 6.0))]))

    // This goes beneath the rest, so that it doesn't strike through the ground's label.
    drawn.insert(0, svg.path("guide", [at(foot.x, allowed.y), allowed, at(allowed.x, plot.high.y)]))
  }

  drawn.push(svg.path("rule", [allowed.minus(at(10.0, 0.0)), allowed.plus(at(12.0, 0.0))]))

  // The mark may run on into the margin beside the plot.
  mark = allowed.plus(at(16.0, -4.0))
  words = "{figures.limit(limit.allowed, unit, units)} allowed"
  drawn.push(ground_label(finding, foot, mark))
  drawn.push(fitted("key", mark, words, size.x - mark.x))
  drawn
}

// It goes just below the ground's level, or above that if the mark is in the way.
fn ground_label(finding: Finding, foot: Point, mark: Point?) -> Html {
  var place = foot.plus(at(16.0, 16.0))
  if mark is some(taken) and (taken.y - place.y).abs() < line_height {
    place.y = min(foot.y - 4.0, taken.y - line_height)
  }

  svg.text("elevation", place, "ground at {plain(finding.obstacle.ground)}")
}

// A tower's two legs, and the braces between them.
fn lattice(foot: Point, top: Point) -> List<Point> {
  half = at(4.0, 0.0)
  var line: List<Point> = [foot.minus(half), top.minus(half), top.plus(half), foot.plus(half)]
  braces = ((foot.y - top.y) / 8.0).ceil().to_int() else panic("the tower is on the page")
  for brace in 1..=braces {
    side = if brace % 2 == 0 { 1.0 } else { -1.0 }
    line.push(foot.toward(top, F64(brace) / F64(braces)).plus(half.times(side)))
  }

  line
}
