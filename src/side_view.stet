// Draws an obstacle from the side, under the surfaces between it and the nearest runway, or under
// those along its jib.
import markup
import ./airfield { Airfield, Finding, Obstacle, Unit }
import ./figures { Units }
import ./geometry { Point, Window, at }
import ./lettering
import ./measures { Amount, Elevation, float, plain }
import ./report
import ./svg
import ./swings { Swing }
import ./transect { Run, Transect }
import ./typography { fitted, label_size, line_height }

pub const size = at(560.0, 350.0)
const plot = Window { low: at(36.0, 70.0), high: at(530.0, 296.0) }

pub fn draw(field: Airfield, index: Size, finding: Finding, units: Units) -> List<Html> {
  view = match (finding.obstacle.swing(), field.limiting_place(finding)) {
    (some(swing), some(place)) => jib_view(field, finding, swing, place, units)
    else => runway_view(field, finding, units)
  }

  heading(field, index, finding, units) + view
}

// Shows the line from the nearest runway through the obstacle.
fn runway_view(field: Airfield, finding: Finding, units: Units) -> List<Html> {
  runway = field.nearest_runway(finding.obstacle.place)
  transect = Transect.from_runway(field, runway, finding.obstacle.place)
  axes = Axes.around(transect, finding.obstacle, left: 0.0)
  tower = axes.tower(finding, mast_along: transect.distance, limit_along: transect.distance)

  var drawn = axes.surfaces(field, transect)
  drawn.append(axes.rulers(parts_per_unit: 1))
  drawn.push(axes.caption("runway {runway.name}", field.unit))
  drawn.append(tower.body())
  drawn.append(tower.marks(field.unit, units))
  drawn
}

// Shows the jib turned toward `place`, which sets the crane's limit.
fn jib_view(
  field: Airfield,
  finding: Finding,
  swing: Swing,
  place: Point,
  units: Units,
) -> List<Html> {
  transect = Transect.along_jib(field, swing, place)
  axes = Axes.around(transect, finding.obstacle, left: transect.samples[0].along)
  tower = axes.tower(finding, mast_along: 0.0, limit_along: transect.distance)

  var drawn = axes.surfaces(field, transect)
  drawn.append(axes.rulers(parts_per_unit: 1000))  // A short jib's view may not span a whole unit.
  drawn.push(axes.caption("the mast", field.unit))
  drawn.push(limit_caption(transect, field.unit))
  drawn.push(tower.guide())  // It's beneath the ground's label, so as not to strike it through.
  drawn.append(tower.body())
  drawn.push(tower.jib(swing.reach * axes.scale().x))
  drawn.append(tower.marks(field.unit, units))
  drawn
}

// The obstacle's line from the report.
fn heading(field: Airfield, index: Size, finding: Finding, units: Units) -> List<Html> {
  style = svg.verdict_style(finding.verdict)
  badge_width = lettering.badge_size("{index + 1}").x
  var drawn = lettering.badge(style, at(badge_width / 2.0, 14.0), "{index + 1}")
  start = at(badge_width + 6.0, 19.0)
  drawn.push(fitted("name", start, finding.obstacle.name, plot.high.x - start.x, :name))
  drawn.push(svg.text("{style} outcome", at(0.0, 40.0), report.outcome(field, finding, units)))
  reason = report.reason(field, finding, units)
  notes: List<(F64, Text)> = match report.remedy(field, finding, units) {
    some(remedy) => [(53.0, reason), (66.0, remedy)]
    none => [(57.0, reason)]
  }

  for (y, words) in notes { drawn.push(fitted("note", at(0.0, y), words, plot.high.x)) }

  drawn
}

// The distances and elevations that the plot spans.
data Axes { range: Window }

fn Axes.scale(self) -> Point {
  at(plot.size().x / @range.size().x, plot.size().y / @range.size().y)
}

fn Axes.to_page(self, point: Point) -> Point {
  at(
    plot.low.x + (point.x - @range.low.x) * @scale().x,
    plot.high.y - (point.y - @range.low.y) * @scale().y,
  )
}

// Takes in the whole obstacle, its limit and the lowest surface all along the transect. `left` is
// the distance at which the plot begins.
fn Axes.around(transect: Transect, obstacle: Obstacle, left: F64) -> Axes {
  ground = float(obstacle.ground)
  right = transect.samples[transect.samples.size - 1].along
  var points = transect.governing().flat_map(run => run.points)
  points.push(at(0.0, ground))
  points.push(at(right, ground + float(obstacle.height)))
  needed = Window.around(points)
  margin = max(needed.size().y * 0.15, 2.0)
  Axes {
    range: Window {
      low: at(left, needed.low.y - margin),
      high: needed.high.plus(at(0.0, margin * 1.8)),
    },
  }
}

// The air that must stay clear is filled in its surface's colour. Higher surfaces are dashed.
fn Axes.surfaces(self, field: Airfield, transect: Transect) -> List<Html> {
  var fills: List<Html> = [svg.rectangle("land", plot)], lines = List<Html>()
  for surface in 0..field.surfaces.size {
    for run in transect.profile(surface) { lines.push(svg.paths("hidden", @visible(run))) }
  }

  half_step = (transect.samples[1].along - transect.samples[0].along) * @scale().x / 2.0
  for run in transect.governing() {
    line = run.points.map(point => @to_page(point))

    // Each sample stands for the ground half a step to either side, so the fills meet.
    left = at(max(line[0].x - half_step, plot.low.x), line[0].y)
    right = at(min(line[line.size - 1].x + half_step, plot.high.x), line[line.size - 1].y)
    edge = [left] + line + [right]
    air = edge + [at(right.x, plot.low.y), at(left.x, plot.low.y)]
    fills.push(svg.path("area {svg.tint(run.surface)}", air))
    lines.push(svg.path("step", edge))

    names = [field.surfaces[run.surface].name, lettering.letter(run.surface)]
    name = names.first_where(words => label_size(words).x <= right.x - left.x) else continue
    lines.push(svg.text("key centred", at((left.x + right.x) / 2.0, plot.low.y + 15.0), name))
  }

  fills + lines
}

// The parts of a run that are below the top of the plot.
fn Axes.visible(self, run: Run) -> List<List<Point>> {
  below_top = geometry.Plane.past(@range.high, at(0.0, -1.0))
  var parts = List<List<Point>>(), part = List<Point>()
  for index, point in run.points {
    if index > 0 and below_top.crossing(geometry.edge(run.points, index - 1)) is some(place) {
      part.push(@to_page(place))
    }

    if below_top.at(point) >= 0.0 {
      part.push(@to_page(point))
    } else if not part.is_empty() {
      parts.push(replace(edit part, []))
    }
  }

  if not part.is_empty() { parts.push(part) }
  parts
}

// Ticks are a whole number of units apart up the side, and a whole number of parts along the foot.
fn Axes.rulers(self, parts_per_unit: Int) -> List<Html> {
  var drawn: List<Html> = [svg.rectangle("frame", plot)]

  // A number at the very top would stick out of the plot, into the words above it.
  highest = @range.high.y - 4.0 / @scale().y
  for elevation in svg.ticks(@range.low.y, highest, svg.round_step(28.0 / @scale().y)) {
    left = @to_page(at(@range.low.x, F64(elevation)))
    drawn.push(svg.path("grid", [left, at(plot.high.x, left.y)]))
    end = left.plus(at(-5.0, 3.5))
    drawn.push(fitted("axis right", end, "{elevation}", end.x, :axis))
  }

  parts = F64(parts_per_unit)
  step = svg.round_step(60.0 * parts / @scale().x)
  for tick in svg.ticks(@range.low.x * parts, @range.high.x * parts, step) {
    distance = Amount.units(tick * (1000 / parts_per_unit))
    foot = @to_page(at(float(distance), @range.low.y))
    drawn.push(svg.path("border", [foot, foot.plus(at(0.0, 4.0))]))
    drawn.push(svg.text("axis centred", foot.plus(at(0.0, 15.0)), plain(distance).with_commas()))
  }

  drawn
}

// `start` names what the distances are measured from.
fn Axes.caption(self, start: Str, unit: Unit) -> Html {
  stretch = svg.to_figures(@scale().y / @scale().x, 2)
  words = "Elevation against distance from {start}, in {unit.name}. Heights are drawn ×{stretch}."
  fitted("axis", at(plot.low.x, plot.high.y + 30.0), words, plot.size().x, :axis)
}

fn limit_caption(transect: Transect, unit: Unit) -> Html {
  place = "{three_places(transect.distance)} {unit.symbol} from the mast"
  words = "The limit is set {place}, on a bearing of {bearing(transect.direction)} degrees."
  svg.text("axis", at(plot.low.x, plot.high.y + 43.0), words)
}

// As precise as the file's own numbers.
fn three_places(number: F64) -> Text { number.to_fixed(3).without_trailing_zeros() }

fn bearing(direction: Point) -> Text {
  three_places((direction.x.atan2(direction.y).to_degrees().round_to(3) + 360.0) % 360.0)
}

// An obstacle's places on the page. One that's outside all the surfaces has no bar.
data Tower { foot: Point, top: Point, ground: Elevation, is_too_tall: Bool, bar: Bar? }

// It marks the allowed height, at the place that sets it.
data Bar { place: Point, allowed: Int }

fn Axes.tower(self, finding: Finding, mast_along: F64, limit_along: F64) -> Tower {
  ground = float(finding.obstacle.ground)
  Tower {
    foot: @to_page(at(mast_along, ground)),
    top: @to_page(at(mast_along, ground + float(finding.obstacle.height))),
    ground: finding.obstacle.ground,
    is_too_tall: finding.verdict is :too_tall(_, _),
    bar: finding.verdict.limit().map(limit => Bar {
      place: @to_page(at(limit_along, ground + F64(limit.allowed))),
      allowed: limit.allowed,
    }),
  }
}

// The earth, and the mast that stands on it. Whatever is above the bar is red.
fn Tower.body(self) -> List<Html> {
  earth = Window { low: @foot.minus(at(12.0, 0.0)), high: at(@foot.x + 12.0, plot.high.y) }
  var drawn: List<Html> = [svg.rectangle("earth", earth), svg.path("mast", lattice(@foot, @top))]
  if @is_too_tall and @bar is some(bar) {
    drawn.push(svg.path("mast tall", lattice(at(@foot.x, min(bar.place.y, @foot.y)), @top)))
  }

  drawn
}

// `length` is in pixels.
fn Tower.jib(self, length: F64) -> Html {
  style = if @is_too_tall { "jib tall" } else { "jib" }
  svg.path(style, [@top, at(@top.x + length, @top.y), @top.plus(at(0.0, 6.0))])
}

// A dotted line from the mast across to the bar, and down to its distance on the ruler.
fn Tower.guide(self) -> Html {
  corner = @bar?.place else panic("a view only follows a jib that sets a limit")
  svg.path("guide", [at(@foot.x, corner.y), corner, at(corner.x, plot.high.y)])
}

// The ground's label, and any bar with the height that it allows.
fn Tower.marks(self, unit: Unit, units: Units) -> List<Html> {
  bar = @bar else return [@ground_label(none)]
  mark = bar.place.plus(at(16.0, -4.0))
  room = size.x - mark.x  // The mark may run on into the margin beside the plot.
  [
    svg.path("rule", [bar.place.minus(at(10.0, 0.0)), bar.place.plus(at(12.0, 0.0))]),
    @ground_label(mark),
    fitted("key", mark, "{figures.limit(bar.allowed, unit, units)} allowed", room),
  ]
}

// It goes just below the foot, or above that if the mark is in the way.
fn Tower.ground_label(self, mark: Point?) -> Html {
  var place = @foot.plus(at(16.0, 16.0))
  if mark is some(taken) and (taken.y - place.y).abs() < line_height {
    place.y = min(@foot.y - 4.0, taken.y - line_height)
  }

  svg.text("elevation", place, "ground at {plain(@ground)}")
}

// A tower's two legs, and the braces between them.
fn lattice(foot: Point, top: Point) -> List<Point> {
  half = at(4.0, 0.0)
  var line: List<Point> = [foot.minus(half), top.minus(half), top.plus(half), foot.plus(half)]
  braces = ((foot.y - top.y) / 8.0).ceil().to_int() else panic("the tower is on the page")
  for brace in 1..=braces {
    side = if brace % 2 == 0 { 1.0 } else { -1.0 }
    line.push(foot.toward(top, F64(brace) / F64(braces)).plus(half.times(side)))
  }

  line
}
