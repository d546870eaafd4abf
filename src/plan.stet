// Draws one map: who governs where, the borders, the contours, the swings and a scale.
import markup
import ./airfield { Airfield, Finding }
import ./contours { Contour }
import ./envelope { Envelope }
import ./frame { Frame }
import ./geometry { Point, at }
import ./svg
import ./swings { Swing }

pub data Plan { frame: Frame, lowest: Envelope, interval: Int, contours: List<Contour> }

// A map's highest limit may be this many intervals above its lowest.
pub const max_intervals = 2000

pub data TooFine { interval: Int, smallest: Int }

// With no interval given, it picks a round one that gives up to 20 contours.
pub fn survey(field: Airfield, frame: Frame, wanted_interval: Int?) -> Plan {
  lowest = envelope.envelope(field.surfaces, frame.ground)
  relief = contours.elevation_range(lowest).map(((low, high)) => high - low) else 0.0
  if wanted_interval is some(wanted) {
    // Without the slack, rounding could refuse a map that's exactly at the limit.
    smallest = ((relief - lowest.slack) / F64(max_intervals)).ceil().to_int()
      else panic("the file's ranges limit an elevation")
    if wanted < smallest { fail TooFine { interval: wanted, smallest } }
  }

  interval = wanted_interval else svg.round_step(relief / 20.0)
  Plan { frame, lowest, interval, contours: contours.contours(lowest, interval) }
}

// The room that the grid's numbers and the scale bar take below the map.
pub const footer_height: F64 = 60.0

pub fn Plan.draw(self, field: Airfield, findings: [Finding]) -> List<Html> {
  var drawn: List<Html> = [svg.rectangle("land", @frame.page())]
  drawn.append(@areas(field))
  drawn.append(@grid(field.origin))
  drawn.append(@swings(findings))
  drawn.push(svg.paths("contour", @contours.map(contour => @on_page(contour.path))))
  drawn.push(@borders("border", is_step: false))
  drawn.push(@borders("step", is_step: true))
  drawn.push(
    svg.paths("runway", field.runways.map(runway => @on_page(runway.ends.map(end => end.place))))
  )
  drawn.push(svg.rectangle("frame", @frame.page()))
  drawn.append(@footer(field.unit.symbol))
  drawn
}

pub fn Plan.on_page(self, places: [Point]) -> List<Point> {
  places.map(place => @frame.to_page(place))
}

// One shape for each surface, which a viewer names when it's pointed at.
fn Plan.areas(self, field: Airfield) -> List<Html> {
  var drawn = List<Html>()
  for surface, cells in @lowest.cells.group_by(cell => cell.roof.surface) {
    outlines = cells.map(cell => svg.polyline(@on_page(cell.outline)) + "Z").join("")
    name = field.surfaces[surface].name
    drawn.push(
      "<path class='area {svg.tint(surface)}' d='{outlines}'><title>{name}</title></path>\n"
    )
  }

  drawn
}

// These are only outlines, and come before the other lines, so that they hide nothing. Those that
// are too tall are drawn last, and so on top.
fn Plan.swings(self, findings: [Finding]) -> List<Html> {
  (too_tall, others) = airfield.split_too_tall(findings)
  var drawn = List<Html>()
  for index in others + too_tall {
    finding = findings[index]
    swing = finding.obstacle.swing() else continue
    if @frame.ground.nearest(swing.mast).distance(swing.mast) > swing.reach { continue }
    style = "{svg.verdict_style(finding.verdict)} swing"
    drawn.push(@outline(swing, style, "Swing of {index + 1}. {finding.obstacle.name}"))
  }

  if drawn.is_empty() { [] } else { [svg.clipped(@frame.page().high, drawn)] }
}

fn Plan.outline(self, swing: Swing, style: Str, title: Str) -> Html {
  mast = @frame.to_page(swing.mast)
  radius = swing.reach * @frame.scale
  if swing.is_circle() { return svg.circle(style, mast, radius, title) }

  // An arc is given by its ends, which place it poorly if they're nearly opposite or together.
  rim = @on_page([0.0, 0.25, 0.5, 0.75, 1.0].map(fraction => swing.tip(fraction)))
  svg.sector(style, mast, radius, rim, title)
}

fn Plan.borders(self, style: Str, is_step: Bool) -> Html {
  lines = @lowest.borders.filter(border => border.is_step == is_step)
  svg.paths(style, lines.map(border => @on_page([border.line.from, border.line.to])))
}

// The lines are numbered in the file's own coordinates.
fn Plan.grid(self, origin: Point) -> List<Html> {
  step = svg.round_step(100.0 / @frame.scale)
  low = @frame.ground.low.plus(origin)
  high = @frame.ground.high.plus(origin)
  corner = @frame.page().high
  var drawn = List<Html>()
  for east in svg.ticks(low.x, high.x, step) {
    x = (F64(east) - low.x) * @frame.scale
    drawn.push(svg.path("grid", [at(x, 0.0), at(x, corner.y)]))
    drawn.push(svg.text("axis centred", at(x, corner.y + 14.0), "{east}"))
  }

  for north in svg.ticks(low.y, high.y, step) {
    y = (high.y - F64(north)) * @frame.scale
    drawn.push(svg.path("grid", [at(0.0, y), at(corner.x, y)]))
    drawn.push(svg.text("axis right", at(-5.0, y + 3.5), "{north}"))
  }

  drawn
}

fn Plan.footer(self, unit: Str) -> List<Html> {
  length = svg.round_step(100.0 / @frame.scale)
  end = F64(length) * @frame.scale
  y = @frame.page().high.y + 40.0
  [
    svg.path("rule", [at(0.0, y - 7.0), at(0.0, y), at(end, y), at(end, y - 7.0)]),
    svg.text("", at(end + 8.0, y), "{length.with_commas()} {unit}"),
    svg.text("note right", at(frame.width, y), "Contours every {@interval} {unit}. North is up."),
  ]
}
