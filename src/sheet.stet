// Lays the whole drawing out on one page, from top to bottom.
import markup
import ./airfield { Airfield, Finding }
import ./figures { Units }
import ./frame
import ./geometry { Window, at }
import ./lettering
import ./plan { Plan }
import ./report
import ./side_view
import ./svg
import ./typography { label_size }

const margin: F64 = 70.0

data Page { parts: List<Html> = [], height: F64 = 30.0 }

fn Page.add(edit self, content: [Html], height: F64) {
  @parts.push(svg.group(at(margin, @height), content))
  @height += height
}

fn Page.add_heading(edit self, words: Str) {
  @add([svg.text("heading", at(0.0, 24.0), words)], 36.0)
}

fn Page.add_map(edit self, map: Plan, field: Airfield, findings: [Finding], detail: Window?) {
  content = map.draw(field, findings) + lettering.label(map, field, findings, detail)
  @add(content, map.frame.page().high.y + plan.footer_height)
}

fn Page.add_side_views(edit self, field: Airfield, findings: [Finding], units: Units) {
  if findings.is_empty() { return }
  @add_heading("Side views")
  explanation =
    "Coloured air must stay clear. A dashed line is a surface that a lower one overrules."
  @add([svg.text("note", at(0.0, 8.0), explanation)], 26.0)
  views = List.filled_by(findings.size, index => {
    corner = at(F64(index % 2) * (side_view.size.x + 30.0), 0.0)
    svg.group(corner, side_view.draw(field, index, findings[index], units))
  })

  for row in views.chunks(2) { @add(row, side_view.size.y) }
}

// Each entry is a sample and its meaning.
fn Page.add_legend(edit self, entries: [(List<Html>, Text)]) {
  widest = entries.map(entry => label_size(entry.1).x).max() else return
  columns = (frame.width / (widest + 44.0)).to_int_clamped(1, 6)
  for row in entries.chunks(columns) {
    var content = List<Html>()
    for column, (sample, meaning) in row {
      corner = at(F64(column) * frame.width / F64(columns), 0.0)
      content.push(svg.group(corner, sample + [svg.text("", at(36.0, 13.0), meaning)]))
    }

    @add(content, 24.0)
  }
}

const swatch = Window { low: at(0.0, 0.0), high: at(28.0, 18.0) }

fn surface_legend(field: Airfield, map: Plan) -> List<(List<Html>, Text)> {
  governing = Set.of(map.lowest.cells.map(cell => cell.roof.surface))
  List.filled_by(field.surfaces.size, surface => {
    sample: List<Html> = [
      svg.rectangle("area {svg.tint(surface)}", swatch),
      svg.text("centred", at(14.0, 13.0), lettering.letter(surface)),
    ]

    remark = if governing.has(surface) { "" } else { " (governs no area)" }
    (sample, field.surfaces[surface].name + remark)
  })
}

fn symbol_legend() -> List<(List<Html>, Text)> {
  line = [at(0.0, 9.0), at(28.0, 9.0)]
  [
    ([svg.path("contour", line)], "Contour"),
    ([svg.path("border", line)], "Surfaces meet or level off"),
    ([svg.path("step", line)], "Limit jumps or ends"),
    (lettering.badge("clear", swatch.centre(), "#"), "Clear"),
    (lettering.badge("tall", swatch.centre(), "#"), "Too tall"),
    (lettering.badge("outside", swatch.centre(), "#"), "Outside all surfaces"),
  ]
}

fn swing_legend(field: Airfield) -> List<(List<Html>, Text)> {
  if field.obstacles.all(obstacle => obstacle.jib is none) { return [] }
  sample = svg.circle("swing", swatch.centre(), 8.0, "Swing")
  [([sample], "The swing of a crane's jib, to scale and in its verdict's colour")]
}

// Fails if the interval is too fine. The overview comes first and shows every surface whole, so the
// smallest interval that it accepts does for the close-up too.
pub fn draw(field: Airfield, findings: [Finding], interval: Int?, units: Units) -> Text {
  var page = Page {}
  page.add(title(field, findings), 76.0)
  whole = plan.survey(field, frame.overview(field), interval)
  close_up = frame.close_up(field, whole.frame)
  page.add_heading("All surfaces")
  page.add_map(whole, field, findings, close_up.map(near => near.ground))
  page.add_legend(surface_legend(field, whole))
  page.add_legend(symbol_legend())
  page.add_legend(swing_legend(field))
  if close_up is some(near) {
    page.add_heading("Near the runways (the dashed box above)")
    page.add_map(plan.survey(field, near, interval), field, findings, none)
  }

  page.add_side_views(field, findings, units)
  size = at(frame.width + 2.0 * margin, page.height + 30.0)
  width = svg.pixels(size.x)
  height = svg.pixels(size.y)
  paper = svg.rectangle("paper", Window { low: at(0.0, 0.0), high: size })
  document: Html = """
    <svg xmlns="http://www.w3.org/2000/svg" width="{width}" height="{height}" viewBox="0 0 {width} {height}">
    {svg.stylesheet}{paper}{page.parts}</svg>

    """
  document.xml()
}

fn title(field: Airfield, findings: [Finding]) -> List<Html> {
  [
    svg.text("title", at(0.0, 26.0), "{field.name}: height limits"),
    svg.text(
      "note",
      at(0.0, 48.0),
      "Contours give the elevation, in {field.unit.name}, that nothing may rise above. Take off the ground's elevation to get the allowed height.",
    ),
    svg.text("note", at(0.0, 66.0), "{report.summary(findings)}."),
  ]
}
