// Lays the whole drawing out on one page, from top to bottom.
import markup
import ./airfield { Airfield, Finding }
import ./frame { Frame }
import ./geometry { Window }
import ./plan
import ./report
import ./svg { at }

const style: Html = embed "style.html"
const margin: F64 = 70.0

data Page { parts: List<Html> = [], height: F64 = 30.0 }

fn Page.add(edit self, content: [Html], height: F64) {
  @parts.push(svg.group(at(margin, @height), content))
  @height += height
}

fn Page.add_heading(edit self, words: Str) {
  @add([svg.text("heading", at(0.0, 24.0), words)], 36.0)
}

fn Page.add_map(edit self, field: Airfield, view: Frame, interval: Int?) {
  @add(plan.survey(field, view, interval).draw(field), view.page().high.y + plan.footer_height)
}

pub fn draw(field: Airfield, findings: [Finding], interval: Int?) -> Text {
  var page = Page {}
  page.add(title(field, findings), 76.0)
  whole = frame.overview(field)
  page.add_heading("All surfaces")
  page.add_map(field, whole, interval)
  if frame.close_up(field, whole) is some(near) {
    page.add_heading("Near the runways")
    page.add_map(field, near, interval)
  }

  size = at(frame.width + 2.0 * margin, page.height + 30.0)
  width = svg.pixels(size.x)
  height = svg.pixels(size.y)
  paper = svg.rectangle("paper", Window { low: at(0.0, 0.0), high: size })
  document: Html = """
    <svg xmlns="http://www.w3.org/2000/svg" width="{width}" height="{height}" viewBox="0 0 {width} {height}">
    {style}{paper}{page.parts}</svg>

    """
  document.xml()
}

fn title(field: Airfield, findings: [Finding]) -> List<Html> {
  [
    svg.text("title", at(0.0, 26.0), "{field.name}: height limits"),
    svg.text(
      "note",
      at(0.0, 48.0),
      "Contours give the elevation, in {field.unit.name}, that nothing may rise above. Take off the ground's elevation to get the allowed height.",
    ),
    svg.text("note", at(0.0, 66.0), "{report.summary(findings)}."),
  ]
}
