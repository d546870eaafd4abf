// Reads a finished sheet back from its SVG, for tests that measure it as a person would. It knows
// nothing of how the sheet was laid out.
import math { tau }
import ./geometry { Point, Segment, Window }

// One shape or piece of text, with its place on the paper.
pub data Mark {
  tag: Text,
  styles: List<Text>,
  words: Text,  // a text's own, or a shape's title

  // A path's lines, a rectangle's corners, a circle's centre and then its rim, or the point that a
  // text is anchored at, halfway up its letters.
  lines: List<List<Point>>,
  groups: List<Int>,   // those that it's in, outermost first
  squeeze: F64 = 1.0,  // a text's width, as a fraction of its natural one
}

pub fn Mark.place(self) -> Point { @lines[0][0] }
pub fn Mark.box(self) -> Window { Window.around(@lines.flat_map(line => line)) }

// Whether it matches a selector such as "text.axis.right".
pub fn Mark.matches(self, selector: Str) -> Bool {
  selector.split('.').all(part => part == @tag or @styles.any(style => style == part))
}

// How far a point is from the nearest of its lines.
pub fn Mark.distance(self, point: Point) -> F64 {
  var nearest = F64.infinity()
  for line in @lines {
    for index in 1..line.size {
      nearest = min(nearest, Segment { from: line[index - 1], to: line[index] }.distance(point))
    }
  }

  nearest
}

// Whether a point is inside its outlines, which don't overlap, or on one. They're stroked, which
// covers the cracks that rounding leaves between them.
pub fn Mark.paints(self, point: Point) -> Bool {
  var is_inside = false
  for line in @lines {
    for index, from in line {
      to = line[(index + 1) % line.size]
      if (from.y > point.y) == (to.y > point.y) { continue }
      if point.x < from.toward(to, (point.y - from.y) / (to.y - from.y)).x {
        is_inside = not is_inside
      }
    }
  }

  is_inside or @distance(point) <= blur
}

// The whole sheet, or one group in it, such as a map.
pub data Panel { marks: List<Mark>, stylesheet: Text }

pub fn Panel.all(self, selector: Str) -> List<Mark> {
  @marks.filter(mark => mark.matches(selector))
}

pub fn Panel.only(self, selector: Str) -> Mark {
  [mark] = @all(selector) else panic("there should be one {selector}")
  mark
}

// The group around each mark that matches.
pub fn Panel.around_each(self, selector: Str) -> List<Panel> {
  @all(selector).map(found => {
    group = found.groups[found.groups.size - 1]
    Panel { marks: @marks.filter(mark => mark.groups.has(group)), stylesheet: @stylesheet }
  })
}

// The mark that's drawn next, as a number is after its grid line.
pub fn Panel.after(self, mark: Mark) -> Mark {
  @marks[(@marks.find(mark) else panic("it's in the panel")) + 1]
}

pub fn Panel.colour(self, mark: Mark) -> Text {
  colours = mark.styles.filter_map(style => between(@stylesheet, ".{style} \{ color: ", " }"))
  [colour] = colours else panic("a mark should have one colour")
  colour
}

pub data Entry { letter: Text, name: Text, colour: Text, governs: Bool }

pub fn Panel.legend(self) -> List<Entry> {
  @around_each("rect.area").map(entry => {
    [swatch, letter, meaning] = entry.marks else panic("an entry is a swatch, a letter and a name")
    name = meaning.words.trim_suffix(" (governs no area)")
    Entry { letter: letter.words, name, colour: @colour(swatch), governs: name == meaning.words }
  })
}

// The sample that the legend gives this meaning.
pub fn Panel.symbol(self, meaning: Str) -> Mark {
  words = @marks.first_where(mark => mark.words == meaning) else panic("there's no {meaning}")
  @marks.first_where(mark => mark.groups == words.groups) else panic("the words are in their group")
}

// What comes after the first `start`, and before the next `end`.
pub fn between(text: Str, start: Str, end: Str) -> Text? {
  copy (try text.cut_text(start).1).cut_text(end).0
}

pub fn number(text: Str) -> F64 {
  text.replace(",", "").to_float() else panic("{text} should be a number")
}

data Group { id: Int, offset: Point, angle: F64, squeeze: F64 }

pub fn read(drawing: Str) -> Panel {
  (stylesheet, some(body)) = drawing.cut_text("</style>") else panic("a sheet has a style")
  var marks = List<Mark>(), open = List<Group>()
  for id, piece in body.split('<').list() {
    (element, some(after)) = piece.cut('>') else continue
    words = after.trim_suffix("\n").replace("&#39;", "'")
    match element.cut(' ').0 {
      "g" => open.push(Group {
        id,
        offset: point(between(element, "translate(", ")") else "0 0"),
        angle: number(between(element, "rotate(", ")") else "0").to_radians(),
        squeeze: number(between(element, "scale(", " 1)") else "1"),
      })
      "/g" => _ = open.pop()
      "svg" => marks.push(Mark {
        tag: "svg",
        styles: [],
        words,
        lines: [
          [Point { x: 0.0, y: 0.0 }, pair(element, "width", "height")].map(
            corner => on_paper(corner, open)
          ),
        ],
        groups: open.map(group => group.id),
      })
      "title" => marks[marks.size - 1].words = words
      "/title" | "/text" | "/path" | "/circle" | "/svg" => {}
      tag => marks.push(Mark {
        tag,
        styles: attribute(element, "class").words().map(style => copy style),
        words,
        lines: outline(tag, element).map(line => line.map(corner => on_paper(corner, open))),
        groups: open.map(group => group.id),
        squeeze: open.last()?.squeeze else 1.0,
      })
    }
  }

  Panel { marks, stylesheet }
}

fn attribute(element: Str, name: Str) -> Text {
  between(element, " {name}='", "'") else panic("{element} should have {name}")
}

fn point(text: Str) -> Point {
  (x, some(y)) = text.cut(' ') else panic("{text} should be a point")
  Point { x: number(x), y: number(y) }
}

fn pair(element: Str, x: Str, y: Str) -> Point {
  Point { x: number(attribute(element, x)), y: number(attribute(element, y)) }
}

fn outline(tag: Str, element: Str) -> List<List<Point>> {
  match tag {
    "circle" => {
      centre = pair(element, "cx", "cy")
      start = centre.plus(Point { x: number(attribute(element, "r")), y: 0.0 })
      [[centre], [start] + turning(centre, start, tau)]
    }
    "text" => [[pair(element, "x", "y").minus(Point { x: 0.0, y: 4.0 })]]
    "rect" => {
      low = pair(element, "x", "y")
      [Window { low, high: low.plus(pair(element, "width", "height")) }.corners()]
    }
    "path" => attribute(element, "d").split('M').list()[1..].map(line => {
      parts = line.trim_suffix("Z").split('A').list()
      var corners = parts[0].split('L').map(corner => point(corner))
      for part in parts[1..] { corners.append(arc(corners[corners.size - 1], part)) }
      if line.ends_with("Z") { corners + [corners[0]] } else { corners }
    })
    else => panic("a sheet has no {tag}")
  }
}

// Points along an arc of less than half a turn, clockwise on the paper, without its start.
fn arc(start: Point, figures: Str) -> List<Point> {
  (radii, some(place)) =
    figures.cut_text(" 0 0 1 ") else panic("{figures} should be a short clockwise arc")
  radius = point(radii).x
  expect point(radii).y == radius
  end = point(place)
  half = start.distance(end) / 2.0
  if not 0.0 < half < radius { return [end] }
  inward = end.minus(start).turned_left().unit()
  centre = start.toward(end, 0.5).plus(inward.times((radius * radius - half * half).sqrt()))
  turning(centre, start, 2.0 * (half / radius).asin())
}

fn turning(centre: Point, start: Point, whole: F64) -> List<Point> {
  spoke = start.minus(centre)
  List.filled_by(36, step => {
    angle = whole * F64(step + 1) / 36.0
    centre.plus(spoke.times(angle.cos())).plus(spoke.turned_left().times(angle.sin()))
  })
}

fn on_paper(local: Point, groups: [Group]) -> Point {
  var moved = local
  for group in reverse groups {
    if group.angle != 0.0 {
      moved = moved.times(group.angle.cos()).plus(moved.turned_left().times(group.angle.sin()))
    }

    moved = moved.plus(group.offset)
  }

  moved
}

// The SVG rounds to hundredths of a pixel, both for a mark and for the axis that it's measured by.
pub const blur: F64 = 0.05

// One numbered axis. `scale` is in pixels for each unit, and is negative if the numbers run up.
pub data Ruler { value: F64, pixel: F64, scale: F64 }

pub fn Ruler.to_pixel(self, value: F64) -> F64 { @pixel + (value - @value) * @scale }
pub fn Ruler.to_value(self, pixel: F64) -> F64 { @value + (pixel - @pixel) / @scale }

// Each tick is a number and the pixel of its line.
pub fn Ruler.through(ticks: [(F64, F64)]) -> Ruler {
  [first, .., last] = ticks else panic("an axis should have two numbers")
  Ruler { value: first.0, pixel: first.1, scale: (last.1 - first.1) / (last.0 - first.0) }
}

pub fn Ruler.fits(self, ticks: [(F64, F64)]) -> Bool {
  ticks.all(((value, pixel)) => @to_pixel(value).is_near(pixel, blur))
}

// The numbers along the bottom, each with the x of the upright `line` that it stands under.
pub fn Panel.bottom_ticks(self, line: Str) -> List<(F64, F64)> {
  upright = @all(line).filter(mark => mark.box().size().x == 0.0).map(mark => mark.place().x)
  @all("text.axis.centred").map(mark => (number(mark.words), beside(upright, mark.place().x)))
}

// The numbers up the left side, each with the y of the grid line that it stands beside.
pub fn Panel.left_ticks(self) -> List<(F64, F64)> {
  level = @all("path.grid").filter(mark => mark.box().size().y == 0.0).map(mark => mark.place().y)
  @all("text.axis.right").map(mark => (number(mark.words), beside(level, mark.place().y)))
}

fn beside(lines: [F64], pixel: F64) -> F64 {
  lines.first_where(line => line.is_near(pixel, 1.0)) else panic("a number should be at its line")
}
