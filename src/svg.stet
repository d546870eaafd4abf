// What the map and the side views share. On the page, y runs down.
import markup
import ./geometry { Point, Window }
import ./verdicts { Verdict }

pub const stylesheet: Html = embed "style.html"

pub fn pixels(number: F64) -> Text { number.to_fixed(2).without_trailing_zeros() }

// With one decimal place, or as many more as it takes to show `count` figures.
pub fn to_figures(number: F64, count: Int) -> Text {
  leading = number.log10().floor().to_int() else panic("a scale is positive")
  number.to_fixed(max(count - 1 - leading, 1))
}

pub fn polyline(points: [Point]) -> Text {
  "M" + points.map(point => "{pixels(point.x)} {pixels(point.y)}").join("L")
}

pub fn path(style: Str, points: [Point]) -> Html { paths(style, [copy points]) }

pub fn paths(style: Str, lines: [List<Point>]) -> Html {
  "<path class='{style}' d='{lines.map(line => polyline(line)).join("")}'/>\n"
}

pub fn rectangle(style: Str, box: Window) -> Html {
  size = box.size()
  "<rect class='{style}' x='{pixels(box.low.x)}' y='{pixels(box.low.y)}' width='{pixels(size.x)}' height='{pixels(size.y)}'/>\n"
}

pub fn circle(style: Str, centre: Point, radius: F64, title: Str) -> Html {
  "<circle class='{style}' cx='{pixels(centre.x)}' cy='{pixels(centre.y)}' r='{pixels(radius)}'><title>{title}</title></circle>\n"
}

// Its arc runs clockwise through the points of `rim`, which are less than half a turn apart.
pub fn sector(style: Str, centre: Point, radius: F64, rim: [Point], title: Str) -> Html {
  size = pixels(radius)
  arcs = rim[1..].map(end => "A{size} {size} 0 0 1 {pixels(end.x)} {pixels(end.y)}").join("")
  "<path class='{style}' d='{polyline([centre, rim[0]])}{arcs}Z'><title>{title}</title></path>\n"
}

// Shows only what's between the origin and `corner`.
pub fn clipped(corner: Point, content: [Html]) -> Html {
  "<svg width='{pixels(corner.x)}' height='{pixels(corner.y)}' overflow='hidden'>\n{content}</svg>\n"
}

// `place` is on the text's baseline.
pub fn text(style: Str, place: Point, words: Str) -> Html {
  "<text class='{style}' x='{pixels(place.x)}' y='{pixels(place.y)}'>{words}</text>\n"
}

pub fn group(offset: Point, content: [Html]) -> Html {
  "<g transform='translate({pixels(offset.x)} {pixels(offset.y)})'>\n{content}</g>\n"
}

// Moves the content's origin to `place`, and points its x axis in `direction`.
pub fn turned(place: Point, direction: Point, content: Html) -> Html {
  degrees = direction.y.atan2(direction.x).to_degrees().to_fixed(1)
  "<g transform='translate({pixels(place.x)} {pixels(place.y)}) rotate({degrees})'>{content}</g>\n"
}

// Moves the content's origin to `place`, and narrows it to this fraction of its width.
pub fn squeezed(place: Point, fraction: F64, content: Html) -> Html {
  scale = to_figures(fraction, 3)
  "<g transform='translate({pixels(place.x)} {pixels(place.y)}) scale({scale} 1)'>{content}</g>\n"
}

// The style that gives a surface its colour. style.html has one for each of these numbers.
pub fn tint(surface: Size) -> Text { "tint{surface % 12}" }

pub fn verdict_style(verdict: Verdict) -> Str {
  match verdict {
    :clear(_) => "clear"
    :too_tall(_, _) => "tall"
    :outside => "outside"
  }
}

// The least of 1, 2, 5, 10, 20 and so on that's at least `least`.
pub fn round_step(least: F64) -> Int {
  var power = 1
  loop {
    for factor in [1, 2, 5] {
      if F64(factor * power) >= least { return factor * power }
    }

    power *= 10
  }
}

// The multiples of `step` from `low` to `high`.
pub fn ticks(low: F64, high: F64, step: Int) -> List<Int> {
  first = (low / F64(step)).ceil().to_int() else panic("the file's ranges limit an axis")
  var marks = List<Int>()
  while F64((first + marks.size) * step) <= high { marks.push((first + marks.size) * step) }
  marks
}
