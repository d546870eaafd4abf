// What the map and the side views share. On the page, y runs down.
import markup
import ./geometry { Point, Window }

pub fn at(x: F64, y: F64) -> Point { Point { x, y } }

pub fn pixels(number: F64) -> Text { number.to_fixed(2).without_trailing_zeros() }

pub fn polyline(points: [Point]) -> Text {
  "M" + points.map(point => "{pixels(point.x)} {pixels(point.y)}").join("L")
}

pub fn path(style: Str, points: [Point]) -> Html { paths(style, [copy points]) }

pub fn paths(style: Str, lines: [List<Point>]) -> Html {
  "<path class='{style}' d='{lines.map(line => polyline(line)).join("")}'/>\n"
}

pub fn rectangle(style: Str, box: Window) -> Html {
  size = box.size()
  "<rect class='{style}' x='{pixels(box.low.x)}' y='{pixels(box.low.y)}' width='{pixels(size.x)}' height='{pixels(size.y)}'/>\n"
}

// `place` is on the text's baseline.
pub fn text(style: Str, place: Point, words: Str) -> Html {
  "<text class='{style}' x='{pixels(place.x)}' y='{pixels(place.y)}'>{words}</text>\n"
}

pub fn group(offset: Point, content: [Html]) -> Html {
  "<g transform='translate({pixels(offset.x)} {pixels(offset.y)})'>\n{content}</g>\n"
}

// Moves the content's origin to `place`, and points its x axis in `direction`.
pub fn turned(place: Point, direction: Point, content: Html) -> Html {
  degrees = direction.y.atan2(direction.x).to_degrees().to_fixed(1)
  "<g transform='translate({pixels(place.x)} {pixels(place.y)}) rotate({degrees})'>{content}</g>\n"
}

// The style that gives a surface its colour. style.html has one for each of these numbers.
pub fn tint(surface: Size) -> Text { "tint{surface % 12}" }

// The least of 1, 2, 5, 10, 20 and so on that's at least `least`.
pub fn round_step(least: F64) -> Int {
  var power = 1
  loop {
    for factor in [1, 2, 5] {
      if F64(factor * power) >= least { return factor * power }
    }

    power *= 10
  }
}

// The multiples of `step` from `low` to `high`.
pub fn ticks(low: F64, high: F64, step: Int) -> List<Int> {
  first = (low / F64(step)).ceil().to_int() else panic("the file's ranges limit an axis")
  var marks = List<Int>()
  while F64((first + marks.size) * step) <= high { marks.push((first + marks.size) * step) }
  marks
}
