// How much room words take. The viewer chooses the font, so each width is a generous estimate.
import markup
import ./geometry { Point, at }
import ./svg

// The fonts that words are measured in.
pub type Font = body | axis | name

const body_size = size_in_stylesheet(`text { font: `)
const axis_size = size_in_stylesheet(`.axis { font-size: `)
const name_size = size_in_stylesheet(`.name { font-size: `)

// The number of pixels that follows these words in style.html, where every font's size is set.
fn size_in_stylesheet(start: Str) -> F64 {
  rest = svg.stylesheet.text().cut_text(start).1 else panic("style.html has that rule")
  rest.cut_text("px").0.to_float() else panic("style.html gives sizes in pixels")
}

// An obstacle's name is measured a little larger than it's set, which leaves it room to spare.
table measured_size(font: Font) -> F64 {
  :body => body_size
  :axis => axis_size
  :name => name_size + 0.4
}

// At least a letter's width, even in bold, as a multiple of the font's size.
table ems(char: Char) -> F64 {
  ' ' or '.' or ',' or 'i' or 'j' or 'l' => 0.28
  'f' or 't' or 'r' or 'I' or ':' or '/' => 0.39
  'm' or 'w' or 'M' or 'W' or '%' or '@' => 1.02
  'A'..='Z' or '&'                       => 0.78
  '!'..='~'                              => 0.62
  else                                   => 1.25
}

fn greatest_width(words: Str, font: Font) -> F64 {
  in_body_font = words.char_list().sum(char => ems(char)) * body_size
  in_body_font * (measured_size(font) / body_size)
}

// Words whose baselines are this far apart don't touch, even with their white outlines.
pub const line_height: F64 = 15.0

// The room that a label keeps to itself. It has a least width for its length, which gives it a
// margin unless its letters are wide.
pub fn label_size(words: Str) -> Point {
  least = F64(words.char_count()) * 6.5 + 8.0
  at(max(greatest_width(words, :body), least), 16.0)
}

// Words that might be wider than `room` are squeezed toward their place, so that none is cut off.
pub fn fitted(style: Str, place: Point, words: Str, room: F64, font: Font = :body) -> Html {
  width = greatest_width(words, font)
  if width <= room { return svg.text(style, place, words) }
  svg.squeezed(place, room / width, svg.text(style, at(0.0, 0.0), words))
}
