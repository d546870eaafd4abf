// Measures the words of a finished sheet as Arial sets them. It checks the program's own estimate
// of their widths, so it shares nothing with that.
import ./geometry { Point, Window }
import ./printout { Mark }

// From the space to the tilde, in thousandths of the font's size.
const plain_widths = [
  278, 278, 355, 556, 556, 889, 667, 191, 333, 333, 389, 584, 278, 333, 278, 278, 556, 556, 556,
  556, 556, 556, 556, 556, 556, 556, 278, 278, 584, 584, 584, 556, 1015, 667, 667, 722, 722, 667,
  611, 778, 722, 278, 500, 667, 556, 833, 722, 778, 667, 778, 722, 667, 611, 722, 667, 944, 667,
  667, 611, 278, 278, 278, 469, 556, 333, 556, 556, 500, 556, 556, 278, 556, 556, 222, 222, 500,
  222, 833, 556, 556, 556, 556, 333, 500, 278, 556, 500, 722, 500, 500, 500, 334, 260, 334, 584,
]

const bold_widths = [
  278, 333, 474, 556, 556, 889, 722, 238, 333, 333, 389, 584, 278, 333, 278, 278, 556, 556, 556,
  556, 556, 556, 556, 556, 556, 556, 333, 333, 584, 584, 584, 611, 975, 722, 722, 722, 722, 667,
  611, 778, 722, 278, 556, 722, 611, 833, 722, 778, 667, 778, 722, 667, 611, 722, 667, 944, 667,
  667, 611, 333, 278, 333, 584, 556, 333, 556, 611, 556, 611, 556, 333, 611, 611, 278, 278, 556,
  278, 889, 611, 611, 611, 611, 389, 556, 333, 611, 556, 778, 556, 556, 500, 389, 280, 389, 584,
]

// The paper that a text's letters cover. A Chinese character is square.
pub fn inked(text: Mark) -> Window {
  is_small = text.matches("axis") or text.matches("elevation")
  font = if text.matches("name") { 14.0 } else if is_small { 10.0 } else { 12.0 }
  is_bold = ["name", "number", "outcome", "key"].any(style => text.matches(style))
  widths = if is_bold { bold_widths } else { plain_widths }
  thousandths = text.words.char_list().sum(char => widths.get(Int(char) - 32) else 1000)
  width = F64(thousandths) / 1000.0 * font * text.squeeze
  before = if text.matches("right") { 1.0 } else if text.matches("centred") { 0.5 } else { 0.0 }
  low = text.place().plus(Point { x: -width * before, y: 4.0 - 0.8 * font })
  Window { low, high: low.plus(Point { x: width, y: font }) }
}

fn is_before(one: Window, other: Window) -> Bool {
  one.high.x <= other.low.x or one.high.y <= other.low.y
}

// The words of each pair of texts that overlap.
pub fn clashes(texts: [Mark]) -> List<(Text, Text)> {
  boxes = texts.map(text => inked(text))
  var found = List<(Text, Text)>()
  for later, box in boxes {
    for earlier, other in boxes[..later] {
      if is_before(box, other) or is_before(other, box) { continue }
      found.push((texts[earlier].words, texts[later].words))
    }
  }

  found
}
