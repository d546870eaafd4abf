// Measures the maps on a finished sheet by their own grid, and compares what a reader would find
// there with the file and the plain model.
import json
import random
import ./form { Form }
import ./geometry { Point }
import ./measures { Coordinate, float }
import ./printout { Panel, Ruler, blur, number }
import ./reading
import ./samples { marlow }
import ./sheet

data Chart { panel: Panel, east: Ruler, north: Ruler }

// The eastings give the scale. It has to hold for the northings too, with north up.
fn Chart.new(take panel: Panel) -> Chart {
  east = Ruler.through(panel.bottom_ticks("path.grid"))
  (value, pixel) = panel.left_ticks()[0]
  Chart { panel, east, north: Ruler { value, pixel, scale: -east.scale } }
}

fn Chart.to_paper(self, x: Coordinate, y: Coordinate) -> Point {
  Point { x: @east.to_pixel(float(x)), y: @north.to_pixel(float(y)) }
}

// The overview is the first chart, and any close-up is the second.
data Drawn { written: Form, sheet: Panel, charts: List<Chart> }

fn Drawn.new(source: Str, interval: Int? = none) -> Drawn {
  field = reading.read_airfield(source) catch e { panic("{e.message}") }
  written = json.decode<Form>(source) catch e { panic("{e}") }
  whole = printout.read(sheet.draw(field, field.findings(), interval))
  Drawn { written, sheet: whole, charts: whole.around_each("path.runway").map(map => Chart(map)) }
}

fn Drawn.unit(self) -> Str {
  if @written.unit == :feet { "ft" } else { "m" }
}

fn Drawn.check(self) {
  for chart in @charts {
    @check_scale(chart)
    @check_runways(chart)
    @check_obstacles(chart)
  }

  @check_close_up()
}

fn Drawn.check_scale(self, chart: Chart) {
  expect chart.east.scale > 0.0
  expect chart.east.fits(chart.panel.bottom_ticks("path.grid"))
  expect chart.north.fits(chart.panel.left_ticks())

  bar = chart.panel.only("path.rule")
  (length, unit) = chart.panel.after(bar).words.cut(' ')
  expect bar.box().size().x.is_near(number(length) * chart.east.scale, blur)
  expect unit == @unit()
}

// The grid puts each runway's ends at the file's coordinates, and an end's name is at that end.
fn Drawn.check_runways(self, chart: Chart) {
  lines = chart.panel.only("path.runway").lines
  expect lines.size == @written.runways.size
  for index, runway in @written.runways {
    for side, end in runway.ends {
      spot = chart.to_paper(end.x, end.y)
      expect lines[index][side].distance(spot) <= blur
      for name in chart.panel.all("text.key").filter(key => key.words == end.name) {
        expect name.place().distance(spot)
          < min(20.0, name.place().distance(lines[index][1 - side]))
      }
    }
  }
}

// Each obstacle on the map has one dot, at its coordinates, and a line from there to its number.
fn Drawn.check_obstacles(self, chart: Chart) {
  frame = chart.panel.only("rect.frame").box()
  for index, obstacle in @written.obstacles {
    spot = chart.to_paper(obstacle.x, obstacle.y)
    dots = chart.panel.all("circle.dot").filter(dot => dot.words == "{index + 1}. {obstacle.name}")
    badges = chart.panel.all("text.number").filter(badge => badge.words == "{index + 1}")
    if frame.padded(-0.000_1).has(spot) { expect dots.size == 1 }
    if not frame.padded(0.000_1).has(spot) { expect dots.is_empty() }
    expect badges.size <= dots.size
    expect dots.all(dot => dot.place().distance(spot) <= blur)
    expect badges.all(badge => chart.subject(badge).distance(spot) <= blur)
  }
}

// The point that a label is about, which is where its line leads, or else where it stands.
fn Chart.subject(self, label: printout.Mark) -> Point {
  for leader in @panel.all("path.leader") {
    if leader.lines[0][1].distance(label.place()) <= blur { return leader.place() }
  }

  label.place()
}

// The dashed box on the overview is the ground that the close-up shows.
fn Drawn.check_close_up(self) {
  boxes = @sheet.all("rect.detail")
  expect boxes.size == @charts.size - 1
  [whole, near] = @charts else return
  expect near.east.scale >= whole.east.scale * 1.499
  for index, corner in near.panel.only("rect.frame").lines[0] {
    spot = Point {
      x: whole.east.to_pixel(near.east.to_value(corner.x)),
      y: whole.north.to_pixel(near.north.to_value(corner.y)),
    }

    shown = whole.panel.only("rect.frame").box().nearest(spot)
    expect boxes[0].lines[0][index].distance(shown) <= blur
  }
}

test "the example's maps read true" {
  drawn = Drawn(marlow)
  drawn.check()

  // The checks pass over a label that's left out, so this says which ones have to be there.
  [whole, near] = drawn.charts else panic("the example has a close-up")
  expect whole.panel.all("text.number").map(badge => badge.words) == ["1", "2", "3", "4", "5", "6"]
  for name in ["08", "26", "14", "32"] {
    expect near.panel.all("text.key").count(key => key.words == name) == 1
  }
}

test "any airfield's maps read true" (seed: u32) {
  set_time_limit(120s)
  var rng = random.new(seed)
  Drawn(samples.with_obstacles(edit rng, 3)).check()
}
