// Finds room on a map for labels, so that they don't cover each other. The first to ask is served
// first.
import ./geometry { Point, Window, at }

pub type Room { page: Window, taken: List<Window> = [] }

pub fn Room.new(page: Window) -> Room { Room { page } }

fn overlap(one: Window, other: Window) -> Bool {
  one.low.x < other.high.x
    and other.low.x < one.high.x
    and one.low.y < other.high.y
    and other.low.y < one.high.y
}

// Takes the box if it's free and on the page.
pub fn Room.reserve(edit self, box: Window) -> Bool {
  if not @page.has(box.low) or not @page.has(box.high) { return false }
  if @taken.any(other => overlap(box, other)) { return false }
  @taken.push(box)
  true
}

// Takes the nearest free box around `anchor`, and returns its centre.
pub fn Room.reserve_near(edit self, anchor: Point, size: Point) -> Point? {
  for reach in [22.0, 38.0, 56.0, 80.0] {
    for degrees in [-60, -120, 60, 120, -90, 90, -30, -150, 30, 150, 0, 180] {
      angle = F64(degrees).to_radians()
      centre = anchor.plus(at(angle.cos(), angle.sin()).times(reach))
      if @reserve(Window.centred(centre, size)) { return centre }
    }
  }

  none
}

// `direction` has length 1, and never points left, so text that follows it isn't upside down.
pub data Turned { centre: Point, direction: Point }

// Takes room for labels that are spread along a path, and lie along it.
pub fn Room.reserve_along(edit self, path: [Point], size: Point) -> List<Turned> {
  var length: F64 = 0.0, spots = List<Turned>()
  for index in 1..path.size { length += path[index - 1].distance(path[index]) }
  if length < size.x { return spots }

  count = (length / 700.0).ceil().to_int() else panic("a path on the page has a length")
  for stretch in 0..count {
    for fraction in [0.5, 0.35, 0.65, 0.2, 0.8] {
      spot = along(path, (F64(stretch) + fraction) * length / F64(count))
      (across, down) = (spot.direction.x, spot.direction.y.abs())
      box = at(size.x * across + size.y * down, size.x * down + size.y * across)
      if not @reserve(Window.centred(spot.centre, box)) { continue }
      spots.push(spot)
      break
    }
  }

  spots
}

fn along(path: [Point], distance: F64) -> Turned {
  var left = distance
  for index in 1..path.size {
    run = path[index].minus(path[index - 1])
    if left < run.length() {
      centre = path[index - 1].plus(run.unit().times(left))
      return Turned { centre, direction: run.unit().times(if run.x < 0.0 { -1.0 } else { 1.0 }) }
    }

    left -= run.length()
  }

  panic("the distance is less than the path's length")
}
