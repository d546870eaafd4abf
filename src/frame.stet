// Chooses which ground each map shows, and at what scale.
import ./airfield { Airfield }
import ./geometry { Point, Window, at }

pub const width: F64 = 1120.0
const min_height: F64 = 360.0
const max_height: F64 = 800.0

// The scale is in pixels for each unit, and is the same in both directions.
pub data Frame { ground: Window, scale: F64 }

fn Frame.fitting(needed: Window) -> Frame {
  scale = min(width / max(needed.size().x, 1.0), max_height / max(needed.size().y, 1.0))
  size = at(width, max(needed.size().y * scale, min_height))
  Frame { ground: Window.centred(needed.centre(), size.times(1.0 / scale)), scale }
}

pub fn Frame.page(self) -> Window {
  Window { low: at(0.0, 0.0), high: @ground.size().times(@scale) }
}

pub fn Frame.to_page(self, place: Point) -> Point {
  at(place.x - @ground.low.x, @ground.high.y - place.y).times(@scale)
}

// The ranges of the file's numbers keep every surface inside this.
const world = Window { low: at(-1e11, -1e11), high: at(1e11, 1e11) }

// Shows every surface whole, and the obstacles with their swings. One that's outside the surfaces
// and far from them all is left off, since they would otherwise shrink to a speck.
pub fn overview(field: Airfield) -> Frame {
  var places = runway_ends(field)
  for facets in airfield.flat_pieces(field.surfaces) {
    for facet in facets {
      var outline = world.corners()
      for bound in facet.bounds { outline = geometry.clip(outline, bound) }
      places.append(outline)
    }
  }

  vicinity = Window.around(places).padded(0.25)
  for obstacle in field.obstacles {
    if not vicinity.has(obstacle.place) and field.verdict(obstacle) is :outside { continue }
    places.push(obstacle.place)
    if obstacle.swing() is some(swing) { places.append(swing.extent().corners()) }
  }

  Frame.fitting(Window.around(places).padded(0.03))
}

// Shows the runways, or returns none if that wouldn't add much to the overview.
pub fn close_up(field: Airfield, whole: Frame) -> Frame? {
  near = Frame.fitting(Window.around(runway_ends(field)).padded(0.6))
  if near.scale >= whole.scale * 1.5 { near } else { none }
}

fn runway_ends(field: Airfield) -> List<Point> {
  field.runways.flat_map(runway => runway.ends.map(end => end.place))
}
