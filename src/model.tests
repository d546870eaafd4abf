// A plain model of the surfaces, written from README.md's description of them. It works one place
// at a time, straight from the file's numbers, and uses none of the program's geometry.
import ./form { Form }
import ./measures { Amount }
import ./swings { Jib }

data Place { x: F64, y: F64 }

// Places on an edge are under the surface.
const hair: F64 = 0.000_000_1

fn number(amount: Amount) -> F64 { "{amount}".to_float() else panic("it's a number") }
fn place_of(end: form.End) -> Place { Place { x: number(end.x), y: number(end.y) } }
fn bearing(from: Place, to: Place) -> F64 { (to.y - from.y).atan2(to.x - from.x) }
fn gap(from: Place, to: Place) -> F64 { (to.x - from.x).hypot(to.y - from.y) }

pub fn unit_symbol(written: Form) -> Str {
  if written.unit == :feet { "ft" } else { "m" }
}

// The elevation of a strip or a ramp abreast of a place, and how far the place is beyond its side.
fn abreast(written: Form, surface: form.Surface, place: Place) -> (F64, F64)? {
  for runway in written.runways {
    for index, end in runway.ends {
      other = runway.ends[1 - index]
      length = gap(place_of(end), place_of(other))
      angle = bearing(place_of(end), place) - bearing(place_of(end), place_of(other))
      inward = gap(place_of(end), place) * angle.cos()
      aside = (gap(place_of(end), place) * angle.sin()).abs()
      if surface is :strip(strip) and strip.runway == runway.name {
        beyond = number(strip.beyond_ends) + hair
        if not -beyond <= inward <= length + beyond { return none }
        climb = number(other.elevation - end.elevation) * inward.clamp(0.0, length) / length
        return (number(end.elevation) + climb, aside - number(strip.width) / 2.0)
      }

      if surface is :ramp(ramp) and ramp.end == end.name {
        out = -inward - number(ramp.offset)
        var elevation = number(ramp.elevation else end.elevation), left = out
        for section in ramp.sections {
          elevation += left.clamp(0.0, number(section.length)) * section.slope.ratio()
          left -= number(section.length)
        }

        if out < -hair or left > hair { return none }
        var width = number(ramp.width) + 2.0 * out * ramp.splay.ratio()
        if ramp.max_width is some(most) { width = min(width, number(most)) }
        return (elevation, aside - width / 2.0)
      }
    }
  }

  none
}

// How far a place is outside a band stretched around the shelf's centres, or negative if it's
// inside. That's how far it's ahead of them all, in the best of the directions that could matter.
fn beyond_centres(written: Form, shelf: form.Shelf, place: Place) -> F64 {
  var centres = shelf.points.map(spot => Place { x: number(spot.x), y: number(spot.y) })
  for runway in written.runways {
    if not shelf.runways.has(runway.name) { continue }
    for index, end in runway.ends {
      out = bearing(place_of(runway.ends[1 - index]), place_of(end))
      centres.push(Place {
        x: number(end.x) + number(shelf.beyond_ends) * out.cos(),
        y: number(end.y) + number(shelf.beyond_ends) * out.sin(),
      })
    }
  }

  var best = -F64.infinity()
  for centre in centres {
    square = centres.map(other => bearing(centre, other) + F64(90).to_radians())
    for angle in square + [bearing(centre, place)] {
      ahead = centres.map(other => gap(other, place) * (bearing(other, place) - angle).cos())
      best = max(best, ahead.min() else panic("there are centres"))
    }
  }

  best
}

fn risen(foot: F64, run: F64, slope: F64, top: Amount?, width: Amount?) -> F64? {
  if run < -hair or (width is some(most) and run > number(most) + hair) { return none }
  if top is some(most) and foot + run * slope > number(most) + hair { return none }
  foot + run * slope
}

pub fn elevation(written: Form, surface: form.Surface, x: F64, y: F64) -> F64? {
  place = Place { x, y }
  match surface {
    :strip(_) | :ramp(_) => {
      (own, beyond) = try abreast(written, surface, place)
      if beyond <= hair { own } else { none }
    }
    :sides(sides) => written.surfaces
      .filter_map(base => {
        if not sides.of.any(name => name == base.name()) { return none }
        (foot, beyond) = try abreast(written, base, place)
        risen(foot, beyond, sides.slope.ratio(), sides.top, sides.width)
      })
      .min()
    :shelf(shelf) => {
      if beyond_centres(written, shelf, place) > number(shelf.radius) + hair { return none }
      number(shelf.elevation)
    }
    :cone(cone) => {
      some(:shelf(shelf)) = written.surfaces.first_where(base => base.name() == cone.around)
        else panic("a cone has a shelf")
      beyond = beyond_centres(written, shelf, place) - number(shelf.radius)
      risen(number(shelf.elevation), beyond, cone.slope.ratio(), cone.top, cone.width)
    }
  }
}

// The surface that governs a place, and its elevation there to the nearest millionth.
pub data Roof { name: Text, elevation: F64 }

// Of surfaces that are equally lowest, to within two millionths, the first is named.
pub fn roof(written: Form, x: F64, y: F64) -> Roof? {
  overhead = written.surfaces.filter_map(surface => {
    Roof { name: surface.name(), elevation: try elevation(written, surface, x, y) }
  })

  least = try overhead.map(found => found.elevation).min()
  first = try overhead.first_where(found => found.elevation <= least + 0.000_002 + hair)
  Roof { name: first.name, elevation: least.round_to(6) }
}

// The most whole units that fit between an obstacle's ground and its roof.
pub fn allowed(obstacle: form.Obstacle, overhead: Roof) -> Int {
  (overhead.elevation - number(obstacle.ground) + hair).floor().to_int() else panic("it's finite")
}

pub fn roof_over(written: Form, obstacle: form.Obstacle) -> Roof? {
  roof(written, number(obstacle.x), number(obstacle.y))
}

// How far a jib turns, in degrees.
fn turn(jib: Jib) -> F64 {
  (some(from), some(to)) = (jib.from, jib.to) else return 360.0
  if to > from { number(to - from) } else { 360.0 - number(from - to) }
}

// The place that a jib is over, at fractions of its turn and of its reach.
pub fn under_jib(obstacle: form.Obstacle, jib: Jib, turned: F64, out: F64) -> (F64, F64) {
  angle = (90.0 - number(jib.from else 0) - turn(jib) * turned).to_radians()
  distance = number(jib.reach) * out
  (number(obstacle.x) + distance * angle.cos(), number(obstacle.y) + distance * angle.sin())
}

// Whether a jib passes within `play` of a place.
pub fn is_in_swing(obstacle: form.Obstacle, jib: Jib, x: F64, y: F64, play: F64) -> Bool {
  mast = Place { x: number(obstacle.x), y: number(obstacle.y) }
  distance = gap(mast, Place { x, y })
  turned = (810.0 - bearing(mast, Place { x, y }).to_degrees() - number(jib.from else 0)) % 360.0
  beyond = min(max(turned - turn(jib), 0.0), 360.0 - turned)
  distance <= number(jib.reach) + play and distance * beyond.to_radians() <= play
}
