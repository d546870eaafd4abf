// The airfield's file as it's written, with the rules that concern one entry at a time.
import json { Json }
import unicode
import ./airfield { Unit }
import ./measures { Coordinate, Elevation, Length, Offset, Slope }
import ./swings { Jib }

pub type Name = Text
  where not unicode.trim(it).is_empty(), "can't be blank",
    not it.chars.any(char => char.is_unsafe_to_print()), "can't hold control characters"

pub type Extent = Length where it > 0, "must be more than 0"
pub type Climb = Slope where it.ratio() > 0.0, "can't be level"

pub data Form {
  name: Name,
  unit: Unit,
  runways: List<Runway>,
  surfaces: List<Surface>,
  obstacles: List<Obstacle> = [],
}
  where runways.size > 0, "needs at least one runway",
    surfaces.size > 0, "needs at least one surface"

pub Form is Json

pub data Runway { name: Name, ends: [End; 2] }
  where ends[0].x != ends[1].x or ends[0].y != ends[1].y, "has both ends in one place"

pub data End { name: Name, x: Coordinate, y: Coordinate, elevation: Elevation }

pub data Obstacle {
  name: Name,
  x: Coordinate,
  y: Coordinate,
  ground: Elevation,
  height: Length,
  jib: Jib?,
}

pub type Surface = strip(Strip) | ramp(Ramp) | sides(Sides) | shelf(Shelf) | cone(Cone)

pub Surface is Json { tag = :member("kind") }

pub fn Surface.name(self) -> Str {
  // The claims on `build` rely on this.
  claim if self is :strip(strip) { result == strip.name }
  claim if self is :ramp(ramp) { result == ramp.name }
  claim if self is :sides(sides) { result == sides.name }
  claim if self is :shelf(shelf) { result == shelf.name }
  claim if self is :cone(cone) { result == cone.name }

  match self {
    :strip(strip) => strip.name
    :ramp(ramp) => ramp.name
    :sides(sides) => sides.name
    :shelf(shelf) => shelf.name
    :cone(cone) => cone.name
  }
}

pub data Strip { name: Name, runway: Name, width: Extent, beyond_ends: Length = 0 }

pub data Ramp {
  name: Name,
  end: Name,
  offset: Offset = 0,
  elevation: Elevation?,
  width: Extent,
  splay: Slope = Slope.horizontal(),
  max_width: Extent?,
  sections: List<Section>,
}
  where sections.size > 0, "needs at least one section",
    sections.sum(section => section.length) <= 1_000_000, "is longer than 1000000",
    (max_width else width) >= width, "has a max_width that's less than its width"

pub data Section { length: Extent, slope: Slope }

pub data Sides { name: Name, of: List<Name>, slope: Climb, top: Elevation?, width: Extent? }
  where of.size > 0, "needs a strip or a ramp in \"of\"",
    top is not none or width is not none, "needs a top or a width"

pub data Shelf {
  name: Name,
  runways: List<Name> = [],
  beyond_ends: Length = 0,
  points: List<Spot> = [],
  radius: Length,
  elevation: Elevation,
} where runways.size > 0 or points.size > 0, "needs runways or points to go around"

pub data Spot { x: Coordinate, y: Coordinate }

pub data Cone { name: Name, around: Name, slope: Climb, top: Elevation?, width: Extent? }
  where top is not none or width is not none, "needs a top or a width"
