// An airfield whose surfaces have been shaped, and what they allow each of its obstacles.
import ./geometry { Facet, Point, Segment }
import ./lanes { End }
import ./measures { Elevation, Length, Level }
import ./rounds { Round }
import ./verdicts { Verdict }

pub table Unit | symbol: Str {
  metres       | "m"
  feet         | "ft"
}

pub data Runway { name: Text, end_names: [Text; 2], ends: [End; 2] }

pub fn Runway.centre_line(self) -> Segment { Segment { from: @ends[0].place, to: @ends[1].place } }

pub type Shape = flat(List<Facet>) | round(Round)
pub data Surface { name: Text, shape: Shape }

// The flat pieces of each surface, for a map of them all.
pub fn flat_pieces(surfaces: [Surface]) -> List<List<Facet>> {
  curved = surfaces.filter_map(surface => if surface.shape is :round(round) { round } else { none })
  surfaces.map(surface => match surface.shape {
    :flat(facets) => facets
    :round(round) => round.facets(curved)
  })
}

// Returns none if the surface isn't over this place.
pub fn Surface.level_at(self, place: Point) -> Level? {
  // Where a surface's own pieces overlap, as the sides of a strip and of a ramp can, the lowest
  // counts.
  claim if @shape is :flat(facets) {
    (result is none) == every facet in facets { not facet.covers(place) }
  }

  claim if @shape is :flat(facets) and result is some(level) {
    any lowest in facets {
      lowest.covers(place)
        and level == measures.level(lowest.elevation.at(place))
        and every facet in facets {
          if facet.covers(place) { not facet.elevation.at(place) < lowest.elevation.at(place) }
        }
    }
  }

  elevation = try match @shape {
    :flat(facets) => facets.filter_map(facet => facet.elevation_at(place)).min()
    :round(round) => round.elevation_at(place)
  }

  measures.level(elevation)
}

pub data Obstacle { name: Text, place: Point, ground: Elevation, height: Length }

pub data Airfield {
  name: Text,
  unit: Unit,

  // Every place is measured from here, which keeps large grid coordinates from costing precision.
  origin: Point,
  runways: List<Runway>,
  surfaces: List<Surface>,
  obstacles: List<Obstacle>,
}

// There's one level for each surface.
pub fn Airfield.levels_at(self, place: Point) -> List<Level?> {
  claim result.size == @surfaces.size
  claim every index, surface in @surfaces { result[index] == surface.level_at(place) }

  @surfaces.map(surface => surface.level_at(place))
}

pub data Finding { obstacle: Obstacle, verdict: Verdict }

pub fn Airfield.findings(self) -> List<Finding> {
  // Each obstacle has one finding, in order, which judges it against all the surfaces at its place.
  claim result.size == @obstacles.size
  claim every index, obstacle in @obstacles {
    identical(result[index].obstacle, obstacle)
      and result[index].verdict
        == verdicts.judge(@levels_at(obstacle.place), obstacle.ground, obstacle.height)
  }

  @obstacles.map(obstacle => Finding {
    obstacle,
    verdict: verdicts.judge(@levels_at(obstacle.place), obstacle.ground, obstacle.height),
  })
}
