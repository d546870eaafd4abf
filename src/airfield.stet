// An airfield whose surfaces have been shaped, and what they allow each of its obstacles.
import ./geometry { Facet, Point, Segment }
import ./lanes { End }
import ./measures { Elevation, Length, Level }
import ./rounds { Round }
import ./swings { Jib, Swing }
import ./verdicts { Verdict }

pub table Unit | symbol: Str {
  metres       | "m"
  feet         | "ft"
}

pub data Runway { name: Text, end_names: [Text; 2], ends: [End; 2] }

pub fn Runway.centre_line(self) -> Segment { Segment { from: @ends[0].place, to: @ends[1].place } }

pub type Shape = flat(List<Facet>) | round(Round)
pub data Surface { name: Text, shape: Shape }

// The flat pieces of each surface, for a map of them all.
pub fn flat_pieces(surfaces: [Surface]) -> List<List<Facet>> {
  curved = surfaces.filter_map(surface => if surface.shape is :round(round) { round } else { none })
  surfaces.map(surface => match surface.shape {
    :flat(facets) => facets
    :round(round) => round.facets(curved)
  })
}

// Returns none if the surface isn't over this place.
pub fn Surface.level_at(self, place: Point) -> Level? {
  // Where a surface's own pieces overlap, as the sides of a strip and of a ramp can, the lowest
  // counts.
  claim if @shape is :flat(facets) {
    (result is none) == every facet in facets { not facet.covers(place) }
  }

  claim if @shape is :flat(facets) and result is some(level) {
    any lowest in facets {
      lowest.covers(place)
        and level == measures.level(lowest.elevation.at(place))
        and every facet in facets {
          if facet.covers(place) { not facet.elevation.at(place) < lowest.elevation.at(place) }
        }
    }
  }

  elevation = try match @shape {
    :flat(facets) => facets.filter_map(facet => facet.elevation_at(place)).min()
    :round(round) => round.elevation_at(place)
  }

  measures.level(elevation)
}

// The place in a swing over which the surface is lowest. It's the mast unless another place is
// lower, or the surface is over another place and not the mast.
pub fn Surface.lowest_place(self, swing: Swing) -> Point {
  if swing.reach == 0.0 { return swing.mast }
  place = match @shape {
    :flat(facets) => swing.lowest_under_any(facets) else swing.mast
    :round(round) => round.lowest_place(swing)
  }

  level = @level_at(place) else return swing.mast
  if @level_at(swing.mast) is some(over_mast) and over_mast <= level { swing.mast } else { place }
}

// `place` is where its mast stands.
pub data Obstacle { name: Text, place: Point, ground: Elevation, height: Length, jib: Jib? = none }

pub fn Obstacle.swing(self) -> Swing? { Swing(@place, try @jib) }

pub data Airfield {
  name: Text,
  unit: Unit,

  // Every place is measured from here, which keeps large grid coordinates from costing precision.
  origin: Point,
  runways: List<Runway>,
  surfaces: List<Surface>,
  obstacles: List<Obstacle>,
}

pub fn Airfield.nearest_runway(self, place: Point) -> read Runway {
  @runways.min_by(runway => runway.centre_line().distance(place))
    else panic("an airfield has a runway")
}

// There's one level for each surface.
pub fn Airfield.levels_at(self, place: Point) -> List<Level?> {
  claim result.size == @surfaces.size
  claim every index, surface in @surfaces { result[index] == surface.level_at(place) }

  @surfaces.map(surface => surface.level_at(place))
}

// Each surface's lowest level over any of an obstacle.
pub fn Airfield.levels_over(self, obstacle: Obstacle) -> List<Level?> {
  claim result.size == @surfaces.size
  claim if obstacle.jib is none { result == @levels_at(obstacle.place) }

  // A jib never hides a surface that's over the mast, or makes it seem higher.
  claim every index, surface in @surfaces {
    if surface.level_at(obstacle.place) is some(over_mast) {
      result[index] is some(level) and level <= over_mast
    }
  }

  swing = obstacle.swing() else return @levels_at(obstacle.place)
  @surfaces.map(surface => surface.level_at(surface.lowest_place(swing)))
}

pub fn Airfield.verdict(self, obstacle: Obstacle) -> Verdict {
  verdicts.judge(@levels_over(obstacle), obstacle.ground, obstacle.height)
}

// A builder who takes the stated excess off, and changes nothing else, is then told that it's
// clear.
pub proof fn lowering_clears(field: Airfield, obstacle: Obstacle, height: Length) {
  claim if field.verdict(obstacle) is :too_tall(_, excess)
      and height.units == obstacle.height.units - excess.units {
    field.verdict(Obstacle { ..obstacle, height }) is :clear(_)
  }
}

// The same crane with a jib of another length, or with none if that's 0.
pub fn Obstacle.with_reach(self, whole_units: Int) -> Obstacle {
  claim identical(result, Obstacle { ..self, jib: result.jib })
  claim (result.jib is none) == (@jib is none or whole_units == 0)
  claim if result.jib is some(changed) and @jib is some(own) {
    changed.reach.units == whole_units * 1000 and changed.from == own.from and changed.to == own.to
  }

  reach = Length.units(whole_units * 1000)
  Obstacle { ..self, jib: if reach == 0 { none } else { @jib.map(jib => Jib { ..jib, reach }) } }
}

fn Airfield.is_too_tall(self, obstacle: Obstacle) -> Bool { @verdict(obstacle) is :too_tall(_, _) }

// The greatest whole reach at which a crane would fit, if only its jib makes it too tall.
fn Airfield.fitting_reach(self, crane: Obstacle) -> Int? {
  claim (result is not none)
    == (crane.jib is not none and @is_too_tall(crane) and not @is_too_tall(crane.with_reach(0)))

  // That reach is shorter than its own, and fits. One more unit doesn't, or is no shorter.
  claim if result is some(reach) and crane.jib is some(jib) {
    reach >= 0
      and not @is_too_tall(crane.with_reach(reach))
      and (reach == 0 or reach * 1000 < jib.reach.units)
      and ((reach + 1) * 1000 >= jib.reach.units or @is_too_tall(crane.with_reach(reach + 1)))
  }

  jib = try crane.jib
  if not @is_too_tall(crane) or @is_too_tall(crane.with_reach(0)) { return none }

  // A longer jib never allows more height, so the range can be halved.
  var fits = 0, too_long = jib.reach.units.ceil_div(1000)
  while too_long - fits > 1 {
    middle = (fits + too_long) / 2
    if @is_too_tall(crane.with_reach(middle)) { too_long = middle } else { fits = middle }
  }

  fits
}

pub data Finding { obstacle: Obstacle, verdict: Verdict, fitting_reach: Int? }

pub fn Airfield.findings(self) -> List<Finding> {
  // Each obstacle has one finding, in order, which judges it against all the surfaces over it.
  claim result.size == @obstacles.size
  claim every index, obstacle in @obstacles {
    identical(result[index].obstacle, obstacle)
      and result[index].verdict
        == verdicts.judge(@levels_over(obstacle), obstacle.ground, obstacle.height)
      and result[index].fitting_reach == @fitting_reach(obstacle)
  }

  @obstacles.map(obstacle => Finding {
    obstacle,
    verdict: @verdict(obstacle),
    fitting_reach: @fitting_reach(obstacle),
  })
}

// The positions of the findings that are too tall, and of the others, each in the file's order.
pub fn split_too_tall(findings: [Finding]) -> (List<Int>, List<Int>) {
  var too_tall = List<Int>(), others = List<Int>()
  for index, finding in findings {
    if finding.verdict is :too_tall(_, _) { too_tall.push(index) } else { others.push(index) }
  }

  (too_tall, others)
}

// A place in a crane's swing that sets its limit. Returns none if the mast alone would be allowed
// the same height by the same surface.
pub fn Airfield.limiting_place(self, finding: Finding) -> Point? {
  swing = try finding.obstacle.swing()
  limit = try finding.verdict.limit()
  own = @verdict(finding.obstacle.with_reach(0)).limit()
  if own?.surface == limit.surface and own?.allowed == limit.allowed { return none }
  place = @surfaces[limit.surface].lowest_place(swing)
  if place != swing.mast { return place }

  // The surface that's named only ties with another, which the jib finds a hair lower.
  lowest = @levels_over(finding.obstacle).find(limit.level) else panic("a surface has that level")
  @surfaces[lowest].lowest_place(swing)
}
