// Finds the lowest surface over every place in a window, and the borders where it changes.
//
// The window is cut in two again and again, along a facet's edge or the line where two facets meet,
// until each cell is under just one facet or none. There's no grid, so a narrow surface is never
// missed, and the borders are as sharp as the surfaces themselves.
import ./airfield { Surface }
import ./geometry { Plane, Point, Segment, Window }

pub data Roof { surface: Size, elevation: Plane }
pub data Cell { outline: List<Point>, roof: Roof }

// The roofs on its two sides belong to different surfaces, or are at different elevations, or just
// one of them is level, or one side has none.
pub data Border { line: Segment, is_step: Bool }

// `slack` is the distance or the difference in elevation that's put down to rounding.
pub data Envelope { cells: List<Cell>, borders: List<Border>, slack: F64 }

type Zone = open | under(Roof) | split(Plane, ahead: Zone, behind: Zone)

// A facet that may govern some of a cell, with those of its bounds that cross the cell.
data Candidate { roof: Roof, bounds: List<Plane> }

pub fn envelope(surfaces: [Surface], window: Window) -> Envelope {
  var candidates = List<Candidate>()
  for index, facets in airfield.flat_pieces(surfaces) {
    for facet in facets {
      roof = Roof { surface: index, elevation: facet.elevation }
      candidates.push(Candidate { roof, bounds: facet.bounds })
    }
  }

  // Far from the origin, floats are coarser, and a cut has to stay wider than their error.
  slack = max(geometry.tolerance, max(window.low.length(), window.high.length()) * 1e-12)
  var found = Envelope { cells: [], borders: [], slack }
  found.collect(divide(window.corners(), candidates, slack), window.corners())
  found
}

fn divide(cell: [Point], inherited: [Candidate], slack: F64) -> Zone {
  var candidates = contenders(cell, inherited, slack)
  cut = next_cut(cell, edit candidates, slack) else {
    return if candidates.first() is some(only) { :under(only.roof) } else { :open }
  }

  ahead = divide(geometry.clip(cell, cut), candidates, slack)
  behind = divide(geometry.clip(cell, cut.negated()), candidates, slack)
  if ahead == behind { ahead } else { :split(cut, ahead, behind) }
}

// Keeps the candidates that reach into the cell, and aren't wholly above one that covers it.
fn contenders(cell: [Point], inherited: [Candidate], slack: F64) -> List<Candidate> {
  var reaching = inherited.filter_map(candidate => candidate.within(cell, slack))
  centre = geometry.middle(cell)
  covers = reaching.filter_map(candidate => {
    if candidate.bounds.is_empty() { candidate.roof.elevation } else { none }
  })

  lid = covers.min_by(cover => cover.at(centre))
  reaching.retain(candidate => {
    var overlap = copy cell
    for bound in candidate.bounds { overlap = geometry.clip(overlap, bound) }
    if overlap.is_empty() { return false }
    lowest_cover = lid else return true
    candidate.roof.elevation.minus(lowest_cover).range(overlap).0 <= slack
  })

  reaching
}

// Returns none if the cell is wholly outside one of the bounds.
fn Candidate.within(self, cell: [Point], slack: F64) -> Candidate? {
  var crossing = List<Plane>()
  for bound in @bounds {
    (least, greatest) = bound.range(cell)
    if greatest <= slack { return none }
    if least < -slack { crossing.push(bound) }
  }

  Candidate { roof: @roof, bounds: crossing }
}

// Returns a line that really crosses the cell, or none once at most one candidate is left.
fn next_cut(cell: [Point], edit candidates: List<Candidate>, slack: F64) -> Plane? {
  // Choosing from the middle tends to halve a cone's fan, or a shelf's rim, at each cut.
  partial = candidates.filter(candidate => not candidate.bounds.is_empty())
  if partial.get(partial.size / 2) is some(chosen) { return chosen.bounds[chosen.bounds.size / 2] }

  // The candidates are in the file's order, so the first of two that tie is the one to keep.
  while candidates.size > 1 {
    difference = candidates[1].roof.elevation.minus(candidates[0].roof.elevation)

    // A steep difference magnifies rounding past the slack, and the same cut would be made forever.
    gap = difference.times(1.0 / max(difference.gradient.length(), 1.0))
    (least, greatest) = gap.range(cell)
    if least < -slack and greatest > slack { return gap }
    _ = candidates.remove(if least >= -slack { 1 } else { 0 })
  }

  none
}

fn Envelope.collect(edit self, zone: Zone, cell: [Point]) {
  match zone {
    :open => {}
    :under(roof) => @cells.push(Cell { outline: cell, roof })
    :split(cut, ahead, behind) => {
      seam = geometry.chord(cell, cut) else panic("a cut crosses its cell")
      for near in spans(ahead, seam) {
        for far in spans(behind, near.line) { @add_border(far.line, near.roof, far.roof) }
      }

      @collect(ahead, geometry.clip(cell, cut))
      @collect(behind, geometry.clip(cell, cut.negated()))
    }
  }
}

// A border can be a slack away from where two roofs truly meet, and slopes of 1000% then differ
// there by up to 20 slacks. So it takes well over that to make a step. This is normally still just
// a tenth of the 0.001 by which the file's elevations can differ.
const step_in_slacks: F64 = 100.0

fn Envelope.add_border(edit self, line: Segment, near: Roof?, far: Roof?) {
  if line.length() <= @slack or (near is none and far is none) { return }
  (some(one), some(other)) = (near, far) else return @borders.push(Border { line, is_step: true })
  is_step = one.elevation.minus(other.elevation).at(line.middle()).abs() > @slack * step_in_slacks
  only_one_slopes = one.elevation.is_sloping() != other.elevation.is_sloping()
  if is_step or only_one_slopes or one.surface != other.surface {
    @borders.push(Border { line, is_step })
  }
}

data Span { line: Segment, roof: Roof? }

// Divides a line by what it's under.
fn spans(zone: Zone, line: Segment) -> List<Span> {
  match zone {
    :open => [Span { line, roof: none }]
    :under(roof) => [Span { line, roof }]
    :split(cut, ahead, behind) => {
      first = if cut.at(line.from) >= 0.0 { ahead } else { behind }
      second = if cut.at(line.from) >= 0.0 { behind } else { ahead }
      place = cut.crossing(line) else return spans(first, line)
      spans(first, Segment { ..line, to: place }) + spans(second, Segment { ..line, from: place })
    }
  }
}
