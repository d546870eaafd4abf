// Traces lines of equal elevation over the lowest surfaces.
import ./envelope { Envelope }
import ./geometry { Point, Segment }

// The higher side is on the left. A closed contour ends where it began.
pub data Contour { elevation: Int, path: List<Point> }

// The lowest and highest elevations, or none if there's no surface in the window.
pub fn elevation_range(lowest: Envelope) -> (F64, F64)? {
  ranges = lowest.cells.map(cell => cell.roof.elevation.range(cell.outline))
  (try ranges.map(range => range.0).min(), try ranges.map(range => range.1).max())
}

// Neighbouring cells each work out the end that their pieces share, and a gentle slope magnifies
// the difference. The grid that joins them has to be much coarser than that, or its lines would
// often part the two. This is normally a thousandth of a unit, which is still too fine to see.
const grain_in_slacks: F64 = 1000.0

pub fn contours(lowest: Envelope, interval: Int) -> List<Contour> {
  require interval > 0

  var pieces = Map<Int, List<Segment>>()
  for cell in lowest.cells {
    (least, greatest) = cell.roof.elevation.range(cell.outline)
    for step in whole(least / F64(interval))..=whole(greatest / F64(interval)) + 1 {
      // Tracing a hair below the elevation gives one line, and not a ragged pair, where a slope
      // meets a shelf at exactly that elevation.
      above = cell.roof.elevation.raised(2.0 * lowest.slack - F64(step * interval))
      piece = geometry.chord(cell.outline, above) else continue
      pieces.get_or_insert(step * interval, []).push(piece)
    }
  }

  var traced = List<Contour>()
  for elevation in pieces.keys().sorted() {
    for path in join(pieces[elevation], lowest.slack * grain_in_slacks) {
      traced.push(Contour { elevation, path })
    }
  }

  traced
}

fn whole(number: F64) -> Int {
  number.floor().to_int() else panic("the file's ranges limit it")
}

// Joins segments end to start, wherever those fall in the same square of a fine grid.
pub fn join(segments: [Segment], grain: F64) -> List<List<Point>> {
  var unused = Map<(Int, Int), List<Point>>(), ends = Set<(Int, Int)>(), starts = List<Point>()
  for segment in segments {
    if square(segment.from, grain) == square(segment.to, grain) { continue }
    unused.get_or_insert(square(segment.from, grain), []).push(segment.to)
    _ = ends.add(square(segment.to, grain))
    starts.push(segment.from)
  }

  // Open paths are begun first, so that none is begun in its middle.
  starts.sort_by(start => ends.has(square(start, grain)))
  var paths = List<List<Point>>()
  for start in starts {
    var path: List<Point> = [start]
    loop {
      edit onward = unused.get(square(path[path.size - 1], grain)) else break
      path.push(onward.pop() else break)
    }

    if path.size > 1 { paths.push(path) }
  }

  paths
}

fn square(place: Point, grain: F64) -> (Int, Int) {
  (whole(place.x / grain + 0.5), whole(place.y / grain + 0.5))
}
