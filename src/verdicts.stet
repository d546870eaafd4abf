// Decides which surface governs an obstacle, and whether the obstacle fits under it. This is all in
// whole numbers, so that the rules can be proved.
import ./measures { Amount, Elevation, Length, Level, millionths }

pub data Limit {
  surface: Size,  // its position in the airfield's list
  level: Level,   // the lowest of those that tie
  allowed: Int,   // in whole units above the ground, and negative if the ground itself is too high
}

pub type Verdict = clear(Limit) | too_tall(Limit, excess: Amount) | outside

pub fn Verdict.limit(self) -> Limit? {
  // The claims on `judge` rely on this.
  claim (result is none) == (self is :outside)
  claim if self is :clear(limit) | :too_tall(limit, _) { result == limit }

  match self {
    :clear(limit) | :too_tall(limit, _) => limit
    :outside => none
  }
}

// Whether something that stands `thousandths` high on this ground pokes through no surface.
spec fn fits(levels: [Level?], ground: Elevation, thousandths: Int) -> Bool {
  every level in levels {
    if level is some(overhead) { (ground.units + thousandths) * 1000 <= overhead }
  }
}

// Whether `level` is the lowest of all, and this surface is the first within two millionths of it.
spec fn governs(levels: [Level?], surface: Int, level: Int) -> Bool {
  0 <= surface < levels.size
    and levels[surface] is some(own)
    and own <= level + 2
    and (any other in levels { other is some(least) and least == level })
    and every other in 0..levels.size {
      if levels[other] is some(rival) { level <= rival and (level + 2 < rival or surface <= other) }
    }
}

// Levels this close tie. Equal elevations each have their own floating-point error, so they can be
// rounded a millionth apart, or two on the steepest slopes farthest from the origin.
const tie_margin = 2

// Returns the first surface that ties for lowest, and the lowest level of all, so that a tie never
// adds height. `levels` has an entry for each surface, which is none if that surface isn't
// overhead.
pub fn lowest(levels: [Level?]) -> (Size, Level)? {
  claim (result is none) == every level in levels { level is none }
  claim if result is some((surface, level)) { governs(levels, surface, level) }

  var best: Level? = none
  for overhead in levels {
    level = overhead else continue
    best = min(best else level, level)
  }

  least = try best
  first = levels.find_where(overhead => overhead is some(level) and level <= least + tie_margin)
    else panic("the lowest ties with itself")
  (first, least)
}

pub fn judge(levels: [Level?], ground: Elevation, height: Length) -> Verdict {
  claim (result is :outside) == every level in levels { level is none }
  claim if result.limit() is some(limit) { governs(levels, limit.surface, limit.level) }

  // The allowed height is the greatest whole number that fits.
  claim if result.limit() is some(limit) {
    fits(levels, ground, limit.allowed * 1000)
      and not fits(levels, ground, (limit.allowed + 1) * 1000)
  }

  claim if result is :clear(limit) { height.units <= limit.allowed * 1000 }
  claim if result is :too_tall(limit, excess) {
    excess > 0 and height.units - excess.units == limit.allowed * 1000
  }

  // The harm: nothing that's let through, as it is or once it's cut down, pokes through a surface.
  claim if result is :too_tall(_, excess) {
    fits(levels, ground, height.units - excess.units)
  } else {
    fits(levels, ground, height.units)
  }

  (surface, level) = lowest(levels) else return :outside
  allowed = (level - ground.units * 1000).floor_div(millionths)
  limit = Limit { surface, level, allowed }
  excess = Amount.units(height.units - allowed * 1000)
  if excess > 0 { :too_tall(limit, excess) } else { :clear(limit) }
}
