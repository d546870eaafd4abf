// The numbers that describe an airfield. All are in one unit, such as metres or feet, and their
// ranges keep the geometry's floating-point error far below a millionth of that unit.

pub type Amount = Decimal(3)
pub type Coordinate = Amount where -100_000_000 <= it <= 100_000_000
pub type Elevation = Amount where -100_000 <= it <= 100_000
pub type Length = Amount where 0 <= it <= 1_000_000

// The elevation of a surface over one place, in millionths of a unit.
pub type Level = Int where -1_000_000_000_000_000 <= it <= 1_000_000_000_000_000
pub const millionths = 1_000_000
