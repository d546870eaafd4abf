// The numbers that describe an airfield. All are in one unit, such as metres or feet. Their ranges
// are far beyond any real airfield, and keep the arithmetic from overflowing.

pub type Amount = Decimal(3)
pub type Coordinate = Amount where -100_000_000 <= it <= 100_000_000
pub type Elevation = Amount where -100_000 <= it <= 100_000
pub type Length = Amount where 0 <= it <= 1_000_000

// In degrees, clockwise from north.
pub type Bearing = Amount where 0 <= it <= 360

// The elevation of a surface over one place, in millionths of a unit. A plane or a slope that
// doesn't rise is named `horizontal`, to keep the two apart.
pub type Level = Int where -1_000_000_000_000_000 <= it <= 1_000_000_000_000_000
pub const millionths = 1_000_000

// Taking the nearest millionth drops floating-point error, which could otherwise turn an exact 20
// into 19.999…, and so into 19.
pub fn level(elevation: F64) -> Level {
  // The ranges above keep a surface well within 30 million units of the datum.
  claim if elevation.abs() <= 3e7 { (F64(result) - elevation * 1_000_000.0).abs() <= 0.51 }

  nearest = (elevation * F64(millionths)).round().to_int() else panic("an elevation is finite")
  Level.of(nearest) else panic("the ranges of lengths and slopes limit an elevation")
}

pub type Offset = Amount where -1_000_000 <= it <= 1_000_000

// A rise over a run, from level to ten times as much rise as run.
pub type Slope { rise: Length, run: Length } where run > 0, rise.units <= run.units * 10

pub fn Slope.horizontal() -> Slope { Slope { rise: 0, run: 100 } }
pub fn Slope.ratio(self) -> F64 { F64(@rise.units) / F64(@run.units) }

pub Slope is Shown {
  fn text(self) -> Text {
    if @run == 100 { "{plain(@rise)}%" } else { "{plain(@rise)} in {plain(@run)}" }
  }
}

// "1:50" is refused, since some rules write that same slope as "50:1".
pub Slope is FromText {
  misfit = "must be a slope such as \"2%\" or \"1 in 50\", from 0% to 1000%"

  fn read(text: Str) -> Slope? {
    (rise, run) = if text.strip_suffix("%") is some(percent) {
      (try read_length(percent), try Length.of(100))
    } else {
      (try Length.of(1), try read_length(try text.strip_prefix("1 in ")))
    }

    if not 0 < run <= 100_000 or rise.units > run.units * 10 { return none }
    Slope { rise, run }
  }
}

fn read_length(text: Str) -> Length? { Length.of(try Amount.read(text)) }

pub fn float(amount: Amount) -> F64 { F64(amount.units) / 1000.0 }

// As a person would write it, such as 42.5.
pub fn plain(amount: Amount) -> Text { amount.text().without_trailing_zeros() }
