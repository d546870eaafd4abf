// Writes the figures that a builder acts on, in the file's unit and perhaps in the other as well.
// A conversion is rounded to the safe side, so that it's as good to act on as the figure itself.
import ./airfield { Unit }
import ./measures { Amount, plain }

// Whether each figure is in the file's own unit alone, or has the other after it in brackets.
pub type Units = own | both

// An amount to take off, such as "2 m (7 ft)".
pub fn excess(amount: Amount, unit: Unit, units: Units) -> Text {
  own = "{plain(amount)} {unit.symbol}"
  if units == :own { own } else { "{own} ({converted_up(amount, unit)} {other(unit).symbol})" }
}

// A height or a reach to stay within, such as "2 m (6 ft)".
pub fn limit(whole: Int, unit: Unit, units: Units) -> Text {
  own = "{whole} {unit.symbol}"
  if units == :own { own } else { "{own} ({converted_down(whole, unit)} {other(unit).symbol})" }
}

table other(unit: Unit) -> Unit {
  :metres => :feet
  :feet   => :metres
}

table tenths_of_mm(unit: Unit) -> Int {
  :metres => 10_000
  :feet   => 3048
}

fn converted_up(amount: Amount, unit: Unit) -> Int {
  (amount.units * tenths_of_mm(unit)).ceil_div(1000 * tenths_of_mm(other(unit)))
}

fn converted_down(whole: Int, unit: Unit) -> Int {
  (whole * tenths_of_mm(unit)).floor_div(tenths_of_mm(other(unit)))
}
