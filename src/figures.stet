// Writes the figures that a builder acts on, in the file's unit and perhaps in the other as well.
// A conversion is rounded to the safe side, so that it's as good to act on as the figure itself.
import ./airfield { Airfield, Obstacle, Unit }
import ./measures { Amount, Length, plain }

// Whether each figure is in the file's own unit alone, or has the other after it in brackets.
pub type Units = own | both

// An amount to take off, such as "2 m (7 ft)".
pub fn excess(amount: Amount, unit: Unit, units: Units) -> Text {
  claim result == match (units, unit) {
    (:own, _) => "{plain(amount)} {unit.symbol}"
    (:both, :metres) => "{plain(amount)} m ({converted_up(amount, unit)} ft)"
    (:both, :feet) => "{plain(amount)} ft ({converted_up(amount, unit)} m)"
  }

  own = "{plain(amount)} {unit.symbol}"
  if units == :own { own } else { "{own} ({converted_up(amount, unit)} {other(unit).symbol})" }
}

// A height or a reach to stay within, such as "2 m (6 ft)".
pub fn limit(whole: Int, unit: Unit, units: Units) -> Text {
  claim result == match (units, unit) {
    (:own, _) => "{whole} {unit.symbol}"
    (:both, :metres) => "{whole} m ({converted_down(whole, unit)} ft)"
    (:both, :feet) => "{whole} ft ({converted_down(whole, unit)} m)"
  }

  own = "{whole} {unit.symbol}"
  if units == :own { own } else { "{own} ({converted_down(whole, unit)} {other(unit).symbol})" }
}

table other(unit: Unit) -> Unit {
  :metres => :feet
  :feet   => :metres
}

table tenths_of_mm(unit: Unit) -> Int {
  :metres => 10_000
  :feet   => 3048
}

// Whether some thousandths of the file's unit are at most, or at least, so many whole ones of the
// other. A foot is exactly 0.3048 m.
spec fn is_at_most(thousandths: Int, unit: Unit, others: Int) -> Bool {
  match unit {
    :metres => thousandths * 10 <= others * 3048
    :feet => thousandths * 3048 <= others * 10_000_000
  }
}

spec fn is_at_least(thousandths: Int, unit: Unit, others: Int) -> Bool {
  match unit {
    :metres => thousandths * 10 >= others * 3048
    :feet => thousandths * 3048 >= others * 10_000_000
  }
}

fn converted_up(amount: Amount, unit: Unit) -> Int {
  // It's the least whole number that covers the amount.
  claim is_at_most(amount.units, unit, result) and not is_at_most(amount.units, unit, result - 1)

  (amount.units * tenths_of_mm(unit)).ceil_div(1000 * tenths_of_mm(other(unit)))
}

fn converted_down(whole: Int, unit: Unit) -> Int {
  // It's the greatest whole number that stays within the limit.
  claim is_at_least(whole * 1000, unit, result) and not is_at_least(whole * 1000, unit, result + 1)

  (whole * tenths_of_mm(unit)).floor_div(tenths_of_mm(other(unit)))
}

// The harm: a builder who reads only the brackets is never then told that it's too tall.
pub proof fn brackets_are_safe(field: Airfield, obstacle: Obstacle, height: Length) {
  // It's lowered by the excess in brackets, or by more.
  claim if field.verdict(obstacle) is :too_tall(_, amount)
      and is_at_least(
        obstacle.height.units - height.units,
        field.unit,
        converted_up(amount, field.unit),
      ) {
    field.verdict(Obstacle { ..obstacle, height }) is :clear(_)
  }

  // It's built to the allowed height in brackets, or to less.
  claim if field.verdict(obstacle).limit() is some(found)
      and is_at_most(height.units, field.unit, converted_down(found.allowed, field.unit)) {
    field.verdict(Obstacle { ..obstacle, height }) is :clear(_)
  }
}
