// Checks which rows are too steep. The claims share the code's formula for that, so this works out
// the steepest gain in logarithms, which can't overflow.

import autonomy { Datasheet, Row }

import ./helpers { row_sizes }

fn is_too_steep(lighter: Row, heavier: Row) -> Bool {
  _ = Datasheet.new([lighter, heavier]) catch :bad_row(2, :too_steep) { return true }
  false
}

test "a row is too steep only if its gain is too large for a float" {
  lighter = Row { watts: each(row_sizes[1..row_sizes.size - 1]), minutes: each(row_sizes) }
  for watts in row_sizes.filter(size => size > lighter.watts) {
    expect not is_too_steep(lighter, Row { watts, minutes: lighter.minutes })
    for minutes in row_sizes.filter(size => size < lighter.minutes) {
      log_gain = (lighter.minutes - minutes).ln()
        + watts.ln()
        - lighter.watts.ln()
        - (watts - lighter.watts).ln()
      expect is_too_steep(lighter, Row { watts, minutes }) == (log_gain > F64.max_value().ln())
    }
  }
}

test "no table of real sizes is too steep, however close its rows or far apart" {
  lighter = Row { watts: each(1e-100, 0.001, 500.0, 1e9, 1e99), minutes: each(0.5, 1e6, 1e100) }
  watts = each(F64.from_bits(lighter.watts.bits() + 1), lighter.watts * 2.0, 1e100)
  expect not is_too_steep(lighter, Row { watts, minutes: 0.0 })
}
