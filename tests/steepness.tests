// Checks which rows are too steep. The claims share the code's formula for that, so this works out
// the steepest gain in logarithms, which can't overflow.

import autonomy { Datasheet, Row }

fn is_too_steep(lighter: Row, heavier: Row) -> Bool {
  _ = Datasheet.new([lighter, heavier]) catch :bad_row(2, :too_steep) { return true }
  false
}

test "a row is too steep only if its gain is too large for a float" {
  sizes = [0.0, 5e-324, 1e-300, 1e-20, 0.1, 3.0, 3.0000000000000004, 1e20, 1e300, F64.max_value()]
  lighter = Row { watts: each(sizes[1..sizes.size - 1]), minutes: each(sizes) }
  for watts in sizes.filter(size => size > lighter.watts) {
    expect not is_too_steep(lighter, Row { watts, minutes: lighter.minutes })
    for minutes in sizes.filter(size => size < lighter.minutes) {
      log_gain = (lighter.minutes - minutes).ln()
        + watts.ln()
        - lighter.watts.ln()
        - (watts - lighter.watts).ln()
      expect is_too_steep(lighter, Row { watts, minutes }) == (log_gain > F64.max_value().ln())
    }
  }
}

test "no table of real sizes is too steep, however close its rows or far apart" {
  lighter = Row { watts: each(1e-100, 0.001, 500.0, 1e9, 1e99), minutes: each(0.5, 1e6, 1e100) }
  watts = each(F64.from_bits(lighter.watts.bits() + 1), lighter.watts * 2.0, 1e100)
  expect not is_too_steep(lighter, Row { watts, minutes: 0.0 })
}
