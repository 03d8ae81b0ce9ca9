// Checks the runtimes that are read between a table's rows.

import autonomy { Conditions, Datasheet, Row }

const makers_rows: List<Row> = [
  Row { watts: 500.0, minutes: 60.0 },
  Row { watts: 1000.0, minutes: 24.0 },
  Row { watts: 2000.0, minutes: 8.0 },
]

fn at(watts: F64, celsius: F64 = 25.0, age_months: F64 = 0.0) -> Conditions {
  Conditions { watts, celsius, age_months }
}

test "a row that's left out gets a derated runtime below the maker's figure" {
  sheet = Datasheet.new([makers_rows[0], makers_rows[2]])
  expect autonomy.runtime(sheet, at(1000.0)).minutes < 24.0
}

// A real string's runtime falls about as a power of its load (Peukert's law). This one has an
// exponent from 1 to 1.5, and the library sees two of its rows, up to four times the load apart.
test "a derated runtime never outlasts a new string" (size: u16, sag: u8, gap: u8, along: u8) {
  lighter = Row { watts: 1.0 + F64(size), minutes: 60.0 }
  exponent = 1.0 + F64(sag) / 510.0
  width = lighter.watts * 3.0 * (1.0 + F64(gap)) / 256.0
  heavier = by_power_law(lighter, exponent, lighter.watts + width)
  unseen = by_power_law(lighter, exponent, lighter.watts + width * F64(along) / 256.0)
  sheet = Datasheet.new([lighter, heavier])
  expect autonomy.runtime(sheet, at(unseen.watts)).minutes <= unseen.minutes
}

fn by_power_law(known: Row, exponent: F64, watts: F64) -> Row {
  Row { watts, minutes: known.minutes * (known.watts / watts).pow(exponent) }
}
