// Checks the runtimes that are read between a table's rows. Their gains are in gain.tests.

import autonomy { Datasheet, Row }

import ./helpers { at, rounded, table_a, table_to_zero }

test "a row that's left out gets a derated runtime below the maker's figure" {
  sheet = Datasheet.new([table_a().rows[0], table_a().rows[2]])
  expect autonomy.runtime(sheet, at(1000.0)).minutes < 24.0
  expect rounded(autonomy.runtime(sheet, at(1000.0)).minutes) == "20.266667"
  expect rounded(autonomy.nameplate_runtime(sheet, at(1000.0)).minutes) == "25.333333"
}

test "halfway between two rows, the energy is halfway between theirs" {
  sheet = table_a()
  expect rounded(autonomy.nameplate_runtime(sheet, at(1500.0)).minutes) == "13.333333"
  expect rounded(autonomy.runtime(sheet, at(1500.0)).minutes) == "10.666667"
}

test "the curve is derated as a row is" {
  sheet = table_a()
  expect rounded(autonomy.runtime(sheet, at(750.0, 30.0, 24.0)).minutes) == "25.122816"
  expect rounded(autonomy.nameplate_runtime(sheet, at(750.0, 30.0, 24.0)).minutes) == "31.40352"
  expect rounded(autonomy.runtime(sheet, at(500.0, 70.0)).minutes) == "22.08"
}

test "a row gets its own runtime" {
  sheet = table_a()
  expect autonomy.nameplate_runtime(sheet, at(1000.0)).minutes == 24.0
  expect autonomy.nameplate_runtime(sheet, at(500.0)).minutes == 60.0
}

test "a table may stay level, and then fall to nothing" {
  sheet = table_to_zero()
  expect autonomy.nameplate_runtime(sheet, at(150.0)).minutes == 30.0
  expect rounded(autonomy.nameplate_runtime(sheet, at(250.0)).minutes) == "18"
  expect rounded(autonomy.nameplate_runtime(sheet, at(400.0)).minutes) == "0"
}

// A real string's runtime falls about as a power of its load (Peukert's law). This one has an
// exponent from 1 to 1.5, and the library sees two of its rows, up to four times the load apart.
test "a derated runtime never outlasts a new string" (size: u16, sag: u8, gap: u8, along: u8) {
  lighter = Row { watts: 1.0 + F64(size), minutes: 60.0 }
  exponent = 1.0 + F64(sag) / 510.0
  width = lighter.watts * 3.0 * (1.0 + F64(gap)) / 256.0
  heavier = by_power_law(lighter, exponent, lighter.watts + width)
  unseen = by_power_law(lighter, exponent, lighter.watts + width * F64(along) / 256.0)
  sheet = Datasheet.new([lighter, heavier])
  expect autonomy.runtime(sheet, at(unseen.watts)).minutes <= unseen.minutes
}

test "rows that are further apart can use up the whole end-of-life margin" {
  (lighter, heavier) = (Row { watts: 100.0, minutes: 600.0 }, Row { watts: 2000.0, minutes: 8.0 })
  exponent = (lighter.minutes / heavier.minutes).ln() / (heavier.watts / lighter.watts).ln()
  expect by_power_law(lighter, exponent, 1000.0).minutes.to_fixed(1) == "21.7"
  sheet = Datasheet.new([lighter, heavier])
  expect autonomy.runtime(sheet, at(1000.0)).minutes.to_fixed(1) == "31.3"
}

fn by_power_law(known: Row, exponent: F64, watts: F64) -> Row {
  Row { watts, minutes: known.minutes * (known.watts / watts).pow(exponent) }
}

test "a table of 100,000 rows is read at every row" {
  rows = List.filled_by(100_000, i => Row { watts: F64(i + 1), minutes: 1e6 / F64(i + 1) })
  sheet = Datasheet.new(rows)
  for row in rows {
    expect autonomy.runtime(sheet, at(row.watts)).minutes == row.minutes * 0.8
  }
}

test "the largest numbers don't overflow" {
  top = F64.max_value()
  sheet = Datasheet.new([Row { watts: 2.0, minutes: top }, Row { watts: 8.0, minutes: 0.0 }])
  watts = F64.from_bits(F64(2.0).bits() + 1)
  answer = autonomy.nameplate_runtime(sheet, at(watts))
  expect answer.minutes.is_near(top, 1e-9 * top)
}
