// Checks the runtimes that are read between a table's rows.

import autonomy { Conditions, Datasheet, Row }

const makers_rows: List<Row> = [
  Row { watts: 500.0, minutes: 60.0 },
  Row { watts: 1000.0, minutes: 24.0 },
  Row { watts: 2000.0, minutes: 8.0 },
]

fn at(watts: F64, celsius: F64 = 25.0, age_months: F64 = 0.0) -> Conditions {
  Conditions { watts, celsius, age_months }
}

test "a row that's left out gets a derated runtime below the maker's figure" {
  sheet = Datasheet.new([makers_rows[0], makers_rows[2]])
  expect autonomy.runtime(sheet, at(1000.0)).minutes < 24.0
}
