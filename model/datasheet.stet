// The maker's runtime table, and the checks that it has to pass.

// A new string at 25 °C carries a load of `watts` for `minutes`.
pub data Row { watts: F64, minutes: F64 }

// A runtime table that has passed every check.
pub type Datasheet { rows: List<Row> }
  claim @rows.size > 0 and every i in 0..@rows.size { is_good_row(@rows, i) }

// Rows are numbered from 1, as a reader of the datasheet counts them.
pub type TableError = no_rows | bad_row(Int, RowFault)

pub table RowFault | reason: Str {
  invalid_load     | "its load isn't a finite number above 0"
  invalid_runtime  | "its runtime isn't a finite number of 0 or more"
  load_not_rising  | "its load isn't above the previous row's"
  runtime_rising   | "its runtime is above the previous row's"
  too_steep        | "the minutes per watt since the previous row are too large for a float"
}

pub TableError is Shown {
  fn text(self) -> Text {
    match self {
      :no_rows => "the runtime table has no rows"
      :bad_row(number, fault) => "row {number} of the runtime table is refused: {fault.reason}"
    }
  }
}

// Checks the maker's rows, which go from the lightest load to the heaviest.
pub fn Datasheet.new(rows: [Row]) -> Datasheet fails TableError {
  claim succeeds == (rows.size > 0 and every i in 0..rows.size { is_good_row(rows, i) })
  claim if succeeds { identical(result.rows, rows) }
  claim if fails TableError(:no_rows) { rows.size == 0 }
  claim if fails TableError(:bad_row(number, _)) {
    1 <= number <= rows.size
      and not is_good_row(rows, number - 1)
      and every i in 0..number - 1 { is_good_row(rows, i) }
  }

  if rows.is_empty() { fail :no_rows }
  for i in 0..rows.size {
    if fault_in(rows[i], rows.get(i - 1)) is some(fault) { fail :bad_row(i + 1, fault) }
  }

  Datasheet { rows }
}

fn fault_in(row: Row, previous: Row?) -> RowFault? {
  if not (row.watts.is_finite() and row.watts > 0.0) { return :invalid_load }
  if not (row.minutes.is_finite() and row.minutes >= 0.0) { return :invalid_runtime }
  lighter = try previous
  if row.watts <= lighter.watts { return :load_not_rising }
  if row.minutes > lighter.minutes { return :runtime_rising }
  if not minutes_per_watt(lighter, row).is_finite() { return :too_steep }
  none
}

fn minutes_per_watt(lighter: Row, heavier: Row) -> F64 {
  (lighter.minutes - heavier.minutes) / (heavier.watts - lighter.watts)
}

spec fn is_good_row(rows: [Row], i: Int) -> Bool {
  0 <= i < rows.size and is_measurement(rows[i]) and (i == 0 or may_follow(rows[i - 1], rows[i]))
}

spec fn is_measurement(row: Row) -> Bool {
  0.0 < row.watts < F64.infinity() and 0.0 <= row.minutes < F64.infinity()
}

spec fn may_follow(first: Row, second: Row) -> Bool {
  first.watts < second.watts
    and first.minutes >= second.minutes
    and ((first.minutes - second.minutes) / (second.watts - first.watts)).is_finite()
}
