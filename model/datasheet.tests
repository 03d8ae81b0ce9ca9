fn rows_of(pairs: [(F64, F64)]) -> List<Row> {
  pairs.map(((watts, minutes)) => Row { watts, minutes })
}

test "rising loads with runtimes that fall or stay level are accepted" {
  rows = rows_of([(500.0, 60.0), (1000.0, 24.0), (1100.0, 24.0), (2000.0, 0.0)])
  expect Datasheet.new(rows).rows == rows
  expect Datasheet.new(rows[..1]).rows == rows[..1]
}

test "an empty table is refused" { expect Datasheet.new([]) fails :no_rows }

test "a load that repeats or falls is refused" {
  rows = rows_of([(500.0, 60.0), (1000.0, 24.0), (each(1000.0, 999.0), 9.0)])
  expect Datasheet.new(rows) fails :bad_row(3, :load_not_rising)
}

test "a runtime that rises is refused, by however much" {
  minutes = each(F64.from_bits(F64(24.0).bits() + 1), 25.0, 25.5, 61.0, F64.max_value())
  rows = rows_of([(500.0, 60.0), (1000.0, 24.0), (1000.5, minutes)])
  expect Datasheet.new(rows) fails :bad_row(3, :runtime_rising)
}

test "a row with several faults is refused for the first of them" {
  (watts, minutes, expected) = each(
    (-1.0, -1.0, RowFault.invalid_load),
    (-1.0, 61.0, RowFault.invalid_load),
    (400.0, -1.0, RowFault.invalid_runtime),
    (600.0, F64.infinity(), RowFault.invalid_runtime),
    (400.0, 61.0, RowFault.load_not_rising),
  )
  rows = rows_of([(500.0, 60.0), (watts, minutes)])
  expect Datasheet.new(rows) fails :bad_row(2, fault) and fault == expected
}

test "only the first bad row is named" {
  rows = rows_of([(500.0, 60.0), (1000.0, 61.0), (900.0, 9.0), (-1.0, 5.0)])
  expect Datasheet.new(rows) fails :bad_row(2, :runtime_rising)
}

test "a row has to hold a real load" {
  watts = each(0.0, -1.0, F64.infinity(), 0.0 / 0.0)
  expect Datasheet.new(rows_of([(watts, 60.0)])) fails :bad_row(1, :invalid_load)
  expect Datasheet.new(rows_of([(1.0, 90.0), (watts, 60.0)])) fails :bad_row(2, :invalid_load)
}

test "a row has to hold a real runtime" {
  minutes = each(-1.0, F64.infinity(), 0.0 / 0.0)
  expect Datasheet.new(rows_of([(1.0, minutes)])) fails :bad_row(1, :invalid_runtime)
  expect Datasheet.new(rows_of([(1.0, 9.0), (2.0, minutes)])) fails :bad_row(2, :invalid_runtime)
}

test "a slope that overflows is refused" {
  expect Datasheet.new(rows_of([(1e-300, 1e300), (2e-300, 0.0)])) fails :bad_row(2, :too_steep)

  // These overflow only near the lighter row, where the curve is steepest.
  expect Datasheet.new(rows_of([(1e-300, 1e20), (1.0, 0.0)])) fails :bad_row(2, :too_steep)
  expect Datasheet.new(rows_of([(1.0, F64.max_value()), (4.0, 0.0)])) fails :bad_row(2, :too_steep)
}

test "a refusal says which row, and why" {
  expect "{TableError.bad_row(2, :runtime_rising)}"
    == "row 2 of the runtime table is refused: its runtime is above the previous row's"
  expect "{TableError.no_rows}" == "the runtime table has no rows"
}

test "each fault is worded as what's wrong with the row" {
  // A new fault won't compile until it has a bad row and its words here.
  (watts, minutes, words) = match each(RowFault.all) {
    :invalid_load => (0.0, 9.0, "its load isn't a finite number above 0")
    :invalid_runtime => (3.0, -1.0, "its runtime isn't a finite number of 0 or more")
    :load_not_rising => (2.0, 9.0, "its load isn't above the previous row's")
    :runtime_rising => (3.0, 1.5e308, "its runtime is above the previous row's")
    :too_steep =>
      (2.5, 9.0, "the minutes per watt since the previous row are too large for a float")
  }

  expect Datasheet.new(rows_of([(1.0, 1e308), (2.0, 1e308), (watts, minutes)])) fails refusal
    and "{refusal}" == "row 3 of the runtime table is refused: {words}"
}

fn sample() -> Datasheet {
  Datasheet.new(rows_of([(500.0, 60.0), (1000.0, 28.75), (1100.0, 28.75), (2100.0, 13.125)]))
}

test "a table covers the loads from its first row to its last" {
  expect sample().covers(each(500.0, 777.0, 2100.0))
  expect not sample().covers(each(499.99, 2100.01, 0.0 / 0.0))
}

test "a load on a row gets that row's runtime" {
  for row in sample().rows { expect minutes_at(sample(), row.watts) == row.minutes }
  expect minutes_at(Datasheet.new(rows_of([(500.0, 60.0)])), 500.0) == 60.0
}

test "a load between rows is read from the pair around it" {
  expect minutes_at(sample(), 625.0) == 29_687.5 / 625.0
  expect minutes_at(sample(), 1050.0) == 28.75
  expect minutes_at(sample(), 1600.0) == 29_593.75 / 1600.0
}

test "rounding doesn't lift the runtime just past a row" {
  // In floats, 0.3 + (0.9 - 0.3) is above 0.9.
  (longer, shorter) = each((60.0, 4.0), (0.9, 0.3))
  sheet = Datasheet.new(rows_of([(100.0, longer), (500.0, shorter)]))
  just_past = F64.from_bits(F64(100.0).bits() + 1)
  expect longer - 1e-13 < minutes_at(sheet, just_past) <= longer
}
