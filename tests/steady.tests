// Checks a steady load's runtime in both modes, and which conditions are refused. The gain per watt
// is in gain.tests.

import autonomy { Conditions, Mode, nameplate_runtime, runtime }

import ./helpers {
  answer_in, at, outside, rounded, table_a, table_of, table_of_one_row, table_with_ledge,
}

test "a new string at 25 °C is still derated for end of life" {
  expect runtime(table_with_ledge(), at(500.0)).minutes == 48.0
  expect runtime(table_with_ledge(), at(2000.0)).minutes == 6.4
}

test "the three deratings multiply" {
  // The table gives 36 minutes, and the shares are 0.8, 0.94 and 0.928.
  expect runtime(table_with_ledge(), at(750.0, each(20.0, 30.0), 24.0)).minutes
    .is_near(25.122816, 1e-9)
}

test "two deratings that have both run out don't make a runtime" {
  expect runtime(table_with_ledge(), at(750.0, each(-100.0, 200.0), 1000.0)).minutes == 0.0
}

test "a string of 334 months has no runtime in either mode" {
  expect answer_in(each(Mode.all), table_a(), at(750.0, 25.0, 334.0)).minutes == 0.0
}

test "a table of one row answers only that row's load" {
  sheet = table_of_one_row()
  expect rounded(runtime(sheet, at(100.0, 30.0, 24.0)).minutes) == "20.93568"
  expect rounded(nameplate_runtime(sheet, at(100.0, 30.0, 24.0)).minutes) == "26.1696"
  expect answer_in(each(Mode.all), sheet, at(100.5, 30.0, 24.0)) fails reason
    and "{reason}" == "the load is outside the runtime table, which goes from 100 W to 100 W"
}

fn refusal(conditions: Conditions) -> Text {
  _ = runtime(table_with_ledge(), conditions) catch e { return "{e}" }
  "not refused"
}

test "a load outside the table is refused" {
  watts = each(499.999, 2000.001, 0.0, -1.0, F64.infinity(), 0.0 / 0.0)
  expect refusal(at(watts)) == outside
}

test "an impossible temperature is refused" {
  celsius = each(-273.16, F64.infinity(), -F64.infinity(), 0.0 / 0.0)
  expect runtime(table_with_ledge(), at(750.0, celsius)) fails :invalid_temperature
  expect refusal(at(750.0, celsius))
    == "the temperature isn't a finite number of -273.15 °C or more"
}

test "an impossible age is refused" {
  months = each(-0.01, -1.5, -1000.0, F64.infinity(), -F64.infinity(), 0.0 / 0.0)
  expect runtime(table_with_ledge(), at(750.0, 25.0, months)) fails :invalid_age
  expect refusal(at(750.0, 25.0, months)) == "the age isn't a finite number of 0 months or more"
}

test "the limits that the refusals quote are themselves accepted" {
  expect refusal(at(each(500.0, 2000.0), -273.15, 0.0)) == "not refused"
}

test "a refused load is told the table's range without rounding" {
  sheet = table_of([(0.125, 9.0), (1234.5678, 1.0)])
  expect runtime(sheet, at(1234.6)) fails reason
    and "{reason}"
      == "the load is outside the runtime table, which goes from 0.125 W to 1234.5678 W"
}

test "a refusal blames the load first, then the temperature, and then the age" {
  expect runtime(
    table_with_ledge(),
    at(2001.0, each(25.0, -300.0), -1.0),
  ) fails :load_outside_table(_, _)
  expect runtime(table_with_ledge(), at(2001.0, -300.0)) fails :load_outside_table(_, _)
  expect runtime(table_with_ledge(), at(750.0, -300.0, -1.0)) fails :invalid_temperature
}

test "each answer is marked with its mode" {
  expect runtime(table_with_ledge(), at(750.0)).mode == :derated
  expect nameplate_runtime(table_with_ledge(), at(750.0)).mode == :nameplate
}

test "nameplate mode gives the datasheet's figures for a new string at 25 °C" {
  for row in table_with_ledge().rows {
    expect nameplate_runtime(table_with_ledge(), at(row.watts)).minutes == row.minutes
  }
}

test "nameplate mode skips only the end-of-life derating" {
  answer = nameplate_runtime(table_with_ledge(), at(750.0, 30.0, 24.0))
  expect answer.minutes.is_near(36.0 * 0.94 * 0.928, 1e-9)
}

test "nameplate mode refuses what the default mode does" {
  expect nameplate_runtime(table_with_ledge(), at(2001.0)) fails :load_outside_table(_, _)
  expect nameplate_runtime(table_with_ledge(), at(750.0, -300.0)) fails :invalid_temperature
  expect nameplate_runtime(table_with_ledge(), at(750.0, 25.0, -1.0)) fails :invalid_age
}
