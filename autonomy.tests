const sample_rows: List<Row> = [
  Row { watts: 500.0, minutes: 60.0 },
  Row { watts: 1000.0, minutes: 24.0 },
  Row { watts: 1200.0, minutes: 24.0 },
  Row { watts: 2000.0, minutes: 8.0 },
]

fn sample() -> Datasheet { Datasheet.new(sample_rows) }

fn at(watts: F64, celsius: F64 = 25.0, age_months: F64 = 0.0) -> Conditions {
  Conditions { watts, celsius, age_months }
}

fn is_near(a: F64, b: F64) -> Bool { (a - b).abs() <= 1e-9 }

test "a new string at 25 °C is still derated for end of life" {
  expect runtime(sample(), at(500.0)).minutes == 48.0
  expect runtime(sample(), at(2000.0)).minutes == 6.4
}

test "the three deratings multiply" {
  // The table gives 36 minutes, and the shares are 0.8, 0.94 and 0.928.
  expect is_near(runtime(sample(), at(750.0, each(20.0, 30.0), 24.0)).minutes, 25.122816)
}

test "two deratings that have both run out don't make a runtime" {
  expect runtime(sample(), at(750.0, each(-100.0, 200.0), 1000.0)).minutes == 0.0
}

fn refusal(conditions: Conditions) -> Text {
  _ = runtime(sample(), conditions) catch e { return "{e}" }
  "not refused"
}

test "a load outside the table is refused" {
  watts = each(499.999, 2000.001, 0.0, -1.0, F64.infinity(), 0.0 / 0.0)
  expect refusal(at(watts))
    == "the load is outside the runtime table, which goes from 500 W to 2000 W"
}

test "an impossible temperature is refused" {
  celsius = each(-273.16, F64.infinity(), -F64.infinity(), 0.0 / 0.0)
  expect runtime(sample(), at(750.0, celsius)) fails :invalid_temperature
  expect refusal(at(750.0, celsius))
    == "the temperature isn't a finite number of -273.15 °C or more"
}

test "an impossible age is refused" {
  months = each(-0.01, -1.5, -1000.0, F64.infinity(), -F64.infinity(), 0.0 / 0.0)
  expect runtime(sample(), at(750.0, 25.0, months)) fails :invalid_age
  expect refusal(at(750.0, 25.0, months)) == "the age isn't a finite number of 0 months or more"
}

test "the limits that the refusals quote are themselves accepted" {
  expect refusal(at(each(500.0, 2000.0), -273.15, 0.0)) == "not refused"
}

test "a refused load is told the table's range without rounding" {
  sheet =
    Datasheet.new([Row { watts: 0.125, minutes: 9.0 }, Row { watts: 1234.5678, minutes: 1.0 }])
  expect runtime(sheet, at(1234.6)) fails reason
    and "{reason}"
      == "the load is outside the runtime table, which goes from 0.125 W to 1234.5678 W"
}

test "a refusal blames the load first, then the temperature, and then the age" {
  expect runtime(sample(), at(2001.0, each(25.0, -300.0), -1.0)) fails :load_outside_table(_, _)
  expect runtime(sample(), at(2001.0, -300.0)) fails :load_outside_table(_, _)
  expect runtime(sample(), at(750.0, -300.0, -1.0)) fails :invalid_temperature
}

fn gain(conditions: Conditions) -> F64 {
  runtime(sample(), conditions).minutes_per_watt_shed else panic("there's a lighter row")
}

test "a shed watt buys the slope at the load, derated as the runtime is" {
  expect is_near(gain(at(750.0)), 0.064 * 0.8)
  expect is_near(gain(at(750.0, 30.0, 24.0)), 0.064 * 0.8 * 0.94 * 0.928)
}

test "on a row, the gain is the slope toward the lighter row" {
  expect is_near(gain(at(1000.0)), 0.036 * 0.8)
  expect is_near(gain(at(2000.0)), 0.012 * 0.8)
}

test "shedding buys nothing where the table is level, or the string is spent" {
  expect gain(each(at(1100.0), at(1200.0), at(750.0, 200.0))).to_fixed(3) == "0.000"
}

test "no gain is known at the table's lightest load" {
  expect runtime(sample(), at(500.0)).minutes_per_watt_shed is none
}

test "shedding load buys at least what was promised" {
  now = at(each(600.0, 1000.0, 1150.0, 1300.0, 2000.0), each(-5.0, 25.0, 41.5), each(0.0, 48.0))
  later = Conditions { ..now, watts: now.watts - 100.0 }
  bought = runtime(sample(), later).minutes - runtime(sample(), now).minutes
  expect bought >= 100.0 * gain(now)
}

test "each answer is marked with its mode" {
  expect runtime(sample(), at(750.0)).mode == :derated
  expect nameplate_runtime(sample(), at(750.0)).mode == :nameplate
}

test "nameplate mode gives the datasheet's figures for a new string at 25 °C" {
  for row in sample_rows {
    expect nameplate_runtime(sample(), at(row.watts)).minutes == row.minutes
  }
}

test "nameplate mode skips only the end-of-life derating" {
  answer = nameplate_runtime(sample(), at(750.0, 30.0, 24.0))
  expect is_near(answer.minutes, 36.0 * 0.94 * 0.928)
  expect answer.minutes_per_watt_shed is some(gain) and is_near(gain, 0.064 * 0.94 * 0.928)
}

test "nameplate mode refuses what the default mode does" {
  expect nameplate_runtime(sample(), at(2001.0)) fails :load_outside_table(_, _)
  expect nameplate_runtime(sample(), at(750.0, -300.0)) fails :invalid_temperature
  expect nameplate_runtime(sample(), at(750.0, 25.0, -1.0)) fails :invalid_age
}
