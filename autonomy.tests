const sample_rows: List<Row> = [
  Row { watts: 500.0, minutes: 60.0 },
  Row { watts: 1000.0, minutes: 24.0 },
  Row { watts: 1200.0, minutes: 24.0 },
  Row { watts: 2000.0, minutes: 8.0 },
]

fn sample() -> Datasheet { Datasheet.new(sample_rows) }

fn at(watts: F64, celsius: F64 = 25.0, age_months: F64 = 0.0) -> Conditions {
  Conditions { watts, celsius, age_months }
}

fn is_near(a: F64, b: F64) -> Bool { (a - b).abs() <= 1e-9 }

test "a new string at 25 °C is still derated for end of life" {
  expect runtime(sample(), at(500.0)).minutes == 48.0
  expect runtime(sample(), at(2000.0)).minutes == 6.4
}

test "the three deratings multiply" {
  // The table gives 42 minutes, and the shares are 0.8, 0.94 and 0.928.
  expect is_near(runtime(sample(), at(750.0, each(20.0, 30.0), 24.0)).minutes, 29.309952)
}

test "two deratings that have both run out don't make a runtime" {
  expect runtime(sample(), at(750.0, each(-100.0, 200.0), 1000.0)).minutes == 0.0
}

fn refusal(conditions: Conditions) -> Text {
  _ = runtime(sample(), conditions) catch e { return "{e}" }
  "not refused"
}

test "a load outside the table is refused" {
  watts = each(499.999, 2000.001, 0.0, -1.0, F64.infinity(), 0.0 / 0.0)
  expect refusal(at(watts))
    == "the load is outside the runtime table, which goes from 500 W to 2000 W"
}

test "an impossible temperature is refused" {
  celsius = each(-273.16, F64.infinity(), -F64.infinity(), 0.0 / 0.0)
  expect runtime(sample(), at(750.0, celsius)) fails :invalid_temperature
}

test "an impossible age is refused" {
  months = each(-0.01, F64.infinity(), 0.0 / 0.0)
  expect runtime(sample(), at(750.0, 25.0, months)) fails :invalid_age
}
