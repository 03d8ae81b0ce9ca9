// Compares the package with a plain version that's written from SPEC.md and NOTES.md.

import autonomy { Conditions, Datasheet, Row }

fn plain_minutes(rows: [Row], conditions: Conditions) -> F64 {
  Conditions { watts, celsius, age_months } = conditions
  var minutes = rows[0].minutes
  for i in 1..rows.size {
    (low, high) = (rows[i - 1], rows[i])
    if low.watts <= watts <= high.watts {
      along = (watts - low.watts) / (high.watts - low.watts)
      minutes = low.minutes * (1.0 - along) + high.minutes * along
    }
  }

  for percent_lost in [1.2 * (celsius - 25.0).abs(), 0.3 * age_months] {
    minutes = if percent_lost < 100.0 { minutes * (100.0 - percent_lost) / 100.0 } else { 0.0 }
  }

  minutes
}

// Each step adds at least 0.1 W, and may take some runtime away.
fn rows_from(steps: [(u8, u8)]) -> List<Row> {
  var tenths = 10, seconds = steps.sum(step => Int(step.1))
  var rows: List<Row> = [Row { watts: 1.0, minutes: F64(seconds) / 60.0 }]
  for (added, lost) in steps {
    tenths += 1 + Int(added)
    seconds -= Int(lost)
    rows.push(Row { watts: F64(tenths) / 10.0, minutes: F64(seconds) / 60.0 })
  }

  rows
}

fn is_near(a: F64, b: F64) -> Bool { (a - b).abs() <= 1e-9 * (1.0 + b.abs()) }

test "runtimes and gains match the plain version" (steps: List<(u8, u8)>, drift: i8, age: u8) {
  rows = rows_from(steps)
  sheet = Datasheet.new(rows)
  for i, row in rows {
    for watts in [row.watts, if i == 0 { row.watts } else { row.watts - 0.04 }] {
      now = Conditions { watts, celsius: 25.0 + F64(drift) / 1.5, age_months: F64(age) * 1.5 }
      answer = autonomy.runtime(sheet, now)
      expect is_near(answer.minutes, plain_minutes(rows, now) * 0.8)
      expect is_near(autonomy.nameplate_runtime(sheet, now).minutes, plain_minutes(rows, now))
      expect (answer.minutes_per_watt_shed is none) == (i == 0)
      if answer.minutes_per_watt_shed is some(gain) {
        after_shedding = plain_minutes(rows, Conditions { ..now, watts: watts - 0.05 }) * 0.8
        expect is_near(answer.minutes + gain * 0.05, after_shedding)
      }
    }
  }
}

test "a table of 100,000 rows is read at every row" {
  rows = List.filled_by(100_000, i => Row { watts: F64(i + 1), minutes: 1e6 / F64(i + 1) })
  sheet = Datasheet.new(rows)
  for row in rows {
    rated = Conditions { watts: row.watts, celsius: 25.0, age_months: 0.0 }
    expect autonomy.runtime(sheet, rated).minutes == row.minutes * 0.8
  }
}

test "the largest numbers don't overflow" {
  top = F64.max_value()
  sheet = Datasheet.new([Row { watts: 1.0, minutes: top }, Row { watts: 4.0, minutes: 0.0 }])
  watts = F64.from_bits(F64(1.0).bits() + 1)
  answer = autonomy.nameplate_runtime(sheet, Conditions { watts, celsius: 25.0, age_months: 0.0 })
  expect is_near(answer.minutes, top)
  expect answer.minutes_per_watt_shed == top / 3.0
}
