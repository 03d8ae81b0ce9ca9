// Compares the package with a plain version that's written from SPEC.md and README.md.

import extra/dual

import autonomy { Conditions, Datasheet, Outage, Row, Stage }

// Reads the energy along a straight line between two rows, and divides it by the load.
fn plain_curve<T: Float>(low: Row, high: Row, watts: T) -> T {
  along = (watts - low.watts) / (high.watts - low.watts)
  (low.watts * low.minutes * (1.0 - along) + high.watts * high.minutes * along) / watts
}

// Returns the nameplate runtime, and its slope toward lighter loads.
fn plain_answer(rows: [Row], conditions: Conditions) -> (F64, F64) {
  Conditions { watts, celsius, age_months } = conditions
  var minutes = rows[0].minutes, gain = 0.0
  for i in 1..rows.size {
    (low, high) = (rows[i - 1], rows[i])
    if low.watts < watts <= high.watts {
      minutes = plain_curve(low, high, watts)
      gain = dual.derivative<F64>(shed => plain_curve(low, high, watts - shed), 0.0)
    }
  }

  var left = 1.0
  for percent_lost in [1.2 * (celsius - 25.0).abs(), 0.3 * age_months] {
    left = if percent_lost < 100.0 { left * (100.0 - percent_lost) / 100.0 } else { 0.0 }
  }

  (minutes * left, gain * left)
}

// Each step adds at least 0.1 W, and may take some runtime away.
fn rows_from(steps: [(u8, u8)]) -> List<Row> {
  var tenths = 10, seconds = steps.sum(step => Int(step.1))
  var rows: List<Row> = [Row { watts: 1.0, minutes: F64(seconds) / 60.0 }]
  for (added, lost) in steps {
    tenths += 1 + Int(added)
    seconds -= Int(lost)
    rows.push(Row { watts: F64(tenths) / 10.0, minutes: F64(seconds) / 60.0 })
  }

  rows
}

// The two versions round differently, by more as the figures grow.
fn agrees(found: F64, plain: F64) -> Bool { found.is_near(plain, 1e-9 * (1.0 + plain.abs())) }

test "runtimes and gains match the plain version" (steps: List<(u8, u8)>, drift: i8, age: u8) {
  rows = rows_from(steps)
  sheet = Datasheet.new(rows)
  for i, row in rows {
    width = if i == 0 { 0.0 } else { row.watts - rows[i - 1].watts }
    for watts in [row.watts, row.watts - min(width, 0.04), row.watts - width * 0.7] {
      now = Conditions { watts, celsius: 25.0 + F64(drift) / 1.5, age_months: F64(age) * 1.5 }
      (minutes, slope) = plain_answer(rows, now)
      (derated, rated) = (autonomy.runtime(sheet, now), autonomy.nameplate_runtime(sheet, now))
      for (answer, share) in [(derated, 0.8), (rated, 1.0)] {
        expect agrees(answer.minutes, minutes * share)
        expect (answer.minutes_per_watt_shed is none) == (i == 0)
        expect answer.gain_holds_down_to_watts == rows.last_where(low => low.watts < watts)?.watts
        if answer.minutes_per_watt_shed is some(gain) { expect agrees(gain, slope * share) }
      }
    }
  }
}

// Returns how long a plan lasts, and each stage's share. The last stage is the final load's, and
// has no end.
fn plain_plan(
  rows: [Row],
  stages: [Stage],
  celsius: F64,
  age_months: F64,
  life_share: F64,
) -> (F64, List<F64>) {
  var minutes = 0.0, shares = List<F64>(), is_spent = false
  for stage in stages {
    full = plain_answer(rows, Conditions { watts: stage.watts, celsius, age_months }).0 * life_share
    left = 1.0 - shares.sum()
    if is_spent {
      shares.push(0.0)
    } else if left * full <= stage.minutes {
      is_spent = true
      minutes += left * full
      shares.push(left)
    } else {
      minutes += stage.minutes
      shares.push(stage.minutes / full)
    }
  }

  (minutes, shares)
}

test "plans match the plain version" (
  steps: List<(u8, u8)>,
  sheds: List<(u8, u8)>,
  drift: i8,
  age: u8,
) {
  rows = rows_from(steps)
  var watts = rows[rows.size - 1].watts, stages = List<Stage>()
  for (shed, length) in sheds {
    stages.push(Stage { watts, minutes: (0.01 + rows[0].minutes) * (1.0 + F64(length)) / 4096.0 })
    watts = max(watts * (1.0 - F64(shed) / 400.0), rows[0].watts)
  }

  outage = Outage { stages, celsius: 25.0 + F64(drift) / 1.5, age_months: F64(age) * 1.5 }
  sheet = Datasheet.new(rows)
  derated = autonomy.plan_runtime(sheet, outage, watts)
  rated = autonomy.plan_runtime_like(autonomy.nameplate_runtime, sheet, outage, watts)
  all_stages = stages + [Stage { watts, minutes: F64.infinity() }]
  for (answer, life_share) in [(derated, 0.8), (rated, 1.0)] {
    (minutes, shares) = plain_plan(rows, all_stages, outage.celsius, outage.age_months, life_share)
    expect agrees(answer.minutes, minutes) and answer.shares.size == shares.size
    for i, share in shares { expect agrees(answer.shares[i], share) }

    // The two versions may round a tie between stages differently, so this goes by the clock.
    start = all_stages[..answer.runs_out_in_stage - 1].sum(stage => stage.minutes)
    expect start <= answer.minutes <= start + all_stages[answer.runs_out_in_stage - 1].minutes
  }
}
