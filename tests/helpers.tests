// The tables and the helpers that several files of tests share.

import autonomy { Conditions, Datasheet, Mode, Outage, PlanRuntime, Row, Runtime, Stage }

// Takes each row's watts and minutes.
pub fn table_of(rows: [(F64, F64)]) -> Datasheet {
  Datasheet.new(rows.map(((watts, minutes)) => Row { watts, minutes }))
}

// README.md's table. Its runtimes derate to 48, 19.2 and 6.4 minutes.
pub fn table_a() -> Datasheet { table_of([(500.0, 60.0), (1000.0, 24.0), (2000.0, 8.0)]) }

// Its maker caps the runtimes, so it's level up to 200 W.
pub fn table_b() -> Datasheet {
  table_of([(100.0, 240.0), (200.0, 240.0), (400.0, 90.0), (800.0, 30.0)])
}

// Table A, with a fourth row that keeps it level from 1000 W to 1200 W.
pub fn table_with_ledge() -> Datasheet {
  table_of([(500.0, 60.0), (1000.0, 24.0), (1200.0, 24.0), (2000.0, 8.0)])
}

// It's level up to 200 W, and then falls to no runtime at all.
pub fn table_to_zero() -> Datasheet { table_of([(100.0, 30.0), (200.0, 30.0), (400.0, 0.0)]) }

pub fn table_of_one_row() -> Datasheet { table_of([(100.0, 30.0)]) }

// How a load is refused if it's outside table A.
pub const outside = "the load is outside the runtime table, which goes from 500 W to 2000 W"

// Figures for a row, from 0 to the largest float, with two that are one float apart.
pub const row_sizes: List<F64> = [
  0.0,
  5e-324,
  1e-300,
  1e-20,
  0.1,
  3.0,
  3.0000000000000004,
  1e20,
  1e300,
  F64.max_value(),
]

pub fn at(watts: F64, celsius: F64 = 25.0, age_months: F64 = 0.0) -> Conditions {
  Conditions { watts, celsius, age_months }
}

// The timed stages of README.md's plan.
pub const usual_stages: List<(F64, F64)> = [(2000.0, 2.0), (1000.0, 6.0)]

// Takes each timed stage's watts and minutes.
pub fn after(stages: [(F64, F64)], celsius: F64 = 25.0, age_months: F64 = 0.0) -> Outage {
  Outage { stages: stages.map(((watts, minutes)) => Stage { watts, minutes }), celsius, age_months }
}

pub fn answer_in(mode: Mode, sheet: Datasheet, now: Conditions) -> Runtime {
  match mode {
    :derated => autonomy.runtime(sheet, now)
    :nameplate => autonomy.nameplate_runtime(sheet, now)
  }
}

pub fn plan_in(mode: Mode, sheet: Datasheet, outage: Outage, final_watts: F64) -> PlanRuntime {
  match mode {
    :derated => autonomy.plan_runtime(sheet, outage, final_watts)
    :nameplate => autonomy.plan_runtime_like(autonomy.nameplate_runtime, sheet, outage, final_watts)
  }
}

pub fn rounded(figure: F64) -> Text { "{figure.round_to(6)}" }

pub fn summary(answer: PlanRuntime) -> Text {
  shares = answer.shares.map(rounded).join(" ")
  "{rounded(answer.minutes)} minutes, stage {answer.runs_out_in_stage}, shares {shares}"
}

pub fn lasts(mode: Mode, outage: Outage, final_watts: F64, sheet: Datasheet = table_a()) -> Text {
  summary(plan_in(mode, sheet, outage, final_watts))
}

// The words that a plan on table A is refused in.
pub fn plan_refusal(mode: Mode, outage: Outage, final_watts: F64) -> Text {
  _ = plan_in(mode, table_a(), outage, final_watts) catch e { return "{e}" }
  "not refused"
}
