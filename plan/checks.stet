// The checks that a plan has to pass, and the type of one that has passed them.

part of autonomy

// A plan that has passed its checks against a table.
//
// What the code in this folder takes for granted is claimed on this type and on Ending. Its guards
// are proved again when a site adds a package that calls this one, and a `proved require` isn't
// assumed there.
internal type Plan {
  internal readonly sheet: read Datasheet,
  internal readonly outage: read Outage,
  internal readonly final_watts: F64,
}
  claim is_good_plan(@sheet, @outage, @final_watts)

// The final stage comes after the timed ones.
fn Plan.conditions_in(self, index: Size) -> Conditions {
  watts = @outage.stages.get(index)?.watts else @final_watts
  Conditions { watts, celsius: @outage.celsius, age_months: @outage.age_months }
}

fn check_plan(sheet: Datasheet, outage: Outage, final_watts: F64) -> Plan fails PlanError {
  check_timed_stages(sheet, outage.stages)
  if stage_fault(sheet, final_watts, none, outage.stages.last()) is some(fault) {
    fail :bad_stage(outage.stages.size + 1, fault)
  }

  check_temperature_and_age(outage)
  Plan { sheet, outage, final_watts }
}

fn check_timed_stages(sheet: Datasheet, stages: [Stage]) fails PlanError {
  claim succeeds == are_good_stages(sheet, stages)
  claim if fails PlanError(reason) {
    reason is :bad_stage(number, fault) and is_first_bad_stage(number, fault, sheet, stages)
  }

  for i, stage in stages {
    if stage_fault(sheet, stage.watts, stage.minutes, stages.get(i - 1)) is some(fault) {
      fail :bad_stage(i + 1, fault)
    }
  }
}

// The final stage has no length.
fn stage_fault(sheet: Datasheet, watts: F64, length: F64?, previous: Stage?) -> StageFault? {
  if not sheet.covers(watts) {
    return :load_outside_table(sheet.lightest_watts(), sheet.heaviest_watts())
  }

  if length is some(minutes) and not is_duration(minutes) { return :invalid_length }

  // Adding up shares can overstate what a part-spent string gives a heavier load.
  if previous is some(stage) and watts > stage.watts { return :load_rising }
  none
}

fn is_duration(minutes: F64) -> Bool { minutes.is_finite() and minutes > 0.0 }

fn check_temperature_and_age(outage: Outage) fails PlanError {
  if not is_temperature(outage.celsius) { fail :invalid_temperature }
  if not is_age(outage.age_months) { fail :invalid_age }
}
