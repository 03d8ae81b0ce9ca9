// What the claims about which plans are refused, and why, mean. These take a caller's arguments
// as they came, since only good ones make a Plan.

part of autonomy

internal spec fn is_good_plan(sheet: Datasheet, outage: Outage, final_watts: F64) -> Bool {
  is_plannable(sheet, outage) and is_allowed_load(sheet, outage.stages, final_watts)
}

// Whether all of a plan but its final load is good.
pub spec fn is_plannable(sheet: Datasheet, outage: Outage) -> Bool {
  are_good_stages(sheet, outage.stages)
    and is_valid_temperature(outage.celsius)
    and is_valid_age(outage.age_months)
}

// Whether a final load may follow some timed stages.
pub spec fn is_allowed_load(sheet: Datasheet, stages: [Stage], final_watts: F64) -> Bool {
  is_in_table(sheet, final_watts)
    and (stages.size == 0 or final_watts <= stages[stages.size - 1].watts)
}

spec fn are_good_stages(sheet: Datasheet, stages: [Stage]) -> Bool {
  every i in 0..stages.size { is_good_stage(sheet, stages, i) }
}

spec fn is_good_stage(sheet: Datasheet, stages: [Stage], i: Int) -> Bool {
  0 <= i < stages.size
    and is_in_table(sheet, stages[i].watts)
    and is_valid_length(stages[i].minutes)
    and (i == 0 or stages[i].watts <= stages[i - 1].watts)
}

// This goes for a stage and for a target alike.
internal spec fn is_valid_length(minutes: F64) -> Bool { 0.0 < minutes < F64.infinity() }

// Whether a refusal gives the first thing that's wrong. The final load comes after the timed
// stages, and before the temperature.
internal spec fn is_first_plan_fault(
  reason: PlanError,
  sheet: Datasheet,
  outage: Outage,
  final_watts: F64,
) -> Bool {
  stages = outage.stages
  if are_good_stages(sheet, stages) and not is_allowed_load(sheet, stages, final_watts) {
    reason is :bad_stage(number, fault)
      and number == stages.size + 1
      and if is_in_table(sheet, final_watts) {
        fault is :load_rising
      } else {
        quotes_range(fault, sheet)
      }
  } else {
    reason is not :invalid_target and is_first_outage_fault(reason, sheet, outage)
  }
}

spec fn is_first_outage_fault(reason: PlanError, sheet: Datasheet, outage: Outage) -> Bool {
  if not are_good_stages(sheet, outage.stages) {
    reason is :bad_stage(number, fault) and is_first_bad_stage(number, fault, sheet, outage.stages)
  } else if not is_valid_temperature(outage.celsius) {
    reason is :invalid_temperature
  } else if not is_valid_age(outage.age_months) {
    reason is :invalid_age
  } else {
    reason is :invalid_target
  }
}

spec fn is_first_bad_stage(
  number: Int,
  fault: StageFault,
  sheet: Datasheet,
  stages: [Stage],
) -> Bool {
  1 <= number <= stages.size
    and (every i in 0..number - 1 { is_good_stage(sheet, stages, i) })
    and not is_good_stage(sheet, stages, number - 1)
    and if not is_in_table(sheet, stages[number - 1].watts) {
      quotes_range(fault, sheet)
    } else if not is_valid_length(stages[number - 1].minutes) {
      fault is :invalid_length
    } else {
      fault is :load_rising
    }
}

spec fn quotes_range(fault: StageFault, sheet: Datasheet) -> Bool {
  fault is :load_outside_table(lightest, heaviest) and is_table_range(sheet, lightest, heaviest)
}
