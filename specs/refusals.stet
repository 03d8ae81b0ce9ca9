// What the claims about which plans are refused, and why, mean.

part of autonomy

pub spec fn is_plannable(sheet: Datasheet, outage: Outage) -> Bool {
  are_good_stages(sheet, outage.stages)
    and -273.15 <= outage.celsius < F64.infinity()
    and 0.0 <= outage.age_months < F64.infinity()
}

// Whether a final load may follow some timed stages.
pub spec fn is_allowed_load(sheet: Datasheet, stages: [Stage], watts: F64) -> Bool {
  is_in_table(sheet, watts) and (stages.size == 0 or watts <= stages[stages.size - 1].watts)
}

spec fn are_good_stages(sheet: Datasheet, stages: [Stage]) -> Bool {
  every i in 0..stages.size { is_good_stage(sheet, stages, i) }
}

spec fn is_good_stage(sheet: Datasheet, stages: [Stage], i: Int) -> Bool {
  0 <= i < stages.size
    and is_in_table(sheet, stages[i].watts)
    and 0.0 < stages[i].minutes < F64.infinity()
    and (i == 0 or stages[i].watts <= stages[i - 1].watts)
}

spec fn is_in_table(sheet: Datasheet, watts: F64) -> Bool {
  sheet.rows[0].watts <= watts <= sheet.rows[sheet.rows.size - 1].watts
}

// Whether a refusal gives the first thing that's wrong. The final load comes after the timed
// stages, and before the temperature.
internal spec fn is_first_plan_fault(
  reason: PlanError,
  sheet: Datasheet,
  outage: Outage,
  watts: F64,
) -> Bool {
  stages = outage.stages
  if are_good_stages(sheet, stages) and not is_allowed_load(sheet, stages, watts) {
    reason is :bad_stage(number, fault)
      and number == stages.size + 1
      and if is_in_table(sheet, watts) { fault is :load_rising } else { quotes_range(fault, sheet) }
  } else {
    reason is not :invalid_target and is_first_outage_fault(reason, sheet, outage)
  }
}

spec fn is_first_outage_fault(reason: PlanError, sheet: Datasheet, outage: Outage) -> Bool {
  if not are_good_stages(sheet, outage.stages) {
    reason is :bad_stage(number, fault) and is_first_bad_stage(number, fault, sheet, outage.stages)
  } else if not (-273.15 <= outage.celsius < F64.infinity()) {
    reason is :invalid_temperature
  } else if not (0.0 <= outage.age_months < F64.infinity()) {
    reason is :invalid_age
  } else {
    reason is :invalid_target
  }
}

spec fn is_first_bad_stage(
  number: Int,
  fault: StageFault,
  sheet: Datasheet,
  stages: [Stage],
) -> Bool {
  1 <= number <= stages.size
    and (every i in 0..number - 1 { is_good_stage(sheet, stages, i) })
    and not is_good_stage(sheet, stages, number - 1)
    and if not is_in_table(sheet, stages[number - 1].watts) {
      quotes_range(fault, sheet)
    } else if not (0.0 < stages[number - 1].minutes < F64.infinity()) {
      fault is :invalid_length
    } else {
      fault is :load_rising
    }
}

spec fn quotes_range(fault: StageFault, sheet: Datasheet) -> Bool {
  fault is :load_outside_table(lightest, heaviest)
    and lightest == sheet.rows[0].watts
    and heaviest == sheet.rows[sheet.rows.size - 1].watts
}
