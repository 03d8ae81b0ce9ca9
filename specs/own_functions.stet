// What the claims about a function that's passed to `plan_runtime_like` mean.

part of autonomy

// Whether a function gives a stage's load the library's own runtime, in the mode of its answer for
// the first stage.
spec fn agrees_at(
  steady: Steady,
  sheet: Datasheet,
  outage: Outage,
  final_watts: F64,
  i: Int,
) -> Bool {
  watts = load_in(outage, final_watts, i)
  steady(sheet, at(outage, load_in(outage, final_watts, 0))) returns first
    and steady(sheet, at(outage, watts)) returns given
    and given.mode == first.mode
    and given.minutes == steady_minutes(first.mode, sheet, outage, watts)
}

spec fn agrees_throughout(steady: Steady, sheet: Datasheet, outage: Outage, watts: F64) -> Bool {
  every i in 0..=outage.stages.size { agrees_at(steady, sheet, outage, watts, i) }
}

spec fn is_first_disagreement(
  reason: PlanError,
  steady: Steady,
  sheet: Datasheet,
  outage: Outage,
  watts: F64,
) -> Bool {
  any i in 0..=outage.stages.size {
    (every j in 0..i { agrees_at(steady, sheet, outage, watts, j) })
      and not agrees_at(steady, sheet, outage, watts, i)
      and is_due_refusal(reason, steady, sheet, at(outage, load_in(outage, watts, i)), i + 1)
  }
}

// Whether a stage's refusal passes on the function's own, or else blames the runtime that it gave.
spec fn is_due_refusal(
  reason: PlanError,
  steady: Steady,
  sheet: Datasheet,
  now: Conditions,
  number: Int,
) -> Bool {
  if steady(sheet, now) fails ConditionsError(own) {
    match own {
      :load_outside_table(lightest, heaviest) => reason
          is :bad_stage(stage, :load_outside_table(low, high))
        and stage == number
        and identical((low, high), (lightest, heaviest))
      :invalid_temperature => reason is :invalid_temperature
      :invalid_age => reason is :invalid_age
    }
  } else {
    reason is :bad_stage(stage, :runtime_differs) and stage == number
  }
}
