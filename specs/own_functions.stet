// What the claims about a function that's passed to `plan_runtime_like` mean.

part of autonomy

// Whether a function gives a stage's load the library's own runtime, in the mode of its answer for
// the first stage.
spec fn agrees_at(steady: Steady, plan: Plan, i: Int) -> Bool {
  steady(plan.sheet, at(plan.outage, load_in(plan, 0))) returns first
    and steady(plan.sheet, at(plan.outage, load_in(plan, i))) returns given
    and given.mode == first.mode
    and given.minutes == full_in(first.mode, plan, i)
}

spec fn agrees_throughout(steady: Steady, plan: Plan) -> Bool {
  every i in 0..=plan.outage.stages.size { agrees_at(steady, plan, i) }
}

spec fn is_first_disagreement(reason: PlanError, steady: Steady, plan: Plan) -> Bool {
  any i in 0..=plan.outage.stages.size {
    (every j in 0..i { agrees_at(steady, plan, j) })
      and not agrees_at(steady, plan, i)
      and is_due_refusal(reason, steady, plan, i)
  }
}

// Whether a stage's refusal passes on the function's own, or else blames the runtime that it gave.
spec fn is_due_refusal(reason: PlanError, steady: Steady, plan: Plan, i: Int) -> Bool {
  if steady(plan.sheet, at(plan.outage, load_in(plan, i))) fails ConditionsError(own) {
    match own {
      :load_outside_table(lightest, heaviest) => reason
          is :bad_stage(number, :load_outside_table(low, high))
        and number == i + 1
        and identical((low, high), (lightest, heaviest))
      :invalid_temperature => reason is :invalid_temperature
      :invalid_age => reason is :invalid_age
    }
  } else {
    reason is :bad_stage(number, :runtime_differs) and number == i + 1
  }
}
