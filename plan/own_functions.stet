// Checks the answers of a function that's passed to `plan_runtime_like`.

part of autonomy

// Asks about every stage, even one that the string never reaches. The first answer sets the mode.
fn agreed_mode(steady: Steady, plan: Plan) -> Mode fails PlanError {
  claim succeeds == agrees_throughout(steady, plan)
  claim if fails PlanError(reason) { is_first_disagreement(reason, steady, plan) }

  claim if succeeds {
    steady(plan.sheet, at(plan.outage, plan.final_watts)) returns last and last.mode == result
  }

  var mode = Mode.derated
  for i in 0..plan.outage.stages.size + 1 {
    invariant every j in 0..i { agrees_at(steady, plan, j) }
    invariant i == 0
      or (steady(plan.sheet, at(plan.outage, load_in(plan, 0))) returns first
        and first.mode == mode)

    given = steady(plan.sheet, plan.conditions_in(i)) catch reason {
      fail as_plan_error(reason, i + 1)
    }

    if i == 0 { mode = given.mode }
    if given.mode != mode or given.minutes != full_minutes(mode, plan, i) {
      fail :bad_stage(i + 1, :runtime_differs)
    }
  }

  prove agrees_at(steady, plan, plan.outage.stages.size)
  mode
}

fn as_plan_error(reason: ConditionsError, stage_number: Int) -> PlanError {
  match reason {
    :load_outside_table(lightest, heaviest) =>
      :bad_stage(stage_number, :load_outside_table(lightest, heaviest))
    :invalid_temperature => :invalid_temperature
    :invalid_age => :invalid_age
  }
}
