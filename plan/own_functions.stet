// Checks the answers of a function that's passed to `plan_runtime_like`.

part of autonomy

// Asks about every stage, even one that the string never reaches. The first answer sets the mode.
fn agreed_mode(steady: Steady, plan: Plan) -> Mode fails PlanError {
  claim succeeds == agrees_throughout(steady, plan)
  claim if fails PlanError(reason) { is_first_disagreement(reason, steady, plan) }

  claim if succeeds {
    steady(plan.sheet, at(plan.outage, plan.final_watts)) returns last and last.mode == result
  }

  mode = given_mode(steady, plan, 0)
  for i in 1..plan.outage.stages.size + 1 {
    invariant every j in 0..i { agrees_at(steady, plan, j) }

    if given_mode(steady, plan, i) != mode { fail :bad_stage(i + 1, :runtime_differs) }
  }

  prove agrees_at(steady, plan, plan.outage.stages.size)
  mode
}

// Asks about one stage, and returns the answer's mode if its minutes are the library's own there.
fn given_mode(steady: Steady, plan: Plan, index: Size) -> Mode fails PlanError {
  given = steady(plan.sheet, plan.conditions_in(index)) catch reason {
    fail as_plan_error(reason, index + 1)
  }

  if given.minutes != full_minutes(given.mode, plan, index) {
    fail :bad_stage(index + 1, :runtime_differs)
  }

  given.mode
}

fn as_plan_error(reason: ConditionsError, stage_number: Int) -> PlanError {
  match reason {
    :load_outside_table(lightest, heaviest) =>
      :bad_stage(stage_number, :load_outside_table(lightest, heaviest))
    :invalid_temperature => :invalid_temperature
    :invalid_age => :invalid_age
  }
}
