// The rules that users of staged plans rely on. The steps of their proofs are in lemmas/.

part of proved

// What `plan_runtime_like` does with `nameplate_runtime`, which the rules below are stated of.
pub fn nameplate_plan(sheet: Datasheet, outage: Outage, final_watts: F64) -> PlanRuntime
    fails PlanError {
  claim succeeds == is_good_plan(sheet, outage, final_watts)
  claim if fails PlanError(reason) { is_first_plan_fault(reason, sheet, outage, final_watts) }
  claim if succeeds {
    is_plan_answer(:nameplate, result, plan_of(sheet, outage, final_watts))
  }

  plan_runtime_like(nameplate_runtime, sheet, outage, final_watts)
}

// Like `plan_runtime`, this is never refused for the runtimes that it's given.
pub fn derated_plan(sheet: Datasheet, outage: Outage, final_watts: F64) -> PlanRuntime
    fails PlanError {
  claim succeeds == is_good_plan(sheet, outage, final_watts)
  claim if succeeds {
    is_plan_answer(:derated, result, plan_of(sheet, outage, final_watts))
  }

  plan_runtime_like(runtime, sheet, outage, final_watts)
}

// A plan never rests on a runtime that the function it was passed doesn't give. Nothing is known
// of `steady` here, so this also has `plan_runtime_like`'s own claims proved for any function.
pub fn plan_like_any(
  steady: Steady,
  sheet: Datasheet,
  outage: Outage,
  final_watts: F64,
) -> PlanRuntime fails PlanError {
  spec plan = plan_of(sheet, outage, final_watts)

  claim if succeeds { is_plan_answer(result.mode, result, plan) }
  claim if succeeds {
    every i in 0..=outage.stages.size {
      steady(sheet, at(outage, load_in(plan, i))) returns given
        and given.mode == result.mode
        and given.minutes == full_in(result.mode, plan, i)
    }
  }

  plan_runtime_like(steady, sheet, outage, final_watts)
}

pub proof fn no_stages_last_the_runtime(sheet: Datasheet, outage: Outage, final_watts: F64) {
  require is_good_plan(sheet, outage, final_watts)
  require outage.stages.size == 0

  claim plan_runtime(sheet, outage, final_watts).minutes
    == runtime(sheet, at(outage, final_watts)).minutes
  claim nameplate_plan(sheet, outage, final_watts).minutes
    == nameplate_runtime(sheet, at(outage, final_watts)).minutes

  prove 0.0 + 1.0 * steady_minutes(:derated, sheet, at(outage, final_watts))
    == steady_minutes(:derated, sheet, at(outage, final_watts))
  prove 0.0 + 1.0 * steady_minutes(:nameplate, sheet, at(outage, final_watts))
    == steady_minutes(:nameplate, sheet, at(outage, final_watts))
}

// More load in any stage, a room further from 25 °C and older cells never make a plan last longer,
// alone or together.
pub proof fn harsher_plan_never_lasts_longer(
  sheet: Datasheet,
  mild: Outage,
  harsh: Outage,
  mild_final_watts: F64,
  harsh_final_watts: F64,
) {
  require is_real_plan(sheet, mild, mild_final_watts), is_real_plan(sheet, harsh, harsh_final_watts)
  require is_harsher_outage(harsh, mild), harsh_final_watts >= mild_final_watts

  claim plan_runtime(sheet, harsh, harsh_final_watts).minutes
    <= plan_runtime(sheet, mild, mild_final_watts).minutes
  claim nameplate_plan(sheet, harsh, harsh_final_watts).minutes
    <= nameplate_plan(sheet, mild, mild_final_watts).minutes

  mild_plan = plan_of(sheet, mild, mild_final_watts)
  harsh_plan = plan_of(sheet, harsh, harsh_final_watts)
  plan_falls_from(:derated, :derated, mild_plan, harsh_plan, 0)
  plan_falls_from(:nameplate, :nameplate, mild_plan, harsh_plan, 0)
}

pub proof fn derated_plan_is_never_above_nameplate(
  sheet: Datasheet,
  outage: Outage,
  final_watts: F64,
) {
  require is_real_plan(sheet, outage, final_watts)

  claim plan_runtime(sheet, outage, final_watts).minutes
    <= nameplate_plan(sheet, outage, final_watts).minutes

  // Derating is one more way for a plan to be harsher.
  plan = plan_of(sheet, outage, final_watts)
  plan_falls_from(:nameplate, :derated, plan, plan, 0)
}

// A plan lasts no less than its first load would alone, and no longer than its final load would.
// Bounding the rounding takes narrower sizes than the other rules do.
pub proof fn plan_lies_between_its_loads(sheet: Datasheet, outage: Outage, final_watts: F64) {
  require is_real_plan(sheet, outage, final_watts), has_bounded_rounding(sheet, outage)

  spec plan = plan_of(sheet, outage, final_watts)
  spec first_watts = load_in(plan, 0)
  spec rounding = slack(outage.stages.size)

  claim plan_runtime(sheet, outage, final_watts).minutes
    >= runtime(sheet, at(outage, first_watts)).minutes * (1.0 - rounding)
  claim plan_runtime(sheet, outage, final_watts).minutes
    <= runtime(sheet, at(outage, final_watts)).minutes * (1.0 + rounding)
  claim nameplate_plan(sheet, outage, final_watts).minutes
    >= nameplate_runtime(sheet, at(outage, first_watts)).minutes * (1.0 - rounding)
  claim nameplate_plan(sheet, outage, final_watts).minutes
    <= nameplate_runtime(sheet, at(outage, final_watts)).minutes * (1.0 + rounding)

  steady_is_the_runtime(sheet, at(outage, first_watts))
  steady_is_the_runtime(sheet, at(outage, final_watts))
  starts_between(steady_minutes(:derated, sheet, at(outage, first_watts)))
  starts_between(steady_minutes(:derated, sheet, at(outage, final_watts)))
  stays_between_from(:derated, plan, 0)
  starts_between(steady_minutes(:nameplate, sheet, at(outage, first_watts)))
  starts_between(steady_minutes(:nameplate, sheet, at(outage, final_watts)))
  stays_between_from(:nameplate, plan, 0)
}

pub proof fn kept_load_lasts(sheet: Datasheet, outage: Outage, target: F64) {
  require is_plannable(sheet, outage), is_valid_length(target)

  claim if load_to_keep(sheet, outage, target) is :keep(final_watts, _) {
    plan_runtime(sheet, outage, final_watts).minutes >= target
  }
}

// A kept load can be rounded down, as far as the table's lightest.
pub proof fn rounded_load_lasts(sheet: Datasheet, outage: Outage, target: F64, final_watts: F64) {
  require is_real_plan(sheet, outage, sheet.rows[0].watts), is_valid_length(target)

  claim if load_to_keep(sheet, outage, target) is :keep(kept, _)
      and sheet.rows[0].watts <= final_watts <= kept {
    plan_runtime(sheet, outage, final_watts).minutes >= target
  }

  if load_to_keep(sheet, outage, target) returns :keep(kept, _)
      and sheet.rows[0].watts <= final_watts <= kept {
    lighter_load_lasts(plan_of(sheet, outage, kept), final_watts, target)
  }
}

// A final load that would last the target is never withheld, nor passed over for a lighter one.
pub proof fn no_heavier_load_lasts(
  sheet: Datasheet,
  outage: Outage,
  target: F64,
  final_watts: F64,
) {
  require is_real_plan(sheet, outage, final_watts), is_valid_length(target)

  claim if plan_runtime(sheet, outage, final_watts).minutes >= target {
    load_to_keep(sheet, outage, target) is :keep(kept, _) and kept >= final_watts
  }

  plan = plan_of(sheet, outage, final_watts)
  lighter_load_lasts(plan, sheet.rows[0].watts, target)
  if load_to_keep(sheet, outage, target) returns :keep(kept, _) and kept < final_watts {
    // The next float up falls short, and it's no heavier than this load.
    lighter_load_lasts(plan, next_float(kept), target)
  }
}

spec fn is_real_plan(sheet: Datasheet, outage: Outage, final_watts: F64) -> Bool {
  is_good_plan(sheet, outage, final_watts) and has_real_sizes(sheet, outage)
}

// The prover only follows a division's rounding for numbers of these sizes. The code has no such
// limits, and tests/plan_rules.tests tries it beyond them.
spec fn has_real_sizes(sheet: Datasheet, outage: Outage) -> Bool {
  sheet.rows[0].minutes <= 1e50
    and every i in 0..outage.stages.size { outage.stages[i].minutes >= 1e-50 }
}

spec fn has_bounded_rounding(sheet: Datasheet, outage: Outage) -> Bool {
  sheet.rows[0].minutes <= 1e20
    and outage.stages.size <= 1_000_000_000
    and every i in 0..outage.stages.size { outage.stages[i].minutes >= 1e-20 }
}

// The relative error that's allowed for a number of timed stages.
spec fn slack(stages: Int) -> F64 {
  if 0 <= stages <= 1_000_000_000 { F64(stages) * 1e-14 } else { 0.0 }
}

spec fn is_harsher_outage(harsh: Outage, mild: Outage) -> Bool {
  harsh.age_months >= mild.age_months
    and is_as_far(harsh.celsius, mild.celsius)
    and harsh.stages.size == mild.stages.size
    and every i in 0..mild.stages.size {
      harsh.stages[i].watts >= mild.stages[i].watts
        and harsh.stages[i].minutes == mild.stages[i].minutes
    }
}
