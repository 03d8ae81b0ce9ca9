// The rules that users of staged plans rely on. The steps of their proofs are in lemmas/.

part of proved

// What `plan_runtime_like` does with `nameplate_runtime`, which the rules below are stated of.
pub fn nameplate_plan(sheet: Datasheet, outage: Outage, final_watts: F64) -> PlanRuntime
    fails PlanError {
  claim succeeds == is_good_plan(sheet, outage, final_watts)
  claim if fails PlanError(reason) { is_first_plan_fault(reason, sheet, outage, final_watts) }
  claim if succeeds {
    is_plan_answer(:nameplate, result, sheet, outage, final_watts)
  }

  plan_runtime_like(nameplate_runtime, sheet, outage, final_watts)
}

// Like `plan_runtime`, this is never refused for the runtimes that it's given.
pub fn derated_plan(sheet: Datasheet, outage: Outage, final_watts: F64) -> PlanRuntime
    fails PlanError {
  claim succeeds == is_good_plan(sheet, outage, final_watts)
  claim if succeeds { is_plan_answer(:derated, result, sheet, outage, final_watts) }

  plan_runtime_like(runtime, sheet, outage, final_watts)
}

// A plan never rests on a runtime that the function it was passed doesn't give. Nothing is known
// of `steady` here, so this also has `plan_runtime_like`'s own claims proved for any function.
pub fn plan_like_any(
  steady: Steady,
  sheet: Datasheet,
  outage: Outage,
  final_watts: F64,
) -> PlanRuntime fails PlanError {
  claim if succeeds {
    is_plan_answer(result.mode, result, sheet, outage, final_watts)
  }

  claim if succeeds {
    every i in 0..=outage.stages.size {
      steady(sheet, at(outage, load_in(outage, final_watts, i))) returns given
        and given.mode == result.mode
        and given.minutes
          == steady_minutes(result.mode, sheet, outage, load_in(outage, final_watts, i))
    }
  }

  plan_runtime_like(steady, sheet, outage, final_watts)
}

pub proof fn no_stages_last_the_runtime(sheet: Datasheet, outage: Outage, watts: F64) {
  require is_good_plan(sheet, outage, watts)
  require outage.stages.size == 0

  claim plan_runtime(sheet, outage, watts).minutes == runtime(sheet, at(outage, watts)).minutes
  claim nameplate_plan(sheet, outage, watts).minutes
    == nameplate_runtime(sheet, at(outage, watts)).minutes

  prove 0.0 + 1.0 * steady_minutes(:derated, sheet, outage, watts)
    == steady_minutes(:derated, sheet, outage, watts)
  prove 0.0 + 1.0 * steady_minutes(:nameplate, sheet, outage, watts)
    == steady_minutes(:nameplate, sheet, outage, watts)
}

// More load in any stage, a room further from 25 °C and older cells never make a plan last longer,
// alone or together.
pub proof fn harsher_plan_never_lasts_longer(
  sheet: Datasheet,
  mild: Outage,
  harsh: Outage,
  mild_watts: F64,
  harsh_watts: F64,
) {
  require is_real_plan(sheet, mild, mild_watts), is_real_plan(sheet, harsh, harsh_watts)
  require is_harsher_outage(harsh, mild), harsh_watts >= mild_watts

  claim plan_runtime(sheet, harsh, harsh_watts).minutes
    <= plan_runtime(sheet, mild, mild_watts).minutes
  claim nameplate_plan(sheet, harsh, harsh_watts).minutes
    <= nameplate_plan(sheet, mild, mild_watts).minutes

  plan_falls_from(:derated, :derated, sheet, mild, harsh, mild_watts, harsh_watts, 0)
  plan_falls_from(:nameplate, :nameplate, sheet, mild, harsh, mild_watts, harsh_watts, 0)
}

pub proof fn derated_plan_is_never_above_nameplate(sheet: Datasheet, outage: Outage, watts: F64) {
  require is_real_plan(sheet, outage, watts)

  claim plan_runtime(sheet, outage, watts).minutes <= nameplate_plan(sheet, outage, watts).minutes

  // Derating is one more way for a plan to be harsher.
  plan_falls_from(:nameplate, :derated, sheet, outage, outage, watts, watts, 0)
}

// A plan lasts no less than its first load would alone, and no longer than its final load would.
// Bounding the rounding takes narrower sizes than the other rules do.
pub proof fn plan_lies_between_its_loads(sheet: Datasheet, outage: Outage, final_watts: F64) {
  require is_real_plan(sheet, outage, final_watts), has_bounded_rounding(sheet, outage)

  spec first_watts = load_in(outage, final_watts, 0)
  spec rounding = slack(outage.stages.size)

  claim plan_runtime(sheet, outage, final_watts).minutes
    >= runtime(sheet, at(outage, first_watts)).minutes * (1.0 - rounding)
  claim plan_runtime(sheet, outage, final_watts).minutes
    <= runtime(sheet, at(outage, final_watts)).minutes * (1.0 + rounding)
  claim nameplate_plan(sheet, outage, final_watts).minutes
    >= nameplate_runtime(sheet, at(outage, first_watts)).minutes * (1.0 - rounding)
  claim nameplate_plan(sheet, outage, final_watts).minutes
    <= nameplate_runtime(sheet, at(outage, final_watts)).minutes * (1.0 + rounding)

  steady_is_the_runtime(sheet, outage, first_watts)
  steady_is_the_runtime(sheet, outage, final_watts)
  starts_between(steady_minutes(:derated, sheet, outage, first_watts))
  starts_between(steady_minutes(:derated, sheet, outage, final_watts))
  stays_between_from(:derated, sheet, outage, final_watts, 0)
  starts_between(steady_minutes(:nameplate, sheet, outage, first_watts))
  starts_between(steady_minutes(:nameplate, sheet, outage, final_watts))
  stays_between_from(:nameplate, sheet, outage, final_watts, 0)
}

pub proof fn kept_load_lasts(sheet: Datasheet, outage: Outage, target: F64) {
  require is_plannable(sheet, outage), 0.0 < target < F64.infinity()

  claim if load_to_keep(sheet, outage, target) is :keep(watts, _) {
    plan_runtime(sheet, outage, watts).minutes >= target
  }
}

// A kept load can be rounded down, as far as the table's lightest.
pub proof fn rounded_load_lasts(sheet: Datasheet, outage: Outage, target: F64, watts: F64) {
  require is_real_plan(sheet, outage, sheet.rows[0].watts), 0.0 < target < F64.infinity()

  claim if load_to_keep(sheet, outage, target) is :keep(kept, _)
      and sheet.rows[0].watts <= watts <= kept {
    plan_runtime(sheet, outage, watts).minutes >= target
  }

  if load_to_keep(sheet, outage, target) returns :keep(kept, _)
      and sheet.rows[0].watts <= watts <= kept {
    lighter_load_lasts(sheet, outage, target, watts, kept)
  }
}

// A final load that would last the target is never withheld, nor passed over for a lighter one.
pub proof fn no_heavier_load_lasts(sheet: Datasheet, outage: Outage, target: F64, watts: F64) {
  require is_real_plan(sheet, outage, watts), 0.0 < target < F64.infinity()

  claim if plan_runtime(sheet, outage, watts).minutes >= target {
    load_to_keep(sheet, outage, target) is :keep(kept, _) and kept >= watts
  }

  lighter_load_lasts(sheet, outage, target, sheet.rows[0].watts, watts)
  if load_to_keep(sheet, outage, target) returns :keep(kept, _) and kept < watts {
    // The next float up falls short, and it's no heavier than this load.
    lighter_load_lasts(sheet, outage, target, next_float(kept), watts)
  }
}

// The prover only follows a division's rounding for numbers of these sizes. The code has no such
// limits, and tests/plan_rules.tests tries it beyond them.
spec fn is_real_plan(sheet: Datasheet, outage: Outage, final_watts: F64) -> Bool {
  is_good_plan(sheet, outage, final_watts)
    and sheet.rows[0].minutes <= 1e50
    and every i in 0..outage.stages.size { outage.stages[i].minutes >= 1e-50 }
}

spec fn has_bounded_rounding(sheet: Datasheet, outage: Outage) -> Bool {
  sheet.rows[0].minutes <= 1e20
    and outage.stages.size <= 1_000_000_000
    and every i in 0..outage.stages.size { outage.stages[i].minutes >= 1e-20 }
}

// The relative error that's allowed for a number of timed stages.
spec fn slack(stages: Int) -> F64 {
  if 0 <= stages <= 1_000_000_000 { F64(stages) * 1e-14 } else { 0.0 }
}

spec fn is_harsher_outage(harsh: Outage, mild: Outage) -> Bool {
  harsh.age_months >= mild.age_months
    and is_as_far(harsh.celsius, mild.celsius)
    and harsh.stages.size == mild.stages.size
    and every i in 0..mild.stages.size {
      harsh.stages[i].watts >= mild.stages[i].watts
        and harsh.stages[i].minutes == mild.stages[i].minutes
    }
}
