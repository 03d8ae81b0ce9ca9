// The rules that users of staged plans rely on.

part of proved

// What `plan_runtime_like` does with `nameplate_runtime`, which the rules below are stated of.
pub fn nameplate_plan(sheet: Datasheet, outage: Outage, final_watts: F64) -> PlanRuntime
    fails PlanError {
  claim succeeds
    == (is_plannable(sheet, outage) and is_allowed_load(sheet, outage.stages, final_watts))
  claim if fails PlanError(reason) { is_first_plan_fault(reason, sheet, outage, final_watts) }
  claim if succeeds {
    is_plan_answer(:nameplate, result, sheet, outage, final_watts)
  }

  plan_runtime_like(nameplate_runtime, sheet, outage, final_watts)
}

// Like `plan_runtime`, this is never refused for the runtimes that it's given.
pub fn derated_plan(sheet: Datasheet, outage: Outage, final_watts: F64) -> PlanRuntime
    fails PlanError {
  claim succeeds
    == (is_plannable(sheet, outage) and is_allowed_load(sheet, outage.stages, final_watts))
  claim if succeeds { is_plan_answer(:derated, result, sheet, outage, final_watts) }

  plan_runtime_like(runtime, sheet, outage, final_watts)
}

// A plan never rests on a runtime that the function it was passed doesn't give. Nothing is known
// of `steady` here, so this also has `plan_runtime_like`'s own claims proved for any function.
pub fn plan_like_any(
  steady: Steady,
  sheet: Datasheet,
  outage: Outage,
  final_watts: F64,
) -> PlanRuntime fails PlanError {
  claim if succeeds {
    is_plan_answer(result.mode, result, sheet, outage, final_watts)
  }

  claim if succeeds {
    every i in 0..=outage.stages.size {
      steady(sheet, at(outage, load_in(outage, final_watts, i))) returns given
        and given.mode == result.mode
        and given.minutes
          == steady_minutes(result.mode, sheet, outage, load_in(outage, final_watts, i))
    }
  }

  plan_runtime_like(steady, sheet, outage, final_watts)
}

pub proof fn no_stages_last_the_runtime(sheet: Datasheet, outage: Outage, watts: F64) {
  require is_plannable(sheet, outage), is_allowed_load(sheet, outage.stages, watts)
  require outage.stages.size == 0

  claim plan_runtime(sheet, outage, watts).minutes == runtime(sheet, at(outage, watts)).minutes
  claim nameplate_plan(sheet, outage, watts).minutes
    == nameplate_runtime(sheet, at(outage, watts)).minutes

  prove 0.0 + 1.0 * steady_minutes(:derated, sheet, outage, watts)
    == steady_minutes(:derated, sheet, outage, watts)
  prove 0.0 + 1.0 * steady_minutes(:nameplate, sheet, outage, watts)
    == steady_minutes(:nameplate, sheet, outage, watts)
}

// More load in any stage, a room further from 25 °C and older cells never make a plan last longer,
// alone or together.
pub proof fn harsher_plan_never_lasts_longer(
  sheet: Datasheet,
  mild: Outage,
  harsh: Outage,
  mild_watts: F64,
  harsh_watts: F64,
) {
  require is_real_plan(sheet, mild, mild_watts), is_real_plan(sheet, harsh, harsh_watts)
  require is_harsher_outage(harsh, mild), harsh_watts >= mild_watts

  claim plan_runtime(sheet, harsh, harsh_watts).minutes
    <= plan_runtime(sheet, mild, mild_watts).minutes
  claim nameplate_plan(sheet, harsh, harsh_watts).minutes
    <= nameplate_plan(sheet, mild, mild_watts).minutes

  plan_falls_from(:derated, :derated, sheet, mild, harsh, mild_watts, harsh_watts, 0)
  plan_falls_from(:nameplate, :nameplate, sheet, mild, harsh, mild_watts, harsh_watts, 0)
}

pub proof fn derated_plan_is_never_above_nameplate(sheet: Datasheet, outage: Outage, watts: F64) {
  require is_real_plan(sheet, outage, watts)

  claim plan_runtime(sheet, outage, watts).minutes <= nameplate_plan(sheet, outage, watts).minutes

  // Derating is one more way for a plan to be harsher.
  plan_falls_from(:nameplate, :derated, sheet, outage, outage, watts, watts, 0)
}

// A plan lasts no less than its first load would alone, and no longer than its final load would.
// Bounding the rounding takes narrower sizes than the other rules do.
pub proof fn plan_lies_between_its_loads(sheet: Datasheet, outage: Outage, final_watts: F64) {
  require is_real_plan(sheet, outage, final_watts), has_bounded_rounding(sheet, outage)

  spec first_watts = load_in(outage, final_watts, 0)
  spec rounding = slack(outage.stages.size)

  claim plan_runtime(sheet, outage, final_watts).minutes
    >= runtime(sheet, at(outage, first_watts)).minutes * (1.0 - rounding)
  claim plan_runtime(sheet, outage, final_watts).minutes
    <= runtime(sheet, at(outage, final_watts)).minutes * (1.0 + rounding)
  claim nameplate_plan(sheet, outage, final_watts).minutes
    >= nameplate_runtime(sheet, at(outage, first_watts)).minutes * (1.0 - rounding)
  claim nameplate_plan(sheet, outage, final_watts).minutes
    <= nameplate_runtime(sheet, at(outage, final_watts)).minutes * (1.0 + rounding)

  steady_is_the_runtime(sheet, outage, first_watts)
  steady_is_the_runtime(sheet, outage, final_watts)
  starts_between(steady_minutes(:derated, sheet, outage, first_watts))
  starts_between(steady_minutes(:derated, sheet, outage, final_watts))
  stays_between_from(:derated, sheet, outage, final_watts, 0)
  starts_between(steady_minutes(:nameplate, sheet, outage, first_watts))
  starts_between(steady_minutes(:nameplate, sheet, outage, final_watts))
  stays_between_from(:nameplate, sheet, outage, final_watts, 0)
}

pub proof fn kept_load_lasts(sheet: Datasheet, outage: Outage, target: F64) {
  require is_plannable(sheet, outage), 0.0 < target < F64.infinity()

  claim if load_to_keep(sheet, outage, target) is :keep(watts, _) {
    plan_runtime(sheet, outage, watts).minutes >= target
  }
}

// A kept load can be rounded down, as far as the table's lightest.
pub proof fn rounded_load_lasts(sheet: Datasheet, outage: Outage, target: F64, watts: F64) {
  require is_real_plan(sheet, outage, sheet.rows[0].watts), 0.0 < target < F64.infinity()

  claim if load_to_keep(sheet, outage, target) is :keep(kept, _)
      and sheet.rows[0].watts <= watts <= kept {
    plan_runtime(sheet, outage, watts).minutes >= target
  }

  if load_to_keep(sheet, outage, target) returns :keep(kept, _)
      and sheet.rows[0].watts <= watts <= kept {
    lighter_load_lasts(sheet, outage, target, watts, kept)
  }
}

// A final load that would last the target is never withheld, nor passed over for a lighter one.
pub proof fn no_heavier_load_lasts(sheet: Datasheet, outage: Outage, target: F64, watts: F64) {
  require is_real_plan(sheet, outage, watts), 0.0 < target < F64.infinity()

  claim if plan_runtime(sheet, outage, watts).minutes >= target {
    load_to_keep(sheet, outage, target) is :keep(kept, _) and kept >= watts
  }

  lighter_load_lasts(sheet, outage, target, sheet.rows[0].watts, watts)
  if load_to_keep(sheet, outage, target) returns :keep(kept, _) and kept < watts {
    // The next float up falls short, and it's no heavier than this load.
    lighter_load_lasts(sheet, outage, target, next_float(kept), watts)
  }
}

// The prover only follows a division's rounding for numbers of these sizes. The code has no such
// limits, and tests/plan_rules.tests tries it beyond them.
spec fn is_real_plan(sheet: Datasheet, outage: Outage, final_watts: F64) -> Bool {
  is_plannable(sheet, outage)
    and is_allowed_load(sheet, outage.stages, final_watts)
    and sheet.rows[0].minutes <= 1e50
    and every i in 0..outage.stages.size { outage.stages[i].minutes >= 1e-50 }
}

spec fn has_bounded_rounding(sheet: Datasheet, outage: Outage) -> Bool {
  sheet.rows[0].minutes <= 1e20
    and outage.stages.size <= 1_000_000_000
    and every i in 0..outage.stages.size { outage.stages[i].minutes >= 1e-20 }
}

// The relative error that's allowed for a number of timed stages.
spec fn slack(stages: Int) -> F64 {
  if 0 <= stages <= 1_000_000_000 { F64(stages) * 1e-14 } else { 0.0 }
}

spec fn is_harsher_outage(harsh: Outage, mild: Outage) -> Bool {
  harsh.age_months >= mild.age_months
    and is_as_far(harsh.celsius, mild.celsius)
    and harsh.stages.size == mild.stages.size
    and every i in 0..mild.stages.size {
      harsh.stages[i].watts >= mild.stages[i].watts
        and harsh.stages[i].minutes == mild.stages[i].minutes
    }
}

spec fn at(outage: Outage, watts: F64) -> Conditions {
  Conditions { watts, celsius: outage.celsius, age_months: outage.age_months }
}

spec fn life_share_in(mode: Mode) -> F64 {
  if mode == :derated { 0.8 } else { 1.0 }
}

// When the string would be spent, if the stage at an index went on without end.
spec fn spent_in(mode: Mode, sheet: Datasheet, outage: Outage, final_watts: F64, i: Int) -> F64 {
  start_of(outage, i)
    + left_before(mode, sheet, outage, i) * steady_minutes(
      mode,
      sheet,
      outage,
      load_in(outage, final_watts, i),
    )
}

// How long a plan lasts, given that the string reaches the stage at an index.
spec fn minutes_from(
  mode: Mode,
  sheet: Datasheet,
  outage: Outage,
  final_watts: F64,
  i: Int,
) -> F64 {
  spent_in(mode, sheet, outage, final_watts, ending_index(mode, sheet, outage, i))
}

spec fn is_sound_at(mode: Mode, sheet: Datasheet, outage: Outage, i: Int) -> Bool {
  0 <= i <= outage.stages.size
    and 0.0 <= left_before(mode, sheet, outage, i) <= 1.0
    and start_of(outage, i) >= 0.0
}

proof fn lighter_load_lasts(
  sheet: Datasheet,
  outage: Outage,
  target: F64,
  lighter: F64,
  watts: F64,
) {
  require is_real_plan(sheet, outage, watts), sheet.rows[0].watts <= lighter <= watts

  claim is_allowed_load(sheet, outage.stages, lighter)
  claim if lasts(sheet, outage, watts, target) { lasts(sheet, outage, lighter, target) }

  plan_falls_from(:derated, :derated, sheet, outage, outage, lighter, watts, 0)
}

proof fn plan_falls_from(
  mild_mode: Mode,
  harsh_mode: Mode,
  sheet: Datasheet,
  mild: Outage,
  harsh: Outage,
  mild_watts: F64,
  harsh_watts: F64,
  i: Int,
) {
  require is_real_plan(sheet, mild, mild_watts), is_real_plan(sheet, harsh, harsh_watts)
  require is_harsher_outage(harsh, mild), harsh_watts >= mild_watts
  require harsh_mode == mild_mode or harsh_mode == :derated
  require is_sound_at(mild_mode, sheet, mild, i), is_sound_at(harsh_mode, sheet, harsh, i)
  require start_of(harsh, i) == start_of(mild, i)
  require left_before(harsh_mode, sheet, harsh, i) <= left_before(mild_mode, sheet, mild, i)
  decreases mild.stages.size - i

  claim minutes_from(harsh_mode, sheet, harsh, harsh_watts, i)
    <= minutes_from(mild_mode, sheet, mild, mild_watts, i)

  (mild_load, harsh_load) = (load_in(mild, mild_watts, i), load_in(harsh, harsh_watts, i))
  (mild_full, harsh_full) = (
    steady_minutes(mild_mode, sheet, mild, mild_load),
    steady_minutes(harsh_mode, sheet, harsh, harsh_load),
  )
  (mild_left, harsh_left) =
    (left_before(mild_mode, sheet, mild, i), left_before(harsh_mode, sheet, harsh, i))
  steady_falls(mild_mode, harsh_mode, sheet, mild, harsh, mild_load, harsh_load)
  product_falls(mild_full, mild_left, harsh_full, harsh_left)

  if runs_out(mild_mode, sheet, mild, i) {
    prove ending_index(harsh_mode, sheet, harsh, i) == i
      and ending_index(mild_mode, sheet, mild, i) == i
    sum_falls(start_of(mild, i), mild_left * mild_full, start_of(harsh, i), harsh_left * harsh_full)
  } else if runs_out(harsh_mode, sheet, harsh, i) {
    // The harsh plan ends within this stage, and the mild one gets to the next.
    prove ending_index(harsh_mode, sheet, harsh, i) == i
    stage_is_carried(mild_mode, sheet, mild, mild_watts, i)
    lasts_past_start(mild_mode, sheet, mild, mild_watts, i + 1)
    sum_falls(
      start_of(mild, i),
      mild.stages[i].minutes,
      start_of(harsh, i),
      harsh_left * harsh_full,
    )
  } else {
    stage_is_carried(mild_mode, sheet, mild, mild_watts, i)
    stage_is_carried(harsh_mode, sheet, harsh, harsh_watts, i)

    // The two lengths are equal and aren't 0, so they're the very same float.
    prove identical(harsh.stages[i].minutes, mild.stages[i].minutes)
    left_falls(mild_left, harsh_left, mild_full, harsh_full, mild.stages[i].minutes)
    plan_falls_from(mild_mode, harsh_mode, sheet, mild, harsh, mild_watts, harsh_watts, i + 1)
  }
}

proof fn lasts_past_start(mode: Mode, sheet: Datasheet, outage: Outage, final_watts: F64, i: Int) {
  require is_real_plan(sheet, outage, final_watts), is_sound_at(mode, sheet, outage, i)
  decreases outage.stages.size - i

  claim minutes_from(mode, sheet, outage, final_watts, i) >= start_of(outage, i)

  if runs_out(mode, sheet, outage, i) {
    full = steady_minutes(mode, sheet, outage, load_in(outage, final_watts, i))
    share_never_adds(full, left_before(mode, sheet, outage, i))
    prove left_before(mode, sheet, outage, i) * full >= 0.0
  } else {
    stage_is_carried(mode, sheet, outage, final_watts, i)
    lasts_past_start(mode, sheet, outage, final_watts, i + 1)
  }
}

// Whether the string would still be within the bounds, if the rest of it went to the first load or
// to the final one.
spec fn is_between_at(
  mode: Mode,
  sheet: Datasheet,
  outage: Outage,
  final_watts: F64,
  i: Int,
) -> Bool {
  first = steady_minutes(mode, sheet, outage, load_in(outage, final_watts, 0))
  last = steady_minutes(mode, sheet, outage, final_watts)
  (start, left) = (start_of(outage, i), left_before(mode, sheet, outage, i))
  start + left * first >= first * (1.0 - slack(i))
    and start + left * last <= last * (1.0 + slack(i))
    and (i == 0 or first >= 1e-20)
}

proof fn stays_between_from(
  mode: Mode,
  sheet: Datasheet,
  outage: Outage,
  final_watts: F64,
  i: Int,
) {
  require is_real_plan(sheet, outage, final_watts), has_bounded_rounding(sheet, outage)
  require is_sound_at(mode, sheet, outage, i), is_between_at(mode, sheet, outage, final_watts, i)
  decreases outage.stages.size - i

  spec first = steady_minutes(mode, sheet, outage, load_in(outage, final_watts, 0))
  spec last = steady_minutes(mode, sheet, outage, final_watts)

  claim minutes_from(mode, sheet, outage, final_watts, i)
    >= first * (1.0 - slack(outage.stages.size))
  claim minutes_from(mode, sheet, outage, final_watts, i)
    <= last * (1.0 + slack(outage.stages.size))

  (start, left) = (start_of(outage, i), left_before(mode, sheet, outage, i))
  full = steady_minutes(mode, sheet, outage, load_in(outage, final_watts, i))
  later_stage_lasts_longer(mode, sheet, outage, final_watts, 0, i)
  later_stage_lasts_longer(mode, sheet, outage, final_watts, i, outage.stages.size)
  steady_is_bounded(mode, sheet, outage, final_watts)
  if runs_out(mode, sheet, outage, i) {
    prove ending_index(mode, sheet, outage, i) == i
    ends_between(start, left, first, full, last, i, outage.stages.size)
  } else {
    stage_is_carried(mode, sheet, outage, final_watts, i)
    step_stays_between(start, left, first, full, last, outage.stages[i].minutes, i)
    stays_between_from(mode, sheet, outage, final_watts, i + 1)
  }
}

proof fn later_stage_lasts_longer(
  mode: Mode,
  sheet: Datasheet,
  outage: Outage,
  final_watts: F64,
  i: Int,
  j: Int,
) {
  require is_real_plan(sheet, outage, final_watts), 0 <= i <= j <= outage.stages.size
  decreases j - i

  claim steady_minutes(mode, sheet, outage, load_in(outage, final_watts, i))
    <= steady_minutes(mode, sheet, outage, load_in(outage, final_watts, j))

  if i < j {
    steady_falls(
      mode,
      mode,
      sheet,
      outage,
      outage,
      load_in(outage, final_watts, i + 1),
      load_in(outage, final_watts, i),
    )
    later_stage_lasts_longer(mode, sheet, outage, final_watts, i + 1, j)
  }
}

proof fn starts_between(full: F64) {
  require 0.0 <= full < F64.infinity()

  claim full * (1.0 - slack(0)) <= 0.0 + 1.0 * full <= full * (1.0 + slack(0))
}

proof fn ends_between(start: F64, left: F64, first: F64, full: F64, last: F64, i: Int, count: Int) {
  require 0.0 <= start, 0.0 <= left <= 1.0, 0.0 <= first <= full <= last <= 1e20
  require 0 <= i <= count <= 1_000_000_000
  require start + left * first >= first * (1.0 - slack(i))
  require start + left * last <= last * (1.0 + slack(i))

  claim first * (1.0 - slack(count)) <= start + left * full <= last * (1.0 + slack(count))

  prove 0.0 <= slack(i) <= slack(count) <= 0.1
  prove first * (1.0 - slack(count)) <= first * (1.0 - slack(i))
  prove last * (1.0 + slack(i)) <= last * (1.0 + slack(count))
  prove 0.0 <= left * first <= left * full <= left * last

  sum_falls(start, left * full, start, left * first)
  sum_falls(start, left * last, start, left * full)
}

proof fn step_stays_between(
  start: F64,
  left: F64,
  first: F64,
  full: F64,
  last: F64,
  length: F64,
  i: Int,
) {
  require 0.0 <= start, 0.0 <= left <= 1.0, 1e-20 <= first <= full <= last <= 1e20
  require 1e-20 <= length < left * full, 0 <= i < 1_000_000_000
  require start + left * first >= first * (1.0 - slack(i))
  require start + left * last <= last * (1.0 + slack(i))

  claim (start + length) + (left - length / full) * first >= first * (1.0 - slack(i + 1))
  claim (start + length) + (left - length / full) * last <= last * (1.0 + slack(i + 1))

  share_fits(left, full, length)
  prove 0.5 <= 1.0 - slack(i + 1) <= (1.0 - slack(i)) - 8e-15 and 1.0 - slack(i) <= 1.0
  prove (1.0 + slack(i)) + 8e-15 <= 1.0 + slack(i + 1) <= 1.5 and 1.0 + slack(i) >= 1.0
  prove start <= start + left * last
  prove start <= 2e20
}

// What's known after a stage that the string outlasts.
proof fn stage_is_carried(mode: Mode, sheet: Datasheet, outage: Outage, final_watts: F64, i: Int) {
  require is_real_plan(sheet, outage, final_watts), is_sound_at(mode, sheet, outage, i)
  require not runs_out(mode, sheet, outage, i), i < outage.stages.size

  spec length = outage.stages[i].minutes
  spec full = steady_minutes(mode, sheet, outage, outage.stages[i].watts)

  claim is_sound_at(mode, sheet, outage, i + 1) and 0.0 < length < full <= 1e50
  claim identical(
    left_before(mode, sheet, outage, i + 1),
    left_before(mode, sheet, outage, i) - length / full,
  )
  claim identical(start_of(outage, i + 1), start_of(outage, i) + length)
  claim start_of(outage, i + 1) >= start_of(outage, i)
  claim ending_index(mode, sheet, outage, i + 1) == ending_index(mode, sheet, outage, i)

  share_never_adds(full, left_before(mode, sheet, outage, i))
  share_fits(left_before(mode, sheet, outage, i), full, length)
  sum_grows(start_of(outage, i), length)
}

proof fn steady_is_the_runtime(sheet: Datasheet, outage: Outage, watts: F64) {
  require is_answerable(sheet, at(outage, watts))

  claim identical(
    runtime(sheet, at(outage, watts)).minutes,
    steady_minutes(:derated, sheet, outage, watts),
  )
  claim identical(
    nameplate_runtime(sheet, at(outage, watts)).minutes,
    steady_minutes(:nameplate, sheet, outage, watts),
  )
}

proof fn steady_falls(
  mild_mode: Mode,
  harsh_mode: Mode,
  sheet: Datasheet,
  mild: Outage,
  harsh: Outage,
  lighter: F64,
  heavier: F64,
) {
  require is_answerable(sheet, at(mild, lighter)), is_answerable(sheet, at(harsh, heavier))
  require is_harsher(at(harsh, heavier), at(mild, lighter))
  require harsh_mode == mild_mode or harsh_mode == :derated

  claim steady_minutes(harsh_mode, sheet, harsh, heavier)
    <= steady_minutes(mild_mode, sheet, mild, lighter)

  scaled_minutes_fall(sheet, at(mild, lighter), at(harsh, heavier), life_share_in(mild_mode))
  if harsh_mode != mild_mode {
    derated_is_never_above_nameplate(sheet, at(harsh, heavier))
    steady_is_the_runtime(sheet, harsh, heavier)
  }
}

proof fn steady_is_bounded(mode: Mode, sheet: Datasheet, outage: Outage, watts: F64) {
  require is_answerable(sheet, at(outage, watts))

  claim steady_minutes(mode, sheet, outage, watts) <= sheet.rows[0].minutes

  share_never_adds(minutes_at(sheet, watts), share(at(outage, watts), life_share_in(mode)))
}
