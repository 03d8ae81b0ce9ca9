// What the claims about a plan's answer mean. These follow README.md's steps.

part of autonomy

// The conditions while an outage has a given load.
internal spec fn at(outage: Outage, watts: F64) -> Conditions {
  Conditions { watts, celsius: outage.celsius, age_months: outage.age_months }
}

// The load of the stage at an index, where the final stage comes after the timed ones.
internal spec fn load_in(outage: Outage, final_watts: F64, i: Int) -> F64 {
  if 0 <= i < outage.stages.size { outage.stages[i].watts } else { final_watts }
}

internal spec fn is_plan_answer(
  mode: Mode,
  answer: PlanRuntime,
  sheet: Datasheet,
  outage: Outage,
  watts: F64,
) -> Bool {
  last = ending_index(mode, sheet, outage, 0)
  answer.mode == mode
    and identical(answer.minutes, stated_minutes(mode, sheet, outage, watts))
    and answer.runs_out_in_stage == last + 1
    and answer.shares.size == outage.stages.size + 1
    and (every i in 0..last {
      identical(answer.shares[i], share_of(mode, sheet, outage, i))
    })
    and identical(answer.shares[last], left_before(mode, sheet, outage, last))
    and every i in last + 1..answer.shares.size { answer.shares[i] == 0.0 }
}

// Whether a final load lasts the target, and the next float up is either ruled out or falls short.
internal spec fn is_on_the_edge(watts: F64, sheet: Datasheet, outage: Outage, target: F64) -> Bool {
  is_allowed_load(sheet, outage.stages, watts)
    and lasts(sheet, outage, watts, target)
    and not (is_allowed_load(sheet, outage.stages, next_float(watts))
      and lasts(sheet, outage, next_float(watts), target))
}

internal spec fn lasts(sheet: Datasheet, outage: Outage, final_watts: F64, target: F64) -> Bool {
  stated_minutes(:derated, sheet, outage, final_watts) >= target
}

internal spec fn next_float(watts: F64) -> F64 {
  opaque

  claim if 0.0 < watts < F64.infinity() { watts < result and result.bits() == watts.bits() + 1 }

  if 0.0 < watts < F64.infinity() { F64.from_bits(watts.bits() + 1) } else { watts }
}

// How long README.md says that a plan lasts.
internal spec fn stated_minutes(
  mode: Mode,
  sheet: Datasheet,
  outage: Outage,
  final_watts: F64,
) -> F64 {
  spent_in(mode, sheet, outage, final_watts, ending_index(mode, sheet, outage, 0))
}

// When the string would be spent, if the stage at an index went on without end.
internal spec fn spent_in(
  mode: Mode,
  sheet: Datasheet,
  outage: Outage,
  final_watts: F64,
  i: Int,
) -> F64 {
  start_of(outage, i)
    + left_before(mode, sheet, outage, i) * steady_minutes(
      mode,
      sheet,
      outage,
      load_in(outage, final_watts, i),
    )
}

// The first stage from an index on in which the string runs out, or else the final stage.
internal spec fn ending_index(mode: Mode, sheet: Datasheet, outage: Outage, from: Int) -> Int {
  decreases outage.stages.size - from

  claim 0 <= result <= outage.stages.size

  if not (0 <= from < outage.stages.size) { return outage.stages.size }
  if runs_out(mode, sheet, outage, from) {
    from
  } else {
    ending_index(mode, sheet, outage, from + 1)
  }
}

internal spec fn runs_out(mode: Mode, sheet: Datasheet, outage: Outage, i: Int) -> Bool {
  stage = outage.stages.get(i) else return true
  left_before(mode, sheet, outage, i) * steady_minutes(mode, sheet, outage, stage.watts)
    <= stage.minutes
}

internal spec fn start_of(outage: Outage, i: Int) -> F64 {
  if 0 < i <= outage.stages.size {
    start_of(outage, i - 1) + outage.stages[i - 1].minutes
  } else {
    0.0
  }
}

internal spec fn left_before(mode: Mode, sheet: Datasheet, outage: Outage, i: Int) -> F64 {
  if i > 0 {
    left_before(mode, sheet, outage, i - 1) - share_of(mode, sheet, outage, i - 1)
  } else {
    1.0
  }
}

internal spec fn share_of(mode: Mode, sheet: Datasheet, outage: Outage, i: Int) -> F64 {
  stage = outage.stages.get(i) else return 0.0
  stage.minutes / steady_minutes(mode, sheet, outage, stage.watts)
}
