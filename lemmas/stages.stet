// Proof steps that follow one plan from stage to stage.

part of proved

// How long a plan lasts, given that the string reaches the stage at an index.
spec fn minutes_from(mode: Mode, plan: Plan, i: Int) -> F64 {
  spent_in(mode, plan, ending_index(mode, plan, i))
}

spec fn is_sound_at(mode: Mode, plan: Plan, i: Int) -> Bool {
  0 <= i <= plan.outage.stages.size
    and 0.0 <= left_before(mode, plan, i) <= 1.0
    and start_of(plan.outage, i) >= 0.0
}

// What's known after a stage that the string outlasts.
proof fn stage_is_carried(mode: Mode, plan: Plan, i: Int) {
  require has_real_sizes(plan.sheet, plan.outage), is_sound_at(mode, plan, i)
  require not runs_out(mode, plan, i), i < plan.outage.stages.size

  spec length = plan.outage.stages[i].minutes
  spec full = full_in(mode, plan, i)

  claim is_sound_at(mode, plan, i + 1) and 0.0 < length < full <= 1e50
  claim identical(left_before(mode, plan, i + 1), left_before(mode, plan, i) - length / full)
  claim identical(start_of(plan.outage, i + 1), start_of(plan.outage, i) + length)
  claim start_of(plan.outage, i + 1) >= start_of(plan.outage, i)
  claim ending_index(mode, plan, i + 1) == ending_index(mode, plan, i)

  share_never_adds(full, left_before(mode, plan, i))
  share_fits(left_before(mode, plan, i), full, length)
  sum_grows(start_of(plan.outage, i), length)
}

proof fn lasts_past_start(mode: Mode, plan: Plan, i: Int) {
  require has_real_sizes(plan.sheet, plan.outage), is_sound_at(mode, plan, i)
  decreases plan.outage.stages.size - i

  claim minutes_from(mode, plan, i) >= start_of(plan.outage, i)

  if runs_out(mode, plan, i) {
    share_never_adds(full_in(mode, plan, i), left_before(mode, plan, i))
    prove left_before(mode, plan, i) * full_in(mode, plan, i) >= 0.0
  } else {
    stage_is_carried(mode, plan, i)
    lasts_past_start(mode, plan, i + 1)
  }
}

proof fn later_stage_lasts_longer(mode: Mode, plan: Plan, i: Int, j: Int) {
  require 0 <= i <= j <= plan.outage.stages.size
  decreases j - i

  claim full_in(mode, plan, i) <= full_in(mode, plan, j)

  if i < j {
    (lighter, heavier) = (load_in(plan, i + 1), load_in(plan, i))
    steady_falls(mode, mode, plan.sheet, at(plan.outage, lighter), at(plan.outage, heavier))
    later_stage_lasts_longer(mode, plan, i + 1, j)
  }
}
