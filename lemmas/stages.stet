// Proof steps that follow one plan from stage to stage.

part of proved

// How long a plan lasts, given that the string reaches the stage at an index.
spec fn minutes_from(
  mode: Mode,
  sheet: Datasheet,
  outage: Outage,
  final_watts: F64,
  i: Int,
) -> F64 {
  spent_in(mode, sheet, outage, final_watts, ending_index(mode, sheet, outage, i))
}

spec fn is_sound_at(mode: Mode, sheet: Datasheet, outage: Outage, i: Int) -> Bool {
  0 <= i <= outage.stages.size
    and 0.0 <= left_before(mode, sheet, outage, i) <= 1.0
    and start_of(outage, i) >= 0.0
}

// What's known after a stage that the string outlasts.
proof fn stage_is_carried(mode: Mode, sheet: Datasheet, outage: Outage, final_watts: F64, i: Int) {
  require is_real_plan(sheet, outage, final_watts), is_sound_at(mode, sheet, outage, i)
  require not runs_out(mode, sheet, outage, i), i < outage.stages.size

  spec length = outage.stages[i].minutes
  spec full = steady_minutes(mode, sheet, outage, outage.stages[i].watts)

  claim is_sound_at(mode, sheet, outage, i + 1) and 0.0 < length < full <= 1e50
  claim identical(
    left_before(mode, sheet, outage, i + 1),
    left_before(mode, sheet, outage, i) - length / full,
  )
  claim identical(start_of(outage, i + 1), start_of(outage, i) + length)
  claim start_of(outage, i + 1) >= start_of(outage, i)
  claim ending_index(mode, sheet, outage, i + 1) == ending_index(mode, sheet, outage, i)

  share_never_adds(full, left_before(mode, sheet, outage, i))
  share_fits(left_before(mode, sheet, outage, i), full, length)
  sum_grows(start_of(outage, i), length)
}

proof fn lasts_past_start(mode: Mode, sheet: Datasheet, outage: Outage, final_watts: F64, i: Int) {
  require is_real_plan(sheet, outage, final_watts), is_sound_at(mode, sheet, outage, i)
  decreases outage.stages.size - i

  claim minutes_from(mode, sheet, outage, final_watts, i) >= start_of(outage, i)

  if runs_out(mode, sheet, outage, i) {
    full = steady_minutes(mode, sheet, outage, load_in(outage, final_watts, i))
    share_never_adds(full, left_before(mode, sheet, outage, i))
    prove left_before(mode, sheet, outage, i) * full >= 0.0
  } else {
    stage_is_carried(mode, sheet, outage, final_watts, i)
    lasts_past_start(mode, sheet, outage, final_watts, i + 1)
  }
}

proof fn later_stage_lasts_longer(
  mode: Mode,
  sheet: Datasheet,
  outage: Outage,
  final_watts: F64,
  i: Int,
  j: Int,
) {
  require is_real_plan(sheet, outage, final_watts), 0 <= i <= j <= outage.stages.size
  decreases j - i

  claim steady_minutes(mode, sheet, outage, load_in(outage, final_watts, i))
    <= steady_minutes(mode, sheet, outage, load_in(outage, final_watts, j))

  if i < j {
    steady_falls(
      mode,
      mode,
      sheet,
      outage,
      outage,
      load_in(outage, final_watts, i + 1),
      load_in(outage, final_watts, i),
    )
    later_stage_lasts_longer(mode, sheet, outage, final_watts, i + 1, j)
  }
}
