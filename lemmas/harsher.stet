// Proof steps that show that a harsher plan never lasts longer, by following two plans side by
// side.

part of proved

proof fn lighter_load_lasts(
  sheet: Datasheet,
  outage: Outage,
  target: F64,
  lighter: F64,
  watts: F64,
) {
  require is_real_plan(sheet, outage, watts), sheet.rows[0].watts <= lighter <= watts

  claim is_allowed_load(sheet, outage.stages, lighter)
  claim if lasts(sheet, outage, watts, target) { lasts(sheet, outage, lighter, target) }

  plan_falls_from(:derated, :derated, sheet, outage, outage, lighter, watts, 0)
}

proof fn plan_falls_from(
  mild_mode: Mode,
  harsh_mode: Mode,
  sheet: Datasheet,
  mild: Outage,
  harsh: Outage,
  mild_watts: F64,
  harsh_watts: F64,
  i: Int,
) {
  require is_real_plan(sheet, mild, mild_watts), is_real_plan(sheet, harsh, harsh_watts)
  require is_harsher_outage(harsh, mild), harsh_watts >= mild_watts
  require harsh_mode == mild_mode or harsh_mode == :derated
  require is_sound_at(mild_mode, sheet, mild, i), is_sound_at(harsh_mode, sheet, harsh, i)
  require start_of(harsh, i) == start_of(mild, i)
  require left_before(harsh_mode, sheet, harsh, i) <= left_before(mild_mode, sheet, mild, i)
  decreases mild.stages.size - i

  claim minutes_from(harsh_mode, sheet, harsh, harsh_watts, i)
    <= minutes_from(mild_mode, sheet, mild, mild_watts, i)

  (mild_load, harsh_load) = (load_in(mild, mild_watts, i), load_in(harsh, harsh_watts, i))
  (mild_full, harsh_full) = (
    steady_minutes(mild_mode, sheet, mild, mild_load),
    steady_minutes(harsh_mode, sheet, harsh, harsh_load),
  )
  (mild_left, harsh_left) =
    (left_before(mild_mode, sheet, mild, i), left_before(harsh_mode, sheet, harsh, i))
  steady_falls(mild_mode, harsh_mode, sheet, mild, harsh, mild_load, harsh_load)
  product_falls(mild_full, mild_left, harsh_full, harsh_left)

  if runs_out(mild_mode, sheet, mild, i) {
    prove ending_index(harsh_mode, sheet, harsh, i) == i
      and ending_index(mild_mode, sheet, mild, i) == i
    sum_falls(start_of(mild, i), mild_left * mild_full, start_of(harsh, i), harsh_left * harsh_full)
  } else if runs_out(harsh_mode, sheet, harsh, i) {
    // The harsh plan ends within this stage, and the mild one gets to the next.
    prove ending_index(harsh_mode, sheet, harsh, i) == i
    stage_is_carried(mild_mode, sheet, mild, mild_watts, i)
    lasts_past_start(mild_mode, sheet, mild, mild_watts, i + 1)
    sum_falls(
      start_of(mild, i),
      mild.stages[i].minutes,
      start_of(harsh, i),
      harsh_left * harsh_full,
    )
  } else {
    stage_is_carried(mild_mode, sheet, mild, mild_watts, i)
    stage_is_carried(harsh_mode, sheet, harsh, harsh_watts, i)

    // The two lengths are equal and aren't 0, so they're the very same float.
    prove identical(harsh.stages[i].minutes, mild.stages[i].minutes)
    left_falls(mild_left, harsh_left, mild_full, harsh_full, mild.stages[i].minutes)
    plan_falls_from(mild_mode, harsh_mode, sheet, mild, harsh, mild_watts, harsh_watts, i + 1)
  }
}
