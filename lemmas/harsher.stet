// Proof steps that follow two plans side by side, to show that the harsher never lasts longer.

part of proved

proof fn lighter_load_lasts(plan: Plan, final_watts: F64, target: F64) {
  require has_real_sizes(plan.sheet, plan.outage)
  require plan.sheet.rows[0].watts <= final_watts <= plan.final_watts

  claim is_allowed_load(plan.sheet, plan.outage.stages, final_watts)
  claim if lasts(plan, target) { can_keep(plan, final_watts, target) }

  plan_falls_from(:derated, :derated, plan_of(plan.sheet, plan.outage, final_watts), plan, 0)
}

proof fn plan_falls_from(mild_mode: Mode, harsh_mode: Mode, mild: Plan, harsh: Plan, i: Int) {
  require has_real_sizes(mild.sheet, mild.outage), has_real_sizes(harsh.sheet, harsh.outage)
  require identical(harsh.sheet, mild.sheet), is_harsher_outage(harsh.outage, mild.outage)
  require harsh.final_watts >= mild.final_watts, harsh_mode == mild_mode or harsh_mode == :derated
  require is_sound_at(mild_mode, mild, i), is_sound_at(harsh_mode, harsh, i)
  require start_of(harsh.outage, i) == start_of(mild.outage, i)
  require left_before(harsh_mode, harsh, i) <= left_before(mild_mode, mild, i)
  decreases mild.outage.stages.size - i

  claim minutes_from(harsh_mode, harsh, i) <= minutes_from(mild_mode, mild, i)

  (mild_start, harsh_start) = (start_of(mild.outage, i), start_of(harsh.outage, i))
  (mild_full, harsh_full) = (full_in(mild_mode, mild, i), full_in(harsh_mode, harsh, i))
  (mild_left, harsh_left) = (left_before(mild_mode, mild, i), left_before(harsh_mode, harsh, i))
  (mild_now, harsh_now) = (at(mild.outage, load_in(mild, i)), at(harsh.outage, load_in(harsh, i)))
  steady_falls(mild_mode, harsh_mode, mild.sheet, mild_now, harsh_now)
  product_falls(mild_full, mild_left, harsh_full, harsh_left)

  if runs_out(mild_mode, mild, i) {
    prove ending_index(harsh_mode, harsh, i) == i and ending_index(mild_mode, mild, i) == i
    sum_falls(mild_start, mild_left * mild_full, harsh_start, harsh_left * harsh_full)
  } else if runs_out(harsh_mode, harsh, i) {
    // The harsh plan ends within this stage, and the mild one gets to the next.
    prove ending_index(harsh_mode, harsh, i) == i
    stage_is_carried(mild_mode, mild, i)
    lasts_past_start(mild_mode, mild, i + 1)
    sum_falls(mild_start, mild.outage.stages[i].minutes, harsh_start, harsh_left * harsh_full)
  } else {
    stage_is_carried(mild_mode, mild, i)
    stage_is_carried(harsh_mode, harsh, i)

    // The two lengths are equal and aren't 0, so they're the very same float.
    prove identical(harsh.outage.stages[i].minutes, mild.outage.stages[i].minutes)
    left_falls(mild_left, harsh_left, mild_full, harsh_full, mild.outage.stages[i].minutes)
    plan_falls_from(mild_mode, harsh_mode, mild, harsh, i + 1)
  }
}
