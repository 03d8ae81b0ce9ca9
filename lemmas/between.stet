// Proof steps that show that a plan lies between its first and final loads, by adding up the
// rounding of each stage.

part of proved

// Whether the string would still be within the bounds, if the rest of it went to the first load or
// to the final one.
spec fn is_between_at(mode: Mode, plan: Plan, i: Int) -> Bool {
  (first, last) = (full_in(mode, plan, 0), full_in(mode, plan, plan.outage.stages.size))
  (start, left) = (start_of(plan.outage, i), left_before(mode, plan, i))
  start + left * first >= first * (1.0 - slack(i))
    and start + left * last <= last * (1.0 + slack(i))
    and (i == 0 or first >= 1e-20)
}

proof fn stays_between_from(mode: Mode, plan: Plan, i: Int) {
  require has_real_sizes(plan.sheet, plan.outage), has_bounded_rounding(plan.sheet, plan.outage)
  require is_sound_at(mode, plan, i), is_between_at(mode, plan, i)
  decreases plan.outage.stages.size - i

  spec count = plan.outage.stages.size
  spec first = full_in(mode, plan, 0)
  spec last = full_in(mode, plan, count)

  claim minutes_from(mode, plan, i) >= first * (1.0 - slack(count))
  claim minutes_from(mode, plan, i) <= last * (1.0 + slack(count))

  (start, left) = (start_of(plan.outage, i), left_before(mode, plan, i))
  full = full_in(mode, plan, i)
  later_stage_lasts_longer(mode, plan, 0, i)
  later_stage_lasts_longer(mode, plan, i, count)
  steady_is_bounded(mode, plan.sheet, at(plan.outage, plan.final_watts))
  if runs_out(mode, plan, i) {
    prove ending_index(mode, plan, i) == i
    ends_between(start, left, first, full, last, i, count)
  } else {
    stage_is_carried(mode, plan, i)
    step_stays_between(start, left, first, full, last, plan.outage.stages[i].minutes, i)
    stays_between_from(mode, plan, i + 1)
  }
}

proof fn starts_between(full: F64) {
  require 0.0 <= full < F64.infinity()

  claim full * (1.0 - slack(0)) <= 0.0 + 1.0 * full <= full * (1.0 + slack(0))
}

proof fn ends_between(start: F64, left: F64, first: F64, full: F64, last: F64, i: Int, count: Int) {
  require 0.0 <= start, 0.0 <= left <= 1.0, 0.0 <= first <= full <= last <= 1e20
  require 0 <= i <= count <= 1_000_000_000
  require start + left * first >= first * (1.0 - slack(i))
  require start + left * last <= last * (1.0 + slack(i))

  claim first * (1.0 - slack(count)) <= start + left * full <= last * (1.0 + slack(count))

  prove 0.0 <= slack(i) <= slack(count) <= 0.1
  prove first * (1.0 - slack(count)) <= first * (1.0 - slack(i))
  prove last * (1.0 + slack(i)) <= last * (1.0 + slack(count))
  prove 0.0 <= left * first <= left * full <= left * last

  sum_falls(start, left * full, start, left * first)
  sum_falls(start, left * last, start, left * full)
}

proof fn step_stays_between(
  start: F64,
  left: F64,
  first: F64,
  full: F64,
  last: F64,
  length: F64,
  i: Int,
) {
  require 0.0 <= start, 0.0 <= left <= 1.0, 1e-20 <= first <= full <= last <= 1e20
  require 1e-20 <= length < left * full, 0 <= i < 1_000_000_000
  require start + left * first >= first * (1.0 - slack(i))
  require start + left * last <= last * (1.0 + slack(i))

  claim (start + length) + (left - length / full) * first >= first * (1.0 - slack(i + 1))
  claim (start + length) + (left - length / full) * last <= last * (1.0 + slack(i + 1))

  share_fits(left, full, length)
  prove 0.5 <= 1.0 - slack(i + 1) <= (1.0 - slack(i)) - 8e-15 and 1.0 - slack(i) <= 1.0
  prove (1.0 + slack(i)) + 8e-15 <= 1.0 + slack(i + 1) <= 1.5 and 1.0 + slack(i) >= 1.0
  prove start <= start + left * last
  prove start <= 2e20
}
