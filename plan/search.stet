// Finds the heaviest final load with which a plan lasts a target.

part of autonomy

// Searches the floats themselves, since a load that was solved for could round to either side of
// the target, and a level part of the table has many loads that last as long.
fn heaviest_lasting(ending: Ending, target: F64) -> F64? {
  require ending.mode == :derated

  claim if result is some(final_watts) { is_on_the_edge(ending.plan, final_watts, target) }
  claim if result is none {
    not can_keep(ending.plan, ending.plan.sheet.rows[0].watts, target)
  }

  lightest = ending.plan.sheet.lightest_watts()
  heaviest = ending.plan.outage.stages.last()?.watts else ending.plan.sheet.heaviest_watts()
  if plan_minutes(ending.with_final_load(heaviest)) >= target { return heaviest }
  if not (plan_minutes(ending.with_final_load(lightest)) >= target) { return none }

  // Positive floats are in the same order as their bits, so this takes at most 63 steps.
  var lasting = lightest.bits(), too_heavy = heaviest.bits()
  while too_heavy - lasting > 1 {
    invariant lightest.bits() <= lasting <= too_heavy <= heaviest.bits()

    // The edge between lasting and falling short is always between the two.
    invariant can_keep(ending.plan, F64.from_bits(lasting), target)
    invariant not can_keep(ending.plan, F64.from_bits(too_heavy), target)

    middle = lasting + (too_heavy - lasting) / 2
    if plan_minutes(ending.with_final_load(F64.from_bits(middle))) >= target {
      lasting = middle
    } else {
      too_heavy = middle
    }
  }

  F64.from_bits(lasting)
}
