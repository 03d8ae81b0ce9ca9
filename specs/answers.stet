// What the claims about a plan's answer mean. These follow README.md's steps. A stage is given by
// its index, from 0, and the final stage comes after the timed ones.

part of autonomy

// The plan that a caller's arguments make, once they're known to be good.
internal spec fn plan_of(sheet: Datasheet, outage: Outage, final_watts: F64) -> Plan {
  require is_good_plan(sheet, outage, final_watts)

  Plan { sheet, outage, final_watts }
}

internal spec fn is_plan_answer(mode: Mode, answer: PlanRuntime, plan: Plan) -> Bool {
  last = ending_index(mode, plan, 0)
  answer.mode == mode
    and identical(answer.minutes, stated_minutes(mode, plan))
    and answer.runs_out_in_stage == last + 1
    and answer.shares.size == plan.outage.stages.size + 1
    and (every i in 0..last { identical(answer.shares[i], share_of(mode, plan, i)) })
    and identical(answer.shares[last], left_before(mode, plan, last))
    and every i in last + 1..answer.shares.size { answer.shares[i] == 0.0 }
}

// How long README.md says that a plan lasts.
internal spec fn stated_minutes(mode: Mode, plan: Plan) -> F64 {
  spent_in(mode, plan, ending_index(mode, plan, 0))
}

// When the string would be spent, if a stage went on without end.
internal spec fn spent_in(mode: Mode, plan: Plan, i: Int) -> F64 {
  start_of(plan.outage, i) + left_before(mode, plan, i) * full_in(mode, plan, i)
}

// The first stage from an index on in which the string runs out, or else the final stage.
internal spec fn ending_index(mode: Mode, plan: Plan, from: Int) -> Int {
  decreases plan.outage.stages.size - from

  claim 0 <= result <= plan.outage.stages.size

  if not (0 <= from < plan.outage.stages.size) { return plan.outage.stages.size }
  if runs_out(mode, plan, from) { from } else { ending_index(mode, plan, from + 1) }
}

internal spec fn runs_out(mode: Mode, plan: Plan, i: Int) -> Bool {
  stage = plan.outage.stages.get(i) else return true
  left_before(mode, plan, i) * full_in(mode, plan, i) <= stage.minutes
}

internal spec fn start_of(outage: Outage, i: Int) -> F64 {
  if 0 < i <= outage.stages.size {
    start_of(outage, i - 1) + outage.stages[i - 1].minutes
  } else {
    0.0
  }
}

internal spec fn left_before(mode: Mode, plan: Plan, i: Int) -> F64 {
  if i > 0 { left_before(mode, plan, i - 1) - share_of(mode, plan, i - 1) } else { 1.0 }
}

internal spec fn share_of(mode: Mode, plan: Plan, i: Int) -> F64 {
  stage = plan.outage.stages.get(i) else return 0.0
  stage.minutes / full_in(mode, plan, i)
}

// How long a full string would carry a stage's load.
internal spec fn full_in(mode: Mode, plan: Plan, i: Int) -> F64 {
  steady_minutes(mode, plan.sheet, at(plan.outage, load_in(plan, i)))
}

internal spec fn load_in(plan: Plan, i: Int) -> F64 {
  if 0 <= i < plan.outage.stages.size { plan.outage.stages[i].watts } else { plan.final_watts }
}

// The conditions while an outage has a given load.
internal spec fn at(outage: Outage, watts: F64) -> Conditions {
  Conditions { watts, celsius: outage.celsius, age_months: outage.age_months }
}

// Whether a final load can be kept, and the next float up can't.
internal spec fn is_on_the_edge(plan: Plan, final_watts: F64, target: F64) -> Bool {
  can_keep(plan, final_watts, target) and not can_keep(plan, next_float(final_watts), target)
}

// Whether a final load is allowed in place of the plan's own, and the plan then lasts the target.
internal spec fn can_keep(plan: Plan, final_watts: F64, target: F64) -> Bool {
  is_allowed_load(plan.sheet, plan.outage.stages, final_watts)
    and lasts(Plan { ..plan, final_watts }, target)
}

internal spec fn lasts(plan: Plan, target: F64) -> Bool { stated_minutes(:derated, plan) >= target }

internal spec fn next_float(watts: F64) -> F64 {
  opaque

  claim if 0.0 < watts < F64.infinity() { watts < result and result.bits() == watts.bits() + 1 }

  if 0.0 < watts < F64.infinity() { F64.from_bits(watts.bits() + 1) } else { watts }
}
