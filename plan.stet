// Plans an outage whose load is shed in stages.

part of autonomy

// A load that's carried for a set time.
pub data Stage { watts: F64, minutes: F64 }

// All of a plan but its final load: the timed stages, the room's temperature and the cells' age.
pub data Outage { stages: List<Stage>, celsius: F64, age_months: F64 }

// Stages are numbered from 1, and the final load is the last. Only `load_to_keep` has a target.
pub type PlanError = bad_stage(Int, StageFault) | invalid_temperature | invalid_age | invalid_target

// `load_outside_table` holds the table's lightest and heaviest loads. Only `plan_runtime_like`
// gives `runtime_differs`.
pub type StageFault = load_outside_table(F64, F64) | invalid_length | load_rising | runtime_differs

pub PlanError is Shown {
  fn text(self) -> Text {
    match self {
      :bad_stage(number, fault) => "stage {number} of the plan is refused: {fault}"
      :invalid_temperature => "{ConditionsError.invalid_temperature}"
      :invalid_age => "{ConditionsError.invalid_age}"
      :invalid_target => "the target isn't a finite number of minutes above 0"
    }
  }
}

pub StageFault is Shown {
  fn text(self) -> Text {
    match self {
      :load_outside_table(lightest, heaviest) =>
        "{ConditionsError.load_outside_table(lightest, heaviest)}"
      :invalid_length => "its length isn't a finite number of minutes above 0"
      :load_rising => "its load is above the previous stage's"
      :runtime_differs =>
        "the runtime given for its load isn't the library's own in the plan's mode"
    }
  }
}

pub type PlanRuntime {
  pub readonly mode: Mode,
  // From the start of the outage until the string is spent.
  pub readonly minutes: F64,
  pub readonly runs_out_in_stage: Int,
  // The share of a full string that each stage uses, with the final load's last.
  pub readonly shares: List<F64>,
}

// `keep` holds a final load in watts, and the plan's answer with it. `falls_short` means that no
// load lasts the target, and holds the plan's answer at the table's lightest load.
pub type LoadToKeep = keep(F64, PlanRuntime) | falls_short(PlanRuntime)

// A function that answers for a steady load, as `runtime` and `nameplate_runtime` do.
pub type Steady = pure fn(Datasheet, Conditions) -> Runtime fails ConditionsError

// Returns how long the string will carry the timed stages and then a final load, always derated.
pub fn plan_runtime(sheet: Datasheet, outage: Outage, final_watts: F64) -> PlanRuntime
    fails PlanError {
  claim succeeds
    == (is_plannable(sheet, outage) and is_allowed_load(sheet, outage.stages, final_watts))
  claim if fails PlanError(reason) { is_first_plan_fault(reason, sheet, outage, final_watts) }
  claim if succeeds { is_plan_answer(:derated, result, sheet, outage, final_watts) }

  plan_answer(find_ending(:derated, check_plan(sheet, outage, final_watts)))
}

// Like `plan_runtime`, but in the mode that `steady` answers in. Pass `nameplate_runtime` to
// compare a plan with a datasheet. `steady` is asked about each stage's load, and the plan is
// refused unless it gives the library's own runtimes, all in one mode. To add a margin, put it on
// the stages' loads.
//
// The caller has to name `nameplate_runtime`, so that a site's ban on it covers plans too. A second
// restricted function would get past that ban, and if this package named `nameplate_runtime`
// itself, the ban would stop even the programs that only ask for derated figures.
pub fn plan_runtime_like(
  steady: Steady,
  sheet: Datasheet,
  outage: Outage,
  final_watts: F64,
) -> PlanRuntime fails PlanError {
  spec is_good = is_plannable(sheet, outage) and is_allowed_load(sheet, outage.stages, final_watts)

  claim succeeds == (is_good and agrees_throughout(steady, sheet, outage, final_watts))
  claim if not is_good {
    fails PlanError(reason) and is_first_plan_fault(reason, sheet, outage, final_watts)
  }

  claim if is_good and fails PlanError(reason) {
    is_first_disagreement(reason, steady, sheet, outage, final_watts)
  }

  claim if succeeds {
    steady(sheet, outage.at(final_watts)) returns sample
      and is_plan_answer(sample.mode, result, sheet, outage, final_watts)
  }

  plan = check_plan(sheet, outage, final_watts)
  plan_answer(find_ending(agreed_mode(steady, plan), plan))
}

// Asks about every stage, even one that the string never reaches. The first answer sets the mode.
fn agreed_mode(steady: Steady, plan: Plan) -> Mode fails PlanError {
  spec sheet = plan.sheet
  spec outage = plan.outage
  spec final_watts = plan.final_watts

  claim succeeds == agrees_throughout(steady, sheet, outage, final_watts)
  claim if fails PlanError(reason) {
    is_first_disagreement(reason, steady, sheet, outage, final_watts)
  }

  claim if succeeds {
    steady(sheet, outage.at(final_watts)) returns last and last.mode == result
  }

  var mode = Mode.derated
  for i in 0..plan.outage.stages.size + 1 {
    invariant every j in 0..i { agrees_at(steady, sheet, outage, final_watts, j) }
    invariant i == 0
      or (steady(sheet, outage.at(load_in(outage, final_watts, 0))) returns first
        and first.mode == mode)

    given = steady(plan.sheet, plan.conditions_in(i)) catch reason {
      fail as_plan_error(reason, i + 1)
    }

    if i == 0 { mode = given.mode }
    if given.mode != mode or given.minutes != full_minutes(mode, plan, i) {
      fail :bad_stage(i + 1, :runtime_differs)
    }
  }

  prove agrees_at(steady, sheet, outage, final_watts, outage.stages.size)
  mode
}

fn as_plan_error(reason: ConditionsError, stage_number: Int) -> PlanError {
  match reason {
    :load_outside_table(lightest, heaviest) =>
      :bad_stage(stage_number, :load_outside_table(lightest, heaviest))
    :invalid_temperature => :invalid_temperature
    :invalid_age => :invalid_age
  }
}

// Finds the heaviest final load with which a plan lasts a target, from the start of the outage. The
// load is inside the table, and no heavier than the last timed stage's.
pub fn load_to_keep(sheet: Datasheet, outage: Outage, target_minutes: F64) -> LoadToKeep
    fails PlanError {
  claim terminates
  claim succeeds == (is_plannable(sheet, outage) and 0.0 < target_minutes < F64.infinity())
  claim if fails PlanError(reason) { is_first_outage_fault(reason, sheet, outage) }
  claim if succeeds and result is :keep(watts, answer) {
    is_on_the_edge(watts, sheet, outage, target_minutes)
      and is_plan_answer(:derated, answer, sheet, outage, watts)
  }

  claim if succeeds and result is :falls_short(answer) {
    not lasts(sheet, outage, sheet.rows[0].watts, target_minutes)
      and is_plan_answer(:derated, answer, sheet, outage, sheet.rows[0].watts)
  }

  check_timed_stages(sheet, outage.stages)
  check_temperature_and_age(outage)
  if not is_duration(target_minutes) { fail :invalid_target }

  ending = find_ending(:derated, Plan { sheet, outage, final_watts: sheet.lightest_watts() })
  match heaviest_lasting(ending, target_minutes) {
    some(watts) => :keep(watts, plan_answer(ending.with_final_load(watts)))
    none => :falls_short(plan_answer(ending))
  }
}

// A plan that has passed its checks against a table.
//
// What the helpers below take for granted is in this type and in Ending. Their guards are proved
// again when a site adds a package that calls this one, and a `proved require` isn't assumed there.
type Plan { sheet: read Datasheet, outage: read Outage, final_watts: F64 }
  claim is_plannable(@sheet, @outage) and is_allowed_load(@sheet, @outage.stages, @final_watts)

// The final stage comes after the timed ones.
fn Plan.conditions_in(self, index: Size) -> Conditions {
  @outage.at(@outage.stages.get(index)?.watts else @final_watts)
}

fn check_plan(sheet: Datasheet, outage: Outage, final_watts: F64) -> Plan fails PlanError {
  check_timed_stages(sheet, outage.stages)
  if stage_fault(sheet, final_watts, none, outage.stages.last()) is some(fault) {
    fail :bad_stage(outage.stages.size + 1, fault)
  }

  check_temperature_and_age(outage)
  Plan { sheet, outage, final_watts }
}

fn check_timed_stages(sheet: Datasheet, stages: [Stage]) fails PlanError {
  claim succeeds == are_good_stages(sheet, stages)
  claim if fails PlanError(reason) {
    reason is :bad_stage(number, fault) and is_first_bad_stage(number, fault, sheet, stages)
  }

  for i, stage in stages {
    if stage_fault(sheet, stage.watts, stage.minutes, stages.get(i - 1)) is some(fault) {
      fail :bad_stage(i + 1, fault)
    }
  }
}

// The final stage has no length.
fn stage_fault(sheet: Datasheet, watts: F64, length: F64?, previous: Stage?) -> StageFault? {
  if not sheet.covers(watts) {
    return :load_outside_table(sheet.lightest_watts(), sheet.heaviest_watts())
  }

  if length is some(minutes) and not is_duration(minutes) { return :invalid_length }

  // Adding up shares can overstate what a part-spent string gives a heavier load.
  if previous is some(stage) and watts > stage.watts { return :load_rising }
  none
}

fn is_duration(minutes: F64) -> Bool { minutes.is_finite() and minutes > 0.0 }

fn check_temperature_and_age(outage: Outage) fails PlanError {
  if not is_temperature(outage.celsius) { fail :invalid_temperature }
  if not is_age(outage.age_months) { fail :invalid_age }
}

// The stage in which the string runs out, as it begins. The final load has no bearing on this.
type Ending { mode: Mode, plan: Plan, index: Size, start_minutes: F64, share_left: F64 }
  claim @index == ending_index(@mode, @plan.sheet, @plan.outage, 0)
  claim identical(@start_minutes, start_of(@plan.outage, @index))
  claim identical(@share_left, left_before(@mode, @plan.sheet, @plan.outage, @index))

// Each step here rounds the same way as the runtimes move, so a harsher plan can't come out longer.
// Rearranging the test or the sums, as by carrying minutes in place of a share, can lose that.
fn find_ending(mode: Mode, plan: Plan) -> Ending {
  claim result.mode == mode and identical(result.plan, plan)

  Plan { sheet, outage, .. } = plan
  var start_minutes = 0.0, share_left = 1.0
  for index, stage in outage.stages {
    // The string reaches this stage, at the time and with the share that README.md's steps give.
    invariant identical(start_minutes, start_of(outage, index))
    invariant identical(share_left, left_before(mode, sheet, outage, index))
    invariant ending_index(mode, sheet, outage, index) == ending_index(mode, sheet, outage, 0)

    full = full_minutes(mode, plan, index)
    if share_left * full <= stage.minutes {
      return Ending { mode, plan, index, start_minutes, share_left }
    }

    start_minutes += stage.minutes
    share_left -= stage.minutes / full
  }

  Ending { mode, plan, index: outage.stages.size, start_minutes, share_left }
}

fn Ending.with_final_load(self, final_watts: F64) -> Ending {
  require stage_fault(@plan.sheet, final_watts, none, @plan.outage.stages.last()) is none

  Ending { ..self, plan: Plan { ..@plan, final_watts } }
}

fn plan_answer(ending: Ending) -> PlanRuntime {
  claim is_plan_answer(
    ending.mode, result, ending.plan.sheet, ending.plan.outage, ending.plan.final_watts,
  )

  Ending { mode, plan, index, share_left, .. } = ending
  var shares = List.filled(plan.outage.stages.size + 1, 0.0)
  for i in 0..index {
    shares[i] = plan.outage.stages[i].minutes / full_minutes(mode, plan, i)
  }

  shares[index] = share_left
  PlanRuntime { mode, minutes: plan_minutes(ending), runs_out_in_stage: index + 1, shares }
}

fn plan_minutes(ending: Ending) -> F64 {
  spec plan = ending.plan

  claim identical(result, stated_minutes(ending.mode, plan.sheet, plan.outage, plan.final_watts))

  ending.start_minutes + ending.share_left * full_minutes(ending.mode, ending.plan, ending.index)
}

// Searches the floats themselves, since a load that was solved for could round to either side of
// the target, and a level part of the table has many loads that last as long.
fn heaviest_lasting(ending: Ending, target: F64) -> F64? {
  require ending.mode == :derated

  spec sheet = ending.plan.sheet
  spec outage = ending.plan.outage

  claim if result is some(watts) { is_on_the_edge(watts, sheet, outage, target) }
  claim if result is none { not lasts(sheet, outage, sheet.rows[0].watts, target) }

  lightest = ending.plan.sheet.lightest_watts()
  heaviest = ending.plan.outage.stages.last()?.watts else ending.plan.sheet.heaviest_watts()
  if plan_minutes(ending.with_final_load(heaviest)) >= target { return heaviest }
  if not (plan_minutes(ending.with_final_load(lightest)) >= target) { return none }

  // Positive floats are in the same order as their bits, so this takes at most 63 steps.
  var lasting = lightest.bits(), too_heavy = heaviest.bits()
  while too_heavy - lasting > 1 {
    invariant lightest.bits() <= lasting <= too_heavy <= heaviest.bits()

    // The edge between lasting and falling short is always between the two.
    invariant lasts(sheet, outage, F64.from_bits(lasting), target)
    invariant not lasts(sheet, outage, F64.from_bits(too_heavy), target)

    middle = lasting + (too_heavy - lasting) / 2
    if plan_minutes(ending.with_final_load(F64.from_bits(middle))) >= target {
      lasting = middle
    } else {
      too_heavy = middle
    }
  }

  F64.from_bits(lasting)
}

// How long a full string would carry the load of the stage at an index.
fn full_minutes(mode: Mode, plan: Plan, index: Size) -> F64 {
  spec watts = load_in(plan.outage, plan.final_watts, index)

  claim identical(result, steady_minutes(mode, plan.sheet, plan.outage, watts))

  answer = runtime_in(mode, plan.sheet, plan.conditions_in(index)) catch _ { never }
  answer.minutes
}

fn Outage.at(self, watts: F64) -> Conditions {
  Conditions { watts, celsius: @celsius, age_months: @age_months }
}

pub spec fn is_plannable(sheet: Datasheet, outage: Outage) -> Bool {
  are_good_stages(sheet, outage.stages)
    and -273.15 <= outage.celsius < F64.infinity()
    and 0.0 <= outage.age_months < F64.infinity()
}

// Whether a final load may follow some timed stages.
pub spec fn is_allowed_load(sheet: Datasheet, stages: [Stage], watts: F64) -> Bool {
  is_in_table(sheet, watts) and (stages.size == 0 or watts <= stages[stages.size - 1].watts)
}

// The load of the stage at an index, where the final stage comes after the timed ones.
internal spec fn load_in(outage: Outage, final_watts: F64, i: Int) -> F64 {
  if 0 <= i < outage.stages.size { outage.stages[i].watts } else { final_watts }
}

spec fn are_good_stages(sheet: Datasheet, stages: [Stage]) -> Bool {
  every i in 0..stages.size { is_good_stage(sheet, stages, i) }
}

spec fn is_good_stage(sheet: Datasheet, stages: [Stage], i: Int) -> Bool {
  0 <= i < stages.size
    and is_in_table(sheet, stages[i].watts)
    and 0.0 < stages[i].minutes < F64.infinity()
    and (i == 0 or stages[i].watts <= stages[i - 1].watts)
}

spec fn is_in_table(sheet: Datasheet, watts: F64) -> Bool {
  sheet.rows[0].watts <= watts <= sheet.rows[sheet.rows.size - 1].watts
}

// Whether a refusal gives the first thing that's wrong. The final load comes after the timed
// stages, and before the temperature.
internal spec fn is_first_plan_fault(
  reason: PlanError,
  sheet: Datasheet,
  outage: Outage,
  watts: F64,
) -> Bool {
  stages = outage.stages
  if are_good_stages(sheet, stages) and not is_allowed_load(sheet, stages, watts) {
    reason is :bad_stage(number, fault)
      and number == stages.size + 1
      and if is_in_table(sheet, watts) { fault is :load_rising } else { quotes_range(fault, sheet) }
  } else {
    reason is not :invalid_target and is_first_outage_fault(reason, sheet, outage)
  }
}

spec fn is_first_outage_fault(reason: PlanError, sheet: Datasheet, outage: Outage) -> Bool {
  if not are_good_stages(sheet, outage.stages) {
    reason is :bad_stage(number, fault) and is_first_bad_stage(number, fault, sheet, outage.stages)
  } else if not (-273.15 <= outage.celsius < F64.infinity()) {
    reason is :invalid_temperature
  } else if not (0.0 <= outage.age_months < F64.infinity()) {
    reason is :invalid_age
  } else {
    reason is :invalid_target
  }
}

spec fn is_first_bad_stage(
  number: Int,
  fault: StageFault,
  sheet: Datasheet,
  stages: [Stage],
) -> Bool {
  1 <= number <= stages.size
    and (every i in 0..number - 1 { is_good_stage(sheet, stages, i) })
    and not is_good_stage(sheet, stages, number - 1)
    and if not is_in_table(sheet, stages[number - 1].watts) {
      quotes_range(fault, sheet)
    } else if not (0.0 < stages[number - 1].minutes < F64.infinity()) {
      fault is :invalid_length
    } else {
      fault is :load_rising
    }
}

spec fn quotes_range(fault: StageFault, sheet: Datasheet) -> Bool {
  fault is :load_outside_table(lightest, heaviest)
    and lightest == sheet.rows[0].watts
    and heaviest == sheet.rows[sheet.rows.size - 1].watts
}

// Whether a function gives a stage's load the library's own runtime, in the mode of its answer for
// the first stage.
spec fn agrees_at(
  steady: Steady,
  sheet: Datasheet,
  outage: Outage,
  final_watts: F64,
  i: Int,
) -> Bool {
  watts = load_in(outage, final_watts, i)
  steady(sheet, outage.at(load_in(outage, final_watts, 0))) returns first
    and steady(sheet, outage.at(watts)) returns given
    and given.mode == first.mode
    and given.minutes == steady_minutes(first.mode, sheet, outage, watts)
}

spec fn agrees_throughout(steady: Steady, sheet: Datasheet, outage: Outage, watts: F64) -> Bool {
  every i in 0..=outage.stages.size { agrees_at(steady, sheet, outage, watts, i) }
}

spec fn is_first_disagreement(
  reason: PlanError,
  steady: Steady,
  sheet: Datasheet,
  outage: Outage,
  watts: F64,
) -> Bool {
  any i in 0..=outage.stages.size {
    (every j in 0..i { agrees_at(steady, sheet, outage, watts, j) })
      and not agrees_at(steady, sheet, outage, watts, i)
      and is_due_refusal(reason, steady, sheet, outage.at(load_in(outage, watts, i)), i + 1)
  }
}

// Whether a stage's refusal passes on the function's own, or else blames the runtime that it gave.
spec fn is_due_refusal(
  reason: PlanError,
  steady: Steady,
  sheet: Datasheet,
  now: Conditions,
  number: Int,
) -> Bool {
  if steady(sheet, now) fails ConditionsError(own) {
    match own {
      :load_outside_table(lightest, heaviest) => reason
          is :bad_stage(stage, :load_outside_table(low, high))
        and stage == number
        and identical((low, high), (lightest, heaviest))
      :invalid_temperature => reason is :invalid_temperature
      :invalid_age => reason is :invalid_age
    }
  } else {
    reason is :bad_stage(stage, :runtime_differs) and stage == number
  }
}

internal spec fn is_plan_answer(
  mode: Mode,
  answer: PlanRuntime,
  sheet: Datasheet,
  outage: Outage,
  watts: F64,
) -> Bool {
  last = ending_index(mode, sheet, outage, 0)
  answer.mode == mode
    and identical(answer.minutes, stated_minutes(mode, sheet, outage, watts))
    and answer.runs_out_in_stage == last + 1
    and answer.shares.size == outage.stages.size + 1
    and (every i in 0..last {
      identical(answer.shares[i], share_of(mode, sheet, outage, i))
    })
    and identical(answer.shares[last], left_before(mode, sheet, outage, last))
    and every i in last + 1..answer.shares.size { answer.shares[i] == 0.0 }
}

// Whether a final load lasts the target, and the next float up is either ruled out or falls short.
internal spec fn is_on_the_edge(watts: F64, sheet: Datasheet, outage: Outage, target: F64) -> Bool {
  is_allowed_load(sheet, outage.stages, watts)
    and lasts(sheet, outage, watts, target)
    and not (is_allowed_load(sheet, outage.stages, next_float(watts))
      and lasts(sheet, outage, next_float(watts), target))
}

internal spec fn lasts(sheet: Datasheet, outage: Outage, final_watts: F64, target: F64) -> Bool {
  stated_minutes(:derated, sheet, outage, final_watts) >= target
}

internal spec fn next_float(watts: F64) -> F64 {
  opaque

  claim if 0.0 < watts < F64.infinity() { watts < result and result.bits() == watts.bits() + 1 }

  if 0.0 < watts < F64.infinity() { F64.from_bits(watts.bits() + 1) } else { watts }
}

// How long README.md says that a plan lasts.
internal spec fn stated_minutes(
  mode: Mode,
  sheet: Datasheet,
  outage: Outage,
  final_watts: F64,
) -> F64 {
  last = ending_index(mode, sheet, outage, 0)
  watts = if last < outage.stages.size { outage.stages[last].watts } else { final_watts }
  start_of(outage, last)
    + left_before(mode, sheet, outage, last) * steady_minutes(mode, sheet, outage, watts)
}

// The first stage from an index on in which the string runs out, or else the final stage.
internal spec fn ending_index(mode: Mode, sheet: Datasheet, outage: Outage, from: Int) -> Int {
  decreases outage.stages.size - from

  claim 0 <= result <= outage.stages.size

  if not (0 <= from < outage.stages.size) { return outage.stages.size }
  if runs_out(mode, sheet, outage, from) {
    from
  } else {
    ending_index(mode, sheet, outage, from + 1)
  }
}

internal spec fn runs_out(mode: Mode, sheet: Datasheet, outage: Outage, i: Int) -> Bool {
  stage = outage.stages.get(i) else return true
  left_before(mode, sheet, outage, i) * steady_minutes(mode, sheet, outage, stage.watts)
    <= stage.minutes
}

internal spec fn start_of(outage: Outage, i: Int) -> F64 {
  if 0 < i <= outage.stages.size {
    start_of(outage, i - 1) + outage.stages[i - 1].minutes
  } else {
    0.0
  }
}

internal spec fn left_before(mode: Mode, sheet: Datasheet, outage: Outage, i: Int) -> F64 {
  if i > 0 {
    left_before(mode, sheet, outage, i - 1) - share_of(mode, sheet, outage, i - 1)
  } else {
    1.0
  }
}

internal spec fn share_of(mode: Mode, sheet: Datasheet, outage: Outage, i: Int) -> F64 {
  stage = outage.stages.get(i) else return 0.0
  stage.minutes / steady_minutes(mode, sheet, outage, stage.watts)
}

// The minutes that `runtime` or `nameplate_runtime` gives a load.
internal spec fn steady_minutes(mode: Mode, sheet: Datasheet, outage: Outage, watts: F64) -> F64 {
  opaque

  claim 0.0 <= result < F64.infinity()

  Outage { celsius, age_months, .. } = outage
  if not is_answerable(sheet, Conditions { watts, celsius, age_months }) { return 0.0 }
  life_share = if mode == :derated { 0.8 } else { 1.0 }
  datasheet.minutes_at(sheet, watts) * derating.combined_share(celsius, age_months, life_share)
}
