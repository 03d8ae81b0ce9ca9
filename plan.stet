// The public types and the three questions for an outage whose load is shed in stages. The code
// that answers them is in plan/, and the words that their claims use are defined in specs/.

part of autonomy

// A load that's carried for a set time.
pub data Stage { watts: F64, minutes: F64 }

// All of a plan but its final load: the timed stages, the room's temperature and the cells' age.
pub data Outage { stages: List<Stage>, celsius: F64, age_months: F64 }

// Stages are numbered from 1, and the final load is the last. Only `load_to_keep` has a target.
pub type PlanError = bad_stage(Int, StageFault) | invalid_temperature | invalid_age | invalid_target

// `load_outside_table` holds the table's lightest and heaviest loads. Only `plan_runtime_like`
// gives `runtime_differs`.
pub type StageFault = load_outside_table(F64, F64) | invalid_length | load_rising | runtime_differs

pub PlanError is Shown {
  fn text(self) -> Text {
    match self {
      :bad_stage(number, fault) => "stage {number} of the plan is refused: {fault}"
      :invalid_temperature => "{ConditionsError.invalid_temperature}"
      :invalid_age => "{ConditionsError.invalid_age}"
      :invalid_target => "the target isn't a finite number of minutes above 0"
    }
  }
}

pub StageFault is Shown {
  fn text(self) -> Text {
    match self {
      :load_outside_table(lightest, heaviest) =>
        "{ConditionsError.load_outside_table(lightest, heaviest)}"
      :invalid_length => "its length isn't a finite number of minutes above 0"
      :load_rising => "its load is above the previous stage's"
      :runtime_differs =>
        "the runtime given for its load isn't the library's own in the plan's mode"
    }
  }
}

pub type PlanRuntime {
  pub readonly mode: Mode,
  // From the start of the outage until the string is spent.
  pub readonly minutes: F64,
  pub readonly runs_out_in_stage: Int,
  // The share of a full string that each stage uses, with the final load's last.
  pub readonly shares: List<F64>,
}

// `keep` holds a final load in watts, and the plan's answer with it. `falls_short` means that no
// load lasts the target, and holds the plan's answer at the table's lightest load.
pub type LoadToKeep = keep(F64, PlanRuntime) | falls_short(PlanRuntime)

// A function that answers for a steady load, as `runtime` and `nameplate_runtime` do.
pub type Steady = pure fn(Datasheet, Conditions) -> Runtime fails ConditionsError

// Returns how long the string will carry the timed stages and then a final load, always derated.
pub fn plan_runtime(sheet: Datasheet, outage: Outage, final_watts: F64) -> PlanRuntime
    fails PlanError {
  claim succeeds == is_good_plan(sheet, outage, final_watts)
  claim if fails PlanError(reason) { is_first_plan_fault(reason, sheet, outage, final_watts) }
  claim if succeeds {
    is_plan_answer(:derated, result, plan_of(sheet, outage, final_watts))
  }

  plan_answer(find_ending(:derated, check_plan(sheet, outage, final_watts)))
}

// Like `plan_runtime`, but in the mode that `steady` answers in. Pass `nameplate_runtime` to
// compare a plan with a datasheet. `steady` is asked about each stage's load, and the plan is
// refused unless it gives the library's own runtimes, all in one mode. To add a margin, put it on
// the stages' loads.
//
// The caller has to name `nameplate_runtime`, so that a site's ban on it covers plans too. A second
// restricted function would get past that ban, and if this package named `nameplate_runtime`
// itself, the ban would stop even the programs that only ask for derated figures.
pub fn plan_runtime_like(
  steady: Steady,
  sheet: Datasheet,
  outage: Outage,
  final_watts: F64,
) -> PlanRuntime fails PlanError {
  spec is_good = is_good_plan(sheet, outage, final_watts)
  spec asked = plan_of(sheet, outage, final_watts)

  claim succeeds == (is_good and agrees_throughout(steady, asked))
  claim if not is_good {
    fails PlanError(reason) and is_first_plan_fault(reason, sheet, outage, final_watts)
  }

  claim if is_good and fails PlanError(reason) { is_first_disagreement(reason, steady, asked) }

  claim if succeeds {
    steady(sheet, at(outage, final_watts)) returns sample
      and is_plan_answer(sample.mode, result, asked)
  }

  plan = check_plan(sheet, outage, final_watts)
  plan_answer(find_ending(agreed_mode(steady, plan), plan))
}

// Finds the heaviest final load with which a plan lasts a target, from the start of the outage. The
// load is inside the table, and no heavier than the last timed stage's.
pub fn load_to_keep(sheet: Datasheet, outage: Outage, target_minutes: F64) -> LoadToKeep
    fails PlanError {
  spec at_lightest = plan_of(sheet, outage, sheet.rows[0].watts)

  claim terminates
  claim succeeds == (is_plannable(sheet, outage) and is_valid_length(target_minutes))
  claim if fails PlanError(reason) { is_first_outage_fault(reason, sheet, outage) }
  claim if succeeds and result is :keep(final_watts, answer) {
    is_on_the_edge(at_lightest, final_watts, target_minutes)
      and is_plan_answer(:derated, answer, plan_of(sheet, outage, final_watts))
  }

  claim if succeeds and result is :falls_short(answer) {
    not lasts(at_lightest, target_minutes) and is_plan_answer(:derated, answer, at_lightest)
  }

  check_timed_stages(sheet, outage.stages)
  check_temperature_and_age(outage)
  if not is_duration(target_minutes) { fail :invalid_target }

  // The search needs a plan to start from. The lightest load is allowed after any stages, and its
  // answer is the one to give if no load lasts.
  ending = find_ending(:derated, Plan { sheet, outage, final_watts: sheet.lightest_watts() })
  match heaviest_lasting(ending, target_minutes) {
    some(final_watts) => :keep(final_watts, plan_answer(ending.with_final_load(final_watts)))
    none => :falls_short(plan_answer(ending))
  }
}
