// Works out where a plan's string runs out, and from that the plan's answer.

part of autonomy

// A plan, and the stage in which its string runs out: that stage's index, when it starts, and the
// share that's left by then.
type Ending { mode: Mode, plan: Plan, index: Size, start_minutes: F64, share_left: F64 }
  claim @index == ending_index(@mode, @plan, 0)
  claim identical(@start_minutes, start_of(@plan.outage, @index))
  claim identical(@share_left, left_before(@mode, @plan, @index))

// Each step here rounds the same way as the runtimes move, so a harsher plan can't come out longer.
// Rearranging the test or the sums, as by carrying minutes in place of a share, can lose that.
fn find_ending(mode: Mode, plan: Plan) -> Ending {
  claim result.mode == mode and identical(result.plan, plan)

  var start_minutes = 0.0, share_left = 1.0
  for index, stage in plan.outage.stages {
    // The string reaches this stage, at the time and with the share that README.md's steps give.
    invariant identical(start_minutes, start_of(plan.outage, index))
    invariant identical(share_left, left_before(mode, plan, index))

    // No earlier stage was the one where it runs out.
    invariant ending_index(mode, plan, index) == ending_index(mode, plan, 0)

    full = full_minutes(mode, plan, index)
    if share_left * full <= stage.minutes {
      return Ending { mode, plan, index, start_minutes, share_left }
    }

    start_minutes += stage.minutes
    share_left -= stage.minutes / full
  }

  Ending { mode, plan, index: plan.outage.stages.size, start_minutes, share_left }
}

// The string runs out in the same stage whatever the final load is, so a search can try another
// load without going through the stages again.
fn Ending.with_final_load(self, final_watts: F64) -> Ending {
  require stage_fault(@plan.sheet, final_watts, none, @plan.outage.stages.last()) is none

  Ending { ..self, plan: Plan { ..@plan, final_watts } }
}

fn plan_answer(ending: Ending) -> PlanRuntime {
  claim is_plan_answer(ending.mode, result, ending.plan)

  Ending { mode, plan, index, share_left, .. } = ending
  var shares = List.filled(plan.outage.stages.size + 1, 0.0)
  for i in 0..index {
    shares[i] = plan.outage.stages[i].minutes / full_minutes(mode, plan, i)
  }

  shares[index] = share_left
  PlanRuntime { mode, minutes: plan_minutes(ending), runs_out_in_stage: index + 1, shares }
}

fn plan_minutes(ending: Ending) -> F64 {
  claim identical(result, stated_minutes(ending.mode, ending.plan))

  ending.start_minutes + ending.share_left * full_minutes(ending.mode, ending.plan, ending.index)
}

// How long a full string would carry the load of the stage at an index.
fn full_minutes(mode: Mode, plan: Plan, index: Size) -> F64 {
  claim identical(result, full_in(mode, plan, index))

  // A Plan's loads, temperature and age have all been checked, so it's proved that this can't fail.
  answer = runtime_in(mode, plan.sheet, plan.conditions_in(index)) catch _ { never }
  answer.minutes
}
