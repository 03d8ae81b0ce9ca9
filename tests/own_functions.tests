// Checks what `plan_runtime_like` does with a function of the caller's own.

import autonomy { Conditions, ConditionsError, Datasheet, Outage, PlanError, Runtime, Steady }

import ./helpers { after, at, outside, summary, table_a, table_b, usual_stages }

fn with_margin(sheet: Datasheet, now: Conditions) -> Runtime fails ConditionsError {
  autonomy.runtime(sheet, Conditions { ..now, watts: now.watts * 1.25 })
}

fn outcome(steady: Steady, outage: Outage, final_watts: F64, sheet: Datasheet = table_a()) -> Text {
  answer = autonomy.plan_runtime_like(steady, sheet, outage, final_watts) catch e { return "{e}" }
  "{answer.mode}, {summary(answer)}"
}

const not_own = "the runtime given for its load isn't the library's own in the plan's mode"

test "a function that adds a margin to the load has its plan refused" {
  (outage, watts) = each((after([]), 1600.0), (after([(1600.0, 2.0), (800.0, 6.0)]), 500.0))
  expect outcome(with_margin, outage, watts) == "stage 1 of the plan is refused: {not_own}"
}

test "a load that the function refuses is refused by its stage's number" {
  expect outcome(with_margin, after([(2000.0, 2.0)]), 500.0)
    == "stage 1 of the plan is refused: {outside}"
}

test "a function that answers about another load has its plan refused" {
  expect outcome((sheet, _) => autonomy.runtime(sheet, at(500.0)), after([(1500.0, 4.0)]), 750.0)
    == "stage 1 of the plan is refused: {not_own}"
}

test "whatever reason the function refuses a load for, so does the plan" {
  (watts, number) = each((1500.0, 1), (750.0, 2))
  (reason, expected) = each<(ConditionsError, PlanError)>(
    (:load_outside_table(800.0, 900.0), :bad_stage(number, :load_outside_table(800.0, 900.0))),
    (:invalid_temperature, :invalid_temperature),
    (:invalid_age, :invalid_age),
  )
  expect autonomy.plan_runtime_like(
    (sheet, now) => if now.watts == watts { fail reason } else { autonomy.runtime(sheet, now) },
    table_a(),
    after([(1500.0, 4.0)]),
    750.0,
  ) fails e and e == expected
}

test "the plan's own checks come before the function's answers" {
  expect outcome(with_margin, after([(1600.0, 2.0)]), 400.0)
    == "stage 2 of the plan is refused: {outside}"
}

fn with_margin_at(watts: F64, sheet: Datasheet, now: Conditions) -> Runtime fails ConditionsError {
  if now.watts == watts { with_margin(sheet, now) } else { autonomy.runtime(sheet, now) }
}

test "the function is asked about stages that the string never reaches" {
  (watts, number) = each((1000.0, 2), (500.0, 3))
  outage = after([(2000.0, 100.0), (1000.0, 6.0)])
  expect outcome((sheet, now) => with_margin_at(watts, sheet, now), outage, 500.0)
    == "stage {number} of the plan is refused: {not_own}"
}

fn in_two_modes(sheet: Datasheet, now: Conditions) -> Runtime fails ConditionsError {
  if now.watts == 2000.0 { return autonomy.runtime(sheet, now) }
  autonomy.nameplate_runtime(sheet, now)
}

test "a change of mode is refused, even where both modes give 0 minutes" {
  expect outcome(in_two_modes, after([(2000.0, 100.0), (1000.0, 6.0)], 120.0), 500.0)
    == "stage 2 of the plan is refused: {not_own}"
}

test "a function is accepted where its runtimes are the library's own" {
  expect outcome(with_margin, after([(160.0, 10.0)]), 120.0, table_b())
    == "derated, 192 minutes, stage 2, shares 0.052083 0.947917"

  outage = after(usual_stages)
  expect outcome(autonomy.nameplate_runtime, outage, 500.0)
    == "nameplate, 38 minutes, stage 3, shares 0.25 0.25 0.5"
  expect outcome(autonomy.runtime, outage, 500.0)
    == "derated, 26 minutes, stage 3, shares 0.3125 0.3125 0.375"
}

fn rated_with_margin(sheet: Datasheet, now: Conditions) -> Runtime fails ConditionsError {
  autonomy.nameplate_runtime(sheet, Conditions { ..now, watts: now.watts * 1.25 })
}

test "a margin in nameplate mode is accepted only while the table is level" {
  expect outcome(rated_with_margin, after([(160.0, 10.0)]), 120.0, table_b())
    == "nameplate, 240 minutes, stage 2, shares 0.041667 0.958333"
  expect outcome(rated_with_margin, after([(161.0, 10.0)]), 120.0, table_b())
    == "stage 1 of the plan is refused: {not_own}"
}

// What a function does when it's asked about one stage.
type Reply = derated | nameplate | lighter | heavier | older | refusal

fn reply_with(reply: Reply, sheet: Datasheet, now: Conditions) -> Runtime fails ConditionsError {
  match reply {
    :derated => autonomy.runtime(sheet, now)
    :nameplate => autonomy.nameplate_runtime(sheet, now)
    :lighter => autonomy.runtime(sheet, Conditions { ..now, watts: now.watts - 1e-11 })
    :heavier => autonomy.nameplate_runtime(sheet, Conditions { ..now, watts: now.watts + 1e-11 })
    :older => autonomy.runtime(sheet, Conditions { ..now, age_months: now.age_months + 12.0 })
    :refusal => fail :load_outside_table(now.watts + 1.0, 9000.0)
  }
}

test "a plan is refused at the first stage whose answer isn't the library's own" {
  replies = [each(Reply.all), each(Reply.all), each(Reply.all)]
  loads = [1800.0, 1200.0, 600.0]
  outage = after([(loads[0], each(2.0, 100.0)), (loads[1], 3.0)], 30.0, 24.0)
  found = outcome(
    (sheet, now) => reply_with(
      replies[loads.find(now.watts) else panic("no such stage")],
      sheet,
      now,
    ),
    outage,
    loads[2],
  )

  for i, reply in replies {
    refused = "stage {i + 1} of the plan is refused"
    if reply == :refusal {
      expect found == "{refused}: {ConditionsError.load_outside_table(loads[i] + 1.0, 9000.0)}"
      return
    }

    if reply is not (:derated | :nameplate) or reply != replies[0] {
      expect found == "{refused}: {not_own}"
      return
    }
  }

  expect found
    == if replies[0] == :derated {
      outcome(autonomy.runtime, outage, loads[2])
    } else {
      outcome(autonomy.nameplate_runtime, outage, loads[2])
    }
}
