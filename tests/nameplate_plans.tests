// Checks how long a staged plan lasts in nameplate mode, and which plans are refused there.

import autonomy

import ./helpers {
  after, at, lasts, outside, plan_in, plan_refusal, summary, table_a, usual_stages,
}

test "each stage uses its share of the nameplate runtime" {
  expect lasts(:nameplate, after(usual_stages), 500.0)
    == "38 minutes, stage 3, shares 0.25 0.25 0.5"
  expect lasts(:nameplate, after([(1500.0, 4.0)]), 750.0) == "29.2 minutes, stage 2, shares 0.3 0.7"
}

test "a plan is derated unless nameplate mode is asked for, and is marked with its mode" {
  outage = after(usual_stages)
  expect plan_in(:nameplate, table_a(), outage, 500.0).mode == :nameplate

  answer = each(
    autonomy.plan_runtime(table_a(), outage, 500.0),
    autonomy.plan_runtime_like(autonomy.runtime, table_a(), outage, 500.0),
  )
  expect answer.mode == :derated
  expect summary(answer) == "26 minutes, stage 3, shares 0.3125 0.3125 0.375"
}

test "the temperature and the age still count" {
  expect lasts(:nameplate, after(usual_stages, 30.0, 24.0), 500.0)
    == "30.3392 minutes, stage 3, shares 0.286592 0.286592 0.426816"
  expect lasts(:nameplate, after(usual_stages, 120.0), 500.0) == "0 minutes, stage 1, shares 1 0 0"
  expect plan_in(:nameplate, table_a(), after(usual_stages, 120.0), 500.0).mode == :nameplate
}

test "the string can reach a stage that a derated one doesn't" {
  outage = after([(2000.0, 4.0), (1000.0, 10.0)])
  expect lasts(:nameplate, outage, 500.0) == "19 minutes, stage 3, shares 0.5 0.416667 0.083333"
  expect lasts(:derated, outage, 500.0) == "11.2 minutes, stage 2, shares 0.625 0.375 0"
}

test "the string can run out in a timed stage, and a tie ends in that stage" {
  expect lasts(:nameplate, after([(2000.0, 4.0), (1000.0, 15.0)]), 500.0)
    == "16 minutes, stage 2, shares 0.5 0.5 0"
  expect lasts(:nameplate, after([(2000.0, 8.0)]), 500.0) == "8 minutes, stage 1, shares 1 0"
  expect lasts(:nameplate, after([(2000.0, 7.999999999999999)]), 500.0)
    == "8 minutes, stage 2, shares 1 0"
}

test "with no timed stages, a plan lasts exactly the nameplate runtime" {
  expect lasts(:nameplate, after([]), 1000.0) == "24 minutes, stage 1, shares 1"
  expect lasts(:nameplate, after([], 30.0, 24.0), 750.0) == "31.40352 minutes, stage 1, shares 1"

  now = at(each(500.0, 750.0, 1234.5, 2000.0), 30.0, 24.0)
  expect plan_in(:nameplate, table_a(), after([], 30.0, 24.0), now.watts).minutes
    == autonomy.nameplate_runtime(table_a(), now).minutes
}

test "a bad stage is refused before a bad age" {
  expect plan_refusal(:nameplate, after([(2000.0, 100.0)]), 400.0)
    == "stage 2 of the plan is refused: {outside}"
  expect plan_refusal(:nameplate, after([(1000.0, 5.0)], 25.0, -1.0), 1500.0)
    == "stage 2 of the plan is refused: its load is above the previous stage's"
  expect plan_refusal(:nameplate, after([(1000.0, 5.0)], 25.0, -1.0), 500.0)
    == "the age isn't a finite number of 0 months or more"
}

test "a plan is refused just as a derated one is, whatever its faults" {
  stage = (each(1000.0, 1600.0, 2500.0, F64.nan()), each(5.0, 0.0, F64.infinity()))
  outage = after([(1500.0, 1.0), stage], each(25.0, -300.0, F64.nan()), each(0.0, -1.0))
  watts = each(500.0, 400.0, 1800.0)
  expect plan_refusal(:nameplate, outage, watts) == plan_refusal(:derated, outage, watts)
}
