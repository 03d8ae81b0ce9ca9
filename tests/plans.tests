// Checks how long a staged plan lasts, and which plans are refused.

import autonomy { Mode }

import ./helpers { after, at, lasts, outside, plan_refusal, table_a, table_to_zero, usual_stages }

test "each stage uses its share, and the final load gets the rest" {
  expect lasts(:derated, after(usual_stages), 500.0)
    == "26 minutes, stage 3, shares 0.3125 0.3125 0.375"
  expect lasts(:derated, after([(1500.0, 4.0)]), 750.0) == "22 minutes, stage 2, shares 0.375 0.625"
}

test "the temperature and the age apply to every stage" {
  expect lasts(:derated, after(usual_stages, 30.0, 24.0), 500.0)
    == "19.87136 minutes, stage 3, shares 0.35824 0.35824 0.28352"
}

test "a cold room costs a plan as much as a hot one" {
  outage = after(usual_stages, each(10.0, 40.0), 36.0)
  expect lasts(:derated, outage, 500.0)
    == "13.10912 minutes, stage 3, shares 0.427239 0.427239 0.145521"
  expect lasts(:nameplate, outage, 500.0)
    == "21.8864 minutes, stage 3, shares 0.341792 0.341792 0.316417"
}

test "splitting a stage in two only splits its share" {
  expect lasts(:derated, after([(2000.0, 1.0), (2000.0, 1.0), (1000.0, 6.0)]), 500.0)
    == "26 minutes, stage 4, shares 0.15625 0.15625 0.3125 0.375"
}

test "a string with no runtime runs out at once" {
  expect lasts(:derated, after(usual_stages, 120.0), 500.0) == "0 minutes, stage 1, shares 1 0 0"
}

test "a string of 334 months runs out at once, in both modes" {
  expect lasts(each(Mode.all), after(usual_stages, 25.0, 334.0), 500.0)
    == "0 minutes, stage 1, shares 1 0 0"
}

test "a stage on a row with no runtime uses the whole string, in both modes" {
  expect lasts(each(Mode.all), after([(400.0, 1.0)]), 100.0, table_to_zero())
    == "0 minutes, stage 1, shares 1 0"
}

test "the string can run out in a timed stage, and later ones use nothing" {
  expect lasts(:derated, after([(2000.0, 4.0), (1000.0, 10.0)]), 500.0)
    == "11.2 minutes, stage 2, shares 0.625 0.375 0"
}

test "a stage that uses exactly what's left is the one where the string runs out" {
  expect lasts(:derated, after([(500.0, 48.0)]), 500.0) == "48 minutes, stage 1, shares 1 0"
  expect lasts(:derated, after([(500.0, 47.99999999999999)]), 500.0)
    == "48 minutes, stage 2, shares 1 0"
}

test "with no timed stages, a plan lasts exactly the derated runtime" {
  expect lasts(:derated, after([], 30.0, 24.0), 750.0) == "25.122816 minutes, stage 1, shares 1"

  watts = each(500.0, 750.0, 1234.5, 2000.0)
  steady = autonomy.runtime(table_a(), at(watts, 30.0, 24.0))
  expect autonomy.plan_runtime(table_a(), after([], 30.0, 24.0), watts).minutes == steady.minutes
}

test "a plan's answer is marked as derated" {
  expect autonomy.plan_runtime(table_a(), after([(1500.0, 4.0)]), 750.0).mode == :derated
}

test "a load outside the table is refused, even in a stage that's never reached" {
  expect autonomy.plan_runtime(table_a(), after([(2000.0, 100.0)]), 400.0) fails :bad_stage(
    2,
    :load_outside_table(lightest, heaviest),
  ) and (lightest, heaviest) == (500.0, 2000.0)

  watts = each(499.999, 2000.001, 0.0, -1.0, F64.infinity(), F64.nan())
  expect plan_refusal(:derated, after([]), watts) == "stage 1 of the plan is refused: {outside}"
  expect plan_refusal(:derated, after([(2000.0, 100.0), (watts, 1.0)]), 500.0)
    == "stage 2 of the plan is refused: {outside}"
}

test "a stage has to have a real length" {
  minutes = each(0.0, -0.0, -1.0, F64.infinity(), F64.nan())
  expect plan_refusal(:derated, after([(2000.0, 100.0), (1000.0, minutes)]), 500.0)
    == "stage 2 of the plan is refused: its length isn't a finite number of minutes above 0"
  expect plan_refusal(:derated, after([(2000.0, 5e-324), (1000.0, F64.max_value())]), 500.0)
    == "not refused"
}

test "a plan may only step down, or stay level" {
  watts = each(1500.0, 1000.0000000000001)
  rising = "stage 2 of the plan is refused: its load is above the previous stage's"
  expect plan_refusal(:derated, after([(1000.0, 5.0)]), watts) == rising
  expect plan_refusal(:derated, after([(1000.0, 5.0), (watts, 5.0)]), 500.0) == rising
  expect plan_refusal(:derated, after([(1000.0, 5.0), (1000.0, 5.0)]), 1000.0) == "not refused"
}

test "the first bad stage is refused for the first of its faults" {
  expect autonomy.plan_runtime(
    table_a(),
    after([(1000.0, 5.0), (1500.0, 0.0)], 25.0, -1.0),
    400.0,
  ) fails :bad_stage(2, :invalid_length)
  expect autonomy.plan_runtime(
    table_a(),
    after([(1000.0, 5.0), (2500.0, 0.0)]),
    400.0,
  ) fails :bad_stage(2, :load_outside_table(_, _))
}

test "after the stages, the temperature is refused, and then the age" {
  expect autonomy.plan_runtime(
    table_a(),
    after([(1000.0, 5.0)], -300.0, -1.0),
    1500.0,
  ) fails :bad_stage(2, :load_rising)

  celsius = each(-273.16, F64.infinity(), F64.nan())
  expect plan_refusal(:derated, after([(1000.0, 5.0)], celsius, -1.0), 500.0)
    == "the temperature isn't a finite number of -273.15 °C or more"

  months = each(-0.01, F64.infinity(), F64.nan())
  expect plan_refusal(:derated, after([(1000.0, 5.0)], -273.15, months), 500.0)
    == "the age isn't a finite number of 0 months or more"
}
