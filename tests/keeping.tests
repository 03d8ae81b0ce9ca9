// Checks which final load a plan can keep.

import autonomy { Datasheet, Outage }

import ./helpers {
  after, rounded, summary, table_a, table_b, table_of_one_row, table_to_zero, usual_stages,
}

fn advice(outage: Outage, target: F64, sheet: Datasheet = table_a()) -> Text {
  match autonomy.load_to_keep(sheet, outage, target) {
    :keep(watts, answer) => "{rounded(watts)} W: {summary(answer)}"
    :falls_short(answer) => "no load: {summary(answer)}"
  }
}

test "with no timed stages, the load is the one whose runtime is the target" {
  expect advice(after([]), 15.0) == "1196.261682 W: 15 minutes, stage 1, shares 1"
  expect advice(after([], 30.0, 24.0), 15.0) == "1084.951509 W: 15 minutes, stage 1, shares 1"
}

test "the load stays inside the table" {
  expect advice(after([]), 5.0) == "2000 W: 6.4 minutes, stage 1, shares 1"
  expect advice(after([]), 48.0) == "500 W: 48 minutes, stage 1, shares 1"
}

test "the target counts from the start of the outage" {
  expect advice(after(usual_stages), 20.0)
    == "692.307692 W: 20 minutes, stage 3, shares 0.3125 0.3125 0.375"
}

test "the temperature and the age count in the timed stages too" {
  expect advice(after(usual_stages, 30.0, 24.0), 15.0)
    == "759.826043 W: 15 minutes, stage 3, shares 0.35824 0.35824 0.28352"
}

test "the load is no heavier than the last timed stage's" {
  expect advice(after(usual_stages), each(10.0, 7.0))
    == "1000 W: 15.2 minutes, stage 3, shares 0.3125 0.3125 0.375"
}

test "when the lightest load falls short, there's no load, but its answer is given" {
  expect advice(after([]), each(50.0, 48.00000000000001))
    == "no load: 48 minutes, stage 1, shares 1"
  expect advice(after(usual_stages), 30.0)
    == "no load: 26 minutes, stage 3, shares 0.3125 0.3125 0.375"
  expect advice(after([], 120.0), 5e-324) == "no load: 0 minutes, stage 1, shares 1"
}

test "if the string runs out in a timed stage, either every final load will do or none will" {
  outage = after([(2000.0, 4.0), (1000.0, 10.0)])
  expect advice(outage, 11.0) == "1000 W: 11.2 minutes, stage 2, shares 0.625 0.375 0"
  expect advice(outage, 12.0) == "no load: 11.2 minutes, stage 2, shares 0.625 0.375 0"
}

test "a string that runs out at once falls short of a minute" {
  expect advice(after(usual_stages, 25.0, 334.0), 1.0)
    == "no load: 0 minutes, stage 1, shares 1 0 0"
  expect advice(after([(400.0, 1.0)]), 1.0, table_to_zero())
    == "no load: 0 minutes, stage 1, shares 1 0"
}

test "a level part of the table gives its heavy end" {
  sheet = table_to_zero()
  expect advice(after([]), 24.0, sheet) == "200 W: 24 minutes, stage 1, shares 1"
  expect advice(after([]), 12.0, sheet) == "266.666667 W: 12 minutes, stage 1, shares 1"
}

test "after a timed stage, a level part gives its heaviest allowed load, or none" {
  expect advice(after([(400.0, 18.0)]), 162.0, table_b())
    == "200 W: 162 minutes, stage 2, shares 0.25 0.75"
  expect advice(after([(400.0, 18.0)]), 163.0, table_b())
    == "no load: 162 minutes, stage 2, shares 0.25 0.75"
  expect advice(after([(160.0, 48.0)]), 192.0, table_b())
    == "160 W: 192 minutes, stage 2, shares 0.25 0.75"
}

test "a table of one row gives its load or none" {
  sheet = table_of_one_row()
  expect advice(after([(100.0, 6.0)]), 24.0, sheet)
    == "100 W: 24 minutes, stage 2, shares 0.25 0.75"
  expect advice(after([]), 25.0, sheet) == "no load: 24 minutes, stage 1, shares 1"
}

test "the target has to be a real length of time" {
  target = each(0.0, -1.0, F64.infinity(), F64.nan())
  expect autonomy.load_to_keep(table_a(), after([(1000.0, 5.0)]), target) fails reason
    and reason == :invalid_target
    and "{reason}" == "the target isn't a finite number of minutes above 0"
}

test "the stages are refused first, then the temperature, the age and the target" {
  rising = [(1000.0, 500.0), (1500.0, 5.0)]
  expect autonomy.load_to_keep(table_a(), after(rising, -300.0, -1.0), 0.0) fails :bad_stage(
    2,
    :load_rising,
  )
  expect autonomy.load_to_keep(
    table_a(),
    after([(1000.0, 5.0)], -300.0, each(0.0, -1.0)),
    0.0,
  ) fails :invalid_temperature
  expect autonomy.load_to_keep(
    table_a(),
    after([(1000.0, 5.0)], 25.0, -1.0),
    0.0,
  ) fails :invalid_age
}
