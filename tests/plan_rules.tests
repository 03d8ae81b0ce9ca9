// Tries the rules that every plan has to keep, where rounding is likeliest to break them: on steps
// of one float, on stages that end just as the string does, and on tables of any size.

import autonomy { Datasheet, Mode, Outage, PlanRuntime, Row, Stage }

import ./helpers { answer_in, at, plan_in, table_a }

fn up(x: F64) -> F64 { x.nextafter(F64.infinity()) }
fn down(x: F64) -> F64 { x.nextafter(-F64.infinity()) }

fn plan_minutes(mode: Mode, sheet: Datasheet, outage: Outage, final_watts: F64) -> F64 {
  plan_in(mode, sheet, outage, final_watts).minutes
}

fn alone(mode: Mode, sheet: Datasheet, outage: Outage, watts: F64) -> F64 {
  answer_in(mode, sheet, at(watts, outage.celsius, outage.age_months)).minutes
}

// The heaviest load that the stage at an index may have.
fn limit(sheet: Datasheet, outage: Outage, index: Int) -> F64 {
  outage.stages.get(index - 1)?.watts else sheet.heaviest_watts()
}

fn expect_heaviest_load(sheet: Datasheet, outage: Outage, target: F64) {
  match autonomy.load_to_keep(sheet, outage, target) {
    :keep(watts, answer) => {
      expect identical_answers(answer, autonomy.plan_runtime(sheet, outage, watts))
      expect answer.minutes >= target
      expect plan_minutes(:derated, sheet, outage, max(watts.floor(), sheet.lightest_watts()))
        >= target
      heaviest = limit(sheet, outage, outage.stages.size)
      for heavier in [up(watts), up(up(watts)), watts * 1.001, heaviest] {
        if watts < heavier <= heaviest {
          expect plan_minutes(:derated, sheet, outage, heavier) < target
        }
      }
    }
    :falls_short(answer) => {
      expect identical_answers(answer, autonomy.plan_runtime(sheet, outage, sheet.lightest_watts()))
      expect answer.minutes < target
    }
  }
}

fn identical_answers(a: PlanRuntime, b: PlanRuntime) -> Bool {
  (a.mode, a.minutes, a.runs_out_in_stage) == (b.mode, b.minutes, b.runs_out_in_stage)
    and a.shares == b.shares
}

fn expect_harsher_is_shorter(mode: Mode, sheet: Datasheet, outage: Outage, final_watts: F64) {
  minutes = plan_minutes(mode, sheet, outage, final_watts)
  celsius = if outage.celsius < 25.0 { down(outage.celsius) } else { up(outage.celsius) }
  expect plan_minutes(mode, sheet, Outage { ..outage, celsius }, final_watts) <= minutes
  for age_months in [up(outage.age_months), outage.age_months + 1e-13] {
    expect plan_minutes(mode, sheet, Outage { ..outage, age_months }, final_watts) <= minutes
  }

  if final_watts < limit(sheet, outage, outage.stages.size) {
    expect plan_minutes(mode, sheet, outage, up(final_watts)) <= minutes
  }

  for i, stage in outage.stages {
    for watts in [min(up(stage.watts), limit(sheet, outage, i)), limit(sheet, outage, i)] {
      var heavier = copy outage
      heavier.stages[i].watts = watts
      expect plan_minutes(mode, sheet, heavier, final_watts) <= minutes
    }
  }
}

// The fixed part of the tolerance is for minutes that are too few for a float to hold in full.
fn is_at_most(a: F64, b: F64) -> Bool { a - b <= 1e-14 * b + 1e-322 }

fn expect_rules_kept(mode: Mode, sheet: Datasheet, outage: Outage, final_watts: F64) {
  answer = plan_in(mode, sheet, outage, final_watts)
  expect answer.shares.all(share => 0.0 <= share <= 1.0) and answer.shares.sum().is_near(1.0, 1e-14)

  first_watts = outage.stages.first()?.watts else final_watts
  expect is_at_most(alone(mode, sheet, outage, first_watts), answer.minutes)
  expect is_at_most(answer.minutes, alone(mode, sheet, outage, final_watts))

  expect plan_minutes(:derated, sheet, outage, final_watts)
    <= plan_minutes(:nameplate, sheet, outage, final_watts)
  expect_harsher_is_shorter(mode, sheet, outage, final_watts)
  for target in [answer.minutes / 3.0, down(answer.minutes), answer.minutes, up(answer.minutes)] {
    if target > 0.0 { expect_heaviest_load(sheet, outage, target) }
  }
}

// Tries a plan, and then those whose final load ends within a float of the string, and is shed.
fn expect_rules_kept_at_ties(mode: Mode, sheet: Datasheet, outage: Outage, watts: F64) {
  expect_rules_kept(mode, sheet, outage, watts)

  share_left = plan_in(mode, sheet, outage, watts).shares[outage.stages.size]
  tie = share_left * alone(mode, sheet, outage, watts)
  for minutes in [down(tie), tie, up(tie)].filter(length => length > 0.0) {
    longer = Outage { ..outage, stages: outage.stages + [Stage { watts, minutes }] }
    expect_rules_kept(mode, sheet, longer, sheet.lightest_watts())
  }
}

// Each timed stage lasts up to 3.5 minutes, and then sheds up to 360 W.
type Sheds = List<(u8, u8)> where it.size <= 6

test "plans of real sizes keep the rules" (sheds: Sheds, drift: i8, age: u8) {
  var watts = 1999.9, stages = List<Stage>()
  for (shed, length) in sheds {
    stages.push(Stage { watts, minutes: (1.0 + F64(length)) / 73.0 })
    watts = max(watts - F64(shed) / 0.7, 500.0)
  }

  outage = Outage { stages, celsius: 25.0 + F64(drift) / 1.5, age_months: F64(age) * 1.3 }
  for mode in Mode.all { expect_rules_kept_at_ties(mode, table_a(), outage, watts) }
}

test "plans of any size keep the rules" {
  sizes = [0.0, 5e-324, 3e-322, 1e-300, 3.0, 3.0000000000000004, 1e300, F64.max_value()]
  (light, heavy) = each((5e-324, 1e-300), (3.0, 3.000000000000001), (3.0, 7.0), (7.0, sizes[7]))
  lighter = Row { watts: light, minutes: each(sizes) }
  for minutes in sizes.filter(size => size <= lighter.minutes) {
    sheet = Datasheet.new([lighter, Row { watts: heavy, minutes }]) catch :bad_row(2, :too_steep) {
      continue
    }

    for length in [5e-324, minutes * 0.3, sizes[7]].filter(size => size > 0.0) {
      outage = Outage {
        stages: [Stage { watts: heavy, minutes: length }],
        celsius: 31.0,
        age_months: 7.0,
      }

      for mode in Mode.all {
        expect_rules_kept_at_ties(mode, sheet, outage, light + (heavy - light) / 3.0)
      }
    }
  }
}
