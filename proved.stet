// The rules that users rely on, stated of the package's public functions. This file is only here
// for its proofs. The rules for plans are in proved_plans.stet, and the steps that only the prover
// needs are in lemmas/.

import ./autonomy {
  Conditions, Datasheet, Mode, Outage, Plan, PlanError, PlanRuntime, Row, Runtime, Steady, at,
  can_keep, ending_index, full_in, is_allowed_load, is_answerable, is_first_plan_fault,
  is_good_plan, is_on_the_edge, is_plan_answer, is_plannable, is_valid_length, lasts, left_before,
  life_share_in, load_in, load_to_keep, nameplate_runtime, next_float, plan_of, plan_runtime,
  plan_runtime_like, runs_out, runtime, share_in, spent_in, start_of, stated_minutes,
  steady_minutes,
}
import ./model/datasheet {
  gain_at, minutes_at, minutes_fall_with_load, minutes_stay_under_line, straight_line,
}
import ./model/derating { is_as_far, share_falls, stated_share }
import ./model/floats {
  left_falls, product_falls, share_fits, share_never_adds, sum_falls, sum_grows,
  whole_share_keeps_all,
}

part proved_plans, lemmas/steady, lemmas/stages, lemmas/harsher, lemmas/between

// More load, a room further from 25 °C and older cells never add runtime, alone or together.
pub proof fn harsher_never_lasts_longer(sheet: Datasheet, mild: Conditions, harsh: Conditions) {
  require is_answerable(sheet, mild), is_answerable(sheet, harsh), is_harsher(harsh, mild)

  claim runtime(sheet, harsh).minutes <= runtime(sheet, mild).minutes
  claim nameplate_runtime(sheet, harsh).minutes <= nameplate_runtime(sheet, mild).minutes

  scaled_minutes_fall(:derated, sheet, mild, harsh)
  scaled_minutes_fall(:nameplate, sheet, mild, harsh)
}

pub proof fn derated_is_never_above_nameplate(sheet: Datasheet, conditions: Conditions) {
  require is_answerable(sheet, conditions)

  claim 0.0 <= runtime(sheet, conditions).minutes <= nameplate_runtime(sheet, conditions).minutes

  minutes = minutes_at(sheet, conditions.watts)
  prove share_in(:derated, conditions) <= share_in(:nameplate, conditions)
  product_falls(minutes, share_in(:nameplate, conditions), minutes, share_in(:derated, conditions))
}

// No answer promises more than the maker does for that load or a lighter one.
pub proof fn nothing_outlasts_the_datasheet(sheet: Datasheet, conditions: Conditions, row: Row) {
  require is_answerable(sheet, conditions), sheet.rows.has(row), row.watts <= conditions.watts

  claim nameplate_runtime(sheet, conditions).minutes <= row.minutes
  claim runtime(sheet, conditions).minutes <= row.minutes * 0.8

  minutes = minutes_at(sheet, conditions.watts)
  share_never_adds(minutes, share_in(:nameplate, conditions))
  product_falls(row.minutes, 0.8, minutes, share_in(:derated, conditions))
}

// Between rows i - 1 and i, no answer is above the straight line between their runtimes.
pub proof fn nothing_outlasts_the_straight_line(sheet: Datasheet, conditions: Conditions, i: Int) {
  require is_answerable(sheet, conditions), 1 <= i < sheet.rows.size
  require sheet.rows[i - 1].watts < conditions.watts <= sheet.rows[i].watts

  spec line = straight_line(sheet.rows[i - 1], sheet.rows[i], conditions.watts)

  claim nameplate_runtime(sheet, conditions).minutes <= line
  claim runtime(sheet, conditions).minutes <= line

  minutes_stay_under_line(sheet, i, conditions.watts)
  share_never_adds(minutes_at(sheet, conditions.watts), share_in(:nameplate, conditions))
}

// On a row, the runtime is the maker's figure times the shares that README.md states.
pub proof fn deratings_are_as_stated(sheet: Datasheet, conditions: Conditions, row: Row) {
  require is_answerable(sheet, conditions), sheet.rows.has(row), conditions.watts == row.watts

  spec left = stated_share(conditions.celsius, conditions.age_months)

  claim nameplate_runtime(sheet, conditions).minutes == row.minutes * left
  claim runtime(sheet, conditions).minutes == row.minutes * (left * 0.8)

  prove minutes_at(sheet, conditions.watts) == row.minutes
  whole_share_keeps_all(left)
  prove share_in(:nameplate, conditions) == left and share_in(:derated, conditions) == left * 0.8
}

pub proof fn nameplate_matches_the_datasheet(sheet: Datasheet, rated: Conditions, row: Row) {
  require sheet.rows.has(row),
    rated.watts == row.watts,
    rated.celsius == 25.0,
    rated.age_months == 0.0

  claim nameplate_runtime(sheet, rated).minutes == row.minutes

  prove is_answerable(sheet, rated)
  prove share_in(:nameplate, rated) == 1.0
  prove minutes_at(sheet, rated.watts) == row.minutes
}

pub proof fn level_rows_stay_level(sheet: Datasheet, rated: Conditions, first: Row, second: Row) {
  require sheet.rows.has(first), sheet.rows.has(second), first.minutes == second.minutes
  require first.watts <= rated.watts <= second.watts, rated.celsius == 25.0, rated.age_months == 0.0

  claim nameplate_runtime(sheet, rated).minutes == first.minutes

  prove is_answerable(sheet, rated)
  prove share_in(:nameplate, rated) == 1.0
  prove minutes_at(sheet, rated.watts) == first.minutes
}

pub proof fn shedding_never_costs_runtime(sheet: Datasheet, conditions: Conditions) {
  require is_answerable(sheet, conditions)

  claim is_real_gain(runtime(sheet, conditions).minutes_per_watt_shed, sheet, conditions)
  claim is_real_gain(nameplate_runtime(sheet, conditions).minutes_per_watt_shed, sheet, conditions)

  if gain_at(sheet, conditions.watts) is some(gain) {
    // Each mode scales the table's gain by a share from 0 to 1.
    share_never_adds(gain.minutes_per_watt, share_in(:derated, conditions))
    share_never_adds(gain.minutes_per_watt, share_in(:nameplate, conditions))
  }
}

// A gain comes with the load of the next lighter row, so there's no bend in the curve on the way.
pub proof fn gain_stops_at_the_next_row(sheet: Datasheet, conditions: Conditions, i: Int) {
  require is_answerable(sheet, conditions), 1 <= i < sheet.rows.size
  require sheet.rows[i - 1].watts < conditions.watts <= sheet.rows[i].watts

  claim holds_down_to(runtime(sheet, conditions), sheet.rows[i - 1])
  claim holds_down_to(nameplate_runtime(sheet, conditions), sheet.rows[i - 1])
}

spec fn holds_down_to(answer: Runtime, row: Row) -> Bool {
  answer.gain_holds_down_to_watts is some(watts) and watts == row.watts
}

// Any of the three may also be the same in both.
spec fn is_harsher(harsh: Conditions, mild: Conditions) -> Bool {
  harsh.watts >= mild.watts
    and harsh.age_months >= mild.age_months
    and is_as_far(harsh.celsius, mild.celsius)
}

spec fn is_real_gain(gain: F64?, sheet: Datasheet, conditions: Conditions) -> Bool {
  match gain {
    some(minutes) => 0.0 <= minutes < F64.infinity() and conditions.watts > sheet.rows[0].watts
    none => conditions.watts == sheet.rows[0].watts
  }
}
