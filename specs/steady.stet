// What the claims about a steady load mean.
//
// The functions in this folder repeat README.md's figures and read the rows for themselves, so that
// they can't share a slip with the code's own constants and tests.

part of autonomy

pub spec fn is_answerable(sheet: Datasheet, conditions: Conditions) -> Bool {
  is_in_table(sheet, conditions.watts)
    and is_valid_temperature(conditions.celsius)
    and is_valid_age(conditions.age_months)
}

spec fn is_in_table(sheet: Datasheet, watts: F64) -> Bool {
  sheet.rows[0].watts <= watts <= sheet.rows[sheet.rows.size - 1].watts
}

spec fn is_valid_temperature(celsius: F64) -> Bool { -273.15 <= celsius < F64.infinity() }
spec fn is_valid_age(months: F64) -> Bool { 0.0 <= months < F64.infinity() }

// Whether a refusal blames something that's really wrong, and quotes the table's real range.
spec fn is_true_reason(reason: ConditionsError, sheet: Datasheet, conditions: Conditions) -> Bool {
  match reason {
    :load_outside_table(lightest, heaviest) =>
      is_table_range(sheet, lightest, heaviest) and not is_in_table(sheet, conditions.watts)
    :invalid_temperature => not is_valid_temperature(conditions.celsius)
    :invalid_age => not is_valid_age(conditions.age_months)
  }
}

spec fn is_table_range(sheet: Datasheet, lightest: F64, heaviest: F64) -> Bool {
  lightest == sheet.rows[0].watts and heaviest == sheet.rows[sheet.rows.size - 1].watts
}

// The table's runtime and its slope, each scaled by the same share, and marked with the mode.
spec fn is_answer(answer: Runtime, sheet: Datasheet, conditions: Conditions, mode: Mode) -> Bool {
  share = share_in(mode, conditions)
  answer.mode == mode
    and answer.minutes == datasheet.minutes_at(sheet, conditions.watts) * share
    and match datasheet.gain_at(sheet, conditions.watts) {
      some(gain) => answer.minutes_per_watt_shed is some(scaled)
        and scaled == gain.minutes_per_watt * share
        and answer.gain_holds_down_to_watts == gain.down_to_watts
      none => answer.minutes_per_watt_shed is none and answer.gain_holds_down_to_watts is none
    }
}

// The minutes that `runtime` or `nameplate_runtime` gives.
internal spec fn steady_minutes(mode: Mode, sheet: Datasheet, conditions: Conditions) -> F64 {
  opaque

  claim 0.0 <= result < F64.infinity()

  if not is_answerable(sheet, conditions) { return 0.0 }
  datasheet.minutes_at(sheet, conditions.watts) * share_in(mode, conditions)
}

// The share of the table's figures that's left after all of a mode's deratings.
internal spec fn share_in(mode: Mode, conditions: Conditions) -> F64 {
  derating.combined_share(conditions.celsius, conditions.age_months, life_share_in(mode))
}

internal spec fn life_share_in(mode: Mode) -> F64 {
  if mode == :derated { 0.8 } else { 1.0 }
}
