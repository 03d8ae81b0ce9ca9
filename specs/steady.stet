// What the claims about a steady load mean.

part of autonomy

// This reads the rows itself, so that it can't share a slip with the code's own test of the load.
pub spec fn is_answerable(sheet: Datasheet, conditions: Conditions) -> Bool {
  sheet.rows[0].watts <= conditions.watts <= sheet.rows[sheet.rows.size - 1].watts
    and -273.15 <= conditions.celsius < F64.infinity()
    and 0.0 <= conditions.age_months < F64.infinity()
}

// Whether a refusal blames something that's really wrong, and quotes the table's real range.
spec fn is_true_reason(reason: ConditionsError, sheet: Datasheet, conditions: Conditions) -> Bool {
  match reason {
    :load_outside_table(lightest, heaviest) => lightest == sheet.rows[0].watts
      and heaviest == sheet.rows[sheet.rows.size - 1].watts
      and not (lightest <= conditions.watts <= heaviest)
    :invalid_temperature => not (-273.15 <= conditions.celsius < F64.infinity())
    :invalid_age => not (0.0 <= conditions.age_months < F64.infinity())
  }
}

// The table's runtime and its slope, each scaled by the same share, and marked with the mode.
spec fn is_answer(answer: Runtime, sheet: Datasheet, conditions: Conditions, mode: Mode) -> Bool {
  share = derating.combined_share(
    conditions.celsius,
    conditions.age_months,
    if mode == :derated { 0.8 } else { 1.0 },
  )
  answer.mode == mode
    and answer.minutes == datasheet.minutes_at(sheet, conditions.watts) * share
    and match datasheet.gain_at(sheet, conditions.watts) {
      some(gain) => answer.minutes_per_watt_shed is some(scaled)
        and scaled == gain.minutes_per_watt * share
        and answer.gain_holds_down_to_watts == gain.down_to_watts
      none => answer.minutes_per_watt_shed is none and answer.gain_holds_down_to_watts is none
    }
}

// The minutes that `runtime` or `nameplate_runtime` gives a load.
internal spec fn steady_minutes(mode: Mode, sheet: Datasheet, outage: Outage, watts: F64) -> F64 {
  opaque

  claim 0.0 <= result < F64.infinity()

  Outage { celsius, age_months, .. } = outage
  if not is_answerable(sheet, Conditions { watts, celsius, age_months }) { return 0.0 }
  life_share = if mode == :derated { 0.8 } else { 1.0 }
  datasheet.minutes_at(sheet, watts) * derating.combined_share(celsius, age_months, life_share)
}
