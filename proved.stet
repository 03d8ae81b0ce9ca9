// The rules that users rely on, stated of the package's public functions. This file is only here
// for its proofs.

import ./autonomy { Conditions, Datasheet, Row, Runtime, is_answerable, nameplate_runtime, runtime }
import ./model/datasheet {
  gain_at, is_ordinary_size, minutes_at, minutes_fall_with_load, minutes_follow_gain,
}
import ./model/derating { combined_share, is_as_far, product_falls, share_falls, stated_share }
import ./model/rounding { is_close, share_keeps_slope }

// More load, a room further from 25 °C and older cells never add runtime, alone or together.
pub proof fn harsher_never_lasts_longer(sheet: Datasheet, mild: Conditions, harsh: Conditions) {
  require is_answerable(sheet, mild), is_answerable(sheet, harsh), is_harsher(harsh, mild)

  claim runtime(sheet, harsh).minutes <= runtime(sheet, mild).minutes
  claim nameplate_runtime(sheet, harsh).minutes <= nameplate_runtime(sheet, mild).minutes

  scaled_minutes_fall(sheet, mild, harsh, 0.8)
  scaled_minutes_fall(sheet, mild, harsh, 1.0)
}

pub proof fn derated_is_never_above_nameplate(sheet: Datasheet, conditions: Conditions) {
  require is_answerable(sheet, conditions)

  claim 0.0 <= runtime(sheet, conditions).minutes <= nameplate_runtime(sheet, conditions).minutes

  minutes = minutes_at(sheet, conditions.watts)
  prove share(conditions, 0.8) <= share(conditions, 1.0)
  product_falls(minutes, share(conditions, 1.0), minutes, share(conditions, 0.8))
}

// No answer promises more than the maker does for that load or a lighter one.
pub proof fn nothing_outlasts_the_datasheet(sheet: Datasheet, conditions: Conditions, row: Row) {
  require is_answerable(sheet, conditions), sheet.rows.has(row), row.watts <= conditions.watts

  claim nameplate_runtime(sheet, conditions).minutes <= row.minutes
  claim runtime(sheet, conditions).minutes <= row.minutes * 0.8

  minutes = minutes_at(sheet, conditions.watts)
  product_falls(row.minutes, 1.0, minutes, share(conditions, 1.0))
}

// On a row, the runtime is the maker's figure times the shares that README.md states.
pub proof fn deratings_are_as_stated(sheet: Datasheet, conditions: Conditions, row: Row) {
  require is_answerable(sheet, conditions), sheet.rows.has(row), conditions.watts == row.watts

  spec left = stated_share(conditions.celsius, conditions.age_months)

  claim nameplate_runtime(sheet, conditions).minutes == row.minutes * left
  claim runtime(sheet, conditions).minutes == row.minutes * (left * 0.8)

  prove minutes_at(sheet, conditions.watts) == row.minutes
  prove share(conditions, 1.0) == left and share(conditions, 0.8) == left * 0.8
}

pub proof fn nameplate_matches_the_datasheet(sheet: Datasheet, rated: Conditions, row: Row) {
  require sheet.rows.has(row),
    rated.watts == row.watts,
    rated.celsius == 25.0,
    rated.age_months == 0.0

  claim nameplate_runtime(sheet, rated).minutes == row.minutes

  prove is_answerable(sheet, rated)
  prove share(rated, 1.0) == 1.0
  prove minutes_at(sheet, rated.watts) == row.minutes
}

pub proof fn shedding_never_costs_runtime(sheet: Datasheet, conditions: Conditions) {
  require is_answerable(sheet, conditions)

  claim is_real_gain(runtime(sheet, conditions).minutes_per_watt_shed, sheet, conditions)
  claim is_real_gain(nameplate_runtime(sheet, conditions).minutes_per_watt_shed, sheet, conditions)

  if gain_at(sheet, conditions.watts) is some(gain) {
    // Each mode scales the table's gain by a share from 0 to 1.
    share_never_adds(gain, share(conditions, 0.8))
    share_never_adds(gain, share(conditions, 1.0))
  }
}

// Shedding any load, as far as the next lighter row, buys what the gain promised.
pub proof fn shedding_buys_the_gain(sheet: Datasheet, now: Conditions, after: Conditions, i: Int) {
  require is_shedding(sheet, now, after, i)

  spec shed = now.watts - after.watts

  claim keeps_promise(runtime(sheet, now), shed, runtime(sheet, after))
  claim keeps_promise(nameplate_runtime(sheet, now), shed, nameplate_runtime(sheet, after))

  minutes_follow_gain(sheet, i, after.watts, now.watts)
  (low, high) = (minutes_at(sheet, now.watts), minutes_at(sheet, after.watts))
  if gain_at(sheet, now.watts) is some(gain) {
    (first, second) = (runtime(sheet, now), runtime(sheet, after))
    share_keeps_promise(first, second, low, high, gain, shed, share(now, 0.8))

    (rated_first, rated_second) = (nameplate_runtime(sheet, now), nameplate_runtime(sheet, after))
    share_keeps_promise(rated_first, rated_second, low, high, gain, shed, share(now, 1.0))
  }
}

// Whether only the load changes, from one between rows i - 1 and i to one that's no heavier and
// still between them. It may end on the lighter row.
spec fn is_shedding(sheet: Datasheet, now: Conditions, after: Conditions, i: Int) -> Bool {
  is_answerable(sheet, now)
    and 1 <= i < sheet.rows.size
    and is_ordinary_size(sheet.rows[i - 1], sheet.rows[i])
    and sheet.rows[i - 1].watts < now.watts <= sheet.rows[i].watts
    and sheet.rows[i - 1].watts <= after.watts <= now.watts
    and identical(after, Conditions { ..now, watts: after.watts })
}

// The promise may be out by one part in 10^12, and by 10^-20 minutes more for a runtime near zero.
spec fn keeps_promise(now: Runtime, shed: F64, after: Runtime) -> Bool {
  gain = now.minutes_per_watt_shed else return false
  promised = now.minutes + gain * shed
  promised <= 1.000000000001 * after.minutes + 1e-20
    and after.minutes <= 1.000000000001 * promised + 1e-20
}

// Any of the three may also be the same in both.
spec fn is_harsher(harsh: Conditions, mild: Conditions) -> Bool {
  harsh.watts >= mild.watts
    and harsh.age_months >= mild.age_months
    and is_as_far(harsh.celsius, mild.celsius)
}

spec fn is_real_gain(gain: F64?, sheet: Datasheet, conditions: Conditions) -> Bool {
  match gain {
    some(minutes) => 0.0 <= minutes < F64.infinity() and conditions.watts > sheet.rows[0].watts
    none => conditions.watts == sheet.rows[0].watts
  }
}

spec fn share(conditions: Conditions, life_share: F64) -> F64 {
  combined_share(conditions.celsius, conditions.age_months, life_share)
}

proof fn scaled_minutes_fall(
  sheet: Datasheet,
  mild: Conditions,
  harsh: Conditions,
  life_share: F64,
) {
  require is_answerable(sheet, mild), is_answerable(sheet, harsh), is_harsher(harsh, mild)
  require 0.0 <= life_share <= 1.0

  claim minutes_at(sheet, harsh.watts) * share(harsh, life_share)
    <= minutes_at(sheet, mild.watts) * share(mild, life_share)

  minutes_fall_with_load(sheet, mild.watts, harsh.watts)
  share_falls(mild.celsius, harsh.celsius, mild.age_months, harsh.age_months, life_share)
  product_falls(
    minutes_at(sheet, mild.watts),
    share(mild, life_share),
    minutes_at(sheet, harsh.watts),
    share(harsh, life_share),
  )
}

// Two answers keep the promise if they're two readings of the table that do, scaled by one share.
proof fn share_keeps_promise(
  now: Runtime,
  after: Runtime,
  low: F64,
  high: F64,
  gain: F64,
  shed: F64,
  fraction: F64,
) {
  require 0.0 <= low <= 1e15, 0.0 <= high <= 1e15, 0.0 <= fraction <= 1.0
  require 0.0 <= gain <= 1e31, 0.0 <= shed <= 1e15
  require is_close(low + gain * shed, high, 1.0000000000001, 1e-28)
  require now.minutes == low * fraction, after.minutes == high * fraction
  require now.minutes_per_watt_shed is some(scaled) and scaled == gain * fraction

  claim keeps_promise(now, shed, after)

  share_keeps_slope(low, high, gain, shed, fraction)
}

proof fn share_never_adds(amount: F64, fraction: F64) {
  require 0.0 <= amount < F64.infinity(), 0.0 <= fraction <= 1.0

  claim 0.0 <= amount * fraction <= amount
}
