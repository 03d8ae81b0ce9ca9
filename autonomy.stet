// Says how long a string of battery cells will carry a load, from the maker's runtime table.

pub module

must not panic

import ./model/datasheet
import ./model/derating

pub type Row = datasheet.Row
pub type Datasheet = datasheet.Datasheet
pub type TableError = datasheet.TableError
pub type RowFault = datasheet.RowFault

const absolute_zero_celsius = -273.15

// The string's load, the room's temperature and the cells' age.
pub data Conditions { watts: F64, celsius: F64, age_months: F64 }

// `load_outside_table` holds the table's lightest and heaviest loads.
pub type ConditionsError = load_outside_table(F64, F64) | invalid_temperature | invalid_age

pub ConditionsError is Shown {
  fn text(self) -> Text {
    match self {
      :load_outside_table(lightest, heaviest) =>
        "the load is outside the runtime table, which goes from {lightest} W to {heaviest} W"
      :invalid_temperature => "the temperature isn't a finite number of -273.15 °C or more"
      :invalid_age => "the age isn't a finite number of 0 months or more"
    }
  }
}

pub type Runtime {
  pub readonly minutes: F64,
  // The minutes that each watt of shed load buys back, derated as `minutes` is. The rate holds down
  // to the table's next lighter row. It's none at the lightest row, where the table runs out.
  pub readonly minutes_per_watt_shed: F64?,
}

// Returns how long the string will carry its load, derated for end of life, temperature and age.
pub fn runtime(sheet: Datasheet, conditions: Conditions) -> Runtime fails ConditionsError {
  claim succeeds == is_answerable(sheet, conditions)
  claim if succeeds {
    result.minutes == datasheet.minutes_at(sheet, conditions.watts) * share_for(conditions)
  }

  claim if succeeds {
    match result.minutes_per_watt_shed {
      some(gain) => 0.0 <= gain < F64.infinity() and conditions.watts > sheet.lightest_watts()
      none => conditions.watts == sheet.lightest_watts()
    }
  }

  check_conditions(sheet, conditions)
  share = share_for(conditions)
  Runtime {
    minutes: datasheet.minutes_at(sheet, conditions.watts) * share,
    minutes_per_watt_shed: datasheet.gain_at(sheet, conditions.watts).map(gain => gain * share),
  }
}

internal fn share_for(conditions: Conditions) -> F64 {
  require conditions.celsius.is_finite(), conditions.age_months >= 0.0

  derating.combined_share(conditions.celsius, conditions.age_months, derating.end_of_life_share)
}

fn check_conditions(sheet: Datasheet, conditions: Conditions) fails ConditionsError {
  Conditions { watts, celsius, age_months } = conditions

  // Past either end of the table, a runtime would be a guess that might outlast the real string.
  if not sheet.covers(watts) {
    fail :load_outside_table(sheet.lightest_watts(), sheet.heaviest_watts())
  }

  if not (celsius.is_finite() and celsius >= absolute_zero_celsius) { fail :invalid_temperature }
  if not (age_months.is_finite() and age_months >= 0.0) { fail :invalid_age }
}

pub spec fn is_answerable(sheet: Datasheet, conditions: Conditions) -> Bool {
  sheet.lightest_watts() <= conditions.watts <= sheet.heaviest_watts()
    and -273.15 <= conditions.celsius < F64.infinity()
    and 0.0 <= conditions.age_months < F64.infinity()
}
