// Says how long a string of battery cells will carry a load, from the maker's runtime table.

pub module

must not panic

import ./model/datasheet
import ./model/derating

part plan, plan/checks, plan/own_functions, plan/ending, plan/search
part specs/steady, specs/refusals, specs/own_functions, specs/answers

// Datasheet is declared in a private module, because the code beside it reads underated runtimes.
// This alias lets callers name it. Declare any other public type in this module itself, or a site
// won't be able to pass it on to another language.
pub type Datasheet = datasheet.Datasheet

// A ban names only `nameplate_runtime`, so nothing that's public may give an underated figure to a
// caller who hasn't named it.
claim never uses runtime_in except [runtime, nameplate_runtime, full_minutes]
claim never uses full_minutes except [plan_runtime, plan_runtime_like, load_to_keep]
claim never uses datasheet.minutes_at except [runtime_in]
claim never uses datasheet.gain_at except [runtime_in]
claim never uses datasheet.interpolate except [runtime_in]
claim never uses datasheet.steepest_gain except [runtime_in, datasheet.fault_in]

const absolute_zero_celsius = -273.15

// A new string at 25 °C carries a load of `watts` for `minutes`.
pub data Row { watts: F64, minutes: F64 }

// Rows are numbered from 1, as a reader of the datasheet counts them.
pub type TableError = no_rows | bad_row(Int, RowFault)

pub table RowFault | reason: Str {
  invalid_load     | "its load isn't a finite number above 0"
  invalid_runtime  | "its runtime isn't a finite number of 0 or more"
  load_not_rising  | "its load isn't above the previous row's"
  runtime_rising   | "its runtime is above the previous row's"
  too_steep        | "the minutes per watt since the previous row are too large for a float"
}

pub TableError is Shown {
  fn text(self) -> Text {
    match self {
      :no_rows => "the runtime table has no rows"
      :bad_row(number, fault) => "row {number} of the runtime table is refused: {fault.reason}"
    }
  }
}

// The string's load, the room's temperature and the cells' age.
pub data Conditions { watts: F64, celsius: F64, age_months: F64 }

// `load_outside_table` holds the table's lightest and heaviest loads.
pub type ConditionsError = load_outside_table(F64, F64) | invalid_temperature | invalid_age

pub ConditionsError is Shown {
  fn text(self) -> Text {
    match self {
      :load_outside_table(lightest, heaviest) =>
        "the load is outside the runtime table, which goes from {lightest} W to {heaviest} W"
      :invalid_temperature => "the temperature isn't a finite number of -273.15 °C or more"
      :invalid_age => "the age isn't a finite number of 0 months or more"
    }
  }
}

// Whether a runtime was derated for end of life.
pub type Mode = derated | nameplate

pub type Runtime {
  pub readonly mode: Mode,
  pub readonly minutes: F64,
  // The minutes that each watt of shed load buys back, derated as `minutes` is. Each watt buys at
  // least this, as far as the load below. It's none at the lightest row, where the table ends.
  pub readonly minutes_per_watt_shed: F64?,
  // The next lighter row's load. Shedding past it may buy less, or nothing.
  pub readonly gain_holds_down_to_watts: F64?,
}

// Returns how long the string will carry its load, derated for end of life, temperature and age.
pub fn runtime(sheet: Datasheet, conditions: Conditions) -> Runtime fails ConditionsError {
  claim succeeds == is_answerable(sheet, conditions)
  claim if fails ConditionsError(reason) { is_true_reason(reason, sheet, conditions) }
  claim if succeeds { is_answer(result, sheet, conditions, :derated) }

  runtime_in(:derated, sheet, conditions)
}

// Like `runtime`, but without the end-of-life derating. It's for comparing results with a
// datasheet, whose own figures it gives at 25 °C and 0 months. A program's limits can ban it.
pub restricted fn nameplate_runtime(sheet: Datasheet, conditions: Conditions) -> Runtime
    fails ConditionsError {
  weakens "The runtime isn't derated for end of life, so a string that's sized by it will fall short."

  claim succeeds == is_answerable(sheet, conditions)
  claim if fails ConditionsError(reason) { is_true_reason(reason, sheet, conditions) }
  claim if succeeds { is_answer(result, sheet, conditions, :nameplate) }

  runtime_in(:nameplate, sheet, conditions)
}

// This has to stay private, or a caller could choose nameplate mode where it's banned.
fn runtime_in(mode: Mode, sheet: Datasheet, conditions: Conditions) -> Runtime
    fails ConditionsError {
  claim succeeds == is_answerable(sheet, conditions)
  claim if fails ConditionsError(reason) { is_true_reason(reason, sheet, conditions) }
  claim if succeeds { is_answer(result, sheet, conditions, mode) }

  check_conditions(sheet, conditions)
  life_share = match mode {
    :derated => derating.end_of_life_share
    :nameplate => 1.0
  }

  share = derating.combined_share(conditions.celsius, conditions.age_months, life_share)
  gain = datasheet.gain_at(sheet, conditions.watts)
  Runtime {
    mode,
    minutes: datasheet.minutes_at(sheet, conditions.watts) * share,
    minutes_per_watt_shed: gain.map(full => full.minutes_per_watt * share),
    gain_holds_down_to_watts: gain?.down_to_watts,
  }
}

fn check_conditions(sheet: Datasheet, conditions: Conditions) fails ConditionsError {
  Conditions { watts, celsius, age_months } = conditions

  // Past either end of the table, a runtime would be a guess that might outlast the real string.
  if not sheet.covers(watts) {
    fail :load_outside_table(sheet.lightest_watts(), sheet.heaviest_watts())
  }

  if not is_temperature(celsius) { fail :invalid_temperature }
  if not is_age(age_months) { fail :invalid_age }
}

fn is_temperature(celsius: F64) -> Bool { celsius.is_finite() and celsius >= absolute_zero_celsius }
fn is_age(months: F64) -> Bool { months.is_finite() and months >= 0.0 }
