#!/bin/sh
# Writes a package that calls every public function of this one, and checks that a site can add it
# cleanly.
. test/helpers.sh

enter_project planner
cat > planner.stet <<'END'
pub module

import facilities/autonomy {
  Conditions, ConditionsError, Datasheet, LoadToKeep, Outage, PlanError, Row, Runtime, Steady,
  TableError,
}

pub fn checked(rows: [Row]) -> Datasheet fails TableError { Datasheet.new(rows) }

pub fn is_inside(sheet: Datasheet, watts: F64) -> Bool {
  sheet.covers(watts) and watts != sheet.lightest_watts() and watts != sheet.heaviest_watts()
}

pub fn derated(sheet: Datasheet, now: Conditions) -> Runtime fails ConditionsError {
  autonomy.runtime(sheet, now)
}

pub fn rated(sheet: Datasheet, now: Conditions) -> Runtime fails ConditionsError
    uses autonomy.nameplate_runtime {
  autonomy.nameplate_runtime(sheet, now)
}

pub fn minutes(sheet: Datasheet, outage: Outage, watts: F64) -> F64 fails PlanError {
  autonomy.plan_runtime(sheet, outage, watts).minutes
}

pub fn minutes_like(sheet: Datasheet, outage: Outage, watts: F64) -> F64 fails PlanError {
  autonomy.plan_runtime_like(autonomy.runtime, sheet, outage, watts).minutes
}

pub fn minutes_by(steady: Steady, sheet: Datasheet, outage: Outage, watts: F64) -> F64
    fails PlanError {
  autonomy.plan_runtime_like(steady, sheet, outage, watts).minutes
}

pub fn advice(sheet: Datasheet, outage: Outage, target: F64) -> LoadToKeep fails PlanError {
  autonomy.load_to_keep(sheet, outage, target)
}
END

# A public function that's added later has to be called here too.
names=$(public_code | sed -nE 's/^pub (restricted )?fn ([A-Za-z]+\.)?([a-z_]+)\(.*/\3/p')
methods=$(cd "$package" && sed -nE 's/^pub fn Datasheet\.([a-z_]+)\(.*/\1/p' $(source_files))
echo "$names" | grep -qx load_to_keep || { echo "the public functions weren't found"; exit 1; }
echo "$methods" | grep -qx covers || { echo "the table's methods weren't found"; exit 1; }
for name in $names $methods; do
  grep -q "\.$name(" planner.stet || { echo "the package doesn't call $name"; exit 1; }
done

# Each of these exits with 3 if anything that the package calls isn't proved.
enter_site
stet add "$work/planner" facilities/planner

cat > src/main.stet <<'END'
import facilities/autonomy { Datasheet, Outage, Row }
import facilities/planner

fn main() {
  sheet = Datasheet.new([
    Row { watts: 500, minutes: 60 },
    Row { watts: 1000, minutes: 24 },
    Row { watts: 2000, minutes: 8 },
  ])

  outage = Outage { stages: [], celsius: 25, age_months: 0 }
  Console.print("{planner.minutes(sheet, outage, 500)}")
}
END
expect_output 48
