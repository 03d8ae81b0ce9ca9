#!/bin/sh
# Adds a public function to a copy of the package, as a maintainer might, and checks that it can't
# reach an underated figure. A site's ban names only `nameplate_runtime`, so it wouldn't stop one.
. test/helpers.sh

cd "$work"

# Takes a source file, and the declaration to add to it.
check_with() {
  for file in $(source_files); do
    mkdir -p "$(dirname "$file")"
    cp "$package/$file" "$file"
  done
  printf '\n%s\n' "$2" >> "$1"
  stet check autonomy.stet > check.log 2>&1
}

# Takes the helper that the declaration reaches, and then what check_with does.
expect_refusal() {
  if check_with "$2" "$3"; then echo "this shouldn't build: $3"; exit 1; fi
  grep -q "error: other-route: .*claim never uses $1" check.log || { cat check.log; exit 1; }
}

# A method that reads no runtime is fine.
check_with model/datasheet.stet 'pub fn Datasheet.row_count(self) -> Int { @rows.size }' \
  || { cat check.log; exit 1; }

expect_refusal runtime_in autonomy.stet \
  'pub fn rated(sheet: Datasheet, conditions: Conditions) -> Runtime fails ConditionsError {
  runtime_in(:nameplate, sheet, conditions)
}'

expect_refusal minutes_at plan.stet \
  'pub fn Outage.rated(self, sheet: Datasheet) -> F64 {
  datasheet.minutes_at(sheet, sheet.heaviest_watts())
}'

expect_refusal full_minutes plan.stet \
  'pub fn Outage.rated(self, sheet: Datasheet) -> PlanRuntime fails PlanError {
  plan_answer(find_ending(:nameplate, check_plan(sheet, self, sheet.lightest_watts())))
}'

expect_method_refusal() {
  expect_refusal "$1" model/datasheet.stet "pub fn Datasheet.rated(self) -> F64? { $2 }"
}

expect_method_refusal minutes_at 'minutes_at(self, @heaviest_watts())'
expect_method_refusal gain_at 'gain_at(self, @heaviest_watts())?.minutes_per_watt'
expect_method_refusal interpolate 'interpolate(@rows[0], @rows[1], @rows[1].watts)'
expect_method_refusal steepest_gain 'steepest_gain(@rows[0], @rows[1])'
expect_method_refusal steepest_gain 'gain_between(@rows[0], @rows[1], @rows[1].watts)'
