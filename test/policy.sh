#!/bin/sh
# Adds the package to a site's program, and checks that the site's policy can ban nameplate mode.
. test/helpers.sh

enter_site

# Takes the statement that sets `answer`, and any further import.
write_program() {
  cat > src/main.stet <<END
import facilities/autonomy { Conditions, Datasheet, Row }
$2

fn main() {
  sheet = Datasheet.new([Row { watts: 500, minutes: 60 }, Row { watts: 1000, minutes: 24 }])
  conditions = Conditions { watts: 500, celsius: 25, age_months: 0 }
  $1
  Console.print("{answer.minutes} {answer.mode}")
}
END
}

expect_refusal() {
  if stet build > build.log 2>&1; then echo "this shouldn't build:"; cat src/main.stet; exit 1; fi
  grep -q "^src/main.stet:.*error: $1" build.log || { cat build.log; exit 1; }
}

outage='autonomy.Outage { stages: [], celsius: 25, age_months: 0 }'
plan="autonomy.plan_runtime(sheet, $outage, conditions.watts)"
advice="autonomy.load_to_keep(sheet, $outage, $plan.minutes)"

# Takes the function to pass to `plan_runtime_like`.
like() { write_program "answer = autonomy.plan_runtime_like($1, sheet, $outage, conditions.watts)"; }

ask='import facilities/autonomy { ConditionsError, Runtime }

type Question = fn(Datasheet, Conditions) -> Runtime fails ConditionsError

fn ask(question: Question, sheet: Datasheet, conditions: Conditions) -> Runtime {
  question(sheet, conditions)
}'

derated_answers_build() {
  write_program 'answer = autonomy.runtime(sheet, conditions)'
  expect_output '48 derated'
  write_program ":keep(_, answer) = $advice else return"
  expect_output '48 derated'
  like autonomy.runtime
  expect_output '48 derated'
}

# Passing the function to a helper or to a plan counts as using it.
nameplate_answers_are_refused() {
  write_program 'answer = autonomy.nameplate_runtime(sheet, conditions)'
  expect_refusal 'over-limits: .*nameplate_runtime'
  write_program 'answer = ask(autonomy.nameplate_runtime, sheet, conditions)' "$ask"
  expect_refusal 'over-limits: .*nameplate_runtime'
  like autonomy.nameplate_runtime
  expect_refusal 'over-limits: .*nameplate_runtime'
}

# The package's insides offer no way to ask for nameplate mode by its name.
insides_are_private() {
  write_program 'answer = autonomy.runtime_in(:nameplate, sheet, conditions)'
  expect_refusal 'not-public: .*runtime_in'
  write_program "answer = $plan; _ = autonomy.full_minutes(:nameplate, autonomy.check_plan(sheet, $outage, 500.0), 0)"
  expect_refusal 'not-public: .*full_minutes'
  write_program 'answer = autonomy.runtime(sheet, conditions); _ = datasheet.minutes_at(sheet, 500.0)' \
    'import facilities/autonomy/model/datasheet'
  expect_refusal unknown-module
}

# No mark can be changed, and no figure can be put under another answer's mark.
answers_cannot_be_changed() {
  for change in 'mode = :nameplate' 'minutes = 60.0' 'minutes_per_watt_shed = 0.072' \
      'gain_holds_down_to_watts = 1.0'; do
    write_program "var answer = autonomy.runtime(sheet, conditions); answer.$change"
    expect_refusal private-field
  done

  for change in 'mode = :nameplate' 'minutes = 60.0' 'runs_out_in_stage = 2' 'shares[0] = 0.5'; do
    write_program "var answer = $plan; answer.$change"
    expect_refusal private-field
  done
}

answers_cannot_be_made_up() {
  write_program 'answer = autonomy.Runtime { mode: :derated, minutes: 60.0, minutes_per_watt_shed: none, gain_holds_down_to_watts: none }'
  expect_refusal private-field
  like '(_, _) => autonomy.Runtime { mode: :nameplate, minutes: 60.0, minutes_per_watt_shed: none, gain_holds_down_to_watts: none }'
  expect_refusal private-field
  write_program 'answer = autonomy.PlanRuntime { mode: :derated, minutes: 60.0, runs_out_in_stage: 1, shares: [1.0] }'
  expect_refusal private-field
}

# A caller has to say what happens when no load lasts the target.
falling_short_cannot_be_ignored() {
  write_program "answer = match $advice { :keep(_, kept) => kept }"
  expect_refusal match-gap
}

# With no ban, nameplate mode needs no grant.
write_program 'answer = autonomy.nameplate_runtime(sheet, conditions)'
expect_output '60 nameplate'
like autonomy.nameplate_runtime
expect_output '60 nameplate'

check_ban() {
  derated_answers_build
  nameplate_answers_are_refused
  insides_are_private
  answers_cannot_be_changed
  answers_cannot_be_made_up
  falling_short_cannot_be_ignored
}

under_each_ban check_ban
