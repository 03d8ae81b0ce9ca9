#!/bin/sh
# Adds the package to a site's program, and checks that the site's policy can ban nameplate mode.
set -e

package=$PWD
site=$(mktemp -d)
trap 'rm -rf "$site"' EXIT
mkdir "$site/src"
cp package.stet "$site"
cd "$site"
stet add "$package" facilities/autonomy
cp package.stet no-policy

ban() {
  { cat no-policy; printf '\nlimits\n  nobody may use %s\n' "$1"; } > package.stet
}

# Takes the statement that sets `answer`, and any further import.
write_program() {
  cat > src/main.stet <<END
import facilities/autonomy { Conditions, Datasheet, Row }
$2

fn main() {
  sheet = Datasheet.new([Row { watts: 500, minutes: 60 }, Row { watts: 1000, minutes: 24 }])
  conditions = Conditions { watts: 500, celsius: 25, age_months: 0 }
  $1
  Console.print("{answer.minutes} {answer.mode}")
}
END
}

expect_output() {
  stet build
  output=$(tmp/main)
  [ "$output" = "$1" ] || { echo "expected '$1', but got '$output'"; exit 1; }
}

expect_refusal() {
  if stet build > build.log 2>&1; then echo "this shouldn't build:"; cat src/main.stet; exit 1; fi
  grep -q "^src/main.stet:.*error: $1" build.log || { cat build.log; exit 1; }
}

write_program 'answer = autonomy.nameplate_runtime(sheet, conditions)'
expect_output '60 nameplate'

# Passing the function to a helper counts as using it.
ask='import facilities/autonomy { ConditionsError, Runtime }

type Question = fn(Datasheet, Conditions) -> Runtime fails ConditionsError

fn ask(question: Question, sheet: Datasheet, conditions: Conditions) -> Runtime {
  question(sheet, conditions)
}'

for policy in facilities/autonomy.nameplate_runtime 'other opt-outs'; do
  ban "$policy"
  write_program 'answer = autonomy.runtime(sheet, conditions)'
  expect_output '48 derated'
  write_program 'answer = autonomy.nameplate_runtime(sheet, conditions)'
  expect_refusal 'over-limits: .*nameplate_runtime'
  write_program 'answer = ask(autonomy.nameplate_runtime, sheet, conditions)' "$ask"
  expect_refusal 'over-limits: .*nameplate_runtime'
done

# The package's insides offer no way around the ban, and an answer's mark can't be changed.
write_program 'answer = autonomy.runtime_in(:nameplate, sheet, conditions)'
expect_refusal not-public
write_program 'answer = autonomy.runtime(sheet, conditions); _ = datasheet.minutes_at(sheet, 500.0)' \
  'import facilities/autonomy/model/datasheet'
expect_refusal unknown-module
write_program 'var answer = autonomy.runtime(sheet, conditions); answer.mode = :nameplate'
expect_refusal private-field

# Nor can a figure be put under another answer's mark.
for change in 'minutes = 60.0' 'minutes_per_watt_shed = 0.072' 'gain_holds_down_to_watts = 1.0'; do
  write_program "var answer = autonomy.runtime(sheet, conditions); answer.$change"
  expect_refusal private-field
done

write_program 'answer = autonomy.Runtime { mode: :derated, minutes: 60.0, minutes_per_watt_shed: none, gain_holds_down_to_watts: none }'
expect_refusal private-field

# Plans are derated by default, so a ban leaves both questions open.
outage='autonomy.Outage { stages: [], celsius: 25, age_months: 0 }'
plan="autonomy.plan_runtime(sheet, $outage, conditions.watts)"
advice="autonomy.load_to_keep(sheet, $outage, $plan.minutes)"
for policy in facilities/autonomy.nameplate_runtime 'other opt-outs'; do
  ban "$policy"
  write_program ":keep(_, answer) = $advice else return"
  expect_output '48 derated'
done

# A plan in nameplate mode needs no grant, and the same bans stop it.
like() { write_program "answer = autonomy.plan_runtime_like($1, sheet, $outage, conditions.watts)"; }

cp no-policy package.stet
like autonomy.nameplate_runtime
expect_output '60 nameplate'
for policy in facilities/autonomy.nameplate_runtime 'other opt-outs'; do
  ban "$policy"
  like autonomy.runtime
  expect_output '48 derated'
  like autonomy.nameplate_runtime
  expect_refusal 'over-limits: .*nameplate_runtime'
done

# Nor can a program ask for that mode by its name, or with an answer that it made up.
write_program "answer = autonomy.full_minutes(:nameplate, sheet, $outage, conditions.watts)"
expect_refusal not-public
like '(_, _) => autonomy.Runtime { mode: :nameplate, minutes: 60.0, minutes_per_watt_shed: none, gain_holds_down_to_watts: none }'
expect_refusal private-field

# A plan's answer can't be made or changed either.
for change in 'mode = :nameplate' 'minutes = 60.0' 'runs_out_in_stage = 2' 'shares[0] = 0.5'; do
  write_program "var answer = $plan; answer.$change"
  expect_refusal private-field
done

write_program 'answer = autonomy.PlanRuntime { mode: :derated, minutes: 60.0, runs_out_in_stage: 1, shares: [1.0] }'
expect_refusal private-field

# A caller has to say what happens when no load lasts the target.
write_program "answer = match $advice { :keep(_, kept) => kept }"
expect_refusal match-gap
