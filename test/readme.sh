#!/bin/sh
# Runs README.md's examples, and tries its way of rounding a load to keep, since callers copy them.
. test/helpers.sh

enter_site

# Takes a language and a number, and prints that block of README.md.
block() {
  awk -v fence="\`\`\`$1" -v wanted="$2" '
    $0 == "```" { inside = 0 }
    inside { print }
    $0 == fence && ++seen == wanted { inside = 1 }
  ' "$package/README.md"
}

for number in 1 2; do
  block stet $number > src/main.stet
  expect_output "$(block text $number)"
done

# The third example goes at the end of the second one's main.
{ block stet 2 | sed '$d'; block stet 3 | sed 's/^/  /'; echo '}'; } > src/main.stet
expect_output "$(block text 2; block text 3)"
[ -z "$(block stet 4)" ] || { echo "README.md has an example that isn't run here"; exit 1; }

# The second example's own lines, with any table, outage and target.
cat > src/advice.stet <<END
import facilities/autonomy { Datasheet, Outage }

pub fn advise(sheet: Datasheet, outage: Outage, target: F64) {
$(sed -n '/^  match autonomy.load_to_keep/,/^  }/p' "$package/README.md" \
  | sed 's/target_minutes: 20/target/')
}
END

cat > src/advice.tests <<'END'
import system { FakeStdout }

import facilities/autonomy { Row, Stage }

fn advised_load(sheet: Datasheet, outage: Outage, target: F64) -> F64? {
  var stdout = FakeStdout.new()
  with Console = edit stdout { advise(sheet, outage, target) }
  printed = stdout.out.utf8_lossy()
  (try (try printed.strip_prefix("keep ")).strip_suffix(" W\n")).to_float()
}

test "a load is rounded down, but not past the table's lightest" {
  sheet = Datasheet.new([
    Row { watts: 37.5, minutes: 600 },
    Row { watts: 70, minutes: 300 },
    Row { watts: 120, minutes: 120 },
  ])

  outage = Outage { stages: [], celsius: 25, age_months: 0 }
  (target, kept, advised) = each((475.0, 37.866266, 37.5), (400.0, 44.366197, 44.0))
  expect autonomy.load_to_keep(sheet, outage, target) is :keep(watts, _)
    and watts.round_to(6) == kept
  expect advised_load(sheet, outage, target) == advised
  expect autonomy.plan_runtime(sheet, outage, 37.5).minutes == 480.0
}

// Loads go in sixteenths of a watt, so that rows and stages seldom fall on whole watts.
test "an advised load is accepted, lasts the target and gives up less than a watt" (
  first: u8,
  gap: u8,
  along: u8,
  has_stage: Bool,
) {
  lightest = (1.0 + F64(first)) / 16.0
  width = (1.0 + F64(gap)) / 16.0
  sheet = Datasheet.new([
    Row { watts: lightest, minutes: 600 },
    Row { watts: lightest + width, minutes: 120 },
  ])

  var outage = Outage { stages: [], celsius: 30, age_months: 24 }
  if has_stage { outage.stages.push(Stage { watts: lightest + width / 2.0, minutes: 10 }) }
  target = autonomy.plan_runtime(sheet, outage, lightest).minutes * (1.0 - F64(along) / 256.0)
  watts = advised_load(sheet, outage, target) else panic("the lightest load lasts the target")
  expect autonomy.plan_runtime(sheet, outage, watts).minutes >= target
  expect autonomy.load_to_keep(sheet, outage, target) is :keep(kept, _)
    and kept - 1.0 < watts <= kept
}
END
stet test src/advice.tests
