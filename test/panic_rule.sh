#!/bin/sh
# Checks that a site whose program must not panic can ask about a steady load, as README.md says.
. test/helpers.sh

enter_site
cat > src/main.stet <<'END'
must not panic

import facilities/autonomy { Conditions, Datasheet, Row }

fn margin(rows: [Row], now: Conditions) -> F64 {
  claim never panics

  sheet = Datasheet.new(rows)
  autonomy.nameplate_runtime(sheet, now).minutes - autonomy.runtime(sheet, now).minutes
}

fn main() -> u8 {
  now = Conditions { watts: 500, celsius: 25, age_months: 0 }
  minutes = margin([Row { watts: 500, minutes: 60 }], now) catch _ { return 1 }
  if minutes == 12.0 { 0 } else { 1 }
}
END
stet release
out/main
