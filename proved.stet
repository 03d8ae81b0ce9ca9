// The rules that compare two answers. This file is only here for its proofs.

import ./autonomy { Conditions, Datasheet, is_answerable, runtime, share_for }
import ./model/datasheet { minutes_at }
import ./model/derating

// More load, a room further from 25 °C and older cells never add runtime, alone or together.
pub proof fn harsher_never_lasts_longer(sheet: Datasheet, mild: Conditions, harsh: Conditions) {
  require is_answerable(sheet, mild), is_answerable(sheet, harsh), is_harsher(harsh, mild)

  claim runtime(sheet, harsh).minutes <= runtime(sheet, mild).minutes

  datasheet.minutes_fall_with_load(sheet, mild.watts, harsh.watts)
  derating.share_falls(
    mild.celsius, harsh.celsius, mild.age_months, harsh.age_months, derating.end_of_life_share,
  )
  derating.product_falls(
    minutes_at(sheet, mild.watts),
    share_for(mild),
    minutes_at(sheet, harsh.watts),
    share_for(harsh),
  )
}

// Any of the three may also be the same in both.
spec fn is_harsher(harsh: Conditions, mild: Conditions) -> Bool {
  harsh.watts >= mild.watts
    and harsh.age_months >= mild.age_months
    and derating.is_as_far(harsh.celsius, mild.celsius)
}
