// The share of a datasheet's runtime that's left after each derating.

import ./floats { product_falls }

pub const rated_celsius = 25.0

// A string is due for replacement once it's down to this share of its rated capacity.
pub const end_of_life_share = 0.8

// Cold takes capacity away, and heat wears the cells out. One rate serves for both, so that of any
// two rooms, the one that's further from 25 °C never comes out better.
const loss_per_degree = 0.012
const loss_per_month = 0.003

pub fn combined_share(celsius: F64, months: F64, life_share: F64) -> F64 {
  require celsius.is_finite(), months >= 0.0, 0.0 <= life_share <= 1.0

  claim 0.0 <= result <= life_share
  claim result == stated_share(celsius, months) * life_share

  temperature_share(celsius) * age_share(months) * life_share
}

pub fn temperature_share(celsius: F64) -> F64 {
  require celsius.is_finite()

  claim 0.0 <= result <= 1.0
  claim if celsius == 25.0 { result == 1.0 }

  share_left(loss_per_degree * (celsius - rated_celsius).abs())
}

pub fn age_share(months: F64) -> F64 {
  require months >= 0.0

  claim 0.0 <= result <= 1.0
  claim if months == 0.0 { result == 1.0 }

  share_left(loss_per_month * months)
}

// A string can't lose more than all of its runtime.
fn share_left(loss: F64) -> F64 { max(1.0 - loss, 0.0) }

// What README.md says is left after the temperature and the age. It repeats the figures, so that it
// can't share a slip with the code's constants.
pub spec fn stated_share(celsius: F64, months: F64) -> F64 {
  for_temperature = 1.0 - 0.012 * (celsius - 25.0).abs()
  for_age = 1.0 - 0.003 * months
  if for_temperature > 0.0 and for_age > 0.0 { for_temperature * for_age } else { 0.0 }
}

// Whether one room is at least as far from 25 °C as another, on the same side of it or not.
pub spec fn is_as_far(harsh: F64, mild: F64) -> Bool {
  harsh <= mild <= 25.0 or 25.0 <= mild <= harsh or (harsh - 25.0).abs() >= (mild - 25.0).abs()
}

pub proof fn share_falls(mild: F64, harsh: F64, younger: F64, older: F64, life_share: F64) {
  require mild.is_finite(), harsh.is_finite(), is_as_far(harsh, mild)
  require 0.0 <= younger <= older < F64.infinity(), 0.0 <= life_share <= 1.0

  claim combined_share(harsh, older, life_share) <= combined_share(mild, younger, life_share)

  temperature_share_falls(mild, harsh)
  age_share_falls(younger, older)
  product_falls(
    temperature_share(mild) * age_share(younger),
    life_share,
    temperature_share(harsh) * age_share(older),
    life_share,
  )
}

proof fn temperature_share_falls(mild: F64, harsh: F64) {
  require mild.is_finite(), harsh.is_finite(), is_as_far(harsh, mild)

  claim temperature_share(harsh) <= temperature_share(mild)

  prove if harsh <= mild <= 25.0 { harsh - 25.0 <= mild - 25.0 <= 0.0 }
  prove if 25.0 <= mild <= harsh { 0.0 <= mild - 25.0 <= harsh - 25.0 }
  prove (harsh - 25.0).abs() >= (mild - 25.0).abs()
  prove loss_per_degree * (harsh - 25.0).abs() >= loss_per_degree * (mild - 25.0).abs()

  share_left_falls(loss_per_degree * (mild - 25.0).abs(), loss_per_degree * (harsh - 25.0).abs())
}

proof fn age_share_falls(younger: F64, older: F64) {
  require 0.0 <= younger <= older < F64.infinity()

  claim age_share(older) <= age_share(younger)

  share_left_falls(loss_per_month * younger, loss_per_month * older)
}

proof fn share_left_falls(less: F64, more: F64) {
  require 0.0 <= less <= more

  claim share_left(more) <= share_left(less)
}
