// Facts about floats that the other proofs use. Each is obvious on paper, and is proved here to
// hold after rounding too.

pub proof fn share_never_adds(amount: F64, fraction: F64) {
  require 0.0 <= amount < F64.infinity(), 0.0 <= fraction <= 1.0

  claim 0.0 <= amount * fraction <= amount
}

pub proof fn whole_share_keeps_all(amount: F64) {
  require 0.0 <= amount < F64.infinity()

  claim identical(amount * 1.0, amount)
}

pub proof fn product_falls(amount: F64, share: F64, lower_amount: F64, lower_share: F64) {
  require 0.0 <= lower_amount <= amount < F64.infinity(), 0.0 <= lower_share <= share <= 1.0

  claim lower_amount * lower_share <= amount * share

  prove lower_amount * lower_share <= amount * lower_share
}

pub proof fn sum_grows(a: F64, b: F64) {
  require 0.0 <= a, 0.0 <= b

  claim a + b >= a
}

pub proof fn sum_falls(a: F64, b: F64, lower_a: F64, lower_b: F64) {
  require 0.0 <= lower_a <= a, 0.0 <= lower_b <= b

  claim lower_a + lower_b <= a + b

  if a < F64.infinity() and b < F64.infinity() { prove lower_a + lower_b <= a + lower_b }
}

// However it rounds, a stage that the string outlasts uses no more than is left.
pub proof fn share_fits(left: F64, full: F64, length: F64) {
  require 0.0 <= left <= 1.0, 1e-50 <= full <= 1e50, 0.0 < length < left * full

  claim 0.0 <= left - length / full <= 1.0
}

// With less of the string left and a shorter runtime, a stage of the same length leaves no more.
pub proof fn left_falls(left: F64, less: F64, full: F64, shorter: F64, length: F64) {
  require 0.0 <= less <= left <= 1.0, 0.0 < length < shorter <= full < F64.infinity()

  claim less - length / shorter <= left - length / full

  prove length / full <= length / shorter
}
