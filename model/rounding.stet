// Lemmas that follow rounding through a straight line, one operation at a time. This file is only
// here for its proofs.
//
// The prover needs a range for every value before it can bound an error, and loses track of the
// error in a long formula. So each lemma takes the last one's results as plain numbers, and allows
// a little more error than it was given.

// Whether neither number is above the other by more than a factor and a fixed slack.
pub spec fn is_close(a: F64, b: F64, factor: F64, slack: F64) -> Bool {
  a <= factor * b + slack and b <= factor * a + slack
}

// A line has the height `base` at `end`, and rises by `slope` for each step back from there. So
// going back from `near` to `far` adds the slope times the distance.
pub proof fn line_is_straight(base: F64, slope: F64, end: F64, near: F64, far: F64) {
  require 0.0 <= base <= 1e15, 0.0 <= slope <= 1e31, 0.0 < far <= near <= end <= 1e15

  claim is_close(
    base + slope * (end - near) + slope * (near - far),
    base + slope * (end - far),
    1.00000000000003,
    1e-29,
  )

  parts_add_up(end, near, far)
  parts_scale(slope, end - near, near - far, end - far)
}

proof fn parts_add_up(end: F64, near: F64, far: F64) {
  require 0.0 < far <= near <= end <= 1e15

  claim (end - near) + (near - far) <= 1.00000000000001 * (end - far) + 1e-70
  claim end - far <= 1.00000000000001 * ((end - near) + (near - far)) + 1e-70

  prove (end - near) + (near - far) >= 0.999999999999995 * (end - far) - 1e-71
}

proof fn parts_scale(slope: F64, first: F64, second: F64, whole: F64) {
  require 0.0 <= slope <= 1e31, 0.0 <= first <= whole <= 1e15, 0.0 <= second <= whole
  require is_close(first + second, whole, 1.00000000000001, 1e-70)

  claim is_close(slope * first + slope * second, slope * whole, 1.00000000000002, 1e-30)
}

// Readings that are close to a line's heights differ by about as much as those heights do.
pub proof fn readings_follow(low: F64, high: F64, low_line: F64, high_line: F64, rise: F64) {
  require 0.0 <= low <= 1e15, 0.0 <= high <= 1e15
  require 0.0 <= low_line <= 1e51, 0.0 <= high_line <= 1e51, 0.0 <= rise <= 1e50
  require is_close(low, low_line, 1.00000000000001, 1e-30)
  require is_close(high, high_line, 1.00000000000001, 1e-30)
  require is_close(low_line + rise, high_line, 1.00000000000003, 1e-29)

  claim is_close(low + rise, high, 1.0000000000001, 1e-28)
}

// A line stays straight when its heights and its slope are scaled by the same share.
pub proof fn share_keeps_slope(low: F64, high: F64, slope: F64, distance: F64, share: F64) {
  require 0.0 <= low <= 1e15, 0.0 <= high <= 1e15, 0.0 <= share <= 1.0
  require 0.0 <= slope <= 1e31, 0.0 <= distance <= 1e15
  require is_close(low + slope * distance, high, 1.0000000000001, 1e-28)

  claim is_close(low * share + slope * share * distance, high * share, 1.000000000001, 1e-20)
}

// Equal floats can't simply be swapped for each other in a proof, since 0 equals -0.
pub proof fn equal_slopes(base: F64, slope: F64, same: F64, distance: F64) {
  require 0.0 <= base <= 1e15, 0.0 <= slope <= 1e31, slope == same, 0.0 <= distance <= 1e15

  claim base + slope * distance == base + same * distance
}
