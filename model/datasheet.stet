// The maker's runtime table: the checks that it has to pass, and how to read between its rows.
//
// What reads an underated runtime is a function here and not a method, since the package's users
// can call a Datasheet's methods, and would have a way around a ban on nameplate mode.

import ../autonomy { Row, RowFault, TableError }
import ./floats { product_falls, share_never_adds }

// A runtime table that has passed every check.
pub type Datasheet { pub readonly rows: List<Row> }
  claim @rows.size > 0 and every i in 0..@rows.size { is_good_row(@rows, i) }
  claim is_ordered(@rows)

// Checks the maker's rows, which go from the lightest load to the heaviest.
pub fn Datasheet.new(rows: [Row]) -> Datasheet fails TableError {
  claim succeeds == (rows.size > 0 and every i in 0..rows.size { is_good_row(rows, i) })
  claim if succeeds { identical(result.rows, rows) }
  claim if fails TableError(:no_rows) { rows.size == 0 }
  claim if fails TableError(:bad_row(number, _)) {
    1 <= number <= rows.size
      and not is_good_row(rows, number - 1)
      and every i in 0..number - 1 { is_good_row(rows, i) }
  }

  claim if fails TableError(:bad_row(number, fault)) { has_fault(rows, number - 1, fault) }

  if rows.is_empty() { fail :no_rows }
  for i in 0..rows.size {
    if fault_in(rows[i], rows.get(i - 1)) is some(fault) { fail :bad_row(i + 1, fault) }
  }

  Datasheet { rows }
}

fn fault_in(row: Row, previous: Row?) -> RowFault? {
  if not (row.watts.is_finite() and row.watts > 0.0) { return :invalid_load }
  if not (row.minutes.is_finite() and row.minutes >= 0.0) { return :invalid_runtime }
  lighter = try previous
  if row.watts <= lighter.watts { return :load_not_rising }
  if row.minutes > lighter.minutes { return :runtime_rising }
  if not steepest_gain(lighter, row).is_finite() { return :too_steep }
  none
}

pub fn Datasheet.lightest_watts(self) -> F64 { @rows[0].watts }
pub fn Datasheet.heaviest_watts(self) -> F64 { @rows[@rows.size - 1].watts }

// Whether a load is inside the table, counting both of its ends.
pub fn Datasheet.covers(self, watts: F64) -> Bool {
  @lightest_watts() <= watts <= @heaviest_watts()
}

// The runtime of a new string at 25 °C.
pub fn minutes_at(sheet: Datasheet, watts: F64) -> F64 {
  require sheet.covers(watts)

  claim 0.0 <= result < F64.infinity()
  claim every row in sheet.rows {
    (if row.watts <= watts { result <= row.minutes })
      and (if row.watts >= watts { result >= row.minutes })
  }

  claim every i in 1..sheet.rows.size {
    if sheet.rows[i - 1].watts < watts <= sheet.rows[i].watts {
      result == interpolated(sheet.rows[i - 1], sheet.rows[i], watts)
    }
  }

  (lighter, heavier) = bracket(sheet, watts) else return sheet.rows[0].minutes
  interpolate(lighter, heavier, watts)
}

// Each watt shed buys at least `minutes_per_watt`, until the load is `down_to_watts`.
pub data Gain { minutes_per_watt: F64, down_to_watts: F64 }

// How fast `minutes_at` grows as load is shed. It's none at the table's lightest load, since
// nothing is known of lighter ones.
pub fn gain_at(sheet: Datasheet, watts: F64) -> Gain? {
  require sheet.covers(watts)

  claim (result is none) == (watts == sheet.rows[0].watts)
  claim if result is some(gain) { 0.0 <= gain.minutes_per_watt < F64.infinity() }
  claim every i in 1..sheet.rows.size {
    if sheet.rows[i - 1].watts < watts <= sheet.rows[i].watts {
      result is some(gain)
        and gain.minutes_per_watt == slope(sheet.rows[i - 1], sheet.rows[i], watts)
        and gain.down_to_watts == sheet.rows[i - 1].watts
    }
  }

  (lighter, heavier) = try bracket(sheet, watts)
  Gain { minutes_per_watt: gain_between(lighter, heavier, watts), down_to_watts: lighter.watts }
}

// Finds the rows on either side of a load. A load that's on a row is paired with the row before,
// which is the way that shedding goes. So the table's lightest load has no pair.
fn bracket(sheet: Datasheet, watts: F64) -> (Row, Row)? {
  require sheet.covers(watts)

  i = sheet.rows.partition_point(row => row.watts < watts)
  if i == 0 { none } else { (sheet.rows[i - 1], sheet.rows[i]) }
}

// Reads the energy (watts times minutes) along a straight line, and divides it by the load.
//
// That's rearranged so that no energy is worked out, since it could overflow, and its rounding
// could make the runtime rise with the load. Here both fractions only fall as the load grows.
fn interpolate(lighter: Row, heavier: Row, watts: F64) -> F64 {
  proved require is_measurement(lighter), is_measurement(heavier), may_follow(lighter, heavier)
  proved require lighter.watts < watts <= heavier.watts

  claim heavier.minutes <= result <= lighter.minutes
  claim if watts == heavier.watts { result == heavier.minutes }
  claim result == interpolated(lighter, heavier, watts)

  way_back = (heavier.watts - watts) / (heavier.watts - lighter.watts)
  extra_minutes = (lighter.minutes - heavier.minutes) * way_back * (lighter.watts / watts)
  prove 0.0 <= way_back <= 1.0 and 0.0 <= lighter.watts / watts <= 1.0
  proof share_never_adds(lighter.minutes - heavier.minutes, way_back)
  proof share_never_adds((lighter.minutes - heavier.minutes) * way_back, lighter.watts / watts)

  // However the sum rounds, it mustn't pass the lighter row, or runtime would rise with load.
  min(heavier.minutes + extra_minutes, lighter.minutes)
}

// The curve is a constant plus a multiple of 1 / watts, so its slope goes as 1 / watts².
// extra/dual would find the same slope, but its steps overflow or vanish for extreme rows.
fn gain_between(lighter: Row, heavier: Row, watts: F64) -> F64 {
  proved require is_measurement(lighter), is_measurement(heavier), may_follow(lighter, heavier)
  proved require lighter.watts < watts <= heavier.watts

  claim 0.0 <= result < F64.infinity()
  claim result == slope(lighter, heavier, watts)

  steepest = steepest_gain(lighter, heavier)
  load_ratio = lighter.watts / watts
  proof share_never_adds(steepest, load_ratio)
  proof share_never_adds(steepest * load_ratio, load_ratio)
  steepest * load_ratio * load_ratio
}

// The curve's slope where it meets the lighter row, in minutes per watt. The second factor is at
// least 1 and always finite, so this only overflows if the slope itself is too large for a float.
fn steepest_gain(lighter: Row, heavier: Row) -> F64 {
  (lighter.minutes - heavier.minutes) / lighter.watts
    * (heavier.watts / (heavier.watts - lighter.watts))
}

spec fn is_good_row(rows: [Row], i: Int) -> Bool {
  0 <= i < rows.size and is_measurement(rows[i]) and (i == 0 or may_follow(rows[i - 1], rows[i]))
}

// Whether a refusal's reason is true of a row. A row is only too steep if nothing else is wrong
// with it, since a repeated load or a NaN also leaves no finite slope.
spec fn has_fault(rows: [Row], i: Int, fault: RowFault) -> Bool {
  0 <= i < rows.size and match fault {
    :invalid_load => not (0.0 < rows[i].watts < F64.infinity())
    :invalid_runtime => not (0.0 <= rows[i].minutes < F64.infinity())
    :load_not_rising => i > 0 and rows[i].watts <= rows[i - 1].watts
    :runtime_rising => i > 0 and rows[i].minutes > rows[i - 1].minutes
    :too_steep => i > 0
      and is_measurement(rows[i])
      and rows[i].watts > rows[i - 1].watts
      and rows[i].minutes <= rows[i - 1].minutes
      and not steepest_slope(rows[i - 1], rows[i]).is_finite()
  }
}

spec fn is_measurement(row: Row) -> Bool {
  0.0 < row.watts < F64.infinity() and 0.0 <= row.minutes < F64.infinity()
}

spec fn may_follow(first: Row, second: Row) -> Bool {
  first.watts < second.watts
    and first.minutes >= second.minutes
    and steepest_slope(first, second).is_finite()
}

spec fn steepest_slope(first: Row, second: Row) -> F64 {
  (first.minutes - second.minutes) / first.watts * (second.watts / (second.watts - first.watts))
}

spec fn slope(first: Row, second: Row, watts: F64) -> F64 {
  steepest_slope(first, second) * (first.watts / watts) * (first.watts / watts)
}

spec fn is_ordered(rows: [Row]) -> Bool {
  every j in 0..rows.size {
    every i in 0..j {
      rows[i].watts < rows[j].watts and rows[i].minutes >= rows[j].minutes
    }
  }
}

spec fn interpolated(first: Row, second: Row, watts: F64) -> F64 {
  way_back = (second.watts - watts) / (second.watts - first.watts)
  extra_minutes = (first.minutes - second.minutes) * way_back * (first.watts / watts)
  min(second.minutes + extra_minutes, first.minutes)
}

pub proof fn minutes_fall_with_load(sheet: Datasheet, lighter: F64, heavier: F64) {
  require sheet.covers(lighter), sheet.covers(heavier), lighter <= heavier

  claim minutes_at(sheet, heavier) <= minutes_at(sheet, lighter)

  // Either a row lies between the two loads, or they're between the same two rows.
  i = sheet.rows.partition_point(row => row.watts < lighter)
  if heavier < sheet.rows[i].watts and i > 0 {
    curve_falls(sheet.rows[i - 1], sheet.rows[i], lighter, heavier)
  } else {
    // That row's runtime separates the two answers.
    prove minutes_at(sheet, heavier) <= sheet.rows[i].minutes <= minutes_at(sheet, lighter)
  }
}

proof fn curve_falls(first: Row, second: Row, lighter: F64, heavier: F64) {
  require is_measurement(first), is_measurement(second), may_follow(first, second)
  require first.watts < lighter <= heavier <= second.watts

  claim interpolated(first, second, heavier) <= interpolated(first, second, lighter)

  (drop, width) = (first.minutes - second.minutes, second.watts - first.watts)
  (far, near) = ((second.watts - lighter) / width, (second.watts - heavier) / width)
  prove 0.0 <= near <= far <= 1.0
  prove 0.0 <= first.watts / heavier <= first.watts / lighter <= 1.0
  share_never_adds(drop, far)
  share_never_adds(drop, near)
  product_falls(drop, far, drop, near)
  product_falls(drop * far, first.watts / lighter, drop * near, first.watts / heavier)
}

// The straight line between two rows' runtimes.
pub spec fn straight_line(first: Row, second: Row, watts: F64) -> F64 {
  second.minutes
    + (first.minutes - second.minutes) * ((second.watts - watts) / (second.watts - first.watts))
}

pub proof fn minutes_stay_under_line(sheet: Datasheet, i: Int, watts: F64) {
  require sheet.covers(watts), 1 <= i < sheet.rows.size
  require sheet.rows[i - 1].watts < watts <= sheet.rows[i].watts

  claim minutes_at(sheet, watts) <= straight_line(sheet.rows[i - 1], sheet.rows[i], watts)

  curve_sags(sheet.rows[i - 1], sheet.rows[i], watts)
}

proof fn curve_sags(first: Row, second: Row, watts: F64) {
  require is_measurement(first), is_measurement(second), may_follow(first, second)
  require first.watts < watts <= second.watts

  claim interpolated(first, second, watts) <= straight_line(first, second, watts)

  way_back = (second.watts - watts) / (second.watts - first.watts)
  share_never_adds(first.minutes - second.minutes, way_back)
  share_never_adds((first.minutes - second.minutes) * way_back, first.watts / watts)
}
