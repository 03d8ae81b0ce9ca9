// Checks the gain per watt: first its figures, then the load down to which it holds, and then that
// shedding buys what it promised. plain.tests also compares it with the plain version's slope.

import autonomy { Conditions, Datasheet, Mode, Row }

import ./helpers {
  answer_in, at, row_sizes, table_a, table_b, table_of, table_of_one_row, table_to_zero,
  table_with_ledge,
}

fn gain(mode: Mode, sheet: Datasheet, now: Conditions) -> F64 {
  answer_in(mode, sheet, now).minutes_per_watt_shed else panic("there's a lighter row")
}

test "a shed watt buys the slope at the load, derated as the runtime is" {
  expect gain(:derated, table_with_ledge(), at(750.0)).is_near(0.064 * 0.8, 1e-9)
  expect gain(:derated, table_with_ledge(), at(750.0, 30.0, 24.0))
    .is_near(0.064 * 0.8 * 0.94 * 0.928, 1e-9)
  expect gain(:nameplate, table_with_ledge(), at(750.0, 30.0, 24.0))
    .is_near(0.064 * 0.94 * 0.928, 1e-9)
}

test "on a row, the gain is the slope toward the lighter row" {
  expect gain(:derated, table_with_ledge(), at(1000.0)).is_near(0.036 * 0.8, 1e-9)
  expect gain(:derated, table_with_ledge(), at(2000.0)).is_near(0.012 * 0.8, 1e-9)
  expect gain(:nameplate, table_a(), at(1000.0)).to_fixed(6) == "0.036000"
}

test "shedding buys nothing where the table is level, or the string is spent" {
  now = each(at(1100.0), at(1200.0), at(750.0, 200.0))
  expect gain(:derated, table_with_ledge(), now).to_fixed(3) == "0.000"
  expect gain(:nameplate, table_to_zero(), at(150.0)) == 0.0
}

test "no gain is known at the table's lightest load" {
  expect autonomy.runtime(table_with_ledge(), at(500.0)).minutes_per_watt_shed is none
  expect autonomy.runtime(table_a(), at(500.0, 70.0)).minutes_per_watt_shed is none
  expect autonomy.nameplate_runtime(table_a(), at(500.0)).minutes_per_watt_shed is none
}

test "between two rows, the gain is the slope of their curve" {
  expect gain(:derated, table_a(), at(1500.0)).to_fixed(6) == "0.011378"
  expect gain(:nameplate, table_a(), at(1500.0)).to_fixed(6) == "0.014222"

  far_apart = table_of([(500.0, 60.0), (2000.0, 8.0)])
  expect gain(:derated, far_apart, at(1000.0)).to_fixed(6) == "0.027733"
  expect gain(:nameplate, far_apart, at(1000.0)).to_fixed(6) == "0.034667"
}

test "there's a gain all the way to a row with no runtime" {
  expect gain(:nameplate, table_to_zero(), at(250.0)).to_fixed(6) == "0.192000"
  expect gain(:nameplate, table_to_zero(), at(400.0)).to_fixed(6) == "0.075000"
}

test "the largest gain doesn't overflow" {
  top = F64.max_value()
  sheet = table_of([(2.0, top), (8.0, 0.0)])
  watts = F64.from_bits(F64(2.0).bits() + 1)
  expect gain(:nameplate, sheet, at(watts)).is_near(top / 1.5, 1e-9 * (top / 1.5))
}

fn promise(mode: Mode, sheet: Datasheet, now: Conditions) -> Text {
  answer = answer_in(mode, sheet, now)
  per_watt = answer.minutes_per_watt_shed.map(minutes => minutes.to_fixed(6)) else "no gain"
  limit = answer.gain_holds_down_to_watts.map(watts => "down to {watts} W") else "no load"
  "{per_watt}, {limit}"
}

test "each gain comes with the next lighter row's load" {
  (watts, expected) = each(
    (210.0, "1.088435, down to 200 W"),
    (400.0, "0.300000, down to 200 W"),
    (401.0, "0.238804, down to 400 W"),
    (200.0, "0.000000, down to 100 W"),
    (100.0, "no gain, no load"),
  )
  expect promise(:derated, table_b(), at(watts)) == expected
}

test "a gain holds as far in both modes" {
  now = at(750.0, 30.0, 24.0)
  expect promise(:derated, table_a(), now) == "0.044663, down to 500 W"
  expect promise(:nameplate, table_a(), now) == "0.055828, down to 500 W"
}

test "a table of one row has no gain, and no load that it holds down to" {
  expect promise(each(Mode.all), table_of_one_row(), at(100.0, 30.0, 24.0)) == "no gain, no load"
}

test "a spent string's gain of 0 still comes with the next lighter row's load" {
  expect promise(each(Mode.all), table_a(), at(750.0, 25.0, 334.0)) == "0.000000, down to 500 W"
}

test "shedding 400 W buys more than the 2.56 minutes that were promised" {
  expect gain(:derated, table_a(), at(2000.0)).to_fixed(6) == "0.006400"
  expect autonomy.runtime(table_a(), at(2000.0)).minutes.to_fixed(6) == "6.400000"
  expect autonomy.runtime(table_a(), at(1600.0)).minutes.to_fixed(6) == "9.600000"
}

test "shedding load buys at least what was promised" {
  sheet = table_with_ledge()
  now = at(each(600.0, 1000.0, 1150.0, 1300.0, 2000.0), each(-5.0, 25.0, 41.5), each(0.0, 48.0))
  later = Conditions { ..now, watts: now.watts - 100.0 }
  bought = autonomy.runtime(sheet, later).minutes - autonomy.runtime(sheet, now).minutes
  expect bought >= 100.0 * gain(:derated, sheet, now)
}

// Takes halves of runtimes, so that they can't overflow. The fixed part of the tolerance is for a
// slope that's too small for a float to hold in full.
fn is_at_most(a: F64, b: F64) -> Bool { a - b <= 1e-12 * b + 1e-14 }

// The gain grows as load is shed, so what's bought lies between what the gains before and after
// come to. The first is the promise, and the second shows that the gain isn't needlessly low.
fn keeps_promise(sheet: Datasheet, now: Conditions, reduced_watts: F64) -> Bool {
  Mode.all.all(mode => {
    before = answer_in(mode, sheet, now)
    after = answer_in(mode, sheet, Conditions { ..now, watts: reduced_watts })
    shed = now.watts - reduced_watts
    promised = before.minutes_per_watt_shed else return false
    if not is_at_most(before.minutes / 2.0 + promised / 2.0 * shed, after.minutes / 2.0) {
      return false
    }

    // On the lighter row, the gain comes from another pair of rows.
    if sheet.rows.any(row => row.watts == reduced_watts) { return true }
    later_gain = after.minutes_per_watt_shed else return false
    is_at_most(after.minutes / 2.0, before.minutes / 2.0 + later_gain / 2.0 * shed)
  })
}

// Sheds all the way to the load that came with the gain, without looking at the table.
fn keeps_whole_promise(sheet: Datasheet, now: Conditions) -> Bool {
  Mode.all.all(mode => {
    limit = answer_in(mode, sheet, now).gain_holds_down_to_watts else return false
    limit < now.watts and keeps_promise(sheet, now, limit)
  })
}

// The loads that are worth trying between two rows: both ends, a hair inside each, and two more.
fn loads_between(lighter: Row, heavier: Row, along: F64) -> List<F64> {
  width = heavier.watts - lighter.watts
  [
    lighter.watts,
    F64.from_bits(lighter.watts.bits() + 1),
    min(lighter.watts + width * along, heavier.watts),
    lighter.watts + width / 2.0,
    F64.from_bits(heavier.watts.bits() - 1),
    heavier.watts,
  ]
}

fn expect_promises_kept(sheet: Datasheet, celsius: F64, age_months: F64, along: F64) {
  for i in 1..sheet.rows.size {
    loads = loads_between(sheet.rows[i - 1], sheet.rows[i], along)
    for watts in loads.filter(load => load > sheet.rows[i - 1].watts) {
      expect keeps_whole_promise(sheet, at(watts, celsius, age_months))
      for reduced_watts in loads.filter(load => load <= watts) {
        expect keeps_promise(sheet, at(watts, celsius, age_months), reduced_watts)
      }
    }
  }
}

// Each step adds up to 6.5 kW, and divides the runtime by up to 5.
type Steps = List<(u16, u8)> where 1 <= it.size <= 6

test "the gain holds down to the next lighter row" (steps: Steps, along: u8, drift: i8, age: u8) {
  var row = Row { watts: 100.0, minutes: 480.0 }
  var rows: List<Row> = [row]
  for (added, lost) in steps {
    row.watts += (1.0 + F64(added)) / 10.0
    row.minutes /= 1.0 + F64(lost) / 64.0
    rows.push(row)
  }

  celsius = 25.0 + F64(drift) / 1.5
  expect_promises_kept(Datasheet.new(rows), celsius, F64(age) * 1.5, F64(along) / 255.0)
}

test "the gain holds between rows of any size" {
  lighter = Row { watts: each(row_sizes[1..row_sizes.size - 1]), minutes: each(row_sizes) }
  for watts in row_sizes.filter(size => size > lighter.watts) {
    for minutes in row_sizes.filter(size => size <= lighter.minutes) {
      sheet = Datasheet.new([lighter, Row { watts, minutes }]) catch :bad_row(2, :too_steep) {
        continue
      }

      expect_promises_kept(sheet, 25.0, 0.0, 0.1)
      expect_promises_kept(sheet, 41.5, 48.0, 0.9)
    }
  }
}
