// Sheds load, and compares the runtime that it buys with the gain that was promised. Both figures
// come from the package's own answers, as a user's would.

import autonomy { Conditions, Datasheet, Mode, Row }

import ./helpers { answer_in, at, row_sizes, table_a, table_b }

// Takes halves of runtimes, so that they can't overflow. The fixed part of the tolerance is for a
// slope that's too small for a float to hold in full.
fn is_at_most(a: F64, b: F64) -> Bool { a - b <= 1e-12 * b + 1e-14 }

// The gain grows as load is shed, so what's bought lies between what the gains before and after
// come to. The first is the promise, and the second shows that the gain isn't needlessly low.
fn keeps_promise(sheet: Datasheet, now: Conditions, reduced_watts: F64) -> Bool {
  Mode.all.all(mode => {
    before = answer_in(mode, sheet, now)
    after = answer_in(mode, sheet, Conditions { ..now, watts: reduced_watts })
    shed = now.watts - reduced_watts
    gain = before.minutes_per_watt_shed else return false
    if not is_at_most(before.minutes / 2.0 + gain / 2.0 * shed, after.minutes / 2.0) {
      return false
    }

    // On the lighter row, the gain comes from another pair of rows.
    if sheet.rows.any(row => row.watts == reduced_watts) { return true }
    later_gain = after.minutes_per_watt_shed else return false
    is_at_most(after.minutes / 2.0, before.minutes / 2.0 + later_gain / 2.0 * shed)
  })
}

// Sheds all the way to the load that came with the gain, without looking at the table.
fn keeps_whole_promise(sheet: Datasheet, now: Conditions) -> Bool {
  Mode.all.all(mode => {
    limit = answer_in(mode, sheet, now).gain_holds_down_to_watts else return false
    limit < now.watts and keeps_promise(sheet, now, limit)
  })
}

// The loads that are worth trying between two rows: both ends, a hair inside each, and two more.
fn loads_between(lighter: Row, heavier: Row, along: F64) -> List<F64> {
  width = heavier.watts - lighter.watts
  [
    lighter.watts,
    F64.from_bits(lighter.watts.bits() + 1),
    min(lighter.watts + width * along, heavier.watts),
    lighter.watts + width / 2.0,
    F64.from_bits(heavier.watts.bits() - 1),
    heavier.watts,
  ]
}

fn expect_promises_kept(sheet: Datasheet, celsius: F64, age_months: F64, along: F64) {
  for i in 1..sheet.rows.size {
    loads = loads_between(sheet.rows[i - 1], sheet.rows[i], along)
    for watts in loads.filter(load => load > sheet.rows[i - 1].watts) {
      expect keeps_whole_promise(sheet, at(watts, celsius, age_months))
      for reduced_watts in loads.filter(load => load <= watts) {
        expect keeps_promise(sheet, at(watts, celsius, age_months), reduced_watts)
      }
    }
  }
}

// Each step adds up to 6.5 kW, and divides the runtime by up to 5.
type Steps = List<(u16, u8)> where 1 <= it.size <= 6

test "the gain holds down to the next lighter row" (steps: Steps, along: u8, drift: i8, age: u8) {
  var row = Row { watts: 100.0, minutes: 480.0 }
  var rows: List<Row> = [row]
  for (added, lost) in steps {
    row.watts += (1.0 + F64(added)) / 10.0
    row.minutes /= 1.0 + F64(lost) / 64.0
    rows.push(row)
  }

  celsius = 25.0 + F64(drift) / 1.5
  expect_promises_kept(Datasheet.new(rows), celsius, F64(age) * 1.5, F64(along) / 255.0)
}

test "the gain holds between rows of any size" {
  lighter = Row { watts: each(row_sizes[1..row_sizes.size - 1]), minutes: each(row_sizes) }
  for watts in row_sizes.filter(size => size > lighter.watts) {
    for minutes in row_sizes.filter(size => size <= lighter.minutes) {
      sheet = Datasheet.new([lighter, Row { watts, minutes }]) catch :bad_row(2, :too_steep) {
        continue
      }

      expect_promises_kept(sheet, 25.0, 0.0, 0.1)
      expect_promises_kept(sheet, 41.5, 48.0, 0.9)
    }
  }
}

fn promise(mode: Mode, sheet: Datasheet, now: Conditions) -> Text {
  answer = answer_in(mode, sheet, now)
  gain = answer.minutes_per_watt_shed.map(minutes => minutes.to_fixed(6)) else "no gain"
  limit = answer.gain_holds_down_to_watts.map(watts => "down to {watts} W") else "no load"
  "{gain}, {limit}"
}

test "each gain comes with the next lighter row's load" {
  (watts, expected) = each(
    (210.0, "1.088435, down to 200 W"),
    (400.0, "0.300000, down to 200 W"),
    (401.0, "0.238804, down to 400 W"),
    (200.0, "0.000000, down to 100 W"),
    (100.0, "no gain, no load"),
  )
  expect promise(:derated, table_b(), at(watts)) == expected
}

test "a gain holds as far in both modes" {
  now = at(750.0, 30.0, 24.0)
  expect promise(:derated, table_a(), now) == "0.044663, down to 500 W"
  expect promise(:nameplate, table_a(), now) == "0.055828, down to 500 W"
}
