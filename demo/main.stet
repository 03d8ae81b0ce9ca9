// Shows how a two-year-old string in a warm room would carry several loads.

import autonomy { Conditions, Datasheet, Row }

fn main() {
  sheet = Datasheet.new([
    Row { watts: 500, minutes: 60 },
    Row { watts: 1000, minutes: 24 },
    Row { watts: 2000, minutes: 8 },
  ])

  for watts in [500.0, 750.0, 1500.0, 2500.0] {
    answer = autonomy.runtime(sheet, Conditions { watts, celsius: 30, age_months: 24 }) catch e {
      Console.print("{watts} W: {e}")
      continue
    }

    Console.print("{watts} W: {answer.minutes.to_fixed(1)} minutes")
    if answer.minutes_per_watt_shed is some(gain)
        and answer.gain_holds_down_to_watts is some(limit) {
      Console.print("  each watt shed buys {gain.to_fixed(3)} minutes, down to {limit} W")
    }
  }
}
