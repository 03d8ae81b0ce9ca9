// Asks every question of a plan of 10,000 timed stages, which has to take well under a second.

import autonomy { Datasheet, Outage, Row, Stage }

fn main() -> u8 {
  // The string holds the same energy at every load, which derates to 8,000,000 watt-minutes.
  rows = List.filled_by(100_000, i => Row { watts: F64(i + 1), minutes: 1e7 / F64(i + 1) })
  sheet = Datasheet.new(rows)

  // The stages use half of that, and the rest carries 4000 W for 1000 minutes. Nameplate mode has
  // 2,000,000 watt-minutes more, which is another 500 minutes.
  stages = List.filled_by(10_000, i => {
    watts = 99_999.5 - 9.0 * F64(i)
    Stage { watts, minutes: 400.0 / watts }
  })

  outage = Outage { stages, celsius: 25.0, age_months: 0.0 }
  target = stages.sum(stage => stage.minutes) + 1000.0

  start = Clock.monotonic()
  answer = autonomy.plan_runtime(sheet, outage, 4000.0)
  advice = autonomy.load_to_keep(sheet, outage, target)
  rated = autonomy.plan_runtime_like(autonomy.nameplate_runtime, sheet, outage, 4000.0)
  elapsed = Clock.monotonic() - start

  Console.print("{answer.minutes} minutes, in stage {answer.runs_out_in_stage}, after {elapsed}")
  is_right = answer.minutes.is_near(target, 1e-6)
    and answer.runs_out_in_stage == 10_001
    and rated.minutes.is_near(target + 500.0, 1e-6)
    and rated.runs_out_in_stage == 10_001
    and advice is :keep(watts, _)
    and watts.is_near(4000.0, 1e-6)
  if is_right and elapsed < 500ms { 0 } else { 1 }
}
