// Proof steps about a steady load, for the rules in proved.stet and for each stage of a plan.

part of proved

spec fn share(conditions: Conditions, life_share: F64) -> F64 {
  combined_share(conditions.celsius, conditions.age_months, life_share)
}

spec fn life_share_in(mode: Mode) -> F64 {
  if mode == :derated { 0.8 } else { 1.0 }
}

proof fn scaled_minutes_fall(
  sheet: Datasheet,
  mild: Conditions,
  harsh: Conditions,
  life_share: F64,
) {
  require is_answerable(sheet, mild), is_answerable(sheet, harsh), is_harsher(harsh, mild)
  require 0.0 <= life_share <= 1.0

  claim minutes_at(sheet, harsh.watts) * share(harsh, life_share)
    <= minutes_at(sheet, mild.watts) * share(mild, life_share)

  minutes_fall_with_load(sheet, mild.watts, harsh.watts)
  share_falls(mild.celsius, harsh.celsius, mild.age_months, harsh.age_months, life_share)
  product_falls(
    minutes_at(sheet, mild.watts),
    share(mild, life_share),
    minutes_at(sheet, harsh.watts),
    share(harsh, life_share),
  )
}

proof fn steady_is_the_runtime(sheet: Datasheet, outage: Outage, watts: F64) {
  require is_answerable(sheet, at(outage, watts))

  claim identical(
    runtime(sheet, at(outage, watts)).minutes,
    steady_minutes(:derated, sheet, outage, watts),
  )
  claim identical(
    nameplate_runtime(sheet, at(outage, watts)).minutes,
    steady_minutes(:nameplate, sheet, outage, watts),
  )
}

proof fn steady_falls(
  mild_mode: Mode,
  harsh_mode: Mode,
  sheet: Datasheet,
  mild: Outage,
  harsh: Outage,
  lighter: F64,
  heavier: F64,
) {
  require is_answerable(sheet, at(mild, lighter)), is_answerable(sheet, at(harsh, heavier))
  require is_harsher(at(harsh, heavier), at(mild, lighter))
  require harsh_mode == mild_mode or harsh_mode == :derated

  claim steady_minutes(harsh_mode, sheet, harsh, heavier)
    <= steady_minutes(mild_mode, sheet, mild, lighter)

  scaled_minutes_fall(sheet, at(mild, lighter), at(harsh, heavier), life_share_in(mild_mode))
  if harsh_mode != mild_mode {
    derated_is_never_above_nameplate(sheet, at(harsh, heavier))
    steady_is_the_runtime(sheet, harsh, heavier)
  }
}

proof fn steady_is_bounded(mode: Mode, sheet: Datasheet, outage: Outage, watts: F64) {
  require is_answerable(sheet, at(outage, watts))

  claim steady_minutes(mode, sheet, outage, watts) <= sheet.rows[0].minutes

  share_never_adds(minutes_at(sheet, watts), share(at(outage, watts), life_share_in(mode)))
}
