// Proof steps about a steady load, for the rules in proved.stet and for each stage of a plan.

part of proved

proof fn scaled_minutes_fall(mode: Mode, sheet: Datasheet, mild: Conditions, harsh: Conditions) {
  require is_answerable(sheet, mild), is_answerable(sheet, harsh), is_harsher(harsh, mild)

  claim minutes_at(sheet, harsh.watts) * share_in(mode, harsh)
    <= minutes_at(sheet, mild.watts) * share_in(mode, mild)

  minutes_fall_with_load(sheet, mild.watts, harsh.watts)
  share_falls(mild.celsius, harsh.celsius, mild.age_months, harsh.age_months, life_share_in(mode))
  product_falls(
    minutes_at(sheet, mild.watts),
    share_in(mode, mild),
    minutes_at(sheet, harsh.watts),
    share_in(mode, harsh),
  )
}

proof fn steady_is_the_runtime(sheet: Datasheet, outage: Outage, watts: F64) {
  require is_answerable(sheet, at(outage, watts))

  claim identical(
    runtime(sheet, at(outage, watts)).minutes,
    steady_minutes(:derated, sheet, outage, watts),
  )
  claim identical(
    nameplate_runtime(sheet, at(outage, watts)).minutes,
    steady_minutes(:nameplate, sheet, outage, watts),
  )
}

proof fn steady_falls(
  mild_mode: Mode,
  harsh_mode: Mode,
  sheet: Datasheet,
  mild: Outage,
  harsh: Outage,
  lighter: F64,
  heavier: F64,
) {
  require is_answerable(sheet, at(mild, lighter)), is_answerable(sheet, at(harsh, heavier))
  require is_harsher(at(harsh, heavier), at(mild, lighter))
  require harsh_mode == mild_mode or harsh_mode == :derated

  claim steady_minutes(harsh_mode, sheet, harsh, heavier)
    <= steady_minutes(mild_mode, sheet, mild, lighter)

  scaled_minutes_fall(mild_mode, sheet, at(mild, lighter), at(harsh, heavier))
  if harsh_mode != mild_mode {
    derated_is_never_above_nameplate(sheet, at(harsh, heavier))
    steady_is_the_runtime(sheet, harsh, heavier)
  }
}

proof fn steady_is_bounded(mode: Mode, sheet: Datasheet, outage: Outage, watts: F64) {
  require is_answerable(sheet, at(outage, watts))

  claim steady_minutes(mode, sheet, outage, watts) <= sheet.rows[0].minutes

  share_never_adds(minutes_at(sheet, watts), share_in(mode, at(outage, watts)))
}
