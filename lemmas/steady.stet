// Proof steps about a steady load, for the rules in proved.stet and for each stage of a plan.

part of proved

proof fn scaled_minutes_fall(mode: Mode, sheet: Datasheet, mild: Conditions, harsh: Conditions) {
  require is_answerable(sheet, mild), is_answerable(sheet, harsh), is_harsher(harsh, mild)

  claim minutes_at(sheet, harsh.watts) * share_in(mode, harsh)
    <= minutes_at(sheet, mild.watts) * share_in(mode, mild)

  minutes_fall_with_load(sheet, mild.watts, harsh.watts)
  share_falls(mild.celsius, harsh.celsius, mild.age_months, harsh.age_months, life_share_in(mode))
  product_falls(
    minutes_at(sheet, mild.watts),
    share_in(mode, mild),
    minutes_at(sheet, harsh.watts),
    share_in(mode, harsh),
  )
}

proof fn steady_is_the_runtime(sheet: Datasheet, now: Conditions) {
  require is_answerable(sheet, now)

  claim identical(runtime(sheet, now).minutes, steady_minutes(:derated, sheet, now))
  claim identical(nameplate_runtime(sheet, now).minutes, steady_minutes(:nameplate, sheet, now))
}

proof fn steady_falls(
  mild_mode: Mode,
  harsh_mode: Mode,
  sheet: Datasheet,
  mild: Conditions,
  harsh: Conditions,
) {
  require is_answerable(sheet, mild), is_answerable(sheet, harsh), is_harsher(harsh, mild)
  require harsh_mode == mild_mode or harsh_mode == :derated

  claim steady_minutes(harsh_mode, sheet, harsh) <= steady_minutes(mild_mode, sheet, mild)

  scaled_minutes_fall(mild_mode, sheet, mild, harsh)
  if harsh_mode != mild_mode {
    derated_is_never_above_nameplate(sheet, harsh)
    steady_is_the_runtime(sheet, harsh)
  }
}

proof fn steady_is_bounded(mode: Mode, sheet: Datasheet, now: Conditions) {
  require is_answerable(sheet, now)

  claim steady_minutes(mode, sheet, now) <= sheet.rows[0].minutes

  share_never_adds(minutes_at(sheet, now.watts), share_in(mode, now))
}
