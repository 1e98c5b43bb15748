import ./minga { Meddlings, Settings, Stage, meddled, opened_and_set }

fn air_under(log: Roller, land: Coast) -> F32 { log.at.y - log_radius - land.height(log.at.x) }

test "the log that's been laid ahead of the bow lies on the ground, and so does one that waits there" {
  (settings, seconds) = each(
    (Settings {}, F32(10.5)),
    (Settings {}, F32(65)),
    (Settings { rain: 0.5, teams: 2, spacing: 1.3 }, F32(500)),
  )

  minga = opened_and_set(settings, seconds)
  ahead = minga.logs.filter(log => log.place == :under and log.at.x > minga.house.bow() - 0.3)
  expect ahead.size == 1
  expect -log_radius < air_under(ahead[0], minga.land) <= 0.05
}

test "whatever the viewer does, a log that nothing holds up is on the ground in half a second" (
  seed: u16,
  from: Stage,
  changes: Meddlings,
) {
  set_time_limit(5m)
  var minga = meddled(seed, from, []), ticks_free = [0; log_count]
  for change in changes {
    settings = change.begin(edit minga)
    for _ in 0..(change.wait + 1) * 7 * 60 {
      minga.tick(settings)
      for number, log in minga.logs {
        is_held =
          log.place is :carried | :stowed or (log.place == :under and minga.are_logs_lashed())
        ticks_free[number] = if is_held { 0 } else { ticks_free[number] + 1 }
        if ticks_free[number] >= 30 { expect air_under(log, minga.land) <= 0.05 }
      }
    }
  }
}
