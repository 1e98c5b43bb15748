import ./journeys { Meddlings, left_alone_until, opened_and_set, watch_each_tick }
import ./minga { Settings, Stage }

fn air_under(log: Roller, land: Coast) -> F32 { log.at.y - log_radius - land.height(log.at.x) }

test "the log that's been laid ahead of the bow lies on the ground, and so does one that waits there" {
  (settings, seconds) = each(
    (Settings {}, F32(10.5)),
    (Settings {}, F32(65)),
    (Settings { rain: 0.5, teams: 2, spacing: 1.3 }, F32(500)),
  )

  minga = opened_and_set(settings, seconds)
  ahead = minga.logs.filter(log => log.place == :under and log.at.x > minga.house.bow() - 0.3)
  expect ahead.size == 1
  expect -log_radius < air_under(ahead[0], minga.land) <= 0.05
}

test "whatever the viewer does, a log that nothing holds up is on the ground in half a second" (
  seed: u16,
  from: Stage,
  changes: Meddlings,
) {
  set_time_limit(5m)
  var minga = left_alone_until(seed, from), ticks_free = [0; log_count]
  watch_each_tick(edit minga, changes, 7, (_, now) => {
    for number, log in now.logs {
      is_held = log.place is :carried | :stowed or (log.place == :under and now.are_logs_lashed())
      ticks_free[number] = if is_held { 0 } else { ticks_free[number] + 1 }
      if ticks_free[number] >= 30 { expect air_under(log, now.land) <= 0.05 }
    }
  })
}
