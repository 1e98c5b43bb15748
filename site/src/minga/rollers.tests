import ./minga { Settings, opened_and_set }

fn air_under(log: Roller, land: Coast) -> F32 { log.at.y - log_radius - land.height(log.at.x) }

test "the log that's been laid ahead of the bow lies on the ground, and so does one that waits there" {
  (settings, seconds) = each(
    (Settings {}, F32(10.5)),
    (Settings {}, F32(65)),
    (Settings { rain: 0.5, teams: 2, spacing: 1.3 }, F32(500)),
  )

  minga = opened_and_set(settings, seconds)
  ahead = minga.logs.filter(log => log.place == :under and log.at.x > minga.house.bow() - 0.3)
  expect ahead.size == 1
  expect -log_radius < air_under(ahead[0], minga.land) <= 0.05
}
