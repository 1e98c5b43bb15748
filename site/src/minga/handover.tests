// The oxen take the house to the water, and every team that's set comes to pull.
import ../land/sea { high_water }
import ./journeys { Meddling, Meddlings, is_water_within, meddled, run_for, run_until, watch_past }
import ./minga { Minga, Settings, Stage }
import ./teams

// ## The oxen keep the ropes until the water is near

fn expect_oxen_to_reach_the_water(edit minga: Minga, settings: Settings) {
  var pulling = minga.help().teams
  expect run_until(edit minga, settings, now => {
    if is_water_within(now, 5, now.sea.level) { return true }

    expect now.help().boats == 0 and not now.are_logs_lashed()
    expect now.help().teams >= pulling
    pulling = now.help().teams
    false
  })

  // Any that were called late and are still walking up would find room too.
  var herd = copy minga.near.herd
  for _ in 0..600 {
    teams.tick(edit herd, minga.house, minga.near.reach, settings.teams)
  }

  expect teams.hitched(herd) == settings.teams

  run_for(edit minga, settings, 5)
  expect minga.help().teams == 0 and minga.are_logs_lashed()
}

test "with the tide held, any number of teams take the house to within 5 m of the water" {
  set_time_limit(2m)
  settings = Settings { teams: each(2, 3, 6), tide: each(0.0, 0.6, 1.3) }
  var minga = Minga(1, settings)
  expect_oxen_to_reach_the_water(edit minga, settings)
}

test "the oxen let go 5 m short of where a rising tide is going to be" {
  var minga = Minga(1, Settings {})
  expect run_until(edit minga, Settings {}, now => is_water_within(now, 8, high_water))
  expect run_until(edit minga, Settings { tide: high_water }, now => now.stage == :launching)
  expect minga.sea.level < 0
  expect is_water_within(minga, 5, high_water) and not is_water_within(minga, 4, high_water)
}

test "if the tide falls again, the oxen take the house back and follow the water down" {
  high = Settings { teams: each(1, 6), boats: 0, rain: 0, tide: 1.3 }
  var minga = Minga(1, high), stages: List<Stage> = [:launching]
  expect run_until(edit minga, Settings { ..high, teams: 6 }, now => now.stage == :launching)

  watch_past(edit minga, Settings { ..high, tide: each(1.2, 0.0, -1.3) }, 90, now => {
    if stages.last() != now.stage { stages.push(now.stage) }
  })

  expect stages == [:launching, :hauling, :launching]
}

// ## Until then every team can pull

test "teams that are added 10 m from the water join in, and the others go on pulling" {
  settings = Settings { teams: 2, tide: 1.3 }
  var minga = Minga(1, settings)
  expect run_until(edit minga, settings, now => is_water_within(now, 10, now.sea.level))
  expect_oxen_to_reach_the_water(edit minga, Settings { ..settings, teams: 6 })
}

test "on any coast and at any tide, every team pulls until the oxen's work is done" (
  seed: u16,
  chosen: Meddling,
) {
  set_time_limit(5m)
  var minga = Minga(seed, chosen.settings())
  for count in chosen.teams..=6 {
    (pulling, since) = (minga.help().teams, copy minga.sea.time)
    settings = chosen.begin(edit minga)
    expect run_until(edit minga, Settings { ..settings, teams: count }, now => {
      if now.stage != :hauling { return true }

      // A new team has to walk up first, but the others don't stop for it.
      seconds = now.sea.time - since
      expect now.help().teams >= (if seconds < 40 { pulling } else { count })
      count < 6 and seconds > F32(chosen.wait) * 7
    })
  }
}

test "however the viewer has scattered them, on either shore all the teams come to pull" (
  seed: u16,
  is_across: Bool,
  changes: Meddlings,
) {
  set_time_limit(5m)
  var minga = meddled(seed, if is_across { :landing } else { :hauling }, changes[1..])
  (settings, since) = (changes[0].begin(edit minga), copy minga.sea.time)
  expect run_until(edit minga, settings, now => {
    expect now.sea.time - since < 40
    now.settings == settings
      and (now.help().teams == settings.teams or now.stage is not :hauling | :climbing)
  })
}
