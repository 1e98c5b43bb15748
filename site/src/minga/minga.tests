import ./journeys {
  Meddling, Meddlings, Notch, is_water_within, left_alone_until, meddled, run_for, run_until,
  watch_past,
}

test "left alone, a minga goes through each stage once, and is never stuck" {
  set_time_limit(2m)
  var minga = Minga(u16(each(1..9)), Settings {}), stages: List<Stage> = [:hauling]
  expect run_until(edit minga, Settings {}, now => {
    expect now.stalled < 10
    if stages.last() != now.stage { stages.push(now.stage) }
    now.stage == :home
  })

  expect stages == Stage.all
}

fn all_help_gets_it_home(edit minga: Minga) -> Bool {
  settings = Settings { ..minga.settings, teams: 6, boats: 3 }
  run_until(edit minga, settings, now => now.stage == :home)
}

test "whatever the viewer has done, more help gets the house home" (
  seed: u16,
  from: Stage,
  changes: Meddlings,
) {
  set_time_limit(5m)
  var minga = meddled(seed, from, changes)
  expect all_help_gets_it_home(edit minga)
}

test "all the help gets the house home in a downpour, wherever the tide is held" {
  set_time_limit(2m)
  worst = Meddling {
    rain: 8,
    teams: 0,
    boats: 0,
    spacing: each(0, 8),
    tide: Notch(each(0..9)),
    wait: 0,
  }

  var minga = Minga(u16(each(1..4)), worst.settings())
  expect all_help_gets_it_home(edit minga)
}

test "one team sticks in the bog, and a second frees it" {
  var minga = Minga(1, Settings { teams: 1 })
  expect run_until(edit minga, Settings { teams: 1 }, now => now.stalled > 20)
  expect minga.land.bog(minga.house.x()) > 0.5
  expect run_until(edit minga, Settings { teams: 2 }, now => now.stage == :launching)
}

test "all eight push a house that's held fast in the bog, and it goes 3 m in one shout" {
  settings = Settings { teams: 1 }
  var minga = Minga(1, settings)
  expect run_until(
    edit minga,
    settings,
    now => now.stalled > 5 and now.lowest_breath() == breath.full,
  )
  stuck_at = minga.house.x()
  expect stuck_at.is_near(52, 1)

  minga.call_heave()
  run_for(edit minga, settings, 2)
  for _ in 0..350 {
    expect minga.help().neighbours == 8
    minga.tick(settings)
  }

  expect minga.house.x() >= stuck_at + 3
}

test "with no oxen the house stays on its site, until the neighbours heave" {
  alone = Settings { teams: 0, rain: 0 }
  var minga = Minga(1, alone)
  run_for(edit minga, alone, 60)
  expect minga.house.motion.travel == 0

  minga.call_heave()
  run_for(edit minga, alone, 8)
  expect minga.house.x() > coast.old_site + 1
}

test "the neighbours heave for eight seconds after a shout, on either shore" {
  // On the hill, two of the eight stay on the stern rope.
  (stage, pushing, holding) = each((Stage.hauling, 6, 2), (Stage.climbing, 8, 0))
  var minga = left_alone_until(1, stage)
  run_for(edit minga, Settings {}, 20)
  minga.call_heave()
  run_for(edit minga, Settings {}, 7.5)
  expect minga.help().neighbours == pushing and minga.rope_holders() == holding
  run_for(edit minga, Settings {}, 0.6)
  expect minga.help().neighbours == 0
}

test "where the slope and the grip take turns, nobody keeps dropping the rope to push" {
  settings = Settings { teams: 6, spacing: 2.8 }
  var minga = Minga(u16(each(1, 4)), settings), taken_at: List<F32> = [-9]
  while minga.stage == :hauling {
    was_held = minga.near.folk[7].has_rope()
    minga.call_heave()
    minga.tick(settings)
    if minga.near.folk[7].has_rope() and not was_held { taken_at.push(minga.sea.time) }
  }

  expect taken_at.size >= 3
  for at in 1..taken_at.size { expect taken_at[at] - taken_at[at - 1] > 1.5 }
}

test "a viewer who never stops calling Heave! gets the house home, and nobody into deep water" {
  set_time_limit(5m)
  settings = Settings {
    teams: 6,
    boats: 3,
    spacing: each(1.0, 2.8),
    tide: each(none, -1.3, -0.4, 0.4, 1.3),
  }

  var minga = Minga(2, settings)
  while minga.stage != :home {
    expect minga.sea.time < 600
    minga.call_heave()
    run_for(edit minga, settings, 5)
  }
}

test "on the flat, the house stands still while the flood takes its weight" {
  var minga = Minga(1, Settings {})
  expect run_until(edit minga, Settings {}, now => now.house.water_share() > 0)
  travel = copy minga.house.motion.travel
  expect run_until(edit minga, Settings {}, now => now.house.water_share() > 0.9)
  expect minga.house.motion.travel == travel
}

test "with no boats, the floating house goes at the speed of the current" {
  var minga = Minga(1, Settings {})
  expect run_until(edit minga, Settings {}, now => now.house.x() > 110)
  run_for(edit minga, Settings { boats: 0 }, 30)
  expect minga.sea.flow > 0.05 and minga.house.speed().is_near(minga.sea.flow, 0.005)
}

test "once the house is home, the oxen go to their hay and the neighbours eat" {
  var minga = Minga(1, Settings {})
  expect run_until(edit minga, Settings {}, now => now.seconds_home > 25)
  for number, team in minga.far.herd {
    expect team.feet.is_at(teams.manger(number)) and not team.is_hitched
  }

  expect minga.far.folk.count(one => one.doing == :eating) == 8
  expect minga.house.speed() == 0
}

test "if the oxen are unhitched on the climb, the house doesn't roll back on those behind it" {
  var minga = Minga(1, Settings {})
  expect run_until(edit minga, Settings {}, now => now.house.x() > 170)
  run_for(edit minga, Settings { teams: 0 }, 20)
  expect minga.house.x() > 170
}

test "a sudden ebb doesn't strand a boat on the flat" {
  var minga = Minga(25971, Settings {})
  run_for(edit minga, Settings { rain: 0, teams: 1, spacing: 1 }, 42)
  run_for(
    edit minga,
    Settings { rain: 0, teams: 4, boats: 1, spacing: 1.675, tide: each(-0.325, 0.0) },
    each(42.0, 90.0),
  )
  run_for(edit minga, Settings { tide: low_water }, 40)
  expect minga.sea.level < -1.2
}

fn expect_oxen_to_reach_the_water(edit minga: Minga, settings: Settings) {
  var pulling = minga.help().teams
  expect run_until(edit minga, settings, now => {
    if is_water_within(now, 5, now.sea.level) { return true }

    expect now.help().boats == 0 and not now.are_logs_lashed()
    expect now.help().teams >= pulling
    pulling = now.help().teams
    false
  })

  // Any that were called late and are still walking up would find room too.
  var herd = copy minga.near.herd
  for _ in 0..600 {
    teams.tick(edit herd, minga.house, minga.near.reach, settings.teams)
  }

  expect teams.hitched(herd) == settings.teams

  run_for(edit minga, settings, 5)
  expect minga.help().teams == 0 and minga.are_logs_lashed()
}

test "with the tide held, any number of teams take the house to within 5 m of the water" {
  set_time_limit(2m)
  settings = Settings { teams: each(2, 3, 6), tide: each(0.0, 0.6, 1.3) }
  var minga = Minga(1, settings)
  expect_oxen_to_reach_the_water(edit minga, settings)
}

test "teams that are added 10 m from the water join in, and the others go on pulling" {
  settings = Settings { teams: 2, tide: 1.3 }
  var minga = Minga(1, settings)
  expect run_until(edit minga, settings, now => is_water_within(now, 10, now.sea.level))
  expect_oxen_to_reach_the_water(edit minga, Settings { ..settings, teams: 6 })
}

test "six teams free a house that's stuck in the bog with the tide high" {
  settings = Settings { rain: 1, tide: 1.3, boats: 0 }
  var minga = Minga(1, settings)
  expect run_until(edit minga, settings, now => now.stalled > 5)
  stuck_at = minga.house.x()
  expect minga.land.bog(stuck_at) > 0.5

  run_for(edit minga, Settings { ..settings, teams: 6 }, 30)
  expect minga.house.x() >= stuck_at + 3
}

test "if the tide falls again, the oxen take the house back and follow the water down" {
  high = Settings { teams: each(1, 6), boats: 0, rain: 0, tide: 1.3 }
  var minga = Minga(1, high), stages: List<Stage> = [:launching]
  expect run_until(edit minga, Settings { ..high, teams: 6 }, now => now.stage == :launching)

  watch_past(edit minga, Settings { ..high, tide: each(1.2, 0.0, -1.3) }, 90, now => {
    if stages.last() != now.stage { stages.push(now.stage) }
  })

  expect stages == [:launching, :hauling, :launching]
}

test "the oxen let go 5 m short of where a rising tide is going to be" {
  var minga = Minga(1, Settings {})
  expect run_until(edit minga, Settings {}, now => is_water_within(now, 8, high_water))
  expect run_until(edit minga, Settings { tide: high_water }, now => now.stage == :launching)
  expect minga.sea.level < 0
  expect is_water_within(minga, 5, high_water) and not is_water_within(minga, 4, high_water)
}

test "on any coast and at any tide, every team pulls until the oxen's work is done" (
  seed: u16,
  chosen: Meddling,
) {
  set_time_limit(5m)
  var minga = Minga(seed, chosen.settings())
  for count in chosen.teams..=6 {
    (pulling, since) = (minga.help().teams, copy minga.sea.time)
    settings = chosen.begin(edit minga)
    expect run_until(edit minga, Settings { ..settings, teams: count }, now => {
      if now.stage != :hauling { return true }

      // A new team has to walk up first, but the others don't stop for it.
      seconds = now.sea.time - since
      expect now.help().teams >= (if seconds < 40 { pulling } else { count })
      count < 6 and seconds > F32(chosen.wait) * 7
    })
  }
}

test "however the viewer has scattered them, on either shore all the teams come to pull" (
  seed: u16,
  is_across: Bool,
  changes: Meddlings,
) {
  set_time_limit(5m)
  var minga = meddled(seed, if is_across { :landing } else { :hauling }, changes[1..])
  (settings, since) = (changes[0].begin(edit minga), copy minga.sea.time)
  expect run_until(edit minga, settings, now => {
    expect now.sea.time - since < 40
    now.settings == settings
      and (now.help().teams == settings.teams or now.stage is not :hauling | :climbing)
  })
}
