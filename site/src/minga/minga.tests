import ./journeys { Meddling, Meddlings, Notch, left_alone_until, meddled, run_for, run_until }

// ## Left alone

test "left alone, a minga goes through each stage once, and is never stuck" {
  set_time_limit(2m)
  var minga = Minga(u16(each(1..9)), Settings {}), stages: List<Stage> = [:hauling]
  expect run_until(edit minga, Settings {}, now => {
    expect now.stall.ticks < 10 * 60
    if stages.last() != now.stage { stages.push(now.stage) }
    now.stage == :home
  })

  expect stages == Stage.all
}

test "once the house is home, the oxen go to their hay and the neighbours eat" {
  var minga = Minga(1, Settings {})
  expect run_until(edit minga, Settings {}, now => now.seconds_home > 25)
  for number, team in minga.far.herd {
    expect team.feet.is_at(teams.manger(number)) and not team.is_hitched
  }

  expect minga.far.folk.count(one => one.doing == :eating) == 8
  expect minga.house.speed() == 0
}

// ## The house moves only by pulling, slope or current

test "with no oxen the house stays on its site, until the neighbours heave" {
  alone = Settings { teams: 0, rain: 0 }
  var minga = Minga(1, alone)
  run_for(edit minga, alone, 60)
  expect minga.house.motion.travel == 0

  minga.call_heave()
  run_for(edit minga, alone, 8)
  expect minga.house.x() > coast.old_site + 1
}

test "on the flat, the house stands still while the flood takes its weight" {
  var minga = Minga(1, Settings {})
  expect run_until(edit minga, Settings {}, now => now.house.water_share() > 0)
  travel = copy minga.house.motion.travel
  expect run_until(edit minga, Settings {}, now => now.house.water_share() > 0.9)
  expect minga.house.motion.travel == travel
}

test "with no boats, the floating house goes at the speed of the current" {
  var minga = Minga(1, Settings {})
  expect run_until(edit minga, Settings {}, now => now.house.x() > 110)
  run_for(edit minga, Settings { boats: 0 }, 30)
  expect minga.sea.flow > 0.05 and minga.house.speed().is_near(minga.sea.flow, 0.005)
}

test "if the oxen are unhitched on the climb, the house doesn't roll back on those behind it" {
  var minga = Minga(1, Settings {})
  expect run_until(edit minga, Settings {}, now => now.house.x() > 170)
  run_for(edit minga, Settings { teams: 0 }, 20)
  expect minga.house.x() > 170
}

// ## More help can always free it

fn all_help_gets_it_home(edit minga: Minga) -> Bool {
  settings = Settings { ..minga.settings, teams: 6, boats: 3 }
  run_until(edit minga, settings, now => now.stage == :home)
}

test "one team sticks in the bog, and a second frees it" {
  var minga = Minga(1, Settings { teams: 1 })
  expect run_until(edit minga, Settings { teams: 1 }, now => now.stall.ticks > 20 * 60)
  expect minga.land.bog(minga.house.x()) > 0.5
  expect run_until(edit minga, Settings { teams: 2 }, now => now.stage == :launching)
}

test "six teams free a house that's stuck in the bog with the tide high" {
  settings = Settings { rain: 1, tide: 1.3, boats: 0 }
  var minga = Minga(1, settings)
  expect run_until(edit minga, settings, now => now.stall.ticks >= 5 * 60)
  stuck_at = minga.house.x()
  expect minga.land.bog(stuck_at) > 0.5

  run_for(edit minga, Settings { ..settings, teams: 6 }, 30)
  expect minga.house.x() >= stuck_at + 3
}

test "all the help gets the house home in a downpour, wherever the tide is held" {
  set_time_limit(2m)
  worst = Meddling {
    rain: 8,
    teams: 0,
    boats: 0,
    spacing: each(0, 8),
    tide: Notch(each(0..9)),
    wait: 0,
  }

  var minga = Minga(u16(each(1..4)), worst.settings())
  expect all_help_gets_it_home(edit minga)
}

test "whatever the viewer has done, more help gets the house home" (
  seed: u16,
  from: Stage,
  changes: Meddlings,
) {
  set_time_limit(5m)
  var minga = meddled(seed, from, changes)
  expect all_help_gets_it_home(edit minga)
}

// ## At a shout the neighbours push, except for those on the stern rope

test "the neighbours heave for eight seconds after a shout, on either shore" {
  // On the hill, two of the eight stay on the stern rope.
  (stage, pushing, holding) = each((Stage.hauling, 6, 2), (Stage.climbing, 8, 0))
  var minga = left_alone_until(1, stage)
  run_for(edit minga, Settings {}, 20)
  minga.call_heave()
  run_for(edit minga, Settings {}, 7.5)
  expect minga.help().neighbours == pushing and minga.rope_holders() == holding
  run_for(edit minga, Settings {}, 0.6)
  expect minga.help().neighbours == 0
}

test "all eight push a house that's held fast in the bog, and it goes 3 m in one shout" {
  settings = Settings { teams: 1 }
  var minga = Minga(1, settings)
  expect run_until(
    edit minga,
    settings,
    now => now.stall.ticks >= 5 * 60 and now.lowest_breath() == breath.full,
  )
  stuck_at = minga.house.x()
  expect stuck_at.is_near(52, 1)

  minga.call_heave()
  run_for(edit minga, settings, 2)
  for _ in 0..350 {
    expect minga.help().neighbours == 8
    minga.tick(settings)
  }

  expect minga.house.x() >= stuck_at + 3
}

test "where the slope and the grip take turns, nobody keeps dropping the rope to push" {
  settings = Settings { teams: 6, spacing: 2.8 }
  var minga = Minga(u16(each(1, 4)), settings), taken_at: List<F32> = [-9]
  while minga.stage == :hauling {
    was_held = minga.near.folk[7].has_rope()
    minga.call_heave()
    minga.tick(settings)
    if minga.near.folk[7].has_rope() and not was_held { taken_at.push(minga.sea.time) }
  }

  expect taken_at.size >= 3
  for at in 1..taken_at.size { expect taken_at[at] - taken_at[at - 1] > 1.5 }
}

// ## Everyone is looked after, which each journey checks as it goes

test "a viewer who never stops calling Heave! gets the house home, and nobody into deep water" {
  set_time_limit(5m)
  settings = Settings {
    teams: 6,
    boats: 3,
    spacing: each(1.0, 2.8),
    tide: each(none, -1.3, -0.4, 0.4, 1.3),
  }

  var minga = Minga(2, settings)
  while minga.stage != :home {
    expect minga.sea.time < 600
    minga.call_heave()
    run_for(edit minga, settings, 5)
  }
}

test "a sudden ebb doesn't strand a boat on the flat" {
  var minga = Minga(25971, Settings {})
  run_for(edit minga, Settings { rain: 0, teams: 1, spacing: 1 }, 42)
  run_for(
    edit minga,
    Settings { rain: 0, teams: 4, boats: 1, spacing: 1.675, tide: each(-0.325, 0.0) },
    each(42.0, 90.0),
  )
  run_for(edit minga, Settings { tide: low_water }, 40)
  expect minga.sea.level < -1.2
}
