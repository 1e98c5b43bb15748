import ./journeys {
  Meddling, Meddlings, Notch, expect_all_well, left_alone_until, meddled, opened_and_set, run_for,
  run_until, watch_past, will,
}
import ./meanings { expect_true_caption, teams_asked_for }
import ./minga { Settings, Stage }
import ./story { caption, skip_ahead }

const three_would_free_it = "The house is held fast. 3 ox teams would free it."
const boats_coming = "The boats are coming to take the ropes."
const needing_boats = "The house is going nowhere. It needs more boats."
const taking_the_ropes = "The far shore's oxen and neighbours take the ropes for the last climb."

const creeping = Settings { rain: 0.2, teams: 2, spacing: 1.4 }
const aground_in_showers = Settings { rain: 0.7, boats: 1, tide: -0.3 }

// ## The teams that are asked for free the house

// The house may never stick, so this gives up after a while.
fn wait_for_advice(edit minga: Minga, settings: Settings) {
  patience = minga.sea.time + 90
  expect run_until(edit minga, settings, now => {
    now.sea.time > patience or (now.settings == settings and teams_asked_for(now) is not none)
  })
}

fn expect_advice_to_work(edit minga: Minga, settings: Settings, at_least: Teams) {
  wait_for_advice(edit minga, settings)
  asked = teams_asked_for(minga) else return
  (stuck_at, since) = (minga.house.x(), copy minga.sea.time)

  // This looks at every tick, since the oxen may have only a few millimeters left to go. Short of
  // that, creeping won't do.
  var has_started = false
  loop {
    minga.tick(Settings { ..settings, teams: max(asked, at_least) })
    expect_all_well(minga)
    expect minga.sea.time - since < 30
    is_drawn = minga.house.x() > stuck_at and minga.house.speed() > 0 and minga.help().teams > 0
    has_started = has_started or is_drawn
    if is_drawn and minga.house.speed() >= 0.02 { return }
    if has_started and minga.stage is not :hauling | :climbing { return }
  }
}

test "skipping can't get a house out of the mud, but the teams that the caption asks for can" {
  settings = Settings { teams: 1, rain: 1 }
  var minga = Minga(1, settings)
  for _ in 0..4 { skip_ahead(edit minga, settings) }
  expect caption(minga) == "The house is held fast. 2 ox teams would free it."

  stuck_at = minga.house.x()
  for _ in 0..900 { minga.tick(Settings { ..settings, teams: 2 }) }
  expect minga.house.x() > stuck_at + 1
}

test "with the tide high, the four teams that the caption asks for free the house" {
  settings = Settings { rain: 1, tide: 1.3, boats: 0 }
  var minga = Minga(3, settings)
  for _ in 0..2 { skip_ahead(edit minga, settings) }
  expect caption(minga) == "The house is held fast. 4 ox teams would free it."

  stuck_at = minga.house.x()
  for _ in 0..1800 { minga.tick(Settings { ..settings, teams: 4 }) }
  expect minga.house.x() > stuck_at + 1
}

test "the caption's teams move a house that's stuck just short of the water" {
  settings = Settings { rain: 1, teams: 4, boats: 0 }
  var minga = Minga(3, settings)
  expect run_until(edit minga, settings, now => now.is_halted() and now.house.speed() == 0)
  changed = Settings { ..settings, teams: 1, tide: minga.land.height(minga.house.bow() + 4.905) }
  wait_for_advice(edit minga, changed)
  expect teams_asked_for(minga) == 3 and minga.near.reach.waters_edge - minga.house.bow() < 4.91
  expect_advice_to_work(edit minga, changed, 0)
}

test "the caption's teams are enough after the rain has soaked in" {
  var minga = Minga(1, Settings { teams: 2, spacing: 2.8 })
  run_for(edit minga, copy minga.settings, 120)
  expect teams_asked_for(minga) == 3
  expect_advice_to_work(edit minga, Settings { ..minga.settings, rain: 1 }, 0)
}

test "the caption's teams are enough after the tide has gone out" {
  var minga = Minga(1, Settings {})
  expect run_until(edit minga, Settings { tide: 1.3 }, now => now.stage == :climbing)
  expect run_until(edit minga, Settings { tide: 1.3, teams: 1 }, now => now.stall.ticks > 20 * 60)
  expect minga.house.water_share() > 0.5
  run_for(edit minga, Settings { tide: 0, teams: 1 }, 2)
  expect_advice_to_work(edit minga, copy minga.settings, 0)
}

test "the third team that's asked for has the ropes in 6 s, and the house is home at 364 s" {
  var minga = opened_and_set(creeping, 330)
  expect caption(minga) == three_would_free_it
  three = Settings { ..creeping, teams: 3 }
  minga.tick(three)
  while minga.help().teams < 3 {
    expect caption(minga) == "The oxen are taking up the ropes."
    minga.tick(three)
  }

  expect minga.sea.time.is_near(336, 0.5)
  while minga.stage != :home {
    expect teams_asked_for(minga) is none
    minga.tick(three)
  }

  expect minga.sea.time.is_near(364, 0.5)
}

test "whatever the viewer has done, the teams that the caption asks for move the house" (
  seed: u16,
  from: Stage,
  changes: Meddlings,
  at_least: Teams,
) {
  set_time_limit(5m)
  var minga = meddled(seed, from, changes[1..])
  settings = changes[0].begin(edit minga)
  expect_advice_to_work(edit minga, settings, at_least)
}

test "whatever changes while the house is stuck, the caption still asks for enough teams" (
  seed: u16,
  is_across: Bool,
  before: Meddling,
  after: Meddling,
) {
  set_time_limit(5m)
  var minga = Minga(seed, Settings {})
  ferrying = Settings { ..before.settings(), teams: 6, boats: 3 }
  if is_across {
    expect run_until(edit minga, ferrying, now => now.stage == :climbing)
  }

  few = before.teams % 3
  wait_for_advice(edit minga, Settings { ..before.settings(), teams: few })
  changed = Settings { ..after.begin(edit minga), teams: few }
  for _ in 0..=after.wait {
    var advised = copy minga
    expect_advice_to_work(edit advised, changed, 0)
    run_for(edit minga, changed, 1)
  }
}

// ## Once the oxen have strained in vain, the advice stays until the house can move

fn has_moved_on(minga: Minga) -> Bool {
  minga.house.speed().abs() >= 0.02 or minga.stage is not :hauling | :climbing
}

// With no more changes, the advice stays up for 15 s, which is a strain and a rest. It can only go
// sooner if the house moves, or if the viewer has done something that's about to move it.
fn expect_advice_to_stay(edit minga: Minga, settings: Settings) {
  is_changed = settings != minga.settings
  for tick in 0..15 * 60 {
    minga.tick(settings)
    if has_moved_on(minga) { return }
    is_beyond_reach = settings.teams == 0 and minga.are_logs_lashed()
    if tick % 10 != 0 or is_beyond_reach { continue }

    asked = teams_asked_for(minga) else {
      expect is_changed and will(minga, 30, has_moved_on)
      return
    }

    expect settings.teams < asked <= 6
  }
}

test "two teams that only make the house creep stand easy, and from then on three are asked for" {
  (settings, first_easy, place, end) = each(
    (creeping, F32(309.6), F32(170.2), F32(450)),
    (Settings { rain: 0.4, teams: 2 }, F32(333.8), F32(170.5), F32(420)),
  )

  var minga = opened_and_set(settings, 0)
  while minga.order is not :stand_easy(_) { minga.tick(settings) }
  expect minga.sea.time.is_near(first_easy, 0.05) and minga.house.x().is_near(place, 0.05)
  while minga.sea.time < end {
    expect caption(minga) == three_would_free_it
    minga.tick(settings)
  }
}

test "the advice for a creeping house outlasts each change of settings that doesn't free it" {
  var minga = opened_and_set(creeping, 311)
  changed = each(
    Settings { ..creeping, teams: 1 },
    Settings { ..creeping, teams: 0 },
    Settings { ..creeping, boats: 3 },
    Settings { ..creeping, spacing: 1 },
    Settings { ..creeping, spacing: 2.8 },
    Settings { ..creeping, tide: -0.5 },
    Settings { ..creeping, rain: 0.3 },
  )

  for tick in 0..40 * 60 {
    minga.tick(if tick < 25 * 60 { changed } else { creeping })
    expect caption(minga) == three_would_free_it
  }
}

test "the advice goes when an ebb lets the porters unlash the logs, and the teams are then enough" {
  var minga = left_alone_until(1, :crossing)
  expect run_until(edit minga, Settings { tide: 0.4 }, now => now.order is :stand_easy(_))
  expect minga.are_logs_lashed() and teams_asked_for(minga) == 4

  expect run_until(edit minga, Settings { tide: -1.3 }, now => not now.are_logs_lashed())
  expect minga.is_resting() and minga.house.speed() == 0
  expect caption(minga) == "The oxen stand easy for a moment, and then they'll try again."
  expect will(minga, 11, has_moved_on)
}

test "wherever the oxen strain in vain, enough teams are asked for until the house can move" (
  seed: u16,
  is_across: Bool,
  before: Meddling,
  after: Meddling,
) {
  set_time_limit(5m)

  // It's most often two teams that only just fail.
  settings = Settings { ..before.settings(), teams: if before.teams < 2 { 1 } else { 2 } }
  var minga = Minga(seed, settings)
  if is_across {
    ferrying = Settings { ..settings, teams: 6, boats: 3 }
    expect run_until(edit minga, ferrying, now => now.stage == :climbing)
  }

  while minga.order is not :stand_easy(_) or minga.help().teams < settings.teams {
    minga.tick(settings)
    if minga.stage is not :hauling | :climbing { return }
    expect minga.sea.time < 900
  }

  expect_advice_to_stay(edit minga, settings)
  if has_moved_on(minga) { return }

  var changed = copy minga
  expect_advice_to_stay(edit changed, Settings {
    ..after.settings(),
    teams: min(after.teams, settings.teams),
  })

  expect_advice_to_work(edit minga, Settings { ..settings, teams: after.teams % 2 }, 0)
}

// ## The advice doesn't come and go with the waves

// The settings are chosen in the channel, and left until the house has gone as far as it will.
fn hauled_in(seed: u16, settings: Settings) -> Minga {
  var minga = left_alone_until(seed, :crossing)
  expect run_until(edit minga, Settings { ..settings, boats: 2 }, now => now.stage == :climbing)
  run_for(edit minga, settings, 90)
  minga
}

// What the caption would say if the oxen were pulling.
fn without_rests(words: Str) -> Text {
  if words.starts_with("The oxen are resting.") or words.starts_with("The oxen stand easy") {
    return taking_the_ropes
  }

  words.replace(" The oxen are resting.", "")
}

test "the advice for a house that's aground in a swell doesn't come and go with the waves" {
  settings = Settings { rain: 1, teams: 1, tide: 0 }
  var minga = hauled_in(1, settings)

  // With the oxen's rests, the crests go on inching it along for about four minutes.
  run_for(edit minga, settings, 210)
  for _ in 0..30 * 60 {
    minga.tick(settings)
    expect caption(minga) == "The house is held fast. 2 ox teams would free it."
  }
}

// A house that the crests inch along may come to need one more team, but only once.
test "on any far beach and in any swell, the caption of a stalled house holds steady" (
  seed: u16,
  chosen: Meddling,
  tide: Notch,
) {
  set_time_limit(5m)
  settings = Meddling { ..chosen, tide, teams: chosen.teams % 4 }.settings()
  var minga = hauled_in(seed, settings), told = List<Text>()
  watch_past(edit minga, settings, 15, now => {
    if now.stall.ticks > 2 * 60 {
      words = without_rests(caption(now))
      if told.last() != words { told.push(words) }
    }
  })

  expect told.size <= 2
}

// ## A tow that's aground asks for more boats, once all that are set have their lines

test "one boat that can't move the house is never said to be coming, and more are asked for" {
  var minga = opened_and_set(aground_in_showers, 122)
  expect minga.house.x().is_near(84.6, 0.1)
  while minga.sea.time < 190 {
    expect caption(minga) == needing_boats
    minga.tick(aground_in_showers)
  }
}

test "a second boat is coming until it has its line, and then no more are asked for" {
  var minga = opened_and_set(aground_in_showers, 140)
  two = Settings { ..aground_in_showers, boats: 2 }
  minga.tick(two)
  while minga.help().boats < 2 {
    expect caption(minga) == boats_coming
    minga.tick(two)
  }

  expect minga.sea.time.is_near(143, 0.5)
  while minga.sea.time < 190 {
    expect caption(minga) != boats_coming and caption(minga) != needing_boats
    minga.tick(two)
  }

  expect minga.house.x() > 100
}

test "where the crests inch the house along, more boats are asked for whenever it's been still 2 s" {
  settings = Settings { rain: 1, teams: 4, boats: 1, tide: -0.2 }
  var minga = opened_and_set(settings, 120), ticks_still = 0
  while minga.sea.time < 190 {
    minga.tick(settings)
    ticks_still = if minga.house.speed().abs() < 0.02 { ticks_still + 1 } else { 0 }
    expect caption(minga) != boats_coming
    if ticks_still > 2 * 60 { expect caption(minga) == needing_boats }
  }

  expect minga.house.x().is_near(88.8, 0.2)
}

test "no more boats are asked for while one that's only just enough gets the house going" {
  settings = Settings { rain: 0, teams: 6, boats: 1, spacing: 1, tide: 0 }
  var minga = Minga(47_513, settings)
  expect run_until(edit minga, settings, now => now.help().boats == 1)
  expect minga.stall.ticks > 2 * 60
  while minga.house.is_still() {
    expect caption(minga) == "The sea will come no closer, so the boats have to fetch the house."
    minga.tick(settings)
  }
}

test "wherever a tow grounds, in any swell, the caption is true and holds while the house is still" (
  seed: u16,
  chosen: Meddling,
  tide_tenths: Notch,
) {
  set_time_limit(5m)
  settings = Settings { ..chosen.settings(), boats: 1, tide: -F32(tide_tenths) / 10 }
  var minga = Minga(seed, settings), told = List<Text>()
  expect run_until(edit minga, Settings { ..settings, teams: 6 }, now => now.stage == :launching)
  end = minga.sea.time + 60
  expect run_until(edit minga, settings, now => {
    expect_true_caption(now)
    if now.stall.ticks <= 2 * 60 {
      told.clear()
    } else if now.help().boats == 1 and told.last() != caption(now) {
      told.push(caption(now))
    }

    expect told.size <= 1
    now.sea.time > end or now.house.water_share() == 1
  })
}
