import ../land/coast
import ../rules/haul { Teams }
import ../rules/motion { Motion }
import ./journeys {
  Meddling, Meddlings, Notch, expect_all_well, left_alone_until, meddled, opened_and_set, run_for,
  run_to, run_until, watch_each_tick, watch_journey, watch_past, will,
}
import ./minga { Stage }

test "skipping ahead visits every chapter, and ends up just where watching would" {
  var skipped = Minga(1, Settings {}), watched = Minga(1, Settings {})
  for expected in Chapter.all {
    expect chapter(skipped) == expected
    skip_ahead(edit skipped, Settings {})
  }

  while watched.stage != :home { watched.tick(Settings {}) }
  expect skipped == watched
}

test "skipping can't get a house out of the mud, but the teams that the caption asks for can" {
  settings = Settings { teams: 1, rain: 1 }
  var minga = Minga(1, settings)
  for _ in 0..4 { skip_ahead(edit minga, settings) }
  expect caption(minga) == "The house is held fast. 2 ox teams would free it."

  stuck_at = minga.house.x()
  for _ in 0..900 { minga.tick(Settings { ..settings, teams: 2 }) }
  expect minga.house.x() > stuck_at + 1
}

test "with one team a skip stops as the bog begins, and the next gives up after two minutes" {
  settings = Settings { teams: 1 }
  var minga = Minga(1, Settings {})
  skip_ahead(edit minga, settings)
  expect chapter(minga) == :bog and minga.sea.time.is_near(44.2, 0.05)

  from = copy minga.sea.time
  skip_ahead(edit minga, settings)
  expect (minga.sea.time - from).is_near(120, 0.001) and minga.house.x().is_near(52, 0.05)
  expect caption(minga) == "The house is held fast. 2 ox teams would free it."
}

test "with the tide high, the four teams that the caption asks for free the house" {
  settings = Settings { rain: 1, tide: 1.3, boats: 0 }
  var minga = Minga(3, settings)
  for _ in 0..2 { skip_ahead(edit minga, settings) }
  expect caption(minga) == "The house is held fast. 4 ox teams would free it."

  stuck_at = minga.house.x()
  for _ in 0..1800 { minga.tick(Settings { ..settings, teams: 4 }) }
  expect minga.house.x() > stuck_at + 1
}

test "left alone, each chapter comes once, and the curanto begins after about 281 seconds" {
  var minga = Minga(1, Settings {}), chapters: List<Chapter> = [:hill], seconds: List<F32> = [0]
  while minga.stage != :home and minga.sea.time < 300 {
    minga.tick(Settings {})
    if chapters.last() != chapter(minga) {
      chapters.push(chapter(minga))
      seconds.push(minga.sea.time.round())
    }
  }

  expect chapters == Chapter.all
  expect seconds == [0, 38, 62, 95, 134, 184, 218, 281]
  expect minga.sea.time.is_near(281, 0.5)
}

fn teams_asked_for(minga: Minga) -> Int? {
  words = caption(minga)
  (try words.strip_prefix("The house is held fast. ")).cut(' ').0.to_int()
}

// The house may never stick, so this gives up after a while.
fn wait_for_advice(edit minga: Minga, settings: Settings) {
  patience = minga.sea.time + 90
  expect run_until(edit minga, settings, now => {
    now.sea.time > patience or (now.settings == settings and teams_asked_for(now) is not none)
  })
}

fn expect_advice_to_work(edit minga: Minga, settings: Settings, at_least: Teams) {
  wait_for_advice(edit minga, settings)
  asked = teams_asked_for(minga) else return
  (stuck_at, since) = (minga.house.x(), copy minga.sea.time)

  // This looks at every tick, since the oxen may have only a few millimeters left to go. Short of
  // that, creeping won't do.
  var has_started = false
  loop {
    minga.tick(Settings { ..settings, teams: max(asked, at_least) })
    expect_all_well(minga)
    expect minga.sea.time - since < 30
    is_drawn = minga.house.x() > stuck_at and minga.house.speed() > 0 and minga.help().teams > 0
    has_started = has_started or is_drawn
    if is_drawn and minga.house.speed() >= 0.02 { return }
    if has_started and minga.stage is not :hauling | :climbing { return }
  }
}

test "the caption's teams move a house that's stuck just short of the water" {
  settings = Settings { rain: 1, teams: 4, boats: 0 }
  var minga = Minga(3, settings)
  expect run_until(edit minga, settings, now => now.is_halted() and now.house.speed() == 0)
  changed = Settings { ..settings, teams: 1, tide: minga.land.height(minga.house.bow() + 4.905) }
  wait_for_advice(edit minga, changed)
  expect teams_asked_for(minga) == 3 and minga.near.reach.waters_edge - minga.house.bow() < 4.91
  expect_advice_to_work(edit minga, changed, 0)
}

test "the caption's teams are enough after the rain has soaked in" {
  var minga = Minga(1, Settings { teams: 2, spacing: 2.8 })
  run_for(edit minga, copy minga.settings, 120)
  expect teams_asked_for(minga) == 3
  expect_advice_to_work(edit minga, Settings { ..minga.settings, rain: 1 }, 0)
}

test "the caption's teams are enough after the tide has gone out" {
  var minga = Minga(1, Settings {})
  expect run_until(edit minga, Settings { tide: 1.3 }, now => now.stage == :climbing)
  expect run_until(edit minga, Settings { tide: 1.3, teams: 1 }, now => now.stalled > 20)
  expect minga.house.water_share() > 0.5
  run_for(edit minga, Settings { tide: 0, teams: 1 }, 2)
  expect_advice_to_work(edit minga, copy minga.settings, 0)
}

test "whatever the viewer has done, the teams that the caption asks for move the house" (
  seed: u16,
  from: Stage,
  changes: Meddlings,
  at_least: Teams,
) {
  set_time_limit(5m)
  var minga = meddled(seed, from, changes[1..])
  settings = changes[0].begin(edit minga)
  expect_advice_to_work(edit minga, settings, at_least)
}

test "whatever changes while the house is stuck, the caption still asks for enough teams" (
  seed: u16,
  is_across: Bool,
  before: Meddling,
  after: Meddling,
) {
  set_time_limit(5m)
  var minga = Minga(seed, Settings {})
  ferrying = Settings { ..before.settings(), teams: 6, boats: 3 }
  if is_across {
    expect run_until(edit minga, ferrying, now => now.stage == :climbing)
  }

  few = before.teams % 3
  wait_for_advice(edit minga, Settings { ..before.settings(), teams: few })
  changed = Settings { ..after.begin(edit minga), teams: few }
  for _ in 0..=after.wait {
    var advised = copy minga
    expect_advice_to_work(edit advised, changed, 0)
    run_for(edit minga, changed, 1)
  }
}

test "whatever the viewer does, the caption has the tide going the way that it is" (
  seed: u16,
  is_across: Bool,
  changes: Meddlings,
) {
  set_time_limit(5m)
  var minga = left_alone_until(seed, if is_across { :landing } else { :launching })
  run_for(edit minga, Settings {}, 15)
  var words = caption(minga), level_when_said = minga.sea.level
  watch_each_tick(edit minga, changes, 2, (before, now) => {
    if caption(now) != words { (words, level_when_said) = (caption(now), now.sea.level) }

    // The last few centimeters of a tide count as slack water.
    rise = now.sea.level - level_when_said
    if words.contains("goes out") { expect rise <= 0 and now.is_tide_turning() }
    if words.contains("coming in") { expect rise >= 0 and now.is_tide_turning() }
    if words.contains("takes up the load") { expect rise > -0.06 }
    if chapter(now) == :ebb and now.sea.level > before.sea.level and now.is_tide_turning() {
      expect words.contains("coming in")
    }
  })
}

// From the next tick on, the captions are these and no others, each from its time to within 0.1 s.
// The last is followed for a second.
fn expect_captions(edit minga: Minga, settings: Settings, expected: [(F32, Str)]) {
  var told = List<(F32, Text)>()
  while minga.sea.time < expected[expected.size - 1].0 + 1 {
    minga.tick(settings)
    words = caption(minga)
    if told.is_empty() or told[told.size - 1].1 != words { told.push((minga.sea.time, words)) }
  }

  expect told.size == expected.size
  for at, (time, words) in expected { expect told[at].1 == words and told[at].0.is_near(time, 0.1) }
}

test "a tide that's dragged down in the flood hands the house back, and leaves it to the boats" {
  var minga = opened_and_set(Settings {}, 105)
  expect_captions(edit minga, Settings { tide: -1.3 }, [
    (105, "The tide goes out, and hands the house back to the ground."),
    (107.5, "The tide goes out, and leaves the house on the sand."),
    (113.8, "The sea will come no closer, so the boats have to fetch the house."),
  ])
}

test "oxen that a rising tide sends up the far beach in a halt finish resting before they pull" {
  var minga = opened_and_set(Settings {}, 100)
  run_to(edit minga, Settings { tide: -1.3 }, 208)
  expect minga.is_halted() and minga.house.x().is_near(145.4, 0.05)
  expect caption(minga) == "The house is held fast. 4 ox teams would free it. The oxen are resting."
  expect_captions(edit minga, Settings { tide: 1.3 }, [
    (208, "The house is held fast. 4 ox teams would free it. The oxen are resting."),
    (
      211.1,
      "The oxen are on their way up to shallower water, to pull from there. They'll finish resting first.",
    ),
    (214.7, "The oxen are resting. The drovers water them while they get their breath back."),
    (218, "The far shore's oxen and neighbours take the ropes for the last climb."),
  ])
}

// How far up the far shore its first team will have gone when a team has the ropes, if one soon
// does.
fn leaders_walk(minga: Minga) -> F32? {
  var reached = minga.far.herd[0].feet.x
  is_coming = minga.settings.teams > 0
    and minga.house.x() > coast.mid_channel
    and will(minga, 30, later => {
      reached = later.far.herd[0].feet.x
      later.help().teams > 0 or later.stage != minga.stage
    })

  if is_coming { reached - minga.far.herd[0].feet.x } else { none }
}

// Whether the boats that are set would get the house moving from rest in 2 s, with no waves.
fn would_boats_do_in_a_calm(minga: Minga) -> Bool {
  footing = minga.house_becalmed().footing else panic("it's held up")
  var going = Motion()
  for _ in 0..2 * 60 {
    _ = haul.haul(edit going, footing, haul.Help { boats: minga.settings.boats, pace: 600 })
  }

  going.millimeters_per_second() >= 20
}

// What a viewer takes each caption to mean. One that isn't listed here is never true.
fn is_true(words: Str, minga: Minga) -> Bool {
  (house, chosen, help) = (minga.house, minga.settings, minga.help())
  (x, afloat, level) = (house.x(), house.water_share(), minga.sea.level)
  footing = house.footing else panic("it's held up")
  to_rise = (chosen.tide else if x < coast.mid_channel { 1.3 } else { -1.3 }) - level
  is_stopped = house.speed().abs() < 0.02
  is_rolling = not minga.are_logs_lashed()
  is_far_team_hitched = minga.far.herd.any(team => team.is_hitched)
  if words.starts_with("The house is held fast.") {
    return is_stopped and teams_asked_for(minga) is some(asked) and asked > chosen.teams
  }

  if words.strip_suffix(" They'll finish resting first.") is some(rest) {
    return minga.is_halted() and is_true(rest, minga)
  }

  match words {
    "The oxen are resting. The drovers water them while they get their breath back." =>
      house.forces.pull == 0 and chosen.teams > 0 and minga.is_halted()
    "The oxen stand easy for a moment, and then they'll try again." => help.teams > 0
      and house.forces.pull == 0
      and will(minga, 11, later => later.help().pace > 0 or later.stage != minga.stage)
    "The golden light is the house's weight. Each log it leaves is carried to the front." =>
      afloat == 0 and is_rolling
    "The slope does the work here, and the stern rope holds the house to a walk." =>
      house.forces.pull == 0
        and footing.slope > footing.grip
        and house.speed() < 1.2
        and minga.near.folk.any(one => one.role == :hand and one.doing == :following)
    "Logs sink in wet ground. Set them closer, and each has less to bear." =>
      minga.land.bog(x) > 0.3 and is_rolling
    "The oxen take the house out onto the sand, as far as the tide allows." =>
      help.teams > 0 and minga.land.bog_at < x < coast.launching_place + 1
    "The oxen are taking up the ropes." => chosen.teams > help.teams
      and (x < coast.mid_channel or is_far_team_hitched)
      and will(minga, 30, later => later.help().teams > 0 or later.stage != minga.stage)
    "With no oxen on the ropes, it's up to the slope and the neighbours." =>
      chosen.teams == 0 and help.teams == 0 and help.boats == 0 and is_rolling
    "The sea keeps the neighbours from the house. It needs oxen." => chosen.teams == 0
      and help.boats == 0
      and max(level, level + to_rise) - minga.land.height(house.stern() - 2) > 0.35
    "¡Tira! The neighbours put their shoulders to the house." => help.neighbours > 0
    "The oxen go up to graze. The logs are lashed on, and everyone waits for the tide." =>
      help.teams == 0 and not is_rolling and house.forces.pull == 0 and to_rise > 0
    "The water takes up the load, and the golden roots melt into blue." =>
      afloat > 0 and to_rise > -0.06
    "The sea will come no closer, so the boats have to fetch the house." =>
      to_rise < 0.06 and help.teams == 0 and afloat < 1
    "The boats are coming to take the ropes." => chosen.boats > help.boats
      and will(minga, 30, later => later.help().boats > 0 or later.stage != minga.stage)
    "The house is going nowhere. It needs more boats." => is_stopped
      and help.boats == chosen.boats
      and chosen.boats < 3
      and (chosen.boats == 0 or (afloat < 1 and not would_boats_do_in_a_calm(minga)))
    "The sea carries the house. More neighbours are waiting across the channel." => afloat > 0.5
    "With no boat to tow it, the house drifts on the current." =>
      help.boats == 0 and (house.speed() != 0 or afloat == 1)
    "The tide goes out, and leaves the house on the sand." =>
      afloat == 0 and will(minga, 30, later => later.sea.level < level)
    "The tide goes out, and hands the house back to the ground." =>
      will(minga, 30, later => later.sea.level < level)
    "The tide is coming in, and lifts the house again." =>
      will(minga, 30, later => later.sea.level > level)
    "The sea will go no lower, so the oxen have to fetch the house." =>
      to_rise > -0.06 and help.boats == 0
    "The oxen are on their way down to take the ropes." =>
      not is_far_team_hitched and leaders_walk(minga) is some(uphill) and uphill < 1
    "The oxen are on their way up to shallower water, to pull from there." =>
      not is_far_team_hitched and leaders_walk(minga) is some(uphill) and uphill > 0
    "The far shore's oxen and neighbours take the ropes for the last climb." =>
      is_far_team_hitched and x > coast.mid_channel and help.boats == 0
    "Nobody is paid for a minga. The hosts serve mussels and potatoes from hot stones." =>
      x.is_near(coast.new_site, 0.5)
    else => false
  }
}

fn expect_true_caption(minga: Minga) {
  words = caption(minga)
  expect (words, is_true(words, minga)) == (words, true)
  expect words.contains("resting") == minga.is_halted()
}

test "whatever the viewer does, every caption is true" (
  seed: u16,
  from: Stage,
  changes: Meddlings,
) {
  set_time_limit(5m)
  watch_journey(seed, from, changes, expect_true_caption)
}

test "wherever the oxen and boats are sent away and called back, the caption is true at every tick" {
  set_time_limit(5m)
  settings = Settings { rain: each(0.0, 1.0), teams: 6, boats: 3, tide: each(none, -1.3, 0.6) }
  var minga = Minga(1, settings)
  while minga.stage != :home {
    expect minga.sea.time < 600
    var left = copy minga
    for tick in 0..900 {
      left.tick(if tick < 300 { Settings { ..settings, teams: 0, boats: 0 } } else { settings })
      expect_true_caption(left)
    }

    run_for(edit minga, settings, 8)
  }
}

test "with no ox teams, the caption doesn't say that oxen take the house, on either shore" {
  var minga = Minga(1, Settings {})
  place = each(Chapter.beach, :far_shore)
  expect run_until(
    edit minga,
    Settings {},
    now => chapter(now) == place and now.house.speed() > 0.5,
  )
  minga.tick(Settings { teams: 0 })
  expect caption(minga) == "With no oxen on the ropes, it's up to the slope and the neighbours."
}

test "with no ox teams, a house that creeps to a halt at the foot of the hill isn't promised any" {
  var minga = Minga(1, Settings {})
  run_for(edit minga, Settings {}, 15)
  for _ in 0..3600 {
    minga.tick(Settings { teams: 0 })
    expect_true_caption(minga)
  }

  // As the ground dries, the slope starts it again, too slowly to be seen.
  expect teams_asked_for(minga) == 1
  expect run_until(edit minga, Settings { teams: 0, rain: 0 }, now => now.house.speed() > 0)
  expect minga.stalled > 2
  expect caption(minga) == "With no oxen on the ropes, it's up to the slope and the neighbours."
}

test "left alone, a minga is told in these words" {
  var minga = Minga(1, Settings {}), told = List<Text>()
  expect run_until(edit minga, Settings {}, now => {
    opening = caption(now).split(' ').list()[..4].join(" ")
    if not told.has(opening) { told.push(opening) }
    now.stage == :home
  })

  expect told == [
    "The golden light is", "The slope does the", "Logs sink in wet", "The oxen take the",
    "The oxen go up", "The water takes up", "The sea carries the", "The tide goes out,",
    "The oxen are on", "The far shore's oxen", "The oxen are resting.", "Nobody is paid for",
  ]
}

test "at 245 s the far shore's oxen have the last climb, and no caption ever calls them fresh" {
  var minga = Minga(1, Settings {})
  for tick in 1..=290 * 60 {
    minga.tick(Settings {})
    expect not caption(minga).lower_ascii().contains("fresh")
    if tick == 245 * 60 { expect caption(minga) == taking_the_ropes }
  }

  expect minga.stage == :home
}

const on_their_way = "The oxen are on their way down to take the ropes."
const taking_the_ropes = "The far shore's oxen and neighbours take the ropes for the last climb."

test "the far shore opens with the oxen on their way, and tells of the climb once they have ropes" {
  tide: F32? = each(-1.3, none)
  seconds_to_arrive: F32 = if tide is none { 6 } else { 15.4 }
  var minga = Minga(1, Settings {})
  for _ in 0..100 * 60 { minga.tick(Settings {}) }
  while chapter(minga) != :far_shore { minga.tick(Settings { tide }) }

  opened = copy minga.sea.time
  while minga.help().teams == 0 {
    expect caption(minga) == on_their_way
    minga.tick(Settings { tide })
  }

  expect (minga.sea.time - opened).is_near(seconds_to_arrive, 0.1)
  for _ in 0..10 * 60 {
    expect caption(minga) == taking_the_ropes
    minga.tick(Settings { tide })
  }
}

test "oxen that a rising tide sends back up the far beach aren't said to be coming down" {
  var minga = left_alone_until(1, :launching)
  expect run_until(edit minga, Settings { tide: -1.3 }, now => now.help().teams == 3)
  from = copy minga.far.herd[0].feet.x
  minga.tick(Settings { tide: 1.3 })
  while minga.help().teams == 0 {
    expect caption(minga) == "The oxen are on their way up to shallower water, to pull from there."
    minga.tick(Settings { tide: 1.3 })
  }

  expect minga.far.herd[0].feet.x > from + 15 and caption(minga) == taking_the_ropes
}

test "whenever and wherever the tide is moved under the far shore's oxen, the caption is true" {
  set_time_limit(5m)
  before = Settings { teams: each(1, 6), tide: each(-1.3, 0.0, 1.3) }
  var minga = left_alone_until(1, :crossing)
  expect run_until(edit minga, before, now => now.stage == :climbing)
  for _ in 0..4 {
    for tide in [-1.3, -0.4, 0.4, 1.3] {
      var moved = copy minga
      watch_past(edit moved, Settings { ..before, tide: F32(tide) }, 15, expect_true_caption)
    }

    run_for(edit minga, before, 6)
  }
}

// The boats have let go off the far beach, and no oxen have been sent for.
fn left_in_the_shallows(tide: F32) -> Minga {
  var minga = left_alone_until(1, :crossing)
  expect run_until(edit minga, Settings { teams: 0, tide }, now => now.stage == :climbing)
  run_for(edit minga, copy minga.settings, 20)
  minga
}

test "a house that the flood carries back from the far beach isn't said to be held fast" {
  var minga = left_in_the_shallows(0)
  expect run_until(edit minga, Settings { teams: 0, tide: 1.3 }, now => now.house.speed() < -0.1)
  expect minga.house.water_share() == 1
  expect not caption(minga).contains("held fast")
}

test "a house that the neighbours can't wade out to isn't said to be up to them" {
  var minga = left_in_the_shallows(each(0.4, 1.3))
  for _ in 0..30 * 60 {
    minga.tick(copy minga.settings)
    expect minga.are_logs_lashed()
    expect caption(minga) == "The sea keeps the neighbours from the house. It needs oxen."
  }
}

// The settings are chosen in the channel, and left until the house has gone as far as it will.
fn hauled_in(seed: u16, settings: Settings) -> Minga {
  var minga = left_alone_until(seed, :crossing)
  expect run_until(edit minga, Settings { ..settings, boats: 2 }, now => now.stage == :climbing)
  run_for(edit minga, settings, 90)
  minga
}

test "the advice for a house that's aground in a swell doesn't come and go with the waves" {
  settings = Settings { rain: 1, teams: 1, tide: 0 }
  var minga = hauled_in(1, settings)

  // With the oxen's rests, the crests go on inching it along for about four minutes.
  run_for(edit minga, settings, 210)
  for _ in 0..30 * 60 {
    minga.tick(settings)
    expect caption(minga) == "The house is held fast. 2 ox teams would free it."
  }
}

// What the caption would say if the oxen were pulling.
fn without_rests(words: Str) -> Text {
  if words.starts_with("The oxen are resting.") or words.starts_with("The oxen stand easy") {
    return taking_the_ropes
  }

  words.replace(" The oxen are resting.", "")
}

// A house that the crests inch along may come to need one more team, but only once.
test "on any far beach and in any swell, the caption of a stalled house holds steady" (
  seed: u16,
  chosen: Meddling,
  tide: Notch,
) {
  set_time_limit(5m)
  settings = Meddling { ..chosen, tide, teams: chosen.teams % 4 }.settings()
  var minga = hauled_in(seed, settings), told = List<Text>()
  watch_past(edit minga, settings, 15, now => {
    if now.stalled > 2 {
      words = without_rests(caption(now))
      if told.last() != words { told.push(words) }
    }
  })

  expect told.size <= 2
}

fn is_of_the_slope(minga: Minga) -> Bool { caption(minga).starts_with("The slope does the work") }

// This is for every tick. `ticks_gone` counts from when the caption was last the slope's.
fn expect_slope_not_to_blink(minga: Minga, edit ticks_gone: Int) {
  if is_of_the_slope(minga) {
    expect ticks_gone == 0 or ticks_gone >= 3 * 60
    ticks_gone = 0
  } else {
    ticks_gone += 1
  }

  if ticks_gone <= 3 * 60 { expect_true_caption(minga) }
}

test "the slope's caption is shown on the hill, and never comes back within 3 s of going" {
  (seed, settings) = each((u16(4), Settings {}), (u16(1), Settings { teams: 6, spacing: 2.8 }))
  var minga = Minga(seed, settings), ticks_gone = 1000, shown_on_hill = 0
  while minga.stage == :hauling {
    minga.tick(settings)
    expect_slope_not_to_blink(minga, edit ticks_gone)
    if chapter(minga) == :hill and ticks_gone == 0 { shown_on_hill += 1 }
  }

  expect shown_on_hill > 5 * 60
}

test "whatever the viewer does, the slope's caption stays away for 3 s, with a true one in its place" (
  seed: u16,
  changes: Meddlings,
) {
  set_time_limit(5m)
  var minga = Minga(seed, Settings {}), ticks_gone = 1000
  watch_each_tick(
    edit minga,
    changes,
    4,
    (_, now) => expect_slope_not_to_blink(now, edit ticks_gone),
  )
}

test "oxen that are all on the ropes, and straining in the bog, aren't said to be taking them up" {
  settings = Settings { rain: 0.7, teams: 2, spacing: 1 }
  var minga = Minga(1, settings)
  expect run_until(edit minga, settings, now => {
    expect now.help().teams == 2 and caption(now) != "The oxen are taking up the ropes."
    now.order is :stand_easy(_)
  })

  expect chapter(minga) == :bog
}

// ## Oxen that have strained in vain

const three_would_free_it = "The house is held fast. 3 ox teams would free it."
const creeping = Settings { rain: 0.2, teams: 2, spacing: 1.4 }

test "two teams that only make the house creep stand easy, and from then on three are asked for" {
  (settings, first_easy, place, end) = each(
    (creeping, F32(309.6), F32(170.2), F32(450)),
    (Settings { rain: 0.4, teams: 2 }, F32(333.8), F32(170.5), F32(420)),
  )

  var minga = opened_and_set(settings, 0)
  while minga.order is not :stand_easy(_) { minga.tick(settings) }
  expect minga.sea.time.is_near(first_easy, 0.05) and minga.house.x().is_near(place, 0.05)
  while minga.sea.time < end {
    expect caption(minga) == three_would_free_it
    minga.tick(settings)
  }
}

test "the third team that's asked for has the ropes in 6 s, and the house is home at 364 s" {
  var minga = opened_and_set(creeping, 330)
  expect caption(minga) == three_would_free_it
  three = Settings { ..creeping, teams: 3 }
  minga.tick(three)
  while minga.help().teams < 3 {
    expect caption(minga) == "The oxen are taking up the ropes."
    minga.tick(three)
  }

  expect minga.sea.time.is_near(336, 0.5)
  while minga.stage != :home {
    expect teams_asked_for(minga) is none
    minga.tick(three)
  }

  expect minga.sea.time.is_near(364, 0.5)
}

test "the advice for a creeping house outlasts each change of settings that doesn't free it" {
  var minga = opened_and_set(creeping, 311)
  changed = each(
    Settings { ..creeping, teams: 1 },
    Settings { ..creeping, teams: 0 },
    Settings { ..creeping, boats: 3 },
    Settings { ..creeping, spacing: 1 },
    Settings { ..creeping, spacing: 2.8 },
    Settings { ..creeping, tide: -0.5 },
    Settings { ..creeping, rain: 0.3 },
  )

  for tick in 0..40 * 60 {
    minga.tick(if tick < 25 * 60 { changed } else { creeping })
    expect caption(minga) == three_would_free_it
  }
}

test "the advice goes when an ebb lets the porters unlash the logs, and the teams are then enough" {
  var minga = left_alone_until(1, :crossing)
  expect run_until(edit minga, Settings { tide: 0.4 }, now => now.order is :stand_easy(_))
  expect minga.are_logs_lashed() and teams_asked_for(minga) == 4

  expect run_until(edit minga, Settings { tide: -1.3 }, now => not now.are_logs_lashed())
  expect minga.is_resting() and minga.house.speed() == 0
  expect caption(minga) == "The oxen stand easy for a moment, and then they'll try again."
  expect will(minga, 11, has_moved_on)
}

fn has_moved_on(minga: Minga) -> Bool {
  minga.house.speed().abs() >= 0.02 or minga.stage is not :hauling | :climbing
}

// With no more changes, the advice stays up for 15 s, which is a strain and a rest. It can only go
// sooner if the house moves, or if the viewer has done something that's about to move it.
fn expect_advice_to_stay(edit minga: Minga, settings: Settings) {
  is_changed = settings != minga.settings
  for tick in 0..15 * 60 {
    minga.tick(settings)
    if has_moved_on(minga) { return }
    if tick % 10 != 0 or is_out_of_all_reach(minga) { continue }

    asked = teams_asked_for(minga) else {
      expect is_changed and will(minga, 30, has_moved_on)
      return
    }

    expect settings.teams < asked <= 6
  }
}

test "wherever the oxen strain in vain, enough teams are asked for until the house can move" (
  seed: u16,
  is_across: Bool,
  before: Meddling,
  after: Meddling,
) {
  set_time_limit(5m)

  // It's most often two teams that only just fail.
  settings = Settings { ..before.settings(), teams: if before.teams < 2 { 1 } else { 2 } }
  var minga = Minga(seed, settings)
  if is_across {
    ferrying = Settings { ..settings, teams: 6, boats: 3 }
    expect run_until(edit minga, ferrying, now => now.stage == :climbing)
  }

  while minga.order is not :stand_easy(_) or minga.help().teams < settings.teams {
    minga.tick(settings)
    if minga.stage is not :hauling | :climbing { return }
    expect minga.sea.time < 900
  }

  expect_advice_to_stay(edit minga, settings)
  if has_moved_on(minga) { return }

  var changed = copy minga
  expect_advice_to_stay(edit changed, Settings {
    ..after.settings(),
    teams: min(after.teams, settings.teams),
  })

  expect_advice_to_work(edit minga, Settings { ..settings, teams: after.teams % 2 }, 0)
}

// ## A house that's aground on the tow

const boats_coming = "The boats are coming to take the ropes."
const needing_boats = "The house is going nowhere. It needs more boats."
const aground_in_showers = Settings { rain: 0.7, boats: 1, tide: -0.3 }

test "one boat that can't move the house is never said to be coming, and more are asked for" {
  var minga = opened_and_set(aground_in_showers, 122)
  expect minga.house.x().is_near(84.6, 0.1)
  while minga.sea.time < 190 {
    expect caption(minga) == needing_boats
    minga.tick(aground_in_showers)
  }
}

test "a second boat is coming until it has its line, and then no more are asked for" {
  var minga = opened_and_set(aground_in_showers, 140)
  two = Settings { ..aground_in_showers, boats: 2 }
  minga.tick(two)
  while minga.help().boats < 2 {
    expect caption(minga) == boats_coming
    minga.tick(two)
  }

  expect minga.sea.time.is_near(143, 0.5)
  while minga.sea.time < 190 {
    expect caption(minga) != boats_coming and caption(minga) != needing_boats
    minga.tick(two)
  }

  expect minga.house.x() > 100
}

test "where the crests inch the house along, more boats are asked for whenever it's been still 2 s" {
  settings = Settings { rain: 1, teams: 4, boats: 1, tide: -0.2 }
  var minga = opened_and_set(settings, 120), ticks_still = 0
  while minga.sea.time < 190 {
    minga.tick(settings)
    ticks_still = if minga.house.speed().abs() < 0.02 { ticks_still + 1 } else { 0 }
    expect caption(minga) != boats_coming
    if ticks_still > 2 * 60 { expect caption(minga) == needing_boats }
  }

  expect minga.house.x().is_near(88.8, 0.2)
}

test "no more boats are asked for while one that's only just enough gets the house going" {
  settings = Settings { rain: 0, teams: 6, boats: 1, spacing: 1, tide: 0 }
  var minga = Minga(47_513, settings)
  expect run_until(edit minga, settings, now => now.help().boats == 1)
  expect minga.stalled > 2
  while minga.house.is_still() {
    expect caption(minga) == "The sea will come no closer, so the boats have to fetch the house."
    minga.tick(settings)
  }
}

test "wherever a tow grounds, in any swell, the caption is true and holds while the house is still" (
  seed: u16,
  chosen: Meddling,
  tide_tenths: Notch,
) {
  set_time_limit(5m)
  settings = Settings { ..chosen.settings(), boats: 1, tide: -F32(tide_tenths) / 10 }
  var minga = Minga(seed, settings), told = List<Text>()
  expect run_until(edit minga, Settings { ..settings, teams: 6 }, now => now.stage == :launching)
  end = minga.sea.time + 60
  expect run_until(edit minga, settings, now => {
    expect_true_caption(now)
    if now.stalled <= 2 {
      told.clear()
    } else if now.help().boats == 1 and told.last() != caption(now) {
      told.push(caption(now))
    }

    expect told.size <= 1
    now.sea.time > end or now.house.water_share() == 1
  })
}
