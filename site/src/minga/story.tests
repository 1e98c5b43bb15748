// The chapters and the captions. The advice for a stalled house is tested in stall.tests.
import ./journeys {
  Meddlings, left_alone_until, opened_and_set, run_for, run_to, run_until, watch_each_tick,
  watch_journey, watch_past,
}
import ./meanings { expect_true_caption, teams_asked_for }
import ./minga { Stage }

const on_their_way = "The oxen are on their way down to take the ropes."
const taking_the_ropes = "The far shore's oxen and neighbours take the ropes for the last climb."

// From the next tick on, the captions are these and no others, each from its time to within 0.1 s.
// The last is followed for a second.
fn expect_captions(edit minga: Minga, settings: Settings, expected: [(F32, Str)]) {
  var told = List<(F32, Text)>()
  while minga.sea.time < expected[expected.size - 1].0 + 1 {
    minga.tick(settings)
    words = caption(minga)
    if told.is_empty() or told[told.size - 1].1 != words { told.push((minga.sea.time, words)) }
  }

  expect told.size == expected.size
  for at, (time, words) in expected { expect told[at].1 == words and told[at].0.is_near(time, 0.1) }
}

// ## The chapters come in order, whether they're watched or skipped

test "left alone, each chapter comes once, and the curanto begins after about 281 seconds" {
  var minga = Minga(1, Settings {}), chapters: List<Chapter> = [:hill], seconds: List<F32> = [0]
  while minga.stage != :home and minga.sea.time < 300 {
    minga.tick(Settings {})
    if chapters.last() != chapter(minga) {
      chapters.push(chapter(minga))
      seconds.push(minga.sea.time.round())
    }
  }

  expect chapters == Chapter.all
  expect seconds == [0, 38, 62, 95, 134, 184, 218, 281]
  expect minga.sea.time.is_near(281, 0.5)
}

test "left alone, a minga is told in these words" {
  var minga = Minga(1, Settings {}), told = List<Text>()
  expect run_until(edit minga, Settings {}, now => {
    opening = caption(now).split(' ').list()[..4].join(" ")
    if not told.has(opening) { told.push(opening) }
    now.stage == :home
  })

  expect told == [
    "The golden light is", "The slope does the", "Logs sink in wet", "The oxen take the",
    "The oxen go up", "The water takes up", "The sea carries the", "The tide goes out,",
    "The oxen are on", "The far shore's oxen", "The oxen are resting.", "Nobody is paid for",
  ]
}

test "skipping ahead visits every chapter, and ends up just where watching would" {
  var skipped = Minga(1, Settings {}), watched = Minga(1, Settings {})
  for expected in Chapter.all {
    expect chapter(skipped) == expected
    skip_ahead(edit skipped, Settings {})
  }

  while watched.stage != :home { watched.tick(Settings {}) }
  expect skipped == watched
}

test "with one team a skip stops as the bog begins, and the next gives up after two minutes" {
  settings = Settings { teams: 1 }
  var minga = Minga(1, Settings {})
  skip_ahead(edit minga, settings)
  expect chapter(minga) == :bog and minga.sea.time.is_near(44.2, 0.05)

  from = copy minga.sea.time
  skip_ahead(edit minga, settings)
  expect (minga.sea.time - from).is_near(120, 0.001) and minga.house.x().is_near(52, 0.05)
  expect caption(minga) == "The house is held fast. 2 ox teams would free it."
}

// ## Every caption is true

test "whatever the viewer does, every caption is true" (
  seed: u16,
  from: Stage,
  changes: Meddlings,
) {
  set_time_limit(5m)
  watch_journey(seed, from, changes, expect_true_caption)
}

test "wherever the oxen and boats are sent away and called back, the caption is true at every tick" {
  set_time_limit(5m)
  settings = Settings { rain: each(0.0, 1.0), teams: 6, boats: 3, tide: each(none, -1.3, 0.6) }
  var minga = Minga(1, settings)
  while minga.stage != :home {
    expect minga.sea.time < 600
    var left = copy minga
    for tick in 0..900 {
      left.tick(if tick < 300 { Settings { ..settings, teams: 0, boats: 0 } } else { settings })
      expect_true_caption(left)
    }

    run_for(edit minga, settings, 8)
  }
}

test "oxen that are all on the ropes, and straining in the bog, aren't said to be taking them up" {
  settings = Settings { rain: 0.7, teams: 2, spacing: 1 }
  var minga = Minga(1, settings)
  expect run_until(edit minga, settings, now => {
    expect now.help().teams == 2 and caption(now) != "The oxen are taking up the ropes."
    now.order is :stand_easy(_)
  })

  expect chapter(minga) == :bog
}

// ## The tide is said to go the way that it does

test "a tide that's dragged down in the flood hands the house back, and leaves it to the boats" {
  var minga = opened_and_set(Settings {}, 105)
  expect_captions(edit minga, Settings { tide: -1.3 }, [
    (105, "The tide goes out, and hands the house back to the ground."),
    (107.5, "The tide goes out, and leaves the house on the sand."),
    (113.8, "The sea will come no closer, so the boats have to fetch the house."),
  ])
}

test "whatever the viewer does, the caption has the tide going the way that it is" (
  seed: u16,
  is_across: Bool,
  changes: Meddlings,
) {
  set_time_limit(5m)
  var minga = left_alone_until(seed, if is_across { :landing } else { :launching })
  run_for(edit minga, Settings {}, 15)
  var words = caption(minga), level_when_said = minga.sea.level
  watch_each_tick(edit minga, changes, 2, (before, now) => {
    if caption(now) != words { (words, level_when_said) = (caption(now), now.sea.level) }

    // The last few centimeters of a tide count as slack water.
    rise = now.sea.level - level_when_said
    if words.contains("goes out") { expect rise <= 0 and now.is_tide_turning() }
    if words.contains("coming in") { expect rise >= 0 and now.is_tide_turning() }
    if words.contains("takes up the load") { expect rise > -0.06 }
    if chapter(now) == :ebb and now.sea.level > before.sea.level and now.is_tide_turning() {
      expect words.contains("coming in")
    }
  })
}

// ## With no teams set, no oxen are promised

// The boats have let go off the far beach, and no oxen have been sent for.
fn left_in_the_shallows(tide: F32) -> Minga {
  var minga = left_alone_until(1, :crossing)
  expect run_until(edit minga, Settings { teams: 0, tide }, now => now.stage == :climbing)
  run_for(edit minga, copy minga.settings, 20)
  minga
}

test "with no ox teams, the caption doesn't say that oxen take the house, on either shore" {
  var minga = Minga(1, Settings {})
  place = each(Chapter.beach, :far_shore)
  expect run_until(
    edit minga,
    Settings {},
    now => chapter(now) == place and now.house.speed() > 0.5,
  )
  minga.tick(Settings { teams: 0 })
  expect caption(minga) == "With no oxen on the ropes, it's up to the slope and the neighbours."
}

test "with no ox teams, a house that creeps to a halt at the foot of the hill isn't promised any" {
  var minga = Minga(1, Settings {})
  run_for(edit minga, Settings {}, 15)
  for _ in 0..3600 {
    minga.tick(Settings { teams: 0 })
    expect_true_caption(minga)
  }

  // As the ground dries, the slope starts it again, too slowly to be seen.
  expect teams_asked_for(minga) == 1
  expect run_until(edit minga, Settings { teams: 0, rain: 0 }, now => now.house.speed() > 0)
  expect minga.stall.ticks > 2 * 60
  expect caption(minga) == "With no oxen on the ropes, it's up to the slope and the neighbours."
}

test "a house that the flood carries back from the far beach isn't said to be held fast" {
  var minga = left_in_the_shallows(0)
  expect run_until(edit minga, Settings { teams: 0, tide: 1.3 }, now => now.house.speed() < -0.1)
  expect minga.house.water_share() == 1
  expect not caption(minga).contains("held fast")
}

test "a house that the neighbours can't wade out to isn't said to be up to them" {
  var minga = left_in_the_shallows(each(0.4, 1.3))
  for _ in 0..30 * 60 {
    minga.tick(copy minga.settings)
    expect minga.are_logs_lashed()
    expect caption(minga) == "The sea keeps the neighbours from the house. It needs oxen."
  }
}

// ## The far shore's oxen are on their way until they have the ropes

test "the far shore opens with the oxen on their way, and tells of the climb once they have ropes" {
  tide: F32? = each(-1.3, none)
  seconds_to_arrive: F32 = if tide is none { 6 } else { 15.4 }
  var minga = Minga(1, Settings {})
  for _ in 0..100 * 60 { minga.tick(Settings {}) }
  while chapter(minga) != :far_shore { minga.tick(Settings { tide }) }

  opened = copy minga.sea.time
  while minga.help().teams == 0 {
    expect caption(minga) == on_their_way
    minga.tick(Settings { tide })
  }

  expect (minga.sea.time - opened).is_near(seconds_to_arrive, 0.1)
  for _ in 0..10 * 60 {
    expect caption(minga) == taking_the_ropes
    minga.tick(Settings { tide })
  }
}

test "at 245 s the far shore's oxen have the last climb, and no caption ever calls them fresh" {
  var minga = Minga(1, Settings {})
  for tick in 1..=290 * 60 {
    minga.tick(Settings {})
    expect not caption(minga).lower_ascii().contains("fresh")
    if tick == 245 * 60 { expect caption(minga) == taking_the_ropes }
  }

  expect minga.stage == :home
}

test "oxen that a rising tide sends back up the far beach aren't said to be coming down" {
  var minga = left_alone_until(1, :launching)
  expect run_until(edit minga, Settings { tide: -1.3 }, now => now.help().teams == 3)
  from = copy minga.far.herd[0].feet.x
  minga.tick(Settings { tide: 1.3 })
  while minga.help().teams == 0 {
    expect caption(minga) == "The oxen are on their way up to shallower water, to pull from there."
    minga.tick(Settings { tide: 1.3 })
  }

  expect minga.far.herd[0].feet.x > from + 15 and caption(minga) == taking_the_ropes
}

test "oxen that a rising tide sends up the far beach in a halt finish resting before they pull" {
  var minga = opened_and_set(Settings {}, 100)
  run_to(edit minga, Settings { tide: -1.3 }, 208)
  expect minga.is_halted() and minga.house.x().is_near(145.4, 0.05)
  expect caption(minga) == "The house is held fast. 4 ox teams would free it. The oxen are resting."
  expect_captions(edit minga, Settings { tide: 1.3 }, [
    (208, "The house is held fast. 4 ox teams would free it. The oxen are resting."),
    (
      211.1,
      "The oxen are on their way up to shallower water, to pull from there. They'll finish resting first.",
    ),
    (214.7, "The oxen are resting. The drovers water them while they get their breath back."),
    (218, "The far shore's oxen and neighbours take the ropes for the last climb."),
  ])
}

test "whenever and wherever the tide is moved under the far shore's oxen, the caption is true" {
  set_time_limit(5m)
  before = Settings { teams: each(1, 6), tide: each(-1.3, 0.0, 1.3) }
  var minga = left_alone_until(1, :crossing)
  expect run_until(edit minga, before, now => now.stage == :climbing)
  for _ in 0..4 {
    for tide in [-1.3, -0.4, 0.4, 1.3] {
      var moved = copy minga
      watch_past(edit moved, Settings { ..before, tide: F32(tide) }, 15, expect_true_caption)
    }

    run_for(edit minga, before, 6)
  }
}

// ## The slope's caption doesn't blink

fn is_of_the_slope(minga: Minga) -> Bool { caption(minga).starts_with("The slope does the work") }

// This is for every tick. `ticks_gone` counts from when the caption was last the slope's.
fn expect_slope_not_to_blink(minga: Minga, edit ticks_gone: Int) {
  if is_of_the_slope(minga) {
    expect ticks_gone == 0 or ticks_gone >= 3 * 60
    ticks_gone = 0
  } else {
    ticks_gone += 1
  }

  if ticks_gone <= 3 * 60 { expect_true_caption(minga) }
}

test "the slope's caption is shown on the hill, and never comes back within 3 s of going" {
  (seed, settings) = each((u16(4), Settings {}), (u16(1), Settings { teams: 6, spacing: 2.8 }))
  var minga = Minga(seed, settings), ticks_gone = 1000, shown_on_hill = 0
  while minga.stage == :hauling {
    minga.tick(settings)
    expect_slope_not_to_blink(minga, edit ticks_gone)
    if chapter(minga) == :hill and ticks_gone == 0 { shown_on_hill += 1 }
  }

  expect shown_on_hill > 5 * 60
}

test "whatever the viewer does, the slope's caption stays away for 3 s, with a true one in its place" (
  seed: u16,
  changes: Meddlings,
) {
  set_time_limit(5m)
  var minga = Minga(seed, Settings {}), ticks_gone = 1000
  watch_each_tick(
    edit minga,
    changes,
    4,
    (_, now) => expect_slope_not_to_blink(now, edit ticks_gone),
  )
}
