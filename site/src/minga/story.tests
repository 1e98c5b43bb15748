import ../rules/haul { Teams }
import ./minga { Meddling, Meddlings, Stage, meddled, run_for, run_until }

test "skipping ahead visits every chapter, and ends up just where watching would" {
  var skipped = Minga(1, Settings {}), watched = Minga(1, Settings {})
  for expected in Chapter.all {
    expect chapter(skipped) == expected
    skip_ahead(edit skipped, Settings {})
  }

  while watched.stage != :home { watched.tick(Settings {}) }
  expect skipped == watched
}

test "skipping can't get a house out of the mud, but the teams that the caption asks for can" {
  settings = Settings { teams: 1, rain: 1 }
  var minga = Minga(1, settings)
  for _ in 0..4 { skip_ahead(edit minga, settings) }
  expect caption(minga) == "The house is held fast. 2 ox teams would free it."

  stuck_at = minga.house.x()
  for _ in 0..900 { minga.tick(Settings { ..settings, teams: 2 }) }
  expect minga.house.x() > stuck_at + 1
}

test "with the tide high, the four teams that the caption asks for free the house" {
  settings = Settings { rain: 1, tide: 1.3, boats: 0 }
  var minga = Minga(3, settings)
  for _ in 0..2 { skip_ahead(edit minga, settings) }
  expect caption(minga) == "The house is held fast. 4 ox teams would free it."

  stuck_at = minga.house.x()
  for _ in 0..1800 { minga.tick(Settings { ..settings, teams: 4 }) }
  expect minga.house.x() > stuck_at + 1
}

test "left alone, each chapter comes once, and the curanto begins after about 268 seconds" {
  var minga = Minga(1, Settings {}), chapters: List<Chapter> = [:hill]
  while minga.stage != :home and minga.sea.time < 300 {
    minga.tick(Settings {})
    if chapters.last() != chapter(minga) { chapters.push(chapter(minga)) }
  }

  expect chapters == Chapter.all
  expect minga.sea.time.is_near(268, 10)
}

fn teams_asked_for(minga: Minga) -> Int? {
  words = caption(minga)
  (try words.strip_prefix("The house is held fast. ")).cut(' ').0.to_int()
}

// The house may never stick, so this gives up after a while.
fn wait_for_advice(edit minga: Minga, settings: Settings) {
  patience = minga.sea.time + 90
  expect run_until(edit minga, settings, now => {
    now.sea.time > patience or (now.settings == settings and teams_asked_for(now) is not none)
  })
}

fn expect_advice_to_work(edit minga: Minga, settings: Settings, at_least: Teams) {
  wait_for_advice(edit minga, settings)
  asked = teams_asked_for(minga) else return
  (stuck_at, since) = (minga.house.x(), copy minga.sea.time)
  expect run_until(edit minga, Settings { ..settings, teams: max(asked, at_least) }, now => {
    expect now.sea.time - since < 30
    now.house.x() > stuck_at and now.house.speed() > 0 and now.help().teams > 0
  })
}

test "the caption's teams are enough after the rain has soaked in" {
  var minga = Minga(1, Settings { teams: 2, spacing: 2.8 })
  run_for(edit minga, copy minga.settings, 120)
  expect teams_asked_for(minga) == 3
  expect_advice_to_work(edit minga, Settings { ..minga.settings, rain: 1 }, 0)
}

test "the caption's teams are enough after the tide has gone out" {
  var minga = Minga(1, Settings {})
  expect run_until(edit minga, Settings { tide: 1.3 }, now => now.stage == :climbing)
  expect run_until(edit minga, Settings { tide: 1.3, teams: 1 }, now => now.stalled > 20)
  expect minga.house.water_share() > 0.5
  run_for(edit minga, Settings { tide: 0, teams: 1 }, 2)
  expect_advice_to_work(edit minga, copy minga.settings, 0)
}

test "whatever the viewer has done, the teams that the caption asks for move the house" (
  seed: u16,
  from: Stage,
  changes: Meddlings,
  at_least: Teams,
) {
  set_time_limit(5m)
  var minga = meddled(seed, from, changes[1..])
  settings = changes[0].begin(edit minga)
  expect_advice_to_work(edit minga, settings, at_least)
}

test "whatever changes while the house is stuck, the caption still asks for enough teams" (
  seed: u16,
  is_across: Bool,
  before: Meddling,
  after: Meddling,
) {
  set_time_limit(5m)
  var minga = Minga(seed, Settings {})
  ferrying = Settings { ..before.settings(), teams: 6, boats: 3 }
  if is_across {
    expect run_until(edit minga, ferrying, now => now.stage == :climbing)
  }

  few = before.teams % 3
  wait_for_advice(edit minga, Settings { ..before.settings(), teams: few })
  changed = Settings { ..after.begin(edit minga), teams: few }
  for _ in 0..=after.wait {
    var advised = copy minga
    expect_advice_to_work(edit advised, changed, 0)
    run_for(edit minga, changed, 1)
  }
}

test "whatever the viewer does, the caption has the tide going the way that it is" (
  seed: u16,
  is_across: Bool,
  changes: Meddlings,
) {
  set_time_limit(5m)
  var minga = meddled(seed, if is_across { :landing } else { :launching }, [])
  run_for(edit minga, Settings {}, 15)
  var words = caption(minga), level_when_said = minga.sea.level
  for change in changes {
    settings = change.begin(edit minga)
    for _ in 0..(change.wait + 1) * 120 {
      level = copy minga.sea.level
      minga.tick(settings)
      if caption(minga) != words { (words, level_when_said) = (caption(minga), minga.sea.level) }

      // The last few centimeters of a tide count as slack water.
      rise = minga.sea.level - level_when_said
      if words.contains("goes out") { expect rise <= 0 and minga.is_tide_turning() }
      if words.contains("coming in") { expect rise >= 0 and minga.is_tide_turning() }
      if words.contains("takes up the load") { expect rise > -0.06 }
      if chapter(minga) == :ebb and minga.sea.level > level and minga.is_tide_turning() {
        expect words.contains("coming in")
      }
    }
  }
}
