// The oxen's breath and their rests, over whole journeys.
import ../rules/breath
import ./journeys {
  Meddlings, at_first_halt, is_pulling, left_alone_until, look_at_tick, make_changes, run_for,
  standing_easy, ticks_until, watch_each_tick,
}
import ./minga { Minga, Settings, Stage }
import ./story { caption }

const at_rest = "The oxen are resting. The drovers water them while they get their breath back."
const one_team = Settings { teams: 1 }
const two_would_free_it = "The house is held fast. 2 ox teams would free it."

// ## Breath

fn breaths(minga: Minga) -> List<F32> {
  (minga.near.herd + minga.far.herd).map(team => breath.points(team.breath))
}

// Goes on to a stage, and returns the lowest breath that any team had on the way.
fn lowest_until(edit minga: Minga, stage: Stage) -> F32 {
  var lowest: F32 = 100
  while minga.stage != stage {
    expect minga.sea.time < 600
    minga.tick(copy minga.settings)
    lowest = min(lowest, breaths(minga).min() else lowest)
  }

  lowest
}

test "every team starts with its full breath" {
  expect breaths(Minga(1, Settings {})) == List.filled(12, F32(100))
}

test "left alone, breath falls no lower than about 87 on the near shore" {
  var minga = Minga(1, Settings {})
  expect lowest_until(edit minga, :launching).is_near(87, 1)
}

test "with four teams, breath falls to about 62 on the far climb, and the curanto is at 262 s" {
  var minga = Minga(1, Settings { teams: 4 })
  expect lowest_until(edit minga, :climbing) > 87
  expect lowest_until(edit minga, :home).is_near(62, 1)
  expect minga.sea.time.round() == 262
}

test "in showers, logs 1 m apart keep breath at about 39 or more on the near shore" {
  var minga = Minga(1, Settings { rain: 0.7, spacing: 1 })
  expect lowest_until(edit minga, :launching).is_near(39, 1)
}

// Works out one tick's breath in plain numbers, from the forces and from who has hold.
fn expect_breath_by_the_rule(before: Minga, after: Minga) {
  herd = after.near.herd + after.far.herd
  most = 12_500 * herd.count(team => team.is_hitched)
    + 25_000 * after.fleet.count(boat => boat.is_towing)
    + 800 * (after.near.folk + after.far.folk).count(one => one.doing == :heaving)
  (had, has) = (breaths(before), breaths(after))
  for number, team in herd {
    effort = if team.is_hitched { 100 * F32(after.house.forces.pull) / F32(most) } else { 0 }
    expect has[number].is_near((had[number] + (40 - effort) / 5 / 60).clamp(0, 100), 0.0001)
  }
}

test "whatever the viewer does, each team's breath follows its effort at every tick" (
  seed: u16,
  is_across: Bool,
  changes: Meddlings,
) {
  set_time_limit(5m)
  var minga = left_alone_until(seed, if is_across { :climbing } else { :hauling })
  watch_each_tick(edit minga, changes, 4, expect_breath_by_the_rule)
}

// ## Halts

fn two_seconds_into_the_halt() -> Minga {
  var minga = at_first_halt(Settings {})
  for _ in 1..120 { minga.tick(Settings {}) }
  minga
}

test "left alone, there's one halt of 12.5 s, at about 248 s and 174 m" {
  var minga = at_first_halt(Settings {})
  expect minga.sea.time.is_near(248, 0.5) and minga.house.x().is_near(174, 0.5)
  stopped_at = minga.house.x()
  ticks = ticks_until(edit minga, Settings {}, now => {
    if not now.is_halted() { return true }

    expect now.house.forces.pull == 0 and now.help().teams == 3 and caption(now) == at_rest
    expect now.house.x().is_near(stopped_at, 0.05)
    false
  })

  expect ticks == 750
  _ = ticks_until(edit minga, Settings {}, now => now.is_resting() or now.stage == :home)
  expect minga.stage == :home
}

test "in showers there's a halt in the bog, at about 57 s and 58 m" {
  minga = at_first_halt(Settings { rain: 0.7 })
  expect minga.sea.time.is_near(57, 0.5) and minga.house.x().is_near(58, 0.5)
  expect story.chapter(minga) == :bog
}

test "with no teams set a halt ends, and those that are called back have only what they've regained" {
  var minga = two_seconds_into_the_halt()
  minga.tick(Settings { teams: 0 })
  expect not minga.is_halted()

  for _ in 1..180 { minga.tick(Settings { teams: 0 }) }
  minga.tick(Settings {})
  expect not minga.is_halted()
  expect breaths(minga)[6..9].all(left => left.is_near(40, 1))
  expect breaths(minga)[9..] == [100, 100, 100]
}

test "teams that are added in a halt walk up, and nobody pulls until it has lasted 12.5 s" {
  var minga = two_seconds_into_the_halt()
  for _ in 120..750 {
    minga.tick(Settings { teams: 6 })
    expect minga.is_halted() and minga.house.forces.pull == 0
  }

  expect minga.help().teams == 6
  stopped_at = minga.house.x()
  minga.tick(Settings { teams: 6 })
  expect minga.house.forces.pull > 0
  run_for(edit minga, Settings { teams: 6 }, 3)
  expect minga.house.x() > stopped_at + 1
}

test "a halt ends a shout, and no other can be called until it's over" {
  var minga = Minga(1, Settings {})
  _ = ticks_until(
    edit minga,
    Settings {},
    now => now.lowest_breath() is some(left) and left < 3 * breath.point,
  )
  minga.call_heave()
  expect ticks_until(edit minga, Settings {}, now => now.is_halted()) < 4 * 60
  while minga.is_halted() {
    expect minga.help().neighbours == 0
    minga.call_heave()
    minga.tick(Settings {})
  }

  run_for(edit minga, Settings {}, 2)
  expect minga.help().neighbours == 0
}

test "a halt ends when a rising tide hands the house to the boats" {
  settings = Settings { rain: 1, teams: 4 }
  var minga = Minga(3, settings)
  _ = ticks_until(edit minga, settings, now => now.is_halted())
  expect minga.stage == :hauling
  minga.tick(Settings { ..settings, tide: 1.3 })
  expect minga.stage == :launching and not minga.is_halted()
}

// ## Standing easy

fn easy_with_full_breath() -> Minga {
  var minga = standing_easy()
  run_for(edit minga, one_team, 7)
  expect breaths(minga)[0] == 100 and not is_pulling(minga)
  minga
}

test "one team in the bog pulls for 4 s and stands easy for 10 s, and the advice stays up" {
  var minga = Minga(1, one_team), turns: List<Int> = [0], left = List<F32>()
  run_for(edit minga, one_team, 100)
  expect minga.house.x().is_near(52, 0.5) and not is_pulling(minga)
  for _ in 0..100 * 60 {
    was_pulling = is_pulling(minga)
    minga.tick(one_team)
    if is_pulling(minga) != was_pulling { turns.push(0) }
    turns[turns.size - 1] += 1
    left.push(breaths(minga)[0])
    expect caption(minga) == two_would_free_it
  }

  expect turns.size >= 14
  for at in 1..turns.size - 1 {
    expect turns[at] == (if at % 2 == 1 { 240 } else { 600 })
  }

  expect left.min() == 52 and left.max() == 100
}

test "at Heave! a team that stands easy pulls at once, eight push, and the house goes 3 m" {
  var minga = easy_with_full_breath()
  stuck_at = minga.house.x()
  minga.call_heave()
  for tick in 0..8 * 60 - 1 {
    minga.tick(one_team)
    expect is_pulling(minga)
    if tick >= 120 { expect minga.help().neighbours == 8 }
  }

  expect minga.house.x() >= stuck_at + 3
}

test "a team that stands easy pulls as soon as a second has the ropes, and the house moves" {
  var minga = standing_easy()
  stuck_at = minga.house.x()
  ticks = ticks_until(edit minga, Settings { teams: 2 }, now => {
    expect is_pulling(now) == (now.help().teams == 2)
    is_pulling(now)
  })

  expect ticks < 5 * 60
  run_for(edit minga, Settings { teams: 2 }, 4)
  expect minga.house.x() > stuck_at + 1
}

test "they keep trying while a shout lasts, and stand easy once it's over" {
  var minga = standing_easy()
  soaked = Settings { teams: 1, rain: 1 }
  run_for(edit minga, soaked, 35)
  expect breaths(minga)[0] == 100 and not is_pulling(minga)
  minga.call_heave()
  minga.tick(soaked)
  expect 479 <= ticks_until(edit minga, soaked, now => not is_pulling(now)) <= 480
  expect minga.stall.ticks >= 8 * 60 and not minga.is_halted()
  expect ticks_until(edit minga, soaked, is_pulling) == 600
}

test "a shout can run a stuck team into a halt, and the advice stays up through that too" {
  var minga = standing_easy()
  soaked = Settings { teams: 1, rain: 1 }
  run_for(edit minga, soaked, 29)
  minga.call_heave()
  _ = ticks_until(edit minga, soaked, now => now.is_halted())
  advice = "The house is held fast. 3 ox teams would free it."
  ticks = ticks_until(edit minga, soaked, now => {
    expect caption(now) == advice + (if now.is_halted() { " The oxen are resting." } else { "" })
    is_pulling(now)
  })

  expect ticks == 750
  expect ticks_until(edit minga, soaked, now => not is_pulling(now)) == 240
}

test "a house that's only halted isn't said to be held fast, even if too few teams are left" {
  var minga = two_seconds_into_the_halt()
  while minga.is_halted() {
    expect caption(minga) == at_rest
    minga.tick(one_team)
  }

  run_for(edit minga, one_team, 2.5)
  expect caption(minga) == two_would_free_it
}

test "if the teams that stand easy have become enough, the caption says that they'll try again" {
  settings = Settings { teams: 2, spacing: 2.8, rain: 0.5 }
  var minga = Minga(1, settings)
  _ = ticks_until(edit minga, settings, now => now.is_resting() and not now.is_halted())
  run_for(edit minga, Settings { ..settings, rain: 0 }, 9)
  expect caption(minga) == "The oxen stand easy for a moment, and then they'll try again."
}

// ## What the panel is given

test "the effort that's shown is the last second's, and the breath is the lowest on the ropes" {
  var minga = standing_easy()
  for _ in 1..30 { minga.tick(one_team) }
  expect minga.average_effort() == breath.flat_out / 2
  for _ in 0..30 { minga.tick(one_team) }
  expect minga.average_effort() == 0

  _ = ticks_until(edit minga, Settings { teams: 2 }, now => now.help().teams == 2)
  expect minga.lowest_breath() == minga.near.herd[0].breath
  expect breaths(minga)[0] < breaths(minga)[1]

  minga.tick(Settings { teams: 0 })
  expect minga.lowest_breath() is none and minga.average_effort() == 0
}

// ## Any journey

// Stopwatches, in ticks, that someone might keep by looking on.
data Onlooker { strained: Int = 0, easy: Int = 0, halted: Int = 0, shout_left: Int = 0 }

fn Onlooker.expect_rests_on_time(edit self, before: Minga, after: Minga) {
  @halted = if after.is_halted() { @halted + 1 } else { 0 }
  expect @halted <= 750

  // A shout's last tick is left open.
  @shout_left = if after.is_halted() { 0 } else { max(@shout_left - 1, -1) }
  is_easy = after.is_resting() and not after.is_halted()
  is_cut_short =
    after.is_halted() or after.help().teams == 0 or after.help().teams > before.help().teams
  if is_cut_short or @shout_left > 0 {
    expect not is_easy
  } else if @shout_left < 0 {
    expect is_easy == (@strained >= 4 * 60 or 0 < @easy < 10 * 60)
  }

  @easy = if is_easy { @easy + 1 } else { 0 }
  if is_cut_short { @strained = 0 }
  is_straining = after.help().teams > 0 and is_pulling(after) and after.house.speed().abs() < 0.02
  @strained = if is_straining { @strained + 1 } else { 0 }
}

fn is_held_fast(minga: Minga) -> Bool { caption(minga).starts_with("The house is held fast.") }

// The advice may also go because the ground has dried or the flood has come, so it's only followed
// into a rest and out of it.
fn expect_advice_to_carry_over(before: Minga, after: Minga) {
  if before.is_resting() == after.is_resting() or before.settings != after.settings { return }

  if is_held_fast(before) and after.house.is_still() and after.house.lift == 0 {
    expect is_held_fast(after)
  }

  if after.is_halted() and not before.house.is_still() { expect not is_held_fast(after) }
}

test "whatever the viewer does, rests come and go on time, and the advice carries over them" (
  seed: u16,
  is_across: Bool,
  changes: Meddlings,
) {
  set_time_limit(5m)
  var minga = left_alone_until(seed, if is_across { :climbing } else { :hauling })
  var onlooker = Onlooker {}
  make_changes(edit minga, changes, (edit changed, change) => {
    // Few teams make for many rests.
    settings = Settings { ..change.settings(), teams: change.teams % 4 }
    if change.heaves and not changed.is_halted() { onlooker.shout_left = 8 * 60 }
    for _ in 0..change.spells() * 7 * 60 {
      look_at_tick(edit changed, settings, (before, after) => {
        onlooker.expect_rests_on_time(before, after)
        expect_advice_to_carry_over(before, after)
      })
    }
  })
}
