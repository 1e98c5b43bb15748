// Helpers for the tests that follow a journey: how to go on with one, where to begin, and how a
// viewer meddles with it.
import shading { mix }
import ../land/coast
import ../land/sea { high_water, low_water }
import ../rules/haul { Boats, Teams }
import ./minga { Minga, Settings, Stage }

// ## Going on

// Runs until the minga has done something, or ten minutes are up. On the way it checks all that has
// to be true at every moment.
pub fn run_until(edit minga: Minga, settings: Settings, is_done: fn(Minga) -> Bool) -> Bool {
  for _ in 0..3600 {
    if is_done(minga) { return true }
    for _ in 0..10 { minga.tick(settings) }
    expect_all_well(minga)
  }

  false
}

pub fn run_for(edit minga: Minga, settings: Settings, seconds: F32) {
  end = minga.sea.time + seconds
  expect run_until(edit minga, settings, now => now.sea.time >= end)
}

// Goes on to the first tick that's this many seconds from the start.
pub fn run_to(edit minga: Minga, settings: Settings, seconds: F32) {
  while minga.sea.time < seconds { minga.tick(settings) }
}

// Goes on a tick at a time, and returns how many that took.
pub fn ticks_until(edit minga: Minga, settings: Settings, is_done: fn(Minga) -> Bool) -> Int {
  var ticks = 0
  while not is_done(minga) {
    expect ticks < 600 * 60
    minga.tick(settings)
    ticks += 1
  }

  ticks
}

// Goes on by one tick. `look` is given the minga from before it and after it.
pub fn look_at_tick(edit minga: Minga, settings: Settings, look: fn(Minga, Minga)) {
  before = copy minga
  minga.tick(settings)
  look(before, minga)
}

// Looks six times a second, up to the first look that's more than this many seconds on.
pub fn watch_past(edit minga: Minga, settings: Settings, seconds: F32, look: fn(Minga)) {
  end = minga.sea.time + seconds
  expect run_until(edit minga, settings, now => {
    look(now)
    now.sea.time > end
  })
}

// Whether something happens within so many seconds, if the viewer does nothing more.
pub fn will(minga: Minga, seconds: Int, happens: fn(Minga) -> Bool) -> Bool {
  var later = copy minga
  for _ in 0..seconds * 60 {
    if happens(later) { return true }
    later.tick(minga.settings)
  }

  false
}

// ## What's true at every moment

pub fn expect_all_well(minga: Minga) {
  expect minga.house.bearing is not none
  expect minga.house.tilt.abs() < 0.35
  for feet in minga.near.walkers() + minga.far.walkers() {
    expect minga.sea.level - minga.land.height(feet.x) < 1.1

    // The camera stops at the ends of the coast, and a team with its drover reaches this far.
    expect 2.7 < feet.x < coast.length - 2.7
  }

  // A pair of porters stand on each side of their place.
  for pair in minga.near.crew + minga.far.crew {
    lowest = min(minga.land.height(pair.feet.x - 0.7), minga.land.height(pair.feet.x + 0.7))
    expect minga.sea.level - lowest < 1.1
  }

  for one in minga.near.folk + minga.far.folk {
    if one.role == :child { expect minga.land.height(one.feet.x) > minga.sea.level }
  }

  for boat in minga.fleet { expect minga.sea.level - minga.land.height(boat.x) > 0.5 }

  // Short of the water and of the flat, the house is the oxen's to move, and on rolling logs.
  coming_level = max(minga.sea.level, minga.settings.tide else low_water)
  is_given_up = minga.are_logs_lashed() or minga.help().boats > 0
  if is_given_up and minga.house.x() < coast.launching_place - 2 {
    expect is_water_within(minga, 5, coming_level)
  }
}

// Paces out the ground in front of the house, to see if a sea at this level comes so near.
pub fn is_water_within(minga: Minga, meters: Int, level: F32) -> Bool {
  for step in 0..=meters * 4 {
    if minga.land.height(minga.house.bow() + F32(step) / 4) <= level { return true }
  }

  false
}

// ## Where to begin

// The page opens on the first coast with the usual settings, and the viewer sets others at once.
// So the first logs lie at the usual spacing.
pub fn opened_and_set(settings: Settings, seconds: F32) -> Minga {
  var minga = Minga(1, Settings {})
  run_to(edit minga, settings, seconds)
  minga
}

// The first coast again, but the settings come first, as they do on going to another coast. So the
// first logs lie at their spacing, and their teams are already hitched.
pub fn laid_out_for(settings: Settings, seconds: F32) -> Minga {
  var minga = Minga(1, settings)
  run_to(edit minga, settings, seconds)
  minga
}

pub fn left_alone_until(seed: u16, stage: Stage) -> Minga {
  var minga = Minga(seed, Settings {})
  expect run_until(edit minga, Settings {}, now => now.stage == stage)
  minga
}

// The first coast, in the first tick of its first halt.
pub fn at_first_halt(settings: Settings) -> Minga {
  var minga = Minga(1, settings)
  _ = ticks_until(edit minga, settings, now => now.is_halted())
  minga
}

// One team is stuck in the bog, and has just begun to stand easy.
pub fn standing_easy() -> Minga {
  settings = Settings { teams: 1 }
  var minga = Minga(1, settings)
  run_for(edit minga, settings, 100)
  _ = ticks_until(edit minga, settings, is_pulling)
  _ = ticks_until(edit minga, settings, now => not is_pulling(now))
  minga
}

pub fn is_pulling(minga: Minga) -> Bool { minga.house.forces.pull > 0 }

// ## A viewer who meddles

pub type Notch = Int where 0 <= it <= 8

// The viewer sets every slider, may call Heave!, and leaves it at that for a while.
pub data Meddling {
  rain: Notch,
  teams: Teams,
  boats: Boats,
  spacing: Notch,
  tide: Notch?,
  wait: Notch,
  heaves: Bool = false,
}

pub type Meddlings = List<Meddling> where 1 <= it.size <= 6

pub fn Meddling.settings(self) -> Settings {
  Settings {
    rain: F32(@rain) / 8,
    teams: @teams,
    boats: @boats,
    spacing: mix(1, 2.8, F32(@spacing) / 8),
    tide: @tide.map(notch => mix(low_water, high_water, F32(notch) / 8)),
  }
}

// Gives any shout, and returns the settings to go on with.
pub fn Meddling.begin(self, edit minga: Minga) -> Settings {
  if @heaves { minga.call_heave() }
  @settings()
}

// How long it's left, from 1 to 9. Each test says how many seconds a spell lasts.
pub fn Meddling.spells(self) -> Int { @wait + 1 }

// The viewer makes each change in turn, and `go_on` lives through the wait that follows it.
pub fn make_changes(edit minga: Minga, changes: [Meddling], go_on: fn(edit Minga, Meddling)) {
  for change in changes {
    _ = change.begin(edit minga)
    go_on(edit minga, change)
  }
}

// The same, with a look at every tick.
pub fn watch_each_tick(
  edit minga: Minga,
  changes: [Meddling],
  spell_seconds: Int,
  look: fn(Minga, Minga),
) {
  make_changes(edit minga, changes, (edit changed, change) => {
    for _ in 0..change.spells() * spell_seconds * 60 {
      look_at_tick(edit changed, change.settings(), look)
    }
  })
}

// A minga that's left alone until a stage, and is then meddled with.
pub fn meddled(seed: u16, from: Stage, changes: [Meddling]) -> Minga {
  var minga = left_alone_until(seed, from)
  make_changes(edit minga, changes, (edit changed, change) => {
    run_for(edit changed, change.settings(), F32(change.spells() * 7))
  })

  minga
}

// The same journey, looked at six times a second from that stage on.
pub fn watch_journey(seed: u16, from: Stage, changes: [Meddling], look: fn(Minga)) {
  var minga = left_alone_until(seed, from)
  make_changes(edit minga, changes, (edit changed, change) => {
    end = changed.sea.time + F32(change.spells() * 7)
    expect run_until(edit changed, change.settings(), now => {
      look(now)
      now.sea.time >= end
    })
  })
}
