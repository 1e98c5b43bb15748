// Says in words what's happening.
import ../rules/motion
import ./house { House }
import ./minga { Minga, Settings }
import ./stall { Remedy }
import ./teams

// ## The chapters

pub table Chapter | title: Str {
  hill            | "The hill"
  bog             | "The bog"
  beach           | "The beach"
  flood           | "The flood"
  channel         | "The channel"
  ebb             | "The ebb"
  far_shore       | "The far shore"
  feast           | "The curanto"
}

pub fn chapter(minga: Minga) -> Chapter {
  past_bog = minga.house.x() - minga.land.bog_at
  match minga.stage {
    :hauling if past_bog < -minga.land.bog_width => :hill
    :hauling if past_bog < minga.land.bog_width => :bog
    :hauling => :beach
    :launching => :flood
    :crossing => :channel
    :landing => :ebb
    :climbing => :far_shore
    :home => :feast
  }
}

// Two minutes, in ticks.
const longest_skip = 7200

// Lives through the rest of this chapter at once. It's the same journey, so it can get stuck too.
pub fn skip_ahead(edit minga: Minga, settings: Settings) {
  from = chapter(minga)
  if from == :feast { return }

  for _ in 0..longest_skip {
    minga.tick(settings)
    if chapter(minga) != from { return }
  }
}

// ## The caption

// `chapter` is what there is to tell when nothing else is happening.
type News = halt(Remedy?) | stuck(Remedy) | shout | slope | chapter

// The first of these that applies wins.
fn top_news(minga: Minga) -> News {
  remedy = stall.remedy(minga)
  if minga.is_halted() { return :halt(remedy) }
  if remedy is some(needed) { return :stuck(needed) }
  if minga.help().neighbours > 0 { return :shout }
  if is_slope_news(minga) { return :slope }
  :chapter
}

const slope_at_work = "The slope does the work here, and the stern rope holds the house to a walk."
const more_boats = "The house is going nowhere. It needs more boats."
const out_of_reach = "The sea keeps the neighbours from the house. It needs oxen."
const no_oxen = "With no oxen on the ropes, it's up to the slope and the neighbours."

pub fn caption(minga: Minga) -> Text {
  // Oxen aren't said to take the house up the far shore unless a team has the ropes.
  claim if result.starts_with("The far shore's oxen") {
    minga.stage == :climbing and minga.help().teams > 0
  }

  // Until one has, the viewer is told that they're on their way, unless there's other news.
  claim if minga.stage == :climbing and minga.settings.teams > 0 and minga.help().teams == 0 {
    result.starts_with("The oxen are on their way down")
      or (result.starts_with("The oxen are on their way up") and are_oxen_going_up(minga))
      or (result.starts_with("¡Tira!") and minga.help().neighbours > 0)
      or (result.starts_with("The house is held fast.") and minga.stall.ticks > 120)
  }

  // Nobody is told to wait for boats or oxen when all that are set already have hold.
  claim if result.starts_with("The boats are coming") { minga.help().boats < minga.settings.boats }
  claim if result.starts_with("The oxen are taking up")
      or result.starts_with("The oxen are on their") {
    minga.help().teams < minga.settings.teams
  }

  // More boats are asked for only when none that's set is still to come.
  claim if result == more_boats { minga.help().boats >= minga.settings.boats }

  // The viewer is sent to the neighbours only when they can get at the house.
  claim if result.starts_with("With no oxen") { not minga.are_logs_lashed() }

  // The stern rope is spoken of only while someone has it, and not so soon as to blink.
  claim if result == slope_at_work { minga.rope_holders() > 0 and minga.slope_hushed == 0 }
  claim (result == slope_at_work) == tells_of_slope(minga)

  // The slope isn't said to do the work while the house is stopped for a rest.
  claim if minga.is_resting() { result != slope_at_work }

  // A house that's on the move, whichever way, isn't said to be stuck.
  claim if result.starts_with("The house is held fast.") {
    -20 < minga.house.motion.millimeters_per_second() < 20
  }

  // Nor is one that hasn't stalled, such as one that's only halted.
  claim if result.starts_with("The house is held fast.") { minga.stall.ticks > 120 }

  // No other news hides the advice while the teams that are set are known to be too few.
  claim if stall.teams_too_few(minga) is some(too_few) and 0 < minga.settings.teams <= too_few {
    result.starts_with("The house is held fast.")
  }

  match top_news(minga) {
    :halt(remedy) => resting(minga, remedy)
    :stuck(remedy) => advice(minga, remedy)
    :shout => "¡Tira! The neighbours put their shoulders to the house."
    :slope => slope_at_work
    :chapter => goings_on(minga)
  }
}

fn resting(minga: Minga, remedy: Remedy?) -> Text {
  // A halt doesn't hide the advice for a house that had already stalled.
  if remedy is some(:more_teams(count)) { return "{held_fast(count)} The oxen are resting." }

  // A change of tide can send them to new places in the middle of it.
  if minga.stage == :climbing and minga.settings.teams > 0 and minga.help().teams == 0 {
    return "{awaiting_oxen(minga)} They'll finish resting first."
  }

  "The oxen are resting. The drovers water them while they get their breath back."
}

fn advice(minga: Minga, remedy: Remedy) -> Text {
  match remedy {
    :more_teams(count) => held_fast(count)
    :any_oxen => out_of_reach
    :any_help => no_oxen
    :coming_teams => awaiting_oxen(minga)
    :another_try => "The oxen stand easy for a moment, and then they'll try again."
    :more_boats => more_boats
    :coming_boats => "The boats are coming to take the ropes."
  }
}

fn held_fast(count: Int) -> Text {
  "The house is held fast. {count.with_noun("ox team", "ox teams")} would free it."
}

fn goings_on(minga: Minga) -> Text {
  match chapter(minga) {
    :hill => "The golden light is the house's weight. Each log it leaves is carried to the front."
    :bog => "Logs sink in wet ground. Set them closer, and each has less to bear."
    :far_shore if minga.settings.teams == 0 and minga.are_logs_lashed() => out_of_reach
    :beach | :far_shore if minga.settings.teams == 0 => no_oxen
    :beach | :far_shore if minga.help().teams == 0 => awaiting_oxen(minga)
    :beach => "The oxen take the house out onto the sand, as far as the tide allows."
    :flood if minga.is_tide_falling() and minga.house.water_share() == 0 =>
      "The tide goes out, and leaves the house on the sand."
    :flood | :ebb if minga.is_tide_falling() =>
      "The tide goes out, and hands the house back to the ground."
    :flood if minga.house.water_share() > 0.02 =>
      "The water takes up the load, and the golden roots melt into blue."
    :flood if minga.is_tide_turning() =>
      "The oxen go up to graze. The logs are lashed on, and everyone waits for the tide."
    :flood => "The sea will come no closer, so the boats have to fetch the house."
    :channel if minga.settings.boats == 0 =>
      "With no boat to tow it, the house drifts on the current."
    :channel => "The sea carries the house. More neighbours are waiting across the channel."
    :ebb if minga.is_tide_turning() => "The tide is coming in, and lifts the house again."
    :ebb => "The sea will go no lower, so the oxen have to fetch the house."
    :far_shore => "The far shore's oxen and neighbours take the ropes for the last climb."
    :feast => "Nobody is paid for a minga. The hosts serve mussels and potatoes from hot stones."
  }
}

// For when a team that's set has yet to take the ropes.
fn awaiting_oxen(minga: Minga) -> Text {
  is_first_to_climb = minga.stage == :climbing and minga.help().teams == 0
  if not is_first_to_climb { return "The oxen are taking up the ropes." }
  if are_oxen_going_up(minga) {
    return "The oxen are on their way up to shallower water, to pull from there."
  }

  "The oxen are on their way down to take the ropes."
}

fn are_oxen_going_up(minga: Minga) -> Bool {
  teams.is_first_behind(minga.far.herd, minga.house, minga.far.reach)
}

// ## The slope's caption

// Whether there's anything to say of the slope. It does no work while the house is kept standing.
fn is_slope_news(minga: Minga) -> Bool {
  is_standing = minga.is_resting() or stall.has_stalled(minga)
  is_running_downhill(minga.house)
    and not is_standing
    and chapter(minga) is :hill | :beach
    and minga.rope_holders() > 0
    and minga.slope_hushed == 0
}

fn is_running_downhill(load: House) -> Bool {
  load.forces.pull == 0 and load.forces.slope > 10_000 and is_driven(load)
}

// Whether the ground is losing its hold on the house, even if that has yet to gather speed.
fn is_driven(load: House) -> Bool {
  load.forces.pull + load.forces.slope + load.forces.current > (load.footing?.grip else 0)
}

// Whether the caption is the slope's. Every tick asks this, so the first test spares it the slow
// search for a stalled house's remedy.
pub fn tells_of_slope(minga: Minga) -> Bool { is_slope_news(minga) and top_news(minga) == :slope }

const hush_ticks = 3 * motion.ticks_per_second

// How many more ticks the slope's caption has to stay away, given whether it was up before the tick
// that `minga` has just been through. Otherwise it would blink as the slope and the grip take
// turns.
pub fn slope_hush_after_tick(minga: Minga, was_told: Bool) -> Int {
  if was_told and not tells_of_slope(minga) { hush_ticks } else { max(minga.slope_hushed - 1, 0) }
}
