// Says in words what's happening.
import ../rules/motion
import ./house { House }
import ./minga { Minga, Settings }
import ./stall
import ./teams

pub table Chapter | title: Str {
  hill            | "The hill"
  bog             | "The bog"
  beach           | "The beach"
  flood           | "The flood"
  channel         | "The channel"
  ebb             | "The ebb"
  far_shore       | "The far shore"
  feast           | "The curanto"
}

pub fn chapter(minga: Minga) -> Chapter {
  past_bog = minga.house.x() - minga.land.bog_at
  match minga.stage {
    :hauling if past_bog < -minga.land.bog_width => :hill
    :hauling if past_bog < minga.land.bog_width => :bog
    :hauling => :beach
    :launching => :flood
    :crossing => :channel
    :landing => :ebb
    :climbing => :far_shore
    :home => :feast
  }
}

const slope_at_work = "The slope does the work here, and the stern rope holds the house to a walk."
const more_boats = "The house is going nowhere. It needs more boats."

pub fn caption(minga: Minga) -> Text {
  // Oxen aren't said to take the house up the far shore unless a team has the ropes.
  claim if result.starts_with("The far shore's oxen") {
    minga.stage == :climbing and minga.help().teams > 0
  }

  // Until one has, the viewer is told that they're on their way, unless there's other news.
  claim if minga.stage == :climbing and minga.settings.teams > 0 and minga.help().teams == 0 {
    result.starts_with("The oxen are on their way down")
      or (result.starts_with("The oxen are on their way up") and are_oxen_going_up(minga))
      or (result.starts_with("¡Tira!") and minga.help().neighbours > 0)
      or (result.starts_with("The house is held fast.") and minga.stall.ticks > 120)
  }

  // Nobody is told to wait for boats or oxen when all that are set already have hold.
  claim if result.starts_with("The boats are coming") { minga.help().boats < minga.settings.boats }
  claim if result.starts_with("The oxen are taking up")
      or result.starts_with("The oxen are on their") {
    minga.help().teams < minga.settings.teams
  }

  // More boats are asked for only when none that's set is still to come.
  claim if result == more_boats { minga.help().boats >= minga.settings.boats }

  // The viewer is sent to the neighbours only when they can get at the house.
  claim if result.starts_with("With no oxen") { not minga.are_logs_lashed() }

  // The stern rope is spoken of only while someone has it, and not so soon as to blink.
  claim if result == slope_at_work { minga.rope_holders() > 0 and minga.slope_hushed == 0 }
  claim (result == slope_at_work) == tells_of_slope(minga)

  // The slope isn't said to do the work while the house is stopped for a rest.
  claim if minga.is_resting() { result != slope_at_work }

  // A house that's on the move, whichever way, isn't said to be stuck.
  claim if result.starts_with("The house is held fast.") {
    -20 < minga.house.motion.millimeters_per_second() < 20
  }

  // Nor is one that hasn't stalled, such as one that's only halted.
  claim if result.starts_with("The house is held fast.") { minga.stall.ticks > 120 }

  // No other news hides the advice while the teams that are set are known to be too few.
  claim if stall.teams_too_few(minga) is some(too_few) and 0 < minga.settings.teams <= too_few {
    result.starts_with("The house is held fast.")
  }

  if tells_of_slope(minga) { return slope_at_work }
  if minga.stage == :crossing and minga.settings.boats == 0 {
    if minga.house.speed() == 0 and minga.house.water_share() < 1 { return more_boats }
    return "With no boat to tow it, the house drifts on the current."
  }

  if minga.is_halted() { return resting(minga) }
  if stall.has_stalled(minga) { advice(minga) } else { goings_on(minga) }
}

// What there is to tell when nothing is keeping the house.
fn goings_on(minga: Minga) -> Text {
  if minga.help().neighbours > 0 {
    return "¡Tira! The neighbours put their shoulders to the house."
  }

  match chapter(minga) {
    :hill => "The golden light is the house's weight. Each log it leaves is carried to the front."
    :bog => "Logs sink in wet ground. Set them closer, and each has less to bear."
    :beach if minga.help().teams == 0 => awaiting_oxen(minga)
    :beach => "The oxen take the house out onto the sand, as far as the tide allows."
    :flood if minga.is_tide_falling() and minga.house.water_share() == 0 =>
      "The tide goes out, and leaves the house on the sand."
    :flood | :ebb if minga.is_tide_falling() =>
      "The tide goes out, and hands the house back to the ground."
    :flood if minga.house.water_share() > 0.02 =>
      "The water takes up the load, and the golden roots melt into blue."
    :flood if minga.is_tide_turning() =>
      "The oxen go up to graze. The logs are lashed on, and everyone waits for the tide."
    :flood => "The sea will come no closer, so the boats have to fetch the house."
    :channel => "The sea carries the house. More neighbours are waiting across the channel."
    :ebb if minga.is_tide_turning() => "The tide is coming in, and lifts the house again."
    :ebb => "The sea will go no lower, so the oxen have to fetch the house."
    :far_shore if minga.help().teams == 0 => awaiting_oxen(minga)
    :far_shore => "The far shore's oxen and neighbours take the ropes for the last climb."
    :feast => "Nobody is paid for a minga. The hosts serve mussels and potatoes from hot stones."
  }
}

// Whether the caption is the slope's. A stall, a shout or a rest is bigger news.
pub fn tells_of_slope(minga: Minga) -> Bool {
  is_running_downhill(minga.house)
    and chapter(minga) is :hill | :beach
    and minga.rope_holders() > 0
    and minga.slope_hushed == 0
    and not (stall.has_stalled(minga) or minga.help().neighbours > 0 or minga.is_resting())
}

const hush_ticks = 3 * motion.ticks_per_second

// How many more ticks the slope's caption has to stay away, given whether it was up before the tick
// that `minga` has just been through. Otherwise it would blink as the slope and the grip take
// turns.
pub fn slope_hush_after_tick(minga: Minga, was_told: Bool) -> Int {
  if was_told and not tells_of_slope(minga) { hush_ticks } else { max(minga.slope_hushed - 1, 0) }
}

// Whether the ground is losing its hold on the house, even if that has yet to gather speed.
fn is_driven(load: House) -> Bool {
  load.forces.pull + load.forces.slope + load.forces.current > (load.footing?.grip else 0)
}

fn is_running_downhill(load: House) -> Bool {
  load.forces.pull == 0 and load.forces.slope > 10_000 and is_driven(load)
}

fn are_oxen_going_up(minga: Minga) -> Bool {
  teams.is_first_behind(minga.far.herd, minga.house, minga.far.reach)
}

fn awaiting_oxen(minga: Minga) -> Text {
  (wanted, hitched) = (minga.settings.teams, minga.help().teams)
  if stall.is_out_of_all_reach(minga) {
    return "The sea keeps the neighbours from the house. It needs oxen."
  }

  if wanted == 0 {
    return "With no oxen on the ropes, it's up to the slope and the neighbours."
  }

  match minga.stage {
    :climbing if hitched == 0 and are_oxen_going_up(minga) =>
      "The oxen are on their way up to shallower water, to pull from there."
    :climbing if hitched == 0 => "The oxen are on their way down to take the ropes."
    else => "The oxen are taking up the ropes."
  }
}

// What a stalled house needs or is waiting for. If all who are set are pulling and are enough, it's
// only gathering speed.
fn advice(minga: Minga) -> Text {
  (chosen, help) = (minga.settings, minga.help())
  if minga.stage.is_for_boats() {
    if help.boats < chosen.boats { return "The boats are coming to take the ropes." }
    if stall.are_boats_too_few(minga) { return more_boats }
  } else {
    if stall.teams_to_advise(minga) is some(enough) { return held_fast(enough) }
    if chosen.teams == 0 or help.teams < chosen.teams { return awaiting_oxen(minga) }
    if minga.is_resting() {
      return "The oxen stand easy for a moment, and then they'll try again."
    }
  }

  goings_on(minga)
}

// A halt doesn't hide the advice for a house that had already stalled.
fn resting(minga: Minga) -> Text {
  if stall.has_stalled(minga) and stall.teams_to_advise(minga) is some(enough) {
    return "{held_fast(enough)} The oxen are resting."
  }

  // A change of tide can send them to new places in the middle of it.
  if minga.stage == :climbing and minga.help().teams == 0 {
    return "{awaiting_oxen(minga)} They'll finish resting first."
  }

  "The oxen are resting. The drovers water them while they get their breath back."
}

fn held_fast(enough: Int) -> Text {
  "The house is held fast. {enough.with_noun("ox team", "ox teams")} would free it."
}

// Two minutes, in ticks.
const longest_skip = 7200

// Lives through the rest of this chapter at once. It's the same journey, so it can get stuck too.
pub fn skip_ahead(edit minga: Minga, settings: Settings) {
  from = chapter(minga)
  if from == :feast { return }

  for _ in 0..longest_skip {
    minga.tick(settings)
    if chapter(minga) != from { return }
  }
}
