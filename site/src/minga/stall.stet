// When a house has stalled, what's remembered of that, and what would free it.
import ../land/sea { Sea }
import ../rules/haul { Footing, Help, Pace, Teams }
import ../rules/motion
import ./minga { Minga }
import ./rollers

// ## When it has stalled, and what's remembered

// A house has stalled once it has been urged on for longer than this, and has stayed still.
const patience = 2 * motion.ticks_per_second

// How things stood when some teams strained at the house in vain. `level` is the sea's.
pub data Attempt { teams: Teams, wetness: F32, level: F32, spacing: F32, are_lashed: Bool }

// `ticks` is how long the house has been urged on in vain, leaving out the oxen's rests.
// `failed_attempt` is their latest, and is kept until the house moves or is no longer theirs.
pub type Stall { pub readonly ticks: Int = 0, pub readonly failed_attempt: Attempt? = none }

pub fn Stall.new() -> Stall { Stall {} }

pub fn has_stalled(minga: Minga) -> Bool { minga.stall.ticks > patience }

// `minga` has just been through a tick in which its helpers tried to keep this pace. `were_resting`
// is whether the oxen rested in the tick before that.
pub fn Stall.after_tick(self, minga: Minga, pace: Pace, were_resting: Bool) -> Stall {
  // Teams that begin to stand easy at a house that has stalled for 2 s are remembered, with how
  // things stood. Nothing else changes what's remembered while the house is still and theirs.
  claim if minga.house.is_still() and minga.stage is :hauling | :climbing {
    if not were_resting and minga.order is :stand_easy(_) and result.ticks > 120 {
      result.failed_attempt is some(then)
        and then.teams == minga.teams_hitched()
        and not has_eased_since(then, minga)
    } else {
      identical(result.failed_attempt, @failed_attempt)
    }
  }

  if not minga.house.is_still() { return Stall {} }

  is_for_oxen = minga.stage.is_for_oxen()
  remembered = if is_for_oxen { @failed_attempt } else { none }
  ticks = if minga.is_resting() {
    @ticks
  } else if pace > 0 {
    @ticks + 1
  } else if remembered is not none {
    @ticks  // Waiting for a log doesn't free it.
  } else {
    0
  }

  have_given_up = minga.order is :stand_easy(_) and not were_resting
  has_failed = is_for_oxen and have_given_up and ticks > patience
  Stall { ticks, failed_attempt: if has_failed { Attempt(minga) } else { remembered } }
}

fn Attempt.new(minga: Minga) -> Attempt {
  Attempt {
    teams: minga.teams_hitched(),
    wetness: minga.wetness,
    level: minga.sea.level,
    spacing: minga.settings.spacing,
    are_lashed: minga.are_logs_lashed(),
  }
}

// How many teams are known to be too few, because they've strained at the house in vain.
pub fn teams_too_few(minga: Minga) -> Teams? {
  then = try minga.stall.failed_attempt
  if has_eased_since(then, minga) { none } else { then.teams }
}

// An attempt shows nothing once the ground is drier, the sea higher, or the logs closer or
// unlashed.
fn has_eased_since(then: Attempt, minga: Minga) -> Bool {
  minga.wetness < then.wetness - 0.01
    or minga.sea.level > then.level + 0.01
    or minga.settings.spacing < then.spacing
    or (then.are_lashed and not minga.are_logs_lashed())
}

// ## What would free it

// What a stuck house needs, or is waiting for.
pub type Remedy =
  | more_teams(Int)  // This many, counting those that are set.
  | any_oxen         // None are set, and the neighbours can't reach the house.
  | any_help         // None are set, and it would take next to nothing.
  | coming_teams
  | another_try
  | more_boats
  | coming_boats

// There's none if the house isn't stuck, or if all who are set are pulling and are enough, since
// then it's only gathering speed.
pub fn remedy(minga: Minga) -> Remedy? {
  if minga.stage.is_for_boats() { remedy_by_boat(minga) } else { remedy_by_oxen(minga) }
}

fn remedy_by_boat(minga: Minga) -> Remedy? {
  (load, chosen) = (minga.house, minga.settings.boats)

  // A house that's left to the current may be slow, but is only stuck once it's aground and
  // stopped.
  if minga.stage == :crossing and chosen == 0 {
    return if load.speed() == 0 and load.water_share() < 1 { :more_boats } else { none }
  }

  if not has_stalled(minga) { return none }
  if minga.help().boats < chosen { return :coming_boats }
  if (footing_in_a_calm(minga)?.boats_to_get_going() else 0) > chosen { return :more_boats }
  none
}

fn remedy_by_oxen(minga: Minga) -> Remedy? {
  if not has_stalled(minga) { return none }
  if minga.settings.teams == 0 and minga.are_logs_lashed() { return :any_oxen }
  if teams_to_advise(minga) is some(count) { return :more_teams(count) }
  if minga.settings.teams == 0 { return :any_help }
  if minga.help().teams < minga.settings.teams { return :coming_teams }
  if minga.is_resting() { return :another_try }
  none
}

// How many teams would free a stalled house, unless those that are set are enough.
fn teams_to_advise(minga: Minga) -> Int? {
  // It's never a number that's already set, or that has just been tried in vain.
  claim if result is some(count) {
    count > minga.settings.teams and count > (teams_too_few(minga) else 0)
  }

  // Teams that can only just budge it are given one try. After that it takes enough to get it
  // going, and always at least one.
  calm = footing_in_a_calm(minga)
  to_get_going = calm?.teams_to_get_going() else 0
  fewest = if minga.stall.failed_attempt is none {
    calm?.teams_to_budge() else 0
  } else {
    max(to_get_going, (teams_too_few(minga) else 0) + 1)
  }

  if fewest <= minga.settings.teams { return none }

  // New teams take a while to walk up, and have to be enough when they get there.
  max(fewest, max(to_get_going, footing_at_worst(minga)?.teams_to_get_going() else 0))
}

// As the house stands now, without the waves that keep lifting and dropping it.
pub fn footing_in_a_calm(minga: Minga) -> Footing? {
  if minga.house.lift == 0 { return minga.house.footing }

  settled_footing(minga, minga.sea.level, minga.wetness)
}

// As the house will stand here, once the rain has soaked in and any ebb is over.
fn footing_at_worst(minga: Minga) -> Footing? {
  settled_footing(minga, minga.level_after_ebb(), max(minga.wetness, minga.settings.rain))
}

const settling_ticks = 90

// This counts on no help from a wave, the current or a flood.
fn settled_footing(minga: Minga, level: F32, wetness: F32) -> Footing? {
  (calm, logs) = (Sea { level, swell: 0 }, rollers.under_house(minga.logs))
  are_lashed = minga.are_logs_lashed()
  var load = minga.house
  for _ in 0..settling_ticks {
    load.tick(minga.land, calm, wetness, logs, are_lashed, Help {})
  }

  load.footing
}
