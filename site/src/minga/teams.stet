// The ox teams of one shore. Those that aren't needed follow along at the back, or graze.
import ../land/coast { Shore }
import ../rules/breath { Breath, Effort }
import ../rules/haul { Teams, most_teams }
import ./house { House }
import ./walker { Reach, Walker, toward }

const team_length: F32 = 3.3
const brisk_walk: F32 = 2.2

// The oxen bring the bow to within 5 m of the water. They go a little past that, so that they can
// take the ropes again before an ebb has left it any farther off.
const handover_gap: F32 = 4.9
pub const handover_leeway: F32 = 0.05

// One long file wouldn't fit there, so they close up into two, one behind the other. The leaders
// fall back by going at this share of the house's speed, so that nobody has to stop pulling.
const teams_per_file = 3
const closing_pace: F32 = 0.4

// `drinking` runs from 0 to 1 as a drover brings the pail.
pub data Team {
  feet: Walker,
  is_hitched: Bool = false,
  breath: Breath = breath.full,
  drinking: F32 = 0,
}

// From 0 at a breath of 50 or more, to 1 with none. It rises quickly at first, so that it shows.
pub fn Team.weariness(self) -> F32 { max(1 - breath.points(@breath) / 50, 0).sqrt() }

pub fn gather(load: House, reach: Reach, wanted: Teams) -> List<Team> {
  List.filled_by(most_teams, number => if number < wanted {
    Team { feet: Walker { x: place_in_line(load, reach, number) }, is_hitched: true }
  } else {
    Team { feet: Walker { x: resting_place(load, reach.shore, number), lane: 1 } }
  })
}

fn ahead_of(load: House, number: Int) -> F32 { load.bow() + 4.2 + F32(number) * team_length }

// On the far shore they can pull from the shallows, by a long rope.
fn place_in_line(load: House, reach: Reach, number: Int) -> F32 {
  match reach.shore {
    :near => min(ahead_of(load, number), closing_place(load, reach, number))
    :far => reach.shallow(ahead_of(load, 0)) + F32(number) * team_length
  }
}

// Whether the first team is well short of its place, as it is when a rising tide moves that place
// up the far shore.
pub fn is_first_behind(herd: [Team], load: House, reach: Reach) -> Bool {
  place = place_in_line(load, reach, 0)
  herd.first() is some(first) and first.feet.x < place and not first.feet.is_at(place)
}

pub fn way_to_water(load: House, reach: Reach) -> F32 {
  reach.waters_edge - handover_gap - load.bow()
}

// How much farther the near shore's oxen have to take the house, however many of them there are.
pub fn way_left(load: House, reach: Reach) -> F32 {
  min(way_to_water(load, reach), coast.launching_place - load.x())
}

// The farthest that a team may be by now, if it's to end up in its file and within its depth. The
// back file looks smaller, and stops sooner since the beach is lower there.
fn closing_place(load: House, reach: Reach, number: Int) -> F32 {
  teams_ahead = F32(teams_per_file - 1 - number % teams_per_file)
  inland = if number < teams_per_file { teams_ahead * 2.85 } else { (teams_ahead + 1) * 2.3 }
  reach.shallow_to - inland - max(way_left(load, reach), 0) * closing_pace
}

fn is_in_back_file(load: House, reach: Reach, number: Int) -> Bool {
  leader = most_teams - 1
  is_closing_up = closing_place(load, reach, leader) < ahead_of(load, leader)
  reach.shore == :near and number >= teams_per_file and is_closing_up
}

// Both pastures are above the highest tide.
fn resting_place(load: House, shore: Shore, number: Int) -> F32 {
  (alongside, apart) = (ahead_of(load, number) + 4, F32(number) * team_length)
  match shore {
    :near => min(alongside, 65 - apart)
    :far => (alongside + 9).clamp(179 + apart, manger(number))
  }
}

// On the far shore, each team's hay is at the end of its pasture.
pub fn manger(number: Int) -> F32 { 208 + F32(number) * 2.65 }

pub fn tick(edit herd: [Team], load: House, reach: Reach, wanted: Teams) {
  claim herd.count(team => team.is_hitched) <= wanted
  claim have_same_breath(old herd, herd)

  var pulling = List<Walker>()
  for number, edit team in herd {
    is_wanted = number < wanted
    goal = if is_wanted {
      place_in_line(load, reach, number)
    } else {
      resting_place(load, reach.shore, number)
    }

    is_awaiting_house = reach.shore == :far and not is_wanted and load.x() < coast.landing_place
    team.feet.walk(goal, brisk_walk, if is_awaiting_house { -1 } else { 1 })

    // They keep out of the files until they're nearly there, so as to pass the others.
    is_near = is_wanted and (goal - team.feet.x).abs() < 3
    file_lane: F32 = if is_in_back_file(load, reach, number) { 2 } else { 0 }
    lane = if coast.feast_from < team.feet.x < coast.feast_to {
      team.feet.lane.round()  // They pass the feast on the side that they're on.
    } else if is_near {
      file_lane
    } else {
      1
    }

    team.feet.lane = toward(team.feet.lane, lane, 0.7)
    is_ready = is_wanted and team.feet.is_at(goal) and team.feet.facing == 1
    team.is_hitched = is_ready and pulling.all(other => are_clear(team.feet, other))
    if team.is_hitched { pulling.push(team.feet) }
  }
}

// A sudden change of tide can bunch the teams up before their files have parted.
fn are_clear(one: Walker, other: Walker) -> Bool {
  across = (one.lane - other.lane).abs()
  across == 2 or (one.x - other.x).abs() > 2.15 + across * 0.2
}

// `effort` is that of the teams on the ropes.
pub fn breathe(edit herd: [Team], effort: Effort, is_halted: Bool) {
  claim has_breathed(old herd, herd, effort)
  claim are_hitched_alike(old herd, herd)
  claim herd.count(team => team.is_hitched) == (old herd).count(team => team.is_hitched)

  for edit team in herd {
    team.breath = breath.after_tick(team.breath, if team.is_hitched { effort } else { 0 })
    team.drinking = toward(team.drinking, if is_halted and team.is_hitched { 1 } else { 0 }, 1)
  }
}

pub fn is_any_spent(herd: [Team]) -> Bool { herd.any(team => team.is_hitched and team.breath == 0) }

pub fn are_rested(herd: [Team], wanted: Teams) -> Bool {
  herd[..wanted].all(team => team.breath == breath.full)
}

pub fn hitched(herd: [Team]) -> Teams { Teams(herd.count(team => team.is_hitched)) }

// Over one tick, the teams on the ropes have given this effort and the rest none. No team's breath
// has come back faster than 8 a second.
pub spec fn has_breathed(before: [Team], after: [Team], effort: Effort) -> Bool {
  after.size == before.size and every at, team in after {
    team.breath == breath.after_tick(before[at].breath, if team.is_hitched { effort } else { 0 })
      and (team.breath - before[at].breath) * 60 <= 8 * breath.point
  }
}

// Whether a team that has the ropes after a tick began it with no breath.
pub spec fn was_any_spent(before: [Team], after: [Team]) -> Bool {
  any at in 0..min(before.size, after.size) { after[at].is_hitched and before[at].breath == 0 }
}

// Whether any of the first so many has less than its full breath.
pub spec fn is_any_short(herd: [Team], count: Teams) -> Bool {
  any at, team in herd { at < count and team.breath < 100 * breath.point }
}

pub spec fn have_same_breath(before: [Team], after: [Team]) -> Bool {
  after.size == before.size and every at, team in after { team.breath == before[at].breath }
}

pub spec fn are_hitched_alike(before: [Team], after: [Team]) -> Bool {
  after.size == before.size and every at, team in after { team.is_hitched == before[at].is_hitched }
}
