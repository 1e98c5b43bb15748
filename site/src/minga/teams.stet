// The ox teams of one shore. Those that aren't needed follow along at the back, or graze.
import ../land/coast { Shore }
import ../rules/haul { Teams, most_teams }
import ./house { House }
import ./walker { Reach, Walker, toward }

const team_length: F32 = 3.3
const brisk_walk: F32 = 2.2

pub data Team { feet: Walker, is_hitched: Bool = false }

pub fn gather(load: House, reach: Reach, wanted: Teams) -> List<Team> {
  List.filled_by(most_teams, number => if number < wanted {
    Team { feet: Walker { x: place_in_line(load, reach, number) }, is_hitched: true }
  } else {
    Team { feet: Walker { x: resting_place(load, reach.shore, number), lane: 1 } }
  })
}

fn ahead_of(load: House, number: Int) -> F32 { load.bow() + 4.2 + F32(number) * team_length }

// On the far shore they can pull from the shallows, by a long rope.
fn place_in_line(load: House, reach: Reach, number: Int) -> F32 {
  match reach.shore {
    :near => reach.shallow(ahead_of(load, number))
    :far => reach.shallow(ahead_of(load, 0)) + F32(number) * team_length
  }
}

// Both pastures are above the highest tide.
fn resting_place(load: House, shore: Shore, number: Int) -> F32 {
  (alongside, apart) = (ahead_of(load, number) + 4, F32(number) * team_length)
  match shore {
    :near => min(alongside, 65 - apart)
    :far => (alongside + 9).clamp(179 + apart, manger(number))
  }
}

// How much farther the leaders could go before the near shore's water is too deep for them.
pub fn room_ahead(load: House, reach: Reach, wanted: Teams) -> F32 {
  reach.shallow_to - ahead_of(load, max(wanted - 1, 0))
}

// On the far shore, each team's hay is at the end of its pasture.
pub fn manger(number: Int) -> F32 { 209 + F32(number) * 2.8 }

pub fn tick(edit herd: [Team], load: House, reach: Reach, wanted: Teams) {
  for number, edit team in herd {
    is_wanted = number < wanted
    goal = if is_wanted {
      place_in_line(load, reach, number)
    } else {
      resting_place(load, reach.shore, number)
    }

    is_awaiting_house = reach.shore == :far and not is_wanted and load.x() < coast.landing_place
    team.feet.walk(goal, brisk_walk, if is_awaiting_house { -1 } else { 1 })

    // They keep to the back until they're nearly there, so as to pass behind the others.
    is_near = is_wanted and (goal - team.feet.x).abs() < 3
    team.feet.lane = toward(team.feet.lane, if is_near { 0 } else { 1 }, 0.7)
    team.is_hitched = is_wanted and team.feet.is_at(goal)
  }
}

pub fn hitched(herd: [Team]) -> Teams { Teams(herd.count(team => team.is_hitched)) }
