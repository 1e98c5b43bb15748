// The neighbours of one shore who walk with the house. The grown-ups tend the stern rope, and put
// their shoulders to the house at a shout. An accordionist and two children come behind.
import shading { random }
import ./house { House }
import ./walker { Reach, Walker }

const hands = 8
const run: F32 = 3

pub type Role = hand | musician | child
pub type Doing = waiting | following | heaving

pub data Neighbour { feet: Walker, role: Role, doing: Doing = :waiting }

pub fn gather(x: F32) -> List<Neighbour> {
  List.filled_by(hands + 3, number => {
    role: Role = if number < hands { :hand } else if number == hands { :musician } else { :child }
    Neighbour {
      feet: Walker { x: x - behind(number), lane: 0.35 + F32(number * 2 % 5) * 0.07 },
      role,
    }
  })
}

fn behind(number: Int) -> F32 { 1.6 + F32(number) * 0.85 + random(number) * 0.35 }

pub fn follow(edit folk: [Neighbour], load: House, reach: Reach, is_heaving: Bool) {
  for number, edit one in folk {
    heaves = is_heaving and one.role == :hand
    goal = load.stern() - (if heaves { 0.2 + F32(number) * 0.42 } else { behind(number) })
    one.feet.walk(reach.shallow(goal), run, 1)
    one.doing = if not one.feet.is_at(goal) {
      :waiting
    } else if heaves {
      :heaving
    } else {
      :following
    }
  }
}

// They line up along the water's edge, and give way to the tide.
pub fn watch(edit folk: [Neighbour], reach: Reach, x: F32) {
  for number, edit one in folk {
    apart = behind(folk.size - 1 - number) - 1.6
    one.feet.walk(reach.ashore(x, 0) - apart * reach.seaward(), run * 0.7, reach.seaward())
    one.doing = :waiting
  }
}

pub fn heaving(folk: [Neighbour]) -> u8 { u8(folk.count(one => one.doing == :heaving)) }
