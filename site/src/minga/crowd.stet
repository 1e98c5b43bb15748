// The neighbours of one shore who walk with the house. The grown-ups tend the stern rope, and put
// their shoulders to the house at a shout, except for two who stay on the rope if it's needed. An
// accordionist and two children come behind.
import shading { random }
import ../land/coast
import ./house { House }
import ./walker { Reach, Walker, toward }

const hands = 8
const rope_keepers = 2
const neighbours = hands + 3
const run: F32 = 3
const arms_reach: F32 = 0.75

pub type Role = hand | musician | child
pub type Doing = waiting | following | heaving | eating

pub data Neighbour { feet: Walker, role: Role, doing: Doing = :waiting }

pub fn gather(x: F32) -> List<Neighbour> {
  List.filled_by(neighbours, number => {
    role: Role = if number < hands { :hand } else if number == hands { :musician } else { :child }
    Neighbour {
      feet: Walker { x: x - behind(number), lane: 0.35 + F32(number * 2 % 5) * 0.07 },
      role,
    }
  })
}

fn behind(number: Int) -> F32 { 1.6 + F32(number) * 0.85 + random(number) * 0.35 }

// The children, and the dog that goes with them, are too small to wade or to outrun the flood.
fn Neighbour.safe_place(self, reach: Reach, number: Int, x: F32) -> F32 {
  inland = F32(neighbours - 1 - number) * 1.5
  if @role == :child { reach.above_the_tide(x, inland) } else { reach.shallow(x) }
}

pub fn follow(
  edit folk: [Neighbour],
  load: House,
  reach: Reach,
  is_heaving: Bool,
  is_rope_needed: Bool,
) {
  require folk.size >= hands and folk[..hands].all(one => one.role == :hand)
  claim every one in folk { one.doing != :heaving or (is_heaving and one.role == :hand) }
  claim if is_rope_needed { holding(folk) >= 2 }

  // The first to heave pushes on the house, and each of the rest on the back of the one in front.
  var last_back = load.stern()
  for number, edit one in folk {
    invariant every at in 0..hands { folk[at].role == :hand }
    invariant if is_rope_needed {
      holding(folk[..number]) >= min(number, hands) - (hands - rope_keepers)
    }

    if is_rope_needed and hands - rope_keepers <= number < hands {
      one.keep_rope(load, reach, number, is_heaving)
      continue
    }

    heaves = is_heaving and one.role == :hand
    goal = load.stern() - (if heaves { 0.2 + F32(number) * 0.42 } else { behind(number) })
    place = one.safe_place(reach, number, goal)
    one.feet.walk(place, run, if place > load.x() { -1 } else { 1 })
    is_in_touch = one.feet.facing == 1 and last_back - one.feet.x < arms_reach
    one.doing = if not one.feet.is_at(goal) or (heaves and not is_in_touch) {
      :waiting
    } else if heaves {
      :heaving
    } else {
      :following
    }

    if one.doing == :heaving { last_back = min(last_back, one.feet.x) }
  }
}

// A keeper has the rope wherever they are. During a shout they close up behind those who push, and
// afterward they drop back in short steps, so as not to turn their back on the house.
fn Neighbour.keep_rope(edit self, load: House, reach: Reach, number: Int, is_heaving: Bool) {
  goal =
    load.stern() - (if is_heaving { 3.7 - F32(hands - 1 - number) * 0.7 } else { behind(number) })
  @feet.walk(reach.shallow(max(goal, @feet.x - 0.2)), run, 1)
  @doing = :following
}

// They line up along the water's edge, and give way to the tide.
pub fn watch(edit folk: [Neighbour], reach: Reach, x: F32) {
  claim every one in folk { one.doing != :heaving }

  for number, edit one in folk {
    apart = behind(folk.size - 1 - number) - 1.6
    place = one.safe_place(reach, number, reach.ashore(x, 0) - apart * reach.seaward())
    one.feet.walk(place, run * 0.7, reach.seaward())
    one.doing = :waiting
  }
}

// Four go behind the pit and four behind the table, and the children chase each other in front.
pub fn dine(edit folk: [Neighbour], time: F32) {
  claim every one in folk { one.doing != :heaving }

  for number, edit one in folk {
    turn = F32(number)
    (goal, lane) = match one.role {
      :hand if number < 4 => (coast.hearth - 2.3 + turn * 0.7 + F32(number / 2) * 2.5, F32(0.9))
      :hand => (coast.dining_table + (turn - 5.5) * 1.15, F32(0.9))
      :musician => (coast.new_site + 6, F32(0.8))
      :child => (coast.hearth + 3 + shading.sin(time * 0.35 + turn * 0.4) * 5, F32(0.05))
    }

    middle = if number < 4 { coast.hearth } else { coast.dining_table }
    one.feet.walk(
      goal,
      run * 0.7,
      shading.sign(if one.role == :child { one.feet.speed } else { middle - goal }),
    )
    one.feet.lane = toward(one.feet.lane, lane, 0.3)
    one.doing = if one.role == :hand and one.feet.is_at(goal) { :eating } else { :waiting }
  }
}

pub fn Neighbour.has_rope(self) -> Bool { @role == :hand and @doing == :following }

pub fn holding(folk: [Neighbour]) -> Size { folk.count(one => one.has_rope()) }

pub fn heaving(folk: [Neighbour]) -> u8 { u8(folk.count(one => one.doing == :heaving)) }
