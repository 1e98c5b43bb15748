// The forces along the house's way: what the ground and the sea do, and how the helpers answer.
import ./bearing { Bearing, Kilograms, house_kg }
import ./motion { Forces, Motion, ticks_per_second }

// Friction and grade are in thousandths. Nothing grips more than bare skids that are dragged, since
// a log that rolled worse than that would slide.
pub const dragging = 400
pub const steepest = 300
pub type Friction = Int where 0 <= it <= dragging
pub type Grade = Int where -steepest <= it <= steepest

// A speed of the current or of the walkers, in millimeters a second.
pub type Flow = Int where -800 <= it <= 800
pub type Pace = Int where 0 <= it <= 2000

pub const most_teams = 6
pub const most_boats = 3
pub type Teams = Int where 0 <= it <= most_teams
pub type Boats = Int where 0 <= it <= most_boats

const newtons_per_team = 12_500
const newtons_per_boat = 25_000
const newtons_per_neighbour = 800

// The sea's drag on the floating house, in newtons for each millimeter a second.
const drag = 5

// A pull that only just beats the grip makes the house creep, until a few millimeters on it meets a
// little more. So it takes this many newtons to spare to free it. Boats need fewer, since they
// don't stop trying, and theirs are enough to have it going 2 cm a second in 2 s.
const spare_for_teams = 250
const spare_for_boats = 100

// The ground at one place where the house touches it. A positive grade is uphill.
pub data Surface { friction: Friction, grade: Grade }

// What the house stands on, summed up. `grip` and `slope` are in newtons.
pub type Footing {
  pub readonly grip: Int,
  pub readonly slope: Int,
  pub readonly afloat: Kilograms,
  pub readonly flow: Flow,
}
  // No mud can hold more than this, because the loads on it never come to more than one house.
  claim 0 <= @grip <= 40_000 and -30_000 <= @slope <= 30_000

  // The sea bed has no hold on a house that floats.
  claim if @afloat == house_kg { @grip == 0 and @slope == 0 }

pub fn Footing.of(bearing: Bearing, surfaces: [Surface], flow: Flow) -> Footing {
  require surfaces.size == bearing.on_ground.size
  claim if every surface in surfaces { surface.grade == 0 } { result.slope == 0 }
  claim result.afloat == bearing.on_water and result.flow == flow

  // Each surface counts by the load that's on it.
  spec places = range_list(0, surfaces.size)
  claim result.grip == places.sum(i => bearing.on_ground[i] * surfaces[i].friction) / 100
  claim result.slope == -places.sum(i => bearing.on_ground[i] * surfaces[i].grade) / 100

  // No hill draws the house up itself, and ground that's rough all over never lets it glide.
  claim if every surface in surfaces { surface.grade >= 0 } { result.slope <= 0 }
  claim if every surface in surfaces { surface.grade <= 0 } { result.slope >= 0 }
  claim if every surface in surfaces { surface.friction > 0 } {
    result.grip >= bearing.ground_kg() / 100
  }

  // No hill is steep enough to run away with a house that's being dragged.
  claim if every surface in surfaces { surface.friction == dragging } {
    result.slope <= result.grip
  }

  var grip = 0, slope = 0
  for at, load in bearing.on_ground {
    invariant 0 <= grip <= dragging * bearing.on_ground[..at].sum()
    invariant slope.abs() <= steepest * bearing.on_ground[..at].sum()
    invariant slope == -range_list(0, at).sum(i => bearing.on_ground[i] * surfaces[i].grade)
    invariant if every each in surfaces { each.friction > 0 } {
      grip >= bearing.on_ground[..at].sum()
    }

    grip += load * surfaces[at].friction
    slope -= load * surfaces[at].grade
  }

  // A kilogram weighs ten newtons, so a thousandth of its weight is a hundredth of a newton.
  Footing { grip: grip / 100, slope: slope / 100, afloat: bearing.on_water, flow }
}

// Who is pulling or pushing, and the pace that they're trying to keep.
pub data Help { teams: Teams = 0, boats: Boats = 0, neighbours: u8 = 0, pace: Pace = 0 }

pub fn Help.strength(self) -> Size {
  claim result == @teams * 12_500 + @boats * 25_000 + @neighbours * 800

  @teams * newtons_per_team + @boats * newtons_per_boat + Int(@neighbours) * newtons_per_neighbour
}

// The helpers pull as hard as their pace needs, if they can. If the house would outrun them or slip
// back, they check it with a stern rope and chocks, which hold only as well as the ground does.
pub fn forces(footing: Footing, help: Help, motion: Motion) -> Forces {
  claim result.pull <= help.teams * 12_500 + help.boats * 25_000 + help.neighbours * 800
  claim result.slope == footing.slope
  claim if footing.afloat == 0 or footing.flow == 0 { result.current == 0 }

  speed = motion.millimeters_per_second()
  current = drag * footing.flow * footing.afloat / house_kg
  resistance = footing.grip + drag * speed.abs() * footing.afloat / house_kg
  wanted = (help.pace - speed) * 12 + resistance - footing.slope - current
  best_check = (house_kg - footing.afloat) * 4
  pull = if help.pace == 0 { 0 } else { wanted.clamp(0, help.strength()) }
  would_slip_back = motion.momentum + pull + footing.slope + current < 0
  check = if help.pace == 0 or would_slip_back {
    best_check
  } else {
    (-wanted).clamp(0, best_check)
  }

  Forces { pull, slope: footing.slope, current, resistance: resistance + check }
}

// The fewest teams that would start the house from here, though it might only creep.
pub fn Footing.teams_to_budge(self) -> Teams {
  // So the answer is never more than the teams that there are.
  claim never panics

  max(@hold() + 1, 0).ceil_div(newtons_per_team)
}

// The fewest teams that would get it going, and not just creeping.
pub fn Footing.teams_to_get_going(self) -> Teams {
  claim never panics

  max(@hold() + spare_for_teams, 0).ceil_div(newtons_per_team)
}

// The same for boats.
pub fn Footing.boats_to_get_going(self) -> Boats {
  claim never panics

  max(@hold() + spare_for_boats, 0).ceil_div(newtons_per_boat)
}

// The most pull that a house at rest can take without starting.
fn Footing.hold(self) -> Int { @grip - @slope - drag * @flow * @afloat / house_kg }

// Moves the house on by one tick, and returns the forces that did it.
pub fn haul(edit motion: Motion, footing: Footing, help: Help) -> Forces {
  spec was_still = old motion.momentum == 0
  spec is_alone = help.teams == 0 and help.boats == 0 and help.neighbours == 0

  // It never jumps, and gains no more speed than these helpers, this slope and this current can
  // give.
  claim motion.travel == old motion.travel + motion.momentum
  spec coasting = old motion.momentum + footing.slope
  claim motion.momentum <= max(coasting + help.strength() + drag * max(footing.flow, 0), 0)
  claim motion.momentum >= min(coasting + drag * min(footing.flow, 0), 0)

  // With no pulling, slope or current, a house at rest stays just where it is.
  claim if was_still
      and is_alone
      and footing.slope == 0
      and (footing.flow == 0 or footing.afloat == 0) {
    identical(motion, old motion)
  }

  // More help can always free it: all the teams will, and so will all the boats.
  claim if was_still and help.pace > 0 and (help.teams == most_teams or help.boats == most_boats) {
    motion.travel > old motion.travel
  }

  // The teams that are said to budge it will start it, and fewer wouldn't do by themselves.
  claim if was_still and help.pace > 0 and help.teams >= footing.teams_to_budge() {
    motion.travel > old motion.travel
  }

  claim if was_still
      and help.boats == 0
      and help.neighbours == 0
      and help.teams < footing.teams_to_budge() {
    motion.travel <= old motion.travel
  }

  // The teams that the page asks for don't leave it creeping. While it's under 2 cm a second, it
  // gains a millimeter a second in every four ticks.
  spec is_creeping = 0 <= old motion.momentum < momentum_at(20) and help.pace >= 50
  claim if is_creeping and help.teams >= footing.teams_to_get_going() {
    (motion.momentum - old motion.momentum) * 4 >= momentum_at(1)
  }

  // Nor do the boats that it counts as enough, though they may take longer.
  claim if is_creeping and help.boats >= footing.boats_to_get_going() {
    motion.momentum > old motion.momentum
  }

  // On dry land, a house that's been halted never runs away down the hill.
  claim if was_still and help.pace == 0 and footing.afloat == 0 { identical(motion, old motion) }

  // Nor does it ever roll back on those who walk behind it, however few are pulling.
  claim if old motion.momentum >= 0 and footing.afloat == 0 { motion.momentum >= 0 }

  // Nor does it run down those who walk ahead of it. They judge its speed to a millimeter a second.
  spec excess = old motion.momentum - momentum_at(help.pace)
  claim if footing.afloat == 0 and excess < momentum_at(1) {
    motion.momentum < momentum_at(help.pace + 1)
  }

  // If they slow down, the stern rope takes a hundredth or more off the excess in each tick.
  claim if footing.afloat == 0 and excess >= momentum_at(1) {
    motion.momentum <= old motion.momentum - min(excess, momentum_at(1000)) / 100
  }

  // The ground's whole grip works against a house that's going forward.
  spec most_current = if footing.afloat == 0 { 0 } else { drag * max(footing.flow, 0) }
  claim motion.momentum <= max(coasting + help.strength() + most_current - footing.grip, 0)

  // On dry land, any mix of helpers who can beat the grip and the slope brings it up to their pace.
  claim if footing.afloat == 0 and old motion.momentum >= 0 and excess < 0 {
    (motion.momentum > old motion.momentum) == (help.strength() + footing.slope > footing.grip)
  }

  // Adrift, it's drawn toward the speed of the current, and then stays at that.
  spec drift = momentum_at(footing.flow)
  claim if footing.afloat == house_kg and is_alone {
    (motion.momentum - drift).abs() < max((old motion.momentum - drift).abs(), momentum_at(1))
  }

  acting = forces(footing, help, motion)
  motion.tick(acting)
  acting
}

// The momentum of a house that goes at so many millimeters a second.
spec fn momentum_at(speed: Int) -> Int { speed * house_kg * ticks_per_second / 1000 }
