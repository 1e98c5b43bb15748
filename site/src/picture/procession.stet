// Poses one shore's neighbours and oxen by what each is doing.
import shading { Vec2, mix, random, saturate, sin, smoothstep, vec2 }
import ../land/coast
import ../minga/crowd { Neighbour }
import ../minga/house { House }
import ../minga/party { Party }
import ../minga/rollers { Roller }
import ../minga/teams { Team }
import ../minga/walker { Walker }
import ./animals
import ./people { Pose }
import ./scene { Scene }
import ./sketch { Sketch }
import ./strip { Row, row_of_neighbour, row_of_team, stand, stand_team }
import ./timber

// A figure's number picks its face and clothes, or its coat. Each shore counts from a number of its
// own: the crowd and the oxen from there, and the others from these. Any that differ would do.
const first_porter = 20
const first_leading_drover = 40
const first_watering_drover = 45

fn first_face(party: Party) -> Int { Int(party.reach.shore) * 101 }

// ## The oxen

// How far a team's heads hang. In the shallows they keep their muzzles above the water.
fn stoop_of(team: Team, scene: Scene) -> F32 {
  depth = scene.sea.level - scene.coast.height(team.feet.x + team.feet.facing * 1.5)
  min(mix(team.weariness() * 0.65, 0.45, team.drinking), saturate(0.9 - depth * 1.1))
}

pub fn teams(edit sketch: Sketch, scene: Scene, party: Party, row: Row) {
  farthest_first = List
    .filled_by(party.herd.size, number => number)
    .filter(number => row_of_team(party.herd[number]) == row)
    .filter(number => scene.shows(party.herd[number].feet.x, 3))
    .sorted_by(number => -party.herd[number].feet.lane)
  for number in farthest_first {
    team = party.herd[number]
    (who, feet) = (first_face(party) + number, team.feet)
    if not is_drover_in_front(team) { drover(edit sketch, scene, party, number) }
    hunger = sin(scene.sea.time * 0.35 + F32(who) * 2)
    appetite = if team.is_hitched { 0 } else { smoothstep(-0.6, -0.2, hunger) }
    grazing = saturate(1 - (feet.lane - 1).abs()) * saturate(1 - feet.speed.abs() * 3) * appetite
    stand_team(edit sketch, scene, team)
    is_yoked = team.is_hitched or row == :front
    animals.team(edit sketch, who, feet, is_yoked, stoop_of(team, scene), grazing, scene.sea.time)
  }

  // These come afterward, or the next team's rumps would hide them.
  for number in farthest_first {
    team = party.herd[number]
    if team.weariness() > 0 {
      stand_team(edit sketch, scene, team)
      animals.steam(edit sketch, number, stoop_of(team, scene), team.weariness(), scene.sea.time)
    }

    if is_drover_in_front(team) { drover(edit sketch, scene, party, number) }
  }
}

// A file's rope runs from the bow to each yoke in turn, and is straighter the harder they pull.
pub fn traces(edit sketch: Sketch, scene: Scene, herd: [Team], load: House, row: Row) {
  var from = load.point(timber.bow_ring)
  for team in herd.filter(each => each.is_hitched and row_of_team(each) == row) {
    stand_team(edit sketch, scene, team)
    to = sketch.point(animals.yoke_at(stoop_of(team, scene)))
    sketch.place(Vec2.zero())
    sketch.rope(from, to, timber.slack(load), timber.hemp)
    from = to
  }
}

// ## The drovers

fn is_drover_in_front(team: Team) -> Bool { team.drinking > 0.75 }

// A drover leads every other team, with a long cane. At a halt they come round with a pail, and
// another steps out from behind each of the teams between.
fn drover(edit sketch: Sketch, scene: Scene, party: Party, number: Int) {
  (team, leads) = (party.herd[number], number % 2 == 0)
  if not leads and team.drinking == 0 { return }

  first = if leads { first_leading_drover } else { first_watering_drover }
  who = first + (first_face(party) + number) / 2
  watering = Watering(edit sketch, scene, team)
  stand(edit sketch, scene, drovers_feet(scene, team, leads, watering))
  pose = drovers_pose(sketch, team, who, leads, watering)
  people.person(edit sketch, who, pose)

  hand = pose.shoulders() + pose.near_hand
  if leads { cane(edit sketch, hand, watering) }
  if watering.come > 0 { pail(edit sketch, hand, watering) }
}

// To water a team, its drover stands at `place` and holds the middle of the pail's rim at `rim`.
// `side` is 1 if that puts them to the right of the pail, and -1 if to the left. `come` runs from 0
// to 1 as they get there.
data Watering { place: F32, rim: Vec2, side: F32, come: F32 }

fn Watering.new(edit sketch: Sketch, scene: Scene, team: Team) -> Watering {
  stand_team(edit sketch, scene, team)
  place = watering_place(scene, team.feet)
  rim = sketch.point(animals.pail_at(stoop_of(team, scene)))
  Watering {
    place,
    rim,
    side: F32(1).copysign(place - rim.x),
    come: smoothstep(0, 1, team.drinking),
  }
}

// The pail is held by the nearer edge of its rim.
fn Watering.to_edge(self) -> Vec2 { vec2(@side * animals.pail_radius, 0) }

fn drovers_feet(scene: Scene, team: Team, leads: Bool, watering: Watering) -> Walker {
  feet = team.feet
  (x, lane) = if leads {
    (drovers_place(scene, feet), drovers_lane(feet))
  } else {
    (feet.x, feet.lane)
  }

  Walker {
    x: mix(x, watering.place, watering.come),
    lane: mix(lane, feet.lane, watering.come),
    facing: mix(feet.facing, -watering.side, smoothstep(0.5, 1, team.drinking)),
  }
}

// The sketch has to be at the drover's feet, to tell how far they reach for the pail.
fn drovers_pose(sketch: Sketch, team: Team, who: Int, leads: Bool, watering: Watering) -> Pose {
  (come, steps) = (watering.come, sin(team.drinking * 3.14))
  legs = people.walking(team.feet.walked + F32(who) + come * 2, team.feet.speed.abs() + steps)
  pose = Pose {
    ..legs,
    lean: mix(legs.lean, 0.3, come),
    crouch: mix(if leads { 0 } else { 1 }, 0.35, come),
  }

  held = sketch.part_at(watering.rim + watering.to_edge()) - pose.shoulders()
  Pose { ..pose, near_hand: vec2(0.36, -0.15).mix(held, smoothstep(0.8, 1, team.drinking)) }
}

// It's put behind them while they hold the pail.
fn cane(edit sketch: Sketch, hand: Vec2, watering: Watering) {
  grip = hand.mix(vec2(-0.3, 0.7), watering.come)
  sketch.line(grip - vec2(0.12, 0.6), grip + vec2(0.3, 1.5), 0.018, timber.hemp)
}

fn pail(edit sketch: Sketch, hand: Vec2, watering: Watering) {
  sketch.place(sketch.point(hand) - watering.to_edge() * watering.come, scale: watering.come)
  animals.pail(edit sketch)
}

// A drover walks on the far side of the team, and closes in to pass the feast on the same side.
fn drovers_lane(team: Walker) -> F32 {
  closeness = smoothstep(coast.feast_from - 3, coast.feast_from, team.x)
  mix(mix(0.7, 0.2, closeness), 1.2, team.lane)
}

fn watering_place(scene: Scene, team: Walker) -> F32 {
  mix(team.x, drovers_place(scene, team), 1.2)
}

// Where the water is deep ahead of the oxen, the drover drops back to their shoulders.
fn drovers_place(scene: Scene, team: Walker) -> F32 {
  lead = team.facing * 2.1
  depth = scene.sea.level - scene.coast.height(team.x + lead)
  team.x + lead * mix(1, 0.3, smoothstep(0.4, 1.1, depth))
}

// ## The neighbours

pub fn porters(edit sketch: Sketch, scene: Scene, party: Party, logs: [Roller], are_dancing: Bool) {
  for number, pair in party.crew {
    if not scene.shows(pair.feet.x, 3) { continue }

    first = first_face(party) + first_porter + number * 2
    if are_dancing {
      cueca(edit sketch, scene, first, pair.feet.x)
      continue
    }

    is_laden = pair.held() is not none
    if pair.held() is some(log) {
      timber.log(edit sketch, logs[log], pair.raised, scene.coast.grade(pair.feet.x))
    }

    for end in 0..2 {
      who = first + end
      side = F32(end * 2 - 1)

      // They face each other over a log that's near the ground.
      facing = if is_laden and pair.raised < 0.7 { -side } else { pair.feet.facing }
      stand(edit sketch, scene, Walker { x: pair.feet.x + side * 0.7, facing })
      legs = people.walking(pair.feet.walked + F32(who), pair.feet.speed)
      people.person(edit sketch, who, if is_laden { lifting(legs, pair.raised) } else { legs })
    }
  }
}

// In the cueca, two partners circle each other with handkerchiefs in the air.
fn cueca(edit sketch: Sketch, scene: Scene, first: Int, x: F32) {
  time = scene.sea.time + F32(first)
  for partner in 0..2 {
    round = shading.direction(time * 0.9) * F32(partner * 2 - 1)
    stand(edit sketch, scene, Walker {
      x: x + round.x * 0.8,
      lane: 0.12 + round.y * 0.12,
      facing: (round.x * -4).clamp(-1, 1),
    })

    pose = people.walking(time * 1.6, 0.45).waving(time)
    people.person(edit sketch, first + partner, pose)
    hand = pose.shoulders() + pose.near_hand
    sketch.limb(hand, hand + vec2(sin(time * 6 - 1) * 0.2, 0.16), 0.02, 0.09, shading.white)
  }
}

fn lifting(legs: Pose, raised: F32) -> Pose {
  hand = vec2(0.3, -0.45).mix(vec2(0.3, 0.3), raised)
  Pose {
    ..legs,
    lean: mix(0.8, 0.08, raised),
    crouch: 1 - raised,
    near_hand: hand,
    far_hand: hand + vec2(0.1, 0),
  }
}

// Draws one row of the crowd, and returns where its hands are on the stern rope.
pub fn crowd(edit sketch: Sketch, scene: Scene, party: Party, load: House, row: Row) -> List<Vec2> {
  var grips = List<Vec2>()
  for number, one in party.folk {
    if row_of_neighbour(one) != row { continue }

    // The rope may be in view though whoever has it isn't.
    if not scene.shows(one.feet.x, 3) and not one.has_rope() { continue }

    who = first_face(party) + number
    pose = pose_of(one, who, load, scene.sea.time)
    size: F32 = if one.role == :child { 0.66 } else { 0.97 + random(who) * 0.1 }
    stand(edit sketch, scene, one.feet, size: size)
    figure(edit sketch, one, who, pose, scene.sea.time)
    if one.has_rope() { grips.push(sketch.point(pose.shoulders() + pose.near_hand)) }
  }

  grips
}

// It goes from hand to hand, nearest first, since people pass each other on the way to their
// places.
pub fn stern_rope(edit sketch: Sketch, load: House, take grips: List<Vec2>) {
  grips.sort_with((one, other) => one.x > other.x)
  var from = load.point(timber.bow_ring * vec2(-1, 1))
  sketch.place(Vec2.zero())
  for to in grips {
    sketch.rope(from, to, 0.1 * (1 - holding_back(load)), timber.hemp)
    from = to
  }
}

// It goes with the last of the children, a step farther from the sea and at the front of the strip.
pub fn dog(edit sketch: Sketch, scene: Scene, party: Party) {
  child = party.folk.last() else return
  x = child.feet.x - party.reach.seaward() * 0.7
  stand(edit sketch, scene, Walker { ..child.feet, x, lane: 0.05 })
  animals.dog(edit sketch, child.feet, scene.sea.time)
}

fn figure(edit sketch: Sketch, one: Neighbour, who: Int, pose: Pose, time: F32) {
  if one.role == :musician {
    people.accordionist(edit sketch, who, pose, time)
  } else {
    people.person(edit sketch, who, pose)
  }

  if one.doing == :eating {
    plate = pose.shoulders() + pose.far_hand + vec2(0, 0.06)
    sketch.line(plate - vec2(0.15, 0), plate + vec2(0.15, 0), 0.03, shading.white)
  }
}

// How hard they have to lean on the stern rope, from 0 to 1.
fn holding_back(load: House) -> F32 {
  saturate(F32(load.footing.map(footing => footing.slope - footing.grip) else 0) / 8000)
}

fn pose_of(one: Neighbour, who: Int, load: House, time: F32) -> Pose {
  legs = people.walking(one.feet.walked + F32(who), one.feet.speed)
  match one.doing {
    :eating => Pose {
      far_hand: vec2(0.4, -0.2),
      near_hand: vec2(0.38, -0.1).mix(vec2(0.2, 0.2), saturate(sin(time * 1.5 + F32(who)))),
    }
    :heaving => Pose {
      ..legs,
      lean: 0.75,
      crouch: 0.3,
      near_hand: vec2(0.5, -0.05),
      far_hand: vec2(0.52, 0.1),
    }
    :following if one.role == :hand => Pose {
      ..legs,
      lean: 0.05 - holding_back(load) * 0.5,
      near_hand: vec2(0.3, -0.42),
      far_hand: vec2(0.42, -0.38),
    }
    else => if sin(time * 0.5 + F32(who) * 2.3) > 0.45 {
      legs.waving(time + F32(who))
    } else {
      legs
    }
  }
}
