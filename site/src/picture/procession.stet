// Poses one shore's neighbours and oxen by what each is doing.
import shading { Vec2, mix, random, saturate, sin, smoothstep, vec2 }
import ../land/coast
import ../minga/crowd { Neighbour }
import ../minga/house { House }
import ../minga/party { Party }
import ../minga/rollers { Roller }
import ../minga/teams { Team }
import ../minga/walker { Walker }
import ./animals
import ./backdrop
import ./people { Pose }
import ./scene { Scene }
import ./sketch { Sketch }
import ./timber

// Begins a figure on the strip of land. Those at the back are a little higher up, and smaller.
fn stand(edit sketch: Sketch, scene: Scene, feet: Walker, size: F32 = 1, tilt: F32 = 0) {
  back = feet.lane * 0.85
  at = scene.coast.ground_at(feet.x) + vec2(0, 0.05 + back)
  sketch.place(
    at,
    scale: size * (1 - feet.lane * 0.14),
    facing: feet.facing,
    tilt: tilt,
    waterline: back * (1 + backdrop.strip_fall),
  )
}

// Each shore has its own faces and coats.
fn first_face(party: Party) -> Int { Int(party.reach.shore) * 101 }

// ## The oxen

fn is_at_back(team: Team) -> Bool { team.feet.lane > 0.5 }

// How far a team's heads hang. In the shallows they keep their muzzles above the water.
fn stoop_of(team: Team, scene: Scene) -> F32 {
  depth = scene.sea.level - scene.coast.height(team.feet.x + team.feet.facing * 1.5)
  min(mix(team.weariness() * 0.65, 0.45, team.drinking), saturate(0.9 - depth * 1.1))
}

pub fn teams(edit sketch: Sketch, scene: Scene, party: Party, at_back: Bool) {
  farthest_first = List
    .filled_by(party.herd.size, number => number)
    .filter(number => is_at_back(party.herd[number]) == at_back)
    .filter(number => scene.shows(party.herd[number].feet.x, 3))
    .sorted_by(number => -party.herd[number].feet.lane)
  for number in farthest_first {
    team = party.herd[number]
    (who, feet) = (first_face(party) + number, team.feet)
    if not is_drover_in_front(team) { drover(edit sketch, scene, party, number) }
    hunger = sin(scene.sea.time * 0.35 + F32(who) * 2)
    appetite = if team.is_hitched { 0 } else { smoothstep(-0.6, -0.2, hunger) }
    grazing = saturate(1 - (feet.lane - 1).abs()) * saturate(1 - feet.speed.abs() * 3) * appetite
    stand(edit sketch, scene, feet, tilt: scene.coast.grade(feet.x))
    is_yoked = team.is_hitched or not at_back
    animals.team(edit sketch, who, feet, is_yoked, stoop_of(team, scene), grazing, scene.sea.time)
  }

  // These come afterward, or the next team's rumps would hide them.
  for number in farthest_first {
    team = party.herd[number]
    if team.weariness() > 0 {
      stand(edit sketch, scene, team.feet, tilt: scene.coast.grade(team.feet.x))
      animals.steam(edit sketch, number, stoop_of(team, scene), team.weariness(), scene.sea.time)
    }

    if is_drover_in_front(team) { drover(edit sketch, scene, party, number) }
  }
}

fn is_drover_in_front(team: Team) -> Bool { team.drinking > 0.75 }

// A drover walks at the heads of every other team, and shows the way with a long cane. At a halt
// they come round with a pail, and another steps out from behind each of the teams between.
fn drover(edit sketch: Sketch, scene: Scene, party: Party, number: Int) {
  (team, leads) = (party.herd[number], number % 2 == 0)
  if not leads and team.drinking == 0 { return }

  (feet, come) = (team.feet, smoothstep(0, 1, team.drinking))
  stand(edit sketch, scene, feet, tilt: scene.coast.grade(feet.x))
  rim = sketch.point(animals.pail_at(stoop_of(team, scene)))
  place = watering_place(scene, feet)
  side = F32(1).copysign(place - rim.x)
  from = if leads { drovers_place(scene, feet) } else { feet.x }
  stand(edit sketch, scene, Walker {
    x: mix(from, place, come),
    lane: mix(if leads { drovers_lane(feet) } else { feet.lane }, feet.lane, come),
    facing: mix(feet.facing, -side, smoothstep(0.5, 1, team.drinking)),
  })

  who = (first_face(party) + number) / 2 + (if leads { 40 } else { 45 })
  steps = sin(team.drinking * 3.14)
  legs = people.walking(feet.walked + F32(who) + come * 2, feet.speed.abs() + steps)
  var pose = Pose {
    ..legs,
    lean: mix(legs.lean, 0.3, come),
    crouch: mix(if leads { 0 } else { 1 }, 0.35, come),
    near_hand: vec2(0.36, -0.15),
  }

  // The pail is held by the nearer edge of its rim.
  to_edge = vec2(side * animals.pail_radius, 0)
  held = sketch.part_at(rim + to_edge) - pose.shoulders()
  pose.near_hand = pose.near_hand.mix(held, smoothstep(0.8, 1, team.drinking))
  people.person(edit sketch, who, pose)
  hand = pose.shoulders() + pose.near_hand
  if leads {
    cane = hand.mix(vec2(-0.3, 0.7), come)
    sketch.line(cane - vec2(0.12, 0.6), cane + vec2(0.3, 1.5), 0.018, timber.hemp)
  }

  if come > 0 {
    sketch.place(sketch.point(hand) - to_edge * come, scale: come)
    animals.pail(edit sketch)
  }
}

// A drover walks on the far side of the team, and closes in to pass the feast on the same side.
fn drovers_lane(team: Walker) -> F32 {
  closeness = smoothstep(coast.feast_from - 3, coast.feast_from, team.x)
  mix(mix(0.7, 0.2, closeness), 1.2, team.lane)
}

fn watering_place(scene: Scene, team: Walker) -> F32 {
  mix(team.x, drovers_place(scene, team), 1.2)
}

// Where the water is deep ahead of the oxen, the drover drops back to their shoulders.
fn drovers_place(scene: Scene, team: Walker) -> F32 {
  lead = team.facing * 2.1
  depth = scene.sea.level - scene.coast.height(team.x + lead)
  team.x + lead * mix(1, 0.3, smoothstep(0.4, 1.1, depth))
}

// A file's rope runs from the bow to each yoke in turn, and is straighter the harder they pull.
pub fn traces(edit sketch: Sketch, scene: Scene, herd: [Team], load: House, at_back: Bool) {
  var from = load.point(timber.bow_ring)
  for team in herd.filter(each => each.is_hitched and is_at_back(each) == at_back) {
    stand(edit sketch, scene, team.feet, tilt: scene.coast.grade(team.feet.x))
    to = sketch.point(animals.yoke_at(stoop_of(team, scene)))
    sketch.place(Vec2.zero())
    sketch.rope(from, to, timber.slack(load), timber.hemp)
    from = to
  }
}

// ## The neighbours

pub fn porters(edit sketch: Sketch, scene: Scene, party: Party, logs: [Roller], are_dancing: Bool) {
  for number, pair in party.crew {
    if not scene.shows(pair.feet.x, 3) { continue }

    if are_dancing {
      cueca(edit sketch, scene, first_face(party) + 20 + number * 2, pair.feet.x)
      continue
    }

    is_laden = pair.held() is not none
    if pair.held() is some(log) {
      timber.log(edit sketch, logs[log], pair.raised, scene.coast.grade(pair.feet.x))
    }

    for end in 0..2 {
      who = first_face(party) + 20 + number * 2 + end
      side = F32(end * 2 - 1)

      // They face each other over a log that's near the ground.
      facing = if is_laden and pair.raised < 0.7 { -side } else { pair.feet.facing }
      stand(edit sketch, scene, Walker { x: pair.feet.x + side * 0.7, facing })
      legs = people.walking(pair.feet.walked + F32(who), pair.feet.speed)
      people.person(edit sketch, who, if is_laden { lifting(legs, pair.raised) } else { legs })
    }
  }
}

// In the cueca, two partners circle each other with handkerchiefs in the air.
fn cueca(edit sketch: Sketch, scene: Scene, first: Int, x: F32) {
  time = scene.sea.time + F32(first)
  for partner in 0..2 {
    round = shading.direction(time * 0.9) * F32(partner * 2 - 1)
    stand(edit sketch, scene, Walker {
      x: x + round.x * 0.8,
      lane: 0.12 + round.y * 0.12,
      facing: (round.x * -4).clamp(-1, 1),
    })

    pose = people.walking(time * 1.6, 0.45).waving(time)
    people.person(edit sketch, first + partner, pose)
    hand = pose.shoulders() + pose.near_hand
    sketch.limb(hand, hand + vec2(sin(time * 6 - 1) * 0.2, 0.16), 0.02, 0.09, shading.white)
  }
}

fn lifting(legs: Pose, raised: F32) -> Pose {
  hand = vec2(0.3, -0.45).mix(vec2(0.3, 0.3), raised)
  Pose {
    ..legs,
    lean: mix(0.8, 0.08, raised),
    crouch: 1 - raised,
    near_hand: hand,
    far_hand: hand + vec2(0.1, 0),
  }
}

// Only the dog, and the children when they play, keep to the front of the strip.
pub fn crowd(edit sketch: Sketch, scene: Scene, party: Party, load: House, at_back: Bool) {
  var grips = List<Vec2>()
  for number, one in party.folk {
    if (one.feet.lane > 0.3) != at_back { continue }

    // The rope may be in view though whoever has it isn't.
    if not scene.shows(one.feet.x, 3) and not one.has_rope() { continue }

    who = first_face(party) + number
    pose = pose_of(one, who, load, scene.sea.time)
    stand(
      edit sketch,
      scene,
      one.feet,
      size: if one.role == :child { 0.66 } else { 0.97 + random(who) * 0.1 },
    )
    figure(edit sketch, one, who, pose, scene.sea.time)
    if one.has_rope() { grips.push(sketch.point(pose.shoulders() + pose.near_hand)) }
  }

  stern_rope(edit sketch, load, grips)
  if not at_back and party.folk.last() is some(last) {
    stand(edit sketch, scene, Walker {
      ..last.feet,
      x: last.feet.x - party.reach.seaward() * 0.7,
      lane: 0.05,
    })

    animals.dog(edit sketch, last.feet, scene.sea.time)
  }
}

// It goes from hand to hand, nearest first, since people pass each other on the way to their
// places.
fn stern_rope(edit sketch: Sketch, load: House, take grips: List<Vec2>) {
  grips.sort_with((one, other) => one.x > other.x)
  var from = load.point(timber.bow_ring * vec2(-1, 1))
  sketch.place(Vec2.zero())
  for to in grips {
    sketch.rope(from, to, 0.1 * (1 - holding_back(load)), timber.hemp)
    from = to
  }
}

fn figure(edit sketch: Sketch, one: Neighbour, who: Int, pose: Pose, time: F32) {
  if one.role == :musician {
    people.accordionist(edit sketch, who, pose, time)
  } else {
    people.person(edit sketch, who, pose)
  }

  if one.doing == :eating {
    plate = pose.shoulders() + pose.far_hand + vec2(0, 0.06)
    sketch.line(plate - vec2(0.15, 0), plate + vec2(0.15, 0), 0.03, shading.white)
  }
}

// How hard they have to lean on the stern rope, from 0 to 1.
fn holding_back(load: House) -> F32 {
  saturate(F32(load.footing.map(footing => footing.slope - footing.grip) else 0) / 8000)
}

fn pose_of(one: Neighbour, who: Int, load: House, time: F32) -> Pose {
  legs = people.walking(one.feet.walked + F32(who), one.feet.speed)
  match one.doing {
    :eating => Pose {
      far_hand: vec2(0.4, -0.2),
      near_hand: vec2(0.38, -0.1).mix(vec2(0.2, 0.2), saturate(sin(time * 1.5 + F32(who)))),
    }
    :heaving => Pose {
      ..legs,
      lean: 0.75,
      crouch: 0.3,
      near_hand: vec2(0.5, -0.05),
      far_hand: vec2(0.52, 0.1),
    }
    :following if one.role == :hand => Pose {
      ..legs,
      lean: 0.05 - holding_back(load) * 0.5,
      near_hand: vec2(0.3, -0.42),
      far_hand: vec2(0.42, -0.38),
    }
    else => if sin(time * 0.5 + F32(who) * 2.3) > 0.45 {
      legs.waving(time + F32(who))
    } else {
      legs
    }
  }
}
