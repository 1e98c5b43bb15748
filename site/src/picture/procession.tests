import ../minga/journeys {
  Meddlings, left_alone_until, run_for, run_until, watch_journey, watch_past,
}
import ../minga/minga { Minga, Settings, Stage }
import ./camera { Gaze }
import ./cast
import ./sketch { covers, ends, has_dot, joins, starts, undersides }
import ./viewing { layers, wide_scene }

fn yoke_of(team: Team, scene: Scene) -> Vec2 {
  var sketch = Sketch()
  stand_team(edit sketch, scene, team)
  sketch.point(animals.yoke_at(stoop_of(team, scene)))
}

fn expect_teams_in_order(minga: Minga) {
  scene = wide_scene(minga)
  drawn = layers(minga)
  ring = minga.house.point(timber.bow_ring)
  herd = minga.near.herd + minga.far.herd
  yokes = herd.filter(team => team.is_hitched).map(team => yoke_of(team, scene))
  expect yokes.size == minga.help().teams
  for number, yoke in yokes {
    expect ring.x < yoke.x < scene.right()
    expect drawn.any(
      layer => joins(layer, ring, yoke, timber.hemp) and covers(layer, yoke, timber.sawn)
    )
    for other in yokes[..number] {
      expect (other.x - yoke.x).abs() > 2 or (other.y - yoke.y).abs() > 0.7
    }
  }

  for team in herd {
    for x in [drovers_place(scene, team.feet), watering_place(scene, team.feet)] {
      expect minga.sea.level - minga.land.height(x) < 1.1
    }
  }
}

test "all the way down, each pulling team is in view, on a rope and clear of the rest" {
  set_time_limit(5m)
  settings = Settings { teams: each(3, 4, 6), tide: each(-1.3, -0.4, 0.0, 0.6, 1.3) }
  var minga = Minga(u16(each(1..4)), settings)
  expect run_until(edit minga, settings, now => {
    expect_teams_in_order(now)
    now.stage == :launching
  })
}

test "all the way up the far shore, each pulling team is in view, on a rope and clear of the rest" {
  set_time_limit(5m)
  settings = Settings { teams: each(4, 6), boats: 3, tide: each(none, -1.3, 0.0, 1.3) }
  var minga = left_alone_until(u16(each(1..3)), :landing)
  expect run_until(edit minga, settings, now => {
    expect_teams_in_order(now)
    now.stage == :home or (settings.teams < 6 and now.stall.ticks > 30 * 60)
  })
}

test "a team that a change of tide sends to the back file is clear of the rest before it pulls" {
  var minga = Minga(0, Settings {})
  run_for(edit minga, Settings { rain: 0, teams: 1, spacing: 1 }, 14)
  run_for(edit minga, Settings { rain: 0, teams: 4, spacing: 1.225 }, 42)
  expect run_until(edit minga, Settings { rain: 0, teams: 4, spacing: 1, tide: -0.325 }, now => {
    expect_teams_in_order(now)
    now.stage == :launching
  })
}

test "whatever the viewer does, each pulling team is in view, on a rope and clear of the rest" (
  seed: u16,
  is_across: Bool,
  changes: Meddlings,
) {
  set_time_limit(5m)
  watch_journey(seed, if is_across { :landing } else { :hauling }, changes, expect_teams_in_order)
}

// Each neighbour whose push counts has a hand on the house, or on the back of one who has.
fn expect_heavers_in_touch(minga: Minga) {
  scene = wide_scene(minga)
  heavers = (minga.near.folk + minga.far.folk).filter(one => one.doing == :heaving)
  expect heavers.size == minga.help().neighbours

  var back = minga.house.stern(), sketch = Sketch()
  for one in heavers.sorted_by(each => (each.feet.x * -1000).to_int_clamped(-300_000, 0)) {
    pose = pose_of(one, 0, minga.house, 0)
    stand(edit sketch, scene, one.feet)
    expect sketch.point(pose.shoulders() + pose.far_hand).x > back - 0.1
    back = one.feet.x
  }
}

test "neighbours who run up from the shore push only when they can reach the house" {
  var minga = left_alone_until(1, :climbing)
  minga.call_heave()
  watch_past(edit minga, Settings {}, 9, expect_heavers_in_touch)
}

test "whatever the viewer does, nobody who heaves is pushing at the air" (
  seed: u16,
  is_across: Bool,
  changes: Meddlings,
) {
  set_time_limit(5m)
  watch_journey(
    seed,
    if is_across { :climbing } else { :hauling },
    changes,
    expect_heavers_in_touch,
  )
}

test "while the slope would run away with the house, a stern rope leads back to the neighbours" {
  var minga = Minga(1, Settings {})
  expect run_until(edit minga, Settings {}, now => {
    if holding_back(now.house) > 0 {
      drawn = cast.behind_house(now, wide_scene(now))
      rope_ends = ends(drawn, now.house.point(vec2(-4.3, 0.4)), timber.hemp)
      expect rope_ends.size == 1 and rope_ends[0].x.is_near(now.near.folk[7].feet.x, 0.5)
    }

    now.stage == :launching
  })
}

// Those who are drawn with a hand on a rope that leads to the stern.
fn seen_on_stern_rope(minga: Minga, scene: Scene) -> List<Neighbour> {
  (drawn, ring) = (cast.behind_house(minga, scene), minga.house.point(vec2(-4.3, 0.4)))
  var found = List<Neighbour>(), sketch = Sketch()
  for party in [minga.near, minga.far] {
    for number, one in party.folk {
      if not scene.shows(one.feet.x, 0) { continue }

      who = first_face(party) + number
      pose = pose_of(one, who, minga.house, minga.sea.time)
      stand(edit sketch, scene, one.feet, size: 0.97 + random(who) * 0.1)
      hand = sketch.point(pose.shoulders() + pose.near_hand)
      if joins(drawn, ring, hand, timber.hemp) and has_dot(drawn, hand) { found.push(one) }
    }
  }

  found
}

fn does_slope_beat_grip(minga: Minga) -> Bool {
  minga.house.footing is some(footing) and footing.slope > footing.grip
}

fn expect_house_held_back(minga: Minga) {
  if not does_slope_beat_grip(minga) { return }

  holders = seen_on_stern_rope(minga, wide_scene(minga))
  expect holders.size >= 2 and holders.size + minga.help().neighbours <= 8
  for one in holders {
    expect one.role == :hand and one.doing != :heaving and one.feet.x < minga.house.stern()
  }
}

test "before, during and after a shout on the hill, two or more are seen on the stern rope" {
  set_time_limit(2m)
  var minga = Minga(1, Settings {}), most_pushing = 0
  run_for(edit minga, Settings {}, 15)
  expect_house_held_back(minga)
  minga.call_heave()
  for _ in 0..15 * 60 {
    minga.tick(Settings {})
    expect does_slope_beat_grip(minga)
    expect_house_held_back(minga)
    most_pushing = max(most_pushing, Int(minga.help().neighbours))
  }

  expect most_pushing == 6
}

test "with a shout every 7 s, the house is held back all the way down the hill and the beach" {
  set_time_limit(5m)
  var minga = Minga(1, Settings {}), ticks = 0
  while minga.stage == :hauling {
    if ticks % (7 * 60) == 5 * 60 { minga.call_heave() }
    minga.tick(Settings {})
    ticks += 1
    expect_house_held_back(minga)
    expect_heavers_in_touch(minga)
  }
}

test "whatever the viewer does, people are seen holding back a house that would run away" (
  seed: u16,
  changes: Meddlings,
) {
  set_time_limit(5m)
  watch_journey(seed, :hauling, changes, expect_house_held_back)
}

test "if the tide is lowered and the logs are unlashed on the beach, the rope is taken at once" {
  set_time_limit(2m)
  var minga = Minga(1, Settings {})
  (place, seconds_lashed) = (each(F32(68), 74, 80), each(F32(0.5), 20))
  expect run_until(edit minga, Settings {}, now => now.house.x() > place)
  run_for(edit minga, Settings { boats: 0, tide: 1.3 }, seconds_lashed)
  expect minga.are_logs_lashed()

  var ticks_held = 0
  while ticks_held < 120 {
    expect minga.sea.time < 200
    minga.tick(Settings { boats: 0, tide: -1.3 })
    expect_house_held_back(minga)
    if does_slope_beat_grip(minga) { ticks_held += 1 }
  }
}

test "a viewer who has zoomed in on the stern still sees its rope, during a shout too" {
  var minga = Minga(1, Settings {})
  run_for(edit minga, Settings {}, 15)
  minga.call_heave()
  for _ in 0..10 * 6 {
    run_for(edit minga, Settings {}, 0.1)
    scene = wide_scene(minga, gaze: Gaze { middle: vec2(0.45, 0.5), zoom: 4 })
    ring = minga.house.point(vec2(-4.3, 0.4))
    expect scene.shows(ring.x, 0) and does_slope_beat_grip(minga)
    expect ends(cast.behind_house(minga, scene), ring, timber.hemp).size == 1
  }
}

const dogs_nose_and_ear = shading.rgb(0.015, 0.012, 0.012)

fn expect_dogs_to_breathe(minga: Minga) {
  for party in [minga.near, minga.far] {
    var drawn = Sketch()
    dog(edit drawn, wide_scene(minga), party)
    head = starts(drawn, dogs_nose_and_ear)
    expect head.size == 2
    for part in head { expect part.y > minga.sea.surface(part.x) }
  }
}

test "in a downpour on the far beach, the waves don't close over the dog" {
  var minga = left_alone_until(1, :crossing)
  expect run_until(edit minga, Settings { rain: 1, teams: 5, tide: -0.4 }, now => {
    expect_dogs_to_breathe(now)
    now.stage == :home
  })
}

test "whatever the viewer does, each dog has its head above the waves" (
  seed: u16,
  from: Stage,
  changes: Meddlings,
) {
  set_time_limit(5m)
  watch_journey(seed, from, changes, expect_dogs_to_breathe)
}

test "at the curanto, a viewer who zooms out can see every team at its hay" {
  var minga = left_alone_until(1, :home)
  run_for(edit minga, Settings {}, 25)
  scene = wide_scene(minga, gaze: Gaze { zoom: 0.4 })
  var drawn = Sketch()
  teams(edit drawn, scene, minga.far, :back)
  expect undersides(drawn).all(point => scene.shows(point.x, 0))
}
