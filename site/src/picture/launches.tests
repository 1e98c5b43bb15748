import ../minga/journeys {
  Meddlings, left_alone_until, make_changes, run_for, run_until, watch_journey, watch_past,
}
import ../minga/minga { Minga, Settings, Stage }
import ./cast
import ./sketch { covers, ends, extent }
import ./viewing { wide_scene }

// Any two hulls have water between their ends, or one is well above the other in the picture.
fn expect_boats_apart(minga: Minga) {
  var drawn = Sketch()
  fleet(edit drawn, wide_scene(minga), minga.fleet, minga.house)
  hulls = paints.map(paint => extent(drawn, paint))
  for number, (low, high) in hulls {
    for (other_low, other_high) in hulls[..number] {
      rise = ((low + high) - (other_low + other_high)).y / 2
      expect high.x < other_low.x or other_high.x < low.x or rise.abs() > 1
    }
  }
}

test "the tow is seen apart from the idle boat as it passes" {
  var minga = left_alone_until(1, :crossing)
  expect run_until(edit minga, Settings {}, now => {
    expect_boats_apart(now)
    now.house.x() > now.fleet[2].x
  })
}

test "whatever the viewer does, no two boats look like one" (
  seed: u16,
  from: Stage,
  changes: Meddlings,
) {
  set_time_limit(5m)
  var minga = left_alone_until(seed, from)
  make_changes(edit minga, changes, (edit changed, change) => {
    watch_past(edit changed, change.settings(), F32(change.spells() * 3), expect_boats_apart)
  })
}

// As many boats as the rules count have a line that leads forward from the sledge to their post.
fn expect_boats_on_ropes(minga: Minga) {
  scene = wide_scene(minga)
  drawn = cast.behind_house(minga, scene)
  ring = minga.house.point(timber.tow_ring)
  posts = ends(drawn, ring, timber.hemp)
  expect posts.size == minga.help().boats
  for post in posts { expect post.x > ring.x and covers(drawn, post, timber.wood) }
  if minga.house.forces.pull > 0 { expect posts.all(post => post.x < scene.right()) }
  for number, boat in minga.fleet {
    (low, high) = extent(drawn, paints[number])
    if boat.is_towing {
      expect posts.any(post => low.x < post.x < low.x + 0.5 and post.y.is_near(high.y, 0.7))
    }
  }
}

test "right up to the far shore, each boat that counts is ahead of the house on a towline" {
  settings = Settings { boats: 3, tide: each(none, -1.3, 0.0) }
  var minga = left_alone_until(1, :launching)
  expect run_until(edit minga, settings, now => {
    expect_boats_on_ropes(now)
    now.stage is :landing | :climbing
  })
}

test "a boat that a sudden ebb sends back alongside the house lets go of its towline" {
  var minga = left_alone_until(0, :crossing)
  expect run_until(edit minga, Settings {}, now => now.house.x() > 120)
  expect run_until(edit minga, Settings { tide: -1.3 }, now => {
    expect_boats_on_ropes(now)
    now.fleet[1].x < now.house.bow()
  })

  expect minga.help().boats == 1
}

test "boats that pull are in view, even as a wave's trough tells them to wait for the flood" {
  var minga = left_alone_until(1505, :launching)
  run_for(edit minga, Settings { rain: 1, teams: 0, spacing: 1, tide: 0.65 }, 42)
  run_for(edit minga, Settings { rain: 0.625, teams: 0, boats: 3, spacing: 1, tide: -0.65 }, 28)
  for _ in 0..28 * 60 {
    minga.tick(Settings { rain: 0.5, teams: 0, boats: 3, spacing: 1 })
    expect_boats_on_ropes(minga)
  }
}

test "whatever the viewer does, each boat that counts is on a towline, and no other is" (
  seed: u16,
  is_afloat: Bool,
  changes: Meddlings,
) {
  set_time_limit(5m)
  watch_journey(
    seed,
    if is_afloat { :crossing } else { :launching },
    changes,
    expect_boats_on_ropes,
  )
}
