import ../minga/journeys {
  Meddlings, left_alone_until, make_changes, run_for, run_until, watch_past,
}
import ../minga/minga { Minga, Settings }
import ../minga/story
import ./sketch { footprints, turn_of }
import ./viewing { layers, wide_scene }

const dogs_legs = rgb(0.55, 0.3, 0.09) * 0.8

// The pit and the table take up this much of the strip of land, from its front edge.
const from_edge: F32 = 0.3
const to_edge: F32 = 0.72

// Whoever is level with a thing is in front of it and drawn over it, or behind it and drawn under
// it. This returns how many footprints are in front.
fn expect_passing(minga: Minga, x: F32, reach: F32, draw: fn(edit Sketch, Scene)) -> Int {
  drawn = layers(minga)
  var thing = Sketch(), in_front = 0
  draw(edit thing, wide_scene(minga))
  turn = turn_of(drawn, thing) else return 0
  for foot in footprints(drawn, dogs_legs).filter(each => (each.at.x - x).abs() < reach) {
    back = foot.at.y - minga.land.height(foot.at.x)
    expect back < from_edge or back > to_edge
    expect (foot.turn > turn) == (back < from_edge)
    if back < from_edge { in_front += 1 }
  }

  in_front
}

fn expect_pit_passed(minga: Minga) -> Int {
  expect_passing(minga, coast.hearth, 1.25, (edit sketch, scene) => pit(edit sketch, scene, 0))
}

test "29 s into the feast, a child and the dog are drawn over the pit as they pass in front" {
  var minga = Minga(1, Settings {})
  for _ in 0..7 { story.skip_ahead(edit minga, Settings {}) }
  run_for(edit minga, Settings {}, 29)
  expect expect_pit_passed(minga) >= 4
}

test "all through the feast, everyone passes in front of the pit and the table, or behind them" {
  set_time_limit(5m)
  settings = Settings { teams: each(3, 6) }
  var minga = left_alone_until(1, :climbing)
  expect run_until(edit minga, settings, now => {
    _ = expect_pit_passed(now)
    _ = expect_passing(now, coast.dining_table, 2.4, long_table)
    now.seconds_home > 75
  })
}

test "however the house comes home, nobody stands in the pit or is drawn through it" (
  seed: u16,
  changes: Meddlings,
) {
  set_time_limit(5m)
  var minga = left_alone_until(seed, :climbing)
  expect run_until(edit minga, Settings {}, now => now.house.x() > 178)

  // Teams are called and sent away beside the pit, and may be halted there.
  make_changes(edit minga, changes, (edit changed, change) => {
    watch_past(edit changed, change.settings(), F32(change.spells()), now => {
      _ = expect_pit_passed(now)
    })
  })

  expect run_until(edit minga, Settings { teams: 4 }, now => {
    _ = expect_pit_passed(now)
    now.seconds_home > 12
  })
}
