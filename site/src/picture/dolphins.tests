import shading { Vec2 }
import ../land/coast { Coast }
import ../land/sea { Sea }
import ../minga/house { tick_seconds }
import ../minga/journeys { left_alone_until, opened_and_set, run_until }
import ../minga/minga { Minga, Settings }
import ./cast
import ./sketch { covers, starts, undersides }
import ./viewing { wide_scene }

// The topmost grains stand up to 11 cm proud of the coast's height.
const grains_above_bed: F32 = 0.15

// Checks that three dolphins are drawn, with every part clear of the bed, and returns where their
// white bellies are.
fn look_at_dolphins(scene: Scene) -> List<Vec2> {
  var drawn = Sketch()
  add(edit drawn, scene)
  for point in undersides(drawn) {
    expect point.y - scene.coast.height(point.x) > grains_above_bed
  }

  bellies = starts(drawn, belly_white)
  expect bellies.size == 3
  bellies
}

// In a tick a dolphin swims 5 cm at most, and turning round moves its belly by 6 cm more.
fn expect_no_jump(before: [Vec2], after: [Vec2]) {
  for number, belly in after { expect (belly - before[number]).length() < 0.12 }
}

// Looks at every tick.
fn watch_dolphins(edit minga: Minga, settings: Settings, seconds: Int) {
  var before = look_at_dolphins(wide_scene(minga))
  for _ in 0..seconds * 60 {
    minga.tick(settings)
    after = look_at_dolphins(wide_scene(minga))
    expect_no_jump(before, after)
    before = after
  }
}

test "when the tide is dragged down at the beach or in the channel, the dolphins clear the bed" {
  set_time_limit(5m)
  (untouched, tide) = each((100, F32(-1.3)), (140, F32(-0.5)))
  var minga = opened_and_set(Settings {}, F32(untouched))
  watch_dolphins(edit minga, Settings { tide }, 110)
}

test "on the first ten coasts, wherever the tide is held, the dolphins clear the bed" {
  set_time_limit(5m)
  settings = Settings { tide: each(-1.3, -0.5, 0.0, 1.3) }
  var minga = Minga(u16(each(1..=10)), settings)
  expect run_until(edit minga, settings, now => {
    _ = look_at_dolphins(wide_scene(now))
    now.sea.time > 120
  })
}

test "while the tide is swung to and fro in the channel, the dolphins swim on, clear of the bed" {
  set_time_limit(5m)
  var minga = left_alone_until(1, :crossing)
  for _ in 0..3 {
    watch_dolphins(edit minga, Settings { tide: -1.3 }, 20)
    watch_dolphins(edit minga, Settings { tide: 1.3 }, 20)
  }
}

test "left alone, each dolphin keeps the tow company" {
  var minga = left_alone_until(1, :crossing), seconds_seen: [F32; 3] = [0, 0, 0]
  expect run_until(edit minga, Settings {}, now => {
    scene = wide_scene(now)
    for number, belly in look_at_dolphins(scene) {
      expect covers(cast.behind_house(now, scene), belly, belly_white)
      if scene.shows(belly.x, -1) { seconds_seen[number] += 1.0 / 6 }
    }

    now.stage != :crossing
  })

  expect seconds_seen.all(seconds => seconds > 20)
}

// The Tide slider's range, in tenths of a meter.
type Tenths = Int where -13 <= it <= 13

// A lap of the channel takes 40 seconds. Each dolphin should also dive, and none should get clear
// of the bed by taking to the air.
test "on any coast, at any time and any tide, each dolphin swims between the bed and the surface" (
  seed: u16,
  seconds: u16,
  from: Tenths,
  to: Tenths,
) {
  set_time_limit(5m)
  var scene = Scene { ..wide_scene(Minga(1, Settings {})), coast: Coast(seed) }
  scene.sea = Sea { level: F32(from) / 10, time: F32(seconds) }
  var before = look_at_dolphins(scene), deepest: [F32; 3] = [0, 0, 0]
  for tick in 1..=40 * 60 {
    scene.sea.time = F32(seconds) + F32(tick) * tick_seconds
    scene.sea.step(tick_seconds, F32(to) / 10, 0)
    after = look_at_dolphins(scene)
    expect_no_jump(before, after)
    for number, belly in after {
      expect belly.y < scene.sea.level + 0.1
      deepest[number] = max(deepest[number], scene.sea.level - belly.y)
    }

    before = after
  }

  expect deepest.all(depth => depth > 1)
}
