import ../minga/minga { Meddlings, Minga, Settings, Stage, meddled, run_until }
import ./camera { Camera }
import ./sketch { extent }

// Any two hulls have water between their ends, or one is well above the other in the picture.
fn expect_boats_apart(minga: Minga) {
  var drawn = Sketch()
  fleet(edit drawn, Camera(minga).scene(minga, 1600, 900), minga.fleet, minga.house)
  hulls = paints.map(paint => extent(drawn, paint))
  for number, (low, high) in hulls {
    for (other_low, other_high) in hulls[..number] {
      rise = ((low + high) - (other_low + other_high)).y / 2
      expect high.x < other_low.x or other_high.x < low.x or rise.abs() > 1
    }
  }
}

test "the tow is seen apart from the idle boat as it passes" {
  var minga = meddled(1, :crossing, [])
  expect run_until(edit minga, Settings {}, now => {
    expect_boats_apart(now)
    now.house.x() > now.fleet[2].x
  })
}

test "whatever the viewer does, no two boats look like one" (
  seed: u16,
  from: Stage,
  changes: Meddlings,
) {
  set_time_limit(5m)
  var minga = meddled(seed, from, [])
  for change in changes {
    end = minga.sea.time + F32(change.wait + 1) * 3
    settings = change.begin(edit minga)
    expect run_until(edit minga, settings, now => {
      expect_boats_apart(now)
      now.sea.time > end
    })
  }
}
