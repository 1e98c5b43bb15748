import ../minga/minga { Minga, Settings }
import ./camera { Camera }

test "all the way across, every layer of grains carries just the ground's share of the house" {
  var minga = Minga(2, Settings {})
  for _ in 0..100 {
    for _ in 0..180 { minga.tick(Settings {}) }
    roots = Roots(minga.house, Camera(minga).scene(minga, 16, 9))
    bearing = minga.house.bearing else panic("it's held up")
    expect roots.layers.size == 60
    for layer in roots.layers {
      expect layer.sum(grain => grain.total()) == bearing.ground_kg() * 1000
    }
  }

  expect minga.stage == :home
}

test "the roots start under the logs, and branch" {
  minga = Minga(1, Settings {})
  roots = Roots(minga.house, Camera(minga).scene(minga, 16, 9))
  for at, grain in roots.layers[0] {
    x = F32(roots.first_column + at) * 0.16
    if grain.total() > 0 {
      expect minga.logs.any(log => log.place == :under and log.at.x.is_near(x, 0.17))
    }
  }

  loaded = roots.layers.map(layer => layer.count(grain => grain.total() > 0))
  expect 8 <= loaded[0] <= 10 and 25 < loaded[30] < 70
}
