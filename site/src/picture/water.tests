import ../land/lattice
import ../minga/minga { Minga, Settings }
import ./camera { Camera }

expect Water(Coast(1)).grains.size + lattice.grain_count == 100_000

test "the glow is brightest under the house, reaches past its ends, and grows with the water's share" {
  minga = Minga(1, Settings {})
  scene = Camera(minga).scene(minga, 16, 9)
  afloat = Hull { at: vec2(130, 0), speed: 0, share: 1 }
  under = pressure(scene, afloat, vec2(130, -2))
  expect under > pressure(scene, afloat, vec2(136, -2)) > 0.1
  expect pressure(scene, afloat, vec2(150, -2)) == 0
  expect pressure(scene, Hull { ..afloat, share: 0.25 }, vec2(130, -2)) == under / 4
}
