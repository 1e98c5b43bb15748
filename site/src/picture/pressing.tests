import ../minga/journeys { Meddling, meddled }
import ../minga/minga { Stage }
import ./camera { Camera }

test "the loads that the grains are handed add up, grain by grain, to the ground's share" (
  seed: u16,
  from: Stage,
  change: Meddling,
) {
  set_time_limit(5m)
  minga = meddled(seed, from, [change])
  pressing = Pressing(minga.house, Camera(minga).scene(minga, 16, 9))
  var given = List.filled(lattice.grain_count, F32(0)), on_top: F32 = 0

  // Only the grains within 18 m of the house are looked at, and all the weight has to be there.
  (first, last) = (lattice.column_at(minga.house.x() - 18), lattice.column_at(minga.house.x() + 18))
  for layer in 0..layers {
    for column in first..=last {
      grain = column * layers + layer
      passed = pressing.load(grain)
      if layer > 0 {
        expect (passed.x + passed.y).is_near(given[grain], 0.0001)
      } else if passed.x + passed.y > 0 {
        expect minga.house.contacts.any(contact => contact.x.is_near(F32(column) * 0.16, 0.17))
        on_top += passed.x + passed.y
      }

      if lattice.beneath(grain, 0) is some(left) { given[left] += passed.x }
      if lattice.beneath(grain, 1) is some(right) { given[right] += passed.y }
    }
  }

  expect on_top.is_near((1 - minga.house.water_share()) * 10, 0.001)
}
