const land = Coast(1)

fn logs_at(spacing: F32) -> List<F32> {
  count = (7 / spacing).to_int_clamped(1, 9)
  List.filled_by(count + 1, k => coast.old_site + (F32(k) - F32(count) / 2) * spacing)
}

// The house on its old site, in a still flood of this depth.
fn settled(logs: [F32], wetness: F32, depth: F32) -> House {
  sea = Sea { level: land.height(coast.old_site) + depth, swell: 0 }
  var house = House(land)
  for _ in 0..900 { house.tick(land, sea, wetness, logs, false, Help {}) }
  house
}

test "at rest, the pushes of ground and water come to one house, and are the shares that are shown" {
  house = settled(logs_at(each(1.0, 2.8)), each(0.0, 1.0), each(-1.0, 0.7, 1.0, 1.3, 2.5))
  shares = house.bearing else panic("it's held up")
  expect (house.contacts.sum(contact => contact.push) + house.lift).is_near(100_000, 20)
  expect F32(shares.on_water).is_near(house.lift / 10, 3)
  for i, contact in house.contacts {
    expect F32(shares.on_ground[i]).is_near(contact.push / 10, 3)
  }
}

test "rising water takes the load little by little, until the house floats at its draft" {
  depths: List<F32> = [0, 0.7, 1.1, 2.5]
  [dry, shallow, deeper, deep] = depths.map(depth => settled(logs_at(1.5), 0, depth)) else return
  expect 0 == dry.water_share() < shallow.water_share() < deeper.water_share() < 1
  expect deep.water_share() == 1 and deep.contacts.is_empty()
  expect deep.height.is_near(land.height(coast.old_site) + 2.5 - draft, 0.01)
}

fn grip(logs: [F32], wetness: F32) -> Int { settled(logs, wetness, -1).footing?.grip else 0 }

test "rain and wide spacing both make harder work, and no logs at all is the hardest" {
  expect grip(logs_at(1), 0) < grip(logs_at(1), 1) < grip(logs_at(2.8), 1) < grip([], 0) == 40_000
}

test "the house tips onto its skids if its logs are all behind it" {
  house = settled([coast.old_site - 3, coast.old_site - 1.5], 0, -1)
  expect house.tilt < -0.05
  expect house.contacts.any(contact => contact.x > house.x())
}
