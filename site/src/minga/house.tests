import ./journeys { Meddlings, left_alone_until, make_changes, run_for, run_until }
import ./minga { Minga, Settings, Stage }
import ./rollers

const land = Coast(1)

fn logs_at(spacing: F32) -> List<F32> {
  count = (7 / spacing).to_int_clamped(1, 9)
  List.filled_by(count + 1, k => coast.old_site + (F32(k) - F32(count) / 2) * spacing)
}

// The house on its old site, in a still flood of this depth.
fn settled(logs: [F32], wetness: F32, depth: F32) -> House {
  sea = Sea { level: land.height(coast.old_site) + depth, swell: 0 }
  var house = House(land)
  for _ in 0..900 { house.tick(land, sea, wetness, logs, false, Help {}) }
  house
}

// The band is scaled to one house, so it's the pushes themselves that have to be added up.
fn expect_one_house(house: House) {
  shares = house.bearing else panic("it's held up")
  expect (house.contacts.sum(contact => contact.push) + house.lift).is_near(100_000, 20)
  expect F32(shares.on_water).is_near(house.lift / 10, 3)
  for i, contact in house.contacts {
    expect F32(shares.on_ground[i]).is_near(contact.push / 10, 3)
  }
}

test "at rest, the pushes of ground and water come to one house, and are the shares that are shown" {
  expect_one_house(settled(logs_at(each(1.0, 2.8)), each(0.0, 1.0), each(-1.0, 0.7, 1.0, 1.3, 2.5)))
}

// The house as it would come to rest if everyone stopped now, and the sea fell still.
fn come_to_rest(minga: Minga) -> House {
  (calm, are_lashed) = (Sea { level: minga.sea.level, swell: 0 }, minga.are_logs_lashed())
  var house = minga.house, logs = copy minga.logs
  for _ in 0..900 {
    house.tick(minga.land, calm, minga.wetness, rollers.under_house(logs), are_lashed, Help {})
    rollers.tick(edit logs, house, minga.land, are_lashed)
  }

  house
}

// By Archimedes, in a hundred slices. The barrels float ten tonnes when they're 85 cm under.
fn displaced_kg(house: House, level: F32) -> F32 {
  depths = List.filled_by(100, slice => level - house.point(vec2((F32(slice) - 49.5) * 0.086, 0)).y)
  depths.sum(depth => max(depth, 0) / 0.85 * 100)
}

fn expect_one_house_at_rest(minga: Minga) {
  house = come_to_rest(minga)
  expect_one_house(house)

  // The simulation feels the water at nine points, and so makes a little too much of a dipped end.
  leeway = 3 + house.tilt.abs() * 1700
  expect (house.lift / 10).is_near(displaced_kg(house, minga.sea.level), leeway)
}

test "stopped anywhere from the hill to its new site, the pushes come to one house" {
  set_time_limit(5m)
  (rain, spacing) = each((F32(0), F32(1)), (F32(1), F32(2.8)))
  settings = Settings { rain, spacing, teams: 6, boats: 3, tide: each(none, -1.3, 0.0, 1.3) }
  var minga = Minga(u16(each(2, 3)), settings)
  while minga.seconds_home < 3 {
    expect minga.sea.time < 600
    expect_one_house_at_rest(minga)
    run_for(edit minga, settings, 2)
  }
}

test "whatever the viewer has done, the pushes on a house at rest come to one house" (
  seed: u16,
  from: Stage,
  changes: Meddlings,
) {
  set_time_limit(5m)
  var minga = left_alone_until(seed, from)
  make_changes(edit minga, changes, (edit changed, change) => {
    for _ in 0..change.spells() {
      run_for(edit changed, change.settings(), 4)
      expect_one_house_at_rest(changed)
    }
  })
}

test "when a minga really stops, in the bog, on either beach or at home, the band has the pushes" {
  var minga = Minga(4, Settings {})
  place: F32 = each(minga.land.bog_at, 78.0, coast.launching_place, 165.0, coast.new_site)
  expect run_until(edit minga, Settings {}, now => now.house.x() >= place)
  run_for(edit minga, Settings { rain: 1, teams: 0, boats: 0, tide: -1.3 }, 40)
  expect minga.house.speed() == 0
  expect_one_house(minga.house)
}

test "rising water takes the load little by little, until the house floats at its draft" {
  depths: List<F32> = [0, 0.7, 1.1, 2.5]
  [dry, shallow, deeper, deep] = depths.map(depth => settled(logs_at(1.5), 0, depth)) else return
  expect 0 == dry.water_share() < shallow.water_share() < deeper.water_share() < 1
  expect deep.water_share() == 1 and deep.contacts.is_empty()
  expect deep.height.is_near(land.height(coast.old_site) + 2.5 - draft, 0.01)
}

fn grip(logs: [F32], wetness: F32) -> Int { settled(logs, wetness, -1).footing?.grip else 0 }

test "rain and wide spacing both make harder work, and no logs at all is the hardest" {
  expect grip(logs_at(1), 0) < grip(logs_at(1), 1) < grip(logs_at(2.8), 1) < grip([], 0) == 40_000
}

test "the house tips onto its skids if its logs are all behind it" {
  house = settled([coast.old_site - 3, coast.old_site - 1.5], 0, -1)
  expect house.tilt < -0.05
  expect house.contacts.any(contact => contact.x > house.x())
}

test "all the way, the slope pulls downhill, and the ground grips by what's under the logs" {
  var minga = Minga(u16(each(1..4)), Settings {})
  expect run_until(edit minga, Settings {}, now => {
    footing = now.house.footing else panic("it's held up")
    (x, on_ground) = (now.house.x(), F32(100_000 - footing.afloat * 10))
    fall = (now.land.height(x - 3.5) - now.land.height(x + 3.5)) / 7
    expect F32(footing.slope).is_near(on_ground * fall, 3000)

    (least, most): (F32, F32) = if now.are_logs_lashed() {
      (0.399, 0.401)
    } else if (x - now.land.bog_at).abs() < 2 {
      (0.15, 0.3)
    } else if x < 35 or x > 75 {
      (0.05, 0.1)
    } else {
      (0.05, 0.3)
    }

    expect on_ground * least <= F32(footing.grip) <= on_ground * most
    now.stage == :home
  })
}
