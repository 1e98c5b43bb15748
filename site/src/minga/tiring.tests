// The oxen's breath, over whole journeys.
import ../rules/breath
import ./minga { Meddlings, Minga, Settings, Stage, meddled }

fn breaths(minga: Minga) -> List<F32> {
  (minga.near.herd + minga.far.herd).map(team => breath.points(team.breath))
}

// Goes on to a stage, and returns the lowest breath that any team had on the way.
fn lowest_until(edit minga: Minga, stage: Stage) -> F32 {
  var lowest: F32 = 100
  while minga.stage != stage {
    expect minga.sea.time < 600
    minga.tick(copy minga.settings)
    lowest = min(lowest, breaths(minga).min() else lowest)
  }

  lowest
}

test "every team starts with its full breath" {
  expect breaths(Minga(1, Settings {})) == List.filled(12, F32(100))
}

test "left alone, breath falls no lower than about 87 on the near shore" {
  var minga = Minga(1, Settings {})
  expect lowest_until(edit minga, :launching).is_near(87, 1)
}

test "with four teams, breath falls to about 62 on the far climb, and the curanto is at 262 s" {
  var minga = Minga(1, Settings { teams: 4 })
  expect lowest_until(edit minga, :climbing) > 87
  expect lowest_until(edit minga, :home).is_near(62, 1)
  expect minga.sea.time.round() == 262
}

test "in showers, logs 1 m apart keep breath at about 39 or more on the near shore" {
  var minga = Minga(1, Settings { rain: 0.7, spacing: 1 })
  expect lowest_until(edit minga, :launching).is_near(39, 1)
}

// Works out one tick's breath in plain numbers, from the forces and from who has hold.
fn expect_breath_by_the_rule(before: Minga, after: Minga) {
  herd = after.near.herd + after.far.herd
  most = 12_500 * herd.count(team => team.is_hitched)
    + 25_000 * after.fleet.count(boat => boat.is_towing)
    + 800 * (after.near.folk + after.far.folk).count(one => one.doing == :heaving)
  (had, has) = (breaths(before), breaths(after))
  for number, team in herd {
    effort = if team.is_hitched { 100 * F32(after.house.forces.pull) / F32(most) } else { 0 }
    expect has[number].is_near((had[number] + (40 - effort) / 5 / 60).clamp(0, 100), 0.0001)
  }
}

test "whatever the viewer does, each team's breath follows its effort at every tick" (
  seed: u16,
  is_across: Bool,
  changes: Meddlings,
) {
  set_time_limit(5m)
  var minga = meddled(seed, if is_across { :climbing } else { :hauling }, [])
  for change in changes {
    settings = change.begin(edit minga)
    for _ in 0..(change.wait + 1) * 4 * 60 {
      before = copy minga
      minga.tick(settings)
      expect_breath_by_the_rule(before, minga)
    }
  }
}
