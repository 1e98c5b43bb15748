import ../minga/journeys {
  Meddling, Meddlings, left_alone_until, run_for, run_until, watch_journey,
}
import ../minga/minga { Minga, Settings }
import ./cast
import ./sketch { covers, extent, starts }
import ./viewing { wide_scene }

const chock_color = rgb(0.66, 0.17, 0.04)

fn drawn(minga: Minga) -> Sketch { cast.before_house(minga, wide_scene(minga)) }

fn expect_no_chock(minga: Minga) { expect starts(drawn(minga), chock_color).is_empty() }

// One chock lies on the ground, and touches the downhill side of a log that bears the house.
fn expect_chock(minga: Minga) {
  sketch = drawn(minga)
  expect starts(sketch, chock_color).size == 1
  (low, high) = extent(sketch, chock_color)
  expect high.x - low.x > 0.5 and high.y - low.y > 0.25
  expect low.y.is_near(minga.land.height(low.x), 0.06)
  expect minga.logs.any(log => {
    log.place == :under
      and minga.house.contacts.any(
        contact => contact.push > 0 and contact.x.is_near(log.at.x, 0.01)
      )
      and minga.land.grade(log.at.x) > 0
      and high.x < log.at.x
      and covers(sketch, log.at - vec2(log_radius + 0.02, 0), chock_color)
  })

  // No log hides its thick end, however close they're laid.
  expect minga.logs.all(log => (log.at - vec2(high.x - 0.3, low.y + 0.15)).length() > log_radius)
}

test "a house that's left on the far climb has a chock on the seaward side, until it walks again" {
  var minga = Minga(1, Settings {})
  run_for(edit minga, Settings {}, 240)
  expect_no_chock(minga)

  run_for(edit minga, Settings { teams: 0 }, 10)
  expect minga.house.speed() == 0
  expect_chock(minga)

  expect run_until(edit minga, Settings { teams: 4 }, now => now.house.speed() > 0.1)
  expect_no_chock(minga)
}

test "a chock holds the house all through the halt on the far climb" {
  var minga = Minga(1, Settings {})
  expect run_until(edit minga, Settings {}, now => now.is_halted())
  run_for(edit minga, Settings {}, 0.2)
  expect run_until(edit minga, Settings {}, now => {
    if now.is_halted() { expect_chock(now) }
    not now.is_halted()
  })
}

test "a house that the grip alone holds on its old site has no chock" {
  var minga = Minga(1, Settings { teams: 0 })
  run_for(edit minga, Settings { teams: 0 }, 10)
  expect minga.house.speed() == 0
  expect_no_chock(minga)
}

fn expect_chock_just_if_needed(minga: Minga) {
  footing = minga.house.footing else panic("it's held up")
  is_still = minga.house.speed().abs() < 0.02
  if is_still and -footing.slope > footing.grip {
    expect_chock(minga)
  } else {
    expect_no_chock(minga)
  }
}

test "whatever the viewer does, a chock is drawn just when a standing house would roll back" (
  seed: u16,
  is_across: Bool,
  changes: Meddlings,
) {
  set_time_limit(5m)
  watch_journey(
    seed,
    if is_across { :climbing } else { :hauling },
    changes,
    expect_chock_just_if_needed,
  )
}

test "wherever the oxen leave the house on the far shore, it's chocked if it would roll back" (
  seed: u16,
  chosen: Meddling,
) {
  set_time_limit(5m)
  var minga = left_alone_until(seed, :climbing)
  while minga.stage != :home {
    var left = copy minga
    run_for(edit left, Settings { ..chosen.settings(), teams: 0 }, 3)
    expect_chock_just_if_needed(left)
    run_for(edit minga, Settings { ..chosen.settings(), teams: 6 }, 3)
    expect minga.sea.time < 600
  }
}
