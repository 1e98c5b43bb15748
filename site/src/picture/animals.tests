import ../minga/journeys {
  Meddlings, at_first_halt, left_alone_until, run_for, standing_easy, watch_journey,
}
import ../minga/minga { Minga, Settings }
import ../minga/party { Party }
import ../minga/teams { Team }
import ../rules/breath
import ./camera { Camera }
import ./procession
import ./sketch { amount_of, covers, has_dot, sag, starts }
import ./strip { Row }
import ./viewing { layers, wide_scene }

// One team of a party, drawn by itself.
fn drawn_alone(minga: Minga, party: Party, team: Team) -> Sketch {
  var drawn = Sketch()
  scene = wide_scene(minga)
  for row in Row.all {
    procession.teams(edit drawn, scene, Party { ..party, herd: [team] }, row)
  }

  drawn
}

// The nearer ox's and the farther one's.
fn muzzles(drawn: Sketch) -> List<Vec2> {
  [F32(1), 1 - 0.4].flat_map(shade => starts(drawn, cream * shade * rgb(0.75, 0.48, 0.45)))
}

test "below 50 a team hangs both its heads and steams, and more so as it tires" {
  minga = Minga(1, Settings {})
  looks = [100, 50, 45, 25, 0].map(points => {
    team = Team { ..minga.near.herd[0], breath: points * breath.point }
    drawn = drawn_alone(minga, minga.near, team)
    (muzzles(drawn).map(muzzle => muzzle.y), amount_of(drawn, vapor))
  })

  expect looks[0].0.size == 2 and looks[0].1 == 0 and looks[1] == looks[0]
  for at in 2..5 {
    for which in 0..2 { expect looks[at].0[which] < looks[at - 1].0[which] - 0.15 }
    expect looks[at].1 > looks[at - 1].1 + 0.1
  }
}

fn expect_oxen_to_breathe(minga: Minga) {
  for party in [minga.near, minga.far] {
    for team in party.herd {
      for muzzle in muzzles(drawn_alone(minga, party, Team { ..team, breath: 0 })) {
        expect muzzle.y > minga.sea.level
      }
    }
  }
}

test "wherever the viewer has led them, even spent oxen would keep their muzzles out of the sea" (
  seed: u16,
  is_across: Bool,
  changes: Meddlings,
) {
  set_time_limit(5m)
  watch_journey(seed, if is_across { :landing } else { :hauling }, changes, expect_oxen_to_breathe)
}

// The corner of each pail's rim that's nearer to the house.
fn pails(minga: Minga) -> List<Vec2> { layers(minga).flat_map(layer => starts(layer, enamel)) }

// Each team on the ropes has both muzzles in a pail, and there's a hand on its rim.
fn expect_drinking(minga: Minga) {
  (drawn, rims) = (layers(minga), pails(minga))
  for party in [minga.near, minga.far] {
    for team in party.herd.filter(each => each.is_hitched and each.drinking == 1) {
      both = muzzles(drawn_alone(minga, party, team))
      expect both.size == 2
      for muzzle in both {
        expect drawn.any(layer => covers(layer, muzzle - vec2(0, 0.17), enamel))
      }

      expect rims.any(rim => {
        (rim - both[0]).length() < 0.4
          and drawn.any(layer => has_dot(layer, rim) or has_dot(layer, rim + vec2(0.76, 0)))
      })
    }
  }
}

// How far the rope from the bow to the first yoke of each file hangs below a straight line.
fn sags(minga: Minga) -> List<F32> {
  layers(minga).filter_map(layer => sag(layer, minga.house.point(timber.bow_ring), timber.hemp))
}

fn expect_slack_ropes(minga: Minga) {
  expect sags(minga).is_empty() == (minga.help().teams == 0)
  expect sags(minga).all(drop => drop > 0.3)
}

test "in the far climb's halt the ropes are slack and all three teams drink, and not before or after" {
  var minga = Minga(1, Settings {})
  run_for(edit minga, Settings {}, 247)
  expect pails(minga).is_empty() and sags(minga)[0] < 0.05
  run_for(edit minga, Settings {}, 2)
  while minga.is_halted() {
    expect pails(minga).size == 3 and minga.far.herd[..3].all(team => team.drinking == 1)
    expect_drinking(minga)
    expect_slack_ropes(minga)
    run_for(edit minga, Settings {}, 0.5)
  }

  run_for(edit minga, Settings {}, 1)
  expect pails(minga).is_empty() and sags(minga)[0] < 0.05
}

test "teams that are added in a halt are watered too, once they've walked up" {
  var minga = at_first_halt(Settings { rain: 0.7 })
  run_for(edit minga, Settings { rain: 0.7, teams: 6 }, 2)
  expect pails(minga).size == 3
  run_for(edit minga, Settings { rain: 0.7, teams: 4 }, 10)
  expect pails(minga).size == 4
  expect_drinking(minga)
}

test "a team that has the ropes behind the feast drinks in a halt, and doesn't graze" {
  var minga = left_alone_until(1, :climbing)
  minga.call_heave()
  run_for(edit minga, Settings { rain: 0.875, teams: 4, spacing: 1, tide: 0.975 }, 35)
  var seen_behind = false
  for _ in 0..28 {
    run_for(edit minga, Settings { rain: 0, teams: 5, spacing: 1 }, 0.5)
    expect_drinking(minga)
    seen_behind =
      seen_behind or minga.far.herd.any(team => team.drinking == 1 and team.feet.lane == 1)
  }

  expect seen_behind
}

test "a team that stands easy is on a slack rope, and has no pail" {
  var minga = standing_easy()
  expect_slack_ropes(minga)
  run_for(edit minga, copy minga.settings, 9)
  expect_slack_ropes(minga)
  expect pails(minga).is_empty()
  run_for(edit minga, copy minga.settings, 2)
  expect sags(minga)[0] < 0.05
}

test "whatever the viewer does, resting oxen are on slack ropes, and halted ones drink" (
  seed: u16,
  is_across: Bool,
  changes: Meddlings,
) {
  set_time_limit(5m)
  watch_journey(seed, if is_across { :climbing } else { :hauling }, changes, now => {
    if now.is_resting() { expect_slack_ropes(now) }
    if now.is_halted() { expect_drinking(now) }
  })
}

test "a phone makes room for the first team's steam and pail, and loses nothing behind the house" {
  var minga = Minga(1, Settings {})
  run_for(edit minga, Settings {}, 235)
  behind = minga.house.x() - Camera(minga).scene(minga, 390, 800).left()
  for seconds in [F32(10), 13] {
    run_for(edit minga, Settings {}, seconds)
    scene = Camera(minga).scene(minga, 390, 800)
    expect scene.shows(minga.far.herd[0].feet.x + 2.9, 0)
    expect (minga.house.x() - scene.left()).is_near(behind, 0.01)
  }

  expect minga.is_halted()
}
