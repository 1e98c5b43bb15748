import ../minga/minga { Meddlings, Minga, Settings, meddled, watch_journey }
import ../minga/party { Party }
import ../minga/teams { Team }
import ../rules/breath
import ./camera { Camera }
import ./procession
import ./sketch { amount_of, starts }

// One team of a party, drawn by itself.
fn drawn_alone(minga: Minga, party: Party, team: Team) -> Sketch {
  var drawn = Sketch()
  scene = Camera(minga).scene(minga, 1600, 900)
  for at_back in [true, false] {
    procession.teams(edit drawn, scene, Party { ..party, herd: [team] }, at_back)
  }

  drawn
}

// The nearer ox's and the farther one's.
fn muzzles(drawn: Sketch) -> List<Vec2> {
  [F32(1), 1 - 0.4].flat_map(shade => starts(drawn, cream * shade * rgb(0.75, 0.48, 0.45)))
}

test "below 50 a team hangs both its heads and steams, and more so as it tires" {
  minga = Minga(1, Settings {})
  looks = [100, 50, 45, 25, 0].map(points => {
    team = Team { ..minga.near.herd[0], breath: points * breath.point }
    drawn = drawn_alone(minga, minga.near, team)
    (muzzles(drawn).map(muzzle => muzzle.y), amount_of(drawn, vapor))
  })

  expect looks[0].0.size == 2 and looks[0].1 == 0 and looks[1] == looks[0]
  for at in 2..5 {
    for which in 0..2 { expect looks[at].0[which] < looks[at - 1].0[which] - 0.15 }
    expect looks[at].1 > looks[at - 1].1 + 0.1
  }
}

fn expect_oxen_to_breathe(minga: Minga) {
  for party in [minga.near, minga.far] {
    for team in party.herd {
      for muzzle in muzzles(drawn_alone(minga, party, Team { ..team, breath: 0 })) {
        expect muzzle.y > minga.sea.level
      }
    }
  }
}

test "wherever the viewer has led them, even spent oxen would keep their muzzles out of the sea" (
  seed: u16,
  is_across: Bool,
  changes: Meddlings,
) {
  set_time_limit(5m)
  watch_journey(seed, if is_across { :landing } else { :hauling }, changes, expect_oxen_to_breathe)
}
