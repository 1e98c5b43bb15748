import ../minga/minga { Minga, Settings, run_until }
import ./camera { Camera }
import ./cast
import ./sketch { joins }

fn yoke_of(team: Team, scene: Scene) -> Vec2 {
  var sketch = Sketch()
  stand(edit sketch, scene, team.feet, tilt: scene.coast.grade(team.feet.x))
  sketch.point(animals.yoke)
}

fn expect_teams_in_order(minga: Minga) {
  scene = Camera(minga).scene(minga, 1600, 900)
  layers = [cast.behind_house(minga, scene), cast.before_house(minga, scene)]
  ring = minga.house.point(timber.bow_ring)
  yokes = minga.near.herd.filter(team => team.is_hitched).map(team => yoke_of(team, scene))
  for number, yoke in yokes {
    expect ring.x < yoke.x < scene.right()
    expect layers.any(layer => joins(layer, ring, yoke, timber.hemp))
    for other in yokes[..number] {
      expect (other.x - yoke.x).abs() > 2 or (other.y - yoke.y).abs() > 0.7
    }
  }

  for team in minga.near.herd {
    expect minga.sea.level - minga.land.height(drovers_place(scene, team.feet)) < 1.1
  }
}

test "all the way down, each pulling team is in view, on a rope and clear of the rest" {
  set_time_limit(5m)
  settings = Settings { teams: each(3, 4, 6), tide: each(-1.3, -0.4, 0.0, 0.6, 1.3) }
  var minga = Minga(u16(each(1..4)), settings)
  expect run_until(edit minga, settings, now => {
    expect_teams_in_order(now)
    now.stage == :launching
  })
}
