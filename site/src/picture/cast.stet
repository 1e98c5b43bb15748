// Puts everyone and everything in its place, from the back of the scene to the front.
import shading { Vec2, vec2 }
import ../minga/minga { Minga }
import ./launches
import ./people
import ./procession
import ./scene { Scene }
import ./scenery
import ./sketch { Sketch }
import ./timber

pub fn behind_house(minga: Minga, scene: Scene) -> Sketch {
  var sketch = Sketch()
  scenery.add(edit sketch, scene)
  for party in [minga.near, minga.far] {
    procession.teams(edit sketch, scene, party, true)
    procession.crowd(edit sketch, scene, party, minga.house)
  }

  launches.dolphins(edit sketch, scene)
  launches.fleet(edit sketch, scene, minga.fleet, minga.house)
  sketch.place(minga.house.point(Vec2.zero()), tilt: minga.house.tilt)
  people.flag(edit sketch, vec2(2.9, 5.6), 1.7, scene.sea.time)
  sketch
}

pub fn before_house(minga: Minga, scene: Scene) -> Sketch {
  var sketch = Sketch()
  timber.sledge(edit sketch, minga.house)
  for log in minga.logs {
    if log.place != :carried { timber.log(edit sketch, log, 0, 0) }
    if log.place == :under and minga.are_logs_lashed() { timber.lashing(edit sketch, log) }
  }

  for party in [minga.near, minga.far] {
    procession.teams(edit sketch, scene, party, false)
    procession.traces(edit sketch, scene, party.herd, minga.house)
    procession.porters(edit sketch, scene, party, minga.logs)
  }

  sketch
}
