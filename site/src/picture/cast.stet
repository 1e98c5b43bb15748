// Puts everyone and everything in its place, from the back of the scene to the front.
import shading { Vec2, vec2 }
import ../land/coast
import ../minga/minga { Minga }
import ../minga/teams
import ./curanto
import ./dolphins
import ./flag
import ./launches
import ./procession
import ./scene { Scene }
import ./scenery
import ./sketch { Sketch }
import ./timber

pub fn behind_house(minga: Minga, scene: Scene) -> Sketch {
  var sketch = Sketch()
  scenery.add(edit sketch, scene)
  for party in [minga.near, minga.far] {
    procession.teams(edit sketch, scene, party, :back)
    procession.traces(edit sketch, scene, party.herd, minga.house, :back)
    grips = procession.crowd(edit sketch, scene, party, minga.house, :back)
    procession.stern_rope(edit sketch, minga.house, grips)
  }

  if scene.shows(coast.dining_table, 20) { feast(edit sketch, minga, scene) }
  for party in [minga.near, minga.far] {
    _ = procession.crowd(edit sketch, scene, party, minga.house, :front)  // No grown-up is here.
    procession.dog(edit sketch, scene, party)
  }

  dolphins.add(edit sketch, scene)
  launches.fleet(edit sketch, scene, minga.fleet, minga.house)
  sketch.place(minga.house.point(Vec2.zero()), tilt: minga.house.tilt)
  flag.add(edit sketch, vec2(2.9, 5.6), 1.7, scene.sea.time)
  sketch
}

pub fn before_house(minga: Minga, scene: Scene) -> Sketch {
  var sketch = Sketch()
  timber.sledge(edit sketch, minga.house)
  if minga.house.log_to_chock() is some(x) { timber.chock(edit sketch, minga.land, x) }
  for log in minga.logs {
    if log.place != :carried { timber.log(edit sketch, log, 0, 0) }
    if log.place == :under and minga.are_logs_lashed() { timber.lashing(edit sketch, log) }
  }

  for party in [minga.near, minga.far] {
    procession.teams(edit sketch, scene, party, :front)
    procession.traces(edit sketch, scene, party.herd, minga.house, :front)
    procession.porters(edit sketch, scene, party, minga.logs, minga.seconds_home > 6)
  }

  sketch
}

fn feast(edit sketch: Sketch, minga: Minga, scene: Scene) {
  begun = shading.smoothstep(3, 8, minga.seconds_home)
  curanto.lamps(edit sketch, scene, minga.house, begun)
  curanto.long_table(edit sketch, scene)
  curanto.pit(edit sketch, scene, begun)
  for number in 0..minga.far.herd.size {
    curanto.hay(edit sketch, scene, teams.manger(number) + 1.2)
  }
}
