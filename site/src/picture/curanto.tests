import ../minga/minga { Minga, Settings, run_for }
import ../minga/story
import ./camera { Camera }
import ./cast
import ./sketch { footprints, layered, turn_of }

const dogs_legs = rgb(0.55, 0.3, 0.09) * 0.8

// The pit and the table take up this much of the strip of land, from its front edge.
const from_edge: F32 = 0.3
const to_edge: F32 = 0.72

// Whoever is level with a thing is in front of it and drawn over it, or behind it and drawn under
// it. This returns how many footprints are in front.
fn expect_passing(minga: Minga, drawn: Sketch, thing: Sketch, x: F32, reach: F32) -> Int {
  turn = turn_of(drawn, thing) else return 0
  var in_front = 0
  for foot in footprints(drawn, dogs_legs).filter(each => (each.at.x - x).abs() < reach) {
    back = foot.at.y - minga.land.height(foot.at.x)
    expect back < from_edge or back > to_edge
    expect (foot.turn > turn) == (back < from_edge)
    if back < from_edge { in_front += 1 }
  }

  in_front
}

fn seen(minga: Minga) -> (Scene, Sketch) {
  scene = Camera(minga).scene(minga, 1600, 900)
  (scene, layered(cast.behind_house(minga, scene), cast.before_house(minga, scene)))
}

fn expect_pit_passed(minga: Minga) -> Int {
  (scene, drawn) = seen(minga)
  var alone = Sketch()
  pit(edit alone, scene, 0)
  expect_passing(minga, drawn, alone, coast.hearth, 1.25)
}

test "29 s into the feast, a child and the dog are drawn over the pit as they pass in front" {
  var minga = Minga(1, Settings {})
  for _ in 0..7 { story.skip_ahead(edit minga, Settings {}) }
  run_for(edit minga, Settings {}, 29)
  expect expect_pit_passed(minga) >= 4
}
