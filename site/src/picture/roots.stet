// The paths that the house's weight takes down through the grains. Sand and soil don't spread a
// load evenly, but pass it along a few chains of touching grains, which fork as they go.
import shading { fract, random, vec2 }
import ../land/lattice { grain_width }
import ../minga/house { House }
import ../rules/layers { Lean, Passed, layer_below, split }
import ./scene { Scene }

// The top layer reaches from a meter behind the house to a meter ahead of it.
const top_width = 68

// `first_column` is where the top layer begins.
pub data Roots { first_column: Int, layers: List<List<Passed>> }

pub fn Roots.new(load: House, scene: Scene) -> Roots {
  first_column = lattice.column_at(load.stern() - 1)
  var all: List<List<Passed>> = [top_layer(load, first_column)]
  for layer in 1..lattice.layers {
    all.push(
      layer_below(
        all[layer - 1],
        (at, arriving) => lean(scene, column_of(first_column, layer, at), layer, arriving),
      )
    )
  }

  Roots { first_column, layers: all }
}

// Each layer begins half a grain to the left of the one above.
pub fn column_of(first_column: Int, layer: Int, at: Int) -> Int {
  first_column + at - (layer + 1) / 2
}

// A log rests on two grains, and shifts its load from one to the next as it rolls.
fn top_layer(load: House, first_column: Int) -> List<Passed> {
  var grams = List.filled(top_width, 0)
  if load.bearing is some(bearing) {
    for number, contact in load.contacts {
      at = lattice.column_at(contact.x) - first_column
      nearness = (100 - fract(contact.x / grain_width) * 100).to_int_clamped(0, 100)
      shared = split(bearing.on_ground[number] * 1000, nearness)
      grams[at] += shared.left
      grams[at + 1] += shared.right
    }
  }

  grams.map(each => split(each, 50))
}

// A grain forks a load that's too heavy for it. Otherwise the chain runs straight on, or bends. In
// mud the grains keep slipping, so their choices change and the light flickers.
fn lean(scene: Scene, column: Int, layer: Int, arriving: Passed) -> Lean {
  if arriving.total() == 0 { return 50 }

  // The chains arch round the hole that a finger makes.
  x = F32(column) * grain_width
  from_finger =
    scene.coast.ground_at(x) - vec2(0, F32(layer) * lattice.layer_height) - scene.touch.at
  if from_finger.length() < scene.touch.strength * 1.2 {
    return if from_finger.x < 0 { 100 } else { 0 }
  }

  grain = column * lattice.layers + layer
  softness = scene.coast.softness(x, scene.rain)
  slips = if random(grain) < softness * 0.5 {
    (scene.sea.time + random(-grain)).to_int_clamped(0, 1_000_000)
  } else {
    0
  }

  choice = (grain + slips * 7919) * 3
  if F32(arriving.total()) > 25_000 + random(choice).powi(2) * 9_000_000 {
    return 25 + (random(choice + 1) * 50).to_int_clamped(0, 50)
  }

  runs_on = random(choice + 2) < 0.73
  if (arriving.left > arriving.right) == runs_on { 100 } else { 0 }
}
