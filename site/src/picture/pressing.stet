// What the house is doing to the ground in this frame, laid out for the grains to read on the GPU.
import gpu
import shading { Vec2, exp, vec2 }
import ../land/lattice { grain_width, layers }
import ../minga/house { House }
import ./roots { Roots }
import ./scene { Scene }

// This many columns hold the widest layer of the roots.
const columns = 132

// `loads` has the tonnes that each grain passes down to its left and right. `dents` has how far
// each column is pushed down, in meters.
pub type Pressing { first_column: Int, loads: gpu.Buffer<Vec2>, dents: gpu.Buffer<F32> }

pub fn Pressing.new(load: House, scene: Scene) -> Pressing {
  paths = Roots(load, scene)
  first_column = roots.column_of(paths.first_column, layers - 1, 0)
  var loads = List.filled(columns * layers, Vec2.zero())
  for layer, grains in paths.layers {
    for at, grain in grains {
      column = roots.column_of(paths.first_column, layer, at) - first_column
      loads[column * layers + layer] = vec2(F32(grain.left), F32(grain.right)) / 1_000_000
    }
  }

  dents = List.filled_by(columns, column => dent_at(load, F32(first_column + column) * grain_width))
  Pressing { first_column, loads: gpu.Buffer.of(loads), dents: gpu.Buffer.of(dents) }
}

// Ground that's pushed down under a log bulges up beside it.
fn dent_at(load: House, x: F32) -> F32 {
  load.contacts.sum(contact => {
    away = ((x - contact.x) / 0.42).powi(2)
    contact.sinking * (1 - away * 1.8) * exp(-away)
  })
}

pub fn Pressing.load(self, grain: Size) -> Vec2 {
  @loads.items().get(grain -% @first_column *% layers) else Vec2.zero()
}

pub fn Pressing.dent(self, grain: Size) -> F32 {
  @dents.items().get(grain / layers -% @first_column) else 0
}
