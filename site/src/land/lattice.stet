// Where the ground's grains lie. They're packed in layers that follow the surface, and each odd
// layer is shifted right by half a grain.
import ./coast

pub const columns = 1400
pub const layers = 60
pub const grain_count = columns * layers

pub const grain_width: F32 = coast.length / F32(columns)
pub const layer_height: F32 = grain_width * 0.8

pub type Column = Int where 0 <= it < columns

pub fn column_at(x: F32) -> Column { (x / grain_width).to_int_clamped(0, columns - 1) }

// Grains are numbered column by column. This is the one that a grain rests on, to its left if
// `side` is 0 and to its right if it's 1.
pub fn beneath(grain: Size, side: Size) -> Int? {
  layer = grain % layers
  if layer == layers - 1 { none } else { grain + 1 + (layer % 2 + side - 1) * layers }
}

test beneath {
  600, 0 => 541
  600, 1 => 601
  601, 0 => 602
  601, 1 => 662
  659, 1 => none
}
