// The figures that the band gives, in round hundreds so that they stay long enough to read.
import ./bearing { Bearing, Kilograms, house_kg }

const step_kg = 100

// The nearest hundred, except that a little isn't called nothing, or nearly all the whole house.
pub fn rounded(load: Kilograms) -> Kilograms {
  claim is_figure_for(result, load)
  claim if 50 <= load < 9950 { -50 < result - load <= 50 }

  if load == 0 or load == house_kg { return load }

  nearest = (load + step_kg / 2) / step_kg * step_kg
  nearest.clamp(step_kg, house_kg - step_kg)
}

// Those for the ground and the water. Rounded separately, they could come to 100 kg too much.
pub fn ground_and_water(shares: Bearing) -> (Kilograms, Kilograms) {
  claim is_figure_for(result.0, shares.on_ground.sum()) and is_figure_for(result.1, shares.on_water)
  claim result.0 + result.1 == 10_000

  ground = rounded(shares.ground_kg())
  (ground, house_kg - ground)
}

// A round hundred that's less than 100 kg from the load, and is 0 only if there's no load at all.
pub spec fn is_figure_for(figure: Int, load: Int) -> Bool {
  figure % 100 == 0 and -100 < figure - load < 100 and (figure == 0) == (load == 0)
}
