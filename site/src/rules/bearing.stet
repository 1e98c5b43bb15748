// Who carries the house: its weight in whole kilograms, shared out between ground and water.

pub const house_kg = 10_000

pub type Kilograms = Int where 0 <= it <= house_kg

// How hard something presses up on the house, in newtons.
pub type Push = u32

// `on_ground` has a load for each place where the house could touch the ground.
pub type Bearing { pub readonly on_ground: List<Int>, pub readonly on_water: Int }
  claim @on_ground.sum() + @on_water == house_kg
  claim @on_water >= 0 and every load in @on_ground { load >= 0 }

// Shares out the weight in proportion to the ground's pushes and the water's lift. At rest those
// add up to the weight already, so each share is just that push. It's none if nothing holds the
// house up.
pub fn Bearing.of(pushes: [Push], lift: Push) -> Bearing? {
  spec total = pushes.sum(push => Int(push)) + lift
  claim (result is none) == (total == 0)
  claim if result is some(bearing) {
    bearing.on_ground.size == pushes.size
      and is_fair(bearing.on_water, lift, total)
      and every i in 0..pushes.size { is_fair(bearing.on_ground[i], pushes[i], total) }
  }

  whole = pushes.sum(push => Int(push)) + lift
  if whole == 0 { return none }

  // What's lost by rounding one share down is carried over to the next.
  var on_ground = List<Int>(), carry = 0
  for at, push in pushes {
    invariant 0 <= carry < whole and on_ground.size == at
    invariant on_ground.sum() * whole + carry == house_kg * pushes[..at].sum(each => Int(each))
    invariant every i in 0..at {
      on_ground[i] >= 0 and is_fair(on_ground[i], pushes[i], whole)
    }

    due = house_kg * Int(push) + carry
    on_ground.push(due / whole)
    carry = due % whole
  }

  Bearing { on_ground, on_water: house_kg - on_ground.sum() }
}

// A share is less than a kilogram from its exact value, so what doesn't push carries nothing.
spec fn is_fair(share: Int, push: Int, total: Int) -> Bool {
  -total < share * total - house_kg * push < total and (push > 0 or share == 0)
}

pub fn Bearing.ground_kg(self) -> Kilograms {
  claim result == @on_ground.sum()

  house_kg - @on_water
}

// From 0 on dry land to 1 afloat.
pub fn Bearing.water_share(self) -> F32 { F32(@on_water) / F32(house_kg) }
