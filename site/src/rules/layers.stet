// How weight goes down through the ground. Each grain rests on two in the layer below, and passes
// them all that it's given.

// The grams that one grain passes down to its left and to its right.
pub data Passed { left: Int = 0, right: Int = 0 }

pub fn Passed.total(self) -> Int { @left + @right }

// The percent of a grain's load that goes to its left.
pub type Lean = Int where 0 <= it <= 100

// Grain i rests on grains i and i + 1 of the next layer, which is one wider, so that nothing falls
// off an edge. `lean` is given a grain's number and what reaches it, by the way it was heading.
// Whatever it answers, the layer carries just what the one above it does.
pub fn layer_below(above: [Passed], lean: fn(Int, Passed) -> Lean) -> List<Passed> {
  claim result.size == above.size + 1
  claim result.sum(grain => grain.left + grain.right)
    == above.sum(grain => grain.left + grain.right)

  // Grains only ever press on each other.
  claim if every grain in above { presses(grain) } {
    every grain in result { presses(grain) }
  }

  var below = List<Passed>(), rightward = 0
  for at, grain in above {
    invariant below.sum(each => each.left + each.right) + rightward
      == above[..at].sum(each => each.left + each.right)
    invariant if every each in above { presses(each) } {
      rightward >= 0 and every each in below { presses(each) }
    }

    arriving = Passed { left: grain.left, right: rightward }
    below.push(split(arriving.total(), lean(at, arriving)))
    rightward = grain.right
  }

  below.push(split(rightward, lean(above.size, Passed { right: rightward })))
  below
}

spec fn presses(grain: Passed) -> Bool { grain.left >= 0 and grain.right >= 0 }

pub fn split(load: Int, lean: Lean) -> Passed {
  claim result.left + result.right == load
  claim if load >= 0 { presses(result) }

  left = load * lean / 100
  Passed { left, right: load - left }
}
