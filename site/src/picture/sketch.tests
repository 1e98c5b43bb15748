// Whether lines of one color lead from a point to another, end to end.
pub fn joins(sketch: Sketch, from: Vec2, to: Vec2, color: Rgb) -> Bool {
  var reached: List<Vec2> = [from]
  for shape in sketch.shapes {
    if shape.color.rgb() == color and is_among(shape.a, reached) { reached.push(shape.b) }
  }

  is_among(to, reached)
}

fn is_among(point: Vec2, others: [Vec2]) -> Bool {
  others.any(other => (other - point).length() < 0.01)
}

// The low and the high corner of a box round all the plates of one color.
pub fn extent(sketch: Sketch, color: Rgb) -> (Vec2, Vec2) {
  plates = sketch.shapes.filter(shape => shape.is_plate and shape.color.rgb() == color)
  var low = plates[0].a, high = plates[0].a
  for plate in plates {
    for corner in [plate.a, plate.b, plate.c, plate.d] {
      (low, high) = (low.min(corner), high.max(corner))
    }
  }

  (low, high)
}
