// All the points that lines of one color lead to from this one, end to end.
fn follow(sketch: Sketch, from: Vec2, color: Rgb) -> List<Vec2> {
  var reached: List<Vec2> = [from]
  for shape in sketch.shapes {
    if shape.color.rgb() == color and is_among(shape.a, reached) { reached.push(shape.b) }
  }

  reached
}

pub fn joins(sketch: Sketch, from: Vec2, to: Vec2, color: Rgb) -> Bool {
  is_among(to, follow(sketch, from, color))
}

// Where those lines stop.
pub fn ends(sketch: Sketch, from: Vec2, color: Rgb) -> List<Vec2> {
  beginnings = starts(sketch, color)
  follow(sketch, from, color)[1..].filter(point => not is_among(point, beginnings))
}

// This allows only for rounding, since another rope or a drover's cane may pass very close by.
fn is_among(point: Vec2, others: [Vec2]) -> Bool {
  others.any(other => (other - point).length() < 0.0001)
}

// The low and the high corner of a box round all the plates of one color.
pub fn extent(sketch: Sketch, color: Rgb) -> (Vec2, Vec2) {
  plates = sketch.shapes.filter(shape => shape.is_plate and shape.color.rgb() == color)
  var low = plates[0].a, high = plates[0].a
  for plate in plates {
    for corner in [plate.a, plate.b, plate.c, plate.d] {
      (low, high) = (low.min(corner), high.max(corner))
    }
  }

  (low, high)
}

// Whether a shape of one color is drawn over this point.
pub fn covers(sketch: Sketch, point: Vec2, color: Rgb) -> Bool {
  sketch.shapes.any(shape => shape.color.rgb() == color and shape.distance(point) < 0)
}

// Whether a dot, such as a hand, is drawn just at this point.
pub fn has_dot(sketch: Sketch, point: Vec2) -> Bool {
  is_among(point, sketch.shapes.filter(shape => shape.a == shape.b).map(shape => shape.a))
}

// Where each shape of one color begins.
pub fn starts(sketch: Sketch, color: Rgb) -> List<Vec2> {
  sketch.shapes.filter(shape => shape.color.rgb() == color).map(shape => shape.a)
}

// Points along the bottom of every limb, and the corners of every plate.
pub fn undersides(sketch: Sketch) -> List<Vec2> {
  var points = List<Vec2>()
  for shape in sketch.shapes {
    if shape.is_plate { points.extend([shape.c, shape.d]) }
    for step in 0..=4 {
      along = F32(step) / 4
      points.push(shape.a.mix(shape.b, along) - vec2(0, mix(shape.radius, shape.end_radius, along)))
    }
  }

  points
}

// The area of all the dots of one color, each counted by how opaque it is.
pub fn amount_of(sketch: Sketch, color: Rgb) -> F32 {
  dots = sketch.shapes.filter(shape => shape.color.rgb() == color and shape.a == shape.b)
  dots.sum(dot => 3.14 * dot.radius * dot.radius * dot.color.a)
}

// How far the middle of a rope that begins at this point is below a straight line, if one does.
pub fn sag(sketch: Sketch, from: Vec2, color: Rgb) -> F32? {
  points = follow(sketch, from, color)
  (from.y + (try points.get(10)).y) / 2 - points[5].y
}

fn in_turn(layers: [Sketch]) -> List<Shape> { layers.flat_map(layer => layer.shapes) }

// How many shapes are drawn before a thing that's also been sketched alone, if it's there.
pub fn turn_of(layers: [Sketch], thing: Sketch) -> Int? { in_turn(layers).find(thing.shapes[0]) }

// A point where someone stands, and how many shapes are drawn before them.
pub data Footprint { at: Vec2, turn: Int }

// People and oxen stand on their shadows, and a dog on the ends of legs of one color.
pub fn footprints(layers: [Sketch], legs: Rgb) -> List<Footprint> {
  var found = List<Footprint>()
  for turn, shape in in_turn(layers) {
    if shape.color.rgb() == legs { found.push(Footprint { at: shape.b, turn }) }
    if shape.color.rgb() == shading.black {
      found.extend([Footprint { at: shape.a, turn }, Footprint { at: shape.b, turn }])
    }
  }

  found
}
