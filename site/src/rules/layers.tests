test "grains that split their loads evenly make Pascal's triangle" {
  var layer: List<Passed> = [split(1600, 50)]
  for _ in 0..4 { layer = layer_below(layer, (_, _) => 50) }
  expect layer.map(grain => grain.total()) == [100, 400, 600, 400, 100]
}

test "grains that keep a load's heading make a single chain" {
  var layer: List<Passed> = [Passed { right: 70 }]
  for _ in 0..3 {
    layer = layer_below(layer, (_, arriving) => if arriving.left > 0 { 100 } else { 0 })
  }

  expect layer.map(grain => grain.right) == [0, 0, 0, 70]
}

expect split(7, 30) == Passed { left: 2, right: 5 }
