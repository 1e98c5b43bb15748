test "the flood takes its time, sets toward the near shore, and stops at its goal" {
  var sea = Sea {}
  for _ in 0..100 { sea.step(0.1, high_water, 0) }
  expect sea.level.is_near(-0.45, 0.01) and sea.flow < 0

  for _ in 0..400 { sea.step(0.1, high_water, 0) }
  expect high_water - 0.01 < sea.level <= high_water
  expect sea.flow > 0
}

test "rain brings a higher swell" {
  var calm = Sea {}, rough = Sea {}
  for _ in 0..200 {
    calm.step(0.1, 0, 0)
    rough.step(0.1, 0, 1)
  }

  expect rough.swell > calm.swell * 2
}
