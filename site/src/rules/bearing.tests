test "the weight is shared in proportion to the pushes" {
  bearing = Bearing.of([30_000, 0, 45_000], 25_000) else panic("something pushes")
  expect bearing.on_ground == [3000, 0, 4500]
  expect (bearing.ground_kg(), bearing.on_water) == (7500, 2500)
  expect bearing.water_share() == 0.25
}

test "rounding gives no weight to water that isn't there" {
  bearing = Bearing.of([1, 1, 1], 0) else panic("something pushes")
  expect bearing.on_ground == [3333, 3333, 3334]
  expect bearing.on_water == 0
}

expect Bearing.of([], 7)?.on_water == house_kg
expect Bearing.of([0, 0], 0) is none
