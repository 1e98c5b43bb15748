fn after_seconds(from: Int, effort_percent: Int, seconds: Int) -> F32 {
  var left: Breath = from * point
  for _ in 0..seconds * 60 { left = after_tick(left, effort_percent * 100) }
  points(left)
}

test "a team loses 12 a second flat out, gains 8 at rest, and holds steady at an effort of 40" {
  expect after_seconds(50, 100, 1) == 38
  expect after_seconds(50, 45, 3) == 47
  expect after_seconds(50, 40, 60) == 50
  expect after_seconds(50, 38, 5) == 52
  expect after_seconds(50, 0, 1) == 58
}

test "breath stays between 0 and 100" {
  expect after_seconds(100, 100, 9) == 0
  expect after_seconds(0, 0, 13) == 100
}

expect effort(0, 0) == 0
expect effort(15_000, 37_500) == 40 * percent
expect effort(18_900, 18_900) == flat_out
expect [0, 49, 50, 6449, flat_out].map(given => whole_percent(given)) == [0, 0, 1, 64, 100]
expect [0, point * 3 / 4, full - 1].map(left => whole_points(left)) == [0, 1, 100]
