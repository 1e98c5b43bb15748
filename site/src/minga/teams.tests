import ../land/coast { Coast }

test "a team pulls only once it has walked to its place, and stops when it's let go" {
  (load, reach) = (House(Coast(1)), Reach(Coast(1), :near, 0))
  var herd = gather(load, reach, 2)
  tick(edit herd, load, reach, 5)
  expect hitched(herd) == 2

  for _ in 0..300 { tick(edit herd, load, reach, 5) }
  expect hitched(herd) == 5

  tick(edit herd, load, reach, 1)
  expect hitched(herd) == 1
}
