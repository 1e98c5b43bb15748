import ../land/coast { Coast }

test "at a shout the grown-ups run up to heave, and the children don't" {
  (load, reach) = (House(Coast(1)), Reach(Coast(1), :near, 0))
  var folk = gather(load.stern())
  follow(edit folk, load, reach, true, false)
  expect heaving(folk) == 0

  for _ in 0..180 { follow(edit folk, load, reach, true, false) }
  expect heaving(folk) == 8
  expect folk.all(one => one.role == :hand or one.doing == :following)
}

test "those who wait for the house stand on dry land, and face the sea" {
  var folk = gather(165)
  for _ in 0..1200 { watch(edit folk, Reach(Coast(1), :far, 1.3), 150) }
  expect folk.all(one => Coast(1).height(one.feet.x) > 1.3 and one.feet.facing == -1)
}
