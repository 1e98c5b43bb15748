test "the boats that are called come as near as they can float, and take the ropes" {
  (land, level) = (Coast(1), F32(each(-1.3, 1.3)))
  var fleet = moored()
  for _ in 0..1800 { tick(edit fleet, House(land), Fairway(land, level), 2) }
  expect towing(fleet) == 2
  expect 0.7 < level - land.height(fleet[0].x) < 1.4
  expect fleet[2].x.is_near(mooring(2), 0.1)
}
