import ./sea

fn steepest_grade(coast: Coast) -> F32 {
  List.filled_by(448, x => coast.grade(F32(x) / 2).abs()).max() else 0
}

test "no coast is steeper than 30.3%" (seed: u16) { expect steepest_grade(Coast(seed)) < 0.303 }

test "the first coast that's over 30% is within that limit, and so is the steepest of all" {
  expect 0.3 < steepest_grade(Coast(u16(each(534, 50_027)))) < 0.303
}

test "both sites stay dry, and the tide covers and uncovers the flat" (seed: u16) {
  coast = Coast(seed)
  expect coast.height(old_site) > coast.height(new_site) > sea.high_water + 0.5
  expect sea.low_water < coast.height(launching_place) < sea.high_water - 2
  expect coast.height(mid_channel) < sea.low_water - 2.5
}

test "rain softens the turf, the bog is softer still, and the sand doesn't care" {
  coast = Coast(1)
  expect coast.softness(30, 0) < coast.softness(30, 1) < coast.softness(coast.bog_at, 1)
  expect coast.softness(90, 0).is_near(coast.softness(90, 1), 0.001)
}

test "each shore has its own waterline" {
  coast = Coast(1)
  (near, far) = (coast.contour(:near, 0.5), coast.contour(:far, 0.5))
  expect near < launching_place and landing_place < far
  expect coast.height(near).is_near(0.5, 0.01) and coast.height(far).is_near(0.5, 0.01)
}

expect Coast(1) != Coast(2)
