import ../land/sea { high_water }

test "on any coast, the children's places are well above the highest tide" (
  seed: u16,
  shore: Shore,
) {
  land = Coast(seed)
  place = Reach(land, shore, 0).above_the_tide(coast.mid_channel, 0)
  expect land.height(place) > high_water + 0.2
}
