import test_tabs
import ./looking {
  is_cream, is_dark, is_gold, is_grass, is_red, is_sky, is_soil, is_wood, open_world, share,
}

with test_tabs

test "the first screen has a house on logs, on a hill that's cut open" {
  set_time_limit(5m)
  tab = open_world()
  expect share(tab, (0, 5), (479, 50), is_sky) > 90
  expect share(tab, (0, 122), (40, 145), is_grass) > 50
  expect share(tab, (0, 160), (100, 200), is_soil) > 70
  expect share(tab, (172, 98), (260, 128), is_red) > 35
  expect share(tab, (170, 148), (272, 151), is_wood) > 15
}

test "golden roots shine under the house, with dark soil between them and none elsewhere" {
  set_time_limit(5m)
  tab = open_world()
  expect 15 < share(tab, (170, 158), (272, 190), is_gold) < 65
  expect share(tab, (0, 158), (120, 230), is_gold) == 0
  expect share(tab, (330, 190), (479, 230), is_gold) == 0
}

test "oxen go ahead of the house, and neighbours in dark trousers come behind it" {
  set_time_limit(5m)
  tab = open_world()
  expect share(tab, (320, 140), (430, 165), is_cream) > 3
  expect share(tab, (45, 136), (150, 145), is_dark) > 7
  expect share(tab, (0, 136), (10, 145), is_dark) < 3
}
