import test_tabs { css, wait }
import ./looking {
  Color, band, caption, choose, skip, watch, is_sea, is_glow, is_cream, is_dark, is_gold, is_grass,
  is_red, is_sky, is_brown, is_slate, is_soil, is_teal, is_wood, kilograms, open_world, row, share,
}

with test_tabs

test "the first screen has a house on logs, on a hill that's cut open" {
  set_time_limit(5m)
  tab = open_world()
  expect share(tab, (0, 5), (479, 50), is_sky) > 90
  expect share(tab, (0, 122), (40, 145), is_grass) > 50
  expect share(tab, (0, 160), (100, 200), is_soil) > 70
  expect share(tab, (172, 98), (260, 128), is_red) > 35
  expect share(tab, (170, 148), (272, 151), is_wood) > 15
}

test "golden roots shine under the house, with dark soil between them and none elsewhere" {
  set_time_limit(5m)
  tab = open_world()
  expect 15 < share(tab, (170, 158), (272, 190), is_gold) < 65
  expect share(tab, (0, 158), (120, 230), is_gold) == 0
  expect share(tab, (330, 190), (479, 230), is_gold) == 0
}

test "oxen go ahead of the house, and neighbours in dark trousers come behind it" {
  set_time_limit(5m)
  tab = open_world()
  expect share(tab, (320, 140), (430, 165), is_cream) > 3
  expect share(tab, (45, 136), (150, 145), is_dark) > 7
  expect share(tab, (0, 136), (10, 145), is_dark) < 3
}

test "near a high tide, six teams can be seen in two files" {
  set_time_limit(5m)
  tab = open_world()
  choose(tab, "Tide", "13")
  choose(tab, "Ox teams", "6")
  skip(tab, 1)
  watch(tab, 15s)
  expect share(tab, (250, 138), (264, 144), is_brown) > 30
  expect share(tab, (280, 144), (295, 150), is_dark) > 30
  expect share(tab, (310, 149), (324, 155), is_wood) > 30

  expect share(tab, (239, 122), (250, 127), is_brown) > 30
  expect share(tab, (263, 127), (273, 131), is_brown) > 30
  expect share(tab, (288, 131), (298, 135), is_dark) > 20
}

test "at the beach, the flood turns the roots to a blue glow, and the band follows" {
  set_time_limit(5m)
  tab = open_world()
  skip(tab, 3)
  expect band(tab) == ["Ground 10,000 kg", "Water 0 kg"]
  expect share(tab, (195, 155), (305, 190), is_gold) > 15
  expect share(tab, (195, 155), (305, 190), is_glow) == 0

  watch(tab, 28s)
  expect caption(tab)
    == "The flood The water takes up the load, and the golden roots melt into blue."
  shares = kilograms(tab)
  expect shares.sum() == 10_000 and 5500 < shares[1] < 8000
  blue_part = tab.bounding_box(css(".blue")).width / tab.bounding_box(css(".bar")).width
  expect blue_part.is_near(F64(shares[1]) / 10_000.0, 0.01)

  watch(tab, 10s)
  expect band(tab) == ["Ground 0 kg", "Water 10,000 kg"]
  expect share(tab, (195, 155), (305, 190), is_gold) == 0
  expect share(tab, (195, 155), (305, 190), is_glow) > 60
}

test "in the channel a yellow boat tows the house, and the sea is dark away from the glow" {
  set_time_limit(5m)
  tab = open_world()
  skip(tab, 4)
  expect share(tab, (135, 115), (218, 143), is_red) > 35
  expect share(tab, (290, 144), (335, 149), is_gold) > 40
  expect share(tab, (400, 155), (479, 165), is_sea) > 90
}

test "as the tow passes the idle boat, three boats can be seen, with the red one farthest off" {
  set_time_limit(5m)
  tab = open_world()
  skip(tab, 4)
  watch(tab, 24s)
  expect share(tab, (276, 145), (322, 149), is_gold) > 50
  expect share(tab, (360, 126), (388, 128), is_teal) > 50
  expect share(tab, (288, 110), (304, 111), is_red) > 50
}

test "the minga goes on where it was after the GPU is lost" {
  set_time_limit(5m)
  tab = open_world()
  skip(tab, 4)
  tab.lose_gpu(missing_for: 1s)
  wait(4s)
  expect caption(tab).starts_with("The channel")
  expect share(tab, (140, 155), (215, 190), is_glow) > 60
}

test "another coast starts on its hill, with shingles of another color" {
  set_time_limit(5m)
  tab = open_world()
  skip(tab, 1)
  tab.click("Another coast")
  watch(tab, 1s)
  expect caption(tab).starts_with("The hill")
  expect share(tab, (172, 98), (260, 128), is_gold) > 30
}

test "a finger opens a hole in the ground, which closes again" {
  set_time_limit(5m)
  tab = open_world()
  tab.click("Pause")

  // The pointer goes down clear of the controls, and is dragged under them.
  tab.point_at(css("canvas"), 60.0, 100.0)
  tab.pointer_down()
  tab.point_at(css("canvas"), 60.0, 180.0)
  watch(tab, 1s)
  expect share(tab, (54, 174), (66, 186), is_soil) == 0
  expect share(tab, (100, 174), (112, 186), is_soil) > 60

  tab.pointer_up()
  watch(tab, 5s)
  expect share(tab, (54, 174), (66, 186), is_soil) > 60
}

test "the wheel zooms in on what's under the pointer" {
  set_time_limit(5m)
  tab = open_world()
  tab.resize(480, 480)
  watch(tab, 1s)
  expect share(tab, (40, 290), (130, 340), is_gold) == 0
  for _ in 0..8 { tab.scroll_by(css("canvas"), 0.0, -200.0) }
  watch(tab, 1s)
  expect share(tab, (40, 290), (130, 340), is_gold) > 5
}

test "a downpour darkens the sky, and turns the track to mud" {
  set_time_limit(5m)
  tab = open_world()
  choose(tab, "Ox teams", "0")
  choose(tab, "Rain", "0")
  skip(tab, 1)
  expect share(tab, (0, 5), (479, 40), is_sky) > 90
  expect share(tab, (0, 146), (160, 150), is_grass) > 60

  choose(tab, "Rain", "10")
  skip(tab, 1)
  expect share(tab, (0, 5), (479, 40), is_sky) < 30
  expect share(tab, (0, 146), (160, 150), is_grass) < 30
}

test "the journey ends at dusk with lit windows and a laid table, and then another begins" {
  set_time_limit(5m)
  tab = open_world()
  skip(tab, 7)
  watch(tab, 20s)
  expect caption(tab).starts_with("The curanto") and tab.is_disabled("Skip ahead")
  expect share(tab, (0, 2), (479, 20), is_sky) == 0
  expect share(tab, (88, 106), (98, 116), is_gold) > 40
  expect share(tab, (305, 135), (365, 136), is_wood) > 70

  watch(tab, 56s)
  expect caption(tab).starts_with("The hill")
}

test "a porter in red waits at the front, with a log on her shoulder" {
  set_time_limit(5m)
  tab = open_world()
  expect share(tab, (286, 131), (291, 138), is_red) > 20
  expect share(tab, (274, 127), (284, 129), is_wood) > 70
}

test "drops cross the roof of a standing house only when it rains" {
  set_time_limit(5m)
  tab = open_world()
  choose(tab, "Ox teams", "0")
  for rain in ["0", "10"] {
    choose(tab, "Rain", rain)
    skip(tab, 1)
    before = row(tab, 180, 255, 85)
    watch(tab, 1s)
    after = row(tab, 180, 255, 85)
    changes = List.filled_by(before.size, x => (before[x].b - after[x].b).abs())
    expect changes.any(change => change > 20) == (rain == "10")
  }
}

test "a finger in the sea makes its grains sparkle" {
  set_time_limit(5m)
  tab = open_world()
  skip(tab, 4)
  tab.click("Pause")
  expect share(tab, (420, 155), (460, 168), is_sky) == 0
  tab.point_at(css("canvas"), 440.0, 100.0)
  tab.pointer_down()
  tab.point_at(css("canvas"), 440.0, 162.0)
  watch(tab, 1s)
  expect share(tab, (420, 155), (460, 168), is_sky) > 3
}

test "when the tide is dragged down at the beach, the dolphins turn in the water, not in the bed" {
  set_time_limit(5m)
  tab = open_world()
  skip(tab, 3)
  watch(tab, 3s)
  choose(tab, "Tide", "-13")
  watch(tab, 8500ms)
  expect share(tab, (428, 154), (435, 155), is_slate) > 70
  expect share(tab, (378, 160), (392, 170), is_slate) == 0
}

test "a red chock can be made out on the sand, under a house that's left on the far climb" {
  set_time_limit(5m)
  tab = open_world()
  skip(tab, 6)
  watch(tab, 21500ms)
  choose(tab, "Ox teams", "0")
  watch(tab, 10s)
  expect share(tab, (178, 157), (181, 158), c => c.r > 150 and c.r > c.g + 70) > 60
  expect share(tab, (204, 153), (207, 154), c => c.r > 150 and c.r > c.g + 70) == 0
}

fn is_pail(c: Color) -> Bool { c.b > 170 and c.b > c.r + 100 }
fn is_steam(c: Color) -> Bool { c.r > 170 and c.g > 170 and c.b > 150 }

test "on the far climb the oxen's steam can be made out, and then their three pails" {
  set_time_limit(5m)
  tab = open_world()
  skip(tab, 6)
  watch(tab, 28s)
  expect share(tab, (352, 122), (362, 130), is_steam) > 40
  expect share(tab, (442, 120), (452, 128), is_steam) > 40
  expect share(tab, (320, 130), (479, 135), is_pail) == 0

  watch(tab, 10s)
  expect share(tab, (442, 120), (452, 128), is_steam) < 15
  for left in [351, 396, 440] {
    expect share(tab, (left, 132), (left + 6, 134), is_pail) > 70
  }
}
