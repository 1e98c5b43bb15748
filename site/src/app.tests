import test_tabs { css, open_blank_tab, wait }

with test_tabs

test "the sky is over the ground" {
  set_time_limit(3m)
  tab = open_blank_tab()
  tab.add_gpu()
  tab.resize(480, 300)
  tab.visit("/")
  wait(50ms)
  expect tab.color_at(css("canvas"), 240.0, 10.0).b > 150
  expect tab.color_at(css("canvas"), 240.0, 220.0).b < 80
}
