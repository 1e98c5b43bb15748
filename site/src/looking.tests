// Helpers for tests that open the page and look at it. Places are in pixels, from the top left of
// whichever window the test opened.
import test_tabs { BrowserTab, css, open_blank_tab, wait }

pub data Window { width: Int, height: Int }
pub data Color { r: Int, g: Int, b: Int }

// Opens the page on a software GPU, at four frames a second, and lets it run for a moment. That GPU
// is slow, so the usual window is small, and a test that reads no pixels needn't have them drawn.
pub fn open_world(
  window: Window = Window { width: 480, height: 270 },
  is_drawn: Bool = true,
  has_touch_screen: Bool = false,
  run_for: Duration = 750ms,
) -> BrowserTab {
  tab = open_blank_tab()
  if has_touch_screen { tab.add_touch_screen() }
  tab.add_gpu()
  tab.set_gpu_drawing(is_drawn)
  tab.resize(window.width, window.height)
  tab.set_frame_rate(4)
  tab.visit("/")
  if run_for > 0s { wait(run_for) }
  tab
}

// Drawing in software is slow, so only the last frames are drawn.
pub fn watch(tab: BrowserTab, time: Duration) {
  tab.set_gpu_drawing(false)
  wait(time - 500ms)
  tab.set_gpu_drawing(true)
  wait(500ms)
}

pub fn color(tab: BrowserTab, x: Int, y: Int) -> Color {
  seen = tab.color_at(css("canvas"), F64(x), F64(y))
  Color { r: seen.r, g: seen.g, b: seen.b }
}

// The percent of a grid of points, over a rectangle, whose color passes a test.
pub fn share(tab: BrowserTab, from: (Int, Int), to: (Int, Int), passes: fn(Color) -> Bool) -> Int {
  var count = 0
  for row in 0..10 {
    for column in 0..10 {
      x = from.0 + (to.0 - from.0) * (column * 10 + row) / 99
      if passes(color(tab, x, from.1 + (to.1 - from.1) * row / 9)) { count += 1 }
    }
  }

  count
}

pub fn is_sky(c: Color) -> Bool { c.b > 150 and c.g > 150 }
pub fn is_grass(c: Color) -> Bool { c.g > c.r + 15 and c.g > c.b + 40 }
pub fn is_soil(c: Color) -> Bool { 40 < c.r < 130 and c.r > c.b + 10 }
pub fn is_red(c: Color) -> Bool { c.r > 90 and c.r > c.g * 2 and c.r > c.b * 2 }
pub fn is_wood(c: Color) -> Bool { c.r > 120 and c.r > c.g + 15 and c.g > c.b + 15 }
pub fn is_brown(c: Color) -> Bool { c.r > c.g + 20 and c.g < 130 }
pub fn is_teal(c: Color) -> Bool { c.g > c.r + 40 and c.g > c.b }
pub fn is_gold(c: Color) -> Bool { c.r > 170 and c.g > 110 and c.r > c.b + 60 }
pub fn is_cream(c: Color) -> Bool { c.r > 190 and c.g > 190 and c.r > c.b + 5 }
pub fn is_dark(c: Color) -> Bool { c.r < 85 and c.g < 85 and c.b < 95 }
pub fn is_sea(c: Color) -> Bool { c.r < 70 and c.r + 25 < c.b < 170 }
pub fn is_slate(c: Color) -> Bool { c.r > 50 and c.b > c.r + 15 }
pub fn is_glow(c: Color) -> Bool { c.b > 170 and c.b > c.r + 90 }

pub fn skip(tab: BrowserTab, chapters: Int) {
  tab.set_gpu_drawing(false)
  for _ in 0..chapters { tab.click("Skip ahead") }
  watch(tab, 1s)
}

pub const controls: List<Text> = [
  "Rain", "Ox teams", "Log spacing", "Boats", "Tide", "Let the tide run", "Heave!", "Pause",
  "Skip ahead", "Another coast",
]

// In a small window, they may be a tap away.
pub fn show_sliders(tab: BrowserTab) {
  if not tab.is_visible(css(".sliders")) { tab.click("Settings") }
}

pub fn choose(tab: BrowserTab, slider: Str, value: Str) {
  show_sliders(tab)
  tab.type(slider, value)
}

pub fn band(tab: BrowserTab) -> List<Text> { tab.texts(css(".band span")) }
pub fn caption(tab: BrowserTab) -> Text { tab.texts(css("header p")).join("") }

// The band's figures for the ground and the water.
pub fn kilograms(tab: BrowserTab) -> List<Int> {
  band(tab).filter_map(text => text.split(' ').list()[1].replace(",", "").to_int())
}

pub fn row(tab: BrowserTab, from: Int, to: Int, y: Int) -> List<Color> {
  List.filled_by(to - from, x => color(tab, from + x, y))
}
