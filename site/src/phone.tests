// What can be seen in a small window.
import shading { vec2 }
import test_tabs { BoundingBox, BrowserTab, css, open_blank_tab, wait }
import ./looking { Color, is_gold, share }
import ./minga/house { half_length, log_radius }
import ./minga/minga { Minga, Settings, opened_and_set }
import ./picture/camera { Camera }
import ./picture/shingles

with test_tabs

data Window { width: Int, height: Int }

fn open_in(window: Window) -> BrowserTab {
  tab = open_blank_tab()
  tab.add_gpu()
  tab.set_gpu_drawing(false)
  tab.resize(window.width, window.height)
  tab.set_frame_rate(4)
  tab.visit("/")
  tab
}

// The box round the house and its logs, in pixels.
fn house_in(window: Window, minga: Minga) -> BoundingBox {
  scene = Camera(minga).scene(minga, F32(window.width), F32(window.height))
  parts = [
    vec2(-half_length, -log_radius * 2),
    vec2(half_length, -log_radius * 2),
    shingles.chimney_top,
  ]
  points = parts.map(part => (minga.house.point(part) - scene.camera().top_left) / scene.pixel)
  (top, bottom) = (F64(-points[2].y), F64(-min(points[0].y, points[1].y)))
  BoundingBox {
    x: F64(points[0].x),
    y: top,
    width: F64(points[1].x - points[0].x),
    height: bottom - top,
  }
}

// Nothing of the panel, whose box includes its shade, is within 40 pixels under the logs.
fn expect_cutaway_clear(tab: BrowserTab, window: Window, minga: Minga) {
  load = house_in(window, minga)
  with_roots = BoundingBox { ..load, height: load.height + 40.0 }
  for box in tab.bounding_boxes(css("footer, footer > *, header > *")) {
    expect not box.overlaps(with_roots)
  }

  for part in ["header p", ".band"] { expect is_within(window, tab.bounding_box(css(part))) }
}

fn is_within(window: Window, box: BoundingBox) -> Bool {
  0.0 <= box.x < box.x + box.width <= F64(window.width)
    and 0.0 <= box.y < box.y + box.height <= F64(window.height)
}

// How much of the picture passes a test, from 25 to 40 pixels under the house's logs.
fn share_under(tab: BrowserTab, load: BoundingBox, passes: fn(Color) -> Bool) -> Int {
  (left, right, top) = (whole(load.x), whole(load.x + load.width), whole(load.y + load.height))
  tab.set_gpu_drawing(true)
  wait(500ms)
  tab.set_gpu_drawing(false)
  share(tab, (left, top + 25), (right, top + 40), passes)
}

fn whole(pixels: F64) -> Int { pixels.to_int() else panic("it's in the window") }

test "on a phone, the house and 40 px of its roots are clear of the panel, on the hill and in the flood" {
  set_time_limit(10m)
  window = each(
    Window { width: 667, height: 375 },
    Window { width: 844, height: 390 },
    Window { width: 320, height: 568 },
  )

  tab = open_in(window)
  wait(9500ms)
  on_the_hill = opened_and_set(Settings {}, 10)
  expect share_under(tab, house_in(window, on_the_hill), is_gold) > 5
  expect tab.count(css(".loads li")) == 4
  expect_cutaway_clear(tab, window, on_the_hill)

  // The flood begins at 95.4 s.
  for _ in 0..3 { tab.click("Skip ahead") }
  wait(26s)
  in_the_flood = opened_and_set(Settings {}, 122)
  expect share_under(tab, house_in(window, in_the_flood), c => c.b > 130 and c.b > c.r + 30) > 30
  expect_cutaway_clear(tab, window, in_the_flood)
}

test "in a window 320 wide, all of Log spacing 1.0 m can be read" {
  set_time_limit(5m)
  window = Window { width: 320, height: each(568, 720) }
  tab = open_in(window)
  wait(250ms)
  tab.type("Log spacing", "10")
  expect is_within(window, tab.bounding_box(css(".reading", text: "1.0 m")))
}
