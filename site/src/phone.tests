// What can be seen in a small window.
import shading { vec2 }
import test_tabs { BoundingBox, BrowserTab, css, wait }
import ./looking { Color, Window, choose, controls, is_gold, open_world, share, show_sliders }
import ./minga/house { half_length, log_radius }
import ./minga/journeys { opened_and_set }
import ./minga/minga { Minga, Settings }
import ./minga/story { Chapter }
import ./picture/camera { Camera }
import ./picture/shingles

with test_tabs

// The box round the house and its logs, in pixels.
fn house_in(window: Window, minga: Minga) -> BoundingBox {
  scene = Camera(minga).scene(minga, F32(window.width), F32(window.height))
  parts = [
    vec2(-half_length, -log_radius * 2),
    vec2(half_length, -log_radius * 2),
    shingles.chimney_top,
  ]
  points = parts.map(part => (minga.house.point(part) - scene.camera().top_left) / scene.pixel)
  (top, bottom) = (F64(-points[2].y), F64(-min(points[0].y, points[1].y)))
  BoundingBox {
    x: F64(points[0].x),
    y: top,
    width: F64(points[1].x - points[0].x),
    height: bottom - top,
  }
}

// Nothing of the panel, whose box includes its shade, is within 40 pixels under the logs.
fn expect_cutaway_clear(tab: BrowserTab, window: Window, minga: Minga) {
  load = house_in(window, minga)
  with_roots = BoundingBox { ..load, height: load.height + 40.0 }
  for box in tab.bounding_boxes(css("footer, footer > *, header > *")) {
    expect not box.overlaps(with_roots)
  }

  for part in ["header p", ".band"] { expect is_within(window, tab.bounding_box(css(part))) }
}

fn is_within(window: Window, box: BoundingBox) -> Bool {
  0.0 <= box.x < box.x + box.width <= F64(window.width)
    and 0.0 <= box.y < box.y + box.height <= F64(window.height)
}

// How much of the picture passes a test, from 25 to 40 pixels under the house's logs.
fn share_under(tab: BrowserTab, load: BoundingBox, passes: fn(Color) -> Bool) -> Int {
  (left, right, top) = (whole(load.x), whole(load.x + load.width), whole(load.y + load.height))
  tab.set_gpu_drawing(true)
  wait(500ms)
  tab.set_gpu_drawing(false)
  share(tab, (left, top + 25), (right, top + 40), passes)
}

fn whole(pixels: F64) -> Int { pixels.to_int() else panic("it's in the window") }

test "on a phone, the house and 40 px of its roots are clear of the panel, on the hill and in the flood" {
  set_time_limit(10m)
  window = each(
    Window { width: 667, height: 375 },
    Window { width: 844, height: 390 },
    Window { width: 320, height: 568 },
  )

  tab = open_world(window: window, is_drawn: false, run_for: 9500ms)
  on_the_hill = opened_and_set(Settings {}, 10)
  expect share_under(tab, house_in(window, on_the_hill), is_gold) > 5
  expect tab.count(css(".loads li")) == 4
  expect_cutaway_clear(tab, window, on_the_hill)

  // The flood begins at 95.4 s.
  for _ in 0..3 { tab.click("Skip ahead") }
  wait(26s)
  in_the_flood = opened_and_set(Settings {}, 122)
  expect share_under(tab, house_in(window, in_the_flood), c => c.b > 130 and c.b > c.r + 30) > 20
  expect_cutaway_clear(tab, window, in_the_flood)
}

test "in a window 320 wide, all of Log spacing 1.0 m can be read" {
  set_time_limit(5m)
  window = Window { width: 320, height: each(568, 720) }
  tab = open_world(window: window, is_drawn: false, run_for: 250ms)
  choose(tab, "Log spacing", "10")
  expect is_within(window, tab.bounding_box(css(".reading", text: "1.0 m")))
}

const phones: List<Window> = [
  Window { width: 568, height: 320 },
  Window { width: 640, height: 360 },
  Window { width: 667, height: 375 },
  Window { width: 740, height: 360 },
  Window { width: 844, height: 390 },
  Window { width: 932, height: 430 },
  Window { width: 320, height: 568 },
  Window { width: 360, height: 600 },
]

test "in every chapter, on any small phone, nothing hides the house or the top of its roots" {
  set_time_limit(10m)
  tab = open_world(window: phones[0], is_drawn: false, run_for: 0s)
  var minga = Minga(1, Settings {})
  for _ in Chapter.all {
    for window in phones {
      tab.resize(window.width, window.height)
      expect_cutaway_clear(tab, window, minga)
    }

    if minga.stage == :home { break }
    tab.click("Skip ahead")
    story.skip_ahead(edit minga, Settings {})
  }
}

const words = "header > *, .band span, .loads small, .loads li, .gauge span, .sliders label > span"

test "in any window, no words are cut off or overlap, and every control is in reach" {
  set_time_limit(10m)
  tab = open_world(window: phones[0], is_drawn: false, run_for: 250ms)
  choose(tab, "Rain", "10")
  choose(tab, "Log spacing", "10")
  others = [
    Window { width: 320, height: 720 },
    Window { width: 390, height: 800 },
    Window { width: 1280, height: 720 },
  ]
  for window in phones + others {
    tab.resize(window.width, window.height)
    show_sliders(tab)
    boxes = tab.bounding_boxes(css("{words}, .sliders input, footer button"))
    for number, box in boxes {
      expect is_within(window, box)
      expect not boxes[..number].any(other => other.overlaps(BoundingBox {
        ..box,
        x: box.x + 0.1,
        y: box.y + 0.1,
      }))
    }

    // A reading may stick out of its label, so long as it's still clear of the next.
    for reading in tab.bounding_boxes(css(".reading")) {
      expect is_within(window, reading) and boxes.count(box => box.overlaps(reading)) == 1
    }

    expect tab.texts(css(".reading")) == ["downpour", "3", "1.0 m", "2", "-1.3 m"]
    for control in controls { expect is_within(window, tab.bounding_box(control)) }
  }
}

test "on a small phone every setting is a tap away, and the caption and the band stay in view" {
  set_time_limit(5m)
  tab = open_world(window: each(phones[2], phones[4], phones[6]), is_drawn: false, run_for: 250ms)
  expect not tab.is_visible(css(".sliders"))
  tab.click("Settings")
  for (slider, value) in [
    ("Rain", "0"), ("Ox teams", "0"), ("Log spacing", "28"), ("Boats", "1"), ("Tide", "4"),
  ] {
    tab.type(slider, value)
  }

  expect not tab.is_checked("Let the tide run")
  open = tab.bounding_box(css(".settings"))
  expect not tab.bounding_boxes(css("header p, .band, .oxen")).any(box => box.overlaps(open))

  tab.click(css("canvas"))
  expect not tab.is_visible(css(".sliders"))
  tab.click("Settings")
  expect tab.texts(css(".reading")) == ["none", "0", "2.8 m", "1", "0.4 m"]
  tab.click("Let the tide run")
  expect tab.is_checked("Let the tide run")
}

test "a larger window shows its sliders, and has no button for them" {
  set_time_limit(5m)
  (width, height) = each((360, 640), (390, 800), (800, 600), (1280, 720))
  tab = open_world(window: Window { width, height }, is_drawn: false, run_for: 250ms)
  expect tab.is_visible("Rain") and not tab.is_visible("Settings")
}
