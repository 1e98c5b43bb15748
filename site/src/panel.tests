import test_tabs { BrowserTab, css, open_tab, wait }
import ./looking { Window, band, caption, controls, kilograms, open_world }

with test_tabs

// This is large enough to show the whole panel.
const roomy = Window { width: 960, height: 600 }

fn readings(tab: BrowserTab) -> List<Text> { tab.texts(css(".reading")) }

test "rain, wide spacing and too few oxen leave the house stuck, and more oxen free it" {
  set_time_limit(5m)
  tab = open_world(window: roomy, is_drawn: false)
  expect readings(tab) == ["drizzle", "3", "1.7 m", "2", "-1.3 m"]
  tab.type("Rain", "10")
  tab.type("Ox teams", "2")
  tab.type("Log spacing", "28")
  expect readings(tab) == ["downpour", "2", "2.8 m", "2", "-1.3 m"]
  for _ in 0..3 { tab.click("Skip ahead") }
  expect caption(tab) == "The bog The house is held fast. 3 ox teams would free it."

  tab.click("Heave!")
  wait(4s)
  expect caption(tab) == "The bog ¡Tira! The neighbours put their shoulders to the house."

  tab.type("Ox teams", "6")
  tab.click("Skip ahead")
  expect caption(tab).starts_with("The beach")
}

// This is the example in README.md.
test "one team is held fast in the bog, and the second that's asked for frees the house" {
  set_time_limit(5m)
  of_the_logs = "The bog Logs sink in wet ground. Set them closer, and each has less to bear."
  tab = open_world(window: roomy, is_drawn: false)
  tab.type("Ox teams", "1")
  tab.click("Skip ahead")
  expect caption(tab) == of_the_logs
  tab.click("Skip ahead")
  expect caption(tab) == "The bog The house is held fast. 2 ox teams would free it."

  tab.type("Ox teams", "2")
  wait(250ms)
  expect caption(tab) == "The bog The oxen are taking up the ropes."
  wait(6s)
  expect caption(tab) == of_the_logs
}

test "a tide that's held low floats nothing, until it's let run" {
  set_time_limit(5m)
  tab = open_world(window: roomy, is_drawn: false)
  tab.type("Tide", "-12")
  tab.type("Boats", "0")
  expect not tab.is_checked("Let the tide run")
  for _ in 0..4 { tab.click("Skip ahead") }
  expect readings(tab)[3..] == ["0", "-1.2 m"]
  expect band(tab) == ["Ground 10,000 kg", "Water 0 kg"]
  expect caption(tab) == "The flood The house is going nowhere. It needs more boats."

  tab.click("Let the tide run")
  tab.click("Skip ahead")
  expect band(tab) == ["Ground 0 kg", "Water 10,000 kg"]
  expect caption(tab) == "The channel With no boat to tow it, the house drifts on the current."
}

test "pausing stops the tide, and playing starts it again" {
  set_time_limit(5m)
  tab = open_world(window: roomy, is_drawn: false)
  for _ in 0..3 { tab.click("Skip ahead") }
  tab.click("Pause")
  wait(3s)
  expect readings(tab)[4] == "-1.3 m"
  tab.click("Play")
  wait(3500ms)
  expect readings(tab)[4] == "-1.0 m"
}

test "a skip in a pause goes to the next chapter, and stays paused there" {
  set_time_limit(5m)
  tab = open_world(window: roomy, is_drawn: false)
  tab.click("Pause")
  tab.click("Skip ahead")
  said = caption(tab)
  expect said.starts_with("The bog") and tab.is_visible("Play")
  expect log_figures(tab) == ["2,600", "2,200", "1,800", "2,300", "1,100"]
  wait(20s)
  expect log_figures(tab) == ["2,600", "2,200", "1,800", "2,300", "1,100"]
  expect caption(tab) == said
}

test "each amount of rain has its word" {
  set_time_limit(5m)
  tab = open_world(window: roomy, is_drawn: false)
  for (from, to, word) in [
    (0, 0, "none"), (1, 3, "drizzle"), (4, 7, "showers"), (8, 10, "downpour"),
  ] {
    for rain in from..=to {
      tab.type("Rain", "{rain}")
      expect readings(tab)[0] == word
    }
  }
}

test "Heave! is enabled as the bog, the beach and the far shore begin, and not as the others do" {
  set_time_limit(5m)
  tab = open_world(window: roomy, is_drawn: false)
  for (chapter, is_enabled) in [
    ("The bog", true), ("The beach", true), ("The flood", false), ("The channel", false),
    ("The ebb", false), ("The far shore", true), ("The curanto", false),
  ] {
    tab.click("Skip ahead")
    expect caption(tab).starts_with(chapter) and tab.is_enabled("Heave!") == is_enabled
  }
}

test "a tide that's switched off in the flood stays where it is, and shares the house with the ground" {
  set_time_limit(5m)
  tab = open_world(window: roomy, is_drawn: false)
  for _ in 0..3 { tab.click("Skip ahead") }
  wait(22s)
  tab.click("Let the tide run")
  expect readings(tab)[4] == "-0.1 m"
  wait(20s)
  expect readings(tab)[4] == "-0.1 m" and caption(tab).starts_with("The flood")
  expect kilograms(tab).size == 2 and kilograms(tab).all(kg => kg > 3000)
}

test "another coast keeps all the settings" {
  set_time_limit(5m)
  tab = open_world(window: roomy, is_drawn: false)
  for (slider, value) in [
    ("Rain", "5"), ("Ox teams", "4"), ("Log spacing", "24"), ("Boats", "3"), ("Tide", "5"),
  ] {
    tab.type(slider, value)
  }

  tab.click("Skip ahead")
  tab.click("Another coast")
  expect caption(tab).starts_with("The hill")
  expect readings(tab) == ["showers", "4", "2.4 m", "3", "0.5 m"]
  expect not tab.is_checked("Let the tide run")
}

test "a browser with no GPU is told so" {
  tab = open_tab("/")
  wait(1s)
  expect tab.is_visible("This page needs a browser that has WebGPU.")
}

test "on a phone every control is in the window, and the hint goes at the first touch" {
  set_time_limit(5m)
  tab = open_world(window: roomy, is_drawn: false)
  tab.resize(360, 740)
  for control in ["Rain", "Log spacing", "Let the tide run", "Heave!", "Another coast"] {
    box = tab.bounding_box(control)
    expect box.x >= 0.0 and box.x + box.width <= 360.0 and box.y + box.height <= 740.0
  }

  hint = "Press the ground or the sea to stir it. Scroll or pinch to zoom."
  expect tab.is_visible(hint)
  tab.click(css("canvas"))
  expect not tab.is_visible(hint)
}

test "if the tide is raised during the ebb, the caption says that it's coming in" {
  set_time_limit(5m)
  tab = open_world(window: roomy, is_drawn: false)
  for _ in 0..5 { tab.click("Skip ahead") }

  // The ebb begins after about 184 seconds.
  wait(16s)
  expect caption(tab) == "The ebb The tide goes out, and hands the house back to the ground."
  waters_part = tab.bounding_box(css(".blue")).width

  tab.type("Tide", "13")
  wait(5s)
  expect tab.bounding_box(css(".blue")).width > waters_part
  expect caption(tab) == "The ebb The tide is coming in, and lifts the house again."
}

test "on the far shore, the caption has the oxen on their way until they have the ropes" {
  set_time_limit(5m)
  tab = open_world(window: roomy, is_drawn: false)
  for _ in 0..6 { tab.click("Skip ahead") }
  wait(5s)
  expect caption(tab) == "The far shore The oxen are on their way down to take the ropes."
  wait(2s)
  expect caption(tab)
    == "The far shore The far shore's oxen and neighbours take the ropes for the last climb."
}

fn gauges(tab: BrowserTab) -> List<Text> { tab.texts(css(".gauge span")) }

// How much of a gauge's bar is filled, in percent.
fn filled(tab: BrowserTab, number: Int) -> F64 {
  bar = ".gauge:nth-child({number}) [role=meter]"
  100.0 * tab.bounding_box(css("{bar} div")).width / tab.bounding_box(css(bar)).width
}

test "the gauges show the far climb's work, stand still in a pause, and follow the halt" {
  set_time_limit(5m)
  tab = open_world(window: roomy, is_drawn: false)
  for _ in 0..6 { tab.click("Skip ahead") }
  wait(25s)
  tab.click("Pause")
  expect gauges(tab) == ["Effort 71%", "Breath 29"]
  expect filled(tab, 1).is_near(71.0, 1.0) and filled(tab, 2).is_near(29.0, 1.0)
  wait(20s)
  expect gauges(tab) == ["Effort 71%", "Breath 29"]
  expect not tab.is_disabled("Heave!")

  tab.click("Play")

  // The halt begins 5 s later, and 2 s of it give back 16.
  wait(7s)
  expect gauges(tab) == ["Effort 0%", "Breath 16"]
  expect log_figures(tab) == ["2,200", "2,700", "2,800", "2,300"]
  expect tab.is_disabled("Heave!")
  expect caption(tab)
    == "The far shore The oxen are resting. The drovers water them while they get their breath back."

  tab.type("Ox teams", "0")
  wait(250ms)
  expect gauges(tab).is_empty() and not tab.is_disabled("Heave!")
}

test "the gauges fit above the panel, and no control moves when they and the logs' figures go" {
  set_time_limit(5m)
  tab = open_world(window: roomy, is_drawn: false)
  width = each(1280, 390)
  tab.resize(width, 720)
  expect gauges(tab).size == 2
  box = tab.bounding_box(css(".oxen"))
  expect box.x >= 0.0 and box.x + box.width <= F64(width)
  expect tab.bounding_box(css(".gauge:first-child [role=meter]")).width > 60.0
  on_the_hill = controls.map(control => tab.bounding_box(control))
  for other in on_the_hill + [tab.bounding_box(css(".band"))] {
    expect box.y + box.height <= other.y
  }

  for _ in 0..4 { tab.click("Skip ahead") }
  expect caption(tab).starts_with("The channel") and gauges(tab).is_empty()
  expect log_figures(tab).is_empty()
  expect controls.map(control => tab.bounding_box(control)) == on_the_hill
}

fn log_figures(tab: BrowserTab) -> List<Text> { tab.texts(css(".loads li")) }

// The bar is filled from left to right by the logs' pieces and then the rest, each as wide as its
// load to within 50 kg.
fn expect_pieces(tab: BrowserTab, logs: [Int], rest: [Int]) {
  (bar, pieces) = (tab.bounding_box(css(".bar")), tab.bounding_boxes(css(".bar > div")))
  expect tab.count(css(".gold")) == logs.size and pieces.size == logs.size + rest.size
  var left = bar.x
  for number, kg in logs + rest {
    expect pieces[number].x.is_near(left, 0.1)
    expect (pieces[number].width / bar.width * 10_000.0).is_near(F64(kg), 50.0)
    left += pieces[number].width
  }

  expect left.is_near(bar.x + bar.width, 0.5)
}

test "on the old site, five logs each have a piece of the gold and a figure" {
  set_time_limit(5m)
  tab = open_world(window: Window { width: 1280, height: 800 }, is_drawn: false, run_for: 0s)
  tab.type("Ox teams", "0")
  wait(10s)
  expect band(tab) == ["Ground 10,000 kg", "Water 0 kg"]
  expect tab.texts(css(".loads small")) == ["Logs, stern to bow, in kg"]
  expect log_figures(tab) == ["2,300", "2,100", "2,100", "2,100", "1,400"]
  expect_pieces(tab, [2311, 2089, 2088, 2080, 1432], [0])
}

test "the flood takes the lashed logs' loads, until there's no gold and no figure" {
  set_time_limit(5m)
  tab = open_world(window: roomy, is_drawn: false)
  for _ in 0..3 { tab.click("Skip ahead") }

  // The flood begins at 95.42 s, and the last few frames are short enough to stop at 115 s.
  wait(19s)
  tab.set_frame_rate(60)
  wait(584ms)
  tab.set_frame_rate(4)
  expect band(tab) == ["Ground 7,300 kg", "Water 2,700 kg"]
  expect log_figures(tab) == ["1,700", "2,100", "400", "600", "2,500"]
  expect_pieces(tab, [1745, 2078, 416, 597, 2457], [2707])

  wait(35s)
  expect band(tab) == ["Ground 0 kg", "Water 10,000 kg"] and log_figures(tab).is_empty()
  expect_pieces(tab, [], [10_000])
}

test "a house that's sunk to its skids has their load shown apart from the logs'" {
  set_time_limit(5m)
  tab = open_world(window: roomy, is_drawn: false)
  tab.type("Rain", "10")
  tab.type("Ox teams", "2")
  tab.type("Log spacing", "28")
  for _ in 0..2 { tab.click("Skip ahead") }
  expect band(tab) == ["Ground 10,000 kg", "Water 0 kg"]
  expect tab.texts(css(".loads small")) == ["Logs, stern to bow, in kg", "Bare skids 500 kg"]
  expect log_figures(tab) == ["4,800", "2,200", "2,500"]
  expect_pieces(tab, [4772, 2219, 2545], [464, 0])
}

// Only a new coast has its logs laid out by the viewer's spacing.
test "with the logs at their closest, all eight figures fit, and no control has moved" {
  set_time_limit(5m)
  tab = open_world(window: roomy, is_drawn: false)
  width = each(1280, 390, 320)
  tab.resize(width, 720)
  with_five = controls.map(control => tab.bounding_box(control))
  tab.type("Ox teams", "0")
  tab.type("Log spacing", "10")
  tab.click("Another coast")
  wait(10s)
  expect controls.map(control => tab.bounding_box(control)) == with_five

  cells = tab.bounding_boxes(css(".loads li"))
  others = with_five + tab.bounding_boxes(css(".band span, .bar, .loads small, .sliders label"))
  expect cells.size == 8 and not tab.overflows_horizontally(css(".loads ol"))
  var left = 0.0
  for number, cell in cells {
    expect left - 0.1 <= cell.x and cell.y + cell.height <= 720.0
    expect not tab.overflows_horizontally(css(".loads li:nth-child({number + 1})"))
    expect not others.any(other => other.overlaps(cell))

    // A figure's type is sized by its cell, and this much room makes it 11 pixels high.
    expect cell.width > 35.0
    left = cell.x + cell.width
  }

  expect left <= F64(width)
}
