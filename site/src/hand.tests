import test_tabs { BrowserTab, css }
import ./looking { is_red, is_soil, open_world, row, share, watch }

with test_tabs

// Two fingers go down on each side of x, move toward or away from it, and stay down.
fn pinch(tab: BrowserTab, x: F64, y: F64, from: F64, to: F64) {
  tab.finger_down(css("canvas"), x - from, y, finger: 1)
  tab.finger_down(css("canvas"), x + from, y, finger: 2)
  tab.finger_move(css("canvas"), x - to, y, finger: 1)
  tab.finger_move(css("canvas"), x + to, y, finger: 2)
  watch(tab, 1s)
}

fn let_go(tab: BrowserTab) {
  for finger in 1..=2 { tab.finger_up(finger: finger) }
}

// Where the red wall of the house begins and ends, in a row of pixels.
fn wall(tab: BrowserTab, y: Int) -> (F64, F64) {
  pixels = row(tab, 0, 480, y)
  from = pixels.find_where(is_red) else panic("the house isn't in this row")
  (F64(from), F64((pixels.find_last_where(is_red) else from) + 1))
}

test "a pinch zooms in or out by as much as the fingers spread, around the point between them" {
  set_time_limit(20m)
  tab = open_world(has_touch_screen: true)
  tab.click("Pause")
  watch(tab, 5s)
  (left, right) = wall(tab, 105)
  for (from, to, scale) in [(20.0, 40.0, 2.0), (40.0, 30.0, 1.5)] {
    pinch(tab, 200.0, 105.0, from, to)
    let_go(tab)
    (now_left, now_right) = wall(tab, 105)
    expect now_left.is_near(200.0 + (left - 200.0) * scale, 3.0)
    expect now_right.is_near(200.0 + (right - 200.0) * scale, 3.0)
  }

  // One finger only presses, so the view stays where it is.
  zoomed = wall(tab, 105)
  tab.finger_down(css("canvas"), 60.0, 60.0)
  tab.finger_move(css("canvas"), 120.0, 60.0)
  watch(tab, 1s)
  expect wall(tab, 105) == zoomed
}

test "a second finger, or a touch that the browser cancels, ends the press on the ground" {
  set_time_limit(5m)
  tab = open_world(has_touch_screen: true)
  tab.click("Pause")
  for is_canceled in [true, false] {
    tab.finger_down(css("canvas"), 60.0, 100.0)
    tab.finger_move(css("canvas"), 60.0, 180.0)
    watch(tab, 1s)
    expect share(tab, (54, 174), (66, 186), is_soil) == 0

    if is_canceled {
      tab.cancel_touch()
    } else {
      tab.finger_down(css("canvas"), 60.0, 60.0, finger: 2)
      tab.finger_move(css("canvas"), 61.0, 180.0, finger: 1)
    }

    watch(tab, 5s)
    expect share(tab, (54, 174), (66, 186), is_soil) > 60
  }
}

test "with a keyboard alone, the picture can be zoomed and moved about" {
  set_time_limit(5m)
  tab = open_world()
  tab.press("tab")
  expect tab.is_focused(css("canvas")) and tab.is_visible(css(".keys"))

  tab.press_in("Pause", "enter")
  expect not tab.is_visible(css(".keys"))
  watch(tab, 5s)
  (left, right) = wall(tab, 105)
  tab.press_in(css("canvas"), "+")
  watch(tab, 1s)
  (near_left, near_right) = wall(tab, 105)
  expect near_right - near_left > (right - left) * 1.2

  // An arrow moves the view by a tenth of the window.
  tab.press("left")
  watch(tab, 1s)
  expect wall(tab, 105).0.is_near(near_left + 48.0, 2.0)

  tab.press("-")
  watch(tab, 1s)
  expect wall(tab, 105) == (left, right)
}

test "the space bar presses the ground where the arrows take it, until it's let go or left" {
  set_time_limit(20m)
  tab = open_world()
  tab.click("Pause")
  for is_let_go in [true, false] {
    tab.focus(css("canvas"))
    tab.key_down("space")
    for _ in 0..7 { tab.press("left") }
    tab.key_repeat("space")
    watch(tab, 1s)
    expect share(tab, (66, 174), (78, 186), is_soil) == 0

    if is_let_go { tab.key_up("space") } else { tab.focus("Heave!") }
    watch(tab, 5s)
    expect share(tab, (66, 174), (78, 186), is_soil) > 60
  }
}

test "a right-click leaves the hint up, and a click with the main button takes it away" {
  set_time_limit(5m)
  tab = open_world()
  tab.set_gpu_drawing(false)
  hint = "Press the ground or the sea to stir it. Scroll or pinch to zoom."
  tab.right_click(css("canvas"))
  expect tab.is_visible(hint) and not tab.is_visible(css(".keys"))
  tab.click(css("canvas"))
  expect not tab.is_visible(hint)
}

test "a right-click doesn't move or end a press that a finger is making" {
  set_time_limit(5m)
  tab = open_world(has_touch_screen: true)
  tab.click("Pause")
  tab.finger_down(css("canvas"), 60.0, 100.0)
  tab.finger_move(css("canvas"), 60.0, 180.0)
  tab.right_click(css("canvas"))
  watch(tab, 3s)
  expect share(tab, (54, 174), (66, 186), is_soil) == 0
  expect share(tab, (100, 174), (112, 186), is_soil) > 60
}
