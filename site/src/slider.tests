// A finger on the strip or the sieve, which may be there to scroll.
import test_tabs { BrowserTab, css, open_blank_tab, wait }

with test_tabs

fn open_touch_screen(width: Int, height: Int) -> BrowserTab {
  tab = open_blank_tab()
  tab.add_touch_screen()
  tab.resize(width, height)
  tab.set_frame_rate(2)
  tab.visit("/?gong=7&blow=300&sieve=67")
  tab
}

// Puts a finger a fifth of the way along, and moves it to each of these offsets from there.
fn touch(tab: BrowserTab, slider: Str, path: [(F64, F64)]) {
  box = tab.bounding_box(slider)
  (x, y) = (box.width / 5.0, box.height / 2.0)
  tab.finger_down(slider, x, y)
  for (across, down) in path { tab.finger_move(slider, x + across, y + down) }
}

// Returns how far that scrolled the slider up.
fn swipe(tab: BrowserTab, slider: Str, path: [(F64, F64)] = [(0.0, -150.0)]) -> F64 {
  top = tab.bounding_box(slider).y
  touch(tab, slider, path)
  tab.finger_up()
  top - tab.bounding_box(slider).y
}

fn scroll_to_top(tab: BrowserTab) { tab.scroll_by(css(".primary"), 0.0, -2_000.0) }

test "on a phone, a swipe from either slider only scrolls, and a tap or a drag moves the strip" {
  set_time_limit(120s)
  tab = open_touch_screen(390, 740)
  for slider in ["Blow", "Sieve"] {
    expect swipe(tab, slider) > 100.0
    expect tab.value("Blow") == "300" and tab.value("Sieve") == "67"
  }

  scroll_to_top(tab)
  touch(tab, "Blow", [])
  tab.finger_up()
  expect tab.texts(css(".count")) == ["Blow 69 of 364"]

  tab.tap("Hammer")
  expect swipe(tab, "Blow") > 100.0
  wait(1s)
  expect tab.texts(css(".play, .count")) == ["Rest", "Blow 80 of 364"]
  touch(tab, "Blow", [(0.8 * tab.bounding_box("Blow").width, 0.0)])
  expect tab.texts(css(".play, .count")) == ["Hammer", "Blow 364 of 364"]
  tab.finger_up()
  expect tab.value("Blow") == "364"
}

test "sideways, a swipe from the sieve only scrolls the controls" {
  tab = open_touch_screen(800, 390)
  tab.focus("Sieve")
  expect swipe(tab, "Sieve") > 100.0 and tab.value("Sieve") == "67"
}
