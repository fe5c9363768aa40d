// A finger on the strip or the sieve, which may be there to scroll.
import test_tabs { BrowserTab, css, wait }
import ./looking { Device, load_page, which_blow }

with test_tabs

const link = "/?gong=7&blow=300&sieve=67"
const phone = Device { width: 390, height: 740, frame_rate: 2, has_touch: true }

// Puts a finger a fifth of the way along, and moves it to each of these offsets from there.
fn touch(tab: BrowserTab, slider: Str, path: [(F64, F64)]) {
  box = tab.bounding_box(slider)
  (x, y) = (box.width / 5.0, box.height / 2.0)
  tab.finger_down(slider, x, y)
  for (across, down) in path { tab.finger_move(slider, x + across, y + down) }
}

// Returns how far that scrolled the slider up.
fn swipe(tab: BrowserTab, slider: Str, path: [(F64, F64)] = [(0.0, -150.0)]) -> F64 {
  top = tab.bounding_box(slider).y
  touch(tab, slider, path)
  tab.finger_up()
  top - tab.bounding_box(slider).y
}

fn scroll_to_top(tab: BrowserTab) { tab.scroll_by(css(".primary"), 0.0, -2_000.0) }

test "on a phone, a swipe from either slider only scrolls, and a tap or a drag moves the strip" {
  set_time_limit(120s)
  tab = load_page(link, phone)
  for slider in ["Blow", "Sieve"] {
    expect swipe(tab, slider) > 100.0
    expect tab.value("Blow") == "300" and tab.value("Sieve") == "67"
  }

  scroll_to_top(tab)
  touch(tab, "Blow", [])
  tab.finger_up()
  expect which_blow(tab) == "Blow 69 of 364"

  tab.tap("Hammer")
  expect swipe(tab, "Blow") > 100.0
  wait(1s)
  expect tab.texts(css(".play, .count")) == ["Rest", "Blow 80 of 364"]
  touch(tab, "Blow", [(0.8 * tab.bounding_box("Blow").width, 0.0)])
  expect tab.texts(css(".play, .count")) == ["Hammer", "Blow 364 of 364"]
  tab.finger_up()
  expect tab.value("Blow") == "364"
}

test "sideways, a swipe from the sieve only scrolls the controls" {
  tab = load_page(link, Device { ..phone, width: 800, height: 390 })
  tab.focus("Sieve")
  expect swipe(tab, "Sieve") > 100.0 and tab.value("Sieve") == "67"
}

// Straight, slanting, on the very diagonal, after a sideways wobble, and turning sideways later.
const swipes: List<List<(F64, F64)>> = [
  [(0.0, -90.0)],
  [(0.0, 60.0)],
  [(50.0, -90.0)],
  [(80.0, -80.0)],
  [(10.0, 0.0), (10.0, -90.0)],
  [(0.0, -40.0), (120.0, -40.0)],
]

test "no swipe that scrolls changes the page for a moment, from any slider in any layout" {
  set_time_limit(240s)
  (width, height) = each((390, 740), (800, 390), (1_024, 600))
  tab = load_page(link, Device { ..phone, width, height })
  sliders = ["Blow", "Sieve"]
  expect tab.count(css("input[type=range]")) == sliders.size

  // Even going back to the same blow would show in the counts, now that the gong has rung.
  wait(1s)
  tab.click("Freeze")
  wait(1s)
  for slider in sliders {
    frozen = tab.screen()
    for path in swipes {
      // This leaves room to swipe either way.
      tab.hover(slider)
      tab.scroll_by(slider, 0.0, tab.bounding_box(slider).y - F64(height - 150))
      touch(tab, slider, path)
      wait(500ms)
      expect tab.screen() == frozen
      tab.finger_up()
      wait(500ms)
      expect tab.screen() == frozen
    }

    tab.press_in(slider, "right")
    wait(1s)
  }

  expect tab.value("Blow") == "301" and tab.value("Sieve") == "68"
}

test "a swipe stops neither the smith nor a sieve that's sliding, and a tap stops each" {
  set_time_limit(120s)
  is_tap = each(false, true)
  tab = load_page(link, phone)
  tab.type("Sieve", "0")
  tab.click("Sieve out the trembling")
  tab.click("Hammer")
  for slider in ["Blow", "Sieve"] {
    tab.hover(slider)
    _ = swipe(tab, slider, if is_tap { [] } else { swipes[0] })
  }

  wait(4s)
  expect (tab.value("Blow"), tab.value("Sieve"))
    == if is_tap { ("69", "19") } else { ("341", "67") }
}

test "a sideways drag follows the finger as it would a mouse, and leaves Freeze on" {
  set_time_limit(120s)
  tab = load_page(link, phone)
  tab.click("Freeze")
  for slider in ["Blow", "Sieve"] {
    for across in [-30.0, 18.0, 150.0] {
      tab.hover(slider)
      box = tab.bounding_box(slider)
      tab.point_at(slider, box.width / 5.0 + across, box.height / 2.0)
      tab.pointer_down()
      by_mouse = tab.value(slider)
      tab.pointer_up()
      tab.type(slider, "100")
      touch(tab, slider, [(across, 4.0)])
      expect tab.value(slider) == by_mouse
      tab.finger_up()
      expect tab.value(slider) == by_mouse
    }
  }

  expect tab.attribute("Freeze", "aria-pressed") == "true"
}
