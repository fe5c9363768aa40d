// Where the page's parts lie in windows of different shapes.
import test_tabs { BoundingBox, BrowserTab, css, open_blank_tab }

with test_tabs

// A touch screen has taller buttons.
fn open_window(width: Int, height: Int, has_touch: Bool) -> BrowserTab {
  tab = open_blank_tab()
  if has_touch { tab.add_touch_screen() }
  tab.resize(width, height)
  tab.set_frame_rate(1)
  tab.visit("/")
  tab
}

fn is_in_window(box: BoundingBox, width: Int, height: Int) -> Bool {
  min(box.x, box.y) >= 0.0 and box.x + box.width <= F64(width) and box.y + box.height <= F64(height)
}

fn expect_ready_to_drag(tab: BrowserTab, width: Int, height: Int) {
  stage = tab.bounding_box(css("#gong"))
  radius = min(stage.width, stage.height) / 2.14
  expect 2.0 * radius >= 270.0

  parts = tab.bounding_boxes(css("#gong, .primary, .play, .strip"))
  expect parts.size == 4
  for index, part in parts {
    expect is_in_window(part, width, height)
    expect not parts[..index].any(other => other.overlaps(part))
  }

  expect not tab.overflows_horizontally(css("html"))
}

test "a phone that's held sideways shows a large gong, the gold button, Hammer and the strip" {
  (width, height) = each((800, 390), (640, 340), (960, 450))
  expect_ready_to_drag(open_window(width, height, true), width, height)
}
