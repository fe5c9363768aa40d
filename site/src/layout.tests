// Where the page's parts lie in windows of different shapes.
import test_tabs { BoundingBox, BrowserTab, css, wait }
import ./looking { Device, chalk_places, gong_radius, is_ringed, load_page, pixel_of }

with test_tabs

// A touch screen has taller buttons.
const phone = Device { width: 800, height: 390, frame_rate: 1, has_touch: true }

fn is_in_window(box: BoundingBox, width: Int, height: Int) -> Bool {
  min(box.x, box.y) >= 0.0 and box.x + box.width <= F64(width) and box.y + box.height <= F64(height)
}

fn expect_ready_to_drag(tab: BrowserTab, width: Int, height: Int) {
  expect 2.0 * gong_radius(tab) >= 270.0

  parts = tab.bounding_boxes(css("#gong, .primary, .play, .strip"))
  expect parts.size == 4
  for index, part in parts {
    expect is_in_window(part, width, height)
    expect not parts[..index].any(other => other.overlaps(part))
  }

  expect not tab.overflows_horizontally(css("html"))
}

test "a phone that's held sideways shows a large gong, the gold button, Hammer and the strip" {
  (width, height) = each((800, 390), (640, 340), (960, 450))
  expect_ready_to_drag(load_page("/", Device { ..phone, width, height }), width, height)
}

// Whether any of the zoom buttons lies over the gong, whose rim the hammer spreads a little.
fn is_gong_covered(tab: BrowserTab) -> Bool {
  stage = tab.bounding_box(css("#gong"))
  (x, y) = (stage.x + stage.width / 2.0, stage.y + stage.height / 2.0)
  radius = gong_radius(tab)
  tab.bounding_boxes(css(".stage button")).any(box => {
    gap = (x.clamp(box.x, box.x + box.width) - x).hypot(y.clamp(box.y, box.y + box.height) - y)
    gap < 1.03 * radius
  })
}

test "those show at every sideways size, and no caption or count moves them under a finger" {
  set_time_limit(180s)
  tab = load_page("/", Device { ..phone, has_touch: each(false, true) })
  var first_seen = Map<(Int, Int), List<BoundingBox>>()
  chapters = [(0, 0), (0, 1), (20, 1), (95, 1), (67, 0), (67, 99), (67, 363), (67, 364)]
  for (sieve, blow) in chapters {
    tab.type("Sieve", "{sieve}")
    tab.type("Blow", "{blow}")
    tab.scroll_by(css(".strip"), 0.0, -2_000.0)
    for width in [640, 720, 800, 960] {
      for height in [340, 390, 450] {
        tab.resize(width, height)
        expect_ready_to_drag(tab, width, height)
        expect not is_gong_covered(tab)
        controls = tab.bounding_boxes(css(".primary, .strip"))
        expect first_seen.get_or_insert((width, height), controls) == controls
      }
    }
  }
}

test "sideways, scrolling down reaches every other control, and the gong stays in sight" {
  set_time_limit(120s)
  (width, height) = each((800, 390), (640, 340), (640, 450), (960, 450))
  tab = load_page("/", Device { ..phone, width, height })
  stage = tab.bounding_box(css("#gong"))

  // A click fails if anything covers its control.
  lace = css(".layer", showing: "Lace")
  for control in [
    "Hear it ring", "Next blow", "Previous blow", "Freeze", "Zoom in", "Zoom out", "Sieve",
    "Pick one for me", "Let it go", lace, "The rest", "Gong number", "Pour", "Any",
    "Where does the face come from?", "Back to the gong",
  ] {
    tab.click(control)
    expect tab.bounding_box(css("#gong")) == stage
    expect not tab.overflows_horizontally(css("html, .layer"))
  }
}

test "a desktop has the gong between its panels, and an upright phone has it above them" {
  (width, height) = each((1_280, 800), (961, 450), (390, 800), (390, 400))
  tab = load_page("/", Device { width, height, frame_rate: 1 })
  [gold, stage, strip, layers] =
    tab.bounding_boxes(css(".primary, #gong, .strip, .layers")) else panic("there are four")

  if width > 960 {
    expect gold.x + gold.width < stage.x and stage.x + stage.width < layers.x
  } else {
    expect stage.width == F64(width) and stage.y + stage.height < gold.y < strip.y < layers.y
  }

  expect stage.y + stage.height < strip.y and strip.width >= F64(width - 40)
}

test "on a phone, a tap in the ring lands one blow, in sight of its line and Take it back" {
  set_time_limit(120s)
  (width, height) = each((390, 740), (800, 390))
  (tab, nose) = (load_page("/", Device { ..phone, width, height }), chalk_places(7)[4])
  parts = css("#gong, .strip, .outcome, .arm button")
  unscrolled = tab.bounding_boxes(parts)
  tab.tap("Strike it yourself")
  wait(1s)
  expect is_ringed(tab, nose)

  (x, y) = pixel_of(tab, nose)
  tab.finger_down(css("#gong"), x + 12.0, y - 12.0)
  tab.finger_up()
  expect tab.value("Blow") == "1" and tab.is_visible("Your blow slowed Nose by 0.500 Hz.")
  expect tab.bounding_boxes(parts) == unscrolled and unscrolled.size == 5
  for index, part in unscrolled {
    expect is_in_window(part, width, height)
    expect not unscrolled[..index].any(other => other.overlaps(part))
  }
}
