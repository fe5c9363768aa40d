import test_tabs { BrowserTab, css, wait }
import ./bronze/point { Point }
import ./looking {
  Device, color_of, counts, desktop, is_dark, open_gong, slide, the_face, verdigris,
  wait_for_a_frame, wait_for_the_zoom,
}

with test_tabs

const mouth = Point { x: 0.05, y: -0.56 }

test "the gong starts as a plain disc, which cools from orange to brown" {
  tab = open_gong()
  hot = color_of(tab, mouth)
  expect hot.r > 190 and 60 < hot.g < 150 and hot.b < 60
  wait(6s)
  cold = color_of(tab, mouth)
  expect 80 < cold.r < 160 and cold.r > cold.g > cold.b
  expect counts(tab) == [100_000, 0, 100_000]
  expect is_dark(tab, Point { x: 0.8, y: 0.8 })
}

test "the sieve takes flecks out and gives them all back" {
  tab = open_gong()
  tab.type("Sieve", "100")
  wait_for_a_frame()
  expect counts(tab) == [0, 100_000, 100_000] and color_of(tab, mouth).r < 75
  tab.type("Sieve", "0")
  wait_for_a_frame()
  expect counts(tab) == [100_000, 0, 100_000] and color_of(tab, mouth).r > 150
}

fn ring_round(middle: Point, radius: F64) -> List<Point> {
  List.filled_by(8, step => middle.plus(Point.polar(radius, 0.785 * F64(step))))
}

test "a blow flashes one orange ring where it lands, and none on the other side" {
  tab = open_gong()
  tab.click("Freeze")
  slide(tab, "Blow", 1)
  for x in [0.85, -0.85] {
    for radius in [0.01, 0.03, 0.06] {
      orange = ring_round(Point { x, y: 0.09 }, radius).count(at => color_of(tab, at).r > 190)
      expect orange == if (x, radius) == (0.85, 0.03) { 8 } else { 0 }
    }
  }
}

fn canvas_size(tab: BrowserTab, side: Str) -> Int {
  tab.attribute(css("#gong"), side)?.to_int() else panic("the canvas has been painted")
}

test "a sharp screen gets a sharp canvas, up to 1.4 million pixels, with the same face and flecks" {
  set_time_limit(120s)
  phone = Device { width: 390, height: 740, has_touch: true, density: 3.0 }
  device = each(phone, Device { ..desktop, density: 2.0 })
  tab = open_gong(the_face, device)
  if device == phone {
    expect canvas_size(tab, "width") == 1_170
  } else {
    expect 1_386_000 <= canvas_size(tab, "width") * canvas_size(tab, "height") <= 1_414_000
  }

  expect counts(tab)[0] == 71_534
  tab.press_in(css("#gong"), "enter")
  expect tab.is_visible("Fleck 3")
  wait_for_the_zoom()

  // Its trail crosses the fleck here and there.
  greens = [0.09, 0.25].map(radius => {
    ring_round(Point { x: 0.0, y: 0.0 }, radius).count(at => color_of(tab, at) == verdigris)
  })

  expect greens[0] >= 6 and greens[1] == 0
}
