// Helpers that the page's tests share.
import test_tabs { BrowserTab, TestColor, css, open_blank_tab, wait }
import ./bronze/casting { cast }
import ./bronze/point { Point }
import ./bronze/visitor { good_place }
import ./picture/expected { night_red, stage_span }

// Painting is slow in a test, so the usual window is small and has few frames.
pub data Device {
  width: Int = 1_000,
  height: Int = 760,
  frame_rate: Int = 4,
  has_touch: Bool = false,
  density: F64 = 1.0,
}

pub const desktop = Device { width: 1_280, height: 800 }

// The first gong, sieved and staring.
pub const the_face = "/?gong=7&blow=364&sieve=67"

// No time has passed in this tab, so it shows its first picture.
pub fn load_page(address: Str, device: Device = Device {}) -> BrowserTab {
  tab = open_blank_tab()
  if device.has_touch { tab.add_touch_screen() }
  tab.resize(device.width, device.height, pixel_ratio: device.density)
  tab.set_frame_rate(device.frame_rate)
  tab.visit(address)
  tab
}

pub fn open_gong(address: Str = "/", device: Device = Device {}) -> BrowserTab {
  tab = load_page(address, device)
  wait_for_a_frame()
  tab
}

pub fn open_to_strike(address: Str, device: Device = Device {}) -> BrowserTab {
  tab = open_gong(address, device)
  tab.click("Strike it yourself")
  tab
}

pub fn wait_for_a_frame() { wait(260ms) }

// For half a second after the smith's last blow, a press is taken for one to stop him.
pub fn wait_out_the_half_second() { wait(520ms) }

pub fn wait_for_the_zoom() { wait(2s) }

// In pixels, while the whole gong shows.
pub fn gong_radius(tab: BrowserTab) -> F64 {
  box = tab.bounding_box(css("#gong"))
  min(box.width, box.height) / stage_span
}

// Where a point of the gong is on the stage, while the whole gong shows.
pub fn pixel_of(tab: BrowserTab, point: Point) -> (F64, F64) {
  box = tab.bounding_box(css("#gong"))
  radius = min(box.width, box.height) / stage_span
  (box.width / 2.0 + point.x * radius, box.height / 2.0 - point.y * radius)
}

pub fn color_of(tab: BrowserTab, point: Point) -> TestColor {
  (x, y) = pixel_of(tab, point)
  tab.color_at(css("#gong"), x, y)
}

pub fn is_dark(tab: BrowserTab, point: Point) -> Bool { color_of(tab, point).r == night_red }

// The green of a picked fleck.
pub const verdigris = TestColor { r: 111, g: 227, b: 200, a: 255 }

// Only the pour's glow lights this place, which is just off the rim.
pub const halo = Point { x: 0.0, y: 1.04 }

// How many flecks the page says are kept, how many are sieved out, and how many there are.
pub fn counts(tab: BrowserTab) -> List<Int> {
  tab.texts(css(".tally dd")).map(text => text.replace(",", "").to_int() else panic("not a count"))
}

// Such as "Blow 12 of 364".
pub fn which_blow(tab: BrowserTab) -> Text { tab.texts(css(".count"))[0] }

// The gap between each overtone's two listed tones, in millihertz.
pub fn listed_beats(tab: BrowserTab) -> List<Int> {
  tab.texts(css(".layer small")).map(text => {
    tones = text.replace(".", "").split(' ').list().filter_map(word => word.to_int())
    tones[1] - tones[0]
  })
}

// What a blow looks like: the canvas at a spread of places, the counts of flecks, the listed tones
// and the line under the strip. To show that the canvas has changed, compare just the colors.
pub data Picture { colors: List<TestColor>, counts: List<Int>, words: List<Text> }

pub fn picture_of(tab: BrowserTab) -> Picture {
  Picture {
    colors: List.filled_by(
      24,
      step => color_of(tab, Point.polar(0.04 * F64(step), 2.4 * F64(step))),
    ),
    counts: counts(tab),
    words: tab.texts(css(".layer small, .outcome")),
  }
}

pub fn picture_at(tab: BrowserTab, blow: Int) -> Picture {
  slide(tab, "Blow", blow)
  picture_of(tab)
}

pub fn slide(tab: BrowserTab, slider: Str, to: Int) {
  tab.type(slider, "{to}")
  wait_for_a_frame()
}

pub fn press_at(tab: BrowserTab, point: Point) {
  (x, y) = pixel_of(tab, point)
  tab.point_at(css("#gong"), x, y)
  tab.pointer_down()
}

pub fn click_at(tab: BrowserTab, point: Point) {
  press_at(tab, point)
  tab.pointer_up()
}

pub fn strike_middle(tab: BrowserTab) { tab.press_in(css("#gong"), "enter") }

// Where each overtone's chalk ring belongs.
pub fn chalk_places(seed: Int) -> List<Point> { cast(seed).map(pair => good_place(pair).point()) }

// Whether the canvas has a white ring, 38 pixels across, round this point.
pub fn is_ringed(tab: BrowserTab, point: Point) -> Bool {
  (x, y) = pixel_of(tab, point)
  [(19.0, 0.0), (-19.0, 0.0), (0.0, 19.0), (0.0, -19.0)].all(((across, down)) => {
    tab.color_at(css("#gong"), x + across, y + down).b > 245
  })
}
