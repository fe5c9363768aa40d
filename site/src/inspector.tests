import test_tabs { BrowserTab, TestColor, css, wait }
import ./bronze/casting { cast }
import ./bronze/smith { plan_blows }
import ./looking { color_of, open_gong, pixel_of, slide }

with test_tabs

const middle = Point { x: 0.0, y: 0.0 }
const verdigris = TestColor { r: 111, g: 227, b: 200, a: 255 }

fn press_at(tab: BrowserTab, point: Point) {
  (x, y) = pixel_of(tab, point)
  tab.point_at(css("#gong"), x, y)
  tab.pointer_down()
}

fn heading(tab: BrowserTab) -> Text { tab.texts(css(".inspector h2"))[0] }

test "a click zooms to the fleck under it, and lights the blows whose dents it lies in" {
  tab = open_gong("/?gong=3")
  tab.click("Freeze")
  slide(tab, "Blow", 100)
  clicked = Point { x: -0.5, y: 0.3 }
  press_at(tab, clicked)
  tab.pointer_up()
  wait(2s)

  number = heading(tab)[6..].replace(",", "").to_int() else panic("no fleck is chosen")
  (home, blows) = (pour()[number - 1], plan_blows(cast(3), 3))
  fleck = hammered(home, blows[..100])
  expect fleck.point().distance_to(clicked) < 0.01

  expected = List.filled_by(364, index => index + 1).filter(n => {
    300.0 * blows[n - 1].at.point().distance_to(home.point())
      < 36.0 + 0.24 * F64(blows[n - 1].force)
  })

  so_far = expected.filter(n => n <= 100)
  expect tab.texts(css(".blows button")) == expected.map(n => "{n}")
  expect tab.texts(css(".blows .landed")) == so_far.map(n => "{n}")
  expect tab.count(css(".lit")) == expected.size
  expect tab.attribute(css(".lit:last-of-type"), "x1") == "{expected[expected.size - 1]}"
  moved = (F64(fleck.across).hypot(F64(fleck.up)) / 1_000.0).to_fixed(1)
  expect tab.texts(css(".history"))
    == ["{so_far.size} blows have moved it {moved} mm, with {expected.size - so_far.size} to come."]

  // The fleck fills the middle of the stage, and its trail covers its own middle.
  expect [0.0, 2.0, 4.0].any(angle => color_of(tab, Point.polar(0.09, angle)) == verdigris)

  tab.click("Go to blow {expected[0]}")
  expect tab.value("Blow") == "{expected[0]}" and tab.has_text(css(".history"), "1 blow has moved")
  tab.click("Previous blow")
  expect tab.has_text(css(".history"), "It lies where it was poured")
}

test "a drag picks nothing, and nor does a click beside the gong" {
  tab = open_gong()
  press_at(tab, middle)
  tab.point_at(css("#gong"), 100.0, 300.0)
  tab.pointer_up()
  press_at(tab, Point { x: 0.9, y: 0.9 })
  tab.pointer_up()
  expect heading(tab) == "One fleck"
}

test "the button, Escape and a new gong each let the fleck go and zoom out, even in mid-flight" {
  tab = open_gong()
  tab.click("Freeze")
  for way in 0..3 {
    if way == 0 { tab.click("Pick one for me") } else { tab.press_in(css("#gong"), "enter") }
    wait(1s)
    expect heading(tab) != "One fleck"
    match way {
      0 => tab.click("Let it go")
      1 => tab.press("escape")
      else => tab.click("Any")
    }

    wait(2s)
    expect heading(tab) == "One fleck" and color_of(tab, Point { x: 0.9, y: 0.9 }).r == 13
  }
}
