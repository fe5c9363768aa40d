import test_tabs { BrowserTab, TestColor, css, wait }
import ./bronze/blow { Blow }
import ./bronze/casting { cast }
import ./bronze/flecks { hammered }
import ./bronze/point { Spot }
import ./bronze/smith { plan_blows }
import ./looking {
  click_at, color_of, desktop, gong_radius, is_dark, open_gong, picture_of, press_at, slide,
  strike_middle, the_face, verdigris, wait_for_the_zoom, which_blow,
}
import ./picture/camera { Camera, to_pixels }
import ./picture/numbers { lay_out }

with test_tabs

const middle = Point { x: 0.0, y: 0.0 }

fn heading(tab: BrowserTab) -> Text { tab.texts(css(".inspector h2"))[0] }

fn chosen_home(tab: BrowserTab) -> Spot {
  number = heading(tab)[6..].replace(",", "").to_int() else panic("no fleck is chosen")
  fleck_homes()[number - 1]
}

test "a click zooms to the fleck under it, and lights the blows whose dents it lies in" {
  tab = open_gong("/?gong=3")
  tab.click("Freeze")
  slide(tab, "Blow", 100)
  clicked = Point { x: -0.5, y: 0.3 }
  click_at(tab, clicked)
  wait_for_the_zoom()

  (home, blows) = (chosen_home(tab), plan_blows(cast(3), 3))
  fleck = hammered(home, blows[..100])
  expect fleck.point().distance_to(clicked) < 0.01

  expected = List.filled_by(364, index => index + 1).filter(n => {
    300.0 * blows[n - 1].at.point().distance_to(home.point())
      < 36.0 + 0.24 * F64(blows[n - 1].force)
  })

  so_far = expected.filter(n => n <= 100)
  expect tab.texts(css(".blows button")) == expected.map(n => "{n}")
  expect tab.texts(css(".blows .landed")) == so_far.map(n => "{n}")
  expect tab.count(css(".lit")) == expected.size
  expect tab.attribute(css(".lit:last-of-type"), "x1") == "{expected[expected.size - 1]}"
  moved = (F64(fleck.across).hypot(F64(fleck.up)) / 1_000.0).to_fixed(1)
  expect tab.texts(css(".history"))
    == ["{so_far.size} blows have moved it {moved} mm, with {expected.size - so_far.size} to come."]

  // The fleck fills the middle of the stage, and its trail covers its own middle.
  expect [0.0, 2.0, 4.0].any(angle => color_of(tab, Point.polar(0.09, angle)) == verdigris)

  tab.click("Go to blow {expected[0]}")
  expect tab.value("Blow") == "{expected[0]}" and tab.has_text(css(".history"), "1 blow has moved")
  tab.click("Previous blow")
  expect tab.has_text(css(".history"), "It lies where it was poured")
}

fn follow_fleck_4() -> BrowserTab {
  tab = open_gong("/?gong=44")
  tab.click("Freeze")
  tab.press_in(css("#gong"), "enter")
  expect heading(tab) == "Fleck 4"
  tab
}

test "a fleck that has barely moved isn't said to have moved 0.0 mm" {
  tab = follow_fleck_4()
  for (blow, history) in [
    (6, "1 blow has moved it less than 0.1 mm, with 11 to come."),
    (19, "2 blows have moved it 0.5 mm, with 10 to come."),
    (364, "12 blows have moved it 0.7 mm."),
  ] {
    slide(tab, "Blow", blow)
    expect tab.texts(css(".history")) == [history]
  }
}

fn expect_untouched(tab: BrowserTab) {
  expect tab.texts(css(".inspector h2, .history"))
    == ["Fleck 112", "The hammer never touches this one."]
  expect tab.count(css(".blows button, .lit")) == 0
}

test "a fleck that the smith never touches is moved by a visitor's blow, until it's taken back" {
  set_time_limit(120s)
  tab = open_gong("/?gong=2&blow=364&sieve=67", desktop)
  click_at(tab, Point { x: 0.0, y: -10.0 / gong_radius(tab) })
  expect_untouched(tab)
  wait_for_the_zoom()
  tab.click("Show all")
  tab.click("Strike it yourself")
  strike_middle(tab)
  expect which_blow(tab) == "Blow 365 of 383"
  expect tab.texts(css(".blows button")) == ["365", "372"] and tab.count(css(".lit")) == 2
  expect tab.texts(css(".history")) == ["1 blow has moved it 0.2 mm, with 1 to come."]
  tab.click("Take it back")
  expect_untouched(tab)
}

test "See the dents draws back from the fleck, and See it close restores the close picture" {
  set_time_limit(120s)
  tab = open_gong(the_face, desktop)
  tab.press_in(css("#gong"), "enter")
  wait_for_the_zoom()
  close = picture_of(tab)
  tab.click("See the dents")
  wait_for_the_zoom()
  expect picture_of(tab).colors != close.colors and not tab.is_visible("See the dents")
  tab.click("See it close")
  wait_for_the_zoom()
  expect picture_of(tab) == close and tab.is_visible("See the dents")
}

test "close up, a click picks the paper that's on top" {
  tab = open_gong()
  tab.click("Freeze")
  for _ in 0..5 { tab.click("Zoom in") }

  // Fleck 5's middle is nearer, but fleck 15 covers it here.
  click_at(tab, Point { x: 0.232, y: 0.125 })
  expect heading(tab) == "Fleck 15"
}

type Line = missing | faint | bright

// What's drawn through most of these points of a dark gong, when it's zoomed in on `fleck`. Other
// lines and their numbers may cross a few of them.
fn line_through(tab: BrowserTab, points: [Point], fleck: Point, scale: F64) -> Line {
  greens = points.map(point => {
    color = color_of(tab, Point { x: (point.x - fleck.x) * scale, y: (point.y - fleck.y) * scale })
    color.g - color.r
  })

  // Verdigris is 116 greener than it's red, and a line covers at least half of such a pixel.
  median = greens.sorted()[greens.size / 2]
  if median > 45 { :bright } else if median > 12 { :faint } else { :missing }
}

fn close_up_on(tab: BrowserTab, point: Point) -> Camera {
  box = tab.bounding_box(css("#gong"))
  radius = 32.0 * gong_radius(tab)
  Camera {
    width: to_pixels(box.width),
    height: to_pixels(box.height),
    middle_x: box.width / 2.0 - point.x * radius,
    middle_y: box.height / 2.0 + point.y * radius,
    radius,
  }
}

test "the canvas has a ray and a ring for each blow that moves the fleck, faint until it lands" {
  set_time_limit(180s)
  tab = open_gong("/?gong=3")
  tab.click("Freeze")
  slide(tab, "Sieve", 100)
  slide(tab, "Blow", 150)

  // Blows from both sides reach this place, odd and even, and no two of their rays overlap.
  click_at(tab, Point { x: 0.02, y: 0.32 })
  wait_for_the_zoom()

  (home, blows) = (chosen_home(tab), plan_blows(cast(3), 3))
  fleck = hammered(home, blows[..150]).point()
  var nearby = List<(Blow, Line)>()
  for index, blow in blows {
    if hammered(home, blows[..index + 1]) != hammered(home, blows[..index]) {
      nearby.push((blow, if index < 150 { :bright } else { :faint }))
    } else if blow.at.point().distance_to(fleck) < 0.2 {
      nearby.push((blow, :missing))
    }
  }

  expect tab.texts(css(".blows button")) == ["5", "95", "96", "195", "229", "230", "267"]
  expect Line.all.all(line => nearby.count(near => near.1 == line) >= 2)
  for (blow, line) in nearby {
    angle = (blow.at.point().x - fleck.x).atan2(blow.at.point().y - fleck.y)
    ray = List.filled_by(5, step => fleck.plus(Point.polar(0.01 + 0.002 * F64(step), angle)))
    expect line_through(tab, ray, fleck, 32.0) == line
  }

  // Each number is on a lozenge, which is verdigris once its blow has landed.
  numbered = nearby.filter(near => near.1 != :missing)
  dents = numbered.map(near => near.0.at.point())
  trail = [0, 5, 95, 96].map(blow => hammered(home, blows[..blow]).point())
  for index, (x, y) in lay_out(close_up_on(tab, fleck), fleck, trail, dents) {
    color = tab.color_at(css("#gong"), x, y - 7.0)
    expect if numbered[index].1 == :bright { color == verdigris } else { color.g < 30 }
  }

  tab.click("See the dents")
  wait_for_the_zoom()
  for (blow, line) in nearby {
    radius = (36.0 + 0.24 * F64(blow.force)) / 300.0
    ring = List.filled_by(5, step => blow.at.point().plus(Point.polar(radius, 1.26 * F64(step))))
    expect line_through(tab, ring, fleck, 2.6) == line
  }
}

fn is_gray(color: TestColor) -> Bool { (color.r - color.b).abs() < 10 }

test "the trail on the canvas runs from the pour, through each place where the fleck has lain" {
  set_time_limit(120s)
  tab = follow_fleck_4()
  wait_for_the_zoom()
  tab.resize(1_900, 1_200)
  slide(tab, "Blow", 364)

  (home, blows) = (chosen_home(tab), plan_blows(cast(44), 44))
  camera = close_up_on(tab, home.point())
  stops = [0, 6, 19, 20, 67, 68, 151, 152, 308, 313, 314, 331, 332].map(blow => {
    camera.pixel_of(hammered(home, blows[..blow]).point())
  })

  // A stop is a white dot, though the black edge of a later one may cross it.
  expect stops.all(((x, y)) => is_gray(tab.color_at(css("#gong"), x, y)))

  // These legs are long enough for the dark line to show between their dots.
  for leg in [1, 2] {
    (from, to) = (stops[leg], stops[leg + 1])
    expect tab.color_at(css("#gong"), (from.0 + to.0) / 2.0, (from.1 + to.1) / 2.0).g < 150
  }

  slide(tab, "Blow", 19)
  for index, (x, y) in stops {
    expect is_gray(tab.color_at(css("#gong"), x, y)) == (index <= 2)
  }
}

test "a drag picks nothing, and nor does a click beside the gong" {
  tab = open_gong()
  press_at(tab, middle)
  tab.point_at(css("#gong"), 100.0, 300.0)
  tab.pointer_up()
  click_at(tab, Point { x: 0.9, y: 0.9 })
  expect heading(tab) == "One fleck"
}

test "the button, Escape and a new gong each let the fleck go and zoom out, even in mid-flight" {
  tab = open_gong()
  tab.click("Freeze")
  for way in 0..3 {
    if way == 0 { tab.click("Pick one for me") } else { tab.press_in(css("#gong"), "enter") }
    wait(1s)
    expect heading(tab) != "One fleck"
    match way {
      0 => tab.click("Let it go")
      1 => tab.press("escape")
      else => tab.click("Any")
    }

    wait_for_the_zoom()
    expect heading(tab) == "One fleck" and is_dark(tab, Point { x: 0.9, y: 0.9 })
  }
}
