import test_tabs { BrowserTab, css, wait }
import ./bronze/point { Point }
import ./looking {
  chalk_places, click_at, color_of, counts, desktop, gong_radius, is_ringed, listed_beats,
  open_gong, open_to_strike, picture_at, slide, strike_middle, the_face, wait_for_a_frame,
  wait_for_the_zoom, wait_out_the_half_second, which_blow,
}

with test_tabs

fn expect_blow(tab: BrowserTab, blow: Int, last: Int, line: Str) {
  expect tab.texts(css(".count, .outcome")) == ["Blow {blow} of {last}", line]
  expect tab.value("Blow") == "{blow}" and tab.attribute("Blow", "max") == "{last}"
}

test "a blow works on the sourest overtone, and can be taken back" {
  tab = open_to_strike("/?gong=7")
  tab.click("Freeze")
  var tones = tab.texts(css(".layer small"))
  strike_middle(tab)
  expect_blow(tab, 1, 299, "Your blow slowed Nose by 0.499 Hz.")
  tones[4] = "1100.000 and 1100.857 Hz"
  expect tab.texts(css(".layer small")) == tones and tab.is_visible("One fleck")

  // The gong is cold, apart from the flash.
  wait_for_a_frame()
  expect color_of(tab, Point { x: 0.3, y: 0.0 }).r < 160
  expect color_of(tab, Point { x: 0.022, y: 0.0 }).r > 190

  strike_middle(tab)
  expect_blow(tab, 2, 315, "Your blow quickened Brows by 0.364 Hz.")
  for _ in 0..2 { tab.click("Take it back") }
  expect which_blow(tab) == "Blow 0 of 364" and tab.is_disabled("Take it back")
  expect not tab.has_text(css(".striking"), "blow")
  tab.type("Blow", "1")
  expect_blow(tab, 1, 364, "The smith's blow slowed Cheeks by 0.042 Hz.")
}

fn thumbnail_reds(tab: BrowserTab) -> List<List<Int>> {
  List.filled_by(7, row => List.filled_by(30, step => {
    point = Point.polar(0.65 * F64(step), 2.4 * F64(step))
    Int(
      tab.color_at(css(".layers li:nth-child({row + 1}) canvas"), 22.0 + point.x, 22.0 + point.y).r
    )
  }))
}

test "a chosen overtone can be stilled alone, and woken again even while it's damped" {
  set_time_limit(120s)
  tab = open_to_strike("/?gong=7")
  tab.type("Sieve", "90")
  tab.click(css(".layer", showing: "Nose"))
  for slowed in ["0.499", "0.499", "0.358"] {
    strike_middle(tab)
    expect tab.is_visible("Your blow slowed Nose by {slowed} Hz.")
  }

  expect which_blow(tab) == "Blow 3 of 266" and listed_beats(tab)[4] == 0
  before = thumbnail_reds(tab)
  wait_for_a_frame()
  for row, reds in thumbnail_reds(tab) { expect (reds == before[row]) == (row == 4) }
  expect not chalk_places(7).any(place => is_ringed(tab, place))

  for mix in ["Alone", "The rest"] {
    tab.click(mix)
    strike_middle(tab)
    expect_blow(tab, 4, 287, "Your blow quickened Nose by 0.499 Hz.")
    tab.click("Take it back")
  }
}

test "the smith calms a face that's been woken, and leaves the same flecks holding on" {
  set_time_limit(120s)
  tab = open_to_strike("/?gong=7")
  tab.type("Sieve", "67")
  slide(tab, "Blow", 364)
  expect counts(tab)[0] == 71_534
  strike_middle(tab)
  expect which_blow(tab) == "Blow 365 of 385"
  expect tab.texts(css(".layer .beat"))[0] == "beats every 2.00 s"

  tab.set_frame_rate(10)
  wait(500ms)
  expect counts(tab)[0] != 71_534
  tab.click("Hammer")
  wait(1_800ms)
  expect which_blow(tab) == "Blow 384 of 385"
  wait(100ms)
  expect which_blow(tab) == "Blow 385 of 385" and tab.is_visible("Every overtone is in tune")
  expect counts(tab)[0] == 71_534
  wait_out_the_half_second()
  tab.click("Hammer")
  expect which_blow(tab) == "Blow 1 of 385"
}

test "a blow keeps the earlier pictures, and taking it back restores those that it replaced" {
  set_time_limit(120s)
  tab = open_to_strike("/?gong=7")
  tab.type("Sieve", "67")
  tab.click("Freeze")
  before = [100, 200].map(blow => picture_at(tab, blow))
  strike_middle(tab)
  expect_blow(tab, 201, 281, "Your blow slowed Nose by 0.444 Hz.")
  expect tab.attribute("Freeze", "aria-pressed") == "true"
  mine = picture_at(tab, 201)
  expect mine.colors != before[1].colors
  expect picture_at(tab, 200) == before[1] and picture_at(tab, 100) == before[0]

  strike_middle(tab)
  expect which_blow(tab) == "Blow 101 of 270" and tab.count(css(".visitors")) == 1
  expect picture_at(tab, 201).colors != mine.colors
  tab.click("Take it back")
  expect which_blow(tab) == "Blow 100 of 281" and picture_at(tab, 201) == mine
  expect_blow(tab, 201, 281, "Your blow slowed Nose by 0.444 Hz.")
  tab.click("Take it back")
  expect which_blow(tab) == "Blow 200 of 364"
}

fn strike_nose(tab: BrowserTab) {
  tab.click(css(".layer", showing: "Nose"))
  strike_middle(tab)
  expect_blow(tab, 365, 385, "Your blow quickened Nose by 0.499 Hz.")
  tab.click("All")
}

test "a strip that keeps its length still shows its own dents, and then the old strip's again" {
  set_time_limit(120s)
  tab = open_to_strike(the_face, desktop)
  tab.click("Freeze")
  strike_middle(tab)
  expect_blow(tab, 365, 385, "Your blow quickened Cheeks by 0.500 Hz.")
  after_cheeks = picture_at(tab, 385)

  slide(tab, "Blow", 364)
  strike_nose(tab)
  after_nose = picture_at(tab, 385)
  expect after_nose.colors != after_cheeks.colors

  tab.click("Take it back")
  expect which_blow(tab) == "Blow 364 of 385" and picture_at(tab, 385) == after_cheeks

  tab.visit(the_face)
  tab.click("Strike it yourself")
  tab.click("Freeze")
  strike_nose(tab)
  expect picture_at(tab, 385) == after_nose
}

test "striking and taking back each stop the smith" {
  tab = open_to_strike("/?gong=7")
  tab.click("Hammer")
  strike_middle(tab)
  wait(500ms)
  expect tab.value("Blow") == "2"
  tab.click("Hammer")
  tab.click("Take it back")
  wait(500ms)
  expect which_blow(tab) == "Blow 1 of 364"
}

test "a picked fleck stays picked, and lists the visitor's blow" {
  tab = open_gong("/?gong=44")
  tab.press_in(css("#gong"), "enter")
  wait_for_the_zoom()
  tab.click("Show all")
  tab.type("Blow", "364")
  tab.click(css(".layer", showing: "Lace"))
  tab.click("Strike it yourself")
  strike_middle(tab)
  expect_blow(tab, 365, 378, "Your blow quickened Lace by 0.313 Hz.")
  expect tab.is_visible("Fleck 4")
  expect tab.texts(css(".blows button"))[..13].join(" ")
    == "6 19 20 67 68 151 152 308 313 314 331 332 365"
  expect tab.texts(css(".history"))[0].starts_with("13 blows have moved it 0.7 mm")
}

const tired = "Your arm is tired. Take a blow back."

test "the strip holds 60 of the visitor's blows, and a pour forgets them" {
  set_time_limit(180s)
  tab = open_to_strike("/?gong=311")
  for blow in 1..=60 {
    strike_middle(tab)
    expect tab.is_visible(match blow {
      1..=3 => "Your blow quickened Lids by 0.374 Hz."
      4 => "Your blow quickened Lids by 0.308 Hz."
      else => "Your blow left Lids as it was."
    })
  }

  wait_for_a_frame()
  expect tab.is_visible("880.000 and 883.000 Hz")
  expect which_blow(tab) == "Blow 60 of 449" and counts(tab)[2] == 100_000
  strike_middle(tab)
  wait(3s)
  expect_blow(tab, 60, 449, tired)

  // A refused blow doesn't even stop the smith.
  tab.click("Hammer")
  expect not tab.is_visible(tired)
  strike_middle(tab)
  wait(1s)
  expect_blow(tab, 71, 449, tired)
  wait(1_500ms)
  expect tab.has_text(css(".outcome"), "The smith's blow slowed")

  tab.click("Take it back")
  expect_blow(tab, 59, 448, "Your blow left Lids as it was.")
  tab.type("Blow", "3")
  strike_middle(tab)
  expect which_blow(tab) == "Blow 4 of 393"
  tab.click("Pour")
  expect which_blow(tab) == "Blow 0 of 364" and tab.is_disabled("Take it back")
  expect tab.attribute("Strike it yourself", "aria-pressed") == "false"
}

test "a click off the disc, a drag and a pinch land nothing, and a click on it lands one blow" {
  (tab, gong) = (open_to_strike("/?gong=7"), css("#gong"))
  click_at(tab, Point { x: -1.0, y: 1.0 })
  click_at(tab, Point { x: 1.02, y: 0.0 })

  tab.point_at(gong, 200.0, 300.0)
  tab.pointer_down()
  tab.point_at(gong, 260.0, 300.0)
  tab.pointer_up()

  tab.finger_down(gong, 200.0, 300.0)
  tab.finger_down(gong, 260.0, 300.0, finger: 2)
  tab.finger_move(gong, 400.0, 300.0, finger: 2)
  tab.finger_up(finger: 2)
  tab.finger_up()
  expect which_blow(tab) == "Blow 0 of 364" and tab.is_disabled("Take it back")

  click_at(tab, Point { x: 0.2, y: 0.2 })
  expect tab.value("Blow") == "1" and tab.is_visible("One fleck")
  expect tab.address() == "/?gong=7"
  tab.click("Strike it yourself")
  click_at(tab, Point { x: 0.2, y: 0.2 })
  expect tab.value("Blow") == "1" and not tab.is_visible("One fleck")
}

test "clicks just inside the chalk ring tune the whole gong" {
  set_time_limit(180s)
  (tab, places) = (open_to_strike("/?gong=7"), chalk_places(7))
  slide(tab, "Sieve", 67)
  pixel = 1.0 / gong_radius(tab)
  var struck = 0
  while places.first_where(place => is_ringed(tab, place)) is some(ringed) {
    beats = listed_beats(tab)
    sourest = beats.find_where(beat => beat == beats.max()) else panic("there are seven")
    click_at(tab, ringed.plus(Point.polar(18.0 * pixel, F64(struck))))
    struck += 1
    expect listed_beats(tab)[sourest] <= max(beats[sourest] - 450, 0)
    wait_for_a_frame()
  }

  expect 20 <= struck <= 21 and which_blow(tab) == "Blow {struck} of {struck}"
  expect tab.is_visible("You tuned it yourself. It's looking straight at you.")
  expect counts(tab)[0] == 71_534 and not tab.overflows_horizontally(css("html"))
}

test "the ring keeps its size and its place in a zoom, and draws in no blow from outside it" {
  (tab, place) = (open_to_strike("/?gong=7"), chalk_places(7)[4])
  tab.click("Freeze")
  tab.click("Zoom in")
  wait_for_a_frame()
  nose = Point { x: 2.0 * place.x, y: 2.0 * place.y }
  expect is_ringed(tab, nose)

  pixel = 1.0 / gong_radius(tab)
  [center, inside, outside] = [0.0, 20.0, 25.0].map(away => {
    click_at(tab, nose.plus(Point { x: away * pixel, y: 0.0 }))
    beat = listed_beats(tab)[4]
    tab.click("Take it back")
    beat
  }) else panic("there are three")

  expect inside == center and outside > center
  tab.click("Strike it yourself")
  wait_for_a_frame()
  expect not is_ringed(tab, nose)
}

test "a click lands under the pointer, and Enter in the middle of a zoomed view" {
  set_time_limit(120s)
  (tab, aim) = (open_gong(), Point { x: 0.5, y: -0.3 })
  tab.click("Freeze")
  if each(false, true) {
    click_at(tab, aim)
    wait_for_the_zoom()
    tab.click("Strike it yourself")
    strike_middle(tab)
    tab.click("Let it go")
  } else {
    tab.click("Strike it yourself")
    click_at(tab, aim)
  }

  wait_for_the_zoom()
  for step in 0..4 {
    expect color_of(tab, aim.plus(Point.polar(0.022, 1.57 * F64(step)))).r > 190
    expect color_of(tab, aim.plus(Point.polar(0.05, 1.57 * F64(step)))).r < 160
  }
}

test "a screen reader is told what Enter does, and hears the line only while the smith rests" {
  tab = open_gong("/?gong=7&blow=100&sieve=67", desktop)
  expect tab.name_of(css("#gong")).ends_with("Enter picks a fleck.")
  tab.click("Strike it yourself")
  expect tab.name_of(css("#gong")).ends_with("Enter strikes it.")
  expect tab.texts(css(".inspector .hint"))[0].starts_with("A touch strikes the gong for now.")

  expect tab.attribute(css(".outcome"), "aria-live") == "polite"
  tab.click("Hammer")
  expect tab.attribute(css(".outcome"), "aria-live") == "off"
  tab.click("Rest")
  expect tab.attribute(css(".outcome"), "aria-live") == "polite"
}
