import test_tabs { BrowserTab, css, wait }
import ./looking {
  color_of, counts, halo, is_dark, open_gong, open_to_strike, picture_at, picture_of, slide,
  strike_middle, wait_for_a_frame, which_blow,
}

with test_tabs

test "the face writhes until the last blow, and then is still" {
  tab = open_gong()
  slide(tab, "Sieve", 65)
  for (blow, is_still) in [(1, false), (340, false), (364, true)] {
    slide(tab, "Blow", blow)
    wait(500ms)
    before = picture_of(tab)
    wait(1s)
    expect (picture_of(tab) == before) == is_still
    expect tab.is_visible("Every overtone is in tune") == is_still
    expect counts(tab)[2] == 100_000
  }
}

test "going back to a blow restores its picture, from either side and after any wait" {
  tab = open_gong()
  slide(tab, "Sieve", 65)
  tab.click("Freeze")
  first = picture_at(tab, 120)
  for elsewhere in [364, 3] {
    tab.click("Freeze")
    slide(tab, "Blow", elsewhere)
    wait(700ms)
    expect picture_of(tab).colors != first.colors
    tab.click("Freeze")
    expect picture_at(tab, 120) == first
  }
}

test "going back to blow 0 restores the glow of the pour, which cools again" {
  tab = open_gong()
  tab.click("Pour")
  tab.click("Freeze")
  wait_for_a_frame()
  poured = picture_of(tab)
  tab.click("Next blow")
  wait_for_a_frame()
  expect poured.colors[0].r > 190 and picture_of(tab).colors[0].r < 160
  tab.click("Previous blow")
  wait_for_a_frame()
  expect picture_of(tab) == poured
  tab.click("Freeze")
  wait(6_500ms)
  expect picture_of(tab).colors[0].r < 160
}

test "the smith hammers, rests, stops at the last blow, and can start over" {
  tab = open_gong()
  expect tab.is_disabled("Previous blow")
  slide(tab, "Blow", 340)
  tab.click("Hammer")
  wait(1s)
  tab.click("Rest")
  wait(1s)
  expect which_blow(tab) == "Blow 351 of 364"
  tab.click("Previous blow")
  expect tab.value("Blow") == "350"
  tab.click("Hammer")
  wait(2s)
  expect tab.value("Blow") == "364" and tab.is_disabled("Next blow")
  tab.click("Hammer")
  expect tab.value("Blow") == "1"
}

test "Hammer starts over at blow 1, cold, and is back at the same picture after 36.3 seconds" {
  set_time_limit(180s)
  tab = open_gong("/?gong=311")
  expect color_of(tab, halo).r > 30
  slide(tab, "Sieve", 67)
  slide(tab, "Blow", 364)
  wait(1s)
  tuned = picture_of(tab)

  tab.set_frame_rate(20)
  wait(500ms)
  tab.click("Hammer")
  expect tab.value("Blow") == "1"
  for _ in 0..4 {
    wait(50ms)
    expect is_dark(tab, halo)
  }

  tab.set_frame_rate(1)
  wait(35s)
  tab.set_frame_rate(20)
  wait(1_050ms)
  expect tab.value("Blow") == "363"
  wait(50ms)
  expect tab.value("Blow") == "364"
  wait(500ms)  // The blow's flash fades.
  expect picture_of(tab) == tuned
}

test "the smith waits while the tab is hidden" {
  tab = open_gong()
  tab.click("Hammer")
  tab.hide()
  wait(1m)
  tab.show()
  wait_for_a_frame()
  expect tab.value("Blow") == "3"
}

test "grabbing the strip stops the smith, and dragging it follows the pointer" {
  tab = open_gong()
  tab.click("Hammer")
  width = tab.bounding_box("Blow").width
  tab.point_at("Blow", 10.0, 20.0)
  tab.pointer_down()
  tab.point_at("Blow", width / 2.0, 20.0)
  tab.pointer_up()
  wait(1s)
  expect which_blow(tab) == "Blow 182 of 364"
}

test "the strip has a gold bar for each blow that has landed, and names the quickest beat" {
  tab = open_gong()
  slide(tab, "Blow", 2)
  expect (tab.attribute(css("path.landed"), "d") else "").starts_with("M1 40v-40.0M2 40v-39.")
  expect (tab.attribute(css("path.to-come"), "d") else "").starts_with("M3 ")
  expect (tab.attribute(css("path.to-come"), "d") else "").ends_with("M364 40v-3.0")

  // These all have one digit before the point, so they sort as their numbers do.
  quickest = tab.texts(css(".layer .beat")).sorted()[0]
  expect tab.texts(css(".verdict")) == ["The sourest overtone {quickest}"]
}

// The number and the height of each bar in a path.
fn bars_of(tab: BrowserTab, selector: Str) -> List<(Int, F64)> {
  path = tab.attribute(css(selector), "d") else panic("that's a path")
  path.split('M').list()[1..].map(piece => {
    (number, height) = piece.cut_text(" 40v-")
    (number.to_int() else panic("no number"), height?.to_float() else panic("no height"))
  })
}

test "a visitor's bars are apart from the smith's, and a gong that's made sourer still fits" {
  tab = open_to_strike("/?gong=311")
  for blow in [200, 2, 3] {
    tab.type("Blow", "{blow}")
    strike_middle(tab)
  }

  tab.type("Blow", "3")
  expect tab.count(css(".visitors")) == 2
  [landed, third, fourth, to_come] = [
    "path.landed",
    ".visitors:not(.later) path",
    ".later path",
    ".to-come",
  ].map(selector => bars_of(tab, selector)) else panic("there are four")

  expect landed.size == 2 and third[0].0 == 3 and fourth[0].0 == 4
  expect third[0].1 < fourth[0].1 and to_come[0] == (5, 40.0)
  all = landed + third + fourth + to_come
  expect which_blow(tab) == "Blow 3 of {all.size}"
  expect all.all(((_, height)) => 3.0 <= height <= 40.0)
}

test "the blows dent even a plain disc, and going back smooths it again" {
  tab = open_gong()
  [smooth, dented, again] = [1, 200, 1].map(blow => {
    slide(tab, "Blow", blow)
    wait(500ms)  // The blow's flash fades.
    picture_of(tab)
  }) else panic("there are three")

  expect dented.colors != smooth.colors and again == smooth
}
