import test_tabs { css, wait }
import ./looking { color_of, desktop, open_gong, picture_of, slide, the_face, wait_for_a_frame }

// This is beside the gong while all of it shows.
const corner = Point { x: 0.8, y: 0.8 }

test "the wheel, a pinch and the keys each zoom in, and zooming out restores the picture"
    with test_tabs {
  tab = open_gong()
  slide(tab, "Blow", 364)
  wait(500ms)
  (whole, gong) = (picture_of(tab), css("#gong"))
  for way in 0..3 {
    match way {
      0 => tab.scroll_by(gong, 0.0, -600.0)
      1 => {
        tab.finger_down(gong, 200.0, 300.0)
        tab.finger_down(gong, 260.0, 300.0, finger: 2)
        tab.finger_move(gong, 400.0, 300.0, finger: 2)
        tab.cancel_touch()
      }
      else => tab.press_in(gong, "+")
    }

    wait_for_a_frame()
    expect color_of(tab, corner).r > 40
    tab.press_in(gong, "0")
    wait_for_a_frame()
    expect picture_of(tab) == whole
  }
}

test "Zoom in stops at its sixth press, the arrows pan, and Show all restores the face"
    with test_tabs {
  set_time_limit(120s)
  tab = open_gong(the_face, desktop)
  wait(500ms)  // The blows' flashes fade.
  whole = picture_of(tab)
  for press in 1..=6 {
    tab.click("Zoom in")
    expect tab.is_disabled("Zoom in") == (press == 6)
  }

  wait_for_a_frame()
  close = picture_of(tab)
  tab.press_in(css("#gong"), "left")
  wait_for_a_frame()
  expect picture_of(tab).colors != close.colors
  tab.press_in(css("#gong"), "right")
  wait_for_a_frame()
  expect picture_of(tab) == close
  tab.click("Show all")
  wait_for_a_frame()
  expect picture_of(tab) == whole
}

test "a flight keeps its goal in sight all the way" {
  goal = Zoom(40.0, 0.9, 0.2)
  here = partway(Zoom(), goal, F64(each(0..=10)) / 10.0)
  expect 0.0 < drawn_at(goal.x, here.x, here.scale, Extent(100.0, 100.0)) < 100.0
}
