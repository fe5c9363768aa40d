import test_tabs { css, role }
import ./looking { color_of, is_dark, open_gong, wait_for_a_frame }
import ./bronze/point { Point }

with test_tabs

test "on a phone the page fits, and the gong is painted again at its new size" {
  tab = open_gong()
  tab.click("Freeze")
  tab.resize(360, 740)
  wait_for_a_frame()
  expect not tab.overflows_horizontally(css("html"))
  expect color_of(tab, Point { x: 0.9, y: 0.0 }).r > 100
  expect is_dark(tab, Point { x: 0.8, y: -0.8 })
}

test "the explanation opens and closes" {
  tab = open_gong()
  tab.click("Where does the face come from?")
  expect tab.has_text(role(:dialog), "standing wave")
  tab.click("Back to the gong")
  expect tab.count(role(:dialog)) == 0
}

test "nothing that a person does at random breaks the page" {
  set_time_limit(180s)
  tab = open_gong()
  tab.set_frame_rate(1)
  tab.run_random_steps(30)
  expect tab.count(css(".tally div:last-child dd", text: "100,000")) == 1
}
