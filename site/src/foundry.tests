import test_tabs
import ./looking { open_gong, picture_at }

with test_tabs

test "another number pours another face, and its address brings that face back" {
  tab = open_gong()
  tab.type("Sieve", "65")
  tab.click("Freeze")
  first = picture_at(tab, 10)
  tab.type("Gong number", "42")
  tab.click("Pour")
  expect tab.address() == "/?gong=42&sieve=65" and tab.value("Blow") == "0"
  tab.click("Freeze")
  second = picture_at(tab, 10)
  expect second.colors != first.colors
  tab.reload()
  tab.click("Freeze")
  expect picture_at(tab, 10) == second
}

test "a number that isn't a gong's is refused, in the address and in the field" {
  tab = open_gong("/?gong=10000")
  expect tab.value("Gong number") == "7"
  expect tab.is_visible("Every number hides a different face. The address keeps your place.")
  for typed in ["", "0", "10000", "brass"] {
    tab.type("Gong number", typed)
    expect tab.is_disabled("Pour") and tab.is_visible("Gongs are numbered from 1 to 9999.")
  }

  tab.click("Any")
  expect tab.address() == "/?gong={tab.value("Gong number")}" and tab.is_enabled("Pour")
}

test "the field stays put when its hint changes" {
  tab = open_gong()
  field = tab.bounding_box("Gong number")
  tab.type("Gong number", "")
  expect tab.bounding_box("Gong number") == field
}
