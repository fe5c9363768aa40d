import test_tabs { role, wait }
import ./looking { counts, open_gong, slide }

with test_tabs

test "the main button leads from the pour to the stare, and on to another gong" {
  tab = open_gong()
  expect tab.has_text(role(:status), "still glowing")
  tab.double_click("Sieve out the trembling")
  wait(3_500ms)
  expect tab.value("Sieve") == "67" and tab.value("Blow") == "0"
  expect 25_000 < counts(tab)[1] < 55_000 and tab.has_text(role(:status), "crawls and chews")
  tab.click("Let the smith tune it")
  expect tab.has_text(role(:status), "The beating slows")
  tab.click("Stay the smith's hand")
  slide(tab, "Blow", 363)
  expect tab.has_text(role(:status), "hardly move")
  tab.click("Let the smith tune it")
  expect tab.has_text(role(:status), "straight at you")
  tab.click("Pour another gong")
  expect tab.value("Blow") == "0" and tab.value("Gong number") != "7"
}

test "a double click sets the smith to work, and doesn't stop him again" {
  tab = open_gong()
  slide(tab, "Sieve", 67)
  tab.double_click("Let the smith tune it")
  wait(1s)
  expect tab.value("Blow") == "11"
}

test "moving the sieve by hand stops it sliding by itself" {
  tab = open_gong()
  tab.click("Sieve out the trembling")
  wait(1s)
  slide(tab, "Sieve", 10)
  wait(1s)
  expect tab.value("Sieve") == "10"
}

test "a sieve that's too coarse or too fine for a face says so, and the button puts it right" {
  tab = open_gong()
  tab.click("Freeze")
  (setting, said, button) = each(
    (20, "A finer sieve", "Sieve out the trembling"),
    (95, "Hardly a fleck", "Loosen the sieve"),
  )
  slide(tab, "Sieve", setting)
  expect tab.has_text(role(:status), said)
  tab.click(button)
  wait(3_500ms)
  expect tab.value("Sieve") == "67"
}
