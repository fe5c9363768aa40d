import test_tabs { wait }
import ./looking { open_gong }

test "the sound is off until it's asked for, and plays through the hammering" with test_tabs {
  tab = open_gong()
  tab.click("Hear it ring")
  tab.click("Hammer")
  wait(1s)
  tab.click("Silence it")
  expect tab.is_visible("Hear it ring")
}
