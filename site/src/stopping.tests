// Presses that are meant to stop the smith, and may come too late.
import test_tabs { BrowserTab, becomes_true, css, wait }
import ./looking { counts, open_gong, strike_middle }

with test_tabs

const gold = ".primary"
const play = ".play"

type Hand = mouse | finger | space | enter

fn press(tab: BrowserTab, button: Str, hand: Hand) {
  match hand {
    :mouse => {
      tab.point_at(css(button), 8.0, 8.0)
      tab.pointer_down()
    }
    :finger => tab.finger_down(css(button), 8.0, 8.0)
    :space | :enter => {
      tab.focus(css(button))
      tab.key_down(hand.name)
    }
  }
}

fn let_go(tab: BrowserTab, hand: Hand) {
  match hand {
    :mouse => tab.pointer_up()
    :finger => tab.finger_up()
    :space | :enter => tab.key_up(hand.name)
  }
}

fn expect_resting_at(tab: BrowserTab, count: Str) {
  expect tab.texts(css(".play, .count")) == ["Hammer", count]
  expect tab.value("Gong number") == "7" and tab.value("Sieve") == "67"
}

test "a press that's held over the last blow keeps the gong, and the visitor's blow" {
  set_time_limit(120s)
  (button, hand) = (each(gold, play), each(Hand.mouse, Hand.space))
  tab = open_gong("/?gong=7&blow=364&sieve=67")
  tab.click("Strike it yourself")
  strike_middle(tab)
  tab.click("Let the smith tune it")
  wait(1_750ms)
  expect tab.value("Blow") == "383"
  press(tab, button, hand)
  wait(1s)
  let_go(tab, hand)
  expect_resting_at(tab, "Blow 385 of 385")
  expect counts(tab)[0] == 71_534 and tab.is_enabled("Take it back")
}

test "the gold button does nothing just after the last blow, and pours a second later" {
  set_time_limit(120s)
  tab = open_gong("/?gong=7&blow=350&sieve=67")
  tab.click("Hammer")
  expect becomes_true(2s, () => tab.value("Blow") == "364")
  wait(300ms)
  tab.click(css(gold))
  expect_resting_at(tab, "Blow 364 of 364")
  wait(1s)
  tab.click(css(gold))
  expect tab.value("Gong number") != "7"
}

test "the gold button pours at once after a drag to the last blow, even from under his hammer" {
  tab = open_gong("/?gong=7&blow=350&sieve=67")
  if each(false, true) { tab.click("Hammer") }
  tab.type("Blow", "364")
  tab.click(css(gold))
  expect tab.value("Gong number") != "7"
}
