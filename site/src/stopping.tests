// Presses that are meant to stop the smith, and may come too late.
import test_tabs { BrowserTab, becomes_true, css, wait }
import ./looking {
  counts, open_gong, open_to_strike, strike_middle, the_face, wait_out_the_half_second,
}

with test_tabs

const gold = ".primary"
const play = ".play"

type Hand = mouse | finger | space | enter

fn press(tab: BrowserTab, button: Str, hand: Hand) {
  match hand {
    :mouse => {
      tab.point_at(css(button), 8.0, 8.0)
      tab.pointer_down()
    }
    :finger => tab.finger_down(css(button), 8.0, 8.0)
    :space | :enter => {
      tab.focus(css(button))
      tab.key_down(hand.name)
    }
  }
}

fn let_go(tab: BrowserTab, hand: Hand) {
  match hand {
    :mouse => tab.pointer_up()
    :finger => tab.finger_up()
    :space | :enter => tab.key_up(hand.name)
  }
}

fn expect_resting_at(tab: BrowserTab, blow: Str) {
  expect tab.texts(css(".play, .count")) == ["Hammer", blow]
  expect tab.value("Gong number") == "7" and tab.value("Sieve") == "67"
}

test "a press that's held over the last blow keeps the gong, and the visitor's blow" {
  set_time_limit(120s)
  (button, hand) = (each(gold, play), each(Hand.mouse, Hand.space))
  tab = open_to_strike(the_face)
  strike_middle(tab)
  tab.click("Let the smith tune it")
  wait(1_750ms)
  expect tab.value("Blow") == "383"
  press(tab, button, hand)
  wait(1s)
  let_go(tab, hand)
  expect_resting_at(tab, "Blow 385 of 385")
  expect counts(tab)[0] == 71_534 and tab.is_enabled("Take it back")
}

test "the gold button does nothing just after the last blow, and pours a second later" {
  set_time_limit(120s)
  tab = open_gong("/?gong=7&blow=350&sieve=67")
  tab.click("Hammer")
  expect becomes_true(2s, () => tab.value("Blow") == "364")
  wait(300ms)
  tab.click(css(gold))
  expect_resting_at(tab, "Blow 364 of 364")
  wait(1s)
  tab.click(css(gold))
  expect tab.value("Gong number") != "7"
}

test "the gold button pours at once after a drag to the last blow, even from under his hammer" {
  tab = open_gong("/?gong=7&blow=350&sieve=67")
  if each(false, true) { tab.click("Hammer") }
  tab.type("Blow", "364")
  tab.click(css(gold))
  expect tab.value("Gong number") != "7"
}

// A key that's held repeats.
fn hold(tab: BrowserTab, hand: Hand, time: Duration) {
  wait(time)
  if hand is :space | :enter {
    for _ in 0..3 { tab.key_repeat(hand.name) }
  }
}

// He lands the last blow half a second from now.
fn hammer_near_the_end(tab: BrowserTab) {
  tab.type("Blow", "358")
  tab.click("Hammer")
}

fn wait_for_the_last_blow(tab: BrowserTab) {
  expect becomes_true(1s, () => tab.value("Blow") == "364")
}

test "however a press to stop him is made and timed, it only stops him, and the next one works" {
  set_time_limit(240s)
  (button, hand) = (each(gold, play), Hand.all[each(0..Hand.all.size)])
  tab = open_gong("/?gong=7&sieve=67")

  // It begins while he works, or this long after his last blow.
  timings: List<(Duration?, Duration)> = [(none, 0ms), (none, 1_250ms), (0ms, 0ms), (480ms, 250ms)]
  for (lateness, length) in timings {
    hammer_near_the_end(tab)
    if lateness is some(time) {
      wait_for_the_last_blow(tab)
      wait(time)
    }

    press(tab, button, hand)
    hold(tab, hand, length)
    let_go(tab, hand)
    is_in_time = lateness is none and (length == 0ms or hand == :enter)
    expect_resting_at(tab, if is_in_time { "Blow 359 of 364" } else { "Blow 364 of 364" })
    wait_out_the_half_second()
  }

  // The half second passes even while time is frozen.
  hammer_near_the_end(tab)
  wait_for_the_last_blow(tab)
  tab.click("Freeze")
  wait_out_the_half_second()
  press(tab, button, hand)
  let_go(tab, hand)
  expect tab.value("Blow") == if button == gold { "0" } else { "1" }
}

test "a last blow that lands as soon as Hammer is pressed has its half second too" {
  tab = open_gong("/?gong=7&blow=363&sieve=67")
  tab.double_click("Hammer")
  wait(480ms)
  tab.click(css(gold))
  expect_resting_at(tab, "Blow 364 of 364")
}

test "the gold button still sieves while he works, and just after he has finished" {
  set_time_limit(120s)
  tab = open_gong("/?gong=7")
  hammer_near_the_end(tab)
  if each(false, true) { wait_for_the_last_blow(tab) }
  tab.click("Sieve out the trembling")
  tab.set_frame_rate(1)
  wait(4s)
  expect_resting_at(tab, "Blow 364 of 364")
}

test "a press that slides off its button is forgotten" {
  tab = open_gong("/?gong=7&sieve=67")
  hammer_near_the_end(tab)
  press(tab, play, :mouse)
  tab.point_at(css(play), 8.0, -100.0)
  let_go(tab, :mouse)
  press(tab, play, :space)
  tab.focus("Freeze")
  let_go(tab, :space)
  wait(1_250ms)
  expect_resting_at(tab, "Blow 364 of 364")
  tab.press_in(css(play), "enter")
  expect tab.value("Blow") == "1"
}
