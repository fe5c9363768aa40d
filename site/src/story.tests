import test_tabs { css, role, wait }
import ./looking {
  counts, desktop, listed_beats, open_gong, open_to_strike, picture_of, slide, strike_middle,
  wait_for_the_zoom, wait_out_the_half_second,
}

with test_tabs

test "the main button leads from the pour to the stare, and on to another gong" {
  tab = open_gong()
  expect tab.has_text(role(:status), "still glowing")
  tab.double_click("Sieve out the trembling")
  wait(3_500ms)
  expect tab.value("Sieve") == "67" and tab.value("Blow") == "0"
  expect 25_000 < counts(tab)[1] < 55_000 and tab.has_text(role(:status), "crawls and chews")
  tab.click("Let the smith tune it")
  expect tab.has_text(role(:status), "The beating slows")
  tab.click("Stay the smith's hand")
  slide(tab, "Blow", 363)
  expect tab.has_text(role(:status), "hardly move")
  tab.click("Let the smith tune it")
  expect tab.has_text(role(:status), "straight at you")
  wait_out_the_half_second()
  tab.click("Pour another gong")
  expect tab.value("Blow") == "0" and tab.value("Gong number") != "7"
}

test "the main button pours a plain glowing disc, with one click or two" {
  set_time_limit(120s)
  tab = open_gong()
  tab.type("Sieve", "67")
  slide(tab, "Blow", 364)
  if each(1, 2) == 1 { tab.click(Step.pour.label) } else { tab.double_click(Step.pour.label) }
  wait(500ms)
  expect tab.value("Gong number") != "7" and tab.value("Blow") == "0"
  expect tab.value("Sieve") == "0" and counts(tab) == [100_000, 0, 100_000]
  expect tab.is_visible("Sieve out the trembling")

  // Cold bronze has at most four times as much red as blue.
  expect picture_of(tab).colors.all(color => color.r > 6 * color.b)
}

test "every way to pour leaves the page as a new visit would, but Pour and Any keep the sieve" {
  set_time_limit(180s)
  (button, sieve) = each((Step.pour.label, "0"), ("Pour", "67"), ("Any", "67"))
  tab = open_gong()
  tab.type("Sieve", "67")
  tab.type("Blow", "364")
  tab.click(css(".layer", showing: "Eyes"))
  tab.click("Pick one for me")
  tab.click("Freeze")
  tab.type("Gong number", "42")
  tab.click(button)
  tab.click("Freeze")
  wait_for_the_zoom()
  (words, picture) = (tab.screen(), picture_of(tab))

  tab.visit("/?gong={tab.value("Gong number")}")
  tab.type("Sieve", sieve)
  tab.click("Freeze")
  wait_for_the_zoom()
  expect tab.screen() == words and picture_of(tab) == picture
}

test "a double click sets the smith to work, and doesn't stop him again" {
  tab = open_gong()
  slide(tab, "Sieve", 67)
  tab.double_click("Let the smith tune it")
  wait(1s)
  expect tab.value("Blow") == "11"
}

// The sieve and the blow at which a step is offered, and the step that follows it.
table setup_for(step: Step) -> (Int, Int, Step) {
  :sieve  => (0, 9, :tune)
  :loosen => (95, 9, :tune)
  :tune   => (67, 363, :pour)
  :rest   => (67, 9, :tune)
  :pour   => (67, 364, :sieve)
}

test "a double click takes just one step, whichever it is" {
  set_time_limit(120s)
  step = Step.all[each(0..Step.all.size)]
  (sieve, blow, following) = setup_for(step)
  tab = open_gong()
  tab.set_frame_rate(1)
  tab.type("Sieve", "{sieve}")
  tab.type("Blow", "{blow}")
  if step == :rest { tab.click("Hammer") }
  tab.double_click(step.label)
  wait(4s)
  expect tab.is_visible(following.label)
}

test "moving the sieve by hand stops it sliding by itself" {
  tab = open_gong()
  tab.click("Sieve out the trembling")
  wait(1s)
  slide(tab, "Sieve", 10)
  wait(1s)
  expect tab.value("Sieve") == "10"
}

test "a sieve that's too coarse or too fine for a face says so, and the button puts it right" {
  tab = open_gong()
  tab.click("Freeze")
  (setting, said, button) = each(
    (20, "A finer sieve", "Sieve out the trembling"),
    (95, "So fine a sieve", "Loosen the sieve"),
  )
  slide(tab, "Sieve", setting)
  expect tab.has_text(role(:status), said)
  tab.click(button)
  wait(3_500ms)
  expect tab.value("Sieve") == "67"
}

test "a cold disc looks plain, and a sieve is too coarse for a face from 1 to 39" {
  set_time_limit(120s)
  tab = open_gong("/?gong=7", desktop)
  wait(7s)
  expect tab.texts(role(:status)) == [
    "It looks like a plain brown disc. But as it rings, some of its flecks tremble far more than the rest.",
  ]

  for (setting, said, button) in [
    (1, "The wildest flecks are the first to go.", "Sieve out the trembling"),
    (39, "The wildest flecks are the first to go.", "Sieve out the trembling"),
    (40, "The flecks that hold on make a face.", "Let the smith tune it"),
  ] {
    tab.type("Sieve", "{setting}")
    expect tab.texts(role(:status))[0].starts_with(said) and tab.texts(css(".primary")) == [button]
  }
}

const worn_away =
  "So fine a sieve wears the face away. Slide it back, and the flecks will all return."

test "a fine sieve's caption is true whether two fifths of the flecks hold on, or none" {
  tab = open_gong("/?gong=311")
  slide(tab, "Blow", 364)
  for (setting, kept) in [(81, 39_986), (100, 0)] {
    slide(tab, "Sieve", setting)
    expect counts(tab)[0] == kept and tab.is_visible("Loosen the sieve")
    expect tab.texts(role(:status)) == [worn_away]
  }

  slide(tab, "Sieve", 80)
  expect counts(tab)[0] == 42_530
  expect tab.texts(role(:status))[0].starts_with("The last blow has landed")
}

test "wherever the sieve is called too fine, the counts do just what the caption says" {
  set_time_limit(120s)
  tab = open_gong()
  tab.click("Freeze")
  if each(false, true) {
    tab.click(css(".layer", showing: "Lace"))
    tab.click("The rest")
  }

  for blow in [0, 150, 364] {
    tab.type("Blow", "{blow}")
    kept = [80, 81, 90, 100, 0].map(setting => {
      slide(tab, "Sieve", setting)
      expect tab.is_visible("Loosen the sieve") == (setting > 80)
      expect (tab.texts(role(:status)) == [worn_away]) == (setting > 80)
      counts(tab)[0]
    })

    expect kept[0] > kept[1] > kept[2] > kept[3] and kept[4] == 100_000
  }
}

test "the captions stay true on a strip where the finished face has been woken" {
  tab = open_to_strike("/?gong=7")
  tab.type("Sieve", "67")
  tab.type("Blow", "364")
  strike_middle(tab)

  // Cheeks goes from 0.225 to 0.2 Hz at blow 377.
  for (blow, said) in [
    (0, "crawls and chews"), (272, "Each of the smith's"), (273, "hardly move"),
    (364, "holds still for now"), (365, "Some tones clash"), (366, "Each of the smith's"),
    (376, "Each of the smith's"), (377, "hardly move"), (385, "The last blow has landed"),
  ] {
    tab.type("Blow", "{blow}")
    expect tab.has_text(role(:status), said)
  }
}

test "a lively face is never said to hardly move, however late the blow" {
  tab = open_to_strike("/?gong=311")
  tab.type("Sieve", "67")
  tab.type("Blow", "363")
  tab.click(css(".layer", showing: "Lids"))
  for _ in 0..4 { strike_middle(tab) }
  tab.click("All")
  for blow in 364..428 by 3 {
    tab.type("Blow", "{blow}")
    expect tab.has_text(role(:status), "hardly move") == listed_beats(tab).all(beat => beat <= 200)
  }
}
