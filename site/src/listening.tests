import test_tabs { css, wait }
import ./bronze/casting { cast }
import ./bronze/instant { Instant }
import ./bronze/overtone { Overtone }
import ./bronze/smith { plan_blows }
import ./hearing { FakeSpeaker, knocks, latest_cues, sounding }
import ./looking { listed_beats, open_gong, open_to_strike, strike_middle }

with test_tabs

test "the sound is off until it's asked for, and plays through the hammering"
    with Speaker = FakeSpeaker {} {
  (tab, blows) = (open_gong(), plan_blows(cast(7), 7))
  expect sounding() == []
  tab.click("Hear it ring")
  tab.click("Hammer")
  for blow in [3, 6, 8, 11] {
    wait(250ms)
    expect tab.value("Blow") == "{blow}" and knocks().last() == Int(blows[blow - 1].force)
    expect sounding() == Overtone.all and latest_cues().map(cue => cue.beat) == listed_beats(tab)
  }

  tab.click("Silence it")
  expect sounding() == []
}

test "with the browser's own speaker, the button offers to silence the gong, and then to play it" {
  tab = open_gong()
  tab.click("Hear it ring")
  tab.click("Hammer")
  wait(1s)
  tab.click("Silence it")
  expect tab.is_visible("Hear it ring")
}

test "Silence it, Freeze and hiding the tab each quiet every overtone, until they're undone"
    with Speaker = FakeSpeaker {} {
  tab = open_gong()
  expect sounding() == []
  for (button, count) in [
    ("Hear it ring", 7), ("Freeze", 0), ("Freeze", 7), ("Silence it", 0), ("Freeze", 0),
    ("Freeze", 0), ("Hear it ring", 7),
  ] {
    tab.click(button)
    expect sounding().size == count
  }

  tab.hide()
  expect sounding() == []
  tab.show()
  expect sounding().size == 7
}

test "a chosen overtone is heard alone, or left out, until another gong is poured"
    with Speaker = FakeSpeaker {} {
  tab = open_gong()
  tab.click("Hear it ring")
  for overtone in Overtone.all {
    tab.click(css(".layer", showing: overtone.label))
    expect sounding() == [overtone]
    tab.click("The rest")
    expect sounding() == Overtone.all.filter(other => other != overtone)
  }

  tab.click("Any")
  expect sounding().size == 7 and latest_cues().map(cue => cue.beat) == listed_beats(tab)
}

test "the sound takes up the picture's beats and phases after each jump"
    with Speaker = FakeSpeaker {} {
  (tab, blows) = (open_gong(), plan_blows(cast(7), 7))
  tab.click("Pour")
  for (button, instant) in [
    ("Hear it ring", Instant { struck: 0, rung_ms: 500 }),
    ("Pour", Instant { struck: 0 }),
    ("Next blow", Instant { struck: 1 }),
    ("Hammer", Instant { struck: 2 }),
    ("Rest", Instant { struck: 7 }),
  ] {
    wait(500ms)
    tab.click(button)
    expect latest_cues().map(cue => cue.beat) == listed_beats(tab)
    expect latest_cues().map(cue => cue.phase) == instant.phases(blows)
  }
}

test "a blow knocks as hard as it lands, but not in silence or when it's taken back"
    with Speaker = FakeSpeaker {} {
  (tab, blows) = (open_gong(), plan_blows(cast(7), 7))
  for button in [
    "Next blow", "Hear it ring", "Next blow", "Next blow", "Previous blow", "Silence it",
    "Next blow",
  ] {
    tab.click(button)
  }

  expect knocks() == [blows[1].force, blows[2].force]
}

test "the first blow knocks when the smith starts over, but not when you go back to it"
    with Speaker = FakeSpeaker {} {
  (tab, blows) = (open_gong(), plan_blows(cast(7), 7))
  tab.type("Blow", "364")
  tab.click("Hear it ring")
  tab.click("Hammer")
  expect knocks() == [blows[0].force]
  wait(500ms)
  heard = knocks()
  tab.type("Blow", "1")
  expect knocks() == heard
}

test "a visitor's blow knocks at half a swing, and the sound follows it there and back"
    with Speaker = FakeSpeaker {} {
  tab = open_to_strike("/?gong=7")
  tab.type("Blow", "364")
  tab.click("Hear it ring")
  strike_middle(tab)
  expect knocks() == [50] and latest_cues().map(cue => cue.beat) == [500, 0, 0, 0, 0, 0, 0]
  tab.type("Blow", "10")
  tab.click("Take it back")
  expect knocks() == [50] and latest_cues().all(cue => cue.beat == 0)
}

// So whatever puts the sound out of step can't keep it there.
test "while the gong rings, the sound's cues are never half a second old"
    with Speaker = FakeSpeaker {} {
  set_time_limit(120s)
  (tab, blows) = (open_gong(), plan_blows(cast(7), 7))
  tab.click("Hear it ring")
  for (button, struck) in [("Pour", 0), ("Next blow", 1)] {
    tab.click(button)
    for frame in 1..=7 {
      wait(250ms)
      heard = latest_cues().map(cue => cue.phase)
      lately = List.filled_by(500, age => Instant { struck, rung_ms: max(250 * frame - age, 0) })
      expect lately.any(instant => instant.phases(blows) == heard)
    }
  }
}
