import test_tabs { BrowserTab, css, wait }
import ./bronze/casting { cast }
import ./bronze/mould { Mould }
import ./bronze/point { Point }
import ./bronze/sieve { keeps }
import ./bronze/tremble { Vibration }
import ./looking { color_of, counts, open_gong, slide, wait_for_a_frame }

with test_tabs

fn choose(tab: BrowserTab, target: Str) {
  tab.click(target)
  wait_for_a_frame()
}

// Whether there's a hole beside the pupil, and whether there's one low in the middle.
fn eye_and_mouth(tab: BrowserTab) -> (Bool, Bool) {
  eye = Mould(3).knot_at(:together).plus(Point { x: 0.1, y: 0.0 })
  (color_of(tab, eye).r < 40, color_of(tab, Point { x: 0.1, y: -0.55 }).r < 40)
}

test "an overtone shows its own layer alone, and the rest of the face does without it" {
  tab = open_gong("/?gong=3")
  slide(tab, "Sieve", 55)
  slide(tab, "Blow", 364)
  wait(500ms)
  expect eye_and_mouth(tab) == (true, true)
  choose(tab, css(".layer", showing: "Mouth"))
  expect eye_and_mouth(tab) == (false, true) and tab.has_text(css(".story"), "rings alone")
  choose(tab, "The rest")
  expect eye_and_mouth(tab) == (true, false) and tab.has_text(css(".story"), "peeled away")
  choose(tab, css(".layer", showing: "Mouth"))
  expect eye_and_mouth(tab) == (true, true)
  expect tab.texts(css(".layer .beat")) == List.filled(7, Text("in tune"))
  expect tab.texts(css(".layer small"))[1] == "440.000 and 440.000 Hz"
}

// A place that the first gong's mouth opens over for about half of each beat.
fn moving_lip() -> Point {
  places = List.filled_by(70, step => Point { x: 0.02, y: -0.3 - 0.01 * F64(step) })
  vibration = Vibration(cast(7), places)
  early = vibration.trembles(:only(:mouth), [150_000; 7])
  late = vibration.trembles(:only(:mouth), [350_000; 7])
  for step, place in reverse places {
    if keeps(65, early[step]) != keeps(65, late[step]) { return place }
  }

  panic("the mouth doesn't move")
}

test "a lone overtone's mask repeats at just the difference between the tones that are listed" {
  set_time_limit(120s)
  tab = open_gong()
  slide(tab, "Sieve", 65)
  choose(tab, css(".layer", showing: "Mouth"))
  slide(tab, "Blow", 100)
  words = tab.texts(css(".layer small"))[1].split(' ').list().filter_map(word => word.to_float())
  seconds = 1.0 / (words[1] - words[0])
  expect tab.texts(css(".layer .beat"))[1] == "beats every {seconds.to_fixed(2)} s"

  // A frame is a quarter of a second.
  lip = moving_lip()
  is_open = List.filled_by(60, _ => {
    wait(250ms)
    color_of(tab, lip).r < 40
  })

  var openings = List<Int>()
  for frame in 2..60 {
    if is_open[frame] and not is_open[frame - 1] { openings.push(frame) }
  }

  expect openings.size >= 4
  for beats, frame in openings {
    expect (F64(frame - openings[0]) / 4.0).is_near(F64(beats) * seconds, 0.25)
  }
}

// Of the first six rows, those whose thumbnail has a hole low in the middle. The lace is all holes.
fn thumbnails_with_a_mouth(tab: BrowserTab) -> List<Int> {
  [1, 2, 3, 4, 5, 6].filter(row => {
    target = css(".layers li:nth-child({row}) canvas")
    size = tab.bounding_box(target).width
    tab.color_at(
      target,
      size / 2.0,
      size * (1.0 - Mould(7).flaws(:mouth, :together)[0].at.y) / 2.0,
    ).r < 70
  })
}

test "choosing a layer of a plain disc brings in the sieve, for the thumbnails too" {
  tab = open_gong()
  slide(tab, "Blow", 364)
  expect thumbnails_with_a_mouth(tab) == []
  choose(tab, css(".layer", showing: "Lace"))
  wait(3s)
  expect counts(tab)[1] > 0 and thumbnails_with_a_mouth(tab) == [2]
}
