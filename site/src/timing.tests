// Times the page against a plain model, which has its own clock and shares no sum with tuning.stet.
import random
import test_tabs { BrowserTab, css, wait }
import ./bronze/blow { Blow }
import ./bronze/casting { cast }
import ./bronze/flecks { fleck_homes }
import ./bronze/overtone { Overtone }
import ./bronze/point { Spot }
import ./bronze/smith { plan_blows }
import ./bronze/sieve { tally }
import ./bronze/strip { Strip }
import ./bronze/tremble { Vibration }
import ./bronze/tuning { Phase }
import ./hearing { FakeSpeaker, latest_cues }
import ./looking { counts, listed_beats, open_gong, picture_at, slide, strike_middle }
import ./picture/thumbnail { Thumbnails, side }
import ./speaker { Speaker }

with test_tabs

const fineness = 65

// `leads` has how far each sharp tone is ahead of its true one, in millionths of a cycle.
type Model { blows: List<Blow>, vibration: Vibration, struck: Int = 0, leads: List<Int> = [] }

fn Model.new(seed: Int) -> Model {
  (pairs, homes) = (cast(seed), fleck_homes())
  places = homes.filter(home => home.x < 0).map(home => home.point())
  Model { blows: plan_blows(pairs, seed), vibration: Vibration(pairs, places) }
}

fn Model.beats(self) -> List<Int> {
  var beats = List.filled(7, 0)
  for blow in @blows[@struck..] { beats[Int(blow.overtone)] += blow.easing }
  beats
}

fn Model.ring(edit self, ms: Int) {
  beats = @beats()
  for index, speed in beats { @leads[index] += speed * ms }
}

// Plays the hammering backward from the last blow, where every pair of tones is in step.
fn Model.go_to(edit self, blow: Int) {
  (@struck, @leads) = (@blows.size, List.filled(7, 0))
  while @struck > blow {
    @struck -= 1
    @ring(-100)
  }
}

// Plays the smith's work between two times, which count from when he began.
fn Model.work(edit self, from_ms: Int, to_ms: Int) {
  for ms in from_ms + 1..=to_ms {
    @ring(1)
    if ms % 100 == 0 and @struck < @blows.size { @struck += 1 }
  }
}

fn Model.phases(self) -> List<Phase> { @leads.map(lead => Phase(lead.floor_mod(1_000_000))) }

// The count of kept flecks is exact, so at an early blow it shows an error of one millisecond.
fn expect_same(tab: BrowserTab, model: Model) {
  expect tab.value("Blow") == "{model.struck}"
  expect listed_beats(tab) == model.beats()
  expect counts(tab)[0] == tally(fineness, model.vibration.trembles(:all, model.phases())).kept
}

// Each wait of 250 ms from here on has just one frame.
fn open_at(seed: Int, blow: Int) -> (BrowserTab, Model) {
  tab = open_gong("/?gong={seed}")
  slide(tab, "Sieve", fineness)
  tab.type("Blow", "{blow}")
  var model = Model(seed)
  model.go_to(blow)
  (tab, model)
}

test "all seven overtones move at their listed beats, through a rest, the hammering and a freeze" {
  set_time_limit(120s)
  var (tab, model) = open_at(7, 30)
  for _ in 0..3 {
    wait(250ms)
    model.ring(250)
    expect_same(tab, model)
  }

  // The rest is dropped, and the next blow looks as it always does.
  tab.click("Hammer")
  model.go_to(31)
  for frame in 0..7 {
    wait(250ms)
    model.work(250 * frame, 250 * frame + 250)
    expect_same(tab, model)
  }

  // He stops halfway between two blows, and the beats carry on from there.
  tab.click("Rest")
  wait(500ms)
  model.ring(500)
  expect_same(tab, model)

  tab.click("Freeze")
  wait(2s)
  expect_same(tab, model)

  tab.click("Freeze")
  wait(500ms)
  model.ring(500)
  expect_same(tab, model)
}

test "a gong that's poured later keeps time too, up to its last blow, and ends in step" {
  set_time_limit(120s)
  tab = open_gong()
  tab.type("Gong number", "42")
  tab.click("Pour")
  slide(tab, "Sieve", fineness)
  var model = Model(42)
  for first in [100, 356] {
    tab.type("Blow", "{first - 1}")
    tab.click("Hammer")
    model.go_to(first)
    for half in 0..2 {
      wait(500ms)
      model.work(500 * half, 500 * half + 500)
      expect_same(tab, model)
    }
  }

  expect model.struck == 364 and model.leads == List.filled(7, 0)
}

test "starting over keeps time from blow 1, and going back still restores each picture" {
  set_time_limit(120s)
  var (tab, model) = open_at(7, 0)
  tab.click("Freeze")
  revisited = [1, 200, 0]
  first_time = revisited.map(blow => picture_at(tab, blow))
  slide(tab, "Blow", 364)
  tab.click("Hammer")
  model.go_to(1)
  for frame in 0..3 {
    wait(250ms)
    model.work(250 * frame, 250 * frame + 250)
    expect_same(tab, model)
  }

  tab.click("Freeze")
  expect revisited.map(blow => picture_at(tab, blow)) == first_time
}

test "up to a visitor's blow the face keeps its old time, and from there it keeps the new plan's" {
  set_time_limit(120s)
  var (tab, model) = open_at(7, 30)
  tab.click("Strike it yourself")
  strike_middle(tab)

  // The model doesn't know of that blow yet.
  tab.type("Blow", "24")
  tab.click("Hammer")
  model.go_to(25)
  for frame in 0..2 {
    wait(250ms)
    model.work(250 * frame, 250 * frame + 250)
    expect_same(tab, model)
  }

  pairs = cast(7)
  strip = Strip(pairs, 7).with_blow(30, Spot { x: 0, y: 0 }, :nose, pairs, 7)
  model.blows = strip?.blows else panic("it's the first")
  model.go_to(31)
  for (from_ms, to_ms) in [(600, 750), (750, 1_000), (1_000, 1_250)] {
    wait(250ms)
    model.work(from_ms, to_ms)
    expect_same(tab, model)
  }
}

test "the beats go by the clock on a quicker screen, and a minute in a hidden tab is no time" {
  set_time_limit(120s)
  var (tab, model) = open_at(3, 100)
  tab.hide()
  wait(1m)
  tab.show()
  wait(250ms)
  model.ring(250)
  expect_same(tab, model)

  // These frames aren't a whole number of milliseconds apart.
  tab.set_frame_rate(6)
  wait(500ms)
  tab.type("Blow", "101")
  model.go_to(101)
  wait(1s)
  model.ring(1_000)
  expect_same(tab, model)
}

test "each thumbnail keeps time with its overtone" {
  set_time_limit(120s)
  var (tab, model) = open_at(7, 30)
  thumbnails = Thumbnails(cast(7))
  before = model.phases()
  wait(250ms)
  model.ring(250)
  for overtone in Overtone.all {
    was = thumbnails.paint(overtone, before, fineness)
    pixels = thumbnails.paint(overtone, model.phases(), fineness)
    changes = List.filled_by(side * side, at => ((Int(pixels[4 * at]) - was[4 * at]).abs(), at))
    (change, at) = changes.max() else panic("there are pixels")
    target = css(".layers li:nth-child({Int(overtone) + 1}) canvas")
    scale = tab.bounding_box(target).width / F64(side)
    shown = tab.color_at(target, (F64(at % side) + 0.5) * scale, (F64(at / side) + 0.5) * scale)
    expect change > 20 and shown.r == pixels[4 * at]
  }
}

// The phases that the sound reaches by itself, this long after its latest cues.
fn heard_after(ms: Int) -> List<Phase> {
  latest_cues().map(cue => Phase((cue.phase + cue.beat * ms) % 1_000_000))
}

type Move = watch | look_away | freeze | hammer_or_rest | step_back

test "in any order of moves, the face and the sound both keep to the time that was watched"
    with Speaker = FakeSpeaker {} {
  set_time_limit(180s)
  var (tab, model) = open_at(7, 30)
  tab.click("Hear it ring")
  var rng = random.new(each(1, 2))
  var moves = List.filled_by(20, index => Move.all[index % Move.all.size])
  rng.shuffle(edit moves)

  // This is none while the smith rests.
  var worked_ms: Int? = none
  var uncued_ms = 0
  for move in moves {
    cue_count = Speaker.follow.calls.size
    match move {
      :watch => {}
      :look_away => {
        tab.hide()
        wait(250ms * rng.between(1, 8))
        tab.show()
      }
      :freeze => {
        tab.click("Freeze")
        wait(250ms * rng.between(1, 8))
        tab.click("Freeze")
        worked_ms = none
      }
      :hammer_or_rest if worked_ms is none => {
        tab.click("Hammer")
        model.go_to(model.struck + 1)
        worked_ms = 0
      }
      :hammer_or_rest => {
        tab.click("Rest")
        worked_ms = none
      }
      :step_back => {
        tab.click("Previous blow")
        model.go_to(model.struck - 1)
        worked_ms = none
      }
    }

    wait(250ms)
    if worked_ms is some(ms) { model.work(ms, ms + 250) } else { model.ring(250) }
    worked_ms = worked_ms.map(ms => ms + 250)
    expect_same(tab, model)

    // A fake can't tell when in the wait a new cue came.
    is_cued = Speaker.follow.calls.size > cue_count
    ages: List<Int> = if is_cued { List.filled_by(251, ms => ms) } else { [uncued_ms + 250] }
    uncued_ms = ages.first_where(ms => heard_after(ms) == model.phases())
      else panic("the sound is out of step with the face")
  }
}
