// Which blow is showing, and how time passes from there.
import browser
import ./address
import ./bronze/blow { Blow }
import ./bronze/instant { Instant, poured }
import ./bronze/overtone { Overtone }
import ./bronze/tuning { beat, ms_per_blow }
import ./hammering
import ./reaction

// The gong rings on while the smith rests, unless time itself is frozen.
pub type Pace = ringing | hammering | frozen

pub var now = Instant { struck: address.opened_at.blow }
pub var pace = Pace.ringing
var is_hidden = false

// How often `now` has been set, rather than left to run.
var jumps = 0

// Whether the blow that's showing was reached by its landing, rather than by going back to it.
var has_landed = false

// Where the clock stood, for asking later what has happened since. It changes at each jump, and as
// each blow lands.
pub type Reading { jumps: Int, struck: Size }

pub live reading = Reading { jumps: @jumps, struck: @struck }

pub live struck = @now.struck
pub live showing = hammering.blows.get(@struck - 1)
pub live heat = @now.heat()
pub live beats = Overtone.all.map(overtone => beat(hammering.blows, @struck, overtone))
pub live phases = @now.phases(hammering.blows)

// The gong and the smith both wait for a hidden tab to come back.
pub live is_running = @pace != :frozen and not @is_hidden

// The proof that the smith works in time starts from this.
tested claim if @pace == :hammering {
  @now.rung_ms < ms_per_blow and @now.struck < hammering.strip_length
}

// The gong never glows while he works.
tested claim if @pace == :hammering { @heat == 0.0 }

pub fn has_jumped_since(earlier: Reading) -> Bool { @jumps != earlier.jumps }

// The blow that's showing, if it has landed since then.
pub fn landed_since(earlier: Reading) -> Blow? {
  if @has_landed and @reading != earlier { @showing } else { none }
}

fn jump(to: Instant, is_landing: Bool) {
  @now = to
  @jumps += 1
  @has_landed = is_landing
}

pub fn start_over() {
  jump(poured, is_landing: false)
  rest()
}

// The gong rings afresh from that blow, so it looks just as it did when the blow first landed.
pub fn go_to(blow: Size) {
  jump(Instant { struck: blow }, is_landing: blow > @struck)
  stop_the_smith()
}

// The same, but it never counts as a landing, even if that blow is further along the strip.
pub fn return_to(blow: Size) {
  jump(Instant { struck: blow }, is_landing: false)
  stop_the_smith()
}

pub fn hammer() {
  var next = copy @now
  next.take_up_hammer(hammering.strip_length)
  jump(next, is_landing: true)
  if @struck < hammering.strip_length { @pace = :hammering } else { finish() }
}

// The smith has landed the last blow.
fn finish() {
  rest()
  reaction.begin()
}

// Leaves Freeze as it is.
pub fn stop_the_smith() {
  if @pace == :hammering { rest() }
}

pub fn rest() { @pace = :ringing }
pub fn freeze() { @pace = :frozen }

task watch_the_tab {
  document.on_visibilitychange(_ => @is_hidden = document.hidden)
}

// The beats go by the clock and not by the frame, so a slow screen doesn't slow them.
task keep_time {
  run while @is_running

  var last_frame = await next_frame_ms()
  loop {
    frame = await next_frame_ms()
    passed = max(frame - last_frame, 0)
    if @pace == :hammering { work(passed) } else { @now.ring(passed) }
    last_frame = frame
  }
}

// `hammer` has set `has_landed`, which holds for each blow that follows here.
fn work(ms: Size) {
  @now.hammer(ms, hammering.strip_length)
  if @struck == hammering.strip_length { finish() }
}

fn next_frame_ms() -> Int { (await Window.next_frame()).to_int_clamped() }
