// Which blow is showing, and how time passes from there.
import browser
import ./address
import ./bronze/instant { Instant, poured }
import ./bronze/overtone { Overtone }
import ./bronze/tuning { beat, ms_per_blow }
import ./hammering
import ./reaction

// The gong rings on while the smith rests, unless time itself is frozen.
pub type Pace = ringing | hammering | frozen

pub var now = Instant { struck: address.read().blow }
pub var pace = Pace.ringing
var is_hidden = false

// How often `now` has been set, rather than left to run.
pub var jumps = 0

pub live struck = @now.struck
pub live showing = hammering.blows.get(@struck - 1)
pub live heat = @now.heat()
pub live beats = Overtone.all.map(overtone => beat(hammering.blows, @struck, overtone))
pub live phases = @now.phases(hammering.blows)

// The gong and the smith both wait for a hidden tab to come back.
pub live is_running = @pace != :frozen and not @is_hidden

// The proof that the smith works in time starts from this.
tested claim if @pace == :hammering {
  @now.rung_ms < ms_per_blow and @now.struck < hammering.blow_count
}

// The gong never glows while he works.
tested claim if @pace == :hammering { @heat == 0.0 }

pub fn start_over() {
  @now = poured
  @jumps += 1
  @pace = :ringing
}

// The gong rings afresh from that blow, so it looks just as it did when the blow first landed.
pub fn go_to(blow: Size) {
  @now = Instant { struck: blow }
  @jumps += 1
  stop_the_smith()
}

pub fn hammer() {
  @now.take_up_hammer(hammering.blow_count)
  @jumps += 1
  if @struck < hammering.blow_count { @pace = :hammering } else { finish() }
}

// The smith has landed the last blow.
fn finish() {
  rest()
  reaction.begin()
}

// Leaves Freeze as it is.
pub fn stop_the_smith() {
  if @pace == :hammering { rest() }
}

pub fn rest() { @pace = :ringing }
pub fn freeze() { @pace = :frozen }

task watch_the_tab {
  document.on_visibilitychange(_ => @is_hidden = document.hidden)
}

// The beats go by the clock and not by the frame, so a slow screen doesn't slow them.
task keep_time {
  run while @is_running

  var last_frame = await next_frame_ms()
  loop {
    frame = await next_frame_ms()
    passed = max(frame - last_frame, 0)
    if @pace == :hammering { @now.hammer(passed, hammering.blow_count) } else { @now.ring(passed) }
    if @pace == :hammering and @struck == hammering.blow_count { finish() }
    last_frame = frame
  }
}

fn next_frame_ms() -> Int { (await Window.next_frame()).to_int_clamped() }
