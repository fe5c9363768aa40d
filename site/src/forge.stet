// The state of the gong on the page, and what follows from it.
import browser
import ./address
import ./bronze/casting { cast }
import ./bronze/instant { Instant, poured }
import ./bronze/overtone { Overtone }
import ./bronze/point { Spot }
import ./bronze/strip { Strip }
import ./bronze/tremble { Mix }
import ./bronze/tuning { beat, ms_per_blow, sourest }
import ./place { Seed, last_seed }

// The gong rings on while the smith rests, unless time itself is frozen.
pub type Pace = ringing | hammering | frozen

pub var seed: Seed = address.read().seed
pub var now = Instant { struck: address.read().blow }
pub var pace = Pace.ringing
pub var mix = Mix.all
var is_hidden = false

// How often `now` has been set, rather than left to run.
pub var jumps = 0

// The visitor struck after `from` blows, which made this strip.
type Strike { from: Size, strip: Strip }

// All that can be taken back, with the latest last.
var strikes: List<Strike> = []
pub var is_striking = false

pub live pairs = cast(@seed)
live smiths_strip = Strip(@pairs, @seed)
live strip = @strikes.last()?.strip else @smiths_strip
pub live strike_count = @strikes.size
pub live blows = @strip.blows
pub live blow_count = @blows.size
pub live struck = @now.struck
pub live last_untouched = @strip.last_untouched(@struck)
pub live showing = @blows.get(@struck - 1)
pub live heat = @now.heat()
pub live beats = Overtone.all.map(overtone => beat(@blows, @struck, overtone))
pub live phases = @now.phases(@blows)

// The overtone that the visitor's next blow would work on.
pub live target = @mix.chosen() else sourest(@blows, @struck)

// The gong and the smith both wait for a hidden tab to come back.
pub live is_running = @pace != :frozen and not @is_hidden

// A visitor takes a moment to see that the smith has finished.
pub live seems_at_work = @pace == :hammering or allow_time_to_react.running

// The proof that the smith works in time starts from this.
tested claim if @pace == :hammering { @now.rung_ms < ms_per_blow and @now.struck < @blow_count }

// The gong never glows while he works.
tested claim if @pace == :hammering { @heat == 0.0 }

pub fn pour(new_seed: Seed) {
  @seed = new_seed
  @strikes = []
  @is_striking = false
  @now = poured
  @jumps += 1
  @pace = :ringing
  @mix = :all
  address.write()
}

pub fn pour_another() { pour((@seed + Random.below(last_seed - 1)) % last_seed + 1) }

// The gong rings afresh from that blow, so it looks just as it did when the blow first landed.
pub fn go_to(blow: Size) {
  @now = Instant { struck: blow }
  @jumps += 1
  stop_the_smith()
}

pub fn hammer() {
  @now.take_up_hammer(@blow_count)
  @jumps += 1
  if @struck < @blow_count { @pace = :hammering } else { finish() }
}

// The smith has landed the last blow.
fn finish() {
  rest()
  allow_time_to_react()
}

action allow_time_to_react() {
  restart if running

  await sleep(500ms)
}

// Leaves Freeze as it is.
pub fn stop_the_smith() {
  if @pace == :hammering { rest() }
}

// Returns false, and changes nothing, if the visitor's arm is tired.
pub fn strike(at: Spot) -> Bool {
  from = @struck
  replanned = @strip.with_blow(from, at, @target, @pairs, @seed) else return false
  @strikes.push(Strike { from, strip: replanned })
  go_to(from + 1)
  true
}

pub fn take_back() {
  if @strikes.pop() is some(latest) { go_to(latest.from) }
}

pub fn toggle_striking() { @is_striking = not @is_striking }
pub fn set_mix(new_mix: Mix) { @mix = new_mix }
pub fn rest() { @pace = :ringing }
pub fn freeze() { @pace = :frozen }

task watch_the_tab {
  document.on_visibilitychange(_ => @is_hidden = document.hidden)
}

// The beats go by the clock and not by the frame, so a slow screen doesn't slow them.
task keep_time {
  run while @is_running

  var last_frame = await next_frame_ms()
  loop {
    frame = await next_frame_ms()
    passed = max(frame - last_frame, 0)
    if @pace == :hammering { @now.hammer(passed, @blow_count) } else { @now.ring(passed) }
    if @pace == :hammering and @struck == @blow_count { finish() }
    last_frame = frame
  }
}

fn next_frame_ms() -> Int { (await Window.next_frame()).to_int_clamped() }
