// The state of the gong on the page, and what follows from it.
import ./bronze/casting { cast }
import ./bronze/instant { poured }
import ./bronze/overtone { Overtone }
import ./bronze/smith { plan_blows }
import ./bronze/tremble { Mix }
import ./bronze/tuning { phase }

pub var seed = 1
pub var now = poured
pub var mix = Mix.all

pub live pairs = cast(@seed)
pub live blows = plan_blows(@pairs, @seed)
pub live struck = @now.struck
pub live heat = @now.heat()
pub live phases = Overtone.all.map(overtone => phase(@blows, @now.struck, overtone, @now.rung_ms))

// The beats go by the clock and not by the frame, so a slow screen doesn't slow them.
task keep_time {
  var last_frame = await next_frame_ms()
  loop {
    frame = await next_frame_ms()

    // A hidden tab gets no frames, and the smith waits for it to come back.
    @now.ring((frame - last_frame).clamp(0, 1_000))
    last_frame = frame
  }
}

fn next_frame_ms() -> Int { (await Window.next_frame()).to_int_clamped() }
