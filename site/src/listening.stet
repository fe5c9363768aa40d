// Playing the gong aloud.
import icons { Icon }
import ./bronze/voice { cues_at }
import ./clock
import ./gong
import ./hammering
import ./speaker { Speaker }

var is_on = false

live is_heard = @is_on and clock.is_running

// The voice keeps time by itself, but a cue can reach it late, and its clock can stall or drift.
live half_seconds = clock.now.rung_ms / 500

// It gets new cues whenever one of these changes.
live setting = (clock.reading, @half_seconds, gong.mix, @is_heard, speaker.is_ready)

fn toggle() {
  speaker.switch_on()
  @is_on = not @is_on
}

task give_cues {
  var cued_at = clock.reading
  loop {
    sent = @setting
    force = if @is_heard and clock.landed_since(cued_at) is some(blow) { blow.force } else { 0 }
    cued_at = clock.reading
    Speaker.follow(cues_at(hammering.blows, clock.now, gong.mix, @is_heard), force)
    await until @setting != sent
  }
}

pub view Listen() {
  if speaker.has_failed {
    <p class="hint">"This browser won't play the gong."</p>
  } else {
    <button on.click={toggle()}>
      if @is_on {
        <Icon name={icons.volume_x}/> "Silence it"
      } else {
        <Icon name={icons.volume_2}/> "Hear it ring"
      }
    </button>
  }
}
