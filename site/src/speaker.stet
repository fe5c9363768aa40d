// The browser's loudspeaker. It's behind a port, so that a test can hear what it's told to play.
import browser
import sound
import ./bronze/voice { Cue, Voice }

pub port Speaker {
  // `cues` has one for each overtone. `force` is that of a blow to knock for, or else 0.
  follow(cues: [Cue], force: Int)
}

// A browser allows sound only after a click, so this is made when it's first asked for.
var audio: AudioContext? = none
var unsent: (List<Cue>, Int)? = none
pub var has_failed = false

// The audio thread takes a while to start, and by then any earlier cues are out of date.
pub var is_ready = false

pub fn switch_on() {
  if not window.supports("AudioContext") {
    @has_failed = true
  } else if @audio is none {
    @audio = AudioContext()
  }
}

pub data BrowserSpeaker {}

pub BrowserSpeaker is Speaker {
  fn follow(self, cues: [Cue], force: Int) { send(cues, force) }
}

fn send(cues: [Cue], force: Int) { @unsent = (cues, force) }

task play {
  run while @audio is not none

  context = @audio else return
  rate = context.sample_rate
  var (node, voice) = await sound.keep(context, () => Voice(rate), Voice.fill) else {
    @has_failed = true
    return
  }

  node.connect(context.destination)
  @is_ready = true
  loop {
    await until @unsent is not none
    (cues, force) = @unsent.take() else continue
    await voice.run((edit it) => {
      it.follow(cues)
      it.knock(force)
    })
  }
}
