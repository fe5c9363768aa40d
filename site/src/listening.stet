// Playing the gong aloud.
import browser
import icons { Icon }
import sound
import ./bronze/overtone { Overtone }
import ./bronze/voice { Cue, Voice }
import ./forge

// A browser allows sound only after a click, so this is made when it's first asked for.
var audio: AudioContext? = none
var is_on = false
var is_hidden = false
var has_failed = false

live is_heard = @is_on and not @is_hidden and forge.pace != :frozen

// The voice keeps time by itself, and needs new cues only when one of these changes.
live setting = (forge.jumps, forge.struck, forge.mix, @is_heard)

fn toggle() {
  if not window.supports("AudioContext") {
    @has_failed = true
    return
  }

  if @audio is none { @audio = AudioContext() }
  @is_on = not @is_on
}

task play {
  run while @audio is not none

  context = @audio else return
  rate = context.sample_rate
  var (node, gong) = await sound.keep(context, () => Voice(rate), Voice.fill) else {
    @has_failed = true
    return
  }

  node.connect(context.destination)
  document.on_visibilitychange(_ => @is_hidden = document.hidden)
  var last_blow = forge.struck
  loop {
    (sent, cues) = (@setting, Overtone.all.map(overtone => cue_for(overtone)))
    is_new_blow = @is_heard and forge.struck > last_blow
    force = if is_new_blow { forge.blows[forge.struck - 1].force } else { 0 }
    last_blow = forge.struck
    await gong.run((edit it) => {
      it.follow(cues)
      it.strike(force)
    })

    await until @setting != sent
  }
}

fn cue_for(overtone: Overtone) -> Cue {
  Cue {
    beat: forge.beats[Int(overtone)],
    phase: forge.phases[Int(overtone)],
    is_heard: @is_heard and forge.mix.has(overtone),
  }
}

pub view Listen() {
  if @has_failed {
    <p class="hint">"This browser won't play the gong."</p>
  } else {
    <button on.click={toggle()}>
      if @is_on {
        <Icon name={icons.volume_x}/> "Silence it"
      } else {
        <Icon name={icons.volume_2}/> "Hear it ring"
      }
    </button>
  }
}
