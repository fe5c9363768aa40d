// The sound of the gong, made from the same tones and phases as its picture.
import math { tau }
import ./blow { Blow }
import ./instant { Instant }
import ./overtone { Overtone }
import ./tremble { Mix }
import ./tuning { Phase, beat, phase, whole_beat }

// What one overtone should be doing now. Its beat is in millihertz.
pub data Cue { beat: Int, phase: Phase, is_heard: Bool }

// Returns a cue for each overtone.
pub fn cues_at(blows: [Blow], now: Instant, mix: Mix, is_on: Bool) -> List<Cue> {
  require now.struck <= blows.size
  claim result.size == 7

  // Each beats as the picture does.
  claim every overtone: Overtone {
    result[Int(overtone)].beat == beat(blows, now.struck, overtone)
      and result[Int(overtone)].phase == phase(blows, now.struck, overtone, now.rung_ms)
  }

  // Nothing sounds while it's off. While it's on, just what has been chosen does.
  claim every overtone: Overtone {
    result[Int(overtone)].is_heard == match mix {
      :all => is_on
      :only(chosen) => is_on and overtone == chosen
      :without(damped) => is_on and overtone != damped
    }
  }

  Overtone.all.map(overtone => Cue {
    beat: beat(blows, now.struck, overtone),
    phase: phase(blows, now.struck, overtone, now.rung_ms),
    is_heard: is_on and mix.has(overtone),
  })
}

// `lead` is how many cycles the sharp tone is ahead of the true one. A sudden change would click,
// so `lag` hides a jump in that and dies away, and `volume` eases toward `wanted_volume`.
type Partial {
  beat: F64 = 0.0,
  lead: F64 = 0.0,
  lag: F64 = 0.0,
  volume: F64 = 0.0,
  wanted_volume: F64 = 0.0,
}

// `knock_volume` is how loud the hammer's own ring still is.
pub type Voice {
  sample_seconds: F64,
  seconds: F64 = 0.0,
  knock_volume: F64 = 0.0,
  partials: List<Partial>,
}

pub fn Voice.new(samples_a_second: F64) -> Voice {
  Voice { sample_seconds: 1.0 / samples_a_second, partials: Overtone.all.map(_ => Partial {}) }
}

// `cues` has one for each overtone.
pub fn Voice.follow(edit self, cues: [Cue]) {
  for overtone in Overtone.all {
    cue = cues[Int(overtone)]
    edit partial = @partials[Int(overtone)]
    lead = F64(cue.phase) / F64(whole_beat)
    partial.lag = (partial.lead + partial.lag - lead + 0.5).floor_mod(1.0) - 0.5
    partial.lead = lead
    partial.beat = F64(cue.beat) / 1_000.0
    partial.wanted_volume = if cue.is_heard { 0.25 / F64(overtone.harmonic) } else { 0.0 }
  }
}

// `force` is a percentage.
pub fn Voice.knock(edit self, force: Int) { @knock_volume = max(@knock_volume, 0.002 * F64(force)) }

pub fn Voice.fill(edit self, edit samples: [F32]) {
  for edit sample in samples { sample = F32(@next_sample()) }
}

fn Voice.next_sample(edit self) -> F64 {
  // Every pitch here is a whole number of hertz, so the clock can start over each second.
  @seconds = (@seconds + @sample_seconds).floor_mod(1.0)
  ease = 40.0 * @sample_seconds
  @knock_volume -= @knock_volume * ease
  var height = @knock_volume * (tau * 1_523.0 * @seconds).sin() * (tau * 587.0 * @seconds).sin()
  for overtone in Overtone.all {
    edit partial = @partials[Int(overtone)]
    partial.lead += partial.beat * @sample_seconds
    partial.lag -= partial.lag * ease
    partial.volume += (partial.wanted_volume - partial.volume) * ease
    cycles = F64(overtone.pitch()) / 1_000.0 * @seconds
    sharp_cycles = cycles + partial.lead + partial.lag
    height += partial.volume * ((tau * cycles).sin() + (tau * sharp_cycles).sin())
  }

  height
}
