// A speaker that plays nothing, so that a test can read what it was told to play.
import ./bronze/overtone { Overtone }
import ./bronze/voice { Cue }
import ./speaker { Speaker }

pub data FakeSpeaker {}

pub FakeSpeaker is Speaker {
  fn follow(self, _cues: [Cue], _force: Int) {}
}

pub fn latest_cues() -> List<Cue> { Speaker.follow.calls.last()?.args.cues else [] }

pub fn sounding() -> List<Overtone> {
  cues = latest_cues()
  Overtone.all.filter(overtone => cues[Int(overtone)].is_heard)
}

// The force of each blow that has knocked so far.
pub fn knocks() -> List<Int> {
  Speaker.follow.calls.map(call => call.args.force).filter(force => force > 0)
}
