// The loudest sample in each tenth of a second.
fn loudness(edit voice: Voice, tenths: Size) -> List<F32> {
  List.filled_by(tenths, _ => {
    var samples = List.filled(800, F32(0.0))
    voice.fill(edit samples)
    samples.map(sample => sample.abs()).max() else panic("there are samples")
  })
}

test "an overtone falls silent just when its tones swing against each other" {
  var voice = Voice(8_000.0)
  voice.follow(Overtone.all.map(overtone => Cue {
    beat: 500,
    phase: 225_000,
    is_heard: overtone == :mouth,
  }))

  // From 0.225 of a two-second beat, the halfway points come after 0.55 and 2.55 seconds.
  heard = loudness(edit voice, 30)
  expect List.filled_by(30, tenth => tenth).filter(tenth => heard[tenth] < 0.008) == [5, 25]
  expect heard[15] > 0.06
}

test "the hardest blow on the whole chord doesn't clip" {
  var voice = Voice(8_000.0)
  voice.follow(Overtone.all.map(_ => Cue { beat: 0, phase: 0, is_heard: true }))
  ringing = loudness(edit voice, 3)[2]
  voice.knock(100)
  expect ringing < loudness(edit voice, 1)[0] < 1.0
}

test "each overtone sounds at its own pitch, and dies away once it's no longer heard" {
  var voice = Voice(8_000.0)
  for index, hertz in [165, 440, 660, 880, 1_100, 1_320, 2_640] {
    voice.follow(Overtone.all.map(it => Cue { beat: 0, phase: 0, is_heard: Int(it) == index }))
    _ = loudness(edit voice, 5)
    var second = List.filled(8_001, F32(0.0))
    voice.fill(edit second)
    rises = List.filled_by(8_000, at => second[at] < 0.001 and second[at + 1] >= 0.001)
    expect rises.count(is_rise => is_rise) == hertz
  }

  voice.knock(100)
  voice.follow(Overtone.all.map(_ => Cue { beat: 0, phase: 0, is_heard: false }))
  expect loudness(edit voice, 4)[3] < 0.000_01
}
