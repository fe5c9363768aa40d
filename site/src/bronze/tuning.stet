// How fast each overtone beats, and how far through its beat it is.
//
// An overtone is really two tones: a true one, and a sharp one that the smith has to hammer down to
// meet it. Nothing here is remembered from one frame to the next, so a blow can always be
// revisited.
import ./blow { Blow }
import ./overtone { Overtone }

// The smith strikes ten times a second.
pub const ms_per_blow = 100

// A phase is in millionths of a beat, since a millihertz for a millisecond is a millionth of a
// cycle.
pub const whole_beat = 1_000_000

// At 0 the two tones swing together, and at half a beat they swing against each other.
pub type Phase = Int where 0 <= it < whole_beat

// How fast an overtone beats once `struck` blows have landed, in millihertz. It's as sour as the
// blows that are still to come will mend.
pub fn beat(blows: [Blow], struck: Size, overtone: Overtone) -> Int {
  require struck <= blows.size

  blows[struck..].sum(blow => easing_of(blow, overtone))
}

// The overtone that beats fastest, or the first of those that tie.
pub fn sourest(blows: [Blow], struck: Size) -> Overtone {
  require struck <= blows.size
  claim every other: Overtone { beat(blows, struck, other) <= beat(blows, struck, result) }

  Overtone.all.max_by(overtone => beat(blows, struck, overtone)) else panic("there are seven")
}

fn easing_of(blow: Blow, overtone: Overtone) -> Int {
  if blow.overtone == overtone { blow.easing } else { 0 }
}

// The frequencies of an overtone's true tone and its sharp one, in millihertz.
pub fn tones(blows: [Blow], struck: Size, overtone: Overtone) -> (Int, Int) {
  require struck <= blows.size

  (overtone.pitch(), overtone.pitch() + beat(blows, struck, overtone))
}

// How far through its beat an overtone is, when it has rung for `rung_ms` since the latest blow.
pub fn phase(blows: [Blow], struck: Size, overtone: Overtone, rung_ms: Size) -> Phase {
  require struck <= blows.size
  claim result == exact_phase(blows, struck, overtone, rung_ms)

  gained = beat(blows, struck, overtone) * rung_ms
  (gained - beating_left(blows, struck, overtone)).floor_mod(whole_beat)
}

// This is `phase` in a proof's numbers, which can't overflow.
pub spec fn exact_phase(blows: [Blow], struck: Int, overtone: Overtone, rung_ms: Int) -> Int {
  if not 0 <= struck <= blows.size { return 0 }
  (beat(blows, struck, overtone) * rung_ms - beating_from(blows, struck, overtone)).floor_mod(
    whole_beat
  )
}

// How much phase the sharp tone has yet to gain, if the smith works on without a rest. Counting
// back from the end like this is what leaves the tones in step at the last blow.
fn beating_left(blows: [Blow], struck: Size, overtone: Overtone) -> Int {
  require struck <= blows.size
  claim result == beating_from(blows, struck, overtone)

  var beat_then = 0, left = 0
  for index in reverse struck..blows.size {
    beat_then += easing_of(blows[index], overtone)
    left = match blows[index].hand {
      :smith => left + beat_then * ms_per_blow
      :visitor(phases_before) => -phases_before[Int(overtone)]
    }
  }

  left
}

spec fn beating_from(blows: [Blow], struck: Int, overtone: Overtone) -> Int {
  if not 0 <= struck < blows.size { return 0 }
  if blows[struck].hand is :visitor(phases_before) { return -phases_before[Int(overtone)] }
  beat(blows, struck, overtone) * ms_per_blow + beating_from(blows, struck + 1, overtone)
}

// Over any stretch of time, the phase moves by just what the sharp tone gains on the true one.
pub proof fn keeps_time_with_the_tones(
  blows: [Blow],
  struck: Size,
  overtone: Overtone,
  from: Size,
  to: Size,
) {
  require struck <= blows.size

  spec pair = tones(blows, struck, overtone)
  spec gained = pair.1 * (to - from) - pair.0 * (to - from)
  claim phase(blows, struck, overtone, to)
    == (phase(blows, struck, overtone, from) + gained).floor_mod(whole_beat)
}

// A blow slows its own overtone by its easing, and leaves the others alone.
pub proof fn each_blow_slows_one_beat(blows: [Blow], struck: Size, overtone: Overtone) {
  require struck < blows.size

  spec slowed = beat(blows, struck, overtone) - beat(blows, struck + 1, overtone)
  claim slowed == if overtone == blows[struck].overtone { blows[struck].easing } else { 0 }

  // The smith never speeds the face up, and when he works alone it never stops early.
  claim if not blows[struck].is_visitors() { slowed >= 0 }
  claim if blows[struck..].all(blow => not blow.is_visitors()) {
    beat(blows, struck, blows[struck].overtone) > 0
  }
}

// While the smith keeps time, each of his blows takes up the beat where the one before left it.
pub proof fn never_jumps_between_blows(blows: [Blow], struck: Size, overtone: Overtone) {
  require struck < blows.size, not blows[struck].is_visitors()
  claim phase(blows, struck, overtone, ms_per_blow) == phase(blows, struck + 1, overtone, 0)
}

pub proof fn is_still_after_the_last_blow(blows: [Blow], overtone: Overtone, rung_ms: Size) {
  claim beat(blows, blows.size, overtone) == 0
  claim phase(blows, blows.size, overtone, rung_ms) == 0
}

// How an overtone rings before a blow depends only on that blow, and on how it rings after it.
pub proof fn counts_back(blows: [Blow], struck: Size, overtone: Overtone) {
  require struck < blows.size

  spec speed = beat(blows, struck, overtone)
  claim speed == beat(blows, struck + 1, overtone) + easing_of(blows[struck], overtone)
  claim exact_phase(blows, struck, overtone, 0) == match blows[struck].hand {
    :smith =>
      (exact_phase(blows, struck + 1, overtone, 0) - speed * ms_per_blow).floor_mod(whole_beat)
    :visitor(phases_before) => phases_before[Int(overtone)]
  }
}
