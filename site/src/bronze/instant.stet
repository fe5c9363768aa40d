// A moment in the making of the gong. With the seed, the blows and the controls, it decides the
// whole picture.
import ./blow { Blow }
import ./overtone { Overtone }
import ./tuning { Phase, beat, exact_phase, ms_per_blow, phase, whole_beat }

const cooling_ms = 6_000

// `struck` blows have landed, and the gong has rung for `rung_ms` since the latest, or since it was
// poured. It holds nothing about how we got here, so that a blow looks the same each time.
pub data Instant { struck: Size, rung_ms: Size = 0 }

pub const poured = Instant { struck: 0 }

// From 1 as it's poured, to 0 once it has cooled or been struck.
pub fn Instant.heat(self) -> F64 {
  if @struck > 0 { return 0.0 }
  F64(max(cooling_ms - @rung_ms, 0)) / F64(cooling_ms)
}

// How far through its beat each overtone is.
pub fn Instant.phases(self, blows: [Blow]) -> List<Phase> {
  require @struck <= blows.size
  claim result.size == 7
  claim every overtone: Overtone {
    result[Int(overtone)] == phase(blows, @struck, overtone, @rung_ms)
  }

  Overtone.all.map(overtone => phase(blows, @struck, overtone, @rung_ms))
}

// Time passes while the smith rests.
pub fn Instant.ring(edit self, ms: Size) {
  claim @struck == old @struck and @rung_ms == old @rung_ms + ms

  @rung_ms += ms
}

// The smith takes up his hammer, and lands the next blow at once, or the first if there's none.
pub fn Instant.take_up_hammer(edit self, strip_length: Size) {
  require @struck <= strip_length, strip_length > 0
  claim @struck == old @struck % strip_length + 1 and @rung_ms == 0

  // The hammer chills a hot gong, and never heats a cold one.
  claim @heat() == 0.0

  self = Instant { struck: if @struck == strip_length { 1 } else { @struck + 1 } }
}

// Time passes while the smith works.
pub fn Instant.hammer(edit self, ms: Size, strip_length: Size) {
  require @struck <= strip_length

  // A rest isn't made up for by a burst of blows.
  claim if old @rung_ms < ms_per_blow { 0 <= @struck - old @struck <= ms.ceil_div(100) }

  // No time is lost between blows, however the frames fall.
  claim @struck * ms_per_blow + @rung_ms == old @struck * ms_per_blow + old @rung_ms + ms
  claim @struck == strip_length or @rung_ms < ms_per_blow

  rung_ms = @rung_ms + ms
  landed = min(rung_ms / ms_per_blow, strip_length - @struck)
  self = Instant { struck: @struck + landed, rung_ms: rung_ms - landed * ms_per_blow }
}

// Nothing calls the next three functions. Each takes a step that the page takes, and proves what it
// does to the phases.

// Whether an overtone's phase is `gained` further on at `to` than at `from`.
spec fn gains(from: [Phase], to: [Phase], overtone: Overtone, gained: Int) -> Bool {
  from.size == to.size == 7
    and to[Int(overtone)] == (from[Int(overtone)] + gained).floor_mod(whole_beat)
}

// While the smith rests, each overtone moves at just its beat.
pub fn rests_in_time(
  edit now: Instant,
  blows: [Blow],
  overtone: Overtone,
  ms: Size,
) -> ProofOnly<Bool> {
  require now.struck <= blows.size
  claim result

  (before, speed) = (now.phases(blows), beat(blows, now.struck, overtone))
  now.ring(ms)
  after = now.phases(blows)
  proof_only(gains(before, after, overtone, speed * ms))
}

// So it does in each millisecond of his work, even one in which a blow lands, unless that's a
// visitor's. A longer frame ends where its milliseconds would, since `hammer` loses no time.
pub fn works_in_time(edit now: Instant, blows: [Blow], overtone: Overtone) -> ProofOnly<Bool> {
  require now.struck <= blows.size, now.struck == blows.size or now.rung_ms < ms_per_blow
  require now.rung_ms != 99 or now.struck == blows.size or not blows[now.struck].is_visitors()
  claim result

  (before, speed) = (now.phases(blows), beat(blows, now.struck, overtone))

  spec due = exact_phase(blows, now.struck, overtone, now.rung_ms + 1)
  prove due == (before[Int(overtone)] + speed).floor_mod(whole_beat)

  now.hammer(1, blows.size)
  prove exact_phase(blows, now.struck, overtone, now.rung_ms) == due
  after = now.phases(blows)
  proof_only(gains(before, after, overtone, speed))
}

// A blow has to look the same however long the smith rested before it. So here the phases do jump:
// they lose what was rung, and gain the 100 ms that come before each of his blows.
pub fn drops_the_rest(edit now: Instant, blows: [Blow], overtone: Overtone) -> ProofOnly<Bool> {
  require now.struck < blows.size, not blows[now.struck].is_visitors()
  claim result

  (before, speed) = (now.phases(blows), beat(blows, now.struck, overtone))
  now.take_up_hammer(blows.size)
  after = now.phases(blows)
  proof_only(gains(before, after, overtone, speed * (100 - old now.rung_ms)))
}

test "the smith lands a blow every 100 ms, and stops at the last" {
  var instant = Instant { struck: 360 }
  instant.hammer(250, 364)
  expect instant == Instant { struck: 362, rung_ms: 50 }
  instant.hammer(1_000, 364)
  expect instant == Instant { struck: 364, rung_ms: 850 }
}
