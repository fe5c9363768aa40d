// A moment in the making of the gong. With the seed and the controls, it decides the whole picture.
import ./smith { blow_count }
import ./tuning { ms_per_blow }

const cooling_ms = 6_000

// How many blows have landed.
pub type Struck = Int where 0 <= it <= blow_count

// The gong has rung for `rung_ms` since the latest blow, or since it was poured. It holds nothing about how we got here, so that a blow looks the same each time.
pub data Instant { struck: Struck, rung_ms: Size = 0 }

pub const poured = Instant { struck: 0 }

// From 1 as it's poured, to 0 once it has cooled or been struck.
pub fn Instant.heat(self) -> F64 {
  if @struck > 0 { return 0.0 }
  F64(max(cooling_ms - @rung_ms, 0)) / F64(cooling_ms)
}

// Time passes while the smith rests.
pub fn Instant.ring(edit self, ms: Size) { @rung_ms += ms }

// Time passes while the smith works.
pub fn Instant.hammer(edit self, ms: Size) {
  // No time is lost between blows, however the frames fall.
  claim @struck * ms_per_blow + @rung_ms == old @struck * ms_per_blow + old @rung_ms + ms
  claim @struck == blow_count or @rung_ms < ms_per_blow

  rung_ms = @rung_ms + ms
  landed = min(rung_ms / ms_per_blow, blow_count - @struck)
  self = Instant { struck: @struck + landed, rung_ms: rung_ms - landed * ms_per_blow }
}

test "the smith lands a blow every 100 ms, and stops at the last" {
  var instant = Instant { struck: 360 }
  instant.hammer(250)
  expect instant == Instant { struck: 362, rung_ms: 50 }
  instant.hammer(1_000)
  expect instant == Instant { struck: 364, rung_ms: 850 }
}
