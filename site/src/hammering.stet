// The blows on the strip, and those of the visitor's that can be taken back.
import ./bronze/overtone { Overtone }
import ./bronze/point { Spot }
import ./bronze/strip { Strip }
import ./gong

// The visitor struck after `from` blows, which made this strip.
type Strike { from: Size, strip: Strip }

// All that can be taken back, with the latest last. A later one may have replaced it on the strip.
var strikes: List<Strike> = []

live smiths_strip = Strip(gong.pairs, gong.seed)
pub live strip = @strikes.last()?.strip else @smiths_strip
pub live blows = @strip.blows
pub live strip_length = @blows.size
pub live has_visitors_blow = @blows.any(blow => blow.is_visitors())
pub live can_take_back = not @strikes.is_empty()

// Returns false, and changes nothing, if the visitor's arm is tired.
pub fn strike(from: Size, at: Spot, overtone: Overtone) -> Bool {
  replanned = @strip.with_blow(from, at, overtone, gong.pairs, gong.seed) else return false
  @strikes.push(Strike { from, strip: replanned })
  true
}

// Returns the blow that the visitor struck from, or none if there's nothing to take back.
pub fn take_back() -> Size? { @strikes.pop()?.from }

pub fn start_over() { @strikes = [] }
