import random
import ./casting { cast }
import ./instant { Instant }
import ./point { Point }
import ./shape { Probe }
import ./tuning { sourest }

const middle = Spot { x: 0, y: 0 }

fn beats_at(blows: [Blow], struck: Size) -> List<Int> {
  Overtone.all.map(overtone => beat(blows, struck, overtone))
}

// The rule in hertz, as the owner worded it.
fn plainly_struck(hertz: F64, pair: Pair, at: Spot) -> F64 {
  (t, s) = pair.swings(Probe(at.point()))
  slowing = ((s * s / (s * s + t * t) - 0.5) / 0.001).round() * 0.001
  if hertz == 0.0 { slowing.abs() } else { min(max(hertz - slowing, 0.0), 3.0) }
}

test "wherever and whenever a visitor strikes, one beat changes, and nothing before it does" {
  set_time_limit(120s)
  seed = each(1, 7, 9_999)
  pairs = cast(seed)
  var rng = random.new(seed)
  var strip = Strip(pairs, seed), struck = 0
  for _ in 0..50 {
    was = copy strip.blows
    struck = [struck, struck, struck, was.size, rng.below(was.size)][rng.below(5)]
    at = Point.polar(rng.float(), 6.3 * rng.float()).spot()
    index = rng.below(7)
    strip = strip.with_blow(struck, at, Overtone.all[index], pairs, seed) else panic("under 60")

    var beats = beats_at(was, struck)
    hertz = plainly_struck(F64(beats[index]) / 1_000.0, pairs[index], at)
    beats[index] = (1_000.0 * hertz).round().to_int_clamped()
    expect beats_at(strip.blows, struck + 1) == beats
    expect strip.blows.size == struck + 1 + beats.sum(speed => (speed + 24) / 25)
    expect strip.blows[..struck] == was[..struck]
    for earlier in [0, rng.below(struck + 1), struck] {
      then = Instant { struck: earlier, rung_ms: rng.below(5_000) }
      expect beats_at(strip.blows, earlier) == beats_at(was, earlier)
      expect then.phases(strip.blows) == then.phases(was)
    }

    struck += 1
  }
}

test "a beat stops at 3 Hz, and a 61st blow is refused unless it replaces one" {
  pairs = cast(311)
  var strip = Strip(pairs, 311)
  for struck in 0..60 {
    overtone = sourest(strip.blows, struck)
    strip = strip.with_blow(struck, middle, overtone, pairs, 311) else panic("60 are allowed")
  }

  expect strip.blows[..60].map(blow => Int(blow.easing))
    == [-374, -374, -374, -308] + List.filled(56, 0)
  expect strip.blows.size == 449
  for struck in [0, 59, 60, 61, 449] {
    expect (strip.with_blow(struck, middle, :lids, pairs, 311) is none) == (struck >= 60)
  }
}
