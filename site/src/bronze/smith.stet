// The smith, who listens to a casting and decides where to hit it.
import math { pi }
import random { Rng }
import ./blow { Blow, Force }
import ./casting { Pair }
import ./overtone { Overtone }
import ./point { Point }
import ./shape { Probe }

const round_count = 26
pub const blow_count = 364

// In each round every overtone gets two blows, one on each side to keep the gong even. The rounds
// get lighter as the gong comes into tune.
pub fn plan_blows(pairs: [Pair], seed: Int) -> List<Blow> {
  claim result.size == blow_count

  var rng = random.stream(seed, 100)
  sourness = Overtone.all.map(_ => 0.25 + 0.5 * rng.float())
  var blows = List<Blow>()
  for round in 0..round_count {
    for overtone in Overtone.all {
      (point, leverage) = choose_place(pairs[Int(overtone)], edit rng)
      force: Force = 90 - 3 * round + rng.between(-8, 8)
      easing = (F64(force) * leverage * sourness[Int(overtone)]).to_int_clamped(1, 1_000)
      blow = Blow { at: point.spot(), force, overtone, easing }
      blows.push(blow)
      blows.push(Blow { ..blow, at: blow.at.mirrored() })
    }
  }

  blows
}

// Thinning the bronze flattens whichever tone bends it most. So the smith tries a few places, and
// takes the one where the sharp tone has the largest share of the bending, which is its leverage.
fn choose_place(pair: Pair, edit rng: Rng) -> (Point, F64) {
  tried = List.filled_by(3, _ => {
    point = Point.polar(0.94 * rng.float().sqrt(), pi * rng.float())
    (true_swing, sharp_swing) = pair.swings(Probe(point))
    (point, sharp_swing.powi(2) / (sharp_swing.powi(2) + true_swing.powi(2)))
  })

  tried.max_by(place => place.1) else panic("three places were tried")
}
