// The smith, who listens to a casting and decides where to hit it.
import math { pi }
import random { Rng }
import ./blow { Blow }
import ./casting { Pair }
import ./overtone { Overtone }
import ./point { Point }
import ./shape { Probe }
import ./tuning { beat }

const round_count = 26

// How many blows he lands when he works alone.
pub const own_plan_length = 364

// When he plans afresh, each blow mends this many millihertz, or else all that's left.
const fresh_easing = 25

// In each round every overtone gets two blows, one on each side to keep the gong even.
pub fn plan_blows(pairs: [Pair], seed: Int) -> List<Blow> {
  claim result.size == own_plan_length
  claim every blow in result { not blow.is_visitors() }

  var rng = random.stream(seed, 100)
  courses = Overtone.all.map(overtone => plan_course(overtone, pairs[Int(overtone)], edit rng))
  var blows = List<Blow>()
  for round in 0..round_count {
    for course in courses {
      invariant every blow in blows { not blow.is_visitors() }

      blows.push(course[round])
      blows.push(Blow { ..course[round], at: course[round].at.mirrored() })
    }
  }

  blows
}

// One overtone's blows on the right side, which get lighter as it comes into tune. They mend half
// of its sourness, and share that out by their force and their leverage.
fn plan_course(overtone: Overtone, pair: Pair, edit rng: Rng) -> List<Blow> {
  claim every blow in result { not blow.is_visitors() }

  sourness = F64(rng.between(700, 1_700))
  places = List.filled_by(round_count, _ => choose_place(pair, edit rng))
  forces = List.filled_by(round_count, round => 90 - 3 * round + rng.between(-8, 8))
  effects = List.filled_by(round_count, round => F64(forces[round]) * places[round].1)
  List.filled_by(round_count, round => Blow {
    at: places[round].0.spot(),
    force: forces[round],
    overtone,
    easing: (sourness / 2.0 * effects[round] / effects.sum()).round().to_int_clamped(1, 1_000),
  })
}

// The blows that tune a gong which has these beats after `struck` blows, one for each overtone.
pub fn plan_afresh(pairs: [Pair], seed: Int, struck: Size, beats: [Size; 7]) -> List<Blow> {
  claim every blow in result { not blow.is_visitors() }
  claim every overtone: Overtone { beat(result, 0, overtone) == beats[Int(overtone)] }
  claim every overtone: Overtone {
    result.count(blow => blow.overtone == overtone) == beats[Int(overtone)].ceil_div(25)
  }

  // Each plan on a strip has places of its own, or he would keep deepening the same dents.
  var rng = random.stream(seed, 100 + struck)
  var left = beats, blows = List<Blow>()
  while most_overdue(beats, left) is some(overtone) {
    invariant every other: Overtone {
      beat(blows, 0, other) + left[Int(other)] == beats[Int(other)]
    }

    invariant every other: Overtone {
      blows.count(blow => blow.overtone == other) + left[Int(other)].ceil_div(25)
        == beats[Int(other)].ceil_div(25)
    }

    sourness = left[Int(overtone)]
    place = choose_place(pairs[Int(overtone)], edit rng).0.spot()

    // As before, he changes sides to keep the gong even, and taps more lightly toward the end.
    at = if sourness.ceil_div(fresh_easing) % 2 == 0 { place } else { place.mirrored() }
    easing = min(sourness, fresh_easing)
    blows.push(Blow { at, force: min(15 + sourness / 16, 90), overtone, easing })
    left[Int(overtone)] -= easing
  }

  blows
}

// An overtone's blows share the plan out equally, and each is due in the middle of its own part.
fn most_overdue(beats: [Size; 7], left: [Size; 7]) -> Overtone? {
  Overtone.all.filter(overtone => left[Int(overtone)] > 0).max_by(overtone => {
    to_come = F64(left[Int(overtone)].ceil_div(fresh_easing))
    (to_come - 0.5) / F64(beats[Int(overtone)].ceil_div(fresh_easing))
  })
}

// Thinning the bronze flattens whichever tone bends it most. So the smith tries a few places, and
// takes the one where the sharp tone has the largest share of the bending, which is its leverage.
fn choose_place(pair: Pair, edit rng: Rng) -> (Point, F64) {
  tried = List.filled_by(3, _ => {
    point = Point.polar(0.94 * rng.float().sqrt(), pi * rng.float())
    (true_swing, sharp_swing) = pair.swings(Probe(point))
    (point, sharp_swing.powi(2) / (sharp_swing.powi(2) + true_swing.powi(2)))
  })

  tried.max_by(place => place.1) else panic("three places were tried")
}
