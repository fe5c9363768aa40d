// What a visitor's blow does to the overtone that it works on.
import math { pi }
import ./blow { Force }
import ./casting { Pair }
import ./point { Point, Spot }
import ./shape { Probe }

pub const half_swing: Force = 50

// No blow quickens a beat past this many millihertz.
const fastest_beat = 3_000

// How many millihertz a blow in some place would slow a beat by. In a poor place it's negative.
pub type Worth = Int where -500 <= it <= 500

pub fn worth_of(pair: Pair, at: Spot) -> Worth {
  (true_swing, sharp_swing) = pair.swings(Probe(at.point()))
  worth_of_swings(true_swing, sharp_swing)
}

fn worth_of_swings(true_swing: F64, sharp_swing: F64) -> Worth {
  bending = sharp_swing.powi(2) + true_swing.powi(2)
  share = if bending == 0.0 { 0.5 } else { sharp_swing.powi(2) / bending }
  (1_000.0 * (share - 0.5)).round().to_int() else panic("a share is from 0 to 1")
}

// The best of a spread of places. They're all well clear of the middle and the rim, and on the
// left, away from the zoom buttons.
pub fn good_place(pair: Pair) -> Spot {
  places = List.filled_by(2_000, step => {
    angle = pi * (F64(step) * 0.618_034).floor_mod(1.0)
    Point.polar(0.4 + 0.35 * F64(step) / 2_000.0, -angle).spot()
  })

  places.max_by(place => worth_of(pair, place)) else panic("there are places")
}

pub fn beat_after(beat: Size, worth: Worth) -> Size {
  claim result <= 3_000
  claim if beat == 0 { result == worth.abs() }
  claim if beat > 0 and 0 <= beat - worth <= 3_000 { result == beat - worth }
  claim if 0 < beat <= worth { result == 0 }
  claim if beat - worth > 3_000 { result == 3_000 }

  if beat == 0 { worth.abs() } else { (beat - worth).clamp(0, fastest_beat) }
}

expect worth_of_swings(0.0, 0.0) == 0 and worth_of_swings(0.3, -0.3) == 0
expect worth_of_swings(0.0, -0.1) == 500 and worth_of_swings(0.1, 0.0) == -500

// These shares are 0.96154 and 0.03846.
expect worth_of_swings(1.0, 5.0) == 462 and worth_of_swings(5.0, 1.0) == -462
