import ./casting { cast }
import ./smith { plan_blows }
import ./tuning { phase, tones }

const places: List<Point> = [
  Point { x: 0.05, y: -0.55 },
  Point { x: 0.2, y: -0.7 },
  Point { x: 0.45, y: 0.2 },
  Point { x: 0.3, y: 0.55 },
  Point { x: 0.8, y: -0.4 },
]

// This shares no formula for beats with the code. It plays all fourteen tones as sine waves, each
// at its own frequency, and measures how far they move a place in one cycle of the fundamental.
test "the tremble is what playing the tones themselves gives" {
  pairs = cast(3)
  blows = plan_blows(pairs, 3)
  vibration = Vibration(pairs, places)
  for (struck, rung_ms) in [(0, 0), (0, 300), (0, 7_450), (200, 1_900), (364, 5_000)] {
    trembles = vibration.trembles(:all, Overtone.all.map(it => phase(blows, struck, it, rung_ms)))
    for index, place in places {
      var squares = 0.0
      for sample in -100..100 {
        seconds = F64(rung_ms) / 1_000.0 + F64(sample) / 200.0 / 55.0
        height = Overtone.all.sum(overtone => {
          (a, b) = pairs[Int(overtone)].swings(Probe(place))
          (low, high) = tones(blows, struck, overtone)
          head_start = F64(phase(blows, struck, overtone, 0)) / 1e6
          a * (tau * F64(low) / 1e3 * seconds).sin()
            + b * (tau * (F64(high) / 1e3 * seconds + head_start)).sin()
        })

        squares += height * height
      }

      // A sine wave's mean square is half the square of its swing.
      expect (Int(trembles[index]) - graded(2.0 * squares / 200.0)).abs() <= 1
    }
  }
}

test "an overtone that's left out has no say" {
  spiral = List.filled_by(100, step => Point.polar(0.01 * F64(step), 2.4 * F64(step)))
  vibration = Vibration(cast(3), places + spiral)
  at_rest: List<Phase> = [0, 0, 0, 0, 0, 0, 0]
  for overtone in Overtone.all {
    it_moved = Overtone.all.map(other => Phase(if other == overtone { 500_000 } else { 0 }))
    others_moved = it_moved.map(moved => Phase(500_000 - moved))
    for (mix, unheard, heard) in [
      (Mix.only(overtone), others_moved, it_moved),
      (Mix.without(overtone), it_moved, others_moved),
    ] {
      expect vibration.trembles(mix, unheard) == vibration.trembles(mix, at_rest)
      expect vibration.trembles(mix, heard) != vibration.trembles(mix, at_rest)
    }
  }
}

test "a wider swing never gets a calmer grade" (a: u16, b: u16) {
  (calm, wild) = (F64(min(a, b)) / 10_000.0, F64(max(a, b)) / 10_000.0)
  expect graded(calm * calm) <= graded(wild * wild)
}

// Rounding can leave two tones that cancel with a little less than no energy.
expect [-1e-18, 0.0, 0.5, 1e9].map(graded) == [0, 0, 181, 255]
