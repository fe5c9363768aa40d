import ./point { Point }
import ./sieve { keeps }
import ./tremble { Vibration }

test "no overtone moves the knot while its tones swing together" {
  seed = each(1, 2, 9_999)
  knot = Probe(Mould(seed).knot_at(:together))
  for pair in cast(seed) {
    (true_swing, sharp_swing) = pair.swings(knot)
    expect (true_swing + sharp_swing).abs() < 0.01
  }
}

test "a tuned gong has pupils, with a hole all round each, and a mouth" {
  seed = 1 + 417 * each(0..24)
  knot = Mould(seed).knot_at(:together)
  round_knot = List.filled_by(12, hour => knot.plus(Point.polar(0.09, F64(hour) * 0.5236)))
  lips = Mould(seed).flaws(:mouth, :together).map(flaw => flaw.at)
  trembles = Vibration(cast(seed), [knot] + round_knot + lips).trembles(:all, [0; 7])
  expect trembles.map(tremble => keeps(67, tremble)) == [true] + List.filled(18, false)
}
