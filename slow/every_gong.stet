// Pours all 9,999 gongs, and lists any that has no face, that beats too slowly or too fast, or
// that has no good place to chalk.
import parallel
import /site/src/bronze/casting { cast }
import /site/src/bronze/mould { Mould }
import /site/src/bronze/overtone { Overtone }
import /site/src/bronze/point { Point }
import /site/src/bronze/sieve { keeps }
import /site/src/bronze/smith { plan_blows }
import /site/src/bronze/tremble { Vibration }
import /site/src/bronze/tuning { beat }
import /site/src/bronze/visitor { good_place, worth_of }

fn fault_of(seed: Int) -> Text? {
  (pairs, flawed) = (cast(seed), Mould(seed))
  knot = flawed.knot_at(:together)
  round_knot = List.filled_by(12, hour => knot.plus(Point.polar(0.09, F64(hour) * 0.5236)))

  // A wide seam's sixth flaw can lie just past the corner of the mouth, as it does on gong 5872.
  lips = flawed.flaws(:mouth, :together)[..5].map(flaw => flaw.at)
  trembles = Vibration(pairs, [knot] + round_knot + lips).trembles(:all, [0; 7])
  is_kept = trembles.map(tremble => keeps(67, tremble))
  if not is_kept[0] { return "Gong {seed} has no pupils." }
  if is_kept[1..13].has(true) { return "Gong {seed} has no holes round its pupils." }
  if is_kept[13..].has(true) { return "Gong {seed} has no mouth." }

  blows = plan_blows(pairs, seed)
  for overtone in Overtone.all {
    speed = beat(blows, 0, overtone)
    if not 650 < speed < 1_750 { return "Gong {seed} has a beat of {speed} mHz." }
    pair = pairs[Int(overtone)]
    if worth_of(pair, good_place(pair)) <= 450 {
      return "Gong {seed} has no good place for {overtone.label}."
    }
  }

  none
}

fn main() -> u8 {
  seeds = List.filled_by(9_999, index => index + 1)
  faults = parallel.map(seeds, seed => fault_of(seed)).filter_map(fault => fault)
  for fault in faults { Console.print(fault) }
  Console.print("{faults.size} of {seeds.size} gongs are faulty.")
  if faults.is_empty() { 0 } else { 1 }
}
