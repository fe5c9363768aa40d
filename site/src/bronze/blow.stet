// One blow of the hammer.
import ./overtone { Overtone }
import ./point { Microns, Spot }
import ./tuning { Phase }

// A percentage of the smith's full swing.
pub type Force = Int where 1 <= it <= 100

// How much a blow slows a beat, in millihertz. It's negative for one that quickens it.
pub type Easing = Int where -500 <= it <= 1_000

// Phases are counted back from the last blow, and a visitor's blow changes all that come after it.
// So it keeps the phases of the blow that it followed, and the earlier ones count back from those.
pub type Hand = smith | visitor(phases_before: [Phase; 7])

// A blow lands where it moves the sharp tone of one overtone. The smith never wastes one.
pub data Blow { at: Spot, force: Force, overtone: Overtone, easing: Easing, hand: Hand = :smith }
  where easing > 0 or hand is :visitor(_)

pub fn Blow.is_visitors(self) -> Bool { @hand is :visitor(_) }

// The radius of the dent.
pub fn Blow.reach(self) -> Microns { 36_000 + 240 * @force }

// How far this blow moves the fleck that was poured at `home`, across and up, in microns. The
// bronze spreads away from the hammer, less and less toward the edge of the dent.
pub fn Blow.push(self, home: Spot) -> (Int, Int) {
  // Nothing outside the dent moves, and nothing is drawn toward the hammer.
  spec x = home.x - @at.x
  spec y = home.y - @at.y
  claim if x * x + y * y >= @reach() * @reach() { result == (0, 0) }
  claim result.0 * x >= 0 and result.1 * y >= 0

  (across, up, reach) = (home.x - @at.x, home.y - @at.y, @reach())
  room = reach * reach - across * across - up * up
  if room <= 0 { return (0, 0) }
  stretch = room * 1_000 / (reach * reach) * @force
  (across * stretch / 2_500_000, up * stretch / 2_500_000)
}
