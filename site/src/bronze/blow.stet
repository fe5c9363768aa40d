// One blow of the smith's hammer.
import ./overtone { Overtone }
import ./point { Microns, Spot }

// A percentage of the smith's full swing.
pub type Force = Int where 1 <= it <= 100

// How much a blow slows a beat, in millihertz. No blow is wasted.
pub type Easing = Int where 1 <= it <= 1_000

// A blow lands where it flattens the sharp tone of one overtone.
pub data Blow { at: Spot, force: Force, overtone: Overtone, easing: Easing }

// The radius of the dent.
pub fn Blow.reach(self) -> Microns { 36_000 + 240 * @force }

// How far this blow moves the fleck that was poured at `home`, across and up, in microns. The
// bronze spreads away from the hammer, less and less toward the edge of the dent.
pub fn Blow.push(self, home: Spot) -> (Int, Int) {
  // Nothing outside the dent moves, and nothing is drawn toward the hammer.
  spec x = home.x - @at.x
  spec y = home.y - @at.y
  claim if x * x + y * y >= @reach() * @reach() { result == (0, 0) }
  claim result.0 * x >= 0 and result.1 * y >= 0

  (across, up, reach) = (home.x - @at.x, home.y - @at.y, @reach())
  room = reach * reach - across * across - up * up
  if room <= 0 { return (0, 0) }
  stretch = room * 1_000 / (reach * reach) * @force
  (across * stretch / 2_500_000, up * stretch / 2_500_000)
}
