// One blow of the smith's hammer.
import ./overtone { Overtone }
import ./point { Spot }

// A percentage of the smith's full swing.
pub type Force = Int where 1 <= it <= 100

// How much a blow slows a beat, in millihertz. No blow is wasted.
pub type Easing = Int where 1 <= it <= 1_000

// A blow lands where it flattens the sharp tone of one overtone.
pub data Blow { at: Spot, force: Force, overtone: Overtone, easing: Easing }
