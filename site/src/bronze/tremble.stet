// How hard each place on the gong trembles.
//
// Two tones that swing a place by a and b, and are a phase p apart, together swing it by the root
// of a² + b² + 2ab cos p. Different overtones are too far apart to beat, so their squares just add
// up. The phases are the only way that time gets in.
import math { tau }
import ./casting { Pair }
import ./overtone { Overtone }
import ./point { Point }
import ./shape { Probe }
import ./tuning { Phase, whole_beat }

// Which overtones are left to ring.
pub type Mix = all | only(Overtone) | without(Overtone)

pub fn Mix.has(self, overtone: Overtone) -> Bool {
  match self {
    :all => true
    :only(chosen) => overtone == chosen
    :without(chosen) => overtone != chosen
  }
}

pub fn Mix.chosen(self) -> Overtone? {
  match self {
    :all => none
    :only(chosen) | :without(chosen) => chosen
  }
}

// An overtone that rings alone gets more of the stroke's energy, which brings out its ripples.
fn Mix.energy(self) -> F64 {
  if self is :only(_) { 9.0 } else { 1.0 }
}

// One overtone at each place. `steady` is a² + b², and `beating` is 2ab.
type Layer { steady: List<F64>, beating: List<F64> }

fn Layer.new(pair: Pair, probes: [Probe]) -> Layer {
  var steady = List.filled(probes.size, 0.0), beating = List.filled(probes.size, 0.0)
  for place, probe in probes {
    (a, b) = pair.swings(probe)
    steady[place] = a * a + b * b
    beating[place] = 2.0 * a * b
  }

  Layer { steady, beating }
}

// The gong's vibration at a list of places.
pub type Vibration { pub readonly place_count: Size, layers: List<Layer> }

pub fn Vibration.new(pairs: [Pair], places: [Point]) -> Vibration {
  probes = places.map(place => Probe(place))
  Vibration { place_count: places.size, layers: pairs.map(pair => Layer(pair, probes)) }
}

// How hard a place trembles, from 0 for dead still.
pub type Tremble = u8

// `phases` has one for each overtone.
pub fn Vibration.trembles(self, mix: Mix, phases: [Phase]) -> List<Tremble> {
  claim result.size == @place_count

  var energies = List.filled(@place_count, 0.0)
  for overtone in Overtone.all {
    if not mix.has(overtone) { continue }
    layer = @layers[Int(overtone)]
    agreement = (tau * F64(phases[Int(overtone)]) / F64(whole_beat)).cos()
    for place in 0..@place_count {
      energies[place] += layer.steady[place] + layer.beating[place] * agreement
    }
  }

  stroke = mix.energy()
  energies.map(energy => graded(energy * stroke))
}

// A gentle swing is graded in proportion, and the wildest are squeezed in below 256.
fn graded(energy: F64) -> Tremble {
  u8((256.0 * (energy / (energy + 0.5)).sqrt()).to_int_clamped(0, 255))
}
