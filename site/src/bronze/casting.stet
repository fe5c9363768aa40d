// The fourteen tones that a seed's gong rings with, two for each overtone.
import ./disc { Band, Disc }
import ./mould { Mould, Swing }
import ./overtone { Overtone }
import ./shape { Probe, Shape }

// How wide each overtone's band of modes is, and how far it swings when the gong is struck.
table spread_and_loudness(overtone: Overtone) -> (F64, F64) {
  :cheeks => (4.0, 1.2)
  :mouth  => (11.0, 0.9)
  :eyes   => (8.0, 0.8)
  :lids   => (8.0, 0.66)
  :nose   => (10.0, 0.7)
  :brows  => (8.0, 0.52)
  :lace   => (2.0, 0.66)
}

// An overtone's pair of tones, kept as their sum and their difference.
pub type Pair { together: Shape, against: Shape }

// How far the true tone and the sharp tone each swing this place.
pub fn Pair.swings(self, probe: Probe) -> (F64, F64) {
  (sum, difference) = (@together.at(probe), @against.at(probe))
  ((sum + difference) / 2.0, (sum - difference) / 2.0)
}

// Returns a pair for each overtone, in order.
pub fn cast(seed: Int) -> List<Pair> {
  (disc, mould) = (Disc(), Mould(seed))
  Overtone.all.map(overtone => Pair {
    together: shape_of(disc, mould, overtone, :together),
    against: shape_of(disc, mould, overtone, :against),
  })
}

fn shape_of(disc: Disc, mould: Mould, overtone: Overtone, swing: Swing) -> Shape {
  (spread, loudness) = spread_and_loudness(overtone)
  temper = mould.temper(overtone)

  // A plate's pitch goes as the square of its wavenumber.
  wavenumber = (48.0 * F64(overtone.harmonic)).sqrt()
  band = Band { middle: wavenumber / temper.coarseness, spread: spread / temper.springiness }
  disc.tone(band, mould.flaws(overtone, swing), mould.knot_at(swing), loudness * temper.looseness)
}
