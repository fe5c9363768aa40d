// How a disc with a free rim vibrates.
//
// A flawless disc rings in its modes, J(order, wavenumber * radius) * cos(order * angle). A cast
// one has thin and thick spots, which tie the modes of about the same pitch together into one tone.
// Each mode joins in as strongly as it swings at those spots.
import ./bessel { Bessel, largest_argument }
import ./point { Point }
import ./shape { Shape, ring_gaps }

// A thin spot, or a thick one if its weight is negative. The mould has two matching halves, so each
// flaw has a twin across the middle, and only the modes that are mirrored in the same way join in.
pub data Flaw { at: Point, weight: F64 }

// The wavenumbers that a tone draws on, as a bell curve.
pub data Band { middle: F64, spread: F64 }

// `scale` gives every mode the same energy.
type Mode { order: Int, wavenumber: F64, scale: F64 }

pub type Disc { bessel: Bessel, modes: List<Mode> }

pub fn Disc.new() -> Disc {
  bessel = Bessel()
  var modes = List<Mode>()
  for order in 0..largest_argument {
    // The rim is free, so a wave fits the disc if it has a crest or a trough there.
    for wavenumber in bessel.turning_points(order) {
      share = if order == 0 { 2.0 } else { 1.0 - (F64(order) / wavenumber).powi(2) }
      scale = 1.0 / (share.sqrt() * bessel.at(order, wavenumber).abs())
      modes.push(Mode { order, wavenumber, scale })
    }
  }

  Disc { bessel, modes }
}

// The tone that these flaws make of a band. `knot` is a grain of slag that's too heavy to move.
pub fn Disc.tone(self, band: Band, flaws: [Flaw], knot: Point, loudness: F64) -> Shape {
  var profiles = List.filled(largest_argument, List.filled(ring_gaps + 1, 0.0))
  for index, strength in @pinned_mixture(band, flaws, knot) {
    mode = @modes[index]
    for ring in 0..=ring_gaps {
      profiles[mode.order][ring] += strength * @profile(mode, F64(ring) / F64(ring_gaps))
    }
  }

  Shape(profiles, loudness)
}

// The knot pushes back just hard enough to stay where it is.
fn Disc.pinned_mixture(self, band: Band, flaws: [Flaw], knot: Point) -> List<F64> {
  free = @mixture(band, flaws)
  push_back = @mixture(band, [Flaw { at: knot, weight: 1.0 }])
  needed = @mixed_swing(free, knot) / @mixed_swing(push_back, knot)
  List.filled_by(@modes.size, index => free[index] - needed * push_back[index])
}

// How strongly each mode joins in.
fn Disc.mixture(self, band: Band, flaws: [Flaw]) -> List<F64> {
  @modes.map(mode => {
    off_pitch = (mode.wavenumber - band.middle) / band.spread
    (-off_pitch * off_pitch / 2.0).exp() * flaws.sum(flaw => flaw.weight * @swing(mode, flaw.at))
  })
}

fn Disc.mixed_swing(self, mixture: [F64], point: Point) -> F64 {
  var total = 0.0
  for index, mode in @modes { total += mixture[index] * @swing(mode, point) }
  total
}

fn Disc.swing(self, mode: Mode, point: Point) -> F64 {
  @profile(mode, min(point.radius(), 1.0)) * (F64(mode.order) * point.angle_from_top()).cos()
}

fn Disc.profile(self, mode: Mode, radius: F64) -> F64 {
  mode.scale * @bessel.at(mode.order, mode.wavenumber * radius)
}
