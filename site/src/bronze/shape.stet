// The shape of one tone: how far it swings each part of the gong, up or down.
import math { pi }
import ./point { Point }

pub const ring_gaps = 128
const spoke_gaps = 256
const spoke_count = spoke_gaps + 1

// Samples on a web of rings and spokes. The web covers only the right half, and the left half is
// its mirror image.
pub type Shape { samples: List<F64> }

// Adds up `profiles[order][ring] * cos(order * angle)`, and scales the widest swing to `loudness`.
pub fn Shape.new(profiles: [List<F64>], loudness: F64) -> Shape {
  var samples = List.filled((ring_gaps + 1) * spoke_count, 0.0)
  for order, profile in profiles {
    wave = List.filled_by(spoke_count, spoke => (F64(order * spoke) * pi / F64(spoke_gaps)).cos())
    for ring in 0..=ring_gaps {
      height = profile[ring]
      for spoke in 0..spoke_count { samples[ring * spoke_count + spoke] += height * wave[spoke] }
    }
  }

  var widest = 0.0
  for sample in samples { widest = max(widest, sample.abs()) }
  Shape { samples: samples.map(sample => sample * loudness / widest) }
}

// A place on the web, which is worked out once and then looked up in many shapes.
pub type Probe { corner: i32, outward: F64, around: F64 }

pub fn Probe.new(point: Point) -> Probe {
  rings = min(point.radius(), 1.0) * F64(ring_gaps)
  spokes = point.angle_from_top() / pi * F64(spoke_gaps)
  ring = rings.to_int_clamped(0, ring_gaps - 1)
  spoke = spokes.to_int_clamped(0, spoke_gaps - 1)
  Probe {
    corner: i32(ring * spoke_count + spoke),
    outward: rings - F64(ring),
    around: spokes - F64(spoke),
  }
}

pub fn Shape.at(self, probe: Probe) -> F64 {
  inner = @along_ring(probe.corner, probe.around)
  outer = @along_ring(probe.corner + spoke_count, probe.around)
  inner + (outer - inner) * probe.outward
}

fn Shape.along_ring(self, corner: i32, around: F64) -> F64 {
  @samples[corner] + (@samples[corner + 1] - @samples[corner]) * around
}
