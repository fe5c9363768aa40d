// Where a seed's mould leaves flaws in the bronze.
//
// This is the only file that knows anything about faces. It draws nothing: it puts thin and thick
// spots where they're likely to shake a face loose, and the disc's waves do the rest.
import math { pi, tau }
import random { Rng }
import ./disc { Flaw }
import ./overtone { Overtone }
import ./point { Point }

// An overtone's two tones catch on slightly different flaws when they swing together than when they
// swing against each other.
pub table Swing | slip: F64 {
  together      | 0.0
  against       | 1.0
}

pub type Mould { seed: Int, knot: Point, slant: F64, seam_height: F64, glance: Point }

pub fn Mould.new(seed: Int) -> Mould {
  var rng = random.new(seed)
  Mould {
    seed,
    knot: Point { x: between(edit rng, 0.29, 0.42), y: between(edit rng, 0.08, 0.24) },
    slant: between(edit rng, -0.3, 0.6),
    seam_height: between(edit rng, -0.58, -0.48),
    glance: Point.polar(0.05, between(edit rng, 0.0, pi)),
  }
}

pub fn Mould.knot_at(self, swing: Swing) -> Point {
  if swing == :together { @knot } else { @knot.plus(@glance) }
}

// Each is about 1. Where the bronze is coarse the waves are longer, where it's springy they ripple
// further from their flaws, and where it's loose they swing wider.
pub data Temper { coarseness: F64, springiness: F64, looseness: F64 }

pub fn Mould.temper(self, overtone: Overtone) -> Temper {
  // The eyes and the lids ring in the same patch of bronze.
  var rng = random.stream(@seed, 50 + Int(if overtone == :lids { Overtone.eyes } else { overtone }))
  Temper {
    coarseness: between(edit rng, 0.92, 1.22),
    springiness: between(edit rng, 0.85, 1.25),
    looseness: between(edit rng, 0.85, 1.12),
  }
}

pub fn Mould.flaws(self, overtone: Overtone, swing: Swing) -> List<Flaw> {
  // Both swings draw the same numbers, so they differ only by the slip.
  var rng = random.stream(@seed, 1 + Int(overtone))
  slip = swing.slip
  match overtone {
    :cheeks => nicks(edit rng, slip)
    :mouth => low_seam(edit rng, @seam_height, slip)
    :eyes => puckers(@knot_at(swing), @slant)
    :lids => puckers(@knot_at(swing), @slant + pi / 4.0 + 0.2 * slip)
    :nose => bubbles(edit rng, (@knot.y + @seam_height) / 2.0 + 0.05 * slip)
    :brows => high_seam(edit rng, @knot, slip)
    :lace => pores(edit rng, slip)
  }
}

fn nicks(edit rng: Rng, slip: F64) -> List<Flaw> {
  low = Point.polar(1.0, between(edit rng, 1.5, 2.5) - 0.2 * slip)
  high = Point.polar(1.0, between(edit rng, 0.0, 1.2) + 0.15 * slip)
  [Flaw { at: low, weight: 1.0 }, Flaw { at: high, weight: between(edit rng, 0.3, 1.4) }]
}

fn low_seam(edit rng: Rng, height: F64, slip: F64) -> List<Flaw> {
  width = between(edit rng, 0.14, 0.44) * (1.0 - 0.25 * slip)
  curl = between(edit rng, -0.12, 0.19) * (1.0 - 1.5 * slip)
  middle = height - 0.08 * slip
  seam(Point { x: 0.0, y: middle }, Point { x: width, y: middle + curl }, -curl / 4.0)
}

fn high_seam(edit rng: Rng, knot: Point, slip: F64) -> List<Flaw> {
  inner = Point { x: 0.12, y: knot.y + between(edit rng, 0.2, 0.36) + 0.06 * slip }
  outer = Point { x: knot.x + 0.22, y: knot.y + between(edit rng, 0.26, 0.46) - 0.05 * slip }
  seam(inner, outer, between(edit rng, 0.0, 0.09))
}

// A row of thin spots, which is `bow` higher in the middle than a straight one would be.
fn seam(from: Point, to: Point, bow: F64) -> List<Flaw> {
  List.filled_by(6, index => {
    along = (F64(index) + 0.5) / 6.0
    x = from.x + (to.x - from.x) * along
    y = from.y + (to.y - from.y) * along + 4.0 * bow * along * (1.0 - along)
    Flaw { at: Point { x, y }, weight: 1.0 }
  })
}

// Bronze puckers as it shrinks round a knot, thin and thick by turns.
fn puckers(knot: Point, slant: F64) -> List<Flaw> {
  List.filled_by(4, index => {
    at = knot.plus(Point.polar(0.06, F64(index) * tau / 4.0 - slant))
    Flaw { at, weight: if index % 2 == 0 { 1.0 } else { -1.0 } }
  })
}

fn bubbles(edit rng: Rng, height: F64) -> List<Flaw> {
  y = height + between(edit rng, -0.01, 0.04)
  beside = Flaw { at: Point { x: between(edit rng, 0.05, 0.14), y }, weight: 1.0 }
  [beside, Flaw { at: Point { x: 0.0, y }, weight: between(edit rng, -0.7, 0.5) }]
}

fn pores(edit rng: Rng, slip: F64) -> List<Flaw> {
  var found = List<Flaw>()
  for _ in 0..30 {
    radius = between(edit rng, 0.5, 0.95) + 0.02 * slip
    angle = between(edit rng, 0.0, pi) + 0.03 * slip
    found.push(Flaw { at: Point.polar(radius, angle), weight: between(edit rng, -1.0, 1.0) })
  }

  found
}

fn between(edit rng: Rng, low: F64, high: F64) -> F64 { low + (high - low) * rng.float() }
