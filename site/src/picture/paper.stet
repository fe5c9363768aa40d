// The scraps of paper that the flecks are cut from.
import math { tau }
import random
import ../bronze/point { Point }
import ./camera { Pixels }

pub const cut_count = 48

// The furthest that a corner is from its fleck's middle, in radii of the gong.
pub const fleck_reach = 0.006

// The corners of one of the cuts, clockwise round its middle.
pub fn corners(cut: Int) -> List<Point> {
  var rng = random.new(cut)
  count = if cut % 4 == 0 { 5 } else { 4 }
  turn = tau * rng.float()
  List.filled_by(count, corner => {
    angle = turn + tau * (F64(corner) + 0.55 * rng.float()) / F64(count)
    Point.polar(fleck_reach * (0.72 + 0.28 * rng.float()), angle)
  })
}

// Whether a cut whose middle is at `middle` has paper at `point`.
pub fn covers(cut: Int, middle: Point, point: Point) -> Bool {
  depth_inside(edges(corners(cut)), point.x - middle.x, point.y - middle.y, 1.0) >= 0.0
}

// One pixel takes `paper` of the fleck's color and keeps `beneath` of its own, both out of 256.
pub data Dab { paper: u16, beneath: u16 }

// A cut and its shadow at one size, as a square of pixels.
pub data Stamp { side: Pixels, dabs: List<Dab> }

// `gong_radius` is in pixels.
pub fn Stamp.new(cut: Int, gong_radius: F64) -> Stamp {
  // A cut that shrank any further could fall between the pixels, and its flecks would be lost.
  radius = max(gong_radius, 100.0)
  sides = edges(corners(cut))
  reach = fleck_reach * radius
  lift = 0.12 * reach
  side = (2.4 * reach).to_int_clamped(2, 16_384)

  // From far off, a shadow is thinner than a pixel and would only muddy the color.
  darkest = (0.2 * lift).clamp(0.0, 0.5)
  var fibers = random.new(cut)
  var stamp = Stamp { side, dabs: [] }
  for row in 0..side {
    for column in 0..side {
      (x, y) = (F64(column) - F64(side - 1) / 2.0, F64(side - 1) / 2.0 - F64(row))
      depth = depth_inside(sides, x, y, radius)
      cover = (depth + 0.5).clamp(0.0, 1.0)
      shadow =
        (depth_inside(sides, x - 0.3 * lift, y + 0.7 * lift, radius) / lift + 0.7).clamp(0.0, 1.0)

      // The scissors leave a pale edge, and the face has a faint grain.
      sheen = if depth < 0.25 * lift { 1.0 } else { 1.0 - darkest * (0.2 + 0.08 * fibers.float()) }
      beneath = (1.0 - cover) * (1.0 - darkest * shadow)
      stamp.dabs.push(Dab { paper: out_of_256(cover * sheen), beneath: out_of_256(beneath) })
    }
  }

  stamp
}

// A straight edge, which is `distance` from the fleck's middle in the direction `outward`.
type Edge { outward: Point, distance: F64 }

fn edges(outline: [Point]) -> List<Edge> {
  List.filled_by(outline.size, index => {
    (from, to) = (outline[index], outline[(index + 1) % outline.size])
    length = (to.x - from.x).hypot(to.y - from.y)
    outward = Point { x: (from.y - to.y) / length, y: (to.x - from.x) / length }
    Edge { outward, distance: outward.x * from.x + outward.y * from.y }
  })
}

// How many pixels inside the nearest edge a place is, which is negative if it's outside.
fn depth_inside(sides: [Edge], x: F64, y: F64, radius: F64) -> F64 {
  var depth = F64.infinity()
  for edge in sides {
    depth = min(depth, edge.distance * radius - edge.outward.x * x - edge.outward.y * y)
  }

  depth
}

fn out_of_256(share: F64) -> u16 { u16((256.0 * share).to_int_clamped(0, 256)) }

test "a stamp is paper in the middle and clear all round its border, and never overexposes" {
  stamp = Stamp(each(0..cut_count), 4_000.0)
  (side, last) = (stamp.side, stamp.side - 1)
  expect stamp.dabs[side / 2 * side + side / 2].beneath == 0
  for along in 0..side {
    border = [along, last * side + along, along * side, along * side + last]
    expect border.all(at => stamp.dabs[at].paper == 0)
  }

  expect stamp.dabs.all(dab => dab.paper + dab.beneath <= 256)
}

test "every cut has paper to show, however small the gong is drawn" {
  for radius in 0..=250 {
    for cut in 0..cut_count {
      expect Stamp(cut, F64(radius)).dabs.any(dab => dab.paper >= 32)
    }
  }
}
