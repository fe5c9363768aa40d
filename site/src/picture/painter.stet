// Paints the flecks into a picture's pixels. A canvas can't fill a hundred thousand paths in a
// frame, so each is stamped by hand.
import random
import ../bronze/flecks { Fleck, FleckId, fleck_count }
import ../bronze/point { Point, radius_in_microns }
import ../bronze/sieve { Sieve, keeps }
import ../bronze/tremble { Tremble }
import ./camera { Camera }
import ./color { Color, night, palette, shade }
import ./paper { Pixels, Stamp, cut_count }

// Each fleck always has the same cut, and the same tint, where 256 is neither dark nor pale.
const cuts: List<u16> = scatter(1, 0, cut_count - 1)
const tints: List<u16> = scatter(2, 222, 290)

// The list is shorter than the flecks, and is used over and over. Its size is a large prime, so
// that no pattern shows.
const scatter_size = 4_093

fn scatter(seed: Int, low: Int, high: Int) -> List<u16> {
  var rng = random.new(seed)
  List.filled_by(scatter_size, _ => u16(rng.between(low, high)))
}

pub fn cut_of(id: FleckId) -> Int { cuts[id % scatter_size] }

// What lights the flecks. There's a tremble for each pair of twins, and the heat is from 0 to 1.
pub data Light { sieve: Sieve, trembles: [Tremble], trembles_above: [Tremble], heat: F64 }

// The flecks run from the middle outward, so each run of this many is a ring, which cools as one.
const ring_size = 2_500

pub type Painter { pub readonly camera: Camera, width: Pixels, height: Pixels, stamps: List<Stamp> }

pub fn Painter.new(camera: Camera) -> Painter {
  Painter {
    camera,
    width: camera.width.to_int_clamped(0, 16_384),
    height: camera.height.to_int_clamped(0, 16_384),
    stamps: List.filled_by(cut_count, cut => Stamp(cut, camera.radius())),
  }
}

// `pixels` has four bytes for each pixel: red, green, blue and opacity.
pub fn Painter.paint(self, edit pixels: [u8], flecks: [Fleck], light: Light) {
  clear(edit pixels)
  palettes = ring_palettes(light.heat)

  // The sieved flecks go down first, so that the mask lies on top of them.
  @paint_layer(edit pixels, flecks, light, palettes, is_mask: false)
  @paint_layer(edit pixels, flecks, light, palettes, is_mask: true)
}

fn clear(edit pixels: [u8]) {
  for at in 0..pixels.size by 4 {
    pixels[at] = night.red
    pixels[at + 1] = night.green
    pixels[at + 2] = night.blue
    pixels[at + 3] = 255
  }
}

// The rim cools first.
fn ring_palettes(heat: F64) -> List<List<Color>> {
  ring_count = fleck_count / ring_size
  List.filled_by(ring_count, ring => palette(heat.pow(0.8 + 2.2 * F64(ring) / F64(ring_count))))
}

fn Painter.paint_layer(
  self,
  edit pixels: [u8],
  flecks: [Fleck],
  light: Light,
  palettes: [List<Color>],
  is_mask: Bool,
) {
  (middle_x, middle_y) = @camera.pixel_of(Point { x: 0.0, y: 0.0 })
  per_micron = @camera.radius() / F64(radius_in_microns)
  side = F64(@stamps[0].side)
  for id in 0..fleck_count {
    tremble = light.trembles[id / 2]
    if keeps(light.sieve, tremble) != is_mask { continue }
    fleck = flecks[id]
    left = middle_x + (F64(fleck.home.x) + F64(fleck.across)) * per_micron - side / 2.0
    top = middle_y - (F64(fleck.home.y) + F64(fleck.up)) * per_micron - side / 2.0
    if not (-side < left < @camera.width and -side < top < @camera.height) { continue }

    // The lower wall of a dent, which was pushed down, faces the light.
    tint = Int(tints[id % scatter_size]) - fleck.up.clamp(-1_600, 1_600) / 40
    level = min(Int(shade(light.sieve, tremble, light.trembles_above[id / 2])) * tint / 256, 255)
    @stamp(
      edit pixels,
      @stamps[cut_of(id)],
      nearest(left),
      nearest(top),
      palettes[id / ring_size][level],
    )
  }
}

type Offset = Int where -16_384 <= it <= 16_384

fn nearest(pixel: F64) -> Offset { (pixel + 0.5).floor().to_int_clamped(-16_384, 16_384) }

fn Painter.stamp(self, edit pixels: [u8], stamp: Stamp, left: Offset, top: Offset, color: Color) {
  (first, last) = (max(left, 0), min(left + stamp.side, @width))
  for y in max(top, 0)..min(top + stamp.side, @height) {
    for x in first..last {
      from = (y - top) * stamp.side + x - left
      beneath = Int(stamp.beneath[from])
      if beneath == 256 { continue }
      paper = Int(stamp.paper[from])
      at = 4 * (y * @width + x)
      pixels[at] = u8.wrap((pixels[at] * beneath + color.red * paper) >> 8)
      pixels[at + 1] = u8.wrap((pixels[at + 1] * beneath + color.green * paper) >> 8)
      pixels[at + 2] = u8.wrap((pixels[at + 2] * beneath + color.blue * paper) >> 8)
    }
  }
}
