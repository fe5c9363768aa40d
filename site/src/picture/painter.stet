// Paints all the flecks, each with its own cut and color.
import random
import ../bronze/flecks { Fleck, FleckId, fleck_count }
import ../bronze/sieve { Sieve, keeps }
import ../bronze/tremble { Tremble }
import ./camera { Camera }
import ./collage { Collage }
import ./color { Color, Shade, palette, shade }
import ./paper { cut_count }

// Each fleck always has the same cut, and the same tint, where 256 is neither dark nor pale.
const cuts: List<u16> = scatter(1, 0, cut_count - 1)
const tints: List<u16> = scatter(2, 208, 300)

// The list is shorter than the flecks, and is used over and over. Its size is a large prime, so
// that no pattern shows.
const scatter_size = 4_093

fn scatter(seed: Int, low: Int, high: Int) -> List<u16> {
  var rng = random.new(seed)
  List.filled_by(scatter_size, _ => u16(rng.between(low, high)))
}

pub fn cut_of(id: FleckId) -> Int { cuts[id % scatter_size] }

// What lights the flecks. There's a tremble for each pair of twins, and the heat is from 0 to 1.
pub data Light { sieve: Sieve, trembles: [Tremble], trembles_above: [Tremble], heat: F64 }

// The flecks run from the middle outward, so each run of this many is a ring, which cools as one.
const ring_size = 2_500

// Returns four bytes for each pixel: red, green, blue and opacity.
pub fn paint(camera: Camera, flecks: [Fleck], light: Light) -> List<u8> {
  proved require flecks.size == 100_000, light.trembles.size == 50_000

  // Every fleck is pasted, with its own cut and where it lies, and nothing else is.
  claim every twin in 0..50_000 { are_pasted(flecks, twin) }
  claim if succeeds { Collage.paste.calls.size == 100_000 }

  var collage = Collage(camera)
  palettes = ring_palettes(light.heat)

  // The sieved flecks go down first, so that the mask lies on top of them.
  paste_layer(edit collage, flecks, light, palettes, is_mask: false)
  paste_layer(edit collage, flecks, light, palettes, is_mask: true)
  collage.bytes()
}

spec fn are_pasted(flecks: [Fleck], twin: Int) -> Bool {
  is_pasted(flecks, 2 * twin) and is_pasted(flecks, 2 * twin + 1)
}

spec fn is_pasted(flecks: [Fleck], id: Int) -> Bool {
  0 <= id < min(flecks.size, fleck_count) and paste_fleck(id: id, fleck: flecks[id]) called
}

// Pastes either the flecks that the sieve keeps, or the rest.
fn paste_layer(
  edit collage: Collage,
  flecks: [Fleck],
  light: Light,
  palettes: [List<Color>],
  is_mask: Bool,
) {
  proved require flecks.size == 100_000, light.trembles.size == 50_000
  claim every twin, tremble in light.trembles {
    if keeps(light.sieve, tremble) == is_mask { are_pasted(flecks, twin) }
  }

  claim if succeeds {
    Collage.paste.calls.size == 2 * layer_size(light.sieve, light.trembles, is_mask)
  }

  for twin, tremble in light.trembles {
    invariant Collage.paste.calls.size
      == 2 * layer_size(light.sieve, light.trembles[..twin], is_mask)

    if keeps(light.sieve, tremble) != is_mask { continue }
    lit = shade(light.sieve, tremble, light.trembles_above[twin])
    paste_fleck(edit collage, 2 * twin, flecks[2 * twin], lit, palettes)
    paste_fleck(edit collage, 2 * twin + 1, flecks[2 * twin + 1], lit, palettes)
  }
}

spec fn layer_size(sieve: Sieve, trembles: [Tremble], is_mask: Bool) -> Int {
  kept = trembles.count(tremble => keeps(sieve, tremble))
  if is_mask { kept } else { trembles.size - kept }
}

inline fn paste_fleck(
  edit collage: Collage,
  id: FleckId,
  fleck: Fleck,
  lit: Shade,
  palettes: [List<Color>],
) {
  claim Collage.paste(cut: cut_of(id), point: fleck.point()) called

  collage.paste(cut_of(id), fleck.point(), palettes[id / ring_size][tinted(lit, id, fleck)])
}

// The lower wall of a dent, which was pushed down, faces the light.
fn tinted(lit: Shade, id: FleckId, fleck: Fleck) -> Int {
  tint = Int(tints[id % scatter_size]) - fleck.up.clamp(-1_600, 1_600) / 40
  min(lit * tint / 256, 255)
}

// The rim cools first.
fn ring_palettes(heat: F64) -> List<List<Color>> {
  ring_count = fleck_count / ring_size
  List.filled_by(ring_count, ring => palette(heat.pow(0.8 + 2.2 * F64(ring) / F64(ring_count))))
}
