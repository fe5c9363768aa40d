// The color of a fleck, which comes from its tremble and from how hot the bronze is.
import ../bronze/sieve { Sieve, keeps }
import ../bronze/tremble { Tremble }

// How brightly lit a fleck is.
pub type Shade = u8

const plain_shade = 120.0

// A sieved fleck is still drawn, but sunk into the dark.
const sieved_shade: Shade = 14

// The stillest flecks are the brightest, and stand out in relief under a light from above. That
// fades in with the sieve, so that the gong begins as a plain disc.
pub fn shade(sieve: Sieve, tremble: Tremble, tremble_above: Tremble) -> Shade {
  if not keeps(sieve, tremble) { return sieved_shade }
  looseness = F64(tremble) / (2.56 * F64(100 - sieve))
  slope = ((F64(tremble_above) - F64(tremble)) / (F64(tremble) + 14.0)).clamp(-0.17, 0.2)
  carved = 168.0 - 68.0 * looseness * looseness + 320.0 * slope
  relief = min(F64(sieve) / 50.0, 1.0)
  u8((plain_shade + (carved - plain_shade) * relief).to_int_clamped(0, 255))
}

// Red is the lowest byte, then green and blue, as a canvas has them.
pub type Color = u32

fn rgb(red: u8, green: u8, blue: u8) -> Color { u32(red) | (u32(green) << 8) | (u32(blue) << 16) }

// The shares are out of 256, and add up to no more than that. Red and blue are far enough apart to
// be multiplied in one go.
pub fn blend(a: Color, a_share: u32, b: Color, b_share: u32) -> Color {
  red_blue = (a & 0xff00ff) *% a_share +% (b & 0xff00ff) *% b_share
  green = (a & 0x00ff00) *% a_share +% (b & 0x00ff00) *% b_share
  ((red_blue & 0xff00ff00) | (green & 0x00ff0000)) >> 8
}

// This matches the page's background in style.css.
pub const night = rgb(13, 11, 10)

// Each ramp runs evenly from the darkest shade to the brightest.
const cold_ramp = [0x0c1211, 0x3c2c1c, 0x74481f, 0xad7434, 0xe0ae5e, 0xfff3cf]
const hot_ramp = [0x140603, 0xb02c06, 0xff7412, 0xffad33, 0xffdc7a, 0xfffbe6]

// The color of every shade, at a heat from 0 to 1.
pub fn palette(heat: F64) -> List<Color> {
  // Cooling metal loses its yellow before its red.
  List.filled_by(256, level => {
    rgb(channel(level, 16, heat), channel(level, 8, heat * heat * heat), channel(level, 0, heat))
  })
}

fn channel(level: Int, shift: Int, heat: F64) -> u8 {
  (cold, hot) = (along_ramp(cold_ramp, level, shift), along_ramp(hot_ramp, level, shift))
  u8((cold + (hot - cold) * heat).to_int_clamped(0, 255))
}

fn along_ramp(ramp: [Int], level: Int, shift: Int) -> F64 {
  scaled = level * (ramp.size - 1)
  (low, high) = ((ramp[scaled / 256] >> shift) & 255, (ramp[scaled / 256 + 1] >> shift) & 255)
  F64(low) + F64((high - low) * (scaled % 256)) / 256.0
}

test "with no sieve, nothing of the face shows" (tremble: u8, above: u8) {
  expect shade(0, tremble, above) == 120
}

test "a fleck in the mask is always far brighter than a sieved one" (
  sieve: Sieve,
  tremble: u8,
  above: u8,
) {
  expect (shade(sieve, tremble, above) > 2 * sieved_shade) == keeps(sieve, tremble)
}
