// A small picture of one overtone's layer of the face.
import ../bronze/casting { Pair }
import ../bronze/overtone { Overtone }
import ../bronze/point { Point }
import ../bronze/sieve { Sieve }
import ../bronze/tremble { Vibration }
import ../bronze/tuning { Phase }
import ./color { palette, shade }

pub const side = 72
const colors = palette(0.0)

// `pixels` says which of the square's pixels are on the gong.
pub type Thumbnails { pixels: List<Int>, vibration: Vibration }

pub fn Thumbnails.new(pairs: [Pair]) -> Thumbnails {
  pixels = List.filled_by(side * side, pixel => pixel).filter(pixel => place(pixel).radius() < 1.0)
  Thumbnails { pixels, vibration: Vibration(pairs, pixels.map(place)) }
}

fn place(pixel: Int) -> Point {
  (column, row) = (F64(pixel % side) + 0.5, F64(pixel / side) + 0.5)
  Point { x: 2.0 * column / F64(side) - 1.0, y: 1.0 - 2.0 * row / F64(side) }
}

// Returns four bytes for each pixel: red, green, blue and opacity.
pub fn Thumbnails.paint(self, overtone: Overtone, phases: [Phase], sieve: Sieve) -> List<u8> {
  var bytes = List.filled(4 * side * side, u8(0))
  for index, tremble in @vibration.trembles(:only(overtone), phases) {
    bytes.store_le32(4 * @pixels[index], colors[shade(sieve, tremble, tremble)] | 0xff000000)
  }

  bytes
}
