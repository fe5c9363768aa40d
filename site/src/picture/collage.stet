// Pixels to paste scraps of paper on. A canvas can't fill a hundred thousand paths in a frame, so
// each cut is drawn just once, and then stamped wherever it's needed.
import ../bronze/point { Point }
import ./camera { Camera }
import ./color { Color, blend, night }
import ./paper { Dab, Stamp, cut_count }

// A dab, and how many pixels it comes after the top left corner of its stamp.
type OffsetDab { offset: u32, dab: Dab }

// The pixels have a margin that's a stamp wide, so that no stamp has to be clipped.
pub type Collage {
  camera: Camera,
  margin: Int,
  row_size: Int,
  colors: List<Color>,
  stamps: List<List<OffsetDab>>,
}

pub fn Collage.new(camera: Camera) -> Collage {
  stamps = List.filled_by(cut_count, cut => Stamp(cut, camera.radius))
  margin = stamps[0].side
  row_size = camera.width + 2 * margin
  colors = List.filled(row_size * (camera.height + 2 * margin), night)
  Collage {
    camera,
    margin,
    row_size,
    colors,
    stamps: stamps.map(stamp => offset_dabs(stamp, row_size)),
  }
}

fn offset_dabs(stamp: Stamp, row_size: Int) -> List<OffsetDab> {
  var found = List<OffsetDab>()
  for at, dab in stamp.dabs {
    if dab.beneath == 256 { continue }
    found.push(OffsetDab { offset: u32(at / stamp.side * row_size + at % stamp.side), dab })
  }

  found
}

pub fn Collage.paste(edit self, cut: Int, point: Point, color: Color) {
  (x, y) = @camera.pixel_of(point)
  (left, top) = (x + F64(@margin + 1) * 0.5, y + F64(@margin + 1) * 0.5)
  column = left.to_int(low: 1, high: @camera.width + @margin) else return
  row = top.to_int(low: 1, high: @camera.height + @margin) else return
  stamp_on(edit @colors[row * @row_size + column..], @stamps[cut], color)
}

fn stamp_on(edit colors: [Color], stamp: [OffsetDab], color: Color) {
  for next in stamp {
    colors[next.offset] = blend(colors[next.offset], next.dab.beneath, color, next.dab.paper)
  }
}

// Returns four bytes for each pixel inside the margin: red, green, blue and opacity.
pub fn Collage.bytes(self) -> List<u8> {
  width = @camera.width
  var bytes = List.filled(4 * width * @camera.height, u8(0))
  for row in 0..@camera.height {
    first = (row + @margin) * @row_size + @margin
    write_row(edit bytes[4 * row * width..4 * (row + 1) * width], @colors[first..first + width])
  }

  bytes
}

fn write_row(edit bytes: [u8], colors: [Color]) {
  require bytes.size == 4 * colors.size

  for at, color in colors { bytes.store_le32(4 * at, color | 0xff000000) }
}
