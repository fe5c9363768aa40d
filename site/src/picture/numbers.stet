// The numbers of a picked fleck's blows, and where they go on the stage.
import browser
import ../bronze/journey { Journey, LitBlow }
import ../bronze/point { Point }
import ./camera { Camera, Pixel }
import ./pen { night, verdigris }
import ./spotlight { ring_radius, stop_radius }

// A small stage has no room for more, so only a fleck's first blows are numbered.
const most_numbers = 40

// The lozenge that a number is written on, in pixels.
const width = 30
const height = 18

// The room that it takes, with a gap of a pixel all round.
const room_width = width + 2
const room_height = height + 2

// The zoom buttons cover the stage's bottom right corner.
const buttons_width = 112.0
const buttons_height = 40.0

pub fn draw_numbers(pen: CanvasRenderingContext2D, camera: Camera, journey: Journey) {
  spec first_forty = journey.blows[..min(journey.blows.size, 40)]
  claim every lit in first_forty { draw_number(lit: lit) called }

  // Each number goes at the pixel that was found for its own dent.
  claim before lay_out(_, fleck, trail, dents) {
    identical(fleck, journey.at)
      and identical(trail, journey.trail)
      and identical(dents, first_forty.map(lit => lit.blow.at.point()))
  }

  claim before draw_number(_, middle, lit) {
    any lay_out returned middles {
      any index in 0..first_forty.size {
        lit == first_forty[index] and identical(middle, middles[index])
      }
    }
  }

  numbered = journey.blows[..min(journey.blows.size, most_numbers)]
  middles = lay_out(camera, journey.at, journey.trail, numbered.map(lit => lit.blow.at.point()))
  for index, lit in numbered { draw_number(pen, middles[index], lit) }
}

fn draw_number(pen: CanvasRenderingContext2D, middle: Pixel, lit: LitBlow) {
  (x, y) = middle
  pen.begin_path()
  pen.round_rect(x - F64(width / 2), y - F64(height / 2), width, height, height / 2)
  pen.fill_style = if lit.has_landed { verdigris(1.0) } else { night(0.85) }
  pen.fill()
  pen.fill_style = if lit.has_landed { night(1.0) } else { verdigris(1.0) }
  pen.font = "600 11px system-ui, sans-serif"
  pen.text_align = :center
  pen.fill_text("{lit.number}", x, y + 4.0, max_width: width - 4)
}

// All that's within `margin` of the box between two corners.
data Patch { from: Pixel, to: Pixel, margin: F64 }

// The middles of the fleck and of the numbers so far. However crowded the stage is, a number keeps
// off these before anything else.
type Layout { camera: Camera, fleck: Pixel, numbers: List<Pixel> = [] }

// Returns the middle of each dent's number.
pub fn lay_out(camera: Camera, fleck: Point, trail: [Point], dents: [Point]) -> List<Pixel> {
  middle = camera.pixel_of(fleck)
  var patches: List<Patch> = [Patch { from: middle, to: middle, margin: ring_radius(camera) }]
  for leg in 1..trail.size {
    (from, to) = (camera.pixel_of(trail[leg - 1]), camera.pixel_of(trail[leg]))
    patches.push(Patch { from, to, margin: stop_radius(camera) })
  }

  var layout = Layout { camera, fleck: middle }
  for dent in dents {
    layout.numbers.push(layout.find_room(camera.pixel_of(dent), patches))
  }

  layout.numbers
}

// A number goes where its blow landed, but slides in along the ray to stay in sight and to keep off
// the others, the fleck and its trail. If the ray has no room, it goes beside it. On a crowded
// stage it covers the fleck's ring or the trail sooner than another number.
fn Layout.find_room(self, dent: Pixel, patches: [Patch]) -> Pixel {
  (x, y) = @fleck
  (across, down) = (dent.0 - x, dent.1 - y)
  furthest = min(1.0, 0.44 * F64(min(@camera.width, @camera.height)) / across.hypot(down))
  along_ray = List.filled_by(12, step => {
    share = furthest * (1.0 - 0.05 * F64(step))
    (x + across * share, y + down * share)
  })

  along_ray.first_where(middle => @is_clear(middle, patches))
    else @nearest_clear(along_ray[0], patches)
    else @nearest_clear(along_ray[0], [])
    else along_ray[0]
}

fn Layout.nearest_clear(self, wanted: Pixel, patches: [Patch]) -> Pixel? {
  var nearest: Pixel? = none, least = F64.infinity()
  for row in 0..@camera.height / room_height {
    for column in 0..@camera.width / room_width {
      middle = (F64(column * room_width + room_width / 2), F64(row * room_height + room_height / 2))
      distance = (middle.0 - wanted.0).hypot(middle.1 - wanted.1)
      if distance < least and @is_clear(middle, patches) {
        nearest = middle
        least = distance
      }
    }
  }

  nearest
}

fn Layout.is_clear(self, middle: Pixel, patches: [Patch]) -> Bool {
  (left, top) = (middle.0 - F64(room_width / 2), middle.1 - F64(room_height / 2))
  right = F64(@camera.width - room_width) - left
  bottom = F64(@camera.height - room_height) - top
  min(min(left, right), min(top, bottom)) >= 0.0
    and (right >= buttons_width or bottom >= buttons_height)
    and are_apart(middle, @fleck)
    and @numbers.all(other => are_apart(middle, other))
    and patches.all(patch => is_off(middle, patch))
}

fn are_apart(a: Pixel, b: Pixel) -> Bool {
  (a.0 - b.0).abs() >= F64(room_width) or (a.1 - b.1).abs() >= F64(room_height)
}

fn is_off(middle: Pixel, patch: Patch) -> Bool {
  across = gap(middle.0, patch.from.0, patch.to.0) - F64(room_width / 2)
  down = gap(middle.1, patch.from.1, patch.to.1) - F64(room_height / 2)
  max(across, 0.0).hypot(max(down, 0.0)) > patch.margin
}

// How far `at` lies outside the span between two ends.
fn gap(at: F64, from: F64, to: F64) -> F64 { max(min(from, to) - at, at - max(from, to)) }
