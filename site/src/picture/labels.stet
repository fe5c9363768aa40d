// The numbers of a picked fleck's blows, and where they go on the stage.
import browser
import ../bronze/journey { Journey, LitBlow }
import ../bronze/point { Point }
import ./camera { Camera, Pixel }
import ./pen { night, verdigris }
import ./spotlight { ring_radius, stop_radius }

// A small stage has no room for more, so only a fleck's first blows are numbered.
const most_numbers = 40

// The room that a number takes, with a gap round it.
const width = 32
const height = 20

// The zoom buttons cover the stage's bottom right corner.
const buttons_width = 112.0
const buttons_height = 40.0

// All that's within `margin` of the box between two corners.
data Patch { from: Pixel, to: Pixel, margin: F64 }

pub fn draw_numbers(pen: CanvasRenderingContext2D, camera: Camera, journey: Journey) {
  spec first_forty = journey.blows[..min(journey.blows.size, 40)]
  claim every lit in first_forty { draw_number(lit: lit) called }

  // Each number goes in the place that was found for its own dent.
  claim before place_labels(_, fleck, trail, dents) {
    identical(fleck, journey.at)
      and identical(trail, journey.trail)
      and identical(dents, first_forty.map(lit => lit.blow.at.point()))
  }

  claim before draw_number(_, place, lit) {
    any place_labels returned places {
      any index in 0..first_forty.size {
        lit == first_forty[index] and identical(place, places[index])
      }
    }
  }

  numbered = journey.blows[..min(journey.blows.size, most_numbers)]
  places = place_labels(camera, journey.at, journey.trail, numbered.map(lit => lit.blow.at.point()))
  for index, lit in numbered { draw_number(pen, places[index], lit) }
}

fn draw_number(pen: CanvasRenderingContext2D, place: Pixel, lit: LitBlow) {
  pen.begin_path()
  pen.round_rect(place.0 - 15.0, place.1 - 9.0, 30, 18, 9)
  pen.fill_style = if lit.has_landed { verdigris(1.0) } else { night(0.85) }
  pen.fill()
  pen.fill_style = if lit.has_landed { night(1.0) } else { verdigris(1.0) }
  pen.font = "600 11px system-ui, sans-serif"
  pen.text_align = :center
  pen.fill_text("{lit.number}", place.0, place.1 + 4.0, max_width: 26)
}

// Returns the middle of each dent's number.
pub fn place_labels(camera: Camera, fleck: Point, trail: [Point], dents: [Point]) -> List<Pixel> {
  middle = camera.pixel_of(fleck)
  var patches: List<Patch> = [Patch { from: middle, to: middle, margin: ring_radius(camera) }]
  for leg in 1..trail.size {
    (from, to) = (camera.pixel_of(trail[leg - 1]), camera.pixel_of(trail[leg]))
    patches.push(Patch { from, to, margin: stop_radius(camera) })
  }

  var taken: List<Pixel> = [middle]
  for dent in dents { taken.push(label_place(camera, dent, fleck, taken, patches)) }
  taken[1..]
}

// A number goes where its blow landed, but slides in along the ray to stay in sight and to keep off
// the others, the fleck and its trail. If the ray has no room, it goes beside it. On a crowded
// stage it covers the fleck or the trail sooner than another number.
fn label_place(
  camera: Camera,
  dent: Point,
  fleck: Point,
  taken: [Pixel],
  patches: [Patch],
) -> Pixel {
  (x, y) = camera.pixel_of(fleck)
  (far_x, far_y) = camera.pixel_of(dent)
  furthest = min(1.0, 0.44 * F64(min(camera.width, camera.height)) / (far_x - x).hypot(far_y - y))
  places = List.filled_by(12, step => {
    share = furthest * (1.0 - 0.05 * F64(step))
    (x + (far_x - x) * share, y + (far_y - y) * share)
  })

  places.first_where(place => is_clear(camera, place, taken, patches))
    else nearest_clear(camera, places[0], taken, patches)
    else nearest_clear(camera, places[0], taken, [])
    else places[0]
}

fn nearest_clear(camera: Camera, wanted: Pixel, taken: [Pixel], patches: [Patch]) -> Pixel? {
  var nearest: Pixel? = none, least = F64.infinity()
  for row in 0..camera.height / height {
    for column in 0..camera.width / width {
      place = (F64(column * width + width / 2), F64(row * height + height / 2))
      distance = (place.0 - wanted.0).hypot(place.1 - wanted.1)
      if distance < least and is_clear(camera, place, taken, patches) {
        nearest = place
        least = distance
      }
    }
  }

  nearest
}

fn is_clear(camera: Camera, place: Pixel, taken: [Pixel], patches: [Patch]) -> Bool {
  (left, top) = (place.0 - F64(width / 2), place.1 - F64(height / 2))
  (right, bottom) = (F64(camera.width - width) - left, F64(camera.height - height) - top)
  min(min(left, right), min(top, bottom)) >= 0.0
    and (right >= buttons_width or bottom >= buttons_height)
    and taken.all(other => are_apart(place, other))
    and patches.all(patch => is_off(place, patch))
}

fn are_apart(a: Pixel, b: Pixel) -> Bool {
  (a.0 - b.0).abs() >= F64(width) or (a.1 - b.1).abs() >= F64(height)
}

fn is_off(place: Pixel, patch: Patch) -> Bool {
  across = gap(place.0, patch.from.0, patch.to.0) - F64(width / 2)
  down = gap(place.1, patch.from.1, patch.to.1) - F64(height / 2)
  max(across, 0.0).hypot(max(down, 0.0)) > patch.margin
}

// How far `at` lies outside the span between two ends.
fn gap(at: F64, from: F64, to: F64) -> F64 { max(min(from, to) - at, at - max(from, to)) }
