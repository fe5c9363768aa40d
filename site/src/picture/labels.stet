// Where the numbers of a fleck's blows go on the stage.
import ../bronze/point { Point }
import ./camera { Camera, Pixel }

// The room that a number takes, with a gap round it.
const width = 32
const height = 20

// The zoom buttons cover the stage's bottom right corner.
const buttons_width = 112.0
const buttons_height = 40.0

// Returns the middle of each dent's number.
pub fn place_labels(camera: Camera, fleck: Point, dents: [Point]) -> List<Pixel> {
  var taken: List<Pixel> = [camera.pixel_of(fleck)]
  for dent in dents { taken.push(label_place(camera, dent, fleck, taken)) }
  taken[1..]
}

// A number goes where its blow landed, but slides in along the ray to stay in sight and to keep off
// the others. If the ray has no room, it goes beside it.
fn label_place(camera: Camera, dent: Point, fleck: Point, taken: [Pixel]) -> Pixel {
  (x, y) = camera.pixel_of(fleck)
  (far_x, far_y) = camera.pixel_of(dent)
  furthest = min(1.0, 0.44 * F64(min(camera.width, camera.height)) / (far_x - x).hypot(far_y - y))
  places = List.filled_by(12, step => {
    share = furthest * (1.0 - 0.05 * F64(step))
    (x + (far_x - x) * share, y + (far_y - y) * share)
  })

  on_ray = places.first_where(place => is_clear(camera, place, taken))
  on_ray else nearest_clear(camera, places[0], taken)
}

// Returns `wanted` if the whole stage is full.
fn nearest_clear(camera: Camera, wanted: Pixel, taken: [Pixel]) -> Pixel {
  var nearest = wanted, least = F64.infinity()
  for row in 0..camera.height / height {
    for column in 0..camera.width / width {
      place = (F64(column * width + width / 2), F64(row * height + height / 2))
      distance = (place.0 - wanted.0).hypot(place.1 - wanted.1)
      if distance < least and is_clear(camera, place, taken) {
        (nearest, least) = (place, distance)
      }
    }
  }

  nearest
}

fn is_clear(camera: Camera, place: Pixel, taken: [Pixel]) -> Bool {
  (left, top) = (place.0 - F64(width / 2), place.1 - F64(height / 2))
  (right, bottom) = (F64(camera.width - width) - left, F64(camera.height - height) - top)
  min(min(left, right), min(top, bottom)) >= 0.0
    and (right >= buttons_width or bottom >= buttons_height)
    and taken.all(other => are_apart(place, other))
}

fn are_apart(a: Pixel, b: Pixel) -> Bool {
  (a.0 - b.0).abs() >= F64(width) or (a.1 - b.1).abs() >= F64(height)
}
