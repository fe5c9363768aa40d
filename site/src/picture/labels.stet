// Where the numbers of a fleck's blows go on the stage.
import ../bronze/point { Point }
import ./camera { Camera, Pixel }

// Returns the middle of each dent's number.
pub fn place_labels(camera: Camera, fleck: Point, dents: [Point]) -> List<Pixel> {
  var taken: List<Pixel> = [camera.pixel_of(fleck)]
  for dent in dents { taken.push(label_place(camera, dent, fleck, taken)) }
  taken[1..]
}

// A number goes where its blow landed, but slides in along the ray to stay in sight and to keep off
// the others.
fn label_place(camera: Camera, dent: Point, fleck: Point, taken: [Pixel]) -> Pixel {
  (x, y) = camera.pixel_of(fleck)
  (far_x, far_y) = camera.pixel_of(dent)
  in_sight = min(1.0, 0.44 * F64(min(camera.width, camera.height)) / (far_x - x).hypot(far_y - y))
  places = List.filled_by(12, step => {
    share = in_sight * (1.0 - 0.05 * F64(step))
    (x + (far_x - x) * share, y + (far_y - y) * share)
  })

  places.first_where(place => taken.all(other => are_apart(place, other))) else places[0]
}

fn are_apart(a: Pixel, b: Pixel) -> Bool { (a.0 - b.0).abs() > 31.0 or (a.1 - b.1).abs() > 19.0 }
