// How large the stage is, and which part of the gong it shows.
import ./picture/camera { Camera, to_pixels }

// The shorter side of the stage is this many radii of the gong.
const span = 2.14

// Painting takes time for each pixel, so a very large or sharp screen gets fewer than it could
// show.
const most_pixels = 1_400_000.0

var width = 1.0
var height = 1.0
var screen_density = 1.0

// This camera is in CSS pixels, as the pointer is.
pub live lens = Camera {
  width: to_pixels(@width),
  height: to_pixels(@height),
  middle_x: @width / 2.0,
  middle_y: @height / 2.0,
  radius: min(@width, @height) / span,
}

pub live density = min(@screen_density, (most_pixels / (@width * @height)).sqrt())

pub fn resize(new_width: F64, new_height: F64, new_density: F64) {
  @width = max(new_width, 1.0)
  @height = max(new_height, 1.0)
  @screen_density = new_density
}
