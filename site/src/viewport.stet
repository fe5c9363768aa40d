// How large the stage is, and which part of the gong it shows.
import extra/gestures { Motion }
import extra/zoomable/zoom { Extent, Zoom, drawn_at }
import ./bronze/point { Point }
import ./picture/camera { Camera, to_pixels }

pub const closest = 40.0
const flight_ms = 1_400.0

// With no zoom, the shorter side of the stage is this many radii of the gong.
const span = 2.14

// Painting takes time for each pixel, so a very large or sharp screen gets fewer than it could
// show.
const most_pixels = 1_400_000.0

var width = 1.0
var height = 1.0
var screen_density = 1.0
var framing = Zoom()

live across = Extent(@width, min(@width, @height))
live down = Extent(@height, min(@width, @height))
pub live scale = @framing.scale

// This camera is in CSS pixels, as the pointer is.
pub live lens = Camera {
  width: to_pixels(@width),
  height: to_pixels(@height),
  middle_x: drawn_at(0.5, @framing.x, @scale, @across),
  middle_y: drawn_at(0.5, @framing.y, @scale, @down),
  radius: min(@width, @height) * @scale / span,
}

pub live density = min(@screen_density, (most_pixels / (@width * @height)).sqrt())

pub fn resize(new_width: F64, new_height: F64, new_density: F64) {
  @width = max(new_width, 1.0)
  @height = max(new_height, 1.0)
  @screen_density = new_density
}

pub fn follow(motion: Motion) {
  fly_to.stop()
  @framing.follow(motion, @across, @down, closest)
}

pub fn zoom_by(factor: F64) {
  follow(Motion { x: @width / 2.0, y: @height / 2.0, scale: factor })
}

// Glides until `point` is in the middle of the stage, or as near it as the gong's edges allow.
pub action fly_to(point: Point, new_scale: F64) {
  restart if running

  from = @framing
  var to = Zoom(new_scale, 0.5 + point.x / span, 0.5 - point.y / span)
  to.follow(Motion { x: 0.0, y: 0.0 }, @across, @down, closest)
  start = await Window.next_frame()
  loop {
    time = (await Window.next_frame() - start) / flight_ms
    if time >= 1.0 { break }
    @framing = partway(from, to, time * time * (3.0 - 2.0 * time))
  }

  @framing = to
}

// The view pans most while it's widest, so that its goal doesn't swing out of sight.
fn partway(from: Zoom, to: Zoom, share: F64) -> Zoom {
  reached = from.scale * (to.scale / from.scale).pow(share)
  narrowing = 1.0 / from.scale - 1.0 / to.scale
  pan = if narrowing.abs() < 1e-6 { share } else { (1.0 / from.scale - 1.0 / reached) / narrowing }
  Zoom(reached, from.x + (to.x - from.x) * pan, from.y + (to.y - from.y) * pan)
}
