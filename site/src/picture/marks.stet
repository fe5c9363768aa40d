// What's drawn with the canvas's pen, over the flecks. None of it is part of the mask.
import browser
import math { tau }
import ../bronze/blow { Blow }
import ../bronze/instant { Instant }
import ../bronze/point { Point, to_radii }
import ../bronze/tuning { ms_per_blow }
import ./camera { Camera }

const flash_ms = 400

// A blow that has just landed. Its brightness fades from 1 to 0.
pub data Flash { blow: Blow, brightness: F64 }

pub data Marks { heat: F64, flashes: List<Flash> }

pub fn flashes(blows: [Blow], now: Instant) -> List<Flash> {
  var found = List<Flash>()
  for index in reverse 0..now.struck {
    age_ms = now.rung_ms + (now.struck - 1 - index) * ms_per_blow
    if age_ms >= flash_ms { break }
    found.push(Flash { blow: blows[index], brightness: 1.0 - F64(age_ms) / F64(flash_ms) })
  }

  found
}

// `camera` is in CSS pixels, and the canvas has `density` of its own across each of those.
pub fn Marks.draw(self, pen: CanvasRenderingContext2D, camera: Camera, density: F64) {
  pen.save()
  pen.scale(density, density)
  if @heat > 0.0 {
    glow(pen, camera, Point { x: 0.0, y: 0.0 }, 0.93, 1.07, 0.4 * @heat * @heat)
  }

  for flash in @flashes {
    (at, reach) = (flash.blow.at.point(), to_radii(flash.blow.reach()))
    glow(pen, camera, at, 0.0, reach, 0.6 * flash.brightness)
  }

  pen.restore()
}

// Adds a soft ring of orange light, between two distances from `at`.
fn glow(
  pen: CanvasRenderingContext2D,
  camera: Camera,
  at: Point,
  inner: F64,
  outer: F64,
  strength: F64,
) {
  (x, y) = camera.pixel_of(at)
  light = pen.create_radial_gradient(x, y, inner * camera.radius, x, y, outer * camera.radius)
  light.add_color_stop(0, "rgb(255 60 0 / 0)")
  light.add_color_stop(0.5, "rgb(255 120 30 / {strength.to_fixed(3)})")
  light.add_color_stop(1, "rgb(255 60 0 / 0)")
  pen.fill_style = light
  pen.global_composite_operation = :lighter
  circle(pen, (x, y), outer * camera.radius)
  pen.fill()
  pen.global_composite_operation = :source_over
}

fn circle(pen: CanvasRenderingContext2D, middle: (F64, F64), radius: F64) {
  pen.begin_path()
  pen.arc(middle.0, middle.1, radius, 0, tau)
}
