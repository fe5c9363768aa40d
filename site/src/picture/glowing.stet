// The orange light of the pour, and the flash where a blow lands.
import browser
import ../bronze/blow { Blow }
import ../bronze/instant { Instant }
import ../bronze/point { Point }
import ../bronze/tuning { ms_per_blow }
import ./camera { Camera }
import ./pen { circle }

const flash_ms = 400

// A blow that has just landed. Its brightness fades from 1 to 0.
pub data Flash { blow: Blow, brightness: F64 }

pub fn flashes(blows: [Blow], now: Instant) -> List<Flash> {
  require now.struck <= blows.size

  // These are the latest blows, newest first, for 400 ms each.
  claim result.size == min(now.struck, max(400 - now.rung_ms, 0).ceil_div(100))
  claim every back in 0..result.size { result[back].blow == blows[now.struck - 1 - back] }

  var found = List<Flash>()
  for index in reverse 0..now.struck {
    age_ms = now.rung_ms + (now.struck - 1 - index) * ms_per_blow
    if age_ms >= flash_ms { break }
    found.push(Flash { blow: blows[index], brightness: 1.0 - F64(age_ms) / F64(flash_ms) })
  }

  found
}

// Adds a soft ring of orange light, between two distances from `at`.
pub fn glow(
  pen: CanvasRenderingContext2D,
  camera: Camera,
  at: Point,
  inner: F64,
  outer: F64,
  strength: F64,
) {
  (x, y) = camera.pixel_of(at)
  light = pen.create_radial_gradient(x, y, inner * camera.radius, x, y, outer * camera.radius)
  light.add_color_stop(0, "rgb(255 60 0 / 0)")
  light.add_color_stop(0.5, "rgb(255 120 30 / {strength.to_fixed(3)})")
  light.add_color_stop(1, "rgb(255 60 0 / 0)")
  pen.fill_style = light
  pen.global_composite_operation = :lighter
  circle(pen, (x, y), outer * camera.radius)
  pen.fill()
  pen.global_composite_operation = :source_over
}
