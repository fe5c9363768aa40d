// The inks and the shapes that the marks share.
import browser
import math { tau }
import ../bronze/point { Point }
import ./camera { Camera, Pixel }

pub fn verdigris(opacity: F64) -> Text { "rgb(111 227 200 / {opacity})" }
pub fn night(opacity: F64) -> Text { "rgb(13 11 10 / {opacity})" }

pub fn trace_path(pen: CanvasRenderingContext2D, camera: Camera, points: [Point]) {
  pen.begin_path()
  for point in points {
    (x, y) = camera.pixel_of(point)
    pen.line_to(x, y)
  }
}

pub fn circle(pen: CanvasRenderingContext2D, middle: Pixel, radius: F64) {
  pen.begin_path()
  pen.arc(middle.0, middle.1, radius, 0, tau)
}
